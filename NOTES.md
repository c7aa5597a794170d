# Notes

## Rules that must always hold
Comments cite these by number.

1. Crocks that get the same warmth grow exactly the same veins, in any winter.
2. A riper cabbage contains every branch of a less ripe one.
3. Veins never cross or leave their leaf, whatever rules I give, and nor does their ink.
   - They don't cross at a bud either. The older twigs that begin or end there, ribs included,
     divide the circle around it into gaps, and all of a new sprig's twigs that begin there lie in
     one gap.
   - Two twigs' inks may touch only if they're joined within six widths of where they come closest.
   - No ink shows beyond the line around its leaf, though a rib's foot may join that line.
4. I can trace any twig to its cause: it's part of a whole copy of one picture in the margin, in
   that picture's ink (or its pale tint, if the sprig is shared), and the microbes take over in
   turn: fork, curl, feather.
5. In every winter, one crock is half frozen and nearly bare at any depths, one is beneath a drift,
   and a snug one fills with lace. The drift is deep enough for its crock to get at least 200
   degree-days at 4 cm. More earth or snow over a crock never makes it colder.
6. The same seed, depths and rules always give the same print.
7. A microbe gets one warning if its rule is too fine or no crock has any of its sprigs, even if
   it's the earlier microbes that left it no room. Otherwise it gets none. That goes for each side
   of a comparison, and for all five crocks of its winter, shown or not.
8. A cabbage on a plate has exactly the veins that it has in its own yard, whatever it's set against.
9. A sprig is pale exactly when it's shared, and the report counts just what the plate shows.
10. Swapping the sides only swaps left and right.
11. Moving one lid changes no other crock's warmth or veins.
12. A crock that's buried deeper keeps every sprig that it had.

## Other rules
### Winter and growth
- A seed changes only the weather, and the depths change neither the weather nor the snow.
- A crock's warmth is measured at its lid over 120 days, and rounded to whole degree-days.
- A microbe offers its largest sprig to every bud, oldest first, and then smaller ones. If even its
  smallest has no room, or has a twig too short to carve, the rest of its degree-days buy nothing.
- A sprig sets out the way that its bud faces in the margin's picture, tilted by 30 degrees at most.
  If its rule begins with a turn, its first twig turns from there, as its own picture shows.
- Two sprigs may leave one joint on opposite sides of a rib, and a later one may grow between an
  older one's arms.
- A sprig whose ink would break rule 3 is inked half as wide. If that's not enough, it has no room.

### Pictures
- A sprig's foot is tucked under the vein that it grows from, even if its first twigs then hide
  beneath a rib. Nothing else covers a sprig but the see-through ice, and the pointer still finds
  its title there.
- The ice in a crock goes as far down as the frost does, and a tag beneath each cabbage gives its
  warmth and its tally. On a plate, the tag also gives the winter and the crock's number.
- A plate is as wide as the yard's sheet. A comparison's sheet is taller, for any second row of
  rules and for its key, which explains the inks and says where the two part.
- Whether a sprig is shared doesn't depend on its twigs' order, its ink's width or its degree-day.
- Two sides' rules differ if their symbols do, even if they draw the same sprig. Rules that differ
  only in their spaces get one picture.

### Options and errors
- An `--against-` option asks for a comparison even if it gives the usual value, or the left's.
- A rule is refused, with exit code 2, if it has an unknown symbol, unmatched brackets, no twig, or
  twigs that cross, overlap or meet anywhere but where one branches from another.
- Spaces in a rule are ignored, but for its length. Every X counts toward the limit, even one that
  repeats a bud, and a character is a Unicode code point.
- Depths are refused unless some crock of that side's winter gets 25 degree-days at most, and has
  frost reaching over 20 cm below its lid. Any of the five will do, and the `frozen` crock at 4 cm
  always counts. That goes for plates and reports too.
- An error or a warning about the right side names its `--against-` option, even for depths or a
  rule that's taken from the left.
- Only the first error is reported. The order is a missing `--crock`, a bad crock, a bad list of
  depths, a bad rule, and last depths that leave no crock half frozen. Of each kind, the left's
  comes before the right's. A side's rules go fork, curl, feather, and a rule's length is judged
  before anything else about it.
- The warnings come after the print, plate or report, the left's first. A side's go fork, curl,
  feather.
- `--out` replaces an existing file. A print, plate or report that can't be saved exits with 1, and
  gives only that error.
