# Notes

## Open questions
None.

## Rules that must always hold
1. Crocks that get the same warmth grow exactly the same veins, in any winter.
2. A riper cabbage contains every branch of a less ripe one.
3. Veins never cross, at a bud or anywhere else, whatever rules I give. The older twigs that begin
   or end at a bud, ribs included, divide the circle around it into gaps, and all of a new sprig's
   twigs that begin there lie in one gap.
4. Veins never leave their leaf, whatever rules I give.
5. I can trace any twig to its cause: it's part of a whole copy of one picture in the margin, in
   that picture's ink (or its pale tint, if the sprig is shared), and the microbes take over in
   turn: fork, curl, feather.
6. In every winter, one crock is half frozen and nearly bare at any depths, one is beneath a drift,
   and a snug one fills with lace. More earth or snow over a crock never makes it colder.
7. The same seed, depths and rules always give the same print.
8. A microbe gets one warning if its rule is too fine or no crock has any of its sprigs, and
   otherwise none. That goes for each side of a comparison, and for all five crocks of its winter,
   shown or not.
9. A cabbage on a plate has exactly the veins that it has in its own yard, whatever it's set against.
10. A sprig is pale exactly when it's shared, and the report counts just what the plate shows.
11. Swapping the sides only swaps left and right.
12. Moving one lid changes no other crock's warmth or veins.
13. A crock that's buried deeper keeps every sprig that it had.

## Other rules
- A seed changes only the weather. The cabbage and the crocks' depths stay.
- The wind drifts snow over crock 2 or crock 4, however deep they are. `drift` names that one and
  `frozen` the other, even if it's buried below the frost.
- The drift is always deep enough for its crock to get at least 200 degree-days at 4 cm, and it's no
  lower if that crock is buried deeper.
- Depths are refused, with exit code 2, if they leave no crock of that winter half frozen and nearly
  bare. Any of the five will do, if it gets 25 degree-days at most and the frost reaches over 20 cm
  below its lid. The `frozen` crock at 4 cm always counts. That goes for plates and reports too, and
  for each side of a comparison, where the right's are named `--against-depths` even if they're
  taken from the left.
- `--against-depths` asks for a comparison even if it gives the usual depths, or the left's.
- A crock's warmth is measured at its lid over 120 days, and rounded to whole degree-days.
- Degree-days 1 to 50 buy forks, 51 to 125 buy curls, and the rest buy feathers.
- A microbe offers its largest sprig to every bud, oldest first, and then smaller ones. If even its
  smallest has no room, or has a twig too short to carve, the rest of its degree-days buy nothing,
  as the crock's tally shows.
- A sprig sets out the way that its bud faces in the margin's picture, tilted by 30 degrees at most.
  If its rule begins with a turn, its first twig turns from there, as its own picture shows.
- Rules 3 and 4 go for the ink too. Two twigs' inks may touch only if they're joined within six
  widths of where they come closest, and no ink shows beyond the line around its leaf. A sprig
  that would break this is inked half as wide, and if that's not enough, it has no room.
- A sprig's foot is tucked under the vein that it grows from, even if its first twigs then hide
  beneath a rib. Nothing else covers a sprig but the see-through ice, and the pointer still finds
  its title there.
- The ribs cost no warmth, and are printed in black. Their feet may join their leaf's edge line.
- A rule is refused, with exit code 2, if it has an unknown symbol, unmatched brackets, no twig, or
  twigs that cross, overlap or meet anywhere but where one branches from another.
  Spaces in a rule are ignored, but for its length.
- A rule's length is judged before anything else about it. Every X counts, even one that repeats a
  bud, and a character is a Unicode code point. Only the first bad rule is named, in the order fork,
  curl, feather, and the left's before the right's.
- A crock is named by just `1` to `5`, `drift` or `frozen`, so `01` and `Drift` are refused. A
  missing `--crock` is reported first, then a bad crock, a bad list of depths, a bad rule, and last
  depths that leave no crock half frozen. Of each kind, the left's comes before the right's.
- The warnings come after the print, plate or report, in the order fork, curl, feather. A microbe
  gets one even if it's the earlier microbes that left it no room. A rule that's too fine is never
  said to lack room, even if it does.
- A print, plate or report that can't be saved exits with 1, and gives only that error.
- A plate is as wide as the yard's sheet, and its cabbages are at least three times as wide as in the
  yard, with no ice. A comparison's sheet is taller, for its key and any second row of rules.
- Two sides' rules differ if their symbols do, even if they draw the same sprig. Rules that differ
  only in their spaces get one picture.
- The limits on a rule stay, though the slowest rules take minutes. A comparison may take twice as
  long as a print.
- `--out` replaces an existing file.
