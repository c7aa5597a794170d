# One Winter, Five Crocks

This command carves an SVG woodblock print of a snowy yard, sliced open to show five buried crocks.
Each holds the same halved cabbage, whose veins grow with the warmth that reaches it. A half-frozen
crock stays nearly bare, while a snug one fills with lace.

## Making a print
    stet build
    tmp/main > winter-1.svg
    tmp/main --seed 7 --out winter-7.svg

Each seed brings another winter. Open the print in a browser, and rest the pointer on a vein to see
what grew it.

- A *degree-day* is one day at one degree Celsius above freezing, so two days at 3 °C make six. A
  crock's *warmth* is all the degree-days that it gets in the winter.
- A *rib* is the black vein up the middle of a leaf, which is there from the start.
- A *bud* is a place where new veins can grow. The first buds are on the ribs.
- A *sprig* is a cluster of straight *twigs* that grows from one bud, and may carry new buds. Each
  degree-day buys one sprig, if there's room.

Three microbes grow the sprigs in turn. Degree-days 1 to 50 buy green *forks*, 51 to 125 buy red
*curls*, and the rest buy blue *feathers*. Each microbe's rule is pictured in the margin.

## Changing a rule
`--fork`, `--curl` and `--feather` each say what a bud turns into. Join a rule that begins with a
dash to its option, as in `--curl=-F-FX`.

    tmp/main --fork 'F[+FX][-FX]' --curl 'F[--X]F+++F+++F+++<F' --out my-rules.svg

| Symbol | Meaning |
|-|-|
| `F` | Grow a twig. |
| `X` | Leave a new bud here. |
| `+` `-` | Turn 20 degrees one way or the other. |
| `<` | Make the later twigs a fifth shorter. |
| `[` `]` | Grow a side branch, and come back. |

A sprig is scaled, tilted or mirrored to fit, and grows whole or not at all. It has no room where it
would leave its leaf, lie across another vein or run its ink together. It may branch at its bud, as
`[+FX][-FX]` does, but only into one gap between the older veins there.

## Looking at one cabbage or two
`--crock` carves a *plate* of one cabbage, over three times as wide and with no ice. It takes 1 to 5
from the left, or `drift` or `frozen`. The wind drifts snow over crock 2 or 4. `drift` names that
one and `frozen` the other, however deep they're buried.

    tmp/main --crock drift --out lace.svg

To compare it with a second cabbage on the right, add any of `--against-crock`, `--against-seed`,
`--against-depths`, `--against-fork`, `--against-curl` and `--against-feather`. Whatever they don't
give is as on the left.

    tmp/main --crock 1 --against-crock 5 --out two-crocks.svg
    tmp/main --crock 3 --against-curl 'F[--X]F+++F+++F+++<F' --out two-curls.svg

A sprig is *shared*, and printed pale, if the other cabbage has one of the same microbe with the
same twigs in the same places. The two *part* at the earliest degree-day that bought an unshared
sprig on either side. The margin shows both sides' rules where they differ.

## Counting the sprigs
`--report` gives text in place of any picture, and `--out` saves it. Without `--crock`, it has a line
for each crock. Unspent degree-days are those that bought nothing.

    $ tmp/main --crock drift --against-seed 2 --report
    left: winter 1, crock 2: 380 degree-days, 50 forks, 75 curls, 255 feathers, 0 unspent
    right: winter 2, crock 4: 365 degree-days, 50 forks, 75 curls, 240 feathers, 0 unspent
    shared: 50 forks, 75 curls, 240 feathers
    only left: 0 forks, 0 curls, 15 feathers
    only right: 0 forks, 0 curls, 0 feathers
    they part at degree-day 366

If they never part, the last line is `the same veins`.

## Choosing the depths
`--depths` gives the five lids' depths in centimeters, from the left. Each is a whole number from 4
to 66, in plain digits with no leading zero, and only commas go between them. The usual depths are
`32,4,66,4,49`.

    tmp/main --depths 60,4,20,4,66 --out my-depths.svg

Depths that leave no crock half frozen, such as `66,66,66,66,66`, are refused. Leave the `frozen`
crock at 4 cm, or raise another well into the frost, as this does to bury the frozen one deep:

    tmp/main --crock frozen --against-depths 32,4,66,66,4 --out thawed.svg

## Warnings and errors
If a rule is too fine, or no crock has any of its sprigs, you still get your picture or report and
exit code 0, with a warning like these on standard error:

    crocks: --fork: this rule found no room, so no crock has any forks
    crocks: --feather: this rule's shortest twig may be too fine to carve, so fewer feathers may grow
    crocks: --fork: this rule's shortest twig may be too fine to carve, and no crock has any forks

A rule is *too fine* if its shortest twig is less than 0.6% of the straight distance from its bud to
its furthest joint, as in `F` 167 times. It grows what it can, and is never said to lack room. The
cure is to lengthen that twig.

A bad crock, list of depths or rule, or an `--against-` option without `--crock`, makes nothing,
names the option and exits with 2. NOTES.md has the exact rules.

## Limits and speed
A rule may have 300 F's and X's together, and 2,000 characters in all, counting spaces. A longer one
is refused at once. The usual print takes well under a second, and `FX` 150 times for all three
microbes takes about 8 seconds. The slowest known rules (slow/slowest.py) take about 5 minutes. A
comparison takes about twice as long as a print.

## What's proved, and what's only tested
`stet prove` checks the proofs, and `stet test --scripts` runs the tests. The proofs are about the
veins as they're grown and compared, for any rules and any winter. Nothing proves that any sprig
grows, or how long a run takes.

### Growth
It's proved that, with the same rules, crocks of equal warmth have the same veins, and a riper
cabbage has every branch of a less ripe one, even across winters. It's also proved that every twig
is a rib or is marked with the microbe whose turn it was, and that the shortcut that saves time on
long rules refuses no sprig that its leaf would accept.

It's only tested that a sprig has its microbe's shape, grows from an unused bud and sets out the way
that the bud faces, and that a degree-day buys at most one. Tests alone also check the order in
which buds and sizes are tried, and that the usual rules spend every degree-day until the cabbage is
lace.

### Veins never cross or leave their leaf
It's proved that each twig's center line is strictly inside its leaf, is joined to the leaf's base,
and meets the leaf's older twigs only at the point that it grows from. The twigs that one degree-day
grew from that point are proved to lie in one gap between the older ones. This holds because each
twig is checked as it's added, by a check that's proved to miss no other point where two lines meet.

Every run also checks that a leaf's outline is closed around its base, that inks touch only near
where they're joined, and that no ink shows beyond its leaf's edge line. It's proved that those
checks are never skipped.

It's only tested that the ink is measured correctly, that the twigs at a point are all found and put
in order around it, and that no two leaves overlap.

### Winters and depths
It's proved that a crock whose lid stays put keeps its warmth and its veins, wherever the others go,
and that one that's buried deeper keeps every twig, provided that it's no colder there. Every run
deepens the drift until its crock would get 200 degree-days at 4 cm, and is proved not to skip that.

It's only tested that more cover never makes a crock colder, that every winter has a half-frozen,
nearly bare crock, and that well-formed depths are refused exactly when they leave none.

### Plates and comparisons
It's proved that a cabbage on a plate has the veins and the warmth that it has in its yard, whatever
it's set against. Given a list of each side's sprigs, it's proved that just the shared ones get a
pale ink, that only ribs are black, that two cabbages part where this page says, and that none parts
from itself. Swapping the sides is proved to swap the unshared sprigs, and to keep where they part.

It's only tested that those lists are gathered correctly and handed to the other side, and that a
swap keeps the count of shared sprigs.

### Options and warnings
It's proved that an accepted rule has at most 300 twigs and buds and 2,000 characters, and that a
microbe has a warning exactly when its rule is too fine or none of the five crocks has its sprigs.

It's only tested that your options pick the right winter, depths, rules and crock, that a repeated X
counts, that no shorter rule is called too long, and that a rule whose twigs cross is refused.
Measuring how fine a rule is, choosing a warning's words and printing it once are only tested too.

### Pictures and reports
It's proved that making one uses no clock, file or fresh randomness, so the same options give the
same one.

All that they show is only tested, by reading it back. That covers the veins and their titles, the
counts, the margin's pictures, the words, and the places of the crocks, the ice and the drift. It's
also tested that nothing but older veins and the see-through ice covers a sprig, and that at least a
third of a vein shows through the ice, except beneath its fine rim. The test of the pointer and of
what covers a sprig (test/browser.py) is skipped unless Chromium is installed. The shapes of the
letters were checked only by eye.
