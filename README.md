# One Winter, Five Crocks

This command carves an SVG woodblock print of a snowy yard, sliced open to show five buried crocks.
Each holds the same halved cabbage. Every degree-day above freezing that reaches a crock buys one
rewrite of a bud into a sprig of veins, and as the brine sours, three microbes take over in turn:
one forks (green), one curls (red) and one feathers (blue). Their rules are carved in the margin.
In a browser, rest the pointer on a sprig to see which degree-day bought it.

    stet build
    tmp/main > winter-1.svg
    tmp/main --seed 7 --out winter-7.svg
    tmp/main --fork 'F[+FX][-FX]' --curl 'F[--X]F+++F+++F+++<F' --out my-rules.svg

## Changing a rule
`--fork`, `--curl` and `--feather` each say what a bud turns into. Join a rule that begins with a
dash to its option, as in `--curl=-F-FX`.

| Symbol | Meaning |
|-|-|
| `F` | Grow a twig. |
| `X` | Leave a new bud here. |
| `+` `-` | Turn 20 degrees one way or the other. |
| `<` | Make the later twigs a fifth shorter. |
| `[` `]` | Grow a side branch, and come back. |

A sprig is scaled, tilted or mirrored to fit, and grows whole or not at all. One whose twigs lie
very close together gets a finer line, and doesn't grow if its ink would still run together. If a
microbe grows no sprig in any crock, you still get the print and exit code 0, with a line on
standard error:

    crocks: --fork: this rule found no room, so no crock has any forks

A rule may branch at its bud, as `[+FX][-FX]` does. Its sprig then has room only where all the twigs
that begin at the bud lie in one gap between the older veins there, so it never lies across a rib or
another sprig. `[+++++++++F]F`, a straight line with the bud in its middle, grows just five forks,
one on each rib's tip. Two sprigs may still leave one joint on opposite sides of a rib, and a later
one may grow between an older one's arms.

A sprig also doesn't grow if one of its twigs is too short to carve at that size. A rule is *too
fine* if its shortest twig is less than 0.6% of the straight distance from its bud to its furthest
joint, so `F` 167 times is too fine, and 166 times isn't. Such a rule grows what it can, and always
gets one of these lines, the second in place of the one about room. The cure is to lengthen a twig.

    crocks: --feather: this rule's shortest twig may be too fine to carve, so fewer feathers may grow
    crocks: --fork: this rule's shortest twig may be too fine to carve, and no crock has any forks

A rule may have 300 F's and X's together, and 2,000 characters in all, counting spaces. A longer one
is refused at once, with exit code 2. The usual print takes well under a second, and `FX` repeated
150 times, for all three microbes, about 8 seconds. The slowest known rules within the limits take
about 5 minutes: a fork and a curl of 200 buds each, and a long feather that seldom has room at any
of them (slow/slowest.py).

## Choosing the depths
`--depths` gives the five lids' depths in centimeters, from the left. Each is a whole number from 4
to 66, in plain digits with no leading zero, and only commas go between them. The usual depths are
`32,4,66,4,49`.

    tmp/main --depths 60,4,20,4,66 --out my-depths.svg

The weather and the snow stay as they are, so moving one lid changes no other crock's warmth or
veins, and a crock that's buried deeper keeps every sprig that it had. The yard shows each crock at
its depth, with ice as far as the frost reaches. Plates, reports and warnings use the new warmths.

Every winter has a half-frozen crock, so depths that leave none, such as `66,66,66,66,66`, are
refused. It's enough to leave the `frozen` crock at 4 cm, or to raise another well into the frost.
NOTES.md has the exact rule. So to see the frozen crock buried deep, raise another lid:

    tmp/main --crock frozen --against-depths 32,4,66,66,4 --out thawed.svg

## A close-up
`--crock C` carves a plate of one crock's cabbage in place of the yard, over three times as wide and
with no ice. Its tag gives the winter, the crock's number, its warmth and its tally. C is 1 to 5 from
the left, or `drift` or `frozen` for the one of crocks 2 and 4 that's beneath that winter's drift or
isn't, however deep they're buried.

    tmp/main --crock drift --out lace.svg

## A comparison
With `--crock`, any of `--against-crock`, `--against-seed`, `--against-depths`, `--against-fork`,
`--against-curl` and `--against-feather` puts a second cabbage to the right. Whatever they don't give
is as on the left.

    tmp/main --crock 1 --against-crock 5 --out two-crocks.svg
    tmp/main --crock drift --against-seed 2 --out each-winters-drift.svg
    tmp/main --crock 1 --against-depths 50,4,66,4,49 --out deeper.svg
    tmp/main --crock 3 --against-curl 'F[--X]F+++F+++F+++<F' --out two-curls.svg

A sprig is *shared* if the other cabbage has one of the same microbe with exactly the same twigs in
the same places. The twigs' order, the ink's width and the degree-day don't matter. Shared sprigs are
printed in a pale tint of their ink, the rest in full ink, and ribs in black. A key beneath the
picture explains this, and says where the two part. Where the sides' rules differ, the margin shows
both pictures, marked left and right. A comparison takes about twice as long as a print.

## A report
`--report` gives text in place of any picture, and `--out` saves it. Alone, it has a line for each
crock, and with `--crock`, just that one. Unspent degree-days are those that bought nothing.

    $ tmp/main --seed 5 --crock 5 --report
    winter 5, crock 5: 126 degree-days, 50 forks, 75 curls, 1 feather, 0 unspent

    $ tmp/main --crock drift --against-seed 2 --report
    left: winter 1, crock 2: 380 degree-days, 50 forks, 75 curls, 255 feathers, 0 unspent
    right: winter 2, crock 4: 365 degree-days, 50 forks, 75 curls, 240 feathers, 0 unspent
    shared: 50 forks, 75 curls, 240 feathers
    only left: 0 forks, 0 curls, 15 feathers
    only right: 0 forks, 0 curls, 0 feathers
    they part at degree-day 366

That's the earliest degree-day that bought an unshared sprig on either side. If there's none, the
last line is `the same veins`.

## Errors and warnings
Any other C, a list of depths of any other form, or an `--against-` option without `--crock`, exits
with 2, makes nothing, and names the option. A bad list is reported after a bad crock and before a
bad rule. Depths that leave no crock half frozen are refused in the same way, but last. The right's
depths and rules are judged like the left's, after them, and named as in `--against-fork`.

Plates and reports get the same warnings, that a rule found no room or is too fine. They judge all
five crocks of a side's winter, shown or not. The right's warnings follow the left's, and name
`--against-fork` and so on, even for a rule that's taken from the left.

## What's proved, and what's tested
The proofs are about the veins as they're grown and compared. It's only tested that your options
pick the right winter, depths, rules and crock for each side, and that the picture or the report
shows what was grown. Nothing proves that any sprig grows, or how long a run takes.

Proved of the veins, for any rules and any warmth:
- With the same rules, crocks of equal warmth have the same veins, and a riper cabbage has every
  branch of a less ripe one. That holds from one winter to another too (src/history.stet).
- Every twig is a rib, or is marked as a fork of degree-days 1 to 50, a curl of 51 to 125, or a
  feather of a later one. That it has that microbe's shape is only tested.
- Veins never cross: within a leaf, a twig's center line meets older ones only at the point that it
  grows from, and the twigs that one degree-day grew from that point all lie in one gap between the
  older ones (src/joints.stet). Finding the twigs at a point and putting them in order around it are
  only tested, and so is that a degree-day buys no more than one sprig.
- Veins never leave their leaf: each twig's center line is strictly inside it, and is joined to the
  leaf's base (src/staying_inside.stet).

The last two hold because each twig is checked as it's added, and a sprig with a bad twig doesn't
grow. That check is proved to miss no other point where two center lines meet.

Proved of chosen depths, for any winter and rules (src/yard.stet):
- A crock whose lid stays put keeps its warmth and its veins, wherever the other lids go.
- A crock that's buried deeper keeps every twig that it had, provided that it's no colder there.
  That it never is colder is only tested.

Proved of plates and comparisons:
- A cabbage that's lifted out for a plate has the veins and the warmth that it has in its yard,
  whatever it's set against.
- A sprig counts as shared, and gets a pale ink, exactly when the other side has one of the same
  microbe with the same twigs. Only ribs are black.
- Two cabbages part at the earliest degree-day that bought an unshared sprig, and a cabbage never
  parts from itself (src/comparison.stet).
- Swapping the sides swaps the unshared sprigs, and keeps the degree-day at which they part. That
  the count of shared sprigs stays the same is only tested.

The last three start from a list of each side's sprigs. Gathering a cabbage's twigs into that list,
and handing it to the other side, are only tested.

Also proved:
- An accepted rule has at most 300 twigs and buds, and 2,000 characters. That an X counts even if it
  repeats a bud, and that no shorter rule is called too long, are only tested.
- A microbe has a warning exactly when its rule is too fine or none of the five crocks has any of
  its sprigs. Measuring how fine a rule is, choosing the words, and printing each warning once are
  only tested.
- The shortcut that saves time on long rules refuses no sprig that its leaf would accept
  (src/snags.stet).
- Making a print, a plate or a report uses no clock, file or fresh randomness, so the same options
  give the same one.

Checked on every run, with a proof that the check is never skipped:
- A leaf's outline is closed, and its base is strictly inside it.
- Two twigs' inks touch only near where they're joined (NOTES.md says how near), and no ink shows
  beyond the line around its leaf. That this check measures the ink correctly is only tested.
- The crock beneath the drift gets at least 200 degree-days at its usual 4 cm, as the drift is
  deepened until it does.

Only tested:
- No two leaves overlap, so the veins of one can't cross another's.
- With the usual rules, every degree-day buys a sprig until the cabbage is lace.
- A microbe offers its sprig to every bud, oldest first, and gives up only when even its smallest has
  no room, or has a twig too short to carve. The growth is compared with a plain model of that
  (src/growth.tests).
- The SVG shows just the veins that were grown. test/veins.py checks their center lines and their
  joints, and test/ink.py their ink, with geometry of their own.
- Nothing but older veins and the see-through ice is printed over a sprig, and the pointer finds
  each sprig's title (test/browser.py, which is skipped unless Chromium is installed).
- The ice shows over the veins, and at least a third of each shows through it, but for beneath its
  fine rim (test/ice.py, which needs no browser).
- A rule whose twigs cross or overlap is refused, whichever way it faces.
- A well-formed list of depths is refused exactly when it leaves no crock half frozen.
- A plate shows just the veins of its yard's print, large, whole and with no ice, and pale where
  they're shared. The report counts just what the plate shows, and swapping the sides only swaps
  them (test/plates.py, which finds the shared sprigs by itself).
- Each picture in the margin is its rule. Every sprig is a whole copy of one, in its ink, grows from
  an unused bud, sets out within 30 degrees of the way that a bud there faces in the margin, and has
  the right degree-day in its title (test/causes.py).
- The tags, the key and the margin's labels spell the right words and numbers. The shapes of the
  letters themselves were checked only by eye.
- Every winter has a half-frozen, nearly bare crock, and more cover never makes a crock colder. The
  ice, the frost line and the drift are printed where they belong, and each crock is printed whole,
  at its chosen depth, with its tag beneath it (test/yard.py).
