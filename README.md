# One Winter, Five Crocks

This command carves an SVG woodblock print of a snowy yard, sliced open to show five buried crocks.
Each holds the same halved cabbage. Every degree-day above freezing that reaches a crock buys one
rewrite of a bud into a sprig of veins, and as the brine sours, three microbes take over in turn:
one forks (green), one curls (red) and one feathers (blue). Their rules are carved in the margin.
In a browser, rest the pointer on a sprig to see which degree-day bought it.

    stet build
    tmp/main > winter-1.svg
    tmp/main --seed 7 --out winter-7.svg
    tmp/main --fork 'F[+FX][-FX]' --curl 'F[--X]F+++F+++F+++<F' --out my-rules.svg

## Changing a rule
`--fork`, `--curl` and `--feather` each say what a bud turns into. Join a rule that begins with a
dash to its option, as in `--curl=-F-FX`.

| Symbol | Meaning |
|-|-|
| `F` | Grow a twig. |
| `X` | Leave a new bud here. |
| `+` `-` | Turn 20 degrees one way or the other. |
| `<` | Make the later twigs a fifth shorter. |
| `[` `]` | Grow a side branch, and come back. |

A sprig is scaled, tilted or mirrored to fit, and grows whole or not at all. A print takes well
under a second, but a rule that leaves hundreds of buds can take minutes.

## What's proved, and what's tested
Proved, for any rules and any warmth:
- Within a leaf, veins never cross: a twig meets older ones only at its own root.
- A vein never crosses its leaf's edge, and is always joined to the leaf's base.
- Of the twigs that were grown for a print, a crock gets exactly those that its warmth pays for. So
  in one print, equal warmth gets the same veins, and a riper cabbage has every branch of a less
  ripe one.

The first two hold because each twig is checked as it's added, and that check is proved to miss no
shared point. They're about the twigs' center lines, and not the width of their ink.

Only tested:
- Each leaf's base is inside it, and no two leaves overlap.
- The rules about equal and greater warmth also hold from one winter to another.
- The SVG shows those veins faithfully. test/veins.py checks it with geometry of its own.
- Every sprig is a whole copy of its microbe's rule, and the microbes come in order.
- Every winter has a half-frozen crock and a snug one, and more cover never makes a crock colder.
- The same seed and rules give the same print.
