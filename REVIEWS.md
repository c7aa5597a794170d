# Reviews

## 2027-01-07, a second look, at 0c47601
I found one small bug. The two questions in the review below are still open.

### Bug: a rule with a very short twig finds "no room" where there's plenty
- Input: `--crock drift --report --feather "$(printf 'F<%.0s' $(seq 26))"`. That's `F<` 26 times,
  a straight line of ever shorter twigs, well within the limits.
- The right answer: about 255 feathers and nothing unspent, as `F<` 20 or 22 times gives, and `F`
  too. The margin shows the same straight line for them all, and a straight line's ink can't run
  together. README.md says that a microbe "gives up only when even its smallest has no room".
- What it did: `96 feathers, 159 unspent`, with exit code 0 and no warning. Its shortest feather is
  549 long in the SVG, where the smallest size is 280. Set it against `F<` 20 times on a plate, and
  there's bare paper where the other cabbage has its smaller feathers.
- More of the same, all with `--crock drift --report`:

  | Rule | What it did | A shorter rule of the same shape |
  |-|-|-|
  | `--feather`, `F` 300 times | 198 feathers, 57 unspent | 250 times: 255 feathers |
  | `--curl`, the spiral `F++<` 32 times | 24 curls | 30 times: 75 curls |
  | `--fork`, `F<` 33 times | no forks, and "this rule found no room", in a bare cabbage | 30 times: 50 forks |

- The owner may prefer that such a sprig doesn't grow, and an earlier ticket asked that rules within
  the limits keep their prints. But then the user should be told the real reason. Neither README.md
  nor NOTES.md says that a twig can be too short. Only at 43 times is `F<` refused as "too small".

### What else I tried, with nothing wrong
- One shape spelled two ways. 1,030 random rules grew the same veins with their budless branches
  shuffled, and 885 more were refused in both orders. Sixteen rules, for each microbe, grew the same
  veins inside brackets, after a full turn, and after up to 1,600 `<`. After 1,660 `<` they no longer
  do, which I don't count, as nobody would write that.
- Saving: a write cut short, runs killed at seven moments, two runs saving one file at once, a hard
  link, a name of 255 bytes, odd names, appending through /dev/stdout, and closed standard streams.
  The file was always the old print or a whole new one, and each failed write exited with 1.
- Repeated, empty and misspelled options, values that look like options, and negative seeds. Another
  locale, no environment and one core each gave the same bytes. The 24 given cases got their exit
  codes, output and errors.
- Nine sets of rules that were built to be slow, with the drift's crock at 66 cm. The slowest took
  315 seconds, against 300 for slow/slowest.py's, and none took over 44 MB. README.md's figure stands.
- By eye: a yard and two comparisons, with the longest seeds, rules that grow backward, buds at a
  sprig's foot, and both rows of the margin. A rule of 60 twigs and 40 buds is a beaded bar in the
  margin, and its text is too small to read without zooming.

## 2027-01-07, at 64b579b
I found no clear bug. Two things that a user could take for one are left for the owner.

### For the owner to decide
1. **Veins can be seen to cross at a bud.** SPEC.md says that veins never cross, and NOTES.md adds
   "whatever rules I give". The proof and the tests let a twig meet anything at its own root.
   - Input: `--crock drift --fork '[+++++++++F]F'`, a straight line with the bud in its middle.
   - What it did: 46 of the 50 forks run through a rib and out the other side, and four pairs cross
     each other in an X. In the leftmost leaf, the forks of degree-days 1 and 35 are straight lines
     that both pass through the rib at (-4806, 9856). It exits with 0, and gives no warning.
   - Plainer rules do it too. With `--fork '[+FX][-FX]'`, 45 forks have an arm on each side of the
     rib, and the arms of forks 3 and 4 alternate around one joint. The usual rules never do it.
   - If that's crossing, such a sprig should have no room there. I didn't count it as a bug, since
     every twig does branch from that joint, and NOTES.md allows twigs to meet where they branch.

2. **Many depths that the ticket allows are refused.** This is the open question in NOTES.md. The
   ticket allows any five numbers from 4 to 66, and refuses only a list of another form.
   - Input: `--crock frozen --against-depths 32,4,66,20,49 --report`, which asks what the ticket
     does: what more earth would do to a cabbage.
   - What it did: it exits with 2, saying that the depths have to leave a crock half frozen. 19 cm
     is accepted. At 20 cm that crock still has ice and just 14 degree-days, as a yard with
     another lid raised shows.
   - In winter 1, it refused 166 of 400 random lists of the right form, and `20,20,20,20,20`.
   - A list can pass in one winter and fail in the next. So `--depths 32,30,66,4,49 --crock 1
     --against-seed 2` is refused, in the name of `--against-depths`, which wasn't given.
   - I'd drop the refusal, or make it a warning. I didn't count it as a bug, since it keeps rule 6,
     README.md says so, and the message says what to do.

### What I tried
- About 1,900 yards with random rules, seeds and depths, and a comparison both ways round for every
  third. I read them back with the checks in test/, for crossings, ink, causes, ice, tags, warnings,
  shared sprigs and reports. A model of my own agreed on which rules are tangled. Nothing failed.
- Six million winters: the `frozen` crock at 4 cm never got over 15 degree-days, and the frost always
  reached over 22 cm below its lid. In 20,000 of them, no crock was colder at any greater depth.
- Lists with signs, spaces, zeros, huge numbers, other scripts' digits and bytes that aren't UTF-8,
  odd seeds and rules, and several errors at once. Each error named its option, in the right order.
- `--out` to a link, a dangling link, a pipe, a folder, a missing folder and standard output, and a
  full standard output. A refused run left the old file alone.
- The largest rules, with the drift's crock at 66 cm. The slowest known took 197 seconds, and two
  variants with more buds took no longer. The owner has accepted such waits.
- I looked at a yard and two comparisons in a browser.
