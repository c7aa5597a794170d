// The command line. The comments on `Options` and its fields are the text of --help.
import cli

// Carves an SVG print of five buried crocks after one winter, or a plate of one cabbage or two.
//
// A rule says what a bud turns into: F grows a twig, X leaves a new bud, + and - turn by 20
// degrees, < makes later twigs a fifth shorter, and [ ] enclose a side branch.
//
// DEPTHS are the five lids' depths in centimeters, from the left: whole numbers from 4 to 66, with
// only commas between them. The usual ones are 32,4,66,4,49. They have to leave some crock shallow
// enough to be half frozen.
//
// C is a crock: 1 to 5 from the left, or drift or frozen for the one of 2 and 4 that's beneath the
// drift or isn't. With --crock, any --against- option puts a second cabbage to the right. Whatever
// those options don't give is as on the left. A sprig is shared, and printed pale, if the other
// cabbage has one of the same microbe with the same twigs in the same places.
//
// A report has a line for each crock, or just for --crock's. A comparison's also counts the shared
// and unshared sprigs, and gives the degree-day at which the two cabbages part.
pub data Options {
  seed: Int = 1,           // which winter
  depths: Text?,           // how deep the crocks are buried, such as 60,4,20,4,66
  fork: Text?,             // the first microbe's rule, such as "F[+FX][-FX]"
  curl: Text?,             // the second microbe's rule
  feather: Text?,          // the third microbe's rule
  crock: Text?,            // show a close-up of this crock's cabbage, in place of the yard
  against_crock: Text?,    // the right cabbage's crock
  against_seed: Int?,      // its winter
  against_depths: Text?,   // how deep its yard's crocks are buried
  against_fork: Text?,     // its first microbe's rule
  against_curl: Text?,     // its second microbe's rule
  against_feather: Text?,  // its third microbe's rule
  report: Bool,            // count the sprigs as text, in place of any picture
  out: cli.File?,          // save the picture or the report here, in place of printing it
}

pub Options is cli.Cli {
  seed as "-s --seed",
  depths as "--depths DEPTHS",
  fork as "--fork RULE",
  curl as "--curl RULE",
  feather as "--feather RULE",
  crock as "--crock C",
  against_crock as "--against-crock C",
  against_depths as "--against-depths DEPTHS",
  against_fork as "--against-fork RULE",
  against_curl as "--against-curl RULE",
  against_feather as "--against-feather RULE",
  out as "-o --out"
}

// `prefix` is how the names of a side's options begin.
pub table Side | prefix: Str {
  left         | "--"
  right        | "--against-"
}

// The name of the first option that asks for a comparison.
pub fn Options.first_against(self) -> Text? {
  if @against_crock is not none { return "--against-crock" }
  if @against_seed is not none { return "--against-seed" }
  if @against_depths is not none { return "--against-depths" }
  if @against_fork is not none { return "--against-fork" }
  if @against_curl is not none { return "--against-curl" }
  if @against_feather is not none { return "--against-feather" }
  none
}

// What the options say of one side, before any of it is judged. None stands for the usual.
pub data Given {
  side: Side,
  seed: Int,
  crock: Text?,
  depths: Text?,
  fork: Text?,
  curl: Text?,
  feather: Text?,
}

// The left side, and then the right if there's a comparison.
pub fn Options.sides(self) -> List<Given> {
  Options { seed, crock, depths, fork, curl, feather, .. } = self
  left = Given { side: :left, seed, crock, depths, fork, curl, feather }
  if @first_against() is none { return [left] }

  right = Given {
    side: :right,
    seed: @against_seed else seed,
    crock: @against_crock else crock,
    depths: @against_depths else depths,
    fork: @against_fork else fork,
    curl: @against_curl else curl,
    feather: @against_feather else feather,
  }

  [left, right]
}
