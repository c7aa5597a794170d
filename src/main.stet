import cli
import io
import system
import ./depths { Depths, parse_depths, usual_depths }
import ./grammar { Microbe, Rule, Rules }
import ./plate
import ./print
import ./report
import ./winter { Winter }
import ./yard { Cabbage, Pick, Yard }

// Carves an SVG print of five buried crocks after one winter, or a plate of one cabbage or two.
//
// A rule says what a bud turns into: F grows a twig, X leaves a new bud, + and - turn by 20
// degrees, < makes later twigs a fifth shorter, and [ ] enclose a side branch.
//
// DEPTHS are the five lids' depths in centimeters, from the left: whole numbers from 4 to 66, with
// only commas between them. The usual ones are 32,4,66,4,49. They have to leave some crock shallow
// enough to be half frozen.
//
// C is a crock: 1 to 5 from the left, or drift or frozen for the one of 2 and 4 that's beneath the
// drift or isn't. With --crock, any --against- option puts a second cabbage to the right. Whatever
// those options don't give is as on the left. A sprig is shared, and printed pale, if the other
// cabbage has one of the same microbe with the same twigs in the same places.
//
// A report has a line for each crock, or just for --crock's. A comparison's also counts the shared
// and unshared sprigs, and gives the degree-day at which the two cabbages part.
data Options {
  seed: Int = 1,           // which winter
  depths: Text?,           // how deep the crocks are buried, such as 60,4,20,4,66
  fork: Text?,             // the first microbe's rule, such as "F[+FX][-FX]"
  curl: Text?,             // the second microbe's rule
  feather: Text?,          // the third microbe's rule
  crock: Text?,            // show a close-up of this crock's cabbage, in place of the yard
  against_crock: Text?,    // the right cabbage's crock
  against_seed: Int?,      // its winter
  against_depths: Text?,   // how deep its yard's crocks are buried
  against_fork: Text?,     // its first microbe's rule
  against_curl: Text?,     // its second microbe's rule
  against_feather: Text?,  // its third microbe's rule
  report: Bool,            // count the sprigs as text, in place of any picture
  out: cli.File?,          // save the picture or the report here, in place of printing it
}

Options is cli.Cli {
  seed as "-s --seed",
  depths as "--depths DEPTHS",
  fork as "--fork RULE",
  curl as "--curl RULE",
  feather as "--feather RULE",
  crock as "--crock C",
  against_crock as "--against-crock C",
  against_depths as "--against-depths DEPTHS",
  against_fork as "--against-fork RULE",
  against_curl as "--against-curl RULE",
  against_feather as "--against-feather RULE",
  out as "-o --out"
}

// `prefix` is how the names of a side's options begin.
table Side | prefix: Str {
  left     | "--"
  right    | "--against-"
}

// Where a cabbage comes from.
data Source { seed: Int, depths: Depths, rules: Rules, pick: Pick }

type Request =
  | whole_yard(seed: Int, depths: Depths, rules: Rules)
  | close_up(Source)
  | pair(left: Source, right: Source)

type Refused { message: Text }

fn read_rule(side: Side, microbe: Microbe, given: Text?) -> Rule {
  Rule.parse(given else microbe.usual_rule) catch e {
    fail Refused { message: "{side.prefix}{microbe.name}: {e.message}" }
  }
}

fn read_pick(side: Side, given: Text?) -> Pick? {
  Pick.parse(try given)
    else fail Refused { message: "{side.prefix}crock has to be 1 to 5, drift or frozen" }
}

fn read_depths(side: Side, given: Text?) -> Depths {
  text = given else return usual_depths
  parse_depths(text) else fail Refused {
    message: "{side.prefix}depths has to be five whole numbers from 4 to 66, written like 32,4,66,4,49",
  }
}

// The name of the first option that asks for a comparison.
fn Options.first_against(self) -> Text? {
  if @against_crock is not none { return "--against-crock" }
  if @against_seed is not none { return "--against-seed" }
  if @against_depths is not none { return "--against-depths" }
  if @against_fork is not none { return "--against-fork" }
  if @against_curl is not none { return "--against-curl" }
  if @against_feather is not none { return "--against-feather" }
  none
}

fn read_request(options: Options) -> Request {
  against = options.first_against()
  if against is some(name) and options.crock is none {
    fail Refused { message: "{name} needs --crock, to say which cabbage goes on the left" }
  }

  left_pick = read_pick(:left, options.crock)
  right_pick = read_pick(:right, options.against_crock)
  depths = read_depths(:left, options.depths)
  right_depths = read_depths(:right, options.against_depths else options.depths)
  rules = Rules {
    fork: read_rule(:left, :fork, options.fork),
    curl: read_rule(:left, :curl, options.curl),
    feather: read_rule(:left, :feather, options.feather),
  }

  pick = left_pick else return :whole_yard(options.seed, depths, rules)
  left = Source { seed: options.seed, depths, rules, pick }
  if against is none { return :close_up(left) }

  right = Source {
    seed: options.against_seed else options.seed,
    depths: right_depths,
    rules: Rules {
      fork: read_rule(:right, :fork, options.against_fork else options.fork),
      curl: read_rule(:right, :curl, options.against_curl else options.curl),
      feather: read_rule(:right, :feather, options.against_feather else options.feather),
    },
    pick: right_pick else pick,
  }

  :pair(left, right)
}

// Every winter has a half-frozen crock (rule 5 in NOTES.md), so depths that leave none are refused.
fn Request.check_frost(self) {
  match self {
    :whole_yard(seed, depths, _) => check_frost(:left, seed, depths)
    :close_up(source) => check_frost(:left, source.seed, source.depths)
    :pair(left, right) => {
      check_frost(:left, left.seed, left.depths)
      check_frost(:right, right.seed, right.depths)
    }
  }
}

fn check_frost(side: Side, seed: Int, depths: Depths) {
  winter = Winter.new(seed)
  if winter.half_freezes_one(depths) { return }
  advice = "raise one, such as crock {winter.wind.frozen_site + 1}"
  fail Refused {
    message: "{side.prefix}depths has to leave a crock half frozen in winter {seed}, so {advice}",
  }
}

data Answer { output: Text, warnings: List<Text> }

fn answer(request: Request, is_report: Bool) -> Answer uses nothing {
  match request {
    :whole_yard(seed, depths, rules) => {
      yard = Yard(seed, rules, depths)
      output = if is_report { report.of_yard(yard) } else { print.make(yard) }
      Answer { output, warnings: warnings_of(yard, :left) }
    }
    :close_up(source) => {
      (cabbage, warnings) = grow(source, :left)
      output = if is_report { report.of_cabbage(cabbage) } else { plate.close_up(cabbage) }
      Answer { output, warnings }
    }
    :pair(left_source, right_source) => {
      (left, left_warnings) = grow(left_source, :left)
      (right, right_warnings) = grow(right_source, :right)
      output = if is_report { report.of_pair(left, right) } else { plate.of_pair(left, right) }
      Answer { output, warnings: left_warnings + right_warnings }
    }
  }
}

// The whole yard is grown, since the warnings judge all five crocks.
fn grow(source: Source, side: Side) -> (Cabbage, List<Text>) {
  yard = Yard(source.seed, source.rules, source.depths)
  (yard.lift(source.pick), warnings_of(yard, side))
}

fn warnings_of(yard: Yard, side: Side) -> List<Text> {
  Microbe.all.filter_map(microbe => {
    "{side.prefix}{microbe.name}: {try warning_about(yard, microbe)}"
  })
}

fn warning_about(yard: Yard, microbe: Microbe) -> Text? {
  // Rule 7.
  claim (result is not none)
    == (yard.rules.of(microbe).is_too_fine() or not yard.has_grown(microbe))

  too_fine = "this rule's shortest twig may be too fine to carve"
  match (yard.rules.of(microbe).is_too_fine(), yard.has_grown(microbe)) {
    (true, true) => "{too_fine}, so fewer {microbe.name}s may grow"
    (true, false) => "{too_fine}, and no crock has any {microbe.name}s"
    (false, false) => "this rule found no room, so no crock has any {microbe.name}s"
    (false, true) => none
  }
}

fn refuse(refused: Refused) -> u8 {
  io.report(2, "crocks: {system.unquoted_line(refused.message)}")
}

fn main() -> u8 {
  options = cli.read<Options>("crocks") catch e { return cli.report(e) }
  request = read_request(options) catch e { return refuse(e) }
  request.check_frost() catch e { return refuse(e) }

  Answer { output, warnings } = answer(request, options.report)
  io.save_or_print(options.out?.path(), add => add(output)) catch e {
    return io.report(1, "crocks: {e}")
  }

  for warning in warnings { io.print_error("crocks: {warning}") }
  0
}
