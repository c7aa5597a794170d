import cli
import io
import system
import ./grammar { Microbe, Rule, Rules }
import ./plate
import ./print
import ./report
import ./yard { Pick, Yard }

// Carves an SVG print of five buried crocks after one winter.
//
// A rule says what a bud turns into: F grows a twig, X leaves a new bud, + and - turn by 20
// degrees, < makes later twigs a fifth shorter, and [ ] enclose a side branch.
data Options {
  seed: Int = 1,   // which winter
  fork: Text?,     // the first microbe's rule, such as "F[+FX][-FX]"
  curl: Text?,     // the second microbe's rule
  feather: Text?,  // the third microbe's rule
  crock: Text?,    // carve a close-up of this crock's cabbage: 1 to 5, drift or frozen
  report: Bool,    // give each crock's tally as text, in place of a picture
  out: cli.File?,  // save the picture or the report here, in place of printing it
}

Options is cli.Cli {
  seed as "-s --seed",
  fork as "--fork RULE",
  curl as "--curl RULE",
  feather as "--feather RULE",
  crock as "--crock C",
  out as "-o --out"
}

type Refused { message: Text }

fn read_rule(microbe: Microbe, given: Text?) -> Rule {
  Rule.parse(given else microbe.usual_rule) catch e {
    fail Refused { message: "--{microbe.name}: {e.message}" }
  }
}

fn read_pick(option: Str, given: Text?) -> Pick? {
  Pick.parse(try given) else fail Refused { message: "{option} has to be 1 to 5, drift or frozen" }
}

// What the options ask to be shown. With no pick, it's the whole yard.
data Request { seed: Int, rules: Rules, pick: Pick? }

fn read_request(options: Options) -> Request {
  pick = read_pick("--crock", options.crock)
  rules = Rules {
    fork: read_rule(:fork, options.fork),
    curl: read_rule(:curl, options.curl),
    feather: read_rule(:feather, options.feather),
  }

  Request { seed: options.seed, rules, pick }
}

fn show(yard: Yard, pick: Pick?, is_report: Bool) -> Text {
  if pick is some(crock) {
    cabbage = yard.lift(crock)
    return if is_report { report.of_cabbage(cabbage) } else { plate.close_up(cabbage) }
  }

  if is_report { report.of_yard(yard) } else { print.make(yard) }
}

fn main() -> u8 {
  options = cli.read<Options>("crocks") catch e { return cli.report(e) }
  request = read_request(options) catch e {
    return io.report(2, "crocks: {system.unquoted_line(e.message)}")
  }

  yard = Yard(request.seed, request.rules)
  output = show(yard, request.pick, options.report)
  io.save_or_print(options.out?.path(), add => add(output)) catch e {
    return io.report(1, "crocks: {e}")
  }

  for microbe in Microbe.all {
    if yard.has_grown(microbe) { continue }
    name = microbe.name
    io.print_error("crocks: --{name}: this rule found no room, so no crock has any {name}s")
  }

  0
}
