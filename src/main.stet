// Reads the options, grows the yards that they ask for, and prints or saves what's made of them.
import cli
import io
import system
import ./options { Options }
import ./plate
import ./print
import ./report
import ./request { Request, Source, read_request }
import ./warnings { warnings_of }
import ./yard { Yard }

data Answer { output: Text, warnings: List<Text> }

fn answer(request: Request, is_report: Bool) -> Answer uses nothing {
  var warnings = List<Text>()
  output = match request {
    :whole_yard(source) => {
      yard = grow(source, edit warnings)
      if is_report { report.of_yard(yard) } else { print.make(yard) }
    }
    :close_up(source, pick) => {
      cabbage = grow(source, edit warnings).lift(pick)
      if is_report { report.of_cabbage(cabbage) } else { plate.close_up(cabbage) }
    }
    :pair(left_source, left_pick, right_source, right_pick) => {
      left = grow(left_source, edit warnings).lift(left_pick)
      right = grow(right_source, edit warnings).lift(right_pick)
      if is_report { report.of_pair(left, right) } else { plate.of_pair(left, right) }
    }
  }

  Answer { output, warnings }
}

// The whole yard is grown even for one cabbage, since the warnings judge all five crocks.
fn grow(source: Source, edit warnings: List<Text>) -> Yard {
  yard = Yard(source.seed, source.rules, source.depths)
  warnings.append(warnings_of(yard, source.side))
  yard
}

fn main() -> u8 {
  options = cli.read<Options>("crocks") catch e { return cli.report(e) }
  request = read_request(options) catch e {
    return io.report(2, "crocks: {system.unquoted_line(e.message)}")
  }

  Answer { output, warnings } = answer(request, options.report)
  io.save_or_print(options.out?.path(), add => add(output)) catch e {
    return io.report(1, "crocks: {e}")
  }

  for warning in warnings { io.print_error("crocks: {warning}") }
  0
}
