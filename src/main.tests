// These tests run the real main on a simulated machine.
import server/scenarios { CommandResult, read_file, run_command }

fn with_tool(scene: fn()) { scenarios.run(main, autostart: false, files: [], scene) }

test "it prints winter 1, or saves the same print" with scenarios {
  with_tool(() => {
    printed = run_command("")
    expect printed.exit_code == 0 and printed.stderr == ""
    expect printed.stdout.starts_with("<svg ") and printed.stdout.ends_with("</svg>\n")
    expect run_command("--seed 1 --out a.svg") == CommandResult {}
    expect read_file("a.svg") == printed.stdout
  })
}

test "the seed and each rule reach the print" with scenarios {
  rules = Rules { fork: Rule.parse("F[+F]"), curl: Rule.parse("F-F"), feather: Rule.parse("+F") }
  with_tool(() => {
    expect run_command("--seed -7 --fork F[+F] --curl F-F --feather +F")
      == CommandResult { stdout: print.make(Yard(-7, rules)) }
  })
}

test "a bad rule is named, and nothing is saved" with scenarios {
  with_tool(() => {
    expect run_command("--curl FY -o a.svg") == CommandResult {
      exit_code: 2,
      stderr: "crocks: --curl: a rule is made of F X + - < [ and ]\n",
    }

    expect read_file("a.svg") is none
    expect run_command("--seed cold").exit_code == 2
  })
}

test "a print that can't be saved is reported, with no warning beside it" with scenarios {
  rule = each("", "--fork '{no_room}'")
  with_tool(() => {
    expect run_command("{rule} -o nowhere/a.svg") == CommandResult {
      exit_code: 1,
      stderr: "crocks: \"nowhere/a.svg\": no such file or folder\n",
    }
  })
}

// Its twigs almost touch, so its ink runs together at every size.
const no_room = "F[F<[X+F]++]++++++++<F+++FFX"

test "a rule that finds no room is named, and the print is still saved" with scenarios {
  with_tool(() => {
    expect run_command("--fork '{no_room}' --out a.svg") == CommandResult {
      stderr: "crocks: --fork: this rule found no room, so no crock has any forks\n",
    }

    expect read_file("a.svg") is some(svg) and svg.contains("<title>curl, ")
    expect run_command("--seed 7 --feather '{no_room}' --out a.svg") == CommandResult {
      stderr: "crocks: --feather: this rule found no room, so no crock has any feathers\n",
    }
  })
}

// A line for each microbe that has no sprig anywhere in the print.
fn warnings_for(svg: Str) -> Text {
  ["fork", "curl", "feather"]
    .filter(name => not svg.contains("<title>{name}, degree-day "))
    .map(name => "crocks: --{name}: this rule found no room, so no crock has any {name}s\n")
    .join("")
}

// Whether some of these grow depends on the buds that the earlier microbes leave.
table Sample | rule: Str {
  roomy      | "F[+FX][-FX]"
  budless    | "F----F"
  choosy     | "F[-----F]F++++++++FF<+++<FF"
  backward   | "+++++++++F"
  hairpin    | "+++++F++++++++FFF"
}

test "I'm warned about a microbe exactly when no crock has any of its sprigs" (
  seed: Int,
  samples: [Sample; 3],
) with scenarios {
  set_time_limit(120s)
  [fork, curl, feather] = samples.map(sample => sample.rule) else panic("there are three")
  with_tool(() => {
    run = run_command("--seed={seed} '--fork={fork}' '--curl={curl}' '--feather={feather}'")
    expect run.exit_code == 0 and run.stdout.ends_with("</svg>\n")
    expect run.stderr == warnings_for(run.stdout)
  })
}

test "several warnings come in the microbes' order, whatever the options' order" with scenarios {
  with_tool(() => {
    expect run_command("--feather '{no_room}' --curl '{no_room}' --fork '{no_room}' -o a.svg")
      == CommandResult {
        stderr: """
          crocks: --fork: this rule found no room, so no crock has any forks
          crocks: --curl: this rule found no room, so no crock has any curls
          crocks: --feather: this rule found no room, so no crock has any feathers

          """,
      }
  })
}

test "one sprig is enough, though most crocks are too cold for it" with scenarios {
  with_tool(() => {
    run = run_command("--fork F----F --curl F --feather '{Sample.choosy.rule}'")
    expect run.stdout.count("<title>feather, ") == 2
    expect run.stdout.count("<title>feather, degree-day 126<") == 2
    expect run.exit_code == 0 and run.stderr == ""
  })
}

fn too_long(option: Str) -> CommandResult {
  CommandResult {
    exit_code: 2,
    stderr: "crocks: {option}: this rule is too long: it may have 300 F's and X's, and 2000 characters in all\n",
  }
}

test "a rule that's too long is refused, and nothing is saved" with scenarios {
  with_tool(() => {
    expect run_command("--curl F{"X".repeat(300)} --out a.svg") == too_long("--curl")
    expect run_command("--feather F{"+-".repeat(1000)} --out a.svg") == too_long("--feather")
    line = "FX".repeat(400)
    expect run_command("--fork {line} --curl {line} --feather {line} --out a.svg")
      == too_long("--fork")
    expect read_file("a.svg") is none
  })
}

test "a rule at both limits grows, with no warning" with scenarios {
  with_tool(() => {
    expect run_command("--curl F{"X".repeat(299)}{"+-".repeat(850)} -o a.svg") == CommandResult {}
    expect read_file("a.svg") is some(svg) and svg.contains("<title>curl, ")
  })
}

test "a report gives a line for each crock, and can be saved" with scenarios {
  command = "--fork F[+FX][-FX] --curl 'F[--X]F+++F+++F+++<F' --report"
  lines = """
    winter 1, crock 1: 36 degree-days, 36 forks, 0 curls, 0 feathers, 0 unspent
    winter 1, crock 2: 380 degree-days, 50 forks, 75 curls, 149 feathers, 106 unspent
    winter 1, crock 3: 264 degree-days, 50 forks, 75 curls, 139 feathers, 0 unspent
    winter 1, crock 4: 5 degree-days, 5 forks, 0 curls, 0 feathers, 0 unspent
    winter 1, crock 5: 115 degree-days, 50 forks, 65 curls, 0 feathers, 0 unspent

    """
  with_tool(() => {
    expect run_command(command) == CommandResult { stdout: lines }
    expect run_command("{command} --out a.txt") == CommandResult {}
    expect read_file("a.txt") == lines
  })
}

test "--crock gives a report of just that crock, or a plate" with scenarios {
  with_tool(() => {
    expect run_command("--seed 5 --crock 5 --report") == CommandResult {
      stdout: "winter 5, crock 5: 126 degree-days, 50 forks, 75 curls, 1 feather, 0 unspent\n",
    }

    expect run_command("--seed 5 --crock 5")
      == CommandResult { stdout: plate.close_up(Yard(5, Rules.usual()).lift(:site(4))) }
  })
}

test "each name picks its crock, whichever way the wind blows" with scenarios {
  (seed, drift, frozen) = each((1, 2, 4), (2, 4, 2))
  with_tool(() => {
    lines = run_command("--seed {seed} --report").stdout.lines().map(line => "{line}\n")
    names = [("1", 1), ("2", 2), ("3", 3), ("4", 4), ("5", 5), ("drift", drift), ("frozen", frozen)]
    for (name, number) in names {
      expect run_command("--seed {seed} --crock {name} --report").stdout == lines[number - 1]
    }
  })
}

test "any other crock is refused, and nothing is saved" with scenarios {
  name = each("0", "6", "-1", "01", "+1", "1.0", "Drift", "warm", "")
  with_tool(() => {
    expect run_command("--crock '{name}' --out a.svg") == CommandResult {
      exit_code: 2,
      stderr: "crocks: --crock has to be 1 to 5, drift or frozen\n",
    }

    expect read_file("a.svg") is none
  })
}

test "a plate's or a report's warnings judge all five crocks, shown or not" with scenarios {
  options = each("--crock frozen", "--crock frozen --report", "--report")
  with_tool(() => {
    expect run_command("{options} -o a") == CommandResult {}
    expect run_command("{options} --curl '{no_room}' -o a") == CommandResult {
      stderr: "crocks: --curl: this rule found no room, so no crock has any curls\n",
    }
  })
}
