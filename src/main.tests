// These tests run the real main on a simulated machine.
import server/scenarios { CommandResult, read_file, run_command }

fn with_tool(scene: fn()) { scenarios.run(main, autostart: false, files: [], scene) }

test "it prints winter 1, or saves the same print" with scenarios {
  with_tool(() => {
    printed = run_command("")
    expect printed.exit_code == 0 and printed.stderr == ""
    expect printed.stdout.starts_with("<svg ") and printed.stdout.ends_with("</svg>\n")
    expect run_command("--seed 1 --out a.svg") == CommandResult {}
    expect read_file("a.svg") == printed.stdout
  })
}

test "the seed and each rule reach the print" with scenarios {
  rules = Rules { fork: Rule.parse("F[+F]"), curl: Rule.parse("F-F"), feather: Rule.parse("+F") }
  with_tool(() => {
    expect run_command("--seed -7 --fork F[+F] --curl F-F --feather +F")
      == CommandResult { stdout: print.make(-7, rules) }
  })
}

test "a bad rule is named, and nothing is saved" with scenarios {
  with_tool(() => {
    expect run_command("--curl FY -o a.svg") == CommandResult {
      exit_code: 2,
      stderr: "crocks: --curl: a rule is made of F X + - < [ and ]\n",
    }

    expect read_file("a.svg") is none
    expect run_command("--seed cold").exit_code == 2
  })
}

test "a print that can't be saved is reported" with scenarios {
  with_tool(() => {
    expect run_command("-o nowhere/a.svg") == CommandResult {
      exit_code: 1,
      stderr: "crocks: \"nowhere/a.svg\": no such file or folder\n",
    }
  })
}

// Its twigs almost touch, so its ink runs together at every size.
const no_room = "F[F<[X+F]++]++++++++<F+++FFX"

test "a rule that finds no room is named, and the print is still saved" with scenarios {
  with_tool(() => {
    expect run_command("--fork '{no_room}' --out a.svg") == CommandResult {
      stderr: "crocks: --fork: this rule found no room, so no crock has any forks\n",
    }

    expect read_file("a.svg") is some(svg) and svg.contains("<title>curl, ")
    expect run_command("--seed 7 --feather '{no_room}' --out a.svg") == CommandResult {
      stderr: "crocks: --feather: this rule found no room, so no crock has any feathers\n",
    }
  })
}
