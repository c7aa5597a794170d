// These tests run the real main on a simulated machine, and read what it makes. Its refusals are
// tested in request.tests, and its warnings in warnings.tests.
import server/scenarios { CommandResult, read_file, run_command }
import ./command { with_tool }
import ./grammar { Rule, Rules }
import ./sample_rules { no_room }

// The yard's print, and the help.

test "it prints winter 1, or saves the same print" with scenarios {
  with_tool(() => {
    printed = run_command("")
    expect printed.exit_code == 0 and printed.stderr == ""
    expect printed.stdout.starts_with("<svg ") and printed.stdout.ends_with("</svg>\n")
    expect run_command("--seed 1 --out a.svg") == CommandResult {}
    expect read_file("a.svg") == printed.stdout
  })
}

test "the seed and each rule reach the print" with scenarios {
  rules = Rules { fork: Rule.parse("F[+F]"), curl: Rule.parse("F-F"), feather: Rule.parse("+F") }
  with_tool(() => {
    expect run_command("--seed -7 --fork F[+F] --curl F-F --feather +F")
      == CommandResult { stdout: print.make(Yard(-7, rules)) }
  })
}

test "the help shows both options for depths" with scenarios {
  with_tool(() => {
    help = run_command("--help").stdout
    expect help.contains(" --depths DEPTHS") and help.contains(" --against-depths DEPTHS")
  })
}

// Reports and close-ups.

test "a report gives a line for each crock, and can be saved" with scenarios {
  command = "--fork F[+FX][-FX] --curl 'F[--X]F+++F+++F+++<F' --report"
  lines = """
    winter 1, crock 1: 36 degree-days, 36 forks, 0 curls, 0 feathers, 0 unspent
    winter 1, crock 2: 380 degree-days, 50 forks, 75 curls, 149 feathers, 106 unspent
    winter 1, crock 3: 264 degree-days, 50 forks, 75 curls, 139 feathers, 0 unspent
    winter 1, crock 4: 5 degree-days, 5 forks, 0 curls, 0 feathers, 0 unspent
    winter 1, crock 5: 115 degree-days, 50 forks, 65 curls, 0 feathers, 0 unspent

    """
  with_tool(() => {
    expect run_command(command) == CommandResult { stdout: lines }
    expect run_command("{command} --out a.txt") == CommandResult {}
    expect read_file("a.txt") == lines
  })
}

test "a negative seed is a winter like any other" with scenarios {
  with_tool(() => {
    expect run_command("--seed -7 --report") == CommandResult {
      stdout: """
        winter -7, crock 1: 42 degree-days, 42 forks, 0 curls, 0 feathers, 0 unspent
        winter -7, crock 2: 317 degree-days, 50 forks, 75 curls, 192 feathers, 0 unspent
        winter -7, crock 3: 273 degree-days, 50 forks, 75 curls, 148 feathers, 0 unspent
        winter -7, crock 4: 4 degree-days, 4 forks, 0 curls, 0 feathers, 0 unspent
        winter -7, crock 5: 110 degree-days, 50 forks, 60 curls, 0 feathers, 0 unspent

        """,
    }
  })
}

test "--crock gives a report of just that crock, or a plate" with scenarios {
  with_tool(() => {
    expect run_command("--seed 5 --crock 5 --report") == CommandResult {
      stdout: "winter 5, crock 5: 126 degree-days, 50 forks, 75 curls, 1 feather, 0 unspent\n",
    }

    expect run_command("--seed 5 --crock 5")
      == CommandResult { stdout: plate.close_up(Yard(5, Rules.usual()).lift(:site(4))) }
  })
}

test "each name picks its crock, whichever way the wind blows" with scenarios {
  (seed, drift, frozen) = each((1, 2, 4), (2, 4, 2))
  with_tool(() => {
    lines = run_command("--seed {seed} --report").stdout.lines().map(line => "{line}\n")
    names = [("1", 1), ("2", 2), ("3", 3), ("4", 4), ("5", 5), ("drift", drift), ("frozen", frozen)]
    for (name, number) in names {
      expect run_command("--seed {seed} --crock {name} --report").stdout == lines[number - 1]
    }
  })
}

// Rules that branch at their bud.

test "a straight line with the bud in its middle grows only where it crosses no vein"
    with scenarios {
  (option, tally) = each(
    ("--fork", "5 forks, 75 curls, 255 feathers, 45 unspent"),
    ("--feather", "50 forks, 75 curls, 44 feathers, 211 unspent"),
  )
  with_tool(() => {
    expect run_command("--crock drift {option} '[+++++++++F]F' --report")
      == CommandResult { stdout: "winter 1, crock 2: 380 degree-days, {tally}\n" }
  })
}

test "a narrow V still finds room for all its forks" with scenarios {
  with_tool(() => {
    expect run_command("--crock drift --fork '[+FX][-FX]' --report") == CommandResult {
      stdout: "winter 1, crock 2: 380 degree-days, 50 forks, 75 curls, 255 feathers, 0 unspent\n",
    }
  })
}

test "a wide V runs out of buds where it wouldn't lie across a vein" with scenarios {
  with_tool(() => {
    expect run_command("--fork '[+++FX][---FX]' --report") == CommandResult {
      stdout: """
        winter 1, crock 1: 36 degree-days, 28 forks, 0 curls, 0 feathers, 8 unspent
        winter 1, crock 2: 380 degree-days, 28 forks, 75 curls, 255 feathers, 22 unspent
        winter 1, crock 3: 264 degree-days, 28 forks, 75 curls, 139 feathers, 22 unspent
        winter 1, crock 4: 5 degree-days, 5 forks, 0 curls, 0 feathers, 0 unspent
        winter 1, crock 5: 115 degree-days, 28 forks, 65 curls, 0 feathers, 22 unspent

        """,
    }
  })
}

// Comparisons.

test "a comparison's plate can be saved" with scenarios {
  yard = Yard(1, Rules.usual())
  with_tool(() => {
    expect run_command("--crock 1 --against-crock 5 --out plate.svg") == CommandResult {}
    expect read_file("plate.svg") == plate.of_pair(yard.lift(:site(0)), yard.lift(:site(4)))
  })
}

test "each --against- option changes one thing, and the rest is as on the left" with scenarios {
  left = "--seed 3 --depths 9,4,60,4,20 --crock 3 --fork F[+FX][-FX] --curl FX+F --feather F[++F]FX"
  (option, value) = each(
    ("crock", "2"),
    ("seed", "-4"),
    ("depths", "32,4,66,4,49"),
    ("fork", "FX"),
    ("curl", "FX"),
    ("feather", "FX"),
  )
  with_tool(() => {
    spelled_out = "{left.replace("--", "--against-")} --against-{option} {value}"
    run = run_command("{left} --against-{option} {value}")
    expect run.exit_code == 0 and run == run_command("{left} {spelled_out}")
    expect run != run_command("{left} {left.replace("--", "--against-")}")
  })
}

test "each side has its own winter's drift crock" with scenarios {
  with_tool(() => {
    run = run_command("--crock drift --against-seed 2 --report")
    expect run == CommandResult {
      stdout: """
        left: winter 1, crock 2: 380 degree-days, 50 forks, 75 curls, 255 feathers, 0 unspent
        right: winter 2, crock 4: 365 degree-days, 50 forks, 75 curls, 240 feathers, 0 unspent
        shared: 50 forks, 75 curls, 240 feathers
        only left: 0 forks, 0 curls, 15 feathers
        only right: 0 forks, 0 curls, 0 feathers
        they part at degree-day 366

        """,
    }
  })
}

test "a feather can be shared though the curls before it aren't" with scenarios {
  with_tool(() => {
    run = run_command("--crock 3 --against-curl 'F[--X]F+++F+++F+++<F' --report")
    expect run == CommandResult {
      stdout: """
        left: winter 1, crock 3: 264 degree-days, 50 forks, 75 curls, 139 feathers, 0 unspent
        right: winter 1, crock 3: 264 degree-days, 50 forks, 75 curls, 139 feathers, 0 unspent
        shared: 50 forks, 0 curls, 23 feathers
        only left: 0 forks, 75 curls, 116 feathers
        only right: 0 forks, 75 curls, 116 feathers
        they part at degree-day 51

        """,
    }
  })
}

test "two rules that draw the same twigs in another order give the same veins" with scenarios {
  with_tool(() => {
    run = run_command("--crock 1 --fork 'F[+FX][-FX]' --against-fork 'F[-FX][+FX]' --report")
    expect run == CommandResult {
      stdout: """
        left: winter 1, crock 1: 36 degree-days, 36 forks, 0 curls, 0 feathers, 0 unspent
        right: winter 1, crock 1: 36 degree-days, 36 forks, 0 curls, 0 feathers, 0 unspent
        shared: 36 forks, 0 curls, 0 feathers
        only left: 0 forks, 0 curls, 0 feathers
        only right: 0 forks, 0 curls, 0 feathers
        the same veins

        """,
    }
  })
}

test "a rule may begin with a dash, and its spaces change no vein" with scenarios {
  with_tool(() => {
    run = run_command("--crock 3 --curl=-F-FX '--against-curl=-F -F X' --report")
    expect run == CommandResult {
      stdout: """
        left: winter 1, crock 3: 264 degree-days, 50 forks, 75 curls, 139 feathers, 0 unspent
        right: winter 1, crock 3: 264 degree-days, 50 forks, 75 curls, 139 feathers, 0 unspent
        shared: 50 forks, 75 curls, 139 feathers
        only left: 0 forks, 0 curls, 0 feathers
        only right: 0 forks, 0 curls, 0 feathers
        the same veins

        """,
    }
  })
}

// Chosen depths.

test "--depths buries each crock, from the left" with scenarios {
  with_tool(() => {
    expect run_command("--depths 60,4,20,4,66 --report") == CommandResult {
      stdout: """
        winter 1, crock 1: 196 degree-days, 50 forks, 75 curls, 71 feathers, 0 unspent
        winter 1, crock 2: 380 degree-days, 50 forks, 75 curls, 255 feathers, 0 unspent
        winter 1, crock 3: 18 degree-days, 18 forks, 0 curls, 0 feathers, 0 unspent
        winter 1, crock 4: 5 degree-days, 5 forks, 0 curls, 0 feathers, 0 unspent
        winter 1, crock 5: 233 degree-days, 50 forks, 75 curls, 108 feathers, 0 unspent

        """,
    }
  })
}

test "the drift's crock can be buried too" with scenarios {
  with_tool(() => {
    expect run_command("--depths 32,66,66,4,49 --crock drift --report") == CommandResult {
      stdout: """
        winter 1, crock 2: 620 degree-days, 50 forks, 75 curls, 278 feathers, 217 unspent

        """,
    }
  })
}

test "in the hardest winter, lowering the drift's crock leaves the others' warmth" with scenarios {
  with_tool(() => {
    expect run_command("--seed 210679 --depths 32,4,66,30,49 --report") == CommandResult {
      stdout: """
        winter 210679, crock 1: 14 degree-days, 14 forks, 0 curls, 0 feathers, 0 unspent
        winter 210679, crock 2: 3 degree-days, 3 forks, 0 curls, 0 feathers, 0 unspent
        winter 210679, crock 3: 144 degree-days, 50 forks, 75 curls, 19 feathers, 0 unspent
        winter 210679, crock 4: 376 degree-days, 50 forks, 75 curls, 251 feathers, 0 unspent
        winter 210679, crock 5: 46 degree-days, 46 forks, 0 curls, 0 feathers, 0 unspent

        """,
    }
  })
}

test "the depths reach the print and the plate" with scenarios {
  yard = Yard(1, Rules.usual(), [4, 30, 66, 4, 66])
  with_tool(() => {
    expect run_command("--depths 4,30,66,4,66 --out yard.svg") == CommandResult {}
    expect read_file("yard.svg") == print.make(yard)
    expect run_command("--depths 4,30,66,4,66 --crock 2")
      == CommandResult { stdout: plate.close_up(yard.lift(:site(1))) }
  })
}

test "giving the usual depths is the same as giving none" with scenarios {
  options = each("", "--report", "--crock 3", "--crock drift --against-seed 2")
  with_tool(() => {
    expect run_command("{options} --depths 32,4,66,4,49") == run_command(options)
  })
}

test "both sides of a comparison are buried at --depths" with scenarios {
  with_tool(() => {
    expect run_command("--seed 2 --depths 4,4,40,30,55 --crock 5 --against-crock 3 --report")
      == CommandResult {
        stdout: """
          left: winter 2, crock 5: 146 degree-days, 50 forks, 75 curls, 21 feathers, 0 unspent
          right: winter 2, crock 3: 94 degree-days, 50 forks, 44 curls, 0 feathers, 0 unspent
          shared: 50 forks, 44 curls, 0 feathers
          only left: 0 forks, 31 curls, 21 feathers
          only right: 0 forks, 0 curls, 0 feathers
          they part at degree-day 95

          """,
      }
  })
}

test "--against-depths sets a crock beside itself at another depth" with scenarios {
  with_tool(() => {
    expect run_command("--crock 1 --against-depths 50,4,66,4,49 --report") == CommandResult {
      stdout: """
        left: winter 1, crock 1: 36 degree-days, 36 forks, 0 curls, 0 feathers, 0 unspent
        right: winter 1, crock 1: 126 degree-days, 50 forks, 75 curls, 1 feather, 0 unspent
        shared: 36 forks, 0 curls, 0 feathers
        only left: 0 forks, 0 curls, 0 feathers
        only right: 14 forks, 75 curls, 1 feather
        they part at degree-day 37

        """,
    }
  })
}

test "--against-depths asks for a comparison even if it changes nothing" with scenarios {
  with_tool(() => {
    expect run_command("--crock 1 --against-depths 32,4,66,4,49")
      == run_command("--crock 1 --against-crock 1")
  })
}

test "README.md's way to see the frozen crock buried deep" with scenarios {
  with_tool(() => {
    expect run_command("--crock frozen --against-depths 32,4,66,66,4 --report") == CommandResult {
      stdout: """
        left: winter 1, crock 4: 5 degree-days, 5 forks, 0 curls, 0 feathers, 0 unspent
        right: winter 1, crock 4: 224 degree-days, 50 forks, 75 curls, 99 feathers, 0 unspent
        shared: 5 forks, 0 curls, 0 feathers
        only left: 0 forks, 0 curls, 0 feathers
        only right: 45 forks, 75 curls, 99 feathers
        they part at degree-day 6

        """,
    }
  })
}

// What can't be saved.

test "a print that can't be saved is reported, with no warning beside it" with scenarios {
  rule = each("", "--fork '{no_room}'", "--fork '{"F<".repeat(26)}'")
  with_tool(() => {
    expect run_command("{rule} -o nowhere/a.svg") == CommandResult {
      exit_code: 1,
      stderr: "crocks: \"nowhere/a.svg\": no such file or folder\n",
    }
  })
}

test "so is a report that can't be saved" with scenarios {
  with_tool(() => {
    expect run_command("--report --out nowhere/report.txt") == CommandResult {
      exit_code: 1,
      stderr: "crocks: \"nowhere/report.txt\": no such file or folder\n",
    }
  })
}
