// These tests run the real main on options that it has to refuse.
import server/scenarios { CommandResult, read_file, run_command }
import ./command { with_tool }

fn too_long(option: Str) -> CommandResult {
  CommandResult {
    exit_code: 2,
    stderr: "crocks: {option}: this rule is too long: it may have 300 F's and X's, and 2000 characters in all\n",
  }
}

fn bad_list(option: Str) -> CommandResult {
  CommandResult {
    exit_code: 2,
    stderr: "crocks: {option} has to be five whole numbers from 4 to 66, written like 32,4,66,4,49\n",
  }
}

fn out_of_the_frost(option: Str, seed: Int, crock: Int) -> CommandResult {
  CommandResult {
    exit_code: 2,
    stderr: "crocks: {option} has to leave a crock half frozen in winter {seed}, "
      + "so raise one, such as crock {crock}\n",
  }
}

// Crocks that are bad or missing.

test "a crock that isn't 1 to 5, drift or frozen is refused, and nothing is saved" with scenarios {
  name = each("0", "6", "-1", "01", "+1", "1.0", "Drift", "warm", "")
  with_tool(() => {
    expect run_command("--crock '{name}' --out a.svg") == CommandResult {
      exit_code: 2,
      stderr: "crocks: --crock has to be 1 to 5, drift or frozen\n",
    }

    expect read_file("a.svg") is none
  })
}

test "an --against- option needs --crock" with scenarios {
  option = each(
    "crock 2",
    "crock 9",
    "seed 2",
    "depths 32,4,66,4,49",
    "depths 1",
    "fork FX",
    "curl FX",
    "feather FY",
  )
  with_tool(() => {
    expect run_command("--against-{option} {each("", "--report")} --out a") == CommandResult {
      exit_code: 2,
      stderr: "crocks: --against-{option.cut(' ').0} needs --crock, to say which cabbage goes on the left\n",
    }

    expect read_file("a") is none
  })
}

// Lists of depths.

test "a bad list of depths is named, and nothing is saved" with scenarios {
  list = each("32,4,67,4,49", "32,04,66,4,49", "32,4,66,4", "")
  with_tool(() => {
    expect run_command("--depths '{list}' {each("", "--report")} --out a") == bad_list("--depths")
    expect read_file("a") is none
  })
}

test "the right's bad list is named by its own option" with scenarios {
  with_tool(() => {
    expect run_command("--crock 1 --against-depths 32,4,66,4 {each("", "--out a")}")
      == bad_list("--against-depths")
    expect read_file("a") is none
  })
}

// Rules.

test "a bad rule is named, and nothing is saved" with scenarios {
  with_tool(() => {
    expect run_command("--curl FY -o a.svg") == CommandResult {
      exit_code: 2,
      stderr: "crocks: --curl: a rule is made of F X + - < [ and ]\n",
    }

    expect read_file("a.svg") is none
    expect run_command("--seed cold").exit_code == 2
  })
}

test "a rule that's too long is refused, and nothing is saved" with scenarios {
  with_tool(() => {
    expect run_command("--curl F{"X".repeat(300)} --out a.svg") == too_long("--curl")
    expect run_command("--feather F{"+-".repeat(1000)} --out a.svg") == too_long("--feather")
    line = "FX".repeat(400)
    expect run_command("--fork {line} --curl {line} --feather {line} --out a.svg")
      == too_long("--fork")
    expect read_file("a.svg") is none
  })
}

test "a rule at both limits grows, with no warning" with scenarios {
  with_tool(() => {
    expect run_command("--curl F{"X".repeat(299)}{"+-".repeat(850)} -o a.svg") == CommandResult {}
    expect read_file("a.svg") is some(svg) and svg.contains("<title>curl, ")
  })
}

// Depths that leave no crock half frozen.

test "depths that leave no crock half frozen are refused, and nothing is saved" with scenarios {
  options = each("", "--report", "--crock 1", "--crock 1 --against-crock 2")
  with_tool(() => {
    expect run_command("--depths 66,66,66,66,66 {options} --out a")
      == out_of_the_frost("--depths", 1, 4)
    expect read_file("a") is none
  })
}

test "the frozen crock may be buried below the frost, if another is raised into it" with scenarios {
  with_tool(() => {
    expect run_command("--crock frozen --against-depths 32,4,66,66,49")
      == out_of_the_frost("--against-depths", 1, 4)
    expect run_command("--crock frozen --against-depths 4,4,66,66,49 --out a") == CommandResult {}
  })
}

test "in winter 1, crock 1 is half frozen at 17 cm, and not at 18" with scenarios {
  with_tool(() => {
    expect run_command("--depths 17,4,66,66,66 --crock 1 --report") == CommandResult {
      stdout: "winter 1, crock 1: 13 degree-days, 13 forks, 0 curls, 0 feathers, 0 unspent\n",
    }

    expect run_command("--depths 18,4,66,66,66 --crock 1 --report")
      == out_of_the_frost("--depths", 1, 4)
  })
}

test "the right's depths are judged in its own winter, even if they're the left's" with scenarios {
  with_tool(() => {
    expect run_command("--crock 1 --depths 32,66,66,4,49 --against-seed 2 {each("", "--report")}")
      == out_of_the_frost("--against-depths", 2, 2)
  })
}

// Which error is reported, if there are several.

test "a bad crock is named before the same side's bad list and bad rule" with scenarios {
  with_tool(() => {
    expect run_command("--fork FY --depths 4 --crock 01") == CommandResult {
      exit_code: 2,
      stderr: "crocks: --crock has to be 1 to 5, drift or frozen\n",
    }
  })
}

test "a bad list comes after a bad crock and before a bad rule, the left's first" with scenarios {
  mistakes = [
    "--crock 6", "--against-crock 6", "--depths 4", "--against-depths 4", "--fork FY",
    "--against-fork FY",
  ]
  first = each(0..mistakes.size)
  with_tool(() => {
    run = run_command("--crock 1 {mistakes[first..].reversed().join(" ")}")
    expect run.exit_code == 2 and run.stdout == ""
    expect run.stderr.starts_with("crocks: {mistakes[first].cut(' ').0}")
  })
}

test "a bad fork is named before a bad curl, whatever the options' order" with scenarios {
  with_tool(() => {
    expect run_command("--curl F[F --fork [F]F --report") == CommandResult {
      exit_code: 2,
      stderr: "crocks: --fork: its twigs cross, or are too small to tell apart, so it could never grow\n",
    }
  })
}

test "the right's crock and rules are judged like the left's, and after them" with scenarios {
  long = "F".repeat(301)
  with_tool(() => {
    expect run_command("--crock 1 --against-crock 6 --out a") == CommandResult {
      exit_code: 2,
      stderr: "crocks: --against-crock has to be 1 to 5, drift or frozen\n",
    }

    expect run_command("--crock 1 --against-fork FY --feather {long} --out a")
      == too_long("--feather")
    expect run_command("--crock 1 --against-feather FY --against-curl {long} --out a")
      == too_long("--against-curl")
    expect read_file("a") is none
  })
}

test "the frost is judged after every rule" with scenarios {
  with_tool(() => {
    expect run_command("--depths 66,66,66,66,66 --crock 1 --against-feather {"F".repeat(301)}")
      == too_long("--against-feather")
  })
}

test "a refusal comes with no warning that a rule is too fine" with scenarios {
  fine = "--fork '{"F<".repeat(26)}'"
  with_tool(() => {
    expect run_command("{fine} --curl {"F".repeat(301)}") == too_long("--curl")
    expect run_command("{fine} --depths 66,66,66,66,66") == out_of_the_frost("--depths", 1, 4)
  })
}
