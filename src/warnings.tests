// These tests run the real main, and read the warnings on its standard error.
import server/scenarios { CommandResult, read_file, run_command }
import ./command { with_tool }
import ./sample_rules { no_room }

fn found_no_room(option: Str, microbe: Str) -> Text {
  "crocks: {option}: this rule found no room, so no crock has any {microbe}s\n"
}

fn may_grow_fewer(option: Str, microbe: Str) -> Text {
  "crocks: {option}: this rule's shortest twig may be too fine to carve, so fewer {microbe}s may grow\n"
}

fn too_fine_for_any(option: Str, microbe: Str) -> Text {
  "crocks: {option}: this rule's shortest twig may be too fine to carve, and no crock has any {microbe}s\n"
}

// A line for each microbe whose rule is too fine, or that has no sprig anywhere in the print.
fn warnings_for(svg: Str, is_too_fine: [Bool]) -> Text {
  var lines = ""
  for at, name in ["fork", "curl", "feather"] {
    has_any = svg.contains("<title>{name}, degree-day ")
    if is_too_fine[at] and has_any {
      lines += may_grow_fewer("--{name}", name)
    } else if is_too_fine[at] {
      lines += too_fine_for_any("--{name}", name)
    } else if not has_any {
      lines += found_no_room("--{name}", name)
    }
  }

  lines
}

// Rules that find no room.

test "a rule that finds no room is named, and the print is still saved" with scenarios {
  with_tool(() => {
    expect run_command("--fork '{no_room}' --out a.svg")
      == CommandResult { stderr: found_no_room("--fork", "fork") }

    expect read_file("a.svg") is some(svg) and svg.contains("<title>curl, ")
    expect run_command("--seed 7 --feather '{no_room}' --out a.svg")
      == CommandResult { stderr: found_no_room("--feather", "feather") }
  })
}

test "one sprig is enough, though most crocks are too cold for it" with scenarios {
  with_tool(() => {
    run = run_command("--fork F----F --curl F --feather '{Sample.choosy.rule}'")
    expect run.stdout.count("<title>feather, ") == 2
    expect run.stdout.count("<title>feather, degree-day 126<") == 2
    expect run.exit_code == 0 and run.stderr == ""
  })
}

// Whether some of these grow depends on the buds that the earlier microbes leave.
table Sample | rule: Str {
  roomy      | "F[+FX][-FX]"
  budless    | "F----F"
  choosy     | "F[-----F]F++++++++FF<+++<FF"
  backward   | "+++++++++F"
  hairpin    | "+++++F++++++++FFF"
}

test "with no rule too fine, I'm warned about just the microbes that no crock has a sprig of" (
  seed: Int,
  samples: [Sample; 3],
) with scenarios {
  set_time_limit(120s)
  [fork, curl, feather] = samples.map(sample => sample.rule) else panic("there are three")
  with_tool(() => {
    run = run_command("--seed={seed} '--fork={fork}' '--curl={curl}' '--feather={feather}'")
    expect run.exit_code == 0 and run.stdout.ends_with("</svg>\n")
    expect run.stderr == warnings_for(run.stdout, is_too_fine: [false; 3])
  })
}

// Rules that are too fine.

test "a rule that's too fine keeps its sprigs, and I'm told why they may be few" with scenarios {
  (microbe, rule, tally) = each(
    ("feather", "F<".repeat(26), "75 curls, 96 feathers, 159 unspent"),
    ("curl", "F++<".repeat(32), "24 curls, 255 feathers, 51 unspent"),
  )
  with_tool(() => {
    expect run_command("--crock drift --{microbe} '{rule}' --report") == CommandResult {
      stdout: "winter 1, crock 2: 380 degree-days, 50 forks, {tally}\n",
      stderr: may_grow_fewer("--{microbe}", microbe),
    }
  })
}

test "a rule that's too fine to grow at all isn't said to lack room" with scenarios {
  with_tool(() => {
    expect run_command("--crock drift --fork '{"F<".repeat(33)}' --report") == CommandResult {
      stdout: "winter 1, crock 2: 380 degree-days, 0 forks, 75 curls, 255 feathers, 50 unspent\n",
      stderr: too_fine_for_any("--fork", "fork"),
    }
  })
}

test "F is too fine at 167 times, and not at 166" with scenarios {
  with_tool(() => {
    expect run_command("--fork {"F".repeat(166)} --report -o a") == CommandResult {}
    expect run_command("--fork {"F".repeat(167)} --report -o a")
      == CommandResult { stderr: may_grow_fewer("--fork", "fork") }
  })
}

// A stem of whole twigs, and one more that's shortened, but never so much that it's refused.
type Stem = Int where 1 <= it <= 8
type Shrinks = Int where 0 <= it <= 36

test "a straight line gets a sprig for every degree-day, or I'm told that it may be too fine" (
  microbe: Microbe,
  stem: Stem,
  shrinks: Shrinks,
) with scenarios {
  set_time_limit(120s)
  line = "F".repeat(stem) + "<".repeat(shrinks) + "F"
  with_tool(() => {
    run = run_command("--crock drift --{microbe.name} '{line}' --report")
    expect run.exit_code == 0 and not run.stderr.contains("no room")
    expect run.stdout.ends_with(" 0 unspent\n") or run.stderr.contains(" too fine ")
  })
}

// The short twig carries the stem on, or turns back from its tip, or is beside a sprig with no
// room.
type Shape = straight(Stem) | hook(Stem) | cramped
data Drawn { shape: Shape, shrinks: Shrinks }

fn Drawn.rule(self) -> Text {
  short = "<".repeat(@shrinks) + "F"
  match @shape {
    :straight(stem) => "{"F".repeat(stem)}{short}"
    :hook(stem) => "{"F".repeat(stem)}++++++{short}"
    :cramped => "[-----{short}]{no_room}"
  }
}

fn Drawn.is_too_fine(self) -> Bool {
  short = 0.8.powi(@shrinks)
  furthest = match @shape {
    :straight(stem) => F64(stem) + short
    :hook(stem) => F64(stem)
    :cramped => 2.765  // That's the end of FF<+F.
  }

  short / furthest < 0.006
}

test "a microbe gets one warning if it's too fine or has no sprig, and otherwise none" (
  seed: Int,
  drawn: [Drawn; 3],
) with scenarios {
  set_time_limit(120s)
  options = Microbe.all.map(microbe => "--{microbe.name} '{drawn[Int(microbe)].rule()}'").join(" ")
  with_tool(() => {
    run = run_command("--seed={seed} {options}")
    expect run.exit_code == 0 and run.stdout.ends_with("</svg>\n")
    expect run.stderr == warnings_for(run.stdout, drawn.map(rule => rule.is_too_fine()))
  })
}

// Plates, reports and comparisons.

test "a plate's or a report's warnings judge all five crocks, shown or not" with scenarios {
  options = each("--crock frozen", "--crock frozen --report", "--report")
  with_tool(() => {
    expect run_command("{options} -o a") == CommandResult {}
    expect run_command("{options} --curl '{no_room}' -o a")
      == CommandResult { stderr: found_no_room("--curl", "curl") }
  })
}

test "the right's rule is warned about by its own option" with scenarios {
  with_tool(() => {
    run = run_command("--crock frozen --against-crock drift --against-feather '{no_room}' --report")
    expect run == CommandResult {
      stdout: """
        left: winter 1, crock 4: 5 degree-days, 5 forks, 0 curls, 0 feathers, 0 unspent
        right: winter 1, crock 2: 380 degree-days, 50 forks, 75 curls, 0 feathers, 255 unspent
        shared: 5 forks, 0 curls, 0 feathers
        only left: 0 forks, 0 curls, 0 feathers
        only right: 45 forks, 75 curls, 0 feathers
        they part at degree-day 6

        """,
      stderr: found_no_room("--against-feather", "feather"),
    }
  })
}

test "the right's rule is called too fine, though the crock shown is too cold for it"
    with scenarios {
  with_tool(() => {
    expect run_command("--crock 1 --against-curl 'F{"<".repeat(23)}F' --report") == CommandResult {
      stdout: """
        left: winter 1, crock 1: 36 degree-days, 36 forks, 0 curls, 0 feathers, 0 unspent
        right: winter 1, crock 1: 36 degree-days, 36 forks, 0 curls, 0 feathers, 0 unspent
        shared: 36 forks, 0 curls, 0 feathers
        only left: 0 forks, 0 curls, 0 feathers
        only right: 0 forks, 0 curls, 0 feathers
        the same veins

        """,
      stderr: may_grow_fewer("--against-curl", "curl"),
    }
  })
}

// The order of the warnings.

test "several warnings come in the microbes' order, whatever the options' order" with scenarios {
  with_tool(() => {
    expect run_command("--feather '{no_room}' --curl '{no_room}' --fork '{no_room}' -o a.svg")
      == CommandResult {
        stderr: found_no_room("--fork", "fork")
          + found_no_room("--curl", "curl")
          + found_no_room("--feather", "feather"),
      }
  })
}

test "the right's warnings follow the left's, even for a rule taken from the left" with scenarios {
  with_tool(() => {
    expect run_command(
      "--crock frozen --curl '{no_room}' --against-fork '{no_room}' {each("", "--report")} -o a"
    )
      == CommandResult {
        stderr: found_no_room("--curl", "curl")
          + found_no_room("--against-fork", "fork")
          + found_no_room("--against-curl", "curl"),
      }
  })
}

test "all kinds of warning come in one order, and each side's under its own names" with scenarios {
  (fine, finer) = ("F<".repeat(26), "F<".repeat(40))
  rules = "--feather '{fine}' --curl '{no_room}' --against-fork '{finer}'"
  with_tool(() => {
    expect run_command("--crock frozen {rules} {each("", "--report")} -o a") == CommandResult {
      stderr: found_no_room("--curl", "curl")
        + may_grow_fewer("--feather", "feather")
        + too_fine_for_any("--against-fork", "fork")
        + found_no_room("--against-curl", "curl")
        + may_grow_fewer("--against-feather", "feather"),
    }
  })
}
