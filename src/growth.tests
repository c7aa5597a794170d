import ./plane { xy }

const plenty = 100_000  // More warmth than a cabbage has room for.

fn twigs_of(leaves: [Leaf]) -> List<Twig> { leaves.flat_map(leaf => leaf.twigs) }

fn all_three(text: Str) -> Rules {
  Rules { fork: Rule.parse(text), curl: Rule.parse(text), feather: Rule.parse(text) }
}

// Whether the twigs are the rule's picture, moved, turned, scaled and perhaps mirrored. The twig
// that ends furthest out says how, and the rest have to agree to within the grid's rounding.
fn is_copy_of(rule: Rule, sprig: [Twig]) -> Bool {
  if sprig.size != rule.steps.size { return false }
  root = sprig[0].line.root.vec()
  far = rule.steps.find_max_by(step => step.to.length()) else panic("a rule has a twig")
  [1.0, -1.0].any(side => {
    joints = [xy(0.0, 0.0)] + rule.steps.map(step => xy(step.to.x, side * step.to.y))
    turn = (sprig[far].line.tip.vec() - root).rotate(xy(joints[far + 1].x, -joints[far + 1].y))
    var worst = 0.0
    for i, twig in sprig {
      worst = max(worst, (root + joints[i + 1].rotate(turn) - twig.line.tip.vec()).length())
      worst =
        max(worst, (root + joints[rule.steps[i].from].rotate(turn) - twig.line.root.vec()).length())
    }

    worst < 1.5
  })
}

// Each degree-day buys at most one sprig, which is a whole copy of the ruling microbe's picture.
fn expect_traceable(rules: Rules, budget: Warmth = plenty) {
  for ripeness, sprig in twigs_of(ripen(rules, budget)).group_by(twig => twig.ripeness) {
    cause: Microbe? = match ripeness {
      0 => none
      1..=50 => :fork
      51..=125 => :curl
      else => :feather
    }

    expect sprig.all(twig => twig.cause == cause)
    if cause is some(microbe) { expect is_copy_of(rules.of(microbe), sprig) }
  }
}

test "every twig can be traced to its rule" { expect_traceable(Rules.usual()) }

test "so can the twigs of odd rules" {
  expect_traceable(all_three(each("F", "XFX", "+++++++++FX", "F[+FX][-FX]", "F+++F+++F+++F+++FX")))
}

test "with the usual rules, every degree-day buys a rewrite until the cabbage is lace" {
  days =
    Set.of(twigs_of(ripen(Rules.usual(), plenty)).map(twig => Int(twig.ripeness))).keys().sorted()
  expect days.size > 330
  expect days == List.filled_by(days.size, day => Int(day))
}

test "changing a later microbe's rule leaves the earlier growth alone" {
  usual = twigs_of(ripen(Rules.usual(), plenty))
  changed = twigs_of(ripen(Rules { ..Rules.usual(), feather: Rule.parse("F[+F][-F]") }, plenty))
  expect usual != changed
  expect usual.filter(twig => twig.cause != :feather)
    == changed.filter(twig => twig.cause != :feather)
}

test "a rule of many short twigs still gets clear of its parent" {
  rules = all_three(each("F".repeat(20), "FF+".repeat(6) + "FX", "F[++F][--F]".repeat(12)))
  expect twigs_of(ripen(rules, plenty)).any(twig => twig.ripeness == 50)
}

test "stopping early grows just the start of the same history" {
  full = ripen(Rules.usual(), plenty)
  for budget in [0, 1, 49, 50, 51, 124, 125, 126, 300] {
    expect twigs_of(ripen(Rules.usual(), budget)) == full.flat_map(leaf => leaf.veins(budget))
  }
}

// Pieces that keep a generated rule's brackets balanced.
table Piece   | text: Str {
  twig        | "F"
  bud         | "X"
  left        | "++"
  right       | "---"
  shorter     | "<"
  left_branch | "[++FX]"
  back_branch | "[-------F]"
}

test "any short rule is either tangled or traceable" (pieces: [Piece; 6]) {
  text = "F" + pieces.map(piece => piece.text).join("")
  rule = Rule.parse(text) catch e {
    expect e == :tangled
    return
  }

  expect_traceable(Rules { fork: rule, curl: rule, feather: rule }, budget: 140)
}

test "each leaf's room keeps up with the veins that grow in it" {
  var growth = Growth.new()
  rules = Rules.usual()
  for _ in 0..140 { growth.pass_day(rules) }
  expect growth.rooms == growth.leaves.map(leaf => Room.of(leaf))
}
