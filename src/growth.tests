import ./plane { xy }
import ./segments { Point }

const plenty = 100_000  // More warmth than a cabbage has room for.

fn twigs_of(leaves: [Leaf]) -> List<Twig> { leaves.flat_map(leaf => leaf.twigs) }

fn all_three(text: Str) -> Rules {
  Rules { fork: Rule.parse(text), curl: Rule.parse(text), feather: Rule.parse(text) }
}

// Whether the twigs are the rule's picture, moved, turned, scaled and perhaps mirrored. The twig
// that ends furthest out says how, and the rest have to agree to within the grid's rounding.
fn is_copy_of(rule: Rule, twigs: [Twig]) -> Bool {
  if twigs.size != rule.steps.size { return false }
  root = twigs[0].line.root.vec()
  far = rule.steps.find_max_by(step => step.to.length()) else panic("a rule has a twig")
  [1.0, -1.0].any(side => {
    joints = [xy(0.0, 0.0)] + rule.steps.map(step => xy(step.to.x, side * step.to.y))
    turn = (twigs[far].line.tip.vec() - root).rotate(xy(joints[far + 1].x, -joints[far + 1].y))
    var worst = 0.0
    for i, twig in twigs {
      worst = max(worst, (root + joints[i + 1].rotate(turn) - twig.line.tip.vec()).length())
      worst =
        max(worst, (root + joints[rule.steps[i].from].rotate(turn) - twig.line.root.vec()).length())
    }

    worst < 1.5
  })
}

// Each degree-day buys at most one sprig, which is a whole copy of the ruling microbe's picture.
fn expect_traceable(rules: Rules, budget: Warmth = plenty) {
  for degree_day, twigs in twigs_of(ripen(rules, budget)).group_by(twig => twig.degree_day) {
    cause: Microbe? = match degree_day {
      0 => none
      1..=50 => :fork
      51..=125 => :curl
      else => :feather
    }

    expect twigs.all(twig => twig.cause == cause)
    if cause is some(microbe) { expect is_copy_of(rules.of(microbe), twigs) }
  }
}

test "every twig can be traced to its rule" { expect_traceable(Rules.usual()) }

test "so can the twigs of odd rules" {
  expect_traceable(all_three(each("F", "XFX", "+++++++++FX", "F[+FX][-FX]", "F+++F+++F+++F+++FX")))
}

test "with the usual rules, every degree-day buys a rewrite until the cabbage is lace" {
  bought =
    Set.of(twigs_of(ripen(Rules.usual(), plenty)).map(twig => Int(twig.degree_day))).keys().sorted()
  expect bought.size > 330
  expect bought == List.filled_by(bought.size, at => Int(at))
}

test "changing a later microbe's rule leaves the earlier growth alone" {
  usual = twigs_of(ripen(Rules.usual(), plenty))
  changed = twigs_of(ripen(Rules { ..Rules.usual(), feather: Rule.parse("F[+F][-F]") }, plenty))
  expect usual != changed
  expect usual.filter(twig => twig.cause != :feather)
    == changed.filter(twig => twig.cause != :feather)
}

test "a rule of many short twigs still gets clear of its parent" {
  rules = all_three(each("F".repeat(20), "FF+".repeat(6) + "FX", "F[++F][--F]".repeat(12)))
  expect twigs_of(ripen(rules, plenty)).any(twig => twig.degree_day == 50)
}

test "stopping early grows just the start of the same history" {
  full = ripen(Rules.usual(), plenty)
  for budget in [0, 1, 49, 50, 51, 124, 125, 126, 300] {
    expect twigs_of(ripen(Rules.usual(), budget)) == full.flat_map(leaf => leaf.veins(budget))
  }
}

// Pieces that keep a generated rule's brackets balanced.
table Piece   | text: Str {
  twig        | "F"
  bud         | "X"
  left        | "++"
  right       | "---"
  shorter     | "<"
  left_branch | "[++FX]"
  back_branch | "[-------F]"
}

test "any short rule is either tangled or traceable" (pieces: [Piece; 6]) {
  text = "F" + pieces.map(piece => piece.text).join("")
  rule = Rule.parse(text) catch e {
    expect e == :tangled
    return
  }

  expect_traceable(Rules { fork: rule, curl: rule, feather: rule }, budget: 140)
}

test "each leaf's room keeps up with the veins that grow in it" {
  var growth = Growth.new()
  rules = Rules.usual()
  for _ in 0..140 { growth.spend_degree_day(rules) }
  expect growth.rooms == growth.leaves.map(leaf => Room.of(leaf))
}

// The sizes at which a microbe offers its sprig, from its largest to its smallest.
fn sizes_of(microbe: Microbe) -> List<F64> {
  (largest, smallest) = reaches(microbe)
  var sizes = List<F64>(), size = largest
  while size > smallest {
    sizes.push(size)
    size *= shrink_per_round
  }

  sizes + [smallest]
}

// A plain model of which bud each degree-day is spent on, with one list of buds, oldest first. It
// only borrows the growing of a single sprig, and nothing of `Round`.
fn ripen_plainly(rules: Rules, budget: Warmth) -> List<Leaf> {
  var growth = Growth.new(), buds = Head.new().buds
  for (microbe, first, last) in [
    (Microbe.fork, 1, 50),
    (:curl, 51, 125),
    (Microbe.feather, 126, budget),
  ] {
    var degree_day = first, sizes = sizes_of(microbe), step = 0
    while degree_day <= min(last, budget) {
      reach = sizes[min(step, sizes.size - 1)] * grid_scale
      round_start = degree_day
      var unused = List<Bud>(), young = List<Bud>()
      for bud in buds {
        growth.degree_day = degree_day
        if degree_day <= min(last, budget)
            and growth.rewrite(bud, microbe, rules.of(microbe), reach) is some(grown) {
          young.append(grown)
          degree_day += 1
        } else {
          unused.push(bud)
        }
      }

      buds = unused + young
      step += 1
      if step >= sizes.size and degree_day == round_start { break }
    }
  }

  growth.leaves
}

fn expect_as_modeled(rules: Rules, budget: Warmth) {
  expect twigs_of(ripen(rules, budget)) == twigs_of(ripen_plainly(rules, budget))
}

// README.md's example. Its feathers keep finding room for several rounds at their smallest.
fn example_rules() -> Rules {
  Rules {
    ..Rules.usual(),
    fork: Rule.parse("F[+FX][-FX]"),
    curl: Rule.parse("F[--X]F+++F+++F+++<F"),
  }
}

test "README.md's example buys 149 feathers in winter 1's snug crock" {
  feathers = twigs_of(ripen(example_rules(), 380)).filter(twig => twig.cause == :feather)
  expect Set.of(feathers.map(twig => twig.degree_day)).size == 149
}

test "a microbe offers its sprig to every bud, oldest first, until even its smallest has no room" {
  set_time_limit(120s)
  expect_as_modeled(each(Rules.usual(), example_rules(), all_three("FX"), all_three("F")), 1000)
}

test "so it does when it, or an earlier microbe, runs out of room" {
  set_time_limit(120s)
  cramped = each("+++++++++FX", "+++++F++++++++FFFX", "F[-----F]F++++++++FF<+++<FFX")
  expect_as_modeled(Rules { ..all_three(cramped), curl: Rule.parse(each(cramped, "F+FX")) }, 400)
}

test "so it does with any short rules" (pieces: [[Piece; 4]; 3], budget: u8) {
  set_time_limit(120s)
  rules = pieces.map(rule => {
    Rule.parse("F" + rule.map(piece => piece.text).join("")) catch _ { none }
  })

  [some(fork), some(curl), some(feather)] = rules else return
  expect_as_modeled(Rules { fork, curl, feather }, 126 + Int(budget))
}

test "a microbe that finds no room tries every bud at every size before it gives up" {
  microbe = each(Microbe.all)
  buds = Head.new().buds
  var round = Round { reach: 0.0, fresh: buds }, offers = List<(F64, Bud)>()
  round.restart(reaches(microbe).0)
  while round.next_bud(microbe) is some(bud) {
    offers.push((round.reach, bud))
    round.waiting.push(bud)
  }

  expect offers == sizes_of(microbe).flat_map(size => buds.map(bud => (size, bud)))
}

test "a sprig has each of its picture's buds, facing the way that a twig there would grow" (
  degrees: u16,
  is_mirrored: Bool,
) {
  text = each(
    "F[+++X][-X]",
    "X+F--F[++++++++X]X",
    "++F[---X]<F[+F[++++++X]]-X",
    "F[+++X][---X]".repeat(6),
  )
  pose = Pose {
    root: Point { x: 7, y: -9 },
    reach: direction(F64(degrees)).scale(100_000.0),
    is_mirrored,
  }

  rule = Rule.parse(text)
  lines = rule.lines_at(pose)
  buds = buds_of(rule, pose, lines, 3)
  expect buds.size == text.count("X")

  // The same rule with a short twig for each bud is drawn at another scale, but the same way up.
  marked = Rule.parse(text.replace("X", "[<<<<<<<<F]")).lines_at(pose)
  symbols = text.char_list().filter(symbol => symbol is 'F' | 'X')
  var twigs = List<Segment>(), markers = List<Segment>()
  for at, symbol in symbols {
    if symbol == 'X' { markers.push(marked[at]) } else { twigs.push(marked[at]) }
  }

  for at, bud in buds {
    marker = markers[at]
    bearer = twigs.find_where(twig => twig.tip == marker.root)
    expect bud.leaf == 3 and bud.at == (bearer.map(index => lines[index].tip) else pose.root)
    expect ((marker.tip.vec() - marker.root.vec()).normalize_or_zero() - bud.heading).length()
      < 0.001
  }
}
