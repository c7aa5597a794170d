// How a cabbage ripens. It's grown once, for the warmest crock, and each twig records the warmth
// that bought it. Any other crock's cabbage is that history up to the crock's own warmth.
import ./grammar { Microbe, Pose, Rule, Rules }
import ./head { Bud, Head, grid_scale }
import ./leaves { Leaf, Twig, Warmth }
import ./plane { Vec, direction, distance_to_line }
import ./segments { Segment }

// Each degree-day buys one rewrite, and sours the brine. A microbe has the crock once the warmth
// is past this much, until the next takes over.
pub table takes_over_after(microbe: Microbe) -> Warmth {
  :fork    => 0
  :curl    => 50
  :feather => 125
}

// The microbe that makes the rewrite which this degree-day buys.
fn microbe_at(warmth: Warmth) -> Microbe {
  if warmth > takes_over_after(:feather) { return :feather }
  if warmth > takes_over_after(:curl) { :curl } else { :fork }
}

// The reach of a microbe's first sprigs and of its last, in the print's units.
table reaches(microbe: Microbe) -> (F64, F64) {
  :fork    => (52.0, 12.0)
  :curl    => (24.0, 8.0)
  :feather => (26.0, 7.0)
}

const shrink_per_round = 0.88
const leans = [0.0, 15.0, -15.0, 30.0, -30.0]  // In degrees, to find room.
const breathing_room = 0.7 * grid_scale        // The paper that shows between two veins' ink.

// The sine of the narrowest angle at which a fine twig leaves its parent.
const least_spread = 0.75

type Growth { leaves: List<Leaf>, buds: List<Bud>, budget: Warmth, spent: Warmth = 0 }

// Returns the cabbage's leaves, with all that `budget` buys. The budget only says when to stop, and
// mustn't steer the growth, or equal warmth would grow different veins in different winters.
pub fn ripen(rules: Rules, budget: Warmth) -> List<Leaf> {
  Head { leaves, buds } = Head.new()
  var growth = Growth { leaves, buds, budget }
  for microbe in Microbe.all { growth.ferment(microbe, rules.of(microbe)) }
  growth.leaves
}

fn Growth.can_pay(self, microbe: Microbe) -> Bool {
  @spent < @budget and microbe_at(@spent + 1) == microbe
}

// Gives a microbe its turn, as rounds of ever smaller sprigs. The turn ends when the warmth runs
// out, when the brine is too sour for it, or when even its smallest sprig finds no room.
fn Growth.ferment(edit self, microbe: Microbe, rule: Rule) {
  @spent = max(@spent, takes_over_after(microbe))
  (largest, smallest) = reaches(microbe)
  var reach = largest
  while @can_pay(microbe) {
    spent_before = @spent
    @round(microbe, rule, reach * grid_scale)
    if reach == smallest and @spent == spent_before { return }
    reach = max(reach * shrink_per_round, smallest)
  }
}

// Offers each bud a rewrite, oldest first. One without room waits for a later round.
fn Growth.round(edit self, microbe: Microbe, rule: Rule, reach: F64) {
  var waiting = List<Bud>(), fresh = List<Bud>()
  for bud in replace(edit @buds, []) {
    if @can_pay(microbe) and @rewrite(bud, microbe, rule, reach) is some(buds) {
      fresh.append(buds)
    } else {
      waiting.push(bud)
    }
  }

  @buds = waiting + fresh
}

// Grows a whole sprig from the bud and returns its buds, or returns none if there's no room.
fn Growth.rewrite(edit self, bud: Bud, microbe: Microbe, rule: Rule, reach: F64) -> List<Bud>? {
  width = (24.0 + reach / 34.0).round().to_int() else panic("a reach is finite")
  neighbors = neighbors_of(@leaves[bud.leaf], bud, reach, width)
  for lean in leans {
    for is_mirrored in [bud.is_mirrored, not bud.is_mirrored] {
      pose = Pose {
        root: bud.at,
        reach: bud.heading.rotate(direction(lean)).scale(reach),
        is_mirrored,
      }

      lines = rule.sprig(pose)
      has_room = lines.all(line => {
        line.root != line.tip and neighbors.all(neighbor => neighbor.is_clear_of(line, bud))
      })

      if not has_room { continue }

      // A sprig whose ink would run together is tried again with a finer line.
      for inked in [width, width / 2] {
        sprig = lines.map(line => Twig { line, width: inked, cause: microbe, ripeness: @spent + 1 })
        if @leaves[bud.leaf].add(sprig) {
          @spent += 1
          return buds_of(rule, pose, lines, bud.leaf)
        }
      }
    }
  }

  none
}

fn buds_of(rule: Rule, pose: Pose, lines: [Segment], leaf: Size) -> List<Bud> {
  rule.buds.map(bud => {
    Bud {
      leaf,
      at: if bud.joint == 0 { pose.root } else { lines[bud.joint - 1].tip },
      heading: pose.orient(bud.heading).normalize() else panic("a sprig has some reach"),
      is_mirrored: pose.is_mirrored != (bud.heading.y > 0.0),
    }
  })
}

// An edge or an older vein, and how far a new twig has to stay from it for paper to show between
// them. This is for the eye. It's the leaf that rules out crossings and smudges.
data Neighbor { line: Segment, gap: F64 }

fn neighbors_of(leaf: Leaf, bud: Bud, reach: F64, width: Int) -> List<Neighbor> {
  spot = Segment { root: bud.at, tip: bud.at }
  var near = List<Neighbor>()
  for edge in leaf.outline {
    gap = F64(width) / 2.0 + 2.0 * breathing_room
    if F64(spot.box_gap(edge)) <= reach + gap { near.push(Neighbor { line: edge, gap }) }
  }

  for twig in leaf.twigs {
    gap = F64(width + twig.width) / 2.0 + breathing_room
    if F64(spot.box_gap(twig.line)) <= reach + gap { near.push(Neighbor { line: twig.line, gap }) }
  }

  near
}

fn Neighbor.is_clear_of(self, twig: Segment, bud: Bud) -> Bool {
  F64(twig.box_gap(@line)) >= @gap
    or (@keeps_gap(twig.tip.vec(), @line, bud) and @keeps_gap(@line.tip.vec(), twig, bud))
}

// A sprig starts out touching its parent, so near the bud it only has to be heading away.
fn Neighbor.keeps_gap(self, point: Vec, line: Segment, bud: Bud) -> Bool {
  needed = min(@gap, least_spread * (point - bud.at.vec()).length())
  distance_to_line(point, line.root.vec(), line.tip.vec()) >= needed
}
