// How a cabbage ripens. It's grown once, for the warmest crock, and each twig records the
// degree-day that bought it. Any other crock's cabbage is that history up to its own warmth.
import ./grammar { Microbe, Pose, Rule, Rules }
import ./head { Bud, Head, grid_scale }
import ./leaves { Leaf, Twig, Warmth }
import ./plane { direction }
import ./room { Room }
import ./segments { Segment }
import ./snags { Snags }

part history

// Each degree-day buys one rewrite, and sours the brine. A microbe has the crock once the warmth
// is past this much, until the next takes over.
pub table takes_over_after(microbe: Microbe) -> Warmth {
  :fork    => 0
  :curl    => 50
  :feather => 125
}

// The microbe that makes the rewrite which this degree-day buys.
fn microbe_at(degree_day: Warmth) -> Microbe {
  if degree_day > takes_over_after(:feather) { return :feather }
  if degree_day > takes_over_after(:curl) { :curl } else { :fork }
}

// The reach of a microbe's first sprigs and of its last, in the print's units.
table reaches(microbe: Microbe) -> (F64, F64) {
  :fork    => (52.0, 12.0)
  :curl    => (24.0, 8.0)
  :feather => (26.0, 7.0)
}

const shrink_per_round = 0.88
const leans = [0.0, 15.0, -15.0, 30.0, -30.0]  // In degrees, to find room.

// A larger sprig has a heavier line, so the veins get finer as they branch. On the veins' grid,
// these give the smallest feather a width of 32 and the largest fork 85, just under a rib's tip.
const base_width = 24.0
const reach_per_width = 34.0

fn ink_width(reach: F64) -> Int {
  (base_width + reach / reach_per_width).round().to_int() else panic("a reach is finite")
}

// A cabbage that has spent its warmth up to `degree_day`. It isn't told how much more there will
// be, so that can't steer it, and equal warmth grows the same veins in any winter.
type Growth {
  leaves: List<Leaf>,
  rooms: List<Room>,  // One for each leaf.
  degree_day: Warmth = 0,
  round: Round,
  snags: Snags = Snags.new(),
}

// A microbe's turn is made of rounds of ever smaller sprigs. Each round offers every bud a rewrite,
// oldest first.
type Round {
  reach: F64,
  unoffered: Deque<Bud> = Deque(),
  waiting: List<Bud> = [],  // These had no room, and wait for a later round.
  fresh: List<Bud> = [],    // These are on this round's sprigs.
  has_grown: Bool = false,
}

// Begins another round, with all the buds that are left.
fn Round.restart(edit self, reach: F64) {
  for bud in reverse @waiting { @unoffered.push_front(bud) }
  for bud in @fresh { @unoffered.push_back(bud) }
  @waiting.clear()
  @fresh.clear()
  (@reach, @has_grown) = (reach, false)
}

// Returns the next bud to offer a rewrite, or none once even the smallest sprig grows at no bud.
fn Round.next_bud(edit self, microbe: Microbe) -> Bud? {
  (_, smallest) = reaches(microbe)
  while @unoffered.is_empty() and (@has_grown or @reach > smallest) {
    @restart(max(@reach * shrink_per_round, smallest))
  }

  @unoffered.pop_front()
}

fn Growth.new() -> Growth {
  claim result.degree_day == 0
  claim every leaf in result.leaves {
    every twig in leaf.twigs { twig.degree_day == 0 and twig.cause is none }
  }

  Head { leaves, buds } = Head.new()
  var round = Round { reach: 0.0, fresh: buds }
  round.restart(reaches(:fork).0)
  Growth { rooms: leaves.map(leaf => Room.of(leaf)), leaves, round }
}

// Returns the cabbage's leaves, with all that `budget` buys.
pub fn ripen(rules: Rules, budget: Warmth) -> List<Leaf> {
  claim growth_after(rules, budget) is some(growth) and result == growth.leaves

  var growth = Growth.new()
  for spent in 0..budget {
    invariant growth_after(rules, spent) is some(expected) and identical(growth, expected)

    growth.spend_degree_day(rules)
  }

  growth.leaves
}

// Spends one more degree-day, on the first bud that has room for the ruling microbe's sprig.
fn Growth.spend_degree_day(edit self, rules: Rules) {
  claim @degree_day == old @degree_day + 1
  claim only_gains(old @leaves, @leaves, @degree_day, microbe_at(@degree_day))

  microbe = microbe_at(@degree_day + 1)
  if microbe != microbe_at(@degree_day) { @round.restart(reaches(microbe).0) }
  @degree_day += 1
  while @round.next_bud(microbe) is some(bud) {
    if @rewrite(bud, microbe, rules.of(microbe), @round.reach * grid_scale) is some(buds) {
      @round.fresh.append(buds)
      @round.has_grown = true
      return
    }

    @round.waiting.push(bud)
  }
}

// Grows a whole sprig from the bud and returns its buds. Returns none if there's no room, or if a
// twig is too short to carve at this reach.
fn Growth.rewrite(edit self, bud: Bud, microbe: Microbe, rule: Rule, reach: F64) -> List<Bud>? {
  claim @degree_day == old @degree_day and only_gains(old @leaves, @leaves, @degree_day, microbe)
  claim if result is none { @leaves == old @leaves }

  width = ink_width(reach)
  for lean in leans {
    for is_mirrored in [bud.is_mirrored, not bud.is_mirrored] {
      pose = Pose {
        root: bud.at,
        reach: bud.heading.rotate(direction(lean)).scale(reach),
        is_mirrored,
      }

      lines = rule.lines_at(pose)
      if not @rooms[bud.leaf].fits(lines, width, bud.at) { continue }

      // A sprig whose ink would run together is tried again with a finer line.
      for inked in [width, width / 2] {
        twigs =
          lines.map(line => Twig { line, width: inked, cause: microbe, degree_day: @degree_day })
        if @snags.keep_out(@leaves[bud.leaf], twigs) { continue }
        if @leaves[bud.leaf].add(twigs) {
          @rooms[bud.leaf].fill(twigs)
          return buds_of(rule, pose, lines, bud.leaf)
        }

        @snags.note(@leaves[bud.leaf], twigs)
      }
    }
  }

  none
}

fn buds_of(rule: Rule, pose: Pose, lines: [Segment], leaf: Size) -> List<Bud> {
  rule.buds.map(bud => {
    Bud {
      leaf,
      at: if bud.joint == 0 { pose.root } else { lines[bud.joint - 1].tip },
      heading: pose.orient(bud.heading).normalize() else panic("a sprig has some reach"),
      is_mirrored: pose.is_mirrored != (bud.heading.y > 0.0),
    }
  })
}
