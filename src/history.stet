// Proves that a cabbage has one history, whatever the winter: warmth only says how much of it has
// happened.
part of growth

// Rule 1. Two crocks of equal warmth have the same veins, however warm each winter's warmest was.
pub proof fn equal_warmth_equal_veins(rules: Rules, warmth: Warmth, one: Warmth, other: Warmth) {
  require warmth <= one, warmth <= other
  claim if ripen(rules, one) returns ours and ripen(rules, other) returns theirs {
    ours.size == theirs.size
      and every i, leaf in ours { leaf.veins(warmth) == theirs[i].veins(warmth) }
  }

  past_is_kept(rules, warmth, one)
  past_is_kept(rules, warmth, other)
}

// Rule 2. A riper crock has every branch of a less ripe one, even from another winter.
pub proof fn riper_in_any_winter(
  rules: Rules,
  less: Warmth,
  one: Warmth,
  more: Warmth,
  other: Warmth,
) {
  require less <= more, less <= one, more <= other
  claim if ripen(rules, one) returns paler and ripen(rules, other) returns riper {
    paler.size == riper.size and every i, leaf in paler {
      every twig in leaf.veins(less) { riper[i].veins(more).has(twig) }
    }
  }

  equal_warmth_equal_veins(rules, less, one, other)
}

// Rule 4. Every twig is a rib, or was made by the microbe that had the brine on its degree-day.
pub proof fn microbes_take_turns(rules: Rules, budget: Warmth) {
  claim if ripen(rules, budget) returns leaves {
    every leaf in leaves {
      every twig in leaf.twigs { twig.degree_day <= budget and is_in_turn(twig) }
    }
  }

  stays_in_turn(rules, budget)
}

spec fn is_in_turn(twig: Twig) -> Bool {
  match twig.cause {
    none => twig.degree_day == 0
    some(:fork) => 1 <= twig.degree_day <= 50
    some(:curl) => 51 <= twig.degree_day <= 125
    some(:feather) => 126 <= twig.degree_day
  }
}

// The growth once it has spent this warmth, or none if it would never get there.
spec fn growth_after(rules: Rules, warmth: Int) -> Growth? {
  decreases warmth

  if warmth <= 0 { at_start() } else { one_riper(try growth_after(rules, warmth - 1), rules) }
}

fn at_start() -> Growth? { Growth.new() }

fn one_riper(take growth: Growth, rules: Rules) -> Growth? {
  growth.spend_degree_day(rules)
  growth
}

// Whether the leaves keep all that they had, and anything new is of this degree-day and microbe.
spec fn only_gains(before: [Leaf], after: [Leaf], degree_day: Int, microbe: Microbe) -> Bool {
  after.size == before.size and every i, leaf in after {
    before[i].twigs.is_prefix_of(leaf.twigs) and every at in before[i].twigs.size..leaf.twigs.size {
      leaf.twigs[at].degree_day == degree_day and leaf.twigs[at].cause == microbe
    }
  }
}

spec fn paid_for(twigs: [Twig], warmth: Int) -> [Twig] {
  twigs.filter(twig => twig.degree_day <= warmth)
}

proof fn counts_degree_days(rules: Rules, warmth: Warmth) {
  decreases warmth
  claim if growth_after(rules, warmth) is some(growth) { growth.degree_day == warmth }

  if warmth > 0 { counts_degree_days(rules, warmth - 1) }
}

proof fn later_twigs_are_hidden(before: [Twig], after: [Twig], warmth: Int) {
  require before.is_prefix_of(after)
  require every at in before.size..after.size { after[at].degree_day > warmth }
  claim paid_for(after, warmth) == paid_for(before, warmth)
}

// Later degree-days add nothing that shows at an earlier warmth, and take nothing away.
proof fn past_is_kept(rules: Rules, less: Warmth, more: Warmth) {
  require less <= more
  decreases more
  claim if growth_after(rules, more) is some(later) {
    growth_after(rules, less) is some(earlier)
      and later.leaves.size == earlier.leaves.size
      and every i, leaf in later.leaves {
        paid_for(leaf.twigs, less) == paid_for(earlier.leaves[i].twigs, less)
      }
  }

  if less < more
      and growth_after(rules, more) is some(later)
      and growth_after(rules, more - 1) is some(previous) {
    past_is_kept(rules, less, more - 1)
    counts_degree_days(rules, more)
    prove only_gains(previous.leaves, later.leaves, more, microbe_at(more))
    prove every i, leaf in later.leaves {
      paid_for(leaf.twigs, less) == paid_for(previous.leaves[i].twigs, less)
    } by {
      later_twigs_are_hidden(previous.leaves[i].twigs, leaf.twigs, less)
    }
  }
}

proof fn stays_in_turn(rules: Rules, warmth: Warmth) {
  decreases warmth
  claim if growth_after(rules, warmth) is some(growth) {
    every leaf in growth.leaves {
      every twig in leaf.twigs { twig.degree_day <= warmth and is_in_turn(twig) }
    }
  }

  if warmth > 0
      and growth_after(rules, warmth) is some(later)
      and growth_after(rules, warmth - 1) is some(previous) {
    stays_in_turn(rules, warmth - 1)
    counts_degree_days(rules, warmth)
    prove only_gains(previous.leaves, later.leaves, warmth, microbe_at(warmth))
  }
}
