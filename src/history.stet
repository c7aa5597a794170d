// Proves that a cabbage has one history, whatever the winter: warmth only says how much of it has
// happened.
part of growth

// Rule 1. Two crocks of equal warmth have the same veins, however warm each winter's warmest was.
pub proof fn equal_warmth_equal_veins(rules: Rules, warmth: Warmth, one: Warmth, other: Warmth) {
  require warmth <= one, warmth <= other
  claim if ripen(rules, one) returns ours and ripen(rules, other) returns theirs {
    ours.size == theirs.size
      and every i, leaf in ours { leaf.veins(warmth) == theirs[i].veins(warmth) }
  }

  past_is_kept(rules, warmth, one)
  past_is_kept(rules, warmth, other)
}

// Rule 2. A riper crock has every branch of a less ripe one, even from another winter.
pub proof fn riper_in_any_winter(
  rules: Rules,
  less: Warmth,
  one: Warmth,
  more: Warmth,
  other: Warmth,
) {
  require less <= more, less <= one, more <= other
  claim if ripen(rules, one) returns paler and ripen(rules, other) returns riper {
    paler.size == riper.size and every i, leaf in paler {
      every twig in leaf.veins(less) { riper[i].veins(more).has(twig) }
    }
  }

  equal_warmth_equal_veins(rules, less, one, other)
}

// Rule 4. Every twig is a rib, or was made by the microbe that had the brine on its degree-day.
pub proof fn microbes_take_turns(rules: Rules, budget: Warmth) {
  claim if ripen(rules, budget) returns leaves {
    every leaf in leaves {
      every twig in leaf.twigs { twig.ripeness <= budget and is_in_turn(twig) }
    }
  }

  stays_in_turn(rules, budget)
}

spec fn is_in_turn(twig: Twig) -> Bool {
  match twig.cause {
    none => twig.ripeness == 0
    some(:fork) => 1 <= twig.ripeness <= 50
    some(:curl) => 51 <= twig.ripeness <= 125
    some(:feather) => 126 <= twig.ripeness
  }
}

// The growth after this many degree-days, or none if it would never get there.
spec fn growth_after(rules: Rules, days: Int) -> Growth? {
  decreases days

  if days <= 0 { first_day() } else { next_day(try growth_after(rules, days - 1), rules) }
}

fn first_day() -> Growth? { Growth.new() }

fn next_day(take growth: Growth, rules: Rules) -> Growth? {
  growth.pass_day(rules)
  growth
}

// Whether the leaves keep all that they had, and anything new was made on this day by this microbe.
spec fn only_gains(before: [Leaf], after: [Leaf], day: Int, microbe: Microbe) -> Bool {
  after.size == before.size and every i, leaf in after {
    before[i].twigs.is_prefix_of(leaf.twigs) and every at in before[i].twigs.size..leaf.twigs.size {
      leaf.twigs[at].ripeness == day and leaf.twigs[at].cause == microbe
    }
  }
}

spec fn paid_for(twigs: [Twig], warmth: Int) -> [Twig] {
  twigs.filter(twig => twig.ripeness <= warmth)
}

proof fn counts_days(rules: Rules, days: Warmth) {
  decreases days
  claim if growth_after(rules, days) is some(growth) { growth.day == days }

  if days > 0 { counts_days(rules, days - 1) }
}

proof fn later_twigs_are_hidden(before: [Twig], after: [Twig], warmth: Int) {
  require before.is_prefix_of(after)
  require every at in before.size..after.size { after[at].ripeness > warmth }
  claim paid_for(after, warmth) == paid_for(before, warmth)
}

// Later days add nothing that shows at an earlier warmth, and take nothing away.
proof fn past_is_kept(rules: Rules, less: Warmth, more: Warmth) {
  require less <= more
  decreases more
  claim if growth_after(rules, more) is some(later) {
    growth_after(rules, less) is some(earlier)
      and later.leaves.size == earlier.leaves.size
      and every i, leaf in later.leaves {
        paid_for(leaf.twigs, less) == paid_for(earlier.leaves[i].twigs, less)
      }
  }

  if less < more
      and growth_after(rules, more) is some(later)
      and growth_after(rules, more - 1) is some(eve) {
    past_is_kept(rules, less, more - 1)
    counts_days(rules, more)
    prove only_gains(eve.leaves, later.leaves, more, microbe_at(more))
    prove every i, leaf in later.leaves {
      paid_for(leaf.twigs, less) == paid_for(eve.leaves[i].twigs, less)
    } by {
      later_twigs_are_hidden(eve.leaves[i].twigs, leaf.twigs, less)
    }
  }
}

proof fn stays_in_turn(rules: Rules, days: Warmth) {
  decreases days
  claim if growth_after(rules, days) is some(growth) {
    every leaf in growth.leaves {
      every twig in leaf.twigs { twig.ripeness <= days and is_in_turn(twig) }
    }
  }

  if days > 0
      and growth_after(rules, days) is some(later)
      and growth_after(rules, days - 1) is some(eve) {
    stays_in_turn(rules, days - 1)
    counts_days(rules, days)
    prove only_gains(eve.leaves, later.leaves, days, microbe_at(days))
  }
}
