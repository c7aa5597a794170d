// The five crocks at the end of one winter, with all that has grown in them.
import ./depths { Depths, usual_depths }
import ./grammar { Microbe, Rules }
import ./growth
import ./leaves { Leaf, Warmth }
import ./sprigs { Sprig, sprigs_in }
import ./winter { Wind, Winter, sites }

// `leaves` are those of the warmest crock. Each other crock has the part that its warmth paid for.
pub type Yard {
  pub readonly seed: Int,
  pub readonly rules: Rules,
  pub readonly depths: Depths,
  pub readonly winter: Winter,
  pub readonly warmths: List<Warmth>,  // One for each site.
  pub readonly warmest: Warmth,
  pub readonly leaves: List<Leaf>,
}
  claim @warmths.size == sites.size
  claim @warmths.has(@warmest) and every warmth in @warmths { warmth <= @warmest }

// It can't read the clock or anything else outside, so the same arguments give the same yard.
pub fn Yard.new(seed: Int, take rules: Rules, depths: Depths = usual_depths) -> Yard uses nothing {
  // The cabbages are cut from a growth that got as far as the warmest crock.
  claim result.leaves == growth.ripen(rules, result.warmest)

  winter = Winter.new(seed)
  warmths = List.filled_by(sites.size, site => winter.warmth_at(site, depths[site]))
  warmest = warmths.max() else panic("the yard has crocks")
  leaves = growth.ripen(rules, warmest)
  Yard { seed, rules, depths, winter, warmths, warmest, leaves }
}

// Rule 11. A crock whose lid stays put keeps its warmth and its veins, wherever the others go.
pub proof fn other_lids_change_nothing(
  seed: Int,
  rules: Rules,
  one: Depths,
  other: Depths,
  site: Size,
) {
  require site < 5, one[site] == other[site]
  claim if Yard.new(seed, rules, one) returns ours and Yard.new(seed, rules, other) returns theirs {
    ours.warmths[site] == theirs.warmths[site]
      and ours.leaves.size == theirs.leaves.size
      and every i, leaf in ours.leaves {
        leaf.veins(ours.warmths[site]) == theirs.leaves[i].veins(theirs.warmths[site])
      }
  }

  if Yard.new(seed, rules, one) returns ours and Yard.new(seed, rules, other) returns theirs {
    growth.equal_warmth_equal_veins(rules, ours.warmths[site], ours.warmest, theirs.warmest)
  }
}

// Half of rule 12. A crock that's moved to where it's no colder keeps every twig that it had. That
// it's no colder deeper down is only tested, since warmth is worked out in floating point.
pub proof fn no_colder_keeps_its_twigs(
  seed: Int,
  rules: Rules,
  from: Depths,
  to: Depths,
  site: Size,
) {
  require site < 5
  claim if Yard.new(seed, rules, from) returns was
      and Yard.new(seed, rules, to) returns now
      and was.warmths[site] <= now.warmths[site] {
    was.leaves.size == now.leaves.size and every i, leaf in was.leaves {
      every twig in leaf.veins(was.warmths[site]) {
        now.leaves[i].veins(now.warmths[site]).has(twig)
      }
    }
  }

  if Yard.new(seed, rules, from) returns was
      and Yard.new(seed, rules, to) returns now
      and was.warmths[site] <= now.warmths[site] {
    growth.riper_in_any_winter(
      rules,
      was.warmths[site],
      was.warmest,
      now.warmths[site],
      now.warmest,
    )
  }
}

// Whether any of the five crocks has a sprig of this microbe's.
pub fn Yard.has_grown(self, microbe: Microbe) -> Bool {
  claim result == any warmth in @warmths {
    any leaf in @leaves {
      any twig in leaf.twigs { twig.degree_day <= warmth and twig.cause == microbe }
    }
  }

  // The warmest crock has every sprig that any other has.
  @leaves.any(leaf => leaf.veins(@warmest).any(twig => twig.cause == microbe))
}

// Which crock to lift. The last two change places with the wind, whatever their depths.
pub type Pick = site(Size) | drift | frozen

pub table Pick.parse(word: Str) -> Pick? {
  "1"      => :site(0)
  "2"      => :site(1)
  "3"      => :site(2)
  "4"      => :site(3)
  "5"      => :site(4)
  "drift"  => :drift
  "frozen" => :frozen
  else     => none
}

fn Pick.site_in(self, wind: Wind) -> Size {
  match self {
    :site(site) => site
    :drift => wind.drift_site
    :frozen => wind.frozen_site
  }
}

// One crock's cabbage, lifted out of its yard. It has the part of `leaves` that `warmth` paid for.
pub data Cabbage { seed: Int, rules: Rules, site: Size, warmth: Warmth, leaves: List<Leaf> }

pub fn Yard.lift(self, pick: Pick) -> Cabbage {
  // It has exactly the veins that it has in the yard.
  claim result.leaves == @leaves and result.warmth == @warmths[result.site]

  site = pick.site_in(@winter.wind)
  Cabbage { seed: @seed, rules: @rules, site, warmth: @warmths[site], leaves: @leaves }
}

pub fn Cabbage.origin(self) -> Text { "winter {@seed}, crock {@site + 1}" }

pub fn Cabbage.sprigs(self) -> List<Sprig> { sprigs_in(@leaves, @warmth) }
