type Centimeters = Int where 0 <= it <= 150

fn expect_the_story(seed: Int) {
  winter = Winter.new(seed)
  buried = winter.wind.drift_site
  bare = 4 - winter.wind.drift_site
  expect usual_depths[buried] == usual_depths[bare]
  expect winter.snow_depth(sites[buried]) > 3.0 * winter.snow_depth(sites[bare])
  expect winter.usual_warmth_at(bare) <= 25
  expect winter.usual_warmth_at(buried) >= 200

  // A crock is about 90 cm tall.
  expect 20.0 < winter.frost_depth(sites[bare]) - F64(usual_depths[bare]) < 60.0
}

test "every winter has a half-frozen crock, and a snug twin beneath the drift" (seed: Int) {
  expect_the_story(seed)
}

test "so do the first five thousand" {
  for seed in 0..5000 { expect_the_story(seed) }
}

test "so do the hardest of the first million" { expect_the_story(each(179_480, 210_679, 616_139)) }

test "more earth or snow never makes a crock colder" (
  seed: Int,
  earth: Centimeters,
  snow: Centimeters,
  more: Centimeters,
) {
  winter = Winter.new(seed)
  warmth = winter.warmth_under(F64(earth), F64(snow))
  expect winter.warmth_under(F64(earth + more), F64(snow)) >= warmth
  expect winter.warmth_under(F64(earth), F64(snow + more)) >= warmth
}

test "each centimeter deeper leaves a crock at least as warm, at every site" (seed: Int) {
  winter = Winter.new(seed)
  for site in 0..sites.size {
    expect List.filled_by(63, deeper => winter.warmth_at(site, 4 + deeper)).is_sorted()
  }
}

test "a seed repeats its winter, and another brings another" {
  expect Winter.new(1) == Winter.new(1)
  expect Winter.new(1).days != Winter.new(2).days
  expect Winter.new(1).wind != Winter.new(2).wind
}

test "any crock but the drift's can be the half-frozen one, while it's well inside the frost" {
  // Winter 1's frost reaches 37.4, 33.6, 39.5 and 38.2 cm at these sites.
  (site, deepest) = each((0, 17), (2, 13), (3, 19), (4, 18))
  winter = Winter.new(1)
  var depths: Depths = [66, 4, 66, 66, 66]
  for depth in 4..=66 {
    depths[site] = depth
    expect winter.half_freezes_one(depths) == (depth <= deepest)
  }
}
