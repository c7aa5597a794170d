type Centimeters = Int where 0 <= it <= 150

fn expect_the_story(seed: Int) {
  winter = Winter.new(seed)
  buried = sites[winter.wind.drift_site]
  bare = sites[4 - winter.wind.drift_site]
  expect buried.depth == bare.depth
  expect winter.snow_depth(buried.x) > 3.0 * winter.snow_depth(bare.x)
  expect winter.warmth_at(bare) <= 25
  expect winter.warmth_at(buried) >= 200

  // A crock is about 90 cm tall.
  expect 20.0 < winter.frost_depth(bare.x) - F64(bare.depth) < 60.0
}

test "every winter has a half-frozen crock, and a snug twin beneath the drift" (seed: Int) {
  expect_the_story(seed)
}

test "so do the first five thousand" {
  for seed in 0..5000 { expect_the_story(seed) }
}

test "so do the hardest of the first million" { expect_the_story(each(179_480, 210_679, 616_139)) }

test "more earth or snow never makes a crock colder" (
  seed: Int,
  earth: Centimeters,
  snow: Centimeters,
  more: Centimeters,
) {
  winter = Winter.new(seed)
  warmth = winter.warmth_under(F64(earth), F64(snow))
  expect winter.warmth_under(F64(earth + more), F64(snow)) >= warmth
  expect winter.warmth_under(F64(earth), F64(snow + more)) >= warmth
}

test "a seed repeats its winter, and another brings another" {
  expect Winter.new(1) == Winter.new(1)
  expect Winter.new(1).days != Winter.new(2).days
  expect Winter.new(1).wind != Winter.new(2).wind
}
