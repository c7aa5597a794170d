import ./depths { Depth }

type SiteIndex = Int where 0 <= it < 5

fn Yard.veins_at(self, site: Size) -> List<Sprig> { @lift(:site(site)).sprigs() }

test "each crock gets the warmth at its own lid's depth" {
  expect Yard(1, Rules.usual(), [60, 4, 20, 4, 66]).warmths == [196, 380, 18, 5, 233]
}

test "moving a lid leaves the other crocks alone, and the deeper crock has every sprig" (
  seed: Int,
  depths: Depths,
  moved: SiteIndex,
  depth: Depth,
) {
  set_time_limit(120s)
  var (higher, lower) = (depths, depths)
  higher[moved] = min(depths[moved], depth)
  lower[moved] = max(depths[moved], depth)
  (shallow, deep) = (Yard(seed, Rules.usual(), higher), Yard(seed, Rules.usual(), lower))
  for site in 0..5 {
    if site == moved { continue }
    expect deep.warmths[site] == shallow.warmths[site]
    expect deep.veins_at(site) == shallow.veins_at(site)
  }

  kept = deep.veins_at(moved)
  expect shallow.veins_at(moved).all(sprig => kept.has(sprig))
}

test "a drift that had to be deepened stays as deep when its crock is lowered" {
  seed = each(179_480, 210_679, 616_139)
  expect Yard(seed, Rules.usual(), [66; 5]).winter == Yard(seed, Rules.usual()).winter
}

test "drift and frozen name the same crocks at any depths" {
  (seed, drift, frozen) = each((1, 1, 3), (2, 3, 1))
  yard = Yard(seed, Rules.usual(), [4, 66, 4, 66, 4])
  expect yard.lift(:drift).site == drift and yard.lift(:frozen).site == frozen
}
