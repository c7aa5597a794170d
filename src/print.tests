// Each cabbage's markup from its first leaf on, which leaves out where it sits, with its warmth.
fn cabbages(svg: Str) -> List<(Int, Text)> {
  svg.split_text("<g class=\"cabbage\" data-warmth=\"").list()[1..].map(part => {
    warmth = part.cut('"').0.to_int() else panic("a warmth is a number")
    leaves = part.cut_text("<g class=\"leaf\"").1 else panic("a cabbage has leaves")
    (warmth, "{leaves[..leaves.find_bytes("</g>\n<path") else panic("the core comes last")]}")
  })
}

test "each crock shows the cabbage for the warmth at its own site" {
  winter = Winter.new(1)
  expect cabbages(make(1, Rules.usual())).map(cabbage => cabbage.0)
    == sites.map(site => Int(winter.warmth_at(site)))
}

// A later winter in which some crock gets just the warmth that the first crock got in winter 1.
fn seed_with_a_tie() -> Int {
  wanted = Winter.new(1).warmth_at(sites[0])
  for seed in 5..1000 {
    if Winter.new(seed).warmth_at(sites[0]) == wanted { return seed }
  }

  panic("some winter ties")
}

test "over several winters, equal warmth prints equal veins, and more prints all of less" {
  var printed = List<(Int, Text)>()
  for seed in [1, 2, 3, 4, seed_with_a_tie()] {
    printed.append(cabbages(make(seed, Rules.usual())))
  }

  printed.sort()

  var ties = 0
  for i in 1..printed.size {
    ((less, less_veins), (more, more_veins)) = (printed[i - 1], printed[i])
    expect Set.of(more_veins.lines()).has_all(Set.of(less_veins.lines()))
    if less == more {
      expect less_veins == more_veins
      ties += 1
    }
  }

  expect ties > 0
}
