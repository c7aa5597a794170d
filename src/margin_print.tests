import ./growth { ripen }

test "the tally splits a crock's warmth among the microbes, in turn" {
  leaves = ripen(Rules.usual(), 200)
  for (warmth, counts) in [
    (0, [0, 0, 0]),
    (50, [50, 0, 0]),
    (51, [50, 1, 0]),
    (200, [50, 75, 75]),
  ] {
    expect Microbe.all.map(microbe => rewrite_count(leaves, microbe, warmth)) == counts
  }
}

test "the margin draws the rule that was given, a line for each twig" {
  var block = Block.new()
  carve_rules(edit block, Rules { ..Rules.usual(), curl: Rule.parse("F[+FX]<F") })
  svg = block.svg(1.0, 1.0, "")
  picture = svg.cut_text("<title>curl: X becomes F[+FX]&lt;F</title>").1 else panic("no picture")
  expect picture.cut_text("</g>").0.count("stroke=\"{Ink.persimmon.color}\"") == 3
}
