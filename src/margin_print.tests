import ./reading { cuts_on, lettered, quads, span, spells }

test "the margin draws the rule that was given, a line for each twig" {
  var block = Block.new()
  carve_rules(edit block, Rules { ..Rules.usual(), curl: Rule.parse("F[+FX]<F") })
  svg = block.svg(1.0, 1.0, "")
  picture = svg.cut_text("<title>curl: X becomes F[+FX]&lt;F</title>").1 else panic("no picture")
  expect picture.cut_text("</g>").0.count("stroke=\"{Ink.persimmon.color}\"") == 3
}

fn margin(left: Rules, right: Rules) -> Text {
  var block = Block.new()
  carve_both_rules(edit block, left, right)
  block.svg(1.0, 1.0, "")
}

fn rules_of(fork: Str, curl: Str, feather: Str) -> Rules {
  Rules { fork: Rule.parse(fork), curl: Rule.parse(curl), feather: Rule.parse(feather) }
}

test "where the sides' rules differ, the margin has both, marked left and right" {
  marks = quads(margin(rules_of("FX", "F+F", "XF"), rules_of("F[+F]", "F+F", "FF")))
  panels = marks.filter(mark => mark.color == Ink.paper.color and span(mark.corners) > 100.0)
  expect panels.size == 5
  for i, (ink, side, rule) in [
    (Ink.pine, "left", "FX"),
    (Ink.pine, "right", "F[+F]"),
    (Ink.persimmon, "both", "F+F"),
    (Ink.indigo, "left", "XF"),
    (Ink.indigo, "right", "FF"),
  ] {
    expect spells(cuts_on(panels[i], ink, marks)[4..], rule)
    expect spells(cuts_on(panels[i], :paper, marks).last_items(lettered(side).size), side)
  }
}

test "rules that differ only in their spaces have one picture, whichever side has the spaces" {
  (plain, spaced) = (rules_of("FX", "F+F", "XF"), rules_of("F X", "F + F", " XF"))
  expect margin(plain, spaced) == margin(plain, plain)
  expect margin(spaced, plain) == margin(plain, plain)
}
