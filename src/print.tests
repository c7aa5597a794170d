import ./block { Ink }
import ./grammar { Microbe, Rule, Rules }
import ./growth
import ./reading { attribute, cuts_on, lettered, points, quads, span, spells }
import ./winter { Winter }

// Each cabbage's markup from its first leaf on, which leaves out where it sits, with its warmth.
fn cabbages(svg: Str) -> List<(Int, Text)> {
  svg.split_text("<g class=\"cabbage\" data-warmth=\"").list()[1..].map(part => {
    warmth = part.cut('"').0.to_int() else panic("a warmth is a number")
    leaves = part.cut_text("<g class=\"leaf\"").1 else panic("a cabbage has leaves")
    (warmth, "{leaves[..leaves.find_bytes("</g>\n</g>") else panic("the leaves come last")]}")
  })
}

test "each crock shows the cabbage for the warmth at its own site" {
  winter = Winter.new(1)
  expect cabbages(make(Yard(1, Rules.usual()))).map(cabbage => cabbage.0)
    == List.filled_by(5, site => Int(winter.usual_warmth_at(site)))
}

// Each twig in a cabbage's markup, as its width and its ends.
fn printed_twigs(markup: Str) -> List<Text> {
  markup.lines().filter(line => line.starts_with("<path ")).flat_map(line => {
    width = attribute(line, "stroke-width") else panic("a sprig has a width")
    path = attribute(line, "d") else panic("a sprig has twigs")
    path[1..].split('M').map(ends => "{width}: {ends}")
  })
}

test "each crock shows just the twigs that its own warmth grows, at the width that was checked" {
  for (warmth, markup) in cabbages(make(Yard(1, Rules.usual()))) {
    grown = growth.ripen(Rules.usual(), warmth).flat_map(leaf => leaf.twigs).map(twig => {
      "{twig.width}: {twig.line.root.x} {twig.line.root.y} {twig.line.tip.x} {twig.line.tip.y}"
    })

    expect printed_twigs(markup).sorted() == grown.sorted()
  }
}

// A later winter in which some crock gets just the warmth that the first crock got in winter 1.
fn seed_with_a_tie() -> Int {
  wanted = Winter.new(1).usual_warmth_at(0)
  for seed in 5..1000 {
    if Winter.new(seed).usual_warmth_at(0) == wanted { return seed }
  }

  panic("some winter ties")
}

test "over several winters, equal warmth prints equal veins, and more prints all of less" {
  set_time_limit(120s)
  var printed = List<(Int, Text)>()
  for seed in [1, 2, 3, 4, seed_with_a_tie()] {
    printed.append(cabbages(make(Yard(seed, Rules.usual()))))
  }

  printed.sort()

  var ties = 0
  for i in 1..printed.size {
    ((less, less_veins), (more, more_veins)) = (printed[i - 1], printed[i])
    expect Set.of(more_veins.lines()).has_all(Set.of(less_veins.lines()))
    if less == more {
      expect less_veins == more_veins
      ties += 1
    }
  }

  expect ties > 0
}

expect spells(lettered("5 forks").map(v => v.scale(0.01) + xy(7.0, 9.0)), "5 forks")
expect not spells(lettered("6 forks").map(v => v.scale(0.01)), "9 forks")

fn counted(count: Int, noun: Str) -> Text {
  "{count} {noun}" + if count == 1 { "" } else { "s" }
}

test "the tag under each crock gives its own warmth, and the sprigs that are printed in it" {
  // The second fork leaves no buds, so the later microbes run out of them.
  rules = Rules { ..Rules.usual(), fork: Rule.parse(each(Microbe.fork.usual_rule, "F[+F][-F]")) }
  crocks =
    make(Yard(each(1, 2), rules)).split_text("<g class=\"cabbage\"").list()[1..].map(c => "{c}")
  expect crocks.size == 5
  for crock in crocks {
    warmth = attribute(crock, "data-warmth")?.to_int() else panic("a cabbage has a warmth")
    transform = attribute(crock, "transform") else panic("a cabbage has a place")
    foot = points(transform.trim_prefix("translate(").cut(')').0)[0]
    marks = quads(crock)
    tag = marks.first_where(mark => mark.color == Ink.paper.color) else panic("no tag")
    expect tag.holds(foot + xy(0.0, 75.0))
    expect spells(cuts_on(tag, :soot, marks), counted(warmth, "degree-day"))
    for (name, ink) in [("fork", Ink.pine), ("curl", Ink.persimmon), ("feather", Ink.indigo)] {
      expect spells(cuts_on(tag, ink, marks), counted(crock.count("<title>{name}, "), name))
    }
  }
}

test "each panel in the margin spells its microbe, its first degree-day and its rule" {
  rules = Rules { fork: Rule.parse("F[+FX]"), curl: Rule.parse("F-<FX"), feather: Rule.parse("XF") }
  marks = quads(make(Yard(1, rules))).filter(mark => mark.corners.all(v => v.y > sheet.bottom))
  panels = marks.filter(mark => mark.color == Ink.paper.color and span(mark.corners) > 100.0)
  expect panels.size == 3
  for i, (ink, label, rule) in [
    (Ink.pine, ["fork", "fresh brine", "from degree-day", "1"], "F[+FX]"),
    (Ink.persimmon, ["curl", "tart brine", "from degree-day", "51"], "F-<FX"),
    (Ink.indigo, ["feather", "sour brine", "from degree-day", "126"], "XF"),
  ] {
    // The first shape in the microbe's ink is the plate that its label is cut from.
    expect spells(cuts_on(panels[i], ink, marks)[4..], rule)
    var unread = cuts_on(panels[i], :paper, marks)
    for line in label {
      rest = unread.split_off(lettered(line).size)
      expect spells(unread, line)
      unread = rest
    }

    expect unread.is_empty()
  }
}
