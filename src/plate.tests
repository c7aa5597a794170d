import ./cabbage_print { ink_of, tint_of }
import ./grammar { Microbe, Rules }
import ./reading { attribute, cuts_on, lettered, quads, span, spells }
import ./yard { Yard }

// The markup of each group of this class, up to the first group's end inside it.
fn groups(svg: Str, class: Str) -> List<Text> {
  svg.split_text("<g class=\"{class}\"").list()[1..].map(part => "{part.cut_text("</g>").0}")
}

fn expect_tag(tag: Str, origin: Str, warmth: Str, tally: [Str]) {
  marks = quads(tag)
  band = marks[0]
  label = marks.first_where(
    mark => mark.color == Ink.paper.color and not band.holds(mark.corners[0])
  ) else panic("no label")
  expect spells(cuts_on(band, :paper, marks), origin)
  expect spells(cuts_on(label, :soot, marks), warmth)
  for i, ink in [Ink.pine, Ink.persimmon, Ink.indigo] {
    expect spells(cuts_on(label, ink, marks), tally[i])
  }
}

test "a close-up's tag gives the winter, the crock's number, its warmth and its tally" {
  tags = groups(close_up(Yard(5, Rules.usual()).lift(:site(4))), "tag")
  expect tags.size == 1
  expect_tag(tags[0], "winter 5, crock 5", "126 degree-days", ["50 forks", "75 curls", "1 feather"])
}

test "the longest winter's name fits its tag" {
  frozen = Cabbage { ..Yard(1, Rules.usual()).lift(:frozen), seed: Int.min_value() }
  expect_tag(
    groups(close_up(frozen), "tag")[0],
    "winter -9223372036854775808, crock 4",
    "5 degree-days",
    ["5 forks", "0 curls", "0 feathers"],
  )
}

// How many titled sprigs are in this ink.
fn sprig_count(markup: Str, ink: Ink) -> Int {
  markup.lines().count(
    line => line.starts_with("<path stroke=\"{ink.color}\"") and line.contains(", degree-day ")
  )
}

test "shared sprigs are pale on both sides, and the rest are in full ink" {
  yard = Yard(1, Rules.usual())
  [_, left, right] = of_pair(yard.lift(:site(0)), yard.lift(:site(4)))
      .split_text("<g class=\"cabbage\"")
      .list()
      .map(part => "{part}")
    else panic("a comparison has two cabbages")
  inks = [Ink.pale_pine, Ink.pale_persimmon, Ink.pale_indigo, Ink.pine, Ink.persimmon, Ink.indigo]
  expect inks.map(ink => sprig_count(left, ink)) == [36, 0, 0, 0, 0, 0]
  expect inks.map(ink => sprig_count(right, ink)) == [36, 0, 0, 14, 65, 0]
}

test "each side of a comparison has its own tag" {
  tags = groups(
    of_pair(Yard(1, Rules.usual()).lift(:frozen), Yard(2, Rules.usual()).lift(:drift)),
    "tag",
  )
  expect tags.size == 2
  expect_tag(tags[0], "winter 1, crock 4", "5 degree-days", ["5 forks", "0 curls", "0 feathers"])
  expect_tag(tags[1], "winter 2, crock 4", "365 degree-days", [
    "50 forks", "75 curls", "240 feathers",
  ])
}

test "the key explains both inks, with samples, and gives the report's last line" {
  yard = Yard(1, Rules.usual())
  (site, verdict) = each((1, "the same veins"), (2, "they part at degree-day 265"))
  key = groups(of_pair(yard.lift(:drift), yard.lift(:site(site))), "key")[0]
  marks = quads(key)
  panels = marks.filter(mark => span(mark.corners) > 100.0)
  expect panels.size == 3
  for i, (heading, meaning) in [
    ("pale sprigs", "are shared by both cabbages"),
    ("sprigs in full ink", "are in only one cabbage"),
  ] {
    cuts = cuts_on(panels[i], :soot, marks)
    expect spells(cuts[..lettered(heading).size], heading)
    expect spells(cuts[lettered(heading).size..], meaning)
  }

  expect spells(cuts_on(panels[2], :paper, marks), verdict)

  var samples = key.lines()
    .filter(line => line.contains("fill=\"none\""))
    .filter_map(line => attribute(line, "stroke"))
  samples.dedup()
  expect samples == (Microbe.all.map(tint_of) + Microbe.all.map(ink_of)).map(ink => ink.color)
}
