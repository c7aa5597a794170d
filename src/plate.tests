import ./grammar { Rules }
import ./reading { cuts_on, quads, spells }
import ./yard { Yard }

// The markup of each group of this class, up to the first group's end inside it.
fn groups(svg: Str, class: Str) -> List<Text> {
  svg.split_text("<g class=\"{class}\"").list()[1..].map(part => "{part.cut_text("</g>").0}")
}

fn expect_tag(tag: Str, origin: Str, warmth: Str, tally: [Str]) {
  marks = quads(tag)
  band = marks[0]
  label = marks.first_where(
    mark => mark.color == Ink.paper.color and not band.holds(mark.corners[0])
  ) else panic("no label")
  expect spells(cuts_on(band, :paper, marks), origin)
  expect spells(cuts_on(label, :soot, marks), warmth)
  for i, ink in [Ink.pine, Ink.persimmon, Ink.indigo] {
    expect spells(cuts_on(label, ink, marks), tally[i])
  }
}

test "a close-up's tag gives the winter, the crock's number, its warmth and its tally" {
  tags = groups(close_up(Yard(5, Rules.usual()).lift(:site(4))), "tag")
  expect tags.size == 1
  expect_tag(tags[0], "winter 5, crock 5", "126 degree-days", ["50 forks", "75 curls", "1 feather"])
}

test "the longest winter's name fits its tag" {
  frozen = Cabbage { ..Yard(1, Rules.usual()).lift(:frozen), seed: Int.min_value() }
  expect_tag(
    groups(close_up(frozen), "tag")[0],
    "winter -9223372036854775808, crock 4",
    "5 degree-days",
    ["5 forks", "0 curls", "0 feathers"],
  )
}
