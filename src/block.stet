// The woodblock: a few flat inks, and the marks that a knife and a gouge can make, as SVG.
import markup
import math { pi }
import ./plane { Vec }

pub table Ink | color: Str {
  paper       | "#f4ead2"
  soot        | "#1d1c24"
  indigo      | "#24497a"
  frost       | "#a9c4d0"
  persimmon   | "#c9482a"
  straw       | "#e0a94e"
  pine        | "#44702f"
}

// Later marks are printed over earlier ones.
pub type Block { marks: List<Html> = [] }

pub fn Block.new() -> Block { Block {} }

pub fn Block.add(edit self, take mark: Html) { @marks.push(mark) }

pub fn Block.svg(self, width: Int, height: Int, title: Str) -> Text {
  picture: Html = """
    <svg xmlns="http://www.w3.org/2000/svg" viewBox="0 0 {width} {height}" stroke-linecap="round" stroke-linejoin="round">
    <title>{title}</title>
    {@marks}</svg>

    """
  picture.into_text()
}

fn path_data(points: [Vec]) -> Text {
  "M" + points.map(point => "{point.x.to_fixed(1)} {point.y.to_fixed(1)}").join(" ")
}

pub fn Block.fill(edit self, ink: Ink, shape: [Vec]) {
  @add("<path fill=\"{ink.color}\" d=\"{path_data(shape)}z\"/>\n")
}

// Fills a shape, and runs the key block's line around it.
pub fn Block.fill_outlined(edit self, ink: Ink, shape: [Vec], width: F64, edge: Ink = :soot) {
  @add(
    "<path fill=\"{ink.color}\" stroke=\"{edge.color}\" stroke-width=\"{width}\" d=\"{path_data(shape)}z\"/>\n"
  )
}

// One cut along `spine`, which swells to `width` and tapers to a point at each end.
pub fn Block.gouge(edit self, ink: Ink, spine: [Vec], width: F64) {
  require spine.size >= 3

  last = spine.size - 1
  var left = List<Vec>(), right = List<Vec>()
  for i in 1..last {
    swell = (pi * (F64(i) / F64(last)).pow(0.8)).sin().pow(0.7) * width / 2.0
    offset = (spine[i + 1] - spine[i - 1]).normalize_or_zero().perpendicular().scale(swell)
    left.push(spine[i] + offset)
    right.push(spine[i] - offset)
  }

  @fill(ink, [spine[0]] + left + [spine[last]] + right.reversed())
}
