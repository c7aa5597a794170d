// The woodblock: a few flat inks, and the marks that a knife and a gouge can make, as SVG.
import markup
import math { pi }
import ./plane { Vec }

pub table Ink    | color: Str {
  paper          | "#f4ead2"
  soot           | "#1d1c24"
  indigo         | "#24497a"
  frost          | "#a9c4d0"
  persimmon      | "#c9482a"
  straw          | "#e0a94e"
  pine           | "#44702f"
  pale_indigo    | "#86a2c6"
  pale_persimmon | "#e5937d"
  pale_pine      | "#92b17f"
}

// Later marks are printed over earlier ones.
pub type Block { marks: List<Html> = [] }

pub fn Block.new() -> Block { Block {} }

pub fn Block.add(edit self, take mark: Html) { @marks.push(mark) }

// Prints a picture inside a border, and trims any cut that runs over it. A sheet has one frame.
pub fn Block.add_framed(edit self, picture: Block, frame: [Vec]) {
  @add("<clipPath id=\"frame\"><path d=\"{path_data(frame)}z\"/></clipPath>\n")
  @add("<g clip-path=\"url(#frame)\">\n{picture.marks}</g>\n")
  @line(:soot, frame + [frame[0]], 10.0)
}

// The pointer passes through every mark, but for those in a group that asks for it to show a title.
pub fn Block.svg(self, width: F64, height: F64, title: Str) -> Text {
  picture: Html = """
    <svg xmlns="http://www.w3.org/2000/svg" viewBox="0 0 {width} {height}" stroke-linecap="round" stroke-linejoin="round" pointer-events="none">
    <title>{title}</title>
    {@marks}</svg>

    """
  picture.into_text()
}

fn path_data(points: [Vec]) -> Text {
  "M" + points.map(point => "{point.x.to_fixed(1)} {point.y.to_fixed(1)}").join(" ")
}

pub fn Block.fill(edit self, ink: Ink, shape: [Vec]) {
  @add("<path fill=\"{ink.color}\" d=\"{path_data(shape)}z\"/>\n")
}

// Fills a shape, and runs the key block's line around it.
pub fn Block.fill_outlined(edit self, ink: Ink, shape: [Vec], width: F64, edge: Ink = :soot) {
  @add(
    "<path fill=\"{ink.color}\" stroke=\"{edge.color}\" stroke-width=\"{width}\" d=\"{path_data(shape)}z\"/>\n"
  )
}

pub fn Block.line(edit self, ink: Ink, points: [Vec], width: F64) {
  @add(
    "<path fill=\"none\" stroke=\"{ink.color}\" stroke-width=\"{width.to_fixed(1)}\" d=\"{path_data(points)}\"/>\n"
  )
}

// A thin wash, which lets the inks beneath show through.
pub fn Block.overprint(edit self, ink: Ink, shape: [Vec]) {
  @add("<path fill=\"{ink.color}\" fill-opacity=\"0.55\" d=\"{path_data(shape)}z\"/>\n")
}

// A short, straight cut.
pub fn Block.nick(edit self, ink: Ink, from: Vec, to: Vec, width: F64) {
  @gouge(ink, [from, from.mix(to, 0.4), to], width)
}

// One cut along `spine`, which swells to `width` and tapers to a point at each end.
pub fn Block.gouge(edit self, ink: Ink, spine: [Vec], width: F64) {
  require spine.size >= 3

  last = spine.size - 1
  var left = List<Vec>(), right = List<Vec>()
  for i in 1..last {
    swell = (pi * (F64(i) / F64(last)).pow(0.8)).sin().pow(0.7) * width / 2.0
    offset = (spine[i + 1] - spine[i - 1]).normalize_or_zero().perpendicular().scale(swell)
    left.push(spine[i] + offset)
    right.push(spine[i] - offset)
  }

  @fill(ink, [spine[0]] + left + [spine[last]] + right.reversed())
}
