// Reads lettering back from a picture's markup, for other tests.
import ./block { Block, Ink }
import ./lettering { carve_text }
import ./plane { Vec, xy }

// A filled shape with four corners, such as a tag or one cut of a letter.
pub data Quad { color: Text, corners: List<Vec> }

pub fn attribute(markup: Str, name: Str) -> Str? {
  (try markup.cut_text(" {name}=\"").1).cut('"').0
}

pub fn points(text: Str) -> List<Vec> {
  numbers = text.words().map(word => word.to_float() else panic("a coordinate is a number"))
  numbers.chunks(2).map(pair => xy(pair[0], pair[1]))
}

pub fn quads(markup: Str) -> List<Quad> {
  markup.lines().filter_map(line => {
    path = try (try attribute(line, "d")).strip_suffix("z")
    if path.count(" ") != 7 { return none }
    Quad { color: try attribute(line, "fill"), corners: points(path[1..]) }
  })
}

pub fn Quad.holds(self, point: Vec) -> Bool {
  @corners[0].x < point.x < @corners[2].x and @corners[0].y < point.y < @corners[2].y
}

// The corners of all the cuts in one ink that lie wholly on a panel.
pub fn cuts_on(panel: Quad, ink: Ink, marks: [Quad]) -> List<Vec> {
  marks
    .filter(mark => mark.color == ink.color and mark.corners.all(corner => panel.holds(corner)))
    .flat_map(mark => mark.corners)
}

pub fn span(corners: [Vec]) -> F64 {
  xs = corners.map(corner => corner.x)
  (xs.max() else panic("no cuts")) - (xs.min() else panic("no cuts"))
}

pub fn lettered(words: Str) -> List<Vec> {
  var block = Block.new()
  carve_text(edit block, :soot, words, xy(0.0, 0.0), 800.0)
  quads(block.svg(1.0, 1.0, "")).flat_map(quad => quad.corners)
}

// Whether the cuts are these words, wherever they stand and at whatever size.
pub fn spells(cuts: [Vec], words: Str) -> Bool {
  model = lettered(words)
  if cuts.size != model.size { return false }
  scale = span(cuts) / span(model)
  every i, cut in cuts {
    (cut - cuts[0] - (model[i] - model[0]).scale(scale)).length() < 0.3
  }
}
