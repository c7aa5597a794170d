// Carves the cut face of the yard: the snow, the frozen ground and the warm earth below it.
import random
import ./block { Block, Ink }
import ./plane { Vec, between, direction, rectangle, sample, xy }
import ./sheet
import ./winter { Winter }

pub fn snow_y(winter: Winter, x: F64) -> F64 { sheet.y_of(-winter.snow_depth(sheet.yard_x(x))) }
pub fn frost_y(winter: Winter, x: F64) -> F64 { sheet.y_of(winter.frost_depth(sheet.yard_x(x))) }

// A curve from one side of the picture to the other.
pub fn across(y_at: fn(F64) -> F64) -> List<Vec> {
  sample(280, t => {
    x = sheet.left - 10.0 + (sheet.right - sheet.left + 20.0) * t
    xy(x, y_at(x))
  })
}

// The shape between a curve and the ground's surface.
pub fn to_ground(curve: [Vec]) -> List<Vec> {
  curve + [xy(sheet.right + 10.0, sheet.ground), xy(sheet.left - 10.0, sheet.ground)]
}

// Cuts a curve into a broken row of gouge marks, each about `length` of its points long.
pub fn gouge_row(
  edit block: Block,
  ink: Ink,
  curve: [Vec],
  length: Int,
  width: F64,
  edit rng: random.Rng,
) {
  var at = rng.below(length)
  while at + 4 <= curve.size {
    end = min(at + 4 + rng.below(length), curve.size)
    slip = xy(0.0, between(edit rng, -2.5, 2.5))
    block.gouge(ink, curve[at..end].map(v => v + slip), width * between(edit rng, 0.6, 1.3))
    at = end + rng.below(3)
  }
}

pub fn carve_earth(edit block: Block, winter: Winter, edit rng: random.Rng) {
  block.fill(:soot, rectangle(sheet.left, sheet.ground, sheet.right, sheet.bottom))

  // The rows echo the frost line, less so with depth, and are cut wider as the earth gets warmer.
  frost_line = across(x => frost_y(winter, x))
  for row in 1..62 {
    curve = frost_line
      .map(v => xy(v.x, v.y + (sheet.y_of(40.0) - v.y) * F64(row) / 60.0 + 13.0 * F64(row)))
      .filter(v => sheet.ground - 20.0 < v.y < sheet.bottom + 20.0)
    ink = if row > 24 and row % 5 == 0 { Ink.straw } else { Ink.persimmon }
    for run in unbroken(curve) {
      gouge_row(edit block, ink, run, 13, 1.8 + 0.075 * F64(row), edit rng)
    }
  }

  frozen = frost_line.map(v => xy(v.x, max(v.y, sheet.ground)))
  block.fill_outlined(:indigo, to_ground(frozen), 2.5, :frost)
  for _ in 0..1500 {
    center =
      xy(between(edit rng, sheet.left, sheet.right), sheet.ground + between(edit rng, 0.0, 300.0))
    if center.y > frost_y(winter, center.x) - 10.0 { continue }
    needle = direction(30.0 + 60.0 * F64(rng.below(3))).scale(between(edit rng, 5.0, 13.0))
    block.nick(:frost, center - needle, center + needle, 2.6)
  }
}

// Splits a curve where points were left out of it.
fn unbroken(curve: [Vec]) -> List<List<Vec>> {
  var runs = List<List<Vec>>()
  for i, point in curve {
    if i == 0 or point.x - curve[i - 1].x > 10.0 { runs.push([]) }
    runs[runs.size - 1].push(point)
  }

  runs
}

// The snow is bare paper, and its gouges follow the layers that the storms left.
pub fn carve_snow(edit block: Block, winter: Winter, edit rng: random.Rng) {
  surface = across(x => snow_y(winter, x))
  block.fill_outlined(:paper, to_ground(surface), 4.0)
  for layer in 1..16 {
    curve = surface.map(v => v + xy(0.0, 19.0 * F64(layer))).filter(v => v.y < sheet.ground - 7.0)
    for run in unbroken(curve) {
      gouge_row(edit block, :frost, run, 14, 4.0 + 0.3 * F64(layer), edit rng)
    }
  }
}
