// Carves what stands above the snow: the night sky, the hills, the farmhouse and its tree.
import math { pi }
import random
import ./block { Block }
import ./ground_print { across, gouge_row, snow_y, to_ground }
import ./plane { Vec, between, circle, direction, rectangle, sample, smooth, symmetric, xy }
import ./sheet
import ./winter { Winter, sites }

const moon = xy(1935.0, 285.0)
const moon_radius = 112.0

// The snow is printed over the foot of all this.
pub fn carve_scenery(edit block: Block, winter: Winter, edit rng: random.Rng) {
  carve_sky(edit block, edit rng)
  carve_hills(edit block, edit rng)
  carve_fence(edit block, edit rng)
  carve_house(edit block, xy(275.0, sheet.ground - 30.0), winter.wind.toward)

  // It's the same tree every winter.
  var tree = random.new(12)
  carve_bough(edit block, xy(2075.0, sheet.ground - 20.0), -100.0, 0, edit tree)
}

fn carve_sky(edit block: Block, edit rng: random.Rng) {
  block.fill(:indigo, rectangle(sheet.left, sheet.top, sheet.right, sheet.ground))
  phase = between(edit rng, 0.0, 6.0)
  for row in 0..26 {
    level = sheet.top - 30.0 + 16.0 * F64(row)
    gust = across(x => level + 26.0 * (x / 170.0 + phase + level / 140.0).sin())
    gouge_row(edit block, :soot, gust, 22, 10.0 - 0.34 * F64(row), edit rng)
  }

  block.fill(:indigo, circle(moon, moon_radius + 42.0))
  for ring in 1..=3 {
    halo = sample(70, t => moon + direction(360.0 * t).scale(moon_radius + 12.0 * F64(ring)))
    gouge_row(edit block, :frost, halo, 7, 5.0 - F64(ring), edit rng)
  }

  block.fill_outlined(:straw, circle(moon, moon_radius), 3.0)
}

fn carve_hills(edit block: Block, edit rng: random.Rng) {
  ridge = across(x => {
    sheet.ground - 285.0 + 80.0 * (x / 205.0 + 0.9).sin().abs() + 22.0 * (x / 83.0).sin() + x / 45.0
  })

  block.fill_outlined(:frost, to_ground(ridge), 3.0)
  for row in 1..7 {
    gouge_row(
      edit block,
      :indigo,
      ridge.map(v => v + xy(0.0, 13.0 * F64(row))),
      9,
      6.0 - 0.75 * F64(row),
      edit rng,
    )
  }
}

fn carve_fence(edit block: Block, edit rng: random.Rng) {
  for rail in [92.0, 112.0] {
    block.line(:soot, across(x => sheet.ground - rail + 2.5 * (x / 31.0).sin()), 4.0)
  }

  for stake in 0..58 {
    foot = xy(470.0 + 30.0 * F64(stake), sheet.ground)
    head = foot + xy(between(edit rng, -7.0, 7.0), -between(edit rng, 125.0, 145.0))
    block.line(:soot, [foot, head], 9.0)
    block.nick(:straw, foot.mix(head, 0.3), foot.mix(head, 0.95), 3.5)
    block.gouge(:paper, sample(4, t => head + xy(18.0 * t - 9.0, -5.0 * (pi * t).sin())), 8.0)
  }
}

// `foot` is the middle of the front wall's base.
fn carve_house(edit block: Block, foot: Vec, wind_toward: F64) {
  chimney = foot + xy(92.0, -262.0)
  for wisp in 0..3 {
    smoke = sample(24, t => {
      chimney + xy(
        wind_toward * 240.0 * t * t + 12.0 * (t * 11.0 + F64(wisp)).sin() * t,
        -t * (110.0 + 26.0 * F64(wisp)),
      )
    })

    block.gouge(:frost, smoke, 7.0)
  }

  block.fill_outlined(
    :persimmon,
    rectangle(chimney.x - 13.0, chimney.y, chimney.x + 13.0, foot.y),
    4.0,
  )
  block.fill(:soot, rectangle(foot.x - 150.0, foot.y - 150.0, foot.x + 150.0, foot.y))
  for bay in 0..3 {
    left = foot.x - 136.0 + 95.0 * F64(bay)
    block.fill(:persimmon, rectangle(left, foot.y - 130.0, left + 82.0, foot.y))
    carve_window(edit block, xy(left + 14.0, foot.y - 112.0), if bay == 1 { 7 } else { 4 })
  }

  thatch = smooth([xy(0.0, -225.0), xy(120.0, -205.0), xy(186.0, -134.0)]) + [xy(0.0, -128.0)]
  block.fill_outlined(:straw, symmetric(foot, thatch), 4.0)
  for straw in -17..=17 {
    x = 10.0 * F64(straw)
    block.nick(:soot, foot + xy(x * 1.04, -131.0), foot + xy(x * 0.92, -168.0), 3.0)
  }

  cap = smooth([
    xy(0.0, -246.0),
    xy(115.0, -228.0),
    xy(178.0, -170.0),
    xy(160.0, -154.0),
    xy(110.0, -162.0),
    xy(60.0, -155.0),
    xy(0.0, -163.0),
  ])
  block.fill_outlined(:paper, symmetric(foot, cap), 4.0)
  for row in 0..3 {
    arc = sample(
      12,
      t => foot + xy(
        250.0 * t - 140.0 + 14.0 * F64(row),
        -176.0 - (12.0 + 15.0 * F64(row)) * (pi * t).sin(),
      ),
    )
    block.gouge(:frost, arc, 5.0)
  }
}

// A lamplit paper window, three panes wide.
fn carve_window(edit block: Block, corner: Vec, rows: Int) {
  block.fill(
    :soot,
    rectangle(corner.x - 3.0, corner.y - 3.0, corner.x + 54.0, corner.y + 15.0 * F64(rows)),
  )
  for pane in 0..3 * rows {
    at = corner + xy(18.0 * F64(pane % 3), 15.0 * F64(pane / 3))
    block.fill(:straw, rectangle(at.x, at.y, at.x + 15.0, at.y + 12.0))
  }
}

// A persimmon tree, with snow on its boughs and the last fruit left for the birds.
pub fn carve_bough(edit block: Block, root: Vec, angle: F64, depth: Int, edit rng: random.Rng) {
  length = 150.0 * F64(0.74).powi(depth) * between(edit rng, 0.85, 1.1)
  width = 30.0 * F64(0.62).powi(depth)
  tip = root + direction(angle).scale(length)
  knee = root.mix(tip, 0.5) + direction(angle + 90.0).scale(length * between(edit rng, -0.13, 0.13))
  block.line(:soot, [root, knee, tip], width + 1.0)
  if depth < 4 {
    block.gouge(
      :paper,
      smooth([root, knee, tip]).map(v => v - xy(width * 0.2, width * 0.4)),
      2.0 + width * 0.16,
    )
  }

  if depth < 5 {
    carve_bough(edit block, tip, angle - between(edit rng, 20.0, 42.0), depth + 1, edit rng)
    carve_bough(edit block, tip, angle + between(edit rng, 16.0, 38.0), depth + 1, edit rng)
  }

  if depth >= 4 and rng.chance(0.3) {
    block.fill_outlined(:persimmon, circle(tip + xy(0.0, 9.0), 9.5), 2.0)
    block.nick(:paper, tip + xy(-9.0, 1.0), tip + xy(9.0, 1.0), 6.0)
  }
}

// Flakes slant with the wind, which also tears a plume from the drift's crest.
pub fn carve_snowfall(edit block: Block, winter: Winter, edit rng: random.Rng) {
  toward = winter.wind.toward
  for _ in 0..420 {
    flake =
      xy(between(edit rng, sheet.left, sheet.right), between(edit rng, sheet.top, sheet.ground))
    size = between(edit rng, 3.0, 7.0)
    if flake.y < snow_y(winter, flake.x) - 16.0 {
      block.nick(:paper, flake + xy(toward * 1.5, 1.3).scale(size), flake, size)
    }
  }

  crest_x = sheet.x_of(sites[winter.wind.drift_site])
  for wisp in 0..5 {
    start_x = crest_x + toward * (16.0 * F64(wisp) - 20.0)
    start = xy(start_x, snow_y(winter, start_x) - 5.0)
    reach = between(edit rng, 170.0, 280.0)
    lift = 52.0 - 19.0 * F64(wisp)
    block.gouge(
      :paper,
      sample(16, t => start + xy(toward * reach * t, -lift * t - 12.0 * (t * 5.0).sin())),
      6.0,
    )
  }
}
