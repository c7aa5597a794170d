// Carves one crock, cut open, with its brine, its ice and its cabbage.
import random
import ./block { Block }
import ./cabbage_print { carve_cabbage }
import ./plane { Vec, between, circle, direction, sample, smooth, symmetric, xy }
import ./yard { Cabbage }

// These are measured from the middle of the lid.
pub const crock_height = 462.0
const brine_level = 60.0

const outside = smooth([
  xy(122.0, 22.0),
  xy(127.0, 34.0),
  xy(120.0, 48.0),
  xy(166.0, 92.0),
  xy(190.0, 160.0),
  xy(196.0, 240.0),
  xy(187.0, 330.0),
  xy(156.0, 410.0),
  xy(112.0, crock_height),
])

const inside = smooth([
  xy(104.0, 22.0),
  xy(104.0, 52.0),
  xy(152.0, 100.0),
  xy(175.0, 163.0),
  xy(181.0, 240.0),
  xy(172.0, 327.0),
  xy(143.0, 402.0),
  xy(104.0, 445.0),
])

const lid =
  smooth([xy(0.0, -7.0), xy(80.0, -3.0), xy(132.0, 9.0), xy(141.0, 27.0)]) + [xy(0.0, 22.0)]

// `frost_y` is how far down the sheet the frost reaches here.
pub data Crock { lid: Vec, frost_y: F64, cabbage: Cabbage }

pub fn carve_crock(edit block: Block, crock: Crock, edit rng: random.Rng) {
  // The carver leaves a rim of bare paper, to lift the crock off the dark earth.
  for part in [outside, lid] {
    block.fill_outlined(:paper, symmetric(crock.lid, part), 11.0, :paper)
  }

  block.fill_outlined(:persimmon, symmetric(crock.lid, outside), 4.0)
  block.fill(:soot, symmetric(crock.lid, inside))
  block.fill_outlined(:straw, symmetric(crock.lid, inside.filter(v => v.y >= brine_level)), 3.0)
  block.fill_outlined(:persimmon, symmetric(crock.lid, lid), 4.0)
  block.gouge(
    :straw,
    sample(10, t => crock.lid + xy(-110.0 + 130.0 * t, 3.0 + 8.0 * (1.0 - t).powi(2))),
    4.5,
  )
  hatch_wall(edit block, crock.lid)
  carve_bubbles(edit block, crock, edit rng)

  ice = ice_shape(crock)
  if ice is some(shape) { block.fill(:frost, shape) }
  carve_cabbage(edit block, crock.lid + xy(0.0, 436.0), crock.cabbage)
  if ice is some(shape) { glaze_with_ice(edit block, crock, shape) }
}

// Slanted nicks mark the clay as cut through.
fn hatch_wall(edit block: Block, origin: Vec) {
  for i in 20..outside.size - 1 {
    inward = (outside[i + 1] - outside[i - 1]).normalize_or_zero().perpendicular()
    (from, to) =
      (outside[i] + inward.scale(2.0), outside[i] + inward.rotate(direction(35.0)).scale(15.0))
    block.nick(:soot, origin + from, origin + to, 2.4)
    block.nick(:soot, origin + xy(-from.x, from.y), origin + xy(-to.x, to.y), 2.4)
  }
}

// A point in the brine near the wall, where the cabbage is least likely to hide it.
fn near_wall(crock: Crock, edit rng: random.Rng) -> Vec {
  wall = inside[rng.between(11, inside.size - 4)]
  side = if rng.chance(0.5) { 1.0 } else { -1.0 }
  crock.lid
    + xy(side * (wall.x - between(edit rng, 10.0, 40.0)), wall.y + between(edit rng, 2.0, 9.0))
}

// The sourer the brine, the more it fizzes.
fn carve_bubbles(edit block: Block, crock: Crock, edit rng: random.Rng) {
  for _ in 0..crock.cabbage.warmth / 5 {
    block.fill_outlined(
      :paper,
      circle(near_wall(crock, edit rng), between(edit rng, 2.0, 4.6)),
      1.2,
    )
  }
}

// The brine above the frost line, with icicles along its lower edge.
fn ice_shape(crock: Crock) -> List<Vec>? {
  wall = inside.filter(v => brine_level <= v.y <= crock.frost_y - crock.lid.y)
  if wall.size < 2 { return none }
  corner = wall[wall.size - 1]
  icicles = List.filled_by(14, i => {
    drop = if i % 2 == 0 { 10.0 + F64(i * 7 % 5) * 5.0 } else { 0.0 }
    xy(corner.x * (1.0 - F64(i + 1) / 14.0), corner.y + drop)
  })

  symmetric(crock.lid, wall + icicles)
}

fn glaze_with_ice(edit block: Block, crock: Crock, shape: [Vec]) {
  block.overprint(:frost, shape)
  block.line(:indigo, shape + [shape[0]], 2.0)
  for star in [
    xy(-84.0, 76.0),
    xy(88.0, 78.0),
    xy(-124.0, 104.0),
    xy(128.0, 110.0),
    xy(-150.0, 142.0),
  ] {
    center = crock.lid + star
    if center.y + 12.0 > crock.frost_y { continue }
    for arm in 0..6 {
      block.nick(:indigo, center, center + direction(60.0 * F64(arm) + star.x).scale(12.0), 2.6)
    }
  }
}
