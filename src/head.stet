// The shape of the halved cabbage, before any microbe has touched it. It's measured in the print's
// units, with y up from the foot of the core. `grid_scale` takes those to the veins' finer grid.
import math { pi }
import ./leaves { Leaf, Twig }
import ./plane { Vec, bezier, direction, sample, xy }
import ./segments { Point, Segment }

pub const grid_scale = 40.0

// Where the leaves meet, from the left of the head (-1) to its right (1).
const seams = [-1.0, -0.62, -0.21, 0.21, 0.62, 1.0]
const seam_gap = 0.014
const rib_joints = 16

// A place where a rewrite can happen. `heading` is a unit vector.
pub data Bud { leaf: Size, at: Point, heading: Vec, is_mirrored: Bool }

pub data Head { leaves: List<Leaf>, buds: List<Bud> }

// The head is a fan of curves that leave the core, swell and close in again. `across` picks one,
// from -1 to 1, and `up` runs along it from 0 to 1.
pub fn surface(across: F64, up: F64) -> Vec {
  side = across * across
  start = xy(25.0 * across, 66.0 - 54.0 * side)
  swell = xy(150.0 * across, 140.0 - 124.0 * side)
  shoulder = xy(170.0 * across, 255.0 - 90.0 * side)
  crown = xy(136.0 * across, 345.0 - 66.0 * side)
  bezier(start, swell, shoulder, crown, up)
}

// A point of one leaf, where `across` runs from -1 to 1 between its own edges.
fn on_leaf(leaf: Size, across: F64, up: F64) -> Vec {
  left = seams[leaf] + seam_gap
  right = seams[leaf + 1] - seam_gap
  at = left + (right - left) * (across + 1.0) / 2.0

  // Neighbors crinkle together, so their seam stays open.
  crinkle = 0.02 * up * (up * 42.0).sin() * (at * 2.5).sin() * across * across
  surface(at + crinkle, up)
}

fn on_grid(v: Vec) -> Point { Point.nearest(v.scale(grid_scale)) }

fn outline(leaf: Size) -> List<Segment> {
  shoulder = 0.89
  left = sample(36, t => on_leaf(leaf, -1.0, shoulder * t))
  top = sample(42, t => {
    dome = (pi * t).sin() * (0.8 + 0.2 * (7.0 * pi * t).sin().abs())
    on_leaf(leaf, -(pi * t).cos(), shoulder + (1.0 - shoulder) * dome)
  })

  right = sample(36, t => on_leaf(leaf, 1.0, shoulder * (1.0 - t)))
  foot = sample(4, t => on_leaf(leaf, 1.0 - 2.0 * t, 0.0))

  var corners = List<Point>()
  for side in [left, top, right, foot] { corners.append(side[1..].map(v => on_grid(v))) }
  List.filled_by(corners.size, i => Segment {
    root: corners[i],
    tip: corners[(i + 1) % corners.size],
  })
}

fn rib_joint(leaf: Size, joint: Int) -> Point {
  on_grid(on_leaf(leaf, 0.0, 0.012 + 0.82 * F64(joint) / F64(rib_joints)))
}

fn ribbed_leaf(index: Size) -> Leaf {
  claim every twig in result.twigs { twig.degree_day == 0 and twig.cause is none }

  rib = List.filled_by(rib_joints, joint => {
    line = Segment { root: rib_joint(index, joint), tip: rib_joint(index, joint + 1) }
    Twig { line, width: 240 - 10 * joint, cause: none, degree_day: 0 }
  })

  var leaf = Leaf.new(outline(index), rib_joint(index, 0)) else panic("a rib starts in its leaf")
  if not leaf.add(rib) { panic("a rib fits its leaf") }
  leaf
}

// The head with its bare ribs. Each has a bud at its tip, and a pair at every joint below that.
pub fn Head.new() -> Head {
  claim every leaf in result.leaves {
    every twig in leaf.twigs { twig.degree_day == 0 and twig.cause is none }
  }

  leaves = List.filled_by(seams.size - 1, index => ribbed_leaf(index))
  var buds = List<Bud>()
  for joint in reverse 0..rib_joints {
    for index, leaf in leaves {
      line = leaf.twigs[joint].line
      along = (line.tip.vec() - line.root.vec()).normalize() else panic("a rib's twig has length")
      angles: List<F64> = if joint == rib_joints - 1 { [0.0, 60.0, -60.0] } else { [38.0, -38.0] }
      for angle in angles {
        heading = along.rotate(direction(angle))
        buds.push(Bud { leaf: index, at: line.tip, heading, is_mirrored: angle > 0.0 })
      }
    }
  }

  Head { leaves, buds }
}
