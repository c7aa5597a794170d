// Whether a sprig has room in a leaf, with paper showing between it and all that's there. This is
// for the eye. It's the leaf that rules out crossings and smudges.
import ./head { grid_scale }
import ./leaves { Leaf, Twig }
import ./plane { Vec, distance_to_line }
import ./segments { Point, Segment }

const breathing_room = 0.7 * grid_scale  // The paper that shows between two veins' ink.

// The sine of the narrowest angle at which a fine twig leaves its parent.
const least_spread = 0.75

const cell_size = 128.0

// An edge or an older vein, and how far from its center line a new twig's ink has to stay.
data Neighbor { line: Segment, margin: F64 }

// Each neighbor is filed in every square cell that its margin may reach, so that a new twig is
// only compared with the few around it.
pub type Room { cells: Map<(Int, Int), List<Neighbor>> = Map() }

pub fn Room.of(leaf: Leaf) -> Room {
  var room = Room {}
  for edge in leaf.outline {
    room.file(Neighbor { line: edge, margin: 2.0 * breathing_room })
  }

  room.fill(leaf.twigs)
  room
}

pub fn Room.fill(edit self, twigs: [Twig]) {
  for twig in twigs {
    @file(Neighbor { line: twig.line, margin: F64(twig.width) / 2.0 + breathing_room })
  }
}

fn Room.file(edit self, neighbor: Neighbor) {
  Cells { left, right, low, high } = cells_near(neighbor.line, neighbor.margin)
  for x in left..=right {
    for y in low..=high { @cells.get_or_insert((x, y), []).push(neighbor) }
  }
}

// Whether there's room for these lines, which grow from `bud`, at this width.
pub fn Room.fits(self, lines: [Segment], width: Int, bud: Point) -> Bool {
  // Most sprigs don't fit, and twigs that are spread all along one find that out soonest.
  stride = lines.size.isqrt()
  for first in reverse 0..stride {
    for at in first..lines.size by stride {
      if not @fits_twig(lines[at], F64(width) / 2.0, bud.vec()) { return false }
    }
  }

  true
}

fn Room.fits_twig(self, twig: Segment, half_width: F64, bud: Vec) -> Bool {
  if twig.root == twig.tip { return false }
  Cells { left, right, low, high } = cells_near(twig, half_width)
  for x in left..=right {
    for y in low..=high {
      neighbors = @cells.get((x, y)) else continue
      if not neighbors.all(other => are_apart(twig, other.line, half_width + other.margin, bud)) {
        return false
      }
    }
  }

  true
}

data Cells { left: Int, right: Int, low: Int, high: Int }

// The cells that hold every point within `margin` of the line.
fn cells_near(line: Segment, margin: F64) -> Cells {
  (low, high) = (line.root.vec().min(line.tip.vec()), line.root.vec().max(line.tip.vec()))
  Cells {
    left: cell_at(low.x - margin),
    right: cell_at(high.x + margin),
    low: cell_at(low.y - margin),
    high: cell_at(high.y + margin),
  }
}

fn cell_at(coordinate: F64) -> Int {
  (coordinate / cell_size).floor().to_int() else panic("a coordinate is finite")
}

fn are_apart(twig: Segment, other: Segment, gap: F64, bud: Vec) -> Bool {
  F64(twig.box_gap(other)) >= gap
    or (keeps_gap(twig.tip.vec(), other, gap, bud) and keeps_gap(other.tip.vec(), twig, gap, bud))
}

// A sprig starts out touching its parent, so near the bud it only has to be heading away.
fn keeps_gap(point: Vec, line: Segment, gap: F64, bud: Vec) -> Bool {
  needed = min(gap, least_spread * (point - bud).length())
  distance_to_line(point, line.root.vec(), line.tip.vec()) >= needed
}
