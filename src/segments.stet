// Exact geometry on a grid of whole numbers, so that rounding can't hide a crossing.
import ./plane { Vec, xy }

pub type Coordinate = Int where -1_000_000 <= it <= 1_000_000
pub data Point { x: Coordinate, y: Coordinate }
pub data Segment { root: Point, tip: Point }

pub fn Point.vec(self) -> Vec { xy(F64(@x), F64(@y)) }

pub fn Point.nearest(v: Vec) -> Point {
  Point { x: nearest_coordinate(v.x), y: nearest_coordinate(v.y) }
}

fn nearest_coordinate(value: F64) -> Coordinate {
  value.round().to_int(-1_000_000, 1_000_000) else panic("nothing is drawn off the grid")
}

pub fn Segment.length(self) -> F64 { (@tip.vec() - @root.vec()).length() }

// The gap between the boxes around two segments, which are at least that far apart.
pub fn Segment.box_gap(self, other: Segment) -> Int {
  max(
    gap_between(@root.x, @tip.x, other.root.x, other.tip.x),
    gap_between(@root.y, @tip.y, other.root.y, other.tip.y),
  )
}

fn gap_between(a1: Coordinate, a2: Coordinate, b1: Coordinate, b2: Coordinate) -> Int {
  max(min(a1, a2) - max(b1, b2), min(b1, b2) - max(a1, a2))
}

// This is positive on the left of the segment's line, negative on its right, and 0 on it.
pub fn side_of(line: Segment, point: Point) -> Int {
  (line.tip.x - line.root.x) * (point.y - line.root.y)
    - (line.tip.y - line.root.y) * (point.x - line.root.x)
}

type Offset = Int where -2_000_000 <= it <= 2_000_000

// Whether `new` meets `other` anywhere but at its own root, which is where a twig joins its parent.
// A segment of no length runs into everything on its line, since it has no direction to leave by.
pub fn runs_into(new: Segment, other: Segment) -> Bool {
  along_x = new.tip.x - new.root.x
  along_y = new.tip.y - new.root.y
  not (is_parted(new, other, along_x, along_y)
    or is_parted(new, other, -along_y, along_x)
    or is_parted(new, other, other.root.y - other.tip.y, other.tip.x - other.root.x))
}

// Whether the two lie on opposite sides of some line that's at right angles to (x, y).
fn is_parted(new: Segment, other: Segment, x: Offset, y: Offset) -> Bool {
  is_beyond(new, other, x, y) or is_beyond(new, other, -x, -y)
}

// Whether all of `new` but its root is further than all of `other` in the direction (x, y).
fn is_beyond(new: Segment, other: Segment, x: Offset, y: Offset) -> Bool {
  furthest = max(other.root.x * x + other.root.y * y, other.tip.x * x + other.tip.y * y)
  new.root.x * x + new.root.y * y >= furthest and new.tip.x * x + new.tip.y * y > furthest
}

// Whether the point i/n of the way along `a` is the point j/n of the way along `b`.
spec fn meet_at(a: Segment, i: Int, b: Segment, j: Int, n: Int) -> Bool {
  a.root.x * (n - i) + a.tip.x * i == b.root.x * (n - j) + b.tip.x * j
    and a.root.y * (n - i) + a.tip.y * i == b.root.y * (n - j) + b.tip.y * j
}

// What `runs_into` means, with no word of how it's worked out: past its root, a segment that's let
// through has no point in common with the other.
pub proof fn shares_no_point(new: Segment, i: Int, other: Segment, j: Int, n: Int) {
  require 0 < i <= n, 0 <= j <= n
  claim if meet_at(new, i, other, j, n) { runs_into(new, other) }

  if meet_at(new, i, other, j, n) {
    along_x = new.tip.x - new.root.x
    along_y = new.tip.y - new.root.y
    across_x = other.root.y - other.tip.y
    across_y = other.tip.x - other.root.x
    never_beyond(new, i, other, j, n, along_x, along_y)
    never_beyond(new, i, other, j, n, -along_x, -along_y)
    never_beyond(new, i, other, j, n, -along_y, along_x)
    never_beyond(new, i, other, j, n, along_y, -along_x)
    never_beyond(new, i, other, j, n, across_x, across_y)
    never_beyond(new, i, other, j, n, -across_x, -across_y)
  }
}

// A shared point is equally far in any direction, whichever segment it's measured on.
proof fn never_beyond(new: Segment, i: Int, other: Segment, j: Int, n: Int, x: Offset, y: Offset) {
  require 0 < i <= n, 0 <= j <= n, meet_at(new, i, other, j, n)
  claim not is_beyond(new, other, x, y)

  new_root = new.root.x * x + new.root.y * y
  new_tip = new.tip.x * x + new.tip.y * y
  other_root = other.root.x * x + other.root.y * y
  other_tip = other.tip.x * x + other.tip.y * y

  // That distance is a weighted average of each segment's ends.
  prove new_root * (n - i) + new_tip * i == other_root * (n - j) + other_tip * j
  averages_differ(new_root, new_tip, i, other_root, other_tip, j, n)
}

proof fn averages_differ(a: Int, b: Int, i: Int, c: Int, d: Int, j: Int, n: Int) {
  require 0 < i <= n, 0 <= j <= n
  claim if a >= max(c, d) and b > max(c, d) { a * (n - i) + b * i > c * (n - j) + d * j }
}
