// Where the veins' ink goes. A twig is printed as a line with round ends, so two twigs can run
// together on paper although their center lines stay apart.
import ./leaves { Twig }
import ./plane { Vec, nearest_on_line }
import ./segments { Point, Segment }

// The width of the line that's printed around a leaf.
pub const edge_width = 44

// Inks have to touch where veins join, and may do so for this many widths along the veins. That's
// just enough for two twigs to part at 20 degrees, the narrowest fork that a rule can make.
const joint_widths = 6.0

// Whether the twig's ink shows beyond the line that's printed along this edge.
pub fn spills_over(twig: Twig, edge: Segment) -> Bool {
  overhang = (F64(twig.width) - F64(edge_width)) / 2.0
  F64(twig.line.box_gap(edge)) < overhang
    and approaches(twig.line, edge).any(((ours, theirs)) => (ours - theirs).length() < overhang)
}

// Whether the twig's ink touches that of an older vein, other than where the two are joined. That's
// judged at each twig's ends, which is where two twigs come closest.
pub fn smudges(twig: Twig, older: [Twig]) -> Bool {
  trail = trail_to_base(twig.line.root, older)
  for index, other in older {
    touching = (F64(twig.width) + F64(other.width)) / 2.0
    if F64(twig.line.box_gap(other.line)) >= touching { continue }

    // The way to our twig leaves the other by its tip if ours descends from it.
    joint = if trail.has(other.line.tip) { other.line.tip } else { other.line.root }
    between = way_to_trail(joint, older[..index], trail)
    for (ours, theirs) in approaches(twig.line, other.line) {
      way = (ours - twig.line.root.vec()).length() + between + (theirs - joint.vec()).length()
      if (ours - theirs).length() < touching and way > joint_widths * touching { return true }
    }
  }

  false
}

// Pairs of points, one on each segment. If the two don't cross, one pair is the closest of all.
fn approaches(a: Segment, b: Segment) -> [(Vec, Vec); 4] {
  (a1, a2, b1, b2) = (a.root.vec(), a.tip.vec(), b.root.vec(), b.tip.vec())
  [
    (a1, nearest_on_line(a1, b1, b2)),
    (a2, nearest_on_line(a2, b1, b2)),
    (nearest_on_line(b1, a1, a2), b1),
    (nearest_on_line(b2, a1, a2), b2),
  ]
}

// The joints from `start` down to the leaf's base, each with how far along the veins it is.
fn trail_to_base(start: Point, twigs: [Twig]) -> Map<Point, F64> {
  var trail = Map.of_pairs([(start, 0.0)]), at = start, way = 0.0
  for twig in reverse twigs {
    if twig.line.tip != at { continue }
    way += twig.line.length()
    at = twig.line.root
    trail[at] = way
  }

  trail
}

// How far it is along the veins from `start` to where the trail starts.
fn way_to_trail(start: Point, twigs: [Twig], trail: Map<Point, F64>) -> F64 {
  if trail.get(start) is some(rest) { return rest }
  var at = start, way = 0.0
  for twig in reverse twigs {
    if twig.line.tip != at { continue }
    way += twig.line.length()
    at = twig.line.root
    if trail.get(at) is some(rest) { return way + rest }
  }

  F64.infinity()  // They aren't joined at all.
}
