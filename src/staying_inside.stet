// Proves that there's no way out of a closed outline but through an edge.
//
// Slide the ray along a twig, from its root to its tip. It starts or stops crossing an edge just
// when it sweeps over one of that edge's corners. Each corner belongs to two edges, so the number
// of crossings stays odd.
part of outlines

pub proof fn stays_inside(outline: [Segment], twig: Segment) {
  require is_closed(outline), encloses(outline, twig.root)
  require every edge in outline { not runs_into(twig, edge) }
  claim encloses(outline, twig.tip)

  prove every edge in outline { not lies_on(twig.tip, edge) } by { tip_is_off(twig, edge) }

  sweep_edges(outline, twig, outline.size)
  prove outline[..outline.size] == outline
}

// Whether the ray passes over this corner as it slides along the twig.
spec fn is_swept(corner: Point, twig: Segment) -> Bool {
  (twig.root.y < corner.y <= twig.tip.y and side_of(twig, corner) < 0)
    or (twig.tip.y < corner.y <= twig.root.y and side_of(twig, corner) > 0)
}

spec fn crossings(from: Point, edges: [Segment]) -> Int {
  edges.count(edge => ray_crosses(from, edge))
}

// Along a run of edges, the corners between them cancel, which leaves the two at its ends.
proof fn sweep_edges(outline: [Segment], twig: Segment, count: Int) {
  require is_closed(outline), 1 <= count <= outline.size
  require every edge in outline { not runs_into(twig, edge) and not lies_on(twig.root, edge) }
  decreases count
  claim (crossings(twig.root, outline[..count]) % 2 == crossings(twig.tip, outline[..count]) % 2)
    == (is_swept(outline[0].root, twig) == is_swept(outline[count - 1].tip, twig))

  edge = outline[count - 1]
  sweep_edge(twig, edge)
  prove outline[..count] == outline[..count - 1] + [edge]
  if count > 1 { sweep_edges(outline, twig, count - 1) }
}

proof fn sweep_edge(twig: Segment, edge: Segment) {
  require not runs_into(twig, edge), not lies_on(twig.root, edge)
  claim (ray_crosses(twig.root, edge) == ray_crosses(twig.tip, edge))
    == (is_swept(edge.root, twig) == is_swept(edge.tip, twig))

  a = side_of(twig, edge.root)
  b = side_of(twig, edge.tip)
  p = side_of(edge, twig.root)
  q = side_of(edge, twig.tip)
  one_is_aside(twig, edge)
  sweep_by_signs(a, b, p, q, edge.root.y, edge.tip.y, twig.root.y, twig.tip.y)
}

spec fn same_side(a: Int, b: Int) -> Bool { (a > 0 and b > 0) or (a < 0 and b < 0) }

// Of two segments that don't meet, one is wholly to one side of the other, unless they're in line.
proof fn one_is_aside(twig: Segment, edge: Segment) {
  require not runs_into(twig, edge), not lies_on(twig.root, edge)

  spec a = side_of(twig, edge.root)
  spec b = side_of(twig, edge.tip)
  spec p = side_of(edge, twig.root)
  spec q = side_of(edge, twig.tip)
  claim same_side(a, b) or same_side(p, q) or (p == 0 and q == 0)

  if not (same_side(a, b) or same_side(p, q) or (p == 0 and q == 0)) {
    // They would meet p / (p - q) of the way along the twig, which is its root if p is 0.
    if p > 0 { shares_no_point(twig, p, edge, -a, p - q) }
    if p < 0 { shares_no_point(twig, -p, edge, a, q - p) }
  }
}

// Whether a line from one height to another passes on the right of a point at height `y`.
spec fn passes(from: Int, to: Int, y: Int, side: Int) -> Bool {
  (from <= y < to and side > 0) or (to <= y < from and side < 0)
}

// `sweep_edge`, given only the side and the height of each end: the edge runs from a to b, and the
// twig from p to q. Turning the sheet upside down makes a swept corner one that the twig passes.
// The first `require` holds because both sides of it give the point where the two lines meet.
proof fn sweep_by_signs(a: Int, b: Int, p: Int, q: Int, a_y: Int, b_y: Int, p_y: Int, q_y: Int) {
  require a - b == q - p, a * b_y - b * a_y == q * p_y - p * q_y
  require same_side(a, b) or same_side(p, q) or (p == 0 and q == 0)
  claim (passes(a_y, b_y, p_y, p) == passes(a_y, b_y, q_y, q))
    == (passes(-p_y, -q_y, -a_y, a) == passes(-p_y, -q_y, -b_y, b))

  prove a * (b_y - p_y) - b * (a_y - p_y) + p * (q_y - p_y) == 0
  prove a * (b_y - q_y) - b * (a_y - q_y) - q * (p_y - q_y) == 0
  prove a * (b_y - a_y) - q * (p_y - a_y) + p * (q_y - a_y) == 0
  prove b * (b_y - a_y) - q * (p_y - b_y) + p * (q_y - b_y) == 0
}

proof fn tip_is_off(twig: Segment, edge: Segment) {
  require not runs_into(twig, edge)
  claim not lies_on(twig.tip, edge)

  if lies_on(twig.tip, edge) {
    if edge.root.x != edge.tip.x {
      n = (edge.tip.x - edge.root.x).abs()
      j = (twig.tip.x - edge.root.x).abs()
      shares_no_point(twig, n, edge, j, n)
    } else if edge.root.y != edge.tip.y {
      n = (edge.tip.y - edge.root.y).abs()
      j = (twig.tip.y - edge.root.y).abs()
      shares_no_point(twig, n, edge, j, n)
    }
  }
}
