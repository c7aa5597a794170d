// What it is for a point to be inside a leaf's outline, in exact arithmetic.
import ./segments { Point, Segment, runs_into, shares_no_point, side_of }

part staying_inside

// Whether each edge ends where the next begins, and the last where the first does.
pub fn is_closed(outline: [Segment]) -> Bool {
  outline.size > 0
    and outline[outline.size - 1].tip == outline[0].root
    and every i in 1..outline.size { outline[i - 1].tip == outline[i].root }
}

// Whether the point is strictly inside: it's on no edge, and a ray from it crosses an odd number.
pub fn encloses(outline: [Segment], point: Point) -> Bool {
  outline.all(edge => not lies_on(point, edge))
    and outline.count(edge => ray_crosses(point, edge)) % 2 == 1
}

fn lies_on(point: Point, edge: Segment) -> Bool {
  side_of(edge, point) == 0
    and min(edge.root.x, edge.tip.x) <= point.x <= max(edge.root.x, edge.tip.x)
    and min(edge.root.y, edge.tip.y) <= point.y <= max(edge.root.y, edge.tip.y)
}

// The ray runs along the x axis. A corner that's level with it counts as below it.
fn ray_crosses(from: Point, edge: Segment) -> Bool {
  (edge.root.y <= from.y < edge.tip.y and side_of(edge, from) > 0)
    or (edge.tip.y <= from.y < edge.root.y and side_of(edge, from) < 0)
}
