fn segment(x1: Coordinate, y1: Coordinate, x2: Coordinate, y2: Coordinate) -> Segment {
  Segment { root: Point { x: x1, y: y1 }, tip: Point { x: x2, y: y2 } }
}

const stem = segment(0, 0, 0, 10)

test "a twig may carry on from a tip, branch from it, or pass by" {
  twig = each(
    segment(0, 10, 0, 20),
    segment(0, 10, 5, 15),
    segment(0, 10, 1, 0),
    segment(1, 0, 1, 10),
    segment(-5, 11, 5, 11),
    segment(0, 20, 0, 11),
  )
  expect not runs_into(twig, stem)
}

test "a twig may not cross, touch, retrace or double back" {
  twig = each(
    segment(-5, 5, 5, 5),
    segment(-5, 5, 0, 5),
    segment(-5, 10, 5, 10),
    segment(0, 20, 0, 10),
    segment(0, 10, 0, 5),
    stem,
  )
  expect runs_into(twig, stem)
}
