fn through(corners: [(i16, i16)]) -> List<Segment> {
  points = corners.map(((x, y)) => Point { x, y })
  List.filled_by(points.size - 1, i => Segment { root: points[i], tip: points[i + 1] })
}

expect is_closed(through([(0, 0), (4, 0), (0, 4), (0, 0)]))
expect not is_closed(through([(0, 0), (4, 0), (0, 4), (0, 1)]))
expect not is_closed(through([(0, 0), (4, 0)]) + through([(4, 1), (0, 4), (0, 0)]))
expect not is_closed([])

test "a notched outline encloses just the points within it, whichever way it runs" {
  corners: List<(i16, i16)> = [(1, 1), (9, 1), (9, 6), (5, 3), (3, 5), (1, 5), (1, 1)]
  outline = through(if each(false, true) { corners.reversed() } else { corners })
  for y, row in [
    "...........",
    "...........",
    "..#######..",
    "..###.###..",
    "..##...##..",
    "........#..",
    "...........",
  ] {
    for x, mark in row.bytes { expect encloses(outline, Point { x, y }) == (mark == '#') }
  }
}
