fn twig(x1: i16, y1: i16, x2: i16, y2: i16, ripeness: Warmth = 0) -> Twig {
  line = Segment { root: Point { x: x1, y: y1 }, tip: Point { x: x2, y: y2 } }
  Twig { line, width: 1, cause: none, ripeness }
}

// A square of side 100, with a rib up the lower half of its middle.
fn square_leaf() -> Leaf {
  sides = [twig(0, 0, 100, 0), twig(100, 0, 100, 100), twig(100, 100, 0, 100), twig(0, 100, 0, 0)]
  var leaf = Leaf.new(sides.map(side => side.line), Point { x: 50, y: 5 })
  expect leaf.add([twig(50, 5, 50, 50)])
  leaf
}

test "a sprig shows once there's enough warmth" {
  var leaf = square_leaf()
  expect leaf.add([twig(50, 50, 30, 70, 3), twig(50, 50, 70, 70, 3), twig(70, 70, 70, 99, 3)])
  expect leaf.veins(2) == [twig(50, 5, 50, 50)]
  expect leaf.veins(3).size == 4
}

test "one bad twig keeps out its whole sprig" {
  bad = each(
    twig(70, 30, 20, 30, 3),    // It crosses the rib.
    twig(70, 30, 100, 30, 3),   // It touches the edge.
    twig(70, 30, 170, 30, 3),   // It leaves the leaf.
    twig(200, 30, 210, 30, 3),  // It grows from nothing.
    twig(70, 30, 80, 30, 2),    // It would show before its parent.
  )
  var leaf = square_leaf()
  expect not leaf.add([twig(50, 50, 70, 30, 3), bad])
  expect leaf.twigs == square_leaf().twigs
}
