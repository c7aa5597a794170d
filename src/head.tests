import ./segments { runs_into }

// Counts the edges that a ray to the right passes through.
fn is_inside(point: Point, edges: [Segment]) -> Bool {
  v = point.vec()
  crossed = edges.count(edge => {
    (a, b) = (edge.root.vec(), edge.tip.vec())
    (a.y > v.y) != (b.y > v.y) and v.x < a.x + (b.x - a.x) * (v.y - a.y) / (b.y - a.y)
  })

  crossed % 2 == 1
}

test "each leaf's outline is closed, with its own base inside and no other's" {
  leaves = Head.new().leaves
  expect leaves.size == 5
  for i, leaf in leaves {
    for at, edge in leaf.outline {
      expect edge.tip == leaf.outline[(at + 1) % leaf.outline.size].root
    }

    for j, other in leaves { expect is_inside(other.base, leaf.outline) == (i == j) }
  }
}

test "no two leaves overlap, so the veins of one can't cross another's" {
  leaves = Head.new().leaves
  for i, leaf in leaves {
    for other in leaves[..i] {
      expect leaf.outline.all(edge => other.outline.all(theirs => not runs_into(edge, theirs)))
    }
  }
}
