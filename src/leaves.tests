import ./plane { direction }

fn twig(x1: i16, y1: i16, x2: i16, y2: i16, degree_day: Warmth = 0) -> Twig {
  line = Segment { root: Point { x: x1, y: y1 }, tip: Point { x: x2, y: y2 } }
  Twig { line, width: 1, cause: none, degree_day }
}

fn square() -> List<Segment> {
  sides = [twig(0, 0, 100, 0), twig(100, 0, 100, 100), twig(100, 100, 0, 100), twig(0, 100, 0, 0)]
  sides.map(side => side.line)
}

// A square of side 100, with a rib up the lower half of its middle.
fn square_leaf() -> Leaf {
  var leaf = Leaf.new(square(), Point { x: 50, y: 5 }) else panic("the base is inside")
  expect leaf.add([twig(50, 5, 50, 50)])
  leaf
}

test "a leaf needs a closed outline, with its base strictly inside" {
  expect Leaf.new(square(), Point { x: 50, y: 1 }) is not none
  expect Leaf.new(square(), Point { x: 50, y: each(0, -1, 100) }) is none
  expect Leaf.new(square(), Point { x: each(-1, 0, 100), y: 50 }) is none
  expect Leaf.new(square()[..3], Point { x: 50, y: 5 }) is none
}

test "a sprig shows once there's enough warmth" {
  var leaf = square_leaf()
  expect leaf.add([twig(50, 50, 30, 70, 3), twig(50, 50, 70, 70, 3), twig(70, 70, 70, 99, 3)])
  expect leaf.veins(2) == [twig(50, 5, 50, 50)]
  expect leaf.veins(3).size == 4
}

test "one bad twig keeps out its whole sprig" {
  bad = each(
    twig(70, 30, 20, 30, 3),    // It crosses the rib.
    twig(70, 30, 100, 30, 3),   // It touches the edge.
    twig(70, 30, 170, 30, 3),   // It leaves the leaf.
    twig(200, 30, 210, 30, 3),  // It grows from nothing.
    twig(70, 30, 80, 30, 2),    // It would show before its parent.
  )
  var leaf = square_leaf()
  expect not leaf.add([twig(50, 50, 70, 30, 3), bad])
  expect leaf.twigs == square_leaf().twigs
}

// One of 24 ways out of the rib's tip, counterclockwise from the rib itself, which is 0.
type Bearing = Int where 1 <= it < 24

fn arms(bearings: [Bearing], degree_day: Warmth) -> List<Twig> {
  tip = Point { x: 50, y: 50 }
  bearings.map(bearing => {
    end = Point.nearest(tip.vec() + direction(15.0 * F64(bearing) - 90.0).scale(40.0))
    Twig { line: Segment { root: tip, tip: end }, width: 1, cause: :fork, degree_day }
  })
}

test "a sprig grows from a joint just when all its arms lie in one gap there" (
  sprigs: [([Bearing; 3], u8); 6],
) {
  var leaf = square_leaf(), taken = List<Bearing>()
  for turn, (drawn, size) in sprigs {
    bearings = Set.of(drawn[..=size % 3]).keys().filter(bearing => not taken.has(bearing))
    gaps = Set.of(bearings.map(bearing => taken.count(older => older < bearing)))
    expect leaf.add(arms(bearings, turn + 1)) == (gaps.size <= 1)
    if gaps.size <= 1 { taken.append(bearings) }
  }
}

test "two sprigs may leave a joint on opposite sides of a rib, but one may not" {
  (left, right) = (Bearing(each(13..24)), Bearing(each(1..12)))
  var leaf = square_leaf()
  expect leaf.add(arms([12], 0))
  expect not leaf.add(arms([left, right], 1)) and not leaf.add(arms([right, left], 1))
  expect leaf.add(arms([left], 1)) and leaf.add(arms([right], 2))
}

test "a later sprig may grow between an older one's arms, but not astride one" {
  var leaf = square_leaf()
  expect leaf.add(arms([6, 18], 1))
  expect not leaf.add(arms([10, 14, 20], 2))
  expect leaf.add(arms([10, 14], 2))
}

fn inked(width: Int, twigs: [Twig]) -> List<Twig> { twigs.map(thin => Twig { ..thin, width }) }

test "a sprig is kept out if it's inked so widely that it would run into a vein" {
  // It goes up a little, over by 4, and back down beside the rib.
  hook = [twig(50, 50, 50, 60), twig(50, 60, 54, 60), twig(54, 60, 54, 20)]
  var leaf = square_leaf()
  expect not leaf.add(inked(8, hook))  // It touches the rib.
  expect not leaf.add(inked(5, [twig(50, 50, 50, 90), twig(50, 90, 54, 90), twig(54, 90, 54, 55)]))
  expect leaf.add(inked(4, hook))
}

test "inks may touch where twigs part at 20 degrees, but not at 10" {
  var leaf = square_leaf()
  expect not leaf.add(inked(4, [twig(50, 50, 50, 90), twig(50, 50, 53, 67)]))
  expect leaf.add(inked(4, [twig(50, 50, 50, 90), twig(50, 50, 54, 61)]))
}

test "ink may run into the edge's line, but not out the other side" {
  // The twig ends 10 from the edge, whose line reaches 22 further.
  var leaf = square_leaf()
  expect not leaf.add(inked(65, [twig(50, 50, 50, 90)]))
  expect leaf.add(inked(64, [twig(50, 50, 50, 90)]))
}
