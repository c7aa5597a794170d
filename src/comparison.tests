import ./grammar { Microbe }
import ./leaves { Twig }
import ./segments { Point, Segment }

// A sprig with a twig from the origin to each of these places.
fn fan(microbe: Microbe, degree_day: Warmth, tips: [Int], width: Int = 30) -> Sprig {
  twigs = tips.map(x => {
    line = Segment { root: Point { x: 0, y: 0 }, tip: Point { x, y: 100 } }
    Twig { line, width, cause: microbe, degree_day }
  })

  Sprig.of(twigs) else panic("it has a microbe")
}

test "the twigs' order, the ink's width and the degree-day don't matter" {
  expect is_shared(fan(:fork, 1, [1, 2, 3]), [fan(:fork, 1, [4]), fan(:fork, 9, [3, 1, 2], 15)])
}

test "the microbe matters, and so does every twig" {
  sprig = fan(:fork, 1, [1, 2])
  expect not is_shared(sprig, [])
  expect not is_shared(sprig, [fan(:curl, 1, [1, 2])])
  expect not is_shared(sprig, [fan(:fork, 1, [1, 3])])
  expect not is_shared(sprig, [fan(:fork, 1, [1, 2, 3])])
  expect not is_shared(sprig, [fan(:fork, 1, [1]), fan(:fork, 2, [2])])
}

test "two cabbages part at the earliest unshared sprig, whichever side has it" {
  left = [fan(:fork, 7, [2]), fan(:fork, 1, [1])]
  right = [fan(:fork, 9, [3]), fan(:fork, 2, [1]), fan(:fork, 4, [4])]
  expect Comparison(left, right).parting_degree_day() == 4
  expect Comparison(right, left).parting_degree_day() == 4
  expect Comparison(left, left.reversed()).parting_degree_day() is none
}
