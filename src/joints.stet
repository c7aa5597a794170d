// Whether veins cross at a joint. All of them touch there, so it's their order around it that says.
import ./leaves { Twig }
import ./segments { Segment, side_of }

// Whether the twig and each of its sprig's other arms lie in one gap between the older veins that
// begin or end at its root. They do unless there's such a vein each way round from one to the
// other.
pub spec fn keeps_to_one_gap(twig: Twig, older: [Twig]) -> Bool {
  every arm in older {
    every one in older {
      every other in older {
        not (are_arms(twig, arm) and is_in_arc(one, twig, arm) and is_in_arc(other, arm, twig))
      }
    }
  }
}

// Whether the twig, with an arm that its sprig already has, would lie across the older veins.
pub fn straddles(twig: Twig, older: [Twig]) -> Bool {
  claim result == not keeps_to_one_gap(twig, older)

  older.any(arm => {
    are_arms(twig, arm)
      and older.any(vein => is_in_arc(vein, twig, arm))
      and older.any(vein => is_in_arc(vein, arm, twig))
  })
}

// Whether the two begin at one joint of one sprig. A sprig is all that one degree-day bought.
fn are_arms(one: Twig, other: Twig) -> Bool {
  one.line.root == other.line.root and one.degree_day == other.degree_day
}

// Whether the vein isn't of these two arms' sprig, and you'd step over it if you went
// counterclockwise around their root from one to the other.
fn is_in_arc(vein: Twig, from: Twig, to: Twig) -> Bool {
  joint = from.line.root
  Segment { root, tip } = vein.line
  if vein.degree_day == from.degree_day or (root != joint and tip != joint) { return false }
  spoke = Segment { root: joint, tip: if root == joint { tip } else { root } }

  // If they're in this order, the three angles make one circle, so at most one is half a circle or
  // more. If not, they make two circles, so at most one is less than half.
  a = side_of(from.line, spoke.tip) > 0
  b = side_of(spoke, to.line.tip) > 0
  c = side_of(to.line, from.line.tip) > 0
  (a and b) or (b and c) or (c and a)
}
