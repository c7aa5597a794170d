// How the sprigs of two cabbages differ. A plate and a report both go by `is_shared`.
import ./leaves { Warmth }
import ./sprigs { Sprig }

// Whether the other cabbage has a sprig of the same microbe, with the same twigs in the same
// places.
pub spec fn has_twin(sprig: Sprig, others: [Sprig]) -> Bool {
  any other in others {
    other.microbe == sprig.microbe
      and (every line in sprig.lines { other.lines.has(line) })
      and (every line in other.lines { sprig.lines.has(line) })
  }
}

pub fn is_shared(sprig: Sprig, others: [Sprig]) -> Bool {
  claim result == has_twin(sprig, others)

  others.any(other => other.microbe == sprig.microbe and other.lines == sprig.lines)
}

// `shared` has the left's copy of each shared sprig.
pub data Comparison { shared: List<Sprig>, only_left: List<Sprig>, only_right: List<Sprig> }

pub fn Comparison.new(left: [Sprig], right: [Sprig]) -> Comparison {
  claim identical(result.shared, left.filter(sprig => has_twin(sprig, right)))
  claim identical(result.only_left, left.filter(sprig => not has_twin(sprig, right)))
  claim identical(result.only_right, right.filter(sprig => not has_twin(sprig, left)))

  Comparison {
    shared: left.filter(sprig => is_shared(sprig, right)),
    only_left: left.filter(sprig => not is_shared(sprig, right)),
    only_right: right.filter(sprig => not is_shared(sprig, left)),
  }
}

// The earliest degree-day that bought an unshared sprig on either side.
pub fn Comparison.parting_degree_day(self) -> Warmth? {
  claim (result is none) == (@only_left.is_empty() and @only_right.is_empty())
  claim if result is some(degree_day) {
    (any sprig in @only_left + @only_right { sprig.degree_day == degree_day })
      and every sprig in @only_left + @only_right { degree_day <= sprig.degree_day }
  }

  (@only_left + @only_right).map(sprig => sprig.degree_day).min()
}

// Rule 10.
pub proof fn swapping_only_swaps(left: [Sprig], right: [Sprig]) {
  claim Comparison(left, right).only_left == Comparison(right, left).only_right
  claim Comparison(left, right).parting_degree_day() == Comparison(right, left).parting_degree_day()
}

// A cabbage is never said to differ from itself.
pub proof fn never_parts_from_itself(sprigs: [Sprig]) {
  claim Comparison(sprigs, sprigs).parting_degree_day() is none
}
