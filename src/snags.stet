// Finds out quickly that a leaf would refuse a sprig. A twig that keeps a sprig from one bud often
// keeps it from the next, and hundreds of good twigs may come before it.
import ./leaves { Leaf, Twig }

// The places in a sprig at which twigs have been refused, beginning with the most recent.
pub type Snags { places: List<Size> = [] }

pub fn Snags.new() -> Snags { Snags {} }

// Whether the leaf refuses a twig at one of those places. If not, it may still refuse another.
pub fn Snags.keep_out(edit self, leaf: Leaf, twigs: [Twig]) -> Bool {
  // This only saves time: it keeps out no sprig that the leaf would add.
  claim if result { not leaf.accepts_all(twigs) }

  rank =
    @places.find_where(at => at < twigs.size and not leaf.accepts_at(twigs, at)) else return false
  @places[..=rank].rotate_right(1)
  true
}

// Remembers where the leaf refused these twigs.
pub fn Snags.note(edit self, leaf: Leaf, twigs: [Twig]) {
  for at in 0..twigs.size {
    if not leaf.accepts_at(twigs, at) {
      @places.insert(0, at)
      return
    }
  }
}
