// A leaf and its veins. Growth may propose any sprig, but only this module can add one.
import ./grammar { Microbe }
import ./ink { smudges, spills_over }
import ./joints { keeps_to_one_gap, straddles }
import ./outlines { encloses, is_closed, stays_inside }
import ./segments { Point, Segment, runs_into }

// Degree-days above freezing.
pub type Warmth = Int where it >= 0

pub data Twig {
  line: Segment,
  width: Int,
  cause: Microbe?,     // A rib has none.
  degree_day: Warmth,  // The one that bought it, or 0 for a rib. A colder cabbage lacks this twig.
}

// `twigs` has all that the leaf grows in the warmest crock, oldest first. The first grows from
// `base`.
pub type Leaf {
  pub readonly outline: List<Segment>,
  pub readonly base: Point,
  pub readonly twigs: List<Twig>,
}
  claim is_closed(@outline) and encloses(@outline, @base)
  // Veins never cross. A twig meets older ones only at its root, and its sprig doesn't lie across
  // them there.
  claim every i in 0..@twigs.size {
    every j in 0..i { not runs_into(@twigs[i].line, @twigs[j].line) }
  }
  claim every i in 0..@twigs.size { keeps_to_one_gap(@twigs[i], @twigs[..i]) }
  // Veins never leave the leaf: both ends of each are inside, and it never reaches the outline.
  claim every twig in @twigs {
    encloses(@outline, twig.line.root) and encloses(@outline, twig.line.tip)
  }
  claim every twig in @twigs {
    every edge in @outline { not runs_into(twig.line, edge) }
  }
  // Each hangs from the base by twigs that are there whenever it is.
  claim every i in 0..@twigs.size {
    @twigs[i].line.root == @base or any j in 0..i { bears(@twigs[j], @twigs[i]) }
  }
  // Both rules hold for the veins' ink too.
  claim every i in 0..@twigs.size { not smudges(@twigs[i], @twigs[..i]) }
  claim every twig in @twigs {
    every edge in @outline { not spills_over(twig, edge) }
  }

// Returns none unless the outline is closed, with the base strictly inside it.
pub fn Leaf.new(take outline: List<Segment>, base: Point) -> Leaf? {
  if not (is_closed(outline) and encloses(outline, base)) { return none }
  Leaf { outline, base, twigs: [] }
}

fn bears(parent: Twig, child: Twig) -> Bool {
  parent.line.tip == child.line.root and parent.degree_day <= child.degree_day
}

// Whether the twig may grow in this leaf, if these are its veins.
fn Leaf.accepts(self, twig: Twig, older: [Twig]) -> Bool {
  @outline.all(edge => not runs_into(twig.line, edge) and not spills_over(twig, edge))
    and older.all(other => not runs_into(twig.line, other.line))
    and (twig.line.root == @base or older.any(parent => bears(parent, twig)))
    and not straddles(twig, older)
    and not smudges(twig, older)
}

// Whether one of the new twigs may grow, once those before it have.
pub fn Leaf.accepts_at(self, new_twigs: [Twig], at: Size) -> Bool {
  require at < new_twigs.size

  @accepts(new_twigs[at], @twigs + new_twigs[..at])
}

pub spec fn Leaf.accepts_all(self, new_twigs: [Twig]) -> Bool {
  every at in 0..new_twigs.size { @accepts_at(new_twigs, at) }
}

// Adds all the twigs of a sprig or a rib, or returns false and adds none of them.
pub fn Leaf.add(edit self, new_twigs: [Twig]) -> Bool {
  claim result == (old self).accepts_all(new_twigs)
  claim @twigs == if result { old @twigs + new_twigs } else { old @twigs }
  claim @outline == old @outline and @base == old @base

  size_before = @twigs.size
  for twig in new_twigs {
    if not @accepts(twig, @twigs) {
      @twigs.truncate(size_before)
      return false
    }

    proof stays_inside(@outline, twig.line)
    @twigs.push(twig)
  }

  true
}

// The veins of this leaf in a crock that got `warmth`.
pub fn Leaf.veins(self, warmth: Warmth) -> List<Twig> {
  claim every twig in @twigs { result.has(twig) == (twig.degree_day <= warmth) }
  claim every twig in result { @twigs.has(twig) }

  @twigs.filter(twig => twig.degree_day <= warmth)
}
