// A cabbage's veins, gathered into the sprigs that its degree-days bought.
import ./grammar { Microbe }
import ./leaves { Leaf, Twig, Warmth }
import ./segments { Segment }

// All that one degree-day bought.
pub data Sprig { microbe: Microbe, degree_day: Warmth, lines: Set<Segment> }

// A leaf's veins in a crock of this warmth, newest first. A stroke is what one SVG path prints,
// which has one width. So a sprig is one stroke, but a rib tapers, and takes one for each twig.
pub fn strokes(leaf: Leaf, warmth: Warmth) -> List<List<Twig>> {
  veins = leaf.veins(warmth).reversed()
  veins.chunks_by(twig => (twig.degree_day, twig.width)).map(twigs => copy twigs)
}

// Returns none for a piece of rib.
pub fn Sprig.of(stroke: [Twig]) -> Sprig? {
  Twig { cause, degree_day, .. } = stroke[0]
  Sprig { microbe: try cause, degree_day, lines: Set.of(stroke.map(twig => twig.line)) }
}

pub fn sprigs_in(leaves: [Leaf], warmth: Warmth) -> List<Sprig> {
  leaves.flat_map(leaf => strokes(leaf, warmth)).filter_map(stroke => Sprig.of(stroke))
}

// Each microbe's count in turn, as in "50 forks". A tag and a report both go by this.
pub fn tally(sprigs: [Sprig]) -> List<Text> {
  Microbe.all.map(microbe => {
    sprigs.count(sprig => sprig.microbe == microbe).with_noun(microbe.name)
  })
}
