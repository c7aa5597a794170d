// Carves the halved cabbage.
import markup
import math { pi }
import ./block { Block, Ink }
import ./comparison { has_twin, is_shared }
import ./grammar { Microbe }
import ./head { grid_scale, surface }
import ./ink { edge_width }
import ./leaves { Leaf, Twig, Warmth }
import ./plane { Vec, sample, xy }
import ./sprigs { Sprig, strokes }
import ./yard { Cabbage }

// Each microbe has an ink of its own, here and in the margin.
pub table ink_of(microbe: Microbe) -> Ink {
  :fork    => :pine
  :curl    => :persimmon
  :feather => :indigo
}

// The ink of a sprig that the other cabbage on a plate has too.
pub table tint_of(microbe: Microbe) -> Ink {
  :fork    => :pale_pine
  :curl    => :pale_persimmon
  :feather => :pale_indigo
}

// `foot` is where the bottom of the core goes. `against` has the sprigs of the cabbage that this
// one is compared with, if any.
pub fn carve_cabbage(
  edit block: Block,
  foot: Vec,
  cabbage: Cabbage,
  scale: F64 = 1.0,
  against: [Sprig] = [],
) {
  block.add(
    "<g class=\"cabbage\" data-warmth=\"{cabbage.warmth}\" transform=\"translate({foot.x} {foot.y}) scale({scale} {-scale})\">\n"
  )
  carve_wrapper(edit block)
  carve_core(edit block)

  // Veins may grow anywhere in a leaf, so the leaves come last.
  for leaf in cabbage.leaves { carve_leaf(edit block, leaf, cabbage.warmth, against) }
  block.add("</g>\n")
}

// The dark outer leaves, which the knife met edge on.
fn carve_wrapper(edit block: Block) {
  top = sample(90, t => surface(1.0 - 2.0 * t, 1.01 + 0.025 * (9.0 * pi * t).sin().abs()))
  block.fill_outlined(:pine, top + [surface(-1.0, 0.5), xy(0.0, 0.0), surface(1.0, 0.5)], 2.5)
  for side in [-1.0, 1.0] {
    outer = sample(60, t => {
      ruffle = 0.025 * t * (t * 24.0).sin().abs()
      surface(side * (1.07 + ruffle - 0.12 * t.powi(12)), 1.06 * t) - xy(0.0, 5.0 * (1.0 - t))
    })

    block.fill_outlined(:pine, outer + sample(20, t => surface(side * 0.94, 1.0 - t)), 2.5)
    for (from, to) in [(0.04, 0.3), (0.33, 0.62), (0.65, 0.9)] {
      block.gouge(:straw, sample(12, t => surface(side * 1.04, from + (to - from) * t)), 2.6)
    }
  }
}

fn carve_core(edit block: Block) {
  core = [xy(-21.0, -2.0)] + sample(16, t => surface(2.0 * t - 1.0, 0.0)) + [xy(21.0, -2.0)]
  block.fill_outlined(:paper, core, 3.0)
  for x in [-1.0, 0.0, 1.0] {
    block.gouge(
      :straw,
      sample(5, t => xy(x * (13.0 - 5.0 * t * t), 5.0 + t * (54.0 - 16.0 * x * x))),
      4.5,
    )
  }
}

// The leaf and its veins are written in the grid's own whole numbers, so that what's true of them
// on the grid is true in the file.
fn carve_leaf(edit block: Block, leaf: Leaf, warmth: Warmth, against: [Sprig]) {
  edge = leaf.outline.map(side => "{side.root.x} {side.root.y}").join(" ")
  block.add(
    "<g class=\"leaf\" fill=\"none\" pointer-events=\"painted\" transform=\"scale({1.0 / grid_scale})\">\n"
  )
  block.add(
    "<polygon fill=\"{Ink.paper.color}\" stroke=\"{Ink.soot.color}\" stroke-width=\"{edge_width}\" points=\"{edge}\"/>\n"
  )

  // Older veins are printed last, so that each sprig tucks under its parent.
  for stroke in strokes(leaf, warmth) {
    block.add(stroke_mark(stroke, vein_ink(Sprig.of(stroke), against)))
  }

  block.add("</g>\n")
}

// `vein` is none for a piece of rib.
fn vein_ink(vein: Sprig?, against: [Sprig]) -> Ink {
  // Rule 9. A sprig is pale exactly when it's shared, and ribs stay black.
  claim (result is :pale_pine | :pale_persimmon | :pale_indigo)
    == (vein is some(sprig) and has_twin(sprig, against))
  claim (result == :soot) == (vein is none)

  sprig = vein else return :soot
  if is_shared(sprig, against) { tint_of(sprig.microbe) } else { ink_of(sprig.microbe) }
}

// A browser shows the title when the pointer rests on the stroke.
fn stroke_mark(stroke: [Twig], ink: Ink) -> Html {
  Twig { width, cause, degree_day, .. } = stroke[0]
  title = cause.map(microbe => "{microbe.name}, degree-day {degree_day}") else "rib"
  data = stroke
    .map(twig => "M{twig.line.root.x} {twig.line.root.y} {twig.line.tip.x} {twig.line.tip.y}")
    .join("")
  "<path stroke=\"{ink.color}\" stroke-width=\"{width}\" d=\"{data}\"><title>{title}</title></path>\n"
}
