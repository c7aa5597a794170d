// Carves the key beneath a comparison, which explains its inks and says where the cabbages part.
import ./block { Block, Ink }
import ./cabbage_print { ink_of, tint_of }
import ./grammar { Microbe }
import ./lettering { carve_text }
import ./plane { Vec, rectangle, xy }
import ./sheet { margin_top, panel_gap, panel_left, panel_width }

const top = margin_top
const bottom = top + 110.0
const middle = (top + bottom) / 2.0

// How far the key pushes the rules down the sheet.
pub const key_height = bottom - top + panel_gap

pub fn carve_key(edit block: Block, verdict: Str) {
  block.add("<g class=\"key\">\n")
  carve_entry(edit block, 0, Microbe.all.map(tint_of), "pale sprigs", "are shared by both cabbages")
  carve_entry(
    edit block,
    1,
    Microbe.all.map(ink_of),
    "sprigs in full ink",
    "are in only one cabbage",
  )

  left = panel_left(2)
  block.fill_outlined(:soot, rectangle(left, top, left + panel_width, bottom), 4.0)
  carve_text(edit block, :paper, verdict, xy(left + panel_width / 2.0, middle), 21.0)
  block.add("</g>\n")
}

fn carve_entry(edit block: Block, column: Int, inks: [Ink], heading: Str, meaning: Str) {
  left = panel_left(column)
  block.fill_outlined(:paper, rectangle(left, top, left + panel_width, bottom), 4.0)
  for index, ink in inks {
    carve_sample(edit block, ink, xy(left + 48.0 + 56.0 * F64(index), middle))
  }

  carve_text(edit block, :soot, heading, xy(left + 434.0, middle - 18.0), 24.0)
  carve_text(edit block, :soot, meaning, xy(left + 434.0, middle + 22.0), 15.0)
}

// A twig with a side branch each way, about as heavy as the veins above.
fn carve_sample(edit block: Block, ink: Ink, center: Vec) {
  block.line(ink, [center + xy(0.0, 32.0), center - xy(0.0, 32.0)], 6.0)
  block.line(ink, [center + xy(-19.0, -16.0), center + xy(0.0, 8.0), center + xy(19.0, -16.0)], 6.0)
}
