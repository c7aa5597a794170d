// Carves the tag beneath a crock in the yard, or beneath a cabbage on a plate.
import ./block { Block }
import ./cabbage_print { ink_of }
import ./grammar { Microbe }
import ./lettering { carve_text, text_width }
import ./plane { Vec, rectangle, xy }
import ./sprigs { tally }
import ./yard { Cabbage }

const half_width = 188.0

// A cabbage's warmth, and the sprigs that it bought. `top` is the middle of the tag's upper edge.
pub fn carve_tally(edit block: Block, top: Vec, cabbage: Cabbage) {
  label = rectangle(top.x - half_width, top.y, top.x + half_width, top.y + 66.0)
  block.fill_outlined(:paper, label, 4.0)
  carve_text(edit block, :soot, cabbage.warmth.with_noun("degree-day"), top + xy(0.0, 21.0), 18.0)

  counts = tally(cabbage.sprigs())
  size = 10.2
  var x = -text_width(counts.join("  "), size) / 2.0
  for at, microbe in Microbe.all {
    words = counts[at]
    center = top + xy(x + text_width(words, size) / 2.0, 49.0)
    carve_text(edit block, ink_of(microbe), words, center, size)
    x += text_width("{words}   ", size) - text_width(" ", size)
  }
}

// The yard's tally at twice its size, beneath a band that says where the cabbage is from.
pub fn carve_plate_tag(edit block: Block, top: Vec, cabbage: Cabbage) {
  band_height = 26.0
  block.add("<g class=\"tag\" transform=\"translate({top.x} {top.y}) scale(2)\">\n")
  block.fill_outlined(:indigo, rectangle(-half_width, 0.0, half_width, band_height), 4.0)

  // A long seed gets smaller letters, to stay on the band.
  origin = cabbage.origin()
  size = min(13.0, 2.0 * (half_width - 10.0) / text_width(origin, 1.0))
  carve_text(edit block, :paper, origin, xy(0.0, band_height / 2.0), size)
  carve_tally(edit block, xy(0.0, band_height), cabbage)
  block.add("</g>\n")
}
