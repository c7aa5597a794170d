// Puts the whole print together.
import random
import ./block { Block }
import ./crock_print { Crock, carve_crock }
import ./grammar { Rules }
import ./ground_print { carve_earth, carve_snow, frost_y }
import ./growth
import ./plane { rectangle, xy }
import ./sheet
import ./winter { Winter, sites }

pub fn make(seed: Int, rules: Rules) -> Text {
  winter = Winter.new(seed)
  leaves = growth.ripen(rules)

  // The carver's hand has its own stream, so that a new gouge mark can't change the weather.
  var hand = random.stream(seed, 1)
  var block = Block.new()
  block.fill(:indigo, rectangle(sheet.left, sheet.top, sheet.right, sheet.bottom))
  carve_earth(edit block, winter, edit hand)
  carve_snow(edit block, winter, edit hand)
  for site in sites {
    lid = xy(sheet.x_of(site.x), sheet.y_of(F64(site.depth)))
    crock = Crock { lid, warmth: winter.warmth_at(site), frost_y: frost_y(winter, lid.x) }
    carve_crock(edit block, crock, leaves, edit hand)
  }

  carve_frame(edit block)
  block.svg(sheet.width, sheet.height, "One Winter, Five Crocks")
}

// Clears the margins of any cut that ran over, and prints the border.
fn carve_frame(edit block: Block) {
  block.fill(:paper, rectangle(0.0, 0.0, sheet.width, sheet.top))
  block.fill(:paper, rectangle(0.0, sheet.bottom, sheet.width, sheet.height))
  block.fill(:paper, rectangle(0.0, 0.0, sheet.left, sheet.height))
  block.fill(:paper, rectangle(sheet.right, 0.0, sheet.width, sheet.height))
  border = rectangle(sheet.left, sheet.top, sheet.right, sheet.bottom)
  block.line(:soot, border + [border[0]], 10.0)
}
