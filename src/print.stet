// Puts the whole print together.
import random
import ./block { Block }
import ./crock_print { Crock, carve_crock, crock_height }
import ./ground_print { carve_earth, carve_snow, frost_y }
import ./margin_print { carve_rules }
import ./plane { xy }
import ./scenery_print { carve_scenery, carve_snowfall }
import ./sheet
import ./sheet_print { framed, title }
import ./tag_print { carve_tally }
import ./winter { sites }
import ./yard { Yard }

// It can't read the clock or anything else outside, so the same yard gives the same print.
pub fn make(yard: Yard) -> Text uses nothing {
  // A crock's cabbage is cut from a growth that got at least as far as the crock's own warmth.
  claim before carve_crock(_, crock, _) {
    crock.cabbage.leaves == yard.leaves and crock.cabbage.warmth <= yard.warmest
  }

  var block = framed(carve_yard(yard), "Winter {yard.seed}", sheet.height)
  carve_rules(edit block, yard.rules)
  block.svg(sheet.width, sheet.height, title)
}

fn carve_yard(yard: Yard) -> Block {
  Yard { seed, winter, depths, .. } = yard

  // The carver's hand has its own stream, so that a new gouge mark can't change the weather.
  var hand = random.stream(seed, 1)
  var block = Block.new()
  carve_scenery(edit block, winter, edit hand)
  carve_earth(edit block, winter, edit hand)
  carve_snow(edit block, winter, edit hand)
  carve_snowfall(edit block, winter, edit hand)
  for site, x in sites {
    lid = xy(sheet.x_of(x), sheet.y_of(F64(depths[site])))
    crock = Crock { lid, frost_y: frost_y(winter, lid.x), cabbage: yard.lift(:site(site)) }
    carve_crock(edit block, crock, edit hand)
    carve_tally(edit block, lid + xy(0.0, crock_height + 16.0), crock.cabbage)
  }

  block
}
