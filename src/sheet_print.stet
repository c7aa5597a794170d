// Carves what every print and plate has: the paper, the frame around its picture, and the title.
import ./block { Block }
import ./lettering { carve_text, text_width }
import ./plane { rectangle, xy }
import ./sheet

pub const title = "One Winter, Five Crocks"

// A sheet with its picture and its title, and an empty margin. `edition` goes at the top right.
pub fn framed(picture: Block, edition: Str, height: F64) -> Block {
  var block = Block.new()
  block.fill(:paper, rectangle(0.0, 0.0, sheet.width, height))
  block.add_framed(picture, rectangle(sheet.left, sheet.top, sheet.right, sheet.bottom))

  title_center = xy(sheet.left + text_width(title, 44.0) / 2.0, sheet.top - 52.0)
  carve_text(edit block, :soot, title, title_center, 44.0)
  edition_center = xy(sheet.right - text_width(edition, 26.0) / 2.0, sheet.top - 43.0)
  carve_text(edit block, :persimmon, edition, edition_center, 26.0)
  block
}
