// Capitals cut with a straight knife, so that the print needs no font.
import ./block { Block, Ink }
import ./plane { Vec, xy }

// Each word is a run of cuts. Its digits are x and y in turn, in a box 6 wide and 8 tall.
table glyph(symbol: Char) -> Str {
  'A'  => "083068 1555"
  'B'  => "0008 0040515344 0444656758 0858"
  'C'  => "6150200206285867"
  'D'  => "0008 004062664808"
  'E'  => "0008 0060 0444 0868"
  'F'  => "0008 0060 0444"
  'G'  => "61502002062858676535"
  'H'  => "0008 6068 0464"
  'I'  => "3038 1050 1858"
  'J'  => "5057481807"
  'K'  => "0008 6005 2368"
  'L'  => "000868"
  'M'  => "0800356068"
  'N'  => "08006860"
  'O'  => "200206284866624020"
  'P'  => "0008 005061635404"
  'Q'  => "200206284866624020 4669"
  'R'  => "0008 005061635404 3468"
  'S'  => "61501001035567581807"
  'T'  => "0060 3038"
  'U'  => "000628486660"
  'V'  => "003860"
  'W'  => "0018335860"
  'X'  => "0068 6008"
  'Y'  => "003460 3438"
  'Z'  => "00600868"
  '0'  => "201117284857514020"
  '1'  => "123038 1858"
  '2'  => "01105061630868"
  '3'  => "011050616334 346567581807"
  '4'  => "400565 4048"
  '5'  => "600003536467581807"
  '6'  => "502002071858676554 0454"
  '7'  => "006028"
  '8'  => "10010365675818070563615010"
  '9'  => "18486661501001041565"
  '+'  => "0464 3137"
  '-'  => "1454"
  '<'  => "511457"
  '['  => "50202858"
  ']'  => "10404818"
  ','  => "3719"
  else => ""
}

const advance = 8.6  // From one letter to the next, in the glyphs' units.

// `size` is the height of a capital.
pub fn text_width(text: Str, size: F64) -> F64 {
  (F64(text.char_count()) * advance - (advance - 6.0)) * size / 8.0
}

// Centers a line of text on `center`.
pub fn carve_text(edit block: Block, ink: Ink, text: Str, center: Vec, size: F64) {
  unit = size / 8.0
  var corner = center - xy(text_width(text, size), size).scale(0.5)
  for symbol in text.upper_ascii().chars {
    for run in glyph(symbol).words() {
      points = run.bytes.chunks(2)
        .map(pair => corner + xy(F64(pair[0] - '0'), F64(pair[1] - '0')).scale(unit))
      for i in 1..points.size { cut(edit block, ink, points[i - 1], points[i], unit) }
    }

    corner.x += advance * unit
  }
}

// The knife goes in wide and comes out narrow.
fn cut(edit block: Block, ink: Ink, from: Vec, to: Vec, unit: F64) {
  along = (to - from).normalize_or_zero().scale(unit)
  (start, end) = (from - along.scale(0.4), to + along.scale(0.4))
  (wide, narrow) = (along.perpendicular().scale(0.74), along.perpendicular().scale(0.46))
  block.fill(ink, [start + wide, end + narrow, end - narrow, start - wide])
}

test "every letter, digit and rule symbol has a glyph of whole points" {
  for symbol in "ABCDEFGHIJKLMNOPQRSTUVWXYZ0123456789+-<[],".chars {
    expect not glyph(symbol).is_empty()
    expect glyph(symbol).words().all(run => run.size >= 4 and run.size % 2 == 0)
  }
}

test "no two symbols have the same glyph" {
  symbols = "ABCDEFGHIJKLMNOPQRSTUVWXYZ0123456789+-<[],"
  expect Set.of(symbols.char_list().map(symbol => "{glyph(symbol)}")).size == symbols.size
}
