import ./head { Head }

type Nudge = Int where -400 <= it <= 400
type Width = Int where 1 <= it <= 240

fn Point.moved(self, by: (Nudge, Nudge)) -> Point { Point { x: @x + by.0, y: @y + by.1 } }

// Compares every line with every edge and every vein.
fn fits_slowly(leaf: Leaf, lines: [Segment], width: Int, bud: Point) -> Bool {
  lines.all(line => {
    line.root != line.tip
      and leaf.outline.all(edge => are_apart(line, edge, F64(width) / 2.0 + 56.0, bud.vec()))
      and leaf.twigs.all(twig => {
        are_apart(line, twig.line, F64(width + twig.width) / 2.0 + 28.0, bud.vec())
      })
  })
}

test "filing the neighbors in cells misses none of them" (width: Width, step: (Nudge, Nudge)) {
  leaf = Head.new().leaves[2]
  room = Room.of(leaf)
  for x in -1200..1200 by 97 {
    for y in 2500..14_000 by 531 {
      bud = Point { x, y }
      lines = [Segment { root: bud, tip: bud.moved(step) }]
      expect room.fits(lines, width, bud) == fits_slowly(leaf, lines, width, bud)
    }
  }
}

test "one twig with no room keeps its sprig out, wherever in the sprig it comes" {
  leaf = Head.new().leaves[2]
  room = Room.of(leaf)
  bud = leaf.twigs[10].line.tip
  clear = Segment { root: bud, tip: bud.moved((300, 0)) }
  on_rib = Segment { root: clear.tip, tip: bud.moved((0, 300)) }
  for size in 1..30 {
    expect room.fits(List.filled(size, clear), 40, bud)
    for at in 0..size {
      lines = List.filled_by(size, i => if i == at { on_rib } else { clear })
      expect not room.fits(lines, 40, bud)
    }
  }
}
