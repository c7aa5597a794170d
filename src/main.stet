import io
import ./block { Block }
import ./cabbage_print { carve_cabbage }
import ./grammar { Rules }
import ./growth
import ./plane { xy }

fn main() {
  leaves = growth.ripen(Rules.usual())
  var block = Block.new()
  for index, warmth in [5, 45, 100, 170, 260, 900] {
    foot = xy(170.0 + 340.0 * F64(index % 3), 380.0 + 390.0 * F64(index / 3))
    carve_cabbage(edit block, foot, leaves, warmth)
  }

  io.write_stdout(block.svg(1020, 790, "A cabbage ripens"))
}
