import io
import ./grammar { Rules }
import ./print

fn main() { io.write_stdout(print.make(1, Rules.usual())) }
