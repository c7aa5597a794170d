// Points and curves in floating point, for shaping things. Angles are in degrees, and turn from the
// x axis toward the y axis.
import vectors { Vec2, vec2 }

pub type Vec = Vec2<F64>

pub fn xy(x: F64, y: F64) -> Vec { vec2(x, y) }

pub fn direction(degrees: F64) -> Vec { xy(degrees.to_radians().cos(), degrees.to_radians().sin()) }

// Returns `steps` + 1 evenly spaced samples of `curve`, from 0 to 1.
pub fn sample(steps: Int, curve: fn(F64) -> Vec) -> List<Vec> {
  require steps > 0

  List.filled_by(steps + 1, step => curve(F64(step) / F64(steps)))
}

// The distance from `point` to the nearest point between `from` and `to`.
pub fn distance_to_line(point: Vec, from: Vec, to: Vec) -> F64 {
  along = to - from
  if along.length_squared() == 0.0 { return (point - from).length() }
  share = ((point - from).dot(along) / along.length_squared()).clamp(0.0, 1.0)
  (point - from.mix(to, share)).length()
}

expect distance_to_line(xy(2.0, 3.0), xy(0.0, 0.0), xy(4.0, 0.0)) == 3.0
expect distance_to_line(xy(7.0, 4.0), xy(0.0, 0.0), xy(4.0, 0.0)) == 5.0
