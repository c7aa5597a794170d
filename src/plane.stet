// Points and curves in floating point, for shaping things. Angles are in degrees, and turn from the
// x axis toward the y axis.
import random
import vectors { Vec2, vec2 }

pub type Vec = Vec2<F64>

pub fn xy(x: F64, y: F64) -> Vec { vec2(x, y) }

pub fn direction(degrees: F64) -> Vec { xy(degrees.to_radians().cos(), degrees.to_radians().sin()) }

// Returns `steps` + 1 evenly spaced samples of `curve`, from 0 to 1.
pub fn sample(steps: Int, curve: fn(F64) -> Vec) -> List<Vec> {
  require steps > 0

  List.filled_by(steps + 1, step => curve(F64(step) / F64(steps)))
}

// The point between `from` and `to` that's nearest to `point`.
pub fn nearest_on_line(point: Vec, from: Vec, to: Vec) -> Vec {
  along = to - from
  if along.length_squared() == 0.0 { return from }
  share = ((point - from).dot(along) / along.length_squared()).clamp(0.0, 1.0)
  from.mix(to, share)
}

pub fn distance_to_line(point: Vec, from: Vec, to: Vec) -> F64 {
  (point - nearest_on_line(point, from, to)).length()
}

expect distance_to_line(xy(2.0, 3.0), xy(0.0, 0.0), xy(4.0, 0.0)) == 3.0
expect distance_to_line(xy(7.0, 4.0), xy(0.0, 0.0), xy(4.0, 0.0)) == 5.0

// A smooth curve through all the points (a Catmull-Rom spline).
pub fn smooth(points: [Vec]) -> List<Vec> {
  require points.size >= 2

  last = points.size - 1
  var curve = copy points[..1]
  for i in 0..last {
    leaving = points[i] + (points[i + 1] - points[max(i - 1, 0)]).scale(1.0 / 6.0)
    arriving = points[i + 1] - (points[min(i + 2, last)] - points[i]).scale(1.0 / 6.0)
    curve.extend(sample(8, t => bezier(points[i], leaving, arriving, points[i + 1], t))[1..])
  }

  curve
}

pub fn bezier(a: Vec, b: Vec, c: Vec, d: Vec, t: F64) -> Vec {
  u = 1.0 - t
  a.scale(u * u * u) + b.scale(3.0 * u * u * t) + c.scale(3.0 * u * t * t) + d.scale(t * t * t)
}

pub fn circle(center: Vec, radius: F64) -> List<Vec> {
  sample(if radius < 6.0 { 8 } else { 36 }, t => center + direction(360.0 * t).scale(radius))
}

pub fn rectangle(left: F64, top: F64, right: F64, bottom: F64) -> List<Vec> {
  [xy(left, top), xy(right, top), xy(right, bottom), xy(left, bottom)]
}

// Closes a shape from its right half, which is measured from `origin`.
pub fn symmetric(origin: Vec, right: [Vec]) -> List<Vec> {
  right.map(v => origin + v) + right.reversed().map(v => origin + xy(-v.x, v.y))
}

pub fn between(edit rng: random.Rng, low: F64, high: F64) -> F64 {
  low + (high - low) * rng.float()
}
