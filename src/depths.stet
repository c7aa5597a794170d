// How far down the five lids are, in centimeters.

pub type Depth = Int where 4 <= it <= 66
pub type Depths = [Depth; 5]  // From the left.

// The second and the fourth are equally shallow, and the wind buries one of them.
pub const usual_depths: Depths = [32, 4, 66, 4, 49]

// Reads a list such as "60,4,20,4,66", and returns none for any other form.
pub fn parse_depths(text: Str) -> Depths? {
  [a, b, c, d, e] = text.split(',').map(word => parse_depth(word)) else return none
  [try a, try b, try c, try d, try e]
}

fn parse_depth(word: Str) -> Depth? {
  if word.starts_with("0") { return none }
  Depth.of(try word.parse_digits(10))
}
