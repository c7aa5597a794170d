// How far down the five lids are, in centimeters.

pub type Depth = Int where 4 <= it <= 66
pub type Depths = [Depth; 5]  // From the left.

// The second and the fourth are equally shallow, and the wind buries one of them.
pub const usual_depths: Depths = [32, 4, 66, 4, 49]
