// Where things go on the sheet, in the print's units, with y down.

pub const width = 2240.0
pub const height = 1950.0

// The picture's frame. The rules are carved in the margin below it.
pub const left = 70.0
pub const right = 2170.0
pub const top = 126.0
pub const bottom = 1520.0

pub const ground = 620.0
const units_per_cm = 5.0

// These take the yard's centimeters to the sheet, and back.
pub fn x_of(yard_x: F64) -> F64 { left + yard_x * units_per_cm }
pub fn y_of(depth: F64) -> F64 { ground + depth * units_per_cm }
pub fn yard_x(x: F64) -> F64 { (x - left) / units_per_cm }
