// Where things go on the sheet, in the print's units, with y down.

pub const width = 2240.0
pub const height = 1950.0

// The picture's frame, with the title above it and the margin below.
pub const left = 70.0
pub const right = 2170.0
pub const top = 126.0
pub const bottom = 1520.0

// The margin has three columns of panels, for the rules and for a comparison's key.
pub const margin_top = bottom + 34.0
pub const panel_gap = 30.0
pub const panel_width = (right - left - 2.0 * panel_gap) / 3.0

pub fn panel_left(column: Int) -> F64 { left + F64(column) * (panel_width + panel_gap) }

pub const ground = 620.0
const units_per_cm = 5.0

// These take the yard's centimeters to the sheet, and back.
pub fn x_of(yard_x: F64) -> F64 { left + yard_x * units_per_cm }
pub fn y_of(depth: F64) -> F64 { ground + depth * units_per_cm }
pub fn yard_x(x: F64) -> F64 { (x - left) / units_per_cm }
