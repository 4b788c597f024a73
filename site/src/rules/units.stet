// The rules count in whole numbers, so that a parade plays out the same on every machine.

// Common screens draw a whole number of ticks in each frame at this rate.
pub const ticks_per_second = 240

// Lengths are fine enough that a speed, which is a length for each tick, can change smoothly.
pub const centimeter = 1000
pub const meter = 100 * centimeter

pub fn in_centimeters(length: Int) -> F64 { F64(length) / F64(centimeter) }
