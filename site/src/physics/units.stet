// Lengths are in meters, from the middle of the road's surface, and y runs up.

pub const ticks_per_second = 60
pub const tick_seconds: F32 = 1.0 / 60.0
pub const gravity: F32 = 9.0
