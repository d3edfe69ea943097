// The world moves in steps of one size, so a trip goes the same way at any frame rate.
pub const length = 10ms
pub const seconds = length.float_seconds()

// Moves a value one tick's worth toward a goal. It gets most of the way there in `lag` seconds.
pub fn ease(value: F64, goal: F64, lag: F64) -> F64 { value + (goal - value) * seconds / lag }
