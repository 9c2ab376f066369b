// The world moves in ticks of equal length, whatever the screen's frame rate.
pub const per_second = 30
pub const seconds: F32 = 1.0 / F32(per_second)
