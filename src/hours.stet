// The vector that the SIMD loops work on: one lane for each hour of a day.

pub const hours_per_day = 24

// This fills six AVX2 vectors exactly, so no loop over it has a scalar tail.
pub type Hourly = [F64; hours_per_day]

pub inline fn all_day(value: F64) -> Hourly { [value; hours_per_day] }
