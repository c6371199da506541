// The vectors that the SIMD loops work on: one lane for each hour of a day.
import time

pub const hours_per_day = 24

// This fills six AVX2 vectors exactly, so no loop over it has a scalar tail.
pub type Hourly = [F64; hours_per_day]

pub inline fn all_day(value: F64) -> Hourly { [value; hours_per_day] }

// Converts a whole number that's proved to be in range. The clamp only spares vector code a guard.
pub inline fn to_whole(value: F64, low: i32, high: i32) -> i32 {
  require low <= high
  proved require F64(low) <= value <= F64(high)
  claim low <= result <= high

  i32(value.to_int_clamped(low, high))
}

// A day under each of the three modes, one after another. That many lanes give the processor enough
// independent work to hide how long a division takes.
pub const lanes = 3 * hours_per_day

pub type Lanes = [F64; lanes]

// Some of a day's hours, with a bit for each.
pub data HourSet { bits: u32 = 0 }

pub const whole_day = HourSet { bits: (1 << hours_per_day) - 1 }

pub inline fn HourSet.where_true(test: fn(time.Hour) -> Bool) -> HourSet {
  var bits: u32 = 0
  for hour in 0..hours_per_day {
    bits |= if test(hour) { u32(1) << hour } else { 0 }
  }

  HourSet { bits }
}

pub inline fn HourSet.has(self, hour: time.Hour) -> Bool { (@bits >> hour) & 1 == 1 }

pub inline fn HourSet.add(edit self, hour: time.Hour) { @bits |= u32(1) << hour }

pub inline fn HourSet.pop_first(edit self) -> time.Hour? {
  claim if result is none { old @bits == 0 }
  claim if result is some(first) { (old self).has(first) }
  claim every hour: time.Hour { @has(hour) == ((old self).has(hour) and result != hour) }

  if @bits == 0 { return none }
  hour = @bits.trailing_zeros()
  @bits &= @bits - 1
  hour
}

pub inline fn HourSet.count(self) -> Int { @bits.count_ones() }

pub fn HourSet.list(self) -> List<time.Hour> {
  List.filled_by(hours_per_day, hour => time.Hour(hour)).filter(hour => @has(hour))
}
