// Tables of ready-made text, so that a figure is printed by a load and a store. Each cell is a few
// characters in a little-endian number.
part proofs/cells

import ./barns { HourlyLiters }
import ./climate
import ./forecast { Hundredths, Points }

// Text is copied in blocks of this size, so a buffer needs as much room past its end.
pub const block = 16

pub type Block = [u8; block]

pub fn block_of(text: Str) -> Block {
  var bytes: Block = [' '; block]
  bytes[..text.size].copy_from(text.bytes)
  bytes
}

pub fn word(text: Str) -> u64 { text.pad_start(8).bytes.load_le64(0) }

fn half_word(text: Str) -> u32 { text.pad_start(4).bytes.load_le32(0) }

// An array's size is part of its type, so indexing it by a ranged number needs no guard.
pub fn table_of<T: Plain, n>(cell: fn(Int) -> T) -> [T; n] {
  var cells = [cell(0); n]
  for at in 1..n { cells[at] = cell(at) }
  cells
}

pub fn clock(hour: Int) -> Text { "{hour.zero_pad(2)}:00" }

// A figure's digits are printed in groups of three. These say where each kind starts in `groups`.
const after_comma = 1000
const negative = 2000
const decimals = 3000
const blank = 3100

pub type Group = u32 where it <= blank

const groups: [u32; blank + 1] = table_of(at => half_word(match at / 1000 {
  0 => "{at}"
  1 => ",{(at - after_comma).zero_pad(3)}"
  2 => "-{at - negative}"
  else => if at < blank { ".{(at - decimals).zero_pad(2)} " } else { "" }
}))

pub inline fn text_of(group: u32) -> u32 { groups[Int(group)] }

pub spec fn right_aligned(text: [u8], width: Int) -> [u8] {
  repeated_byte(' ', width - text.size) + text
}

pub spec fn left_aligned(text: [u8], width: Int) -> [u8] {
  text + repeated_byte(' ', width - text.size)
}

pub spec fn spelling(first: u32, second: u32) -> [u8] {
  if first <= blank and second <= blank {
    groups[Int(first)].le_bytes() + groups[Int(second)].le_bytes()
  } else {
    []
  }
}

pub spec fn stress_text(hundredths: Int) -> [u8] { fixed_point_text(hundredths, 2) }

pub const max_liters = 999_999
pub const max_hundredths = 99_999

// Returns the halves of a figure such as "  12,345".
pub inline fn liters(amount: HourlyLiters) -> (Group, Group) {
  claim if amount <= max_liters {
    spelling(result.0, result.1) == right_aligned(decimal_with_commas(amount), 8)
  } by {
    liters_are_spelled(amount)
  }

  thousands = u32(amount) / 1000
  rest = u32(amount) % 1000
  (
    if thousands == 0 { blank } else { thousands },
    if thousands == 0 { rest } else { after_comma + rest },
  )
}

// Returns the halves of a figure such as " -12.34 ", which has to be within `max_hundredths`.
pub inline fn stress(hundredths: Hundredths) -> (u32, Group) {
  claim if hundredths.abs() <= max_hundredths {
    spelling(result.0, result.1) == right_aligned(stress_text(hundredths), 7) + " "
  } by {
    stress_is_spelled(hundredths)
  }

  size = hundredths.abs()
  whole = size / 100
  (whole + if hundredths < 0 { negative } else { 0 }, decimals + size % 100)
}

// This is more tenths than `climate.coldest` or `climate.hottest` has.
const below_zero = 1024

pub type Temperature = i32 where 0 <= it < 2 * below_zero

// The tenths of a degree that a place stands for. Both 0 and `below_zero` stand for zero.
spec fn tenths_at(place: Int) -> Int {
  if place >= below_zero { below_zero - place } else { place }
}

pub fn temperature_text(place: Int) -> Text {
  claim if 0 <= place < 2 * below_zero { result == fixed_point_text(tenths_at(place), 1) }

  tenths = place % below_zero
  "{if place > below_zero { "-" } else { "" }}{tenths / 10}.{tenths % 10}"
}

pub const temperatures: [u64; 2 * below_zero] = table_of(place => word(temperature_text(place)))

// The number that a place's text stands for.
pub spec fn celsius_at(place: Int) -> F64 { F64(tenths_at(place)) / 10.0 }

// Returns the place in `temperatures` of the nearest tenth, rounded as `to_fixed(1)` rounds it.
pub inline fn temperature(celsius: F64) -> F64 {
  claim if climate.coldest <= celsius <= climate.hottest {
    0.0 <= result <= 2047.0
      and (celsius_at(result.to_int_clamped(0, 2047)) - celsius).abs() <= 0.050_000_001
  }

  // Multiplying by 10 can round up to a tie, which the exact difference shows.
  tenths = (celsius.abs() * 10.0 + 0.5).floor()
  exact = if celsius.abs().mul_add(10.0, 0.5 - tenths) < 0.0 { tenths - 1.0 } else { tenths }
  proof {
    if celsius.abs() <= 102.0 {
      prove 0.0 <= tenths <= 1021.0
      rounded = tenths.to_int_clamped(0, 2047)
      prove F64(rounded) == tenths
      adds_exactly(tenths, rounded)
      place = if exact == tenths { rounded } else { rounded - 1 }
      prove 0 <= place <= 1021 and F64(place) == exact
      prove (exact / 10.0 - celsius.abs()).abs() <= 0.050_000_000_5
      adds_exactly(exact, place)
      prove exact.to_int_clamped(0, 2047) == place
        and (exact + F64(below_zero)).to_int_clamped(0, 2047) == place + below_zero
    }
  }

  if celsius < 0.0 { exact + F64(below_zero) } else { exact }
}

pub type Percent = i32 where 0 <= it <= 100

pub const percents: [u64; 101] = table_of(percent => word("{percent}  "))
