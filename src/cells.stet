// Tables of ready-made text, so that a figure is printed by a load and a store. Each cell is a few
// characters in a little-endian number.
import ./barns { HourlyLiters }
import ./forecast { Hundredths }

// Text is copied in blocks of this size, so a buffer needs as much room past its end.
pub const block = 16

pub type Block = [u8; block]

pub fn block_of(text: Str) -> Block {
  var bytes: Block = [' '; block]
  bytes[..text.size].copy_from(text.bytes)
  bytes
}

pub fn word(text: Str) -> u64 { text.pad_start(8).bytes.load_le64(0) }

fn half_word(text: Str) -> u32 { text.pad_start(4).bytes.load_le32(0) }

// An array's size is part of its type, so indexing it by a ranged number needs no guard.
pub fn table_of<T: Plain, n>(cell: fn(Int) -> T) -> [T; n] {
  var cells = [cell(0); n]
  for at in 1..n { cells[at] = cell(at) }
  cells
}

pub fn clock(hour: Int) -> Text { "{hour.zero_pad(2)}:00" }

// A figure's digits are printed in groups of three. These say where each kind starts in `groups`.
const after_comma = 1000
const negative = 2000
const decimals = 3000
const blank = 3100

pub type Group = u32 where it <= blank

const groups: [u32; blank + 1] = table_of(at => half_word(match at / 1000 {
  0 => "{at}"
  1 => ",{(at - after_comma).zero_pad(3)}"
  2 => "-{at - negative}"
  else => if at < blank { ".{(at - decimals).zero_pad(2)} " } else { "" }
}))

pub inline fn text_of(group: u32) -> u32 { groups[Int(group)] }

pub const max_liters = 999_999
pub const max_hundredths = 99_999

// Returns the halves of a figure such as "  12,345".
pub inline fn liters(amount: HourlyLiters) -> (Group, Group) {
  thousands = u32(amount) / 1000
  rest = u32(amount) % 1000
  (
    if thousands == 0 { blank } else { thousands },
    if thousands == 0 { rest } else { after_comma + rest },
  )
}

// Returns the halves of a figure such as " -12.34 ", which has to be within `max_hundredths`.
pub inline fn stress(hundredths: Hundredths) -> (u32, Group) {
  size = hundredths.abs()
  whole = size / 100
  (whole + if hundredths < 0 { negative } else { 0 }, decimals + size % 100)
}

// This is more tenths than `climate.coldest` or `climate.hottest` has.
const below_zero = 1024

pub type Temperature = i32 where 0 <= it < 2 * below_zero

pub const temperatures: [u64; 2 * below_zero] = table_of(at => {
  tenths = at % below_zero
  word("{if at >= below_zero { "-" } else { "" }}{tenths / 10}.{tenths % 10}")
})

// Returns the place in `temperatures` of what `to_fixed(1)` prints.
pub inline fn temperature(celsius: F64) -> F64 {
  // Multiplying by 10 can round up to a tie, which the exact difference shows.
  tenths = (celsius.abs() * 10.0 + 0.5).floor()
  exact = if celsius.abs().mul_add(10.0, 0.5 - tenths) < 0.0 { tenths - 1.0 } else { tenths }
  if celsius < 0.0 { exact + F64(below_zero) } else { exact }
}

pub type Percent = i32 where 0 <= it <= 100

pub const percents: [u64; 101] = table_of(percent => word("{percent}  "))
