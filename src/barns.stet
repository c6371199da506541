// The barns' sizes and the ratings of their equipment.
import big
import csv
import unicode
import ./sheet { Invalid }

// These ranges are far wider than any real barn needs. They keep the model's arithmetic finite.
pub type Cows = Int where 0 <= it <= 100_000
pub type HourlyLiters = i32 where 0 <= it <= 1_000_000
pub type Rating = F64 where 0.0 <= it <= 1_000_000.0, "must be 0 to 1000000"
pub type Measure = F64 where 0.1 <= it <= 1_000_000.0, "must be 0.1 to 1000000"
pub type Name = Text where is_name(it), "can't be blank or hold control characters"

// Air is drawn along the barn, through a cross-section of its width by its height.
pub data Barn {
  name: Name,
  cows: Cows,
  width_m: Measure,
  height_m: Measure,
  fan_m3_per_s: Measure,
  mist_l_per_h: Rating,
  soak_l_per_h: Rating,
}

Barn is csv.Csv

// This is below even winter ventilation. The model loses no heat through walls, so with less air
// its temperatures would be absurd. Dividing gives the same float as reading the exact figure does,
// which multiplying by 0.02 doesn't.
pub fn least_m3_per_s(cows: Cows) -> F64 { F64(cows) / 50.0 }

pub spec fn has_enough_air(barn: Barn) -> Bool { barn.fan_m3_per_s >= F64(barn.cows) / 50.0 }

const max_wind = 20  // m/s

// The billionth allows for the floats' rounding.
pub spec fn has_possible_wind(barn: Barn) -> Bool {
  barn.fan_m3_per_s / (barn.width_m * barn.height_m) <= 20.000_000_001
}

fn is_too_windy(barn: Barn) -> Bool {
  wind = barn.fan_m3_per_s / (barn.width_m * barn.height_m)
  if (wind - F64(max_wind)).abs() > 1e-10 { return wind > F64(max_wind) }

  // Floats can put a wind that's exactly at the limit on either side of it.
  most = as_written(barn.width_m).mul(as_written(barn.height_m)).mul_int(max_wind)
  as_written(barn.fan_m3_per_s).mul(as_written(1.0)).compare(most) > 0
}

// Returns a figure's digits to 17 decimal places, which are as many as a Measure can print with.
fn as_written(figure: Measure) -> big.Integer {
  text = "{figure}"
  (whole, fraction) = text.cut('.')
  big.Integer.parse_decimal(whole + (fraction else "").pad_end(17, '0'))
    else panic("a measure prints with no exponent")
}

// The liters that one cow drinks in a day.
pub type Drink = Int where 0 <= it <= 1000

pub fn drinking_water(barns: [Barn], drink: Drink) -> Int { drink * barns.sum(barn => barn.cows) }

fn is_name(text: Str) -> Bool {
  not text.is_blank() and not text.chars.any(c => c.is_unsafe_to_print() or c is '\n' | '\t')
}

pub fn parse(text: Str) -> List<Barn> {
  claim if succeeds {
    every barn in result { has_enough_air(barn) and has_possible_wind(barn) }
  }

  barns = sheet.rows<Barn>(text)
  if barns.is_empty() { fail Invalid { message: "there are no barns" } }

  var names = Set<Text>()
  for barn in barns {
    key = unicode.name_key(barn.name)
    if names.has(key) { fail Invalid { message: "barn {barn.name} is listed twice" } }
    names.add(key)

    if barn.fan_m3_per_s < least_m3_per_s(barn.cows) {
      fail Invalid {
        message: "barn {barn.name}'s fans move less than {least_m3_per_s(1)} m3/s for each cow",
      }
    }

    if is_too_windy(barn) {
      fail Invalid {
        message: "barn {barn.name}'s fans would blow faster than {max_wind} m/s: give them in m3/s",
      }
    }
  }

  barns
}
