// The outdoor weather, gathered into days.
import csv
import time
import ./hours { HourSet, Hourly, all_day, hours_per_day }
import ./sheet { Invalid }

// This covers all weather on record, and catches a summer that's given in Fahrenheit.
pub type Celsius = F64 where -90.0 <= it <= 60.0, "must be -90 to 60"
pub type Percent = F64 where 0.0 <= it <= 100.0, "must be 0 to 100"

data Reading { date: time.Date, hour: time.Hour, temperature_c: Celsius, humidity_pct: Percent }

Reading is csv.Csv

// `hours` holds the hours that have a reading. The other hours' lanes hold zeros, which
// go through the SIMD loops too, but whose results are never read.
pub data Day {
  date: time.Date,
  hours: HourSet = HourSet {},
  temperature: Hourly = all_day(0.0),
  humidity: Hourly = all_day(0.0),
}

// The days in order of date. Readings nearly always have at most two decimals, and a day of those
// is kept in a quarter of the memory.
pub type Weather { days: List<Stored> = [], unpacked: List<Day> = [] }

type Packed = [i16; hours_per_day]  // in hundredths

type Stored = packed(date: i32, HourSet, temperature: Packed, humidity: Packed) | unpacked(u32)

pub fn Weather.of(days: [Day]) -> Weather {
  var weather = Weather {}
  for day in days { weather.push(day) }
  weather
}

pub fn Weather.day_count(self) -> Size { @days.size }

pub simd fn Weather.day(self, at: Size) -> Day {
  match @days[at] {
    :packed(date, hours, temperature, humidity) => Day {
      date: time.Date.from_day_number(date),
      hours,
      temperature: unpack(temperature),
      humidity: unpack(humidity),
    }
    :unpacked(position) => @unpacked[Int(position)]
  }
}

simd fn Weather.push(edit self, day: Day) {
  if pack(day.temperature) is some(temperature) and pack(day.humidity) is some(humidity) {
    @days.push(:packed(i32(day.date.day_number()), day.hours, temperature, humidity))
  } else {
    @days.push(:unpacked(u32(@unpacked.size)))
    @unpacked.push(day)
  }
}

// Returns none unless unpacking gives the same readings back.
inline fn pack(readings: Hourly) -> Packed? {
  var packed: Packed = [0; hours_per_day]
  for hour in 0..hours_per_day {
    packed[hour] = i16((readings[hour] * 100.0).round().to_int_clamped(-10_000, 10_000))
  }

  restored = unpack(packed)
  if HourSet.where_true(hour => restored[hour] != readings[hour]).bits == 0 { packed } else { none }
}

inline fn unpack(packed: Packed) -> Hourly {
  var readings = all_day(0.0)
  for hour in 0..hours_per_day { readings[hour] = F64(i32(packed[hour])) / 100.0 }
  readings
}

// The rows may come in any order.
pub fn parse(text: Str) -> Weather { parse_tidy(text.bytes) else Weather.of(parse_any(text)) }

// Reads the usual kind of file, which has just these columns, dates in order and bare numbers.
// Returns none for any other, including one with a mistake.
fn parse_tidy(text: [u8]) -> Weather? {
  header = "date,hour,temperature_c,humidity_pct"
  if not text.starts_with(header) { return none }

  var weather = Weather {}, at = try after_line_end(text, header.size)
  weather.days.reserve(text.size / 450)
  var previous: time.Date? = none
  while at < text.size {
    date_text = try text.slice(at, at + "2026-07-14,".size)
    var day = Day { date: try time.Date.parse(date_text[..10]) }
    if date_text[10] != ',' or (previous is some(date) and day.date <= date) { return none }

    // These two overlapping numbers hold the date and its comma.
    (start, end) = (date_text.load_le64(0), date_text.load_le32(7))
    while at < text.size - 13 and text.load_le64(at) == start and text.load_le32(at + 7) == end {
      at = try read_hour(text, at + 11, edit day)
    }

    if day.hours.bits == 0 { return none }
    weather.push(day)
    previous = day.date
  }

  if previous is none { none } else { weather }
}

// Reads the rest of a row, and returns where the next one starts.
inline fn read_hour(text: [u8], start: Size, edit day: Day) -> Size? {
  (hour, hour_end) = digits(text, start, 0)
  if not (start < hour_end <= start + 2 and hour < hours_per_day) or day.hours.has(hour) {
    return none
  }

  (celsius, celsius_end) = try number_after_comma(text, hour_end)
  (percent, percent_end) = try number_after_comma(text, celsius_end)
  day.hours.add(hour)
  day.temperature[hour] = try Celsius.of(celsius)
  day.humidity[hour] = try Percent.of(percent)
  after_line_end(text, percent_end)
}

const powers_of_ten: List<F64> = List.filled_by(15, n => F64(10.pow(n)))

inline fn number_after_comma(text: [u8], comma: Size) -> (F64, Size)? {
  if comma + 1 >= text.size or text[comma] != ',' { return none }

  is_negative = text[comma + 1] == '-'
  start = comma + 1 + Int(is_negative)
  (whole, point) = digits(text, start, 0)
  has_point = point < text.size and text[point] == '.'
  (units, end) = if has_point { digits(text, point + 1, whole) } else { (whole, point) }
  if point == start or end == point + 1 { return none }
  if end - start > 15 { return (try text[comma + 1..end].to_float(), end) }

  // Both numbers are exact as floats, so their quotient is the float nearest to the text.
  size = F64(units) / powers_of_ten[end - point - Int(has_point)]
  (if is_negative { -size } else { size }, end)
}

type Digits = Int where 0 <= it < 1 << 59

// Appends a run of digits to a number, and returns that with the run's end. Digits beyond the 16th
// are skipped.
inline fn digits(text: [u8], start: Size, before: Digits) -> (Digits, Size) {
  var number = before, at = start
  while at < text.size and text[at].is_digit() {
    if number < 1_000_000_000_000_000 { number = number * 10 + Int(text[at] - '0') }
    at += 1
  }

  (number, at)
}

inline fn after_line_end(text: [u8], at: Size) -> Size? {
  if at == text.size { return at }
  if text[at] == '\n' { return at + 1 }
  if text[at..].starts_with("\r\n") { at + 2 } else { none }
}

fn parse_any(text: Str) -> List<Day> {
  var readings = sheet.rows<Reading>(text)
  if readings.is_empty() { fail Invalid { message: "there are no hours of weather" } }
  readings.sort_by(reading => (reading.date, reading.hour))

  var days = List<Day>()
  for same_date in readings.chunks_by(reading => reading.date) {
    var day = Day { date: same_date[0].date }
    for reading in same_date {
      if day.hours.has(reading.hour) {
        fail Invalid { message: "hour {reading.hour} of {day.date} is listed twice" }
      }

      day.hours.add(reading.hour)
      day.temperature[reading.hour] = reading.temperature_c
      day.humidity[reading.hour] = reading.humidity_pct
    }

    days.push(day)
  }

  days
}
