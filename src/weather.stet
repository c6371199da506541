// The outdoor weather, gathered into days.
import csv
import time
import ./hours { HourSet, Hourly, all_day, hours_per_day }
import ./sheet { Invalid }

// This covers all weather on record, and catches a summer that's given in Fahrenheit.
pub type Celsius = F64 where -90.0 <= it <= 60.0, "must be -90 to 60"
pub type Percent = F64 where 0.0 <= it <= 100.0, "must be 0 to 100"

data Reading { date: time.Date, hour: time.Hour, temperature_c: Celsius, humidity_pct: Percent }

Reading is csv.Csv

// `hours` holds the hours that have a reading. The other hours' lanes hold zeros, which
// go through the SIMD loops too, but whose results are never read.
pub data Day {
  date: time.Date,
  hours: HourSet = HourSet {},
  temperature: Hourly = all_day(0.0),
  humidity: Hourly = all_day(0.0),
}

pub spec fn are_in_range(temperature: Hourly, humidity: Hourly) -> Bool {
  every hour: time.Hour {
    -90.0 <= temperature[hour] <= 60.0 and 0.0 <= humidity[hour] <= 100.0
  }
}

pub spec fn Day.is_in_range(self) -> Bool { are_in_range(@temperature, @humidity) }

pub inline fn Day.add(edit self, hour: time.Hour, celsius: F64, percent: F64) {
  @hours.add(hour)
  @temperature[hour] = celsius
  @humidity[hour] = percent
}

// The days in order of date. Readings nearly always have at most two decimals, and a day of those
// is kept in a quarter of the memory.
pub type Weather { days: List<Stored> = [], unpacked: List<Day> = [] }
  claim every day in @unpacked { day.is_in_range() }
  claim every day in @days { is_packed_in_range(day) }

type Packed = [i16; hours_per_day]  // in hundredths

type Stored = packed(date: i32, HourSet, temperature: Packed, humidity: Packed) | unpacked(u32)

spec fn is_packed_in_range(day: Stored) -> Bool {
  :packed(_, _, temperature, humidity) = day else return true
  every hour: time.Hour {
    -9000 <= temperature[hour] <= 6000 and 0 <= humidity[hour] <= 10_000
  }
}

pub fn Weather.new(expected_days: Size = 0) -> Weather {
  var weather = Weather {}
  weather.days.reserve(expected_days)
  weather
}

pub fn Weather.day_count(self) -> Size { @days.size }

pub simd fn Weather.day(self, at: Size) -> Day {
  claim result.is_in_range()

  match @days[at] {
    :packed(date, hours, temperature, humidity) => Day {
      date: time.Date.from_day_number(date),
      hours,
      temperature: unpack(temperature),
      humidity: unpack(humidity),
    }
    :unpacked(position) => @unpacked[Int(position)]
  }
}

// No humidity is above 1.
pub spec fn Weather.is_in_fractions(self) -> Bool {
  every at in 0..@day_count() {
    if @day(at) returns day {
      every percent in day.humidity { percent <= 1.0 }
    }
  }
}

// A desert hour can be as dry as 1%, so it takes the whole file to show the wrong unit.
pub fn Weather.check_humidity(self) {
  claim fails == @is_in_fractions()

  for at in 0..@day_count() {
    if @day(at).humidity.any(percent => percent > 1.0) { return }
  }

  fail Invalid { message: "no humidity is above 1: give it in percent, such as 48 and not 0.48" }
}

// Returns those of the dates that have no weather, earliest first.
pub fn Weather.missing(self, take dates: List<time.Date>) -> List<time.Date> {
  dates.sort_by_int(date => date.day_number())
  var missing = List<time.Date>(), at: Size = 0
  for date in dates {
    number = date.day_number()
    while at < @days.size and @day_number(at) < number { at += 1 }
    if at == @days.size or @day_number(at) != number { missing.push(date) }
  }

  missing
}

fn Weather.day_number(self, at: Size) -> Int {
  match @days[at] {
    :packed(date, _, _, _) => date
    :unpacked(position) => @unpacked[Int(position)].date.day_number()
  }
}

// The day has to come after the others.
pub simd fn Weather.push(edit self, day: Day) {
  proved require day.is_in_range()

  if pack(day.temperature) is some(temperature) and pack(day.humidity) is some(humidity) {
    @days.push(:packed(i32(day.date.day_number()), day.hours, temperature, humidity))
  } else {
    @days.push(:unpacked(u32(@unpacked.size)))
    @unpacked.push(day)
  }
}

// Returns none unless unpacking gives the same readings back.
inline fn pack(readings: Hourly) -> Packed? {
  claim if result is some(packed) {
    every hour: time.Hour { F64(i32(packed[hour])) / 100.0 == readings[hour] }
  }

  var packed: Packed = [0; hours_per_day]
  for hour in 0..hours_per_day {
    packed[hour] = i16((readings[hour] * 100.0).round().to_int_clamped(-10_000, 10_000))
  }

  restored = unpack(packed)
  if HourSet.where_true(hour => restored[hour] != readings[hour]).bits == 0 { packed } else { none }
}

inline fn unpack(packed: Packed) -> Hourly {
  claim every hour: time.Hour { identical(result[hour], F64(i32(packed[hour])) / 100.0) }

  var readings = all_day(0.0)
  for hour in 0..hours_per_day { readings[hour] = F64(i32(packed[hour])) / 100.0 }
  readings
}

// Adds the days that come after these, of which the first may be the rest of the last one here.
// Returns false if they're out of order or repeat an hour.
pub fn Weather.append(edit self, later: Weather) -> Bool {
  if later.days.is_empty() { return true }

  var first = later.day(0)
  if not @days.is_empty() {
    last = @day(@days.size - 1)
    if last.date > first.date { return false }
    if last.date == first.date {
      if last.hours.bits & first.hours.bits != 0 { return false }
      for hour in last.hours.list() { first.add(hour, last.temperature[hour], last.humidity[hour]) }
      if @days.pop() is some(:unpacked(_)) { @unpacked.pop() }
    }
  }

  @push(first)
  for stored in later.days[1..] {
    if stored is :unpacked(position) {
      @push(later.unpacked[Int(position)])
    } else {
      @days.push(stored)
    }
  }

  true
}

// The rows may come in any order.
pub fn parse(text: Str) -> Weather {
  var readings = sheet.rows<Reading>(text)
  if readings.is_empty() { fail Invalid { message: "there are no hours of weather" } }
  readings.sort_by(reading => (reading.date, reading.hour))

  var weather = Weather {}
  for same_date in readings.chunks_by(reading => reading.date) {
    var day = Day { date: same_date[0].date }
    for reading in same_date {
      if day.hours.has(reading.hour) {
        fail Invalid { message: "hour {reading.hour} of {day.date} is listed twice" }
      }

      day.add(reading.hour, reading.temperature_c, reading.humidity_pct)
    }

    weather.push(day)
  }

  weather
}
