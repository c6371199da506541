// The outdoor weather, gathered into days.
import csv
import time
import ./hours { HourSet, Hourly, all_day }
import ./sheet { Invalid }

// This covers all weather on record, and catches a summer that's given in Fahrenheit.
pub type Celsius = F64 where -90.0 <= it <= 60.0, "must be -90 to 60"
pub type Percent = F64 where 0.0 <= it <= 100.0, "must be 0 to 100"

data Reading { date: time.Date, hour: time.Hour, temperature_c: Celsius, humidity_pct: Percent }

Reading is csv.Csv

// `hours` holds the hours that have a reading. The other hours' lanes hold zeros, which
// go through the SIMD loops too, but whose results are never read.
pub data Day {
  date: time.Date,
  hours: HourSet = HourSet {},
  temperature: Hourly = all_day(0.0),
  humidity: Hourly = all_day(0.0),
}

// Returns the days in order of date. The rows may come in any order.
pub fn parse(text: Str) -> List<Day> {
  var readings = sheet.rows<Reading>(text)
  if readings.is_empty() { fail Invalid { message: "there are no hours of weather" } }
  readings.sort_by(reading => (reading.date, reading.hour))

  var days = List<Day>()
  for same_date in readings.chunks_by(reading => reading.date) {
    var day = Day { date: same_date[0].date }
    for reading in same_date {
      if day.hours.has(reading.hour) {
        fail Invalid { message: "hour {reading.hour} of {day.date} is listed twice" }
      }

      day.hours.add(reading.hour)
      day.temperature[reading.hour] = reading.temperature_c
      day.humidity[reading.hour] = reading.humidity_pct
    }

    days.push(day)
  }

  days
}
