// The days whose water allowance differs from the usual one.
import csv
import time
import ./schedule { Liters }
import ./sheet { Invalid }
import ./weather { Weather }

data Allowance { date: time.Date, liters: Liters }

Allowance is csv.Csv

pub type ByDate = Map<time.Date, Liters>

pub fn parse(text: Str) -> ByDate {
  var by_date: ByDate = Map()
  for row in sheet.rows<Allowance>(text) {
    if by_date.has(row.date) { fail Invalid { message: "{row.date} is listed twice" } }
    by_date[row.date] = row.liters
  }

  by_date
}

pub fn liters_on(date: time.Date, by_date: ByDate, usual: Liters) -> Liters {
  by_date.get(date) else usual
}

pub spec fn are_at_least(least: Int, by_date: ByDate, usual: Liters, weather: Weather) -> Bool {
  every at in 0..weather.day_count() {
    if weather.day(at) returns day { least <= (by_date.get(day.date) else usual) }
  }
}

// No schedule can keep within an allowance that's less than the cows drink.
pub fn check_drinking(drinking: Liters, by_date: ByDate, usual: Liters, weather: Weather) {
  claim succeeds == are_at_least(drinking, by_date, usual, weather)

  for at in 0..weather.day_count() {
    date = weather.day(at).date
    allowance = liters_on(date, by_date, usual)
    if allowance < drinking {
      fail Invalid {
        message: "the cows drink {drinking.with_noun("liter", "liters")} a day, "
          + "but the allowance for {date} is {allowance.with_commas()}",
      }
    }
  }
}

// A date with no weather may be a slip. It isn't refused, since one file can serve a whole season.
pub fn unused_warning(by_date: ByDate, weather: Weather) -> Text? {
  unused = weather.missing(by_date.keys())
  (first, last) = (try unused.first(), try unused.last())
  if unused.size == 1 { return "no weather for the allowance of {first}" }
  "no weather for {unused.size.with_commas()} allowances, from {first} to {last}"
}
