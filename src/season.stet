// Sums up the days' needs. Cores add their days as they finish them, which is in no fixed order.
import time
import ./schedule { Liters }

pub locked port Needs = Season { add, summary }

type Need { liters: Liters, date: time.Date }

pub type Season { days: Size = 0, short_days: Size = 0, greatest: Need? = none }

pub fn Season.new() -> Season { Season {} }

pub fn Season.add(edit self, date: time.Date, need: Liters, allowance: Liters) {
  @days += 1
  @short_days += Int(need > allowance)
  if @greatest is some(greatest)
      and (greatest.liters > need or (greatest.liters == need and greatest.date < date)) {
    return
  }

  @greatest = Need { liters: need, date }
}

// Returns none for a single day, whose own line says as much.
pub fn Season.summary(self) -> Text? {
  if @days < 2 { return none }

  greatest = @greatest else panic("a day was added")
  "Short of water on {@short_days.with_commas()} of {@days.with_commas()} days. "
    + "The greatest need is {greatest.liters.with_commas()} liters, on {greatest.date}."
}
