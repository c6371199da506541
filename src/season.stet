// Sums up the days' needs. Cores add their days as they finish them, which is in no fixed order.
import time
import ./hours { HourSet, hours_per_day }
import ./schedule { Liters }

pub locked port Needs = Season { add, summary }

type Need { liters: Liters, date: time.Date }

spec fn Need.ranks_with(self, liters: Int, date: time.Date) -> Bool {
  @liters >= liters and if @liters == liters { @date <= date }
}

pub type Season {
  days: Size = 0,
  short_days: Size = 0,
  greatest: Need? = none,
  partial_days: Size = 0,
  first_partial: time.Date? = none,
}

pub fn Season.new() -> Season { Season {} }

pub fn Season.add(edit self, date: time.Date, hours: HourSet, need: Liters, allowance: Liters) {
  claim @days == old @days + 1
  claim @short_days == old @short_days + if allowance < need { 1 } else { 0 }

  // The greatest need is the old one or this day's, whichever is more, or else earlier.
  claim @greatest is some(kept)
    and kept.ranks_with(need, date)
    and (kept == Need { liters: need, date } or @greatest == old @greatest)
    and if old @greatest is some(before) { kept.ranks_with(before.liters, before.date) }

  // A day is partial just if it names an hour as not checked.
  claim @partial_days == old @partial_days + Int(any hour: time.Hour { not hours.has(hour) })

  if any hour in 0..hours_per_day { not hours.has(hour) } {
    @partial_days += 1
    @first_partial = min(@first_partial else date, date)
  }

  @days += 1
  @short_days += Int(need > allowance)
  if @greatest is some(greatest)
      and (greatest.liters > need or (greatest.liters == need and greatest.date < date)) {
    return
  }

  @greatest = Need { liters: need, date }
}

// Returns none for a single day, whose own line says as much.
pub fn Season.summary(self) -> Text? {
  if @days < 2 { return none }

  greatest = @greatest else panic("a day was added")
  line = "Short of water on {@short_days.with_commas()} of {@days.with_commas()} days. "
    + "The greatest need is {greatest.liters.with_commas()} liters, on {greatest.date}."
  first = @first_partial else return line
  "{line}\nNot checked: hours are missing on {@partial_days.with_commas()} of "
    + "{@days.with_commas()} days, first on {first}, so more water may be needed."
}
