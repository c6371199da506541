import cores
import random
import ./hours { whole_day }

const dates: List<time.Date> =
  time.Date { year: 2025, month: 12, day: 30 }.through(time.Date { year: 2029, month: 1, day: 1 })

const one_hour = HourSet { bits: 1 }

test "a season needs two days, and is summed up even if none of them is short" {
  var season = Season()
  expect season.summary() is none
  season.add(dates[1], whole_day, 0, 0)
  expect season.summary() is none
  season.add(dates[0], whole_day, 0, 5)
  expect season.summary()
    == "Short of water on 0 of 2 days. The greatest need is 0 liters, on 2025-12-30."
}

test "counts have commas" {
  var season = Season()
  for at, date in dates { season.add(date, whole_day, 1000 + at, 1050) }
  expect season.summary()
    == "Short of water on 1,048 of 1,099 days. The greatest need is 2,098 liters, on 2029-01-01."

  season = Season()
  for date in dates { season.add(date, one_hour, 0, 0) }
  expect (season.summary() else "").contains("hours are missing on 1,099 of 1,099 days")
}

test "cores that add days in any order name the earliest of the neediest" (seed: u64) {
  var rng = random.new(seed)
  days = List.filled_by(rng.between(2, 12), at => (dates[at], rng.below(4), rng.below(4)))
  short = days.count(((_, need, allowance)) => need > allowance)
  most = days.map(day => day.1).max() else panic("there are days")
  first = days.first_where(day => day.1 == most) else panic("some day needs the most")
  shuffled = rng.sample(days, days.size)
  with Needs = Season() {
    cores.each(3, core => {
      for at in core..shuffled.size by 3 {
        Needs.add(shuffled[at].0, whole_day, shuffled[at].1, shuffled[at].2)
      }
    })

    expect Needs.summary()
      == "Short of water on {short} of {days.size} days. The greatest need is {most} liters, "
        + "on {first.0}."
  }
}

test "cores that add days in any order name the earliest partial one" (seed: u64) {
  var rng = random.new(seed)
  shuffled = rng.sample(dates[..12], 12)
  partial = rng.sample(shuffled, rng.between(1, 12)).sorted()
  with Needs = Season() {
    cores.each(3, core => {
      for at in core..shuffled.size by 3 {
        Needs.add(shuffled[at], if partial.has(shuffled[at]) { one_hour } else { whole_day }, 0, 0)
      }
    })

    expect (Needs.summary() else "").contains(
      "on {partial.size} of 12 days, first on {partial[0]},"
    )
  }
}
