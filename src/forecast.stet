// Forecasts what each cooling mode would do in each barn and hour. Stress and water leave here as
// exact numbers, so that the schedule's rules hold for the figures that are printed.
import parallel
import time
import ./barns { Barn, Cows, HourlyLiters, has_enough_air }
import ./climate { Air, Mode, ModeNumber, Model, Outdoors, fans_at, misting_at, soaking_at }
import ./formula { Formula, Point, Range, Stack }
import ./hours { HourSet, Hourly, Lanes, all_day, hours_per_day, lanes, store_whole, whole_day }
import ./weather { Day, Weather }

// The range keeps a herd's load within an Int.
pub const max_stress = 1_000_000
pub type Points = Decimal(2)
pub type Stress = Points where -max_stress <= it <= max_stress

// This is a Stress as a vector's lane holds it.
pub type Hundredths = i32 where -100 * max_stress <= it <= 100 * max_stress

pub fn hundredths(stress: Stress) -> Hundredths { i32(stress.units) }

// One day in one barn. An hour with no weather has no stress under any mode.
pub data Forecast {
  air: Air = Air {},
  stresses: [Hundredths; lanes] = [0; lanes],
  misting_liters: [HourlyLiters; hours_per_day] = [0; hours_per_day],
  soaking_liters: HourlyLiters = 0,
  cows: Cows = 0,
}

// Every figure is loaded before one is chosen, so that vector lanes need no branch.
inline fn by_mode<T: Plain>(mode: ModeNumber, fans: T, misting: T, soaking: T) -> T {
  watered = if mode == Mode.misting.number() { misting } else { soaking }
  if mode == Mode.fans.number() { fans } else { watered }
}

inline fn lane_of<T: Plain>(values: [T; lanes], mode: ModeNumber, hour: time.Hour) -> T {
  by_mode(mode, values[fans_at + hour], values[misting_at + hour], values[soaking_at + hour])
}

pub inline fn Forecast.temperature(self, mode: ModeNumber, hour: time.Hour) -> F64 {
  lane_of(@air.temperature, mode, hour)
}

pub inline fn Forecast.humidity(self, mode: ModeNumber, hour: time.Hour) -> F64 {
  lane_of(@air.humidity, mode, hour)
}

pub inline fn Forecast.stress(self, mode: ModeNumber, hour: time.Hour) -> Hundredths {
  lane_of(@stresses, mode, hour)
}

pub inline fn Forecast.liters(self, mode: ModeNumber, hour: time.Hour) -> HourlyLiters {
  by_mode<HourlyLiters>(mode, 0, @misting_liters[hour], @soaking_liters)
}

// The formula has no value here, or one that's outside Stress's range.
pub data BadStress { barn: Text, date: time.Date, hour: time.Hour, mode: Mode, value: F64 }

pub BadStress is Shown {
  fn text(self) -> Text {
    "the formula gives {@value} for barn {@barn} with {@mode.name} in hour {@hour} of {@date}, but "
      + "stress must be {-max_stress} to {max_stress}"
  }
}

// Fails as forecasting every day in order would. Most formulas can be seen not to without that.
pub fn check(barns: [Barn], weather: Weather, formula: Formula) {
  proved require every barn in barns { has_enough_air(barn) }

  if can_never_fail(barns, formula) { return }

  days_each = 16
  parallel.each_index(weather.day_count().ceil_div(days_each), batch => {
    var forecaster = Forecaster(barns, formula)
    for at in batch * days_each..min((batch + 1) * days_each, weather.day_count()) {
      forecaster.run(weather.day(at))
    }
  })
}

fn can_never_fail(barns: [Barn], formula: Formula) -> Bool {
  proved require every barn in barns { has_enough_air(barn) }

  temperature = Range { low: climate.coldest, high: climate.hottest }
  humidity = Range { low: 0.0, high: 100.0 }
  barns.all(barn => {
    wind = Model(barn).wind
    formula.range(temperature, humidity, Range { low: wind, high: wind }) is some(range)
      and F64(-max_stress) <= range.low
      and range.high <= F64(max_stress)
  })
}

// Forecasts one day after another, in the same memory.
pub type Forecaster {
  barns: [Barn],
  formula: read Formula,
  models: List<Model>,
  stack: Stack,
  pub readonly forecasts: List<Forecast>,  // one for each barn
}

pub fn Forecaster.new(barns: [Barn], formula: Formula) -> Forecaster {
  proved require every barn in barns { has_enough_air(barn) }

  forecasts = barns.map(barn => Forecast {
    cows: barn.cows,
    soaking_liters: i32(barn.soak_l_per_h.ceil().to_int() else panic("a rating is finite")),
  })

  Forecaster {
    barns,
    formula,
    models: barns.map(barn => Model(barn)),
    stack: Stack(formula),
    forecasts,
  }
}

pub simd fn Forecaster.run(edit self, day: Day) {
  proved require day.is_in_range()

  outdoors = Outdoors(day.temperature, day.humidity)
  for at, model in @models {
    edit forecast = @forecasts[at]
    sprayed = model.inside(outdoors, edit forecast.air)
    round_up(sprayed, edit forecast.misting_liters)

    @formula.evaluate(forecast.air.temperature, forecast.air.humidity, model.wind, edit @stack)
    stresses = @stack.stresses()
    if to_hundredths(stresses, day.hours, edit forecast.stresses) is some(lane) {
      (mode, hour) = (Mode.all[lane / hours_per_day], lane % hours_per_day)
      fail BadStress { barn: @barns[at].name, date: day.date, hour, mode, value: stresses[lane] }
    }
  }
}

// Water is rounded up, so that fractions of a liter can't add up to more than the allowance.
inline fn round_up(liters: Hourly, edit whole: [HourlyLiters; hours_per_day]) {
  var rounded = all_day(0.0)
  for hour in 0..hours_per_day { rounded[hour] = liters[hour].ceil() }
  store_whole(rounded, 0, 1_000_000, (hour, amount) => { whole[hour] = amount })
}

// Returns the first of the hours' lanes that has no value or is out of range, if there is one.
simd fn to_hundredths(stresses: Lanes, hours: HourSet, edit rounded: [Hundredths; lanes]) -> Size? {
  for mode in 0..3 {
    first = mode * hours_per_day
    var units = all_day(0.0)
    for hour in 0..hours_per_day { units[hour] = (stresses[first + hour] * 100.0).round() }

    in_range = HourSet.where_true(hour => units[hour].abs() <= F64(100 * max_stress))
    var bad = HourSet { bits: hours.bits & ~in_range.bits }
    if bad.pop_first() is some(hour) { return first + hour }

    // Only an hour with no weather can be clamped here, and that's about to be cleared.
    for hour in 0..hours_per_day {
      rounded[first + hour] = i32(units[hour].to_int_clamped(-100 * max_stress, 100 * max_stress))
    }
  }

  if hours != whole_day {
    for lane in 0..lanes {
      if not hours.has(lane % hours_per_day) { rounded[lane] = 0 }
    }
  }

  none
}
