// Forecasts what each cooling mode would do in each barn and hour. Stress and water leave here as
// exact numbers, so that the schedule's rules hold for the figures that are printed.
import parallel
import time
import ./barns { Barn, Cows, HourlyLiters, has_enough_air }
import ./climate { Air, Mode, ModeNumber, Model, Outdoors, fans_at, misting_at, soaking_at }
import ./formula { Formula, Point, Range, Stack }
import ./hours { HourSet, Hourly, Lanes, all_day, hours_per_day, lanes, to_whole, whole_day }
import ./weather { Day, Weather }

// The range keeps a herd's load within an Int.
pub const max_stress = 1_000_000
pub type Points = Decimal(2)
pub type Stress = Points where -max_stress <= it <= max_stress

// This is a Stress as a vector's lane holds it.
pub type Hundredths = i32 where -100 * max_stress <= it <= 100 * max_stress

pub fn hundredths(stress: Stress) -> Hundredths { i32(stress.units) }

// One day in one barn. An hour with no weather has no stress under any mode.
pub data Forecast {
  air: Air = Air {},
  stresses: [Hundredths; lanes] = [0; lanes],
  misting_liters: [HourlyLiters; hours_per_day] = [0; hours_per_day],
  soaking_liters: HourlyLiters = 0,
  cows: Cows = 0,
}

// Every figure is loaded before one is chosen, so that vector lanes need no branch.
inline fn by_mode<T: Plain>(mode: ModeNumber, fans: T, misting: T, soaking: T) -> T {
  watered = if mode == Mode.misting.number() { misting } else { soaking }
  if mode == Mode.fans.number() { fans } else { watered }
}

inline fn lane_of<T: Plain>(values: [T; lanes], mode: ModeNumber, hour: time.Hour) -> T {
  by_mode(mode, values[fans_at + hour], values[misting_at + hour], values[soaking_at + hour])
}

pub inline fn Forecast.temperature(self, mode: ModeNumber, hour: time.Hour) -> F64 {
  lane_of(@air.temperature, mode, hour)
}

pub inline fn Forecast.humidity(self, mode: ModeNumber, hour: time.Hour) -> F64 {
  lane_of(@air.humidity, mode, hour)
}

pub inline fn Forecast.stress(self, mode: ModeNumber, hour: time.Hour) -> Hundredths {
  lane_of(@stresses, mode, hour)
}

pub inline fn Forecast.liters(self, mode: ModeNumber, hour: time.Hour) -> HourlyLiters {
  by_mode<HourlyLiters>(mode, 0, @misting_liters[hour], @soaking_liters)
}

pub spec fn Forecast.is_only_for(self, hours: HourSet) -> Bool {
  every hour: time.Hour {
    every mode: ModeNumber { hours.has(hour) or @stress(mode, hour) == 0 }
  }
}

// The formula has no value here, or one that's outside Stress's range.
pub data BadStress { barn: Text, date: time.Date, hour: time.Hour, mode: Mode, value: F64 }

pub BadStress is Shown {
  fn text(self) -> Text {
    "the formula gives {@value} for barn {@barn} with {@mode.name} in hour {@hour} of {@date}, but "
      + "stress must be {-max_stress} to {max_stress}"
  }
}

// The formula's value, before it's rounded, for the air that the model gives one lane.
pub spec fn exact_stress(barn: Barn, formula: Formula, day: Day, lane: Int) -> F64 {
  require has_enough_air(barn), day.is_in_range(), 0 <= lane < lanes

  model = Model(barn)
  (air, _) = model.inside(Outdoors(day.temperature, day.humidity))
  formula.value(Point { t: air.temperature[lane], rh: air.humidity[lane], wind: model.wind })
}

spec fn is_stress(value: F64) -> Bool { (value * 100.0).round().abs() <= F64(100 * max_stress) }

spec fn has_weather(hours: HourSet, lane: Int) -> Bool {
  lane >= 0 and hours.has(lane % hours_per_day)
}

spec fn has_stresses(barn: Barn, formula: Formula, day: Day) -> Bool {
  has_enough_air(barn) and day.is_in_range() and every lane in 0..lanes {
    if has_weather(day.hours, lane) { is_stress(exact_stress(barn, formula, day, lane)) }
  }
}

// The formula has a value in range for every barn, hour and mode.
pub spec fn can_forecast(barns: [Barn], formula: Formula, day: Day) -> Bool {
  every barn in barns { has_stresses(barn, formula, day) }
}

pub spec fn can_forecast_days(
  barns: [Barn],
  formula: Formula,
  weather: Weather,
  start: Int,
  end: Int,
) -> Bool {
  every at in max(start, 0)..min(end, weather.day_count()) {
    if weather.day(at) returns day { can_forecast(barns, formula, day) }
  }
}

// No less water is counted than the misters spray.
spec fn counts_mist(forecast: Forecast, barn: Barn, day: Day) -> Bool {
  require has_enough_air(barn), day.is_in_range()

  (_, sprayed) = Model(barn).inside(Outdoors(day.temperature, day.humidity))
  every hour: time.Hour { F64(forecast.misting_liters[hour]) >= sprayed[hour] }
}

// The figure is the value to the nearest hundredth. The billionth allows for the floats' rounding.
spec fn is_rounded(figure: Hundredths, value: F64) -> Bool {
  (F64(figure) / 100.0 - value).abs() <= 0.005_000_001
}

spec fn is_forecast_of(forecast: Forecast, barn: Barn, formula: Formula, day: Day) -> Bool {
  has_stresses(barn, formula, day)
    and counts_mist(forecast, barn, day)
    and forecast.air.is_in_range()
    and every lane in 0..lanes {
      if has_weather(day.hours, lane) {
        is_rounded(forecast.stresses[lane], exact_stress(barn, formula, day, lane))
      } else {
        forecast.stresses[lane] == 0
      }
    }
}

// Fails as forecasting every day in order would. Most formulas can be seen not to without that.
pub fn check(barns: [Barn], weather: Weather, formula: Formula) {
  proved require every barn in barns { has_enough_air(barn) }

  claim succeeds == can_forecast_days(barns, formula, weather, 0, weather.day_count())

  if can_never_fail(barns, formula) { return }

  batches = weather.day_count().ceil_div(days_each)
  found = parallel.filled_by(batches, batch => first_bad_stress(barns, weather, formula, batch))
  for each in found {
    if each is some(bad) { fail bad }
  }

  prove every at in 0..weather.day_count() {
    can_forecast_days(barns, formula, weather, at, at + 1)
  } by {
    prove found[at / days_each] is none
  }
}

const days_each = 16

fn first_bad_stress(barns: [Barn], weather: Weather, formula: Formula, batch: Size) -> BadStress? {
  proved require every barn in barns { has_enough_air(barn) }
  claim (result is none)
    == can_forecast_days(barns, formula, weather, batch * days_each, (batch + 1) * days_each)

  var forecaster = Forecaster(barns, formula)
  for at in batch * days_each..min((batch + 1) * days_each, weather.day_count()) {
    forecaster.run(weather.day(at)) catch bad { return bad }
  }

  none
}

fn can_never_fail(barns: [Barn], formula: Formula) -> Bool {
  proved require every barn in barns { has_enough_air(barn) }

  claim every day: Day {
    if result and day.is_in_range() { can_forecast(barns, formula, day) }
  }

  temperature = Range { low: climate.coldest, high: climate.hottest }
  humidity = Range { low: 0.0, high: 100.0 }
  barns.all(barn => {
    wind = Model(barn).wind
    formula.range(temperature, humidity, Range { low: wind, high: wind }) is some(range)
      and F64(-max_stress) <= range.low
      and range.high <= F64(max_stress)
  })
}

// Forecasts one day after another, in the same memory.
pub type Forecaster {
  pub readonly barns: [Barn],
  pub readonly formula: read Formula,
  models: List<Model>,
  stack: Stack,
  pub readonly forecasts: List<Forecast>,  // one for each barn
}
  claim @models.size == @barns.size == @forecasts.size
  claim every at, barn in @barns { has_enough_air(barn) and identical(@models[at], Model(barn)) }
  claim every at, barn in @barns {
    @forecasts[at].cows == barn.cows and F64(@forecasts[at].soaking_liters) >= barn.soak_l_per_h
  }

pub fn Forecaster.new(barns: [Barn], formula: Formula) -> Forecaster {
  proved require every barn in barns { has_enough_air(barn) }

  claim identical(result.barns, barns) and identical(result.formula, formula)

  forecasts = barns.map(barn => Forecast {
    cows: barn.cows,
    soaking_liters: i32(barn.soak_l_per_h.ceil().to_int() else panic("a rating is finite")),
  })

  Forecaster {
    barns,
    formula,
    models: barns.map(barn => Model(barn)),
    stack: Stack(formula),
    forecasts,
  }
}

pub simd fn Forecaster.run(edit self, day: Day) {
  proved require day.is_in_range()

  claim succeeds == can_forecast(@barns, @formula, day)
  claim if succeeds {
    every at, barn in @barns { is_forecast_of(@forecasts[at], barn, @formula, day) }
  }

  outdoors = Outdoors(day.temperature, day.humidity)
  for at, model in @models {
    invariant every done in 0..at {
      is_forecast_of(@forecasts[done], @barns[done], @formula, day)
    }

    edit forecast = @forecasts[at]
    (air, sprayed) = model.inside(outdoors)
    forecast.air = air
    round_up(sprayed, edit forecast.misting_liters)

    @formula.evaluate(forecast.air.temperature, forecast.air.humidity, model.wind, edit @stack)
    stresses = @stack.stresses()
    prove every lane in 0..lanes {
      identical(stresses[lane], exact_stress(@barns[at], @formula, day, lane))
    }

    if to_hundredths(stresses, day.hours, edit forecast.stresses) is some(lane) {
      (mode, hour) = (Mode.all[lane / hours_per_day], lane % hours_per_day)
      fail BadStress { barn: @barns[at].name, date: day.date, hour, mode, value: stresses[lane] }
    }
  }
}

// This is for a day that `check` has passed.
pub fn Forecaster.run_checked(edit self, day: Day) {
  proved require day.is_in_range() and can_forecast(@barns, @formula, day)
  claim every at, barn in @barns { is_forecast_of(@forecasts[at], barn, @formula, day) }

  @run(day) catch _ { unreachable() }
}

// A build is refused unless it's proved that nothing can call this.
fn unreachable() -> never {
  proved require false

  panic("the formula was checked")
}

// Water is rounded up, so that fractions of a liter can't add up to more than the allowance.
inline fn round_up(liters: Hourly, edit whole: [HourlyLiters; hours_per_day]) {
  proved require every amount in liters { 0.0 <= amount <= 1_000_000.0 }
  claim every hour: time.Hour { F64(whole[hour]) >= liters[hour] }

  for hour in 0..hours_per_day { whole[hour] = to_whole(liters[hour].ceil(), 0, 1_000_000) }
}

// Returns the first of the hours' lanes that has no value or is out of range, if there is one.
simd fn to_hundredths(stresses: Lanes, hours: HourSet, edit rounded: [Hundredths; lanes]) -> Size? {
  claim if result is some(lane) {
    lane < lanes and has_weather(hours, lane) and not is_stress(stresses[lane])
  }

  claim if result is none {
    every lane in 0..lanes {
      if has_weather(hours, lane) {
        is_stress(stresses[lane]) and is_rounded(rounded[lane], stresses[lane])
      } else {
        rounded[lane] == 0
      }
    }
  }

  for mode in 0..3 {
    invariant every lane in 0..mode * hours_per_day {
      if has_weather(hours, lane) {
        is_stress(stresses[lane]) and is_rounded(rounded[lane], stresses[lane])
      }
    }

    first = mode * hours_per_day
    var units = all_day(0.0)
    for hour in 0..hours_per_day { units[hour] = (stresses[first + hour] * 100.0).round() }

    in_range = HourSet.where_true(hour => units[hour].abs() <= F64(100 * max_stress))
    prove every hour: time.Hour { in_range.has(hour) == is_stress(stresses[first + hour]) }
    var bad = HourSet { bits: hours.bits & ~in_range.bits }

    if bad.pop_first() is some(hour) { return first + hour }

    // Only an hour with no weather can be clamped here, and that's about to be cleared.
    for hour in 0..hours_per_day {
      rounded[first + hour] = i32(units[hour].to_int_clamped(-100 * max_stress, 100 * max_stress))
      proof rounds_to_nearest(stresses[first + hour], rounded[first + hour])
    }
  }

  if hours != whole_day {
    for lane in 0..lanes {
      if not hours.has(lane % hours_per_day) { rounded[lane] = 0 }
    }
  }

  none
}

proof fn rounds_to_nearest(value: F64, figure: Hundredths) {
  require figure == (value * 100.0).round().to_int_clamped(-100 * max_stress, 100 * max_stress)
  claim if is_stress(value) { is_rounded(figure, value) }

  if is_stress(value) { prove value.abs() <= 2e6 }
}
