// Forecasts what each cooling mode would do in each barn and hour. Stress and water leave here as
// exact numbers, so that the schedule's rules hold for the figures that are printed.
import parallel
import time
import ./barns { Barn, Cows, HourlyLiters }
import ./climate { Air, Mode, Model, Outdoors }
import ./formula { Formula, Range }
import ./hours { HourSet, Hourly, hours_per_day, whole_day }
import ./weather { Day, Weather }

// The range keeps a herd's load within an Int.
pub const max_stress = 1_000_000
pub type Points = Decimal(2)
pub type Stress = Points where -max_stress <= it <= max_stress

// This is a Stress as a vector's lane holds it.
pub type Hundredths = i32 where -100 * max_stress <= it <= 100 * max_stress

pub fn hundredths(stress: Stress) -> Hundredths { i32(stress.units) }

pub data Outcome { air: Air = Air {}, stress: [Hundredths; hours_per_day] = [0; hours_per_day] }

// One day in one barn. An hour with no weather has no stress under any mode.
pub data Forecast {
  cows: Cows = 0,
  fans: Outcome = Outcome {},
  misting: Outcome = Outcome {},
  soaking: Outcome = Outcome {},
  misting_liters: [HourlyLiters; hours_per_day] = [0; hours_per_day],
  soaking_liters: HourlyLiters = 0,
}

// Every figure is loaded before one is chosen, so that vector lanes need no branch.
inline fn by_mode<T: Plain>(mode: Mode, fans: T, misting: T, soaking: T) -> T {
  if mode is :fans { fans } else if mode is :misting { misting } else { soaking }
}

pub inline fn Forecast.temperature(self, mode: Mode, hour: time.Hour) -> F64 {
  by_mode(
    mode,
    @fans.air.temperature[hour],
    @misting.air.temperature[hour],
    @soaking.air.temperature[hour],
  )
}

pub inline fn Forecast.humidity(self, mode: Mode, hour: time.Hour) -> F64 {
  by_mode(mode, @fans.air.humidity[hour], @misting.air.humidity[hour], @soaking.air.humidity[hour])
}

pub inline fn Forecast.stress(self, mode: Mode, hour: time.Hour) -> Hundredths {
  by_mode(mode, @fans.stress[hour], @misting.stress[hour], @soaking.stress[hour])
}

pub inline fn Forecast.liters(self, mode: Mode, hour: time.Hour) -> HourlyLiters {
  by_mode<HourlyLiters>(mode, 0, @misting_liters[hour], @soaking_liters)
}

// The formula has no value here, or one that's outside Stress's range.
pub data BadStress { barn: Text, date: time.Date, hour: time.Hour, mode: Mode, value: F64 }

pub BadStress is Shown {
  fn text(self) -> Text {
    "the formula gives {@value} for barn {@barn} with {@mode.name} in hour {@hour} of {@date}, but "
      + "stress must be {-max_stress} to {max_stress}"
  }
}

// Fails as forecasting every day in order would. Most formulas can be seen not to without that.
pub fn check(barns: [Barn], weather: Weather, formula: Formula) {
  if can_never_fail(barns, formula) { return }

  days_each = 16
  parallel.each_index(weather.day_count().ceil_div(days_each), batch => {
    var forecaster = Forecaster(barns, formula)
    for at in batch * days_each..min((batch + 1) * days_each, weather.day_count()) {
      forecaster.run(weather.day(at))
    }
  })
}

fn can_never_fail(barns: [Barn], formula: Formula) -> Bool {
  temperature = Range { low: climate.coldest, high: climate.hottest }
  humidity = Range { low: 0.0, high: 100.0 }
  barns.all(barn => {
    wind = Model(barn).wind
    formula.range(temperature, humidity, Range { low: wind, high: wind }) is some(range)
      and F64(-max_stress) <= range.low
      and range.high <= F64(max_stress)
  })
}

// Forecasts one day after another, in the same memory.
pub type Forecaster {
  barns: [Barn],
  formula: read Formula,
  models: List<Model>,
  pub readonly forecasts: List<Forecast>,  // one for each barn
}

pub fn Forecaster.new(barns: [Barn], formula: Formula) -> Forecaster {
  forecasts =
    barns.map(barn => Forecast { cows: barn.cows, soaking_liters: whole_liters(barn.soak_l_per_h) })

  Forecaster { barns, formula, models: barns.map(barn => Model(barn)), forecasts }
}

pub simd fn Forecaster.run(edit self, day: Day) {
  outdoors = Outdoors(day.temperature, day.humidity)
  for at, barn in @barns {
    model = @models[at]
    edit forecast = @forecasts[at]
    model.fans_and_soaking(outdoors, edit forecast.fans.air, edit forecast.soaking.air)
    rate(@formula, barn, model.wind, day, :fans, edit forecast.fans)

    // Without its equipment, a mode comes to the same as fans.
    if barn.mist_l_per_h > 0.0 {
      sprayed = model.misting(outdoors, edit forecast.misting.air)
      for hour in 0..hours_per_day { forecast.misting_liters[hour] = whole_liters(sprayed[hour]) }
      rate(@formula, barn, model.wind, day, :misting, edit forecast.misting)
    } else {
      forecast.misting = forecast.fans
    }

    if barn.soak_l_per_h > 0.0 {
      rate(@formula, barn, model.wind, day, :soaking, edit forecast.soaking)
    } else {
      forecast.soaking.stress = forecast.fans.stress
    }
  }
}

// Water is rounded up, so that fractions of a liter can't add up to more than the allowance.
inline fn whole_liters(liters: F64) -> HourlyLiters {
  i32(liters.ceil().to_int(0, 1_000_000) else panic("water use is within its rating"))
}

// Works out an outcome's stress from its air.
simd fn rate(formula: Formula, barn: Barn, wind: F64, day: Day, mode: Mode, edit outcome: Outcome) {
  var stress = formula.evaluate(outcome.air.temperature, outcome.air.humidity, wind)
  if day.hours != whole_day {
    for hour in 0..hours_per_day {
      if not day.hours.has(hour) { stress[hour] = 0.0 }
    }
  }

  for hour in 0..hours_per_day {
    rounded = (stress[hour] * 100.0).round().to_int(-100 * max_stress, 100 * max_stress)
      else fail BadStress { barn: barn.name, date: day.date, hour, mode, value: stress[hour] }
    outcome.stress[hour] = i32(rounded)
  }
}
