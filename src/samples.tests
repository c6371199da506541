// Barns and weather for the tests.
import random
import time
import ./barns { Barn }
import ./forecast { Forecast, Forecaster }
import ./formula
import ./weather { Day, Weather }

pub const north = Barn {
  name: "North",
  cows: 400,
  width_m: 30.0,
  height_m: 4.5,
  fan_m3_per_s: 280.0,
  mist_l_per_h: 6000.0,
  soak_l_per_h: 4000.0,
}

// Some of these are empty, or lack misters or soakers.
pub fn barn(edit rng: random.Rng) -> Barn {
  Barn {
    name: "Barn {rng.next()}",
    cows: if rng.chance(0.1) { 0 } else { rng.between(1, 900) },
    width_m: 15.0 + 25.0 * rng.float(),
    height_m: 3.0 + 3.0 * rng.float(),
    fan_m3_per_s: 20.0 + 500.0 * rng.float(),
    mist_l_per_h: if rng.chance(0.1) { 0.0 } else { 9000.0 * rng.float() },
    soak_l_per_h: if rng.chance(0.1) { 0.0 } else { 9000.0 * rng.float() },
  }
}

// Each of its figures is anywhere in its range, and often at one end.
pub fn odd_barn(edit rng: random.Rng) -> Barn {
  cows = Int(anywhere(edit rng, 0.0, 100_000.0))
  Barn {
    name: "Barn {rng.next()}",
    cows,
    width_m: anywhere(edit rng, 0.1, 1_000_000.0),
    height_m: anywhere(edit rng, 0.1, 1_000_000.0),
    fan_m3_per_s: anywhere(edit rng, max(0.1, barns.least_m3_per_s(cows)), 1_000_000.0),
    mist_l_per_h: anywhere(edit rng, 0.0, 1_000_000.0),
    soak_l_per_h: anywhere(edit rng, 0.0, 1_000_000.0),
  }
}

fn anywhere(edit rng: random.Rng, low: F64, high: F64) -> F64 {
  [low, high, low + (high - low) * rng.float(), low + (high - low) * rng.float().powi(9)][rng.below(
    4
  )]
}

pub fn odd_day(edit rng: random.Rng, hours: [time.Hour]) -> Day {
  var sample = day(edit rng, [])
  for hour in hours {
    sample.add(hour, anywhere(edit rng, -90.0, 60.0), anywhere(edit rng, 0.0, 100.0))
  }

  sample
}

// Such barns cool their cows alike, so many of their choices tie.
pub fn barn_for(cows: Int, soak_per_cow: F64) -> Barn {
  Barn {
    ..north,
    cows,
    fan_m3_per_s: 0.6 * F64(cows),
    mist_l_per_h: 9.0 * F64(cows),
    soak_l_per_h: soak_per_cow * F64(cows),
  }
}

pub fn day(edit rng: random.Rng, hours: [time.Hour]) -> Day {
  var sample = Day { date: time.Date { year: 2026, month: 7, day: 14 } }
  for hour in hours {
    sample.hours.add(hour)
    sample.temperature[hour] = 10.0 + 40.0 * rng.float()
    sample.humidity[hour] = if rng.chance(0.1) { 100.0 } else { 100.0 * rng.float() }
  }

  sample
}

pub const every_hour: List<time.Hour> = List.filled_by(24, hour => time.Hour(hour))

// The temperature-humidity index, less a point for each m/s of wind.
pub const index_formula = "1.8*t + 32 - (0.55 - 0.0055*rh) * (1.8*t - 26) - wind"

pub fn forecasts(barns: [Barn], weather: Day, source: Str) -> List<Forecast> {
  stress = formula.parse(source)
  var forecaster = Forecaster(barns, stress)
  forecaster.run(weather)
  forecaster.forecasts
}

pub fn days_in(weather: Weather) -> List<Day> {
  List.filled_by(weather.day_count(), at => weather.day(at))
}
