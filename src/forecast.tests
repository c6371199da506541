import random
import ./plain
import ./samples { north }

// This is the tolerance that README.md states. All but a millionth of it is rounding.
const tolerance = 0.005_001

table Index            | source: Str {
  temperature_humidity | samples.index_formula
  apparent_temperature | "t + 0.33 * rh/100 * 6.105 * exp(17.27*t / (237.7 + t)) - 0.7*wind - 4"
  steep                | "max(0, t + 0.1*rh - 3*sqrt(wind) - 20)^2"
}

fn Index.plain_stress(self, air: plain.Hour) -> F64 {
  (t, rh, wind) = (air.temperature, air.humidity, air.wind)
  match self {
    :temperature_humidity => 1.8 * t + 32.0 - (0.55 - 0.0055 * rh) * (1.8 * t - 26.0) - wind
    :apparent_temperature => {
      t + 0.33 * rh / 100.0 * 6.105 * (17.27 * t / (237.7 + t)).exp() - 0.7 * wind - 4.0
    }
    :steep => max(0.0, t + 0.1 * rh - 3.0 * wind.sqrt() - 20.0).powi(2)
  }
}

test "every barn, hour and mode matches the plain version" (seed: u64, index: Index) {
  var rng = random.new(seed)
  herd = [samples.barn(edit rng), samples.barn(edit rng)]
  hours = samples.every_hour.filter(_ => rng.chance(0.7))
  day = samples.day(edit rng, hours)

  all = samples.forecasts(herd, day, index.source)
  expect all.map(forecast => forecast.cows) == herd.map(barn => barn.cows)
  for barn, forecast in all {
    for hour in hours {
      for mode in Mode.all {
        slow = plain.hour(herd[barn], mode, day.temperature[hour], day.humidity[hour])
        expect (F64(forecast.stress(mode.number(), hour)) / 100.0).is_near(
          index.plain_stress(slow),
          tolerance,
        )
        expect forecast.temperature(mode.number(), hour).is_near(slow.temperature, 1e-6)
        expect forecast.humidity(mode.number(), hour).is_near(slow.humidity, 1e-6)
        expect slow.liters - 0.001
          <= F64(forecast.liters(mode.number(), hour))
          < slow.liters + 1.001
      }
    }
  }
}

test "fans use no water, and the others no more than their ratings" {
  var rng = random.new(1), day = samples.day(edit rng, [7])
  (day.temperature[7], day.humidity[7]) = (43.0, 10.0)
  forecast = samples.forecasts([north], day, "t")[0]
  expect Mode.all.map(mode => Int(forecast.liters(mode.number(), 7))) == [0, 6000, 4000]
}

test "a stress that's missing or out of range is refused" {
  var rng = random.new(1)
  source = each("1/0", "sqrt(-1)", "1000000.01", "-1000000.01")
  expect samples.forecasts([north], samples.day(edit rng, [7]), source) fails BadStress {
    barn: "North",
    hour: 7,
    mode: :fans,
    ..,
  }
}

test "hours with no weather can't make the formula fail" {
  var rng = random.new(1)
  day = samples.day(edit rng, [7])
  empty = Barn { ..north, cows: 0 }
  expect samples.forecasts([empty], day, "ln(rh)").size == 1
}

fn weather_of(days: [Day]) -> Weather {
  var weather = Weather()
  for day in days { weather.push(day) }
  weather
}

test "the check before printing fails on the first bad day, however late" {
  var rng = random.new(1), days = List.filled_by(40, _ => samples.day(edit rng, [7]))
  stress = formula.parse(each("sqrt(t + 20)", "ln(t + 20)", "t * 15000"))
  check([north], weather_of(days), stress)

  for at in [19, 38] {
    days[at].date = time.Date { year: 2027, month: 1, day: at / 2 }
    days[at].temperature[7] = -80.0
  }

  expect check([north], weather_of(days), stress) fails BadStress {
    date: time.Date { day: 9, .. },
    ..,
  }
}

// README.md says that a formula like these isn't first tried on every day.
test "arithmetic that stays in range needs no such check, even with a square" {
  source = each(samples.index_formula, "max(0, {samples.index_formula} - 68)^2")
  expect can_never_fail([north], formula.parse(source))
}
