import random
import ./barns
import ./plain
import ./samples { north }

const tolerance = 1e-8

data Climate { temperature: Hourly, humidity: Hourly, liters: Hourly }

fn inside(barn: Barn, mode: Mode, outdoors: Outdoors) -> Climate {
  (air, sprayed) = Model(barn).inside(outdoors)
  var climate = Climate { temperature: sprayed, humidity: sprayed, liters: sprayed }
  for hour in 0..hours_per_day {
    climate.temperature[hour] = air.temperature[24 * Int(mode) + hour]
    climate.humidity[hour] = air.humidity[24 * Int(mode) + hour]
    climate.liters[hour] = [0.0, sprayed[hour], barn.soak_l_per_h][Int(mode)]
  }

  climate
}

fn north_in(mode: Mode, temperature: F64, humidity: F64) -> Climate {
  inside(north, mode, Outdoors(all_day(temperature), all_day(humidity)))
}

fn cooling(mode: Mode, temperature: F64, humidity: F64) -> F64 {
  north_in(:fans, temperature, humidity).temperature[0]
    - north_in(mode, temperature, humidity).temperature[0]
}

test "misting cools well in dry air and poorly on humid nights" {
  expect cooling(:misting, 43.0, 10.0) > 10.0
  expect 0.0 < cooling(:misting, 28.0, 85.0) < 1.5
  expect cooling(:misting, 28.0, 100.0).is_near(0.0, tolerance)
}

test "soaking still cools on a humid night" { expect cooling(:soaking, 28.0, 85.0) > 3.5 }

test "the wet bulb agrees with a psychrometric chart" {
  (temperature, humidity, charted) =
    each((20.0, 50.0, 13.8), (30.0, 50.0, 22.0), (40.0, 20.0, 22.0))
  spare = Outdoors(all_day(temperature), all_day(humidity)).spare_moisture[0]
  expect (temperature - spare * latent_heat / air_specific_heat).is_near(charted, 0.25)
}

test "the vector exp is good to 10 digits" {
  for tenths in -110..=110 {
    x = F64(tenths) / 10.0
    expect (vector_exp([x])[0] / x.exp()).is_near(1.0, 1e-10)
  }
}

fn expect_plain_climate(barn: Barn, temperature: Hourly, humidity: Hourly) {
  outdoors = Outdoors(temperature, humidity)
  for mode in Mode.all {
    fast = inside(barn, mode, outdoors)
    for hour in 0..hours_per_day {
      slow = plain.hour(barn, mode, temperature[hour], humidity[hour])
      expect fast.temperature[hour].is_near(slow.temperature, tolerance)
      expect fast.humidity[hour].is_near(slow.humidity, tolerance)
      expect coldest <= fast.temperature[hour] <= hottest
      expect 0.0 <= fast.humidity[hour] <= 100.0
      expect fast.liters[hour].is_near(slow.liters, 0.001)
      expect Model(barn).wind.is_near(slow.wind, 1e-15 * slow.wind)
    }
  }
}

test "every lane matches the plain version" (seed: u64) {
  var rng = random.new(seed)
  day = samples.day(edit rng, samples.every_hour)
  expect_plain_climate(samples.barn(edit rng), day.temperature, day.humidity)
}

test "so does any barn in any weather" (seed: u64) {
  var rng = random.new(seed)
  day = samples.odd_day(edit rng, samples.every_hour)
  expect_plain_climate(samples.odd_barn(edit rng), day.temperature, day.humidity)
}

test "the ends of every range match the plain version" {
  var temperature = all_day(0.0), humidity = all_day(0.0)
  for hour in 0..hours_per_day {
    temperature[hour] = [-90.0, -40.0, 0.0, 35.0, 50.0, 60.0][hour / 4]
    humidity[hour] = [0.0, 1.0, 99.999, 100.0][hour % 4]
  }

  cows = each(0, 1, 100_000)
  rating = each(0.0, 0.001, 1_000_000.0)
  fan_m3_per_s = each(max(0.1, barns.least_m3_per_s(cows)), 1_000_000.0)
  barn = Barn { ..north, cows, fan_m3_per_s, mist_l_per_h: rating, soak_l_per_h: rating }
  expect_plain_climate(barn, temperature, humidity)
}
