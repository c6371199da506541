// Random barns and weather that the program accepts.
import random
import time
import /src/barns { Barn }
import /src/samples
import /src/weather { Day }
import ./inputs { write_rows }

pub data Farm { herd: List<Barn>, days: List<Day> }

pub fn any_farm(edit rng: random.Rng, day_count: Size = 2) -> Farm {
  is_odd = rng.chance(0.4)
  herd = List.filled_by(2, at => {
    Barn {
      ..if is_odd { accepted_odd_barn(edit rng) } else { samples.barn(edit rng) },
      name: "B{at}",
    }
  })

  days = List.filled_by(day_count, at => {
    hours = rng.sample(samples.every_hour, [1, 3, 24][rng.below(3)])
    day = if is_odd { samples.odd_day(edit rng, hours) } else { samples.day(edit rng, hours) }
    Day { ..day, date: time.Date { year: 2026, month: 7, day: at + 1 } }
  })

  is_accepted = days.any(day => day.humidity.any(percent => percent > 1.0))
  if is_accepted { Farm { herd, days } } else { any_farm(edit rng, day_count) }
}

fn accepted_odd_barn(edit rng: random.Rng) -> Barn {
  loop {
    barn = samples.odd_barn(edit rng)
    if barn.fan_m3_per_s <= 20.0 * barn.width_m * barn.height_m { return barn }
  }
}

pub fn Farm.write_files(self) {
  barn_rows = @herd.map(barn => {
    "{barn.name},{barn.cows},{barn.width_m},{barn.height_m},{barn.fan_m3_per_s},"
      + "{barn.mist_l_per_h},{barn.soak_l_per_h}"
  })

  weather_rows = @days.flat_map(day => day.hours.list().map(hour => {
    "{day.date},{hour},{day.temperature[hour]},{day.humidity[hour]}"
  }))

  write_rows(barn_rows, weather_rows)
}
