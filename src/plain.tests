// The plain version of the barn model. It takes one hour at a time, in SI units, with the library's
// exp and a bisection for the wet bulb. It shares no code or constant with climate.stet.
import ./barns { Barn }
import ./climate { Mode }

pub data Hour { temperature: F64, humidity: F64, wind: F64, liters: F64 }

fn saturation_pascals(celsius: F64) -> F64 {
  610.94 * (17.625 * celsius / (celsius + 243.04)).exp()
}

fn mixing_ratio(pascals: F64) -> F64 { 0.622 * pascals / (101_325.0 - pascals) }

fn wet_bulb(celsius: F64, ratio: F64) -> F64 {
  var low = -100.0, high = celsius
  for _ in 0..60 {
    middle = (low + high) / 2.0
    reached = ratio + 1006.0 * (celsius - middle) / 2_430_000.0
    if reached >= mixing_ratio(saturation_pascals(middle)) { low = middle } else { high = middle }
  }

  high
}

pub fn hour(barn: Barn, mode: Mode, celsius: F64, percent: F64) -> Hour {
  cows = F64(barn.cows)
  air_kg_per_s = barn.fan_m3_per_s * 1.15
  var air = celsius, ratio = mixing_ratio(saturation_pascals(celsius) * percent / 100.0)
  var liters = 0.0, chill = 0.0

  if mode is :misting {
    most = 1006.0 * (air - wet_bulb(air, ratio)) / 2_430_000.0 * air_kg_per_s * 3600.0
    liters = min(barn.mist_l_per_h, most)
    if liters > 0.0 {
      evaporated_kg_per_s = liters * (1.0 - 0.3 * liters / most) / 3600.0
      air -= evaporated_kg_per_s * 2_430_000.0 / (air_kg_per_s * 1006.0)
      ratio += evaporated_kg_per_s / air_kg_per_s
    }
  }

  air += cows * 500.0 / (air_kg_per_s * 1006.0)
  ratio += cows * 1.3 / 3600.0 / air_kg_per_s

  if mode is :soaking {
    liters = barn.soak_l_per_h
    if cows > 0.0 and ratio < 0.0366 {
      coat_kg_per_s = 45.0 / 3600.0 * min(1.0, liters / cows / 12.0)
      herd_kg_per_s = cows * coat_kg_per_s
      ratio = (air_kg_per_s * ratio + herd_kg_per_s * 0.0366) / (air_kg_per_s + herd_kg_per_s)
      chill = coat_kg_per_s * (0.0366 - ratio) * 2_430_000.0 / 100.0
    }
  }

  pascals = 101_325.0 * ratio / (0.622 + ratio)
  Hour {
    temperature: air - chill,
    humidity: min(100.0, 100.0 * pascals / saturation_pascals(air)),
    wind: barn.fan_m3_per_s / barn.width_m / barn.height_m,
    liters,
  }
}
