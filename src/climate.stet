// Works out the air in a barn under each cooling mode, for all of a day's hours side by side.
//
// Each hour is a steady state. Outdoor air is misted as it comes in, and then takes up the cows'
// heat and moisture. Here "moisture" is kilograms of vapor for each kilogram of dry air, and a
// liter of water is a kilogram.
part proofs/climate

import ./barns { Barn, has_enough_air }
import ./hours { Hourly, Lanes, all_day, hours_per_day, lanes }
import ./weather

// The fans run in every mode.
pub type Mode = fans | misting | soaking

// This is a Mode as a vector's lane holds it.
pub type ModeNumber = i32 where 0 <= it <= 2

pub inline fn Mode.number(self) -> ModeNumber { i32(Int(self)) }

const air_pressure = 101.325     // kPa
const air_density = 1.15         // kg/m³
const air_specific_heat = 1.006  // kJ/kg for each °C
const latent_heat = 2430.0       // kJ to evaporate a liter
const vapor_to_air_weight = 0.622

const cow_heat = 1800.0        // kJ/h given to the air, which is 500 W
const cow_vapor = 1.3          // L/h, as breath and sweat
const cow_conductance = 360.0  // kJ/h that she would shed in air that's 1 °C cooler
const full_soak = 12.0         // L/h that keep a cow's coat wet
const coat_moisture = 0.0366   // of saturated air at her skin's 35 °C
const coat_airflow = 45.0      // kg/h of air that a wet coat saturates

// When enough mist is sprayed to saturate the air, this share falls without evaporating.
const max_mist_loss = 0.3

// The inputs' ranges keep what the cows feel between these. A herd warms its air by at most 22 °C,
// and a wet coat cools a cow by at most 12.
pub const coldest = -102.0
pub const hottest = 82.0

// No wet bulb is this cold. Stopping there means that the bounds above don't rest on how well
// Newton's method does.
const coldest_wet_bulb = -100.0

// `spare_moisture` is what evaporation can add to the air before it's saturated.
pub type Outdoors { temperature: Hourly, moisture: Hourly, spare_moisture: Hourly }
  claim every hour in 0..hours_per_day {
    -90.0 <= @temperature[hour] <= 60.0
      and 0.0 <= @moisture[hour] <= 1.0
      and 0.0 <= @spare_moisture[hour] <= 1.0
      and @spare_moisture[hour] * (latent_heat / air_specific_heat) <= @temperature[hour] + 101.0
  }

// The first of each mode's lanes.
pub const fans_at = 0
pub const misting_at = hours_per_day
pub const soaking_at = 2 * hours_per_day

// A barn's air under each mode. `temperature` is what the cows feel: the air's, less the cooling of
// a wet coat.
pub data Air { temperature: Lanes = [0.0; lanes], humidity: Lanes = [0.0; lanes] }

pub spec fn Air.is_in_range(self) -> Bool {
  every lane in 0..lanes {
    coldest <= @temperature[lane] <= hottest and 0.0 <= @humidity[lane] <= 100.0
  }
}

pub simd fn Outdoors.new(temperature: Hourly, humidity: Hourly) -> Outdoors {
  proved require weather.are_in_range(temperature, humidity)

  var moisture = all_day(0.0), pressures = saturation_pressures(temperature)
  for hour in 0..hours_per_day {
    moisture[hour] = moisture_at(pressures[hour] * humidity[hour] / 100.0)
  }

  // Newton's method finds the wet-bulb temperature. Every lane takes as many steps as the hottest,
  // driest air needs.
  var wet_bulb = copy temperature
  for _ in 0..7 {
    pressures = saturation_pressures(wet_bulb)
    for hour in 0..hours_per_day {
      wet_bulb[hour] =
        better_wet_bulb(wet_bulb[hour], pressures[hour], temperature[hour], moisture[hour])
    }
  }

  var spare_moisture = all_day(0.0)
  for hour in 0..hours_per_day {
    bulb = if wet_bulb[hour] > coldest_wet_bulb { wet_bulb[hour] } else { coldest_wet_bulb }
    depression = positive_part(temperature[hour] - bulb)
    spare_moisture[hour] = depression * (air_specific_heat / latent_heat)
  }

  Outdoors { temperature, moisture, spare_moisture }
}

// What the model needs of a barn, which is the same every day.
pub type Model {
  pub readonly wind: F64,  // m/s
  airflow: F64,            // kg/h
  inverse_airflow: F64,
  crowding: F64,
  herd_warming: F64,
  herd_moisture: F64,
  drying_airflow: F64,
  mist_rating: F64,
}
  claim 400.0 <= @airflow <= 5e9 and identical(@inverse_airflow, 1.0 / @airflow)
  claim 0.0 <= @crowding <= 0.0121
    and 0.0 <= @herd_warming <= 21.9
    and 0.0 <= @herd_moisture <= 0.02
  claim 0.0 <= @drying_airflow <= 45.1 and 0.0 <= @mist_rating <= 1_000_000.0

pub fn Model.new(barn: Barn) -> Model {
  proved require has_enough_air(barn)

  airflow = barn.fan_m3_per_s * air_density * 3600.0
  crowding = F64(barn.cows) / airflow
  wet_airflow = coat_airflow * wet_share(barn.cows, barn.soak_l_per_h)
  Model {
    wind: barn.fan_m3_per_s / (barn.width_m * barn.height_m),
    airflow,
    inverse_airflow: 1.0 / airflow,
    crowding,
    herd_warming: crowding * cow_heat / air_specific_heat,
    herd_moisture: crowding * cow_vapor,
    // Wet coats make the barn more humid, which in turn slows their drying.
    drying_airflow: wet_airflow / (1.0 + crowding * wet_airflow),
    mist_rating: barn.mist_l_per_h,
  }
}

// Also returns the liters that the misters spray.
pub simd fn Model.inside(self, outdoors: Outdoors) -> (Air, Hourly) {
  claim result.0.is_in_range()
  claim every liters in result.1 { 0.0 <= liters <= 1_000_000.0 }

  var air = Air {}, liters = all_day(0.0), moisture: Lanes = [0.0; lanes]
  for hour in 0..hours_per_day {
    invariant every done in 0..hour {
      is_bounded(air.temperature[misting_at + done], moisture[misting_at + done])
        and 0.0 <= liters[done] <= 1_000_000.0
    }

    // Misters are cycled so as to spray no more than would saturate the air.
    saturating = outdoors.spare_moisture[hour] * @airflow
    sprayed = if @mist_rating < saturating { @mist_rating } else { saturating }
    fullness = if @mist_rating < saturating { @mist_rating / saturating } else { 1.0 }
    mist_moisture = sprayed * (1.0 - max_mist_loss * fullness) * @inverse_airflow

    mist_cooling = mist_moisture * (latent_heat / air_specific_heat)
    prove 0.0 <= fullness <= 1.0 and 0.0 <= sprayed <= saturating
    prove 0.0 <= mist_moisture <= outdoors.spare_moisture[hour] + 1e-9
    air.temperature[misting_at + hour] = outdoors.temperature[hour] - mist_cooling + @herd_warming
    moisture[misting_at + hour] = outdoors.moisture[hour] + mist_moisture + @herd_moisture
    liters[hour] = sprayed
  }

  for hour in 0..hours_per_day {
    invariant every lane in 0..lanes {
      if lane < hour or misting_at <= lane < soaking_at + hour {
        is_bounded(air.temperature[lane], moisture[lane])
      }
    }

    temperature = outdoors.temperature[hour] + @herd_warming
    dry_coat_moisture = outdoors.moisture[hour] + @herd_moisture
    air.temperature[fans_at + hour] = temperature
    moisture[fans_at + hour] = dry_coat_moisture

    coat_vapor = @drying_airflow * positive_part(coat_moisture - dry_coat_moisture)
    air.temperature[soaking_at + hour] = temperature - coat_vapor * (latent_heat / cow_conductance)
    moisture[soaking_at + hour] = dry_coat_moisture + @crowding * coat_vapor
  }

  // Soaking doesn't change the air's temperature, so it shares the fans' saturation pressure.
  var unsoaked = [0.0; soaking_at]
  for lane in 0..soaking_at { unsoaked[lane] = air.temperature[lane] }
  saturation = saturation_pressures(unsoaked)
  for lane in 0..soaking_at {
    air.humidity[lane] = relative_humidity(saturation[lane], moisture[lane])
  }

  for hour in 0..hours_per_day {
    air.humidity[soaking_at + hour] =
      relative_humidity(saturation[fans_at + hour], moisture[soaking_at + hour])
  }

  (air, liters)
}

// Returns the share of the time that soakers of this rating keep the cows wet.
fn wet_share(cows: Int, soak_rating: F64) -> F64 {
  claim if cows >= 0 and 0.0 <= soak_rating <= 1_000_000.0 { 0.0 <= result <= 1.0 }

  if cows == 0 { 0.0 } else { min(1.0, soak_rating / (F64(cows) * full_soak)) }
}

// The coefficients of the Magnus formula, from Alduchov and Eskridge (1996).
const magnus_pressure = 0.61094
const magnus_slope = 17.625
const magnus_offset = 243.04

// Each step of this waits for the one before, so all the lanes take a step together.
inline fn saturation_pressures<n>(temperatures: [F64; n]) -> [F64; n] {
  claim every lane in 0..n {
    if coldest <= temperatures[lane] <= hottest { 1e-9 <= result[lane] <= 100.0 }
  }

  claim every lane in 0..n {
    if coldest <= temperatures[lane] <= 60.0 { result[lane] <= 50.0 }
  }

  var exponents = [0.0; n]
  for lane in 0..n {
    exponents[lane] = magnus_slope * temperatures[lane] / (temperatures[lane] + magnus_offset)
  }

  var pressures = vector_exp(exponents)
  for lane in 0..n { pressures[lane] *= magnus_pressure }
  pressures
}

// These are the Taylor series of e^x, from its second-highest power down.
const coefficients = [1.0 / 5040.0, 1.0 / 720.0, 1.0 / 120.0, 1.0 / 24.0, 1.0 / 6.0, 0.5, 1.0, 1.0]

// Works out e^x as (e^(x/64))^64, with no call or branch that would keep a loop scalar. It's good
// to 10 digits from -11 to 11, which covers every temperature that the inputs' ranges allow.
inline fn vector_exp<n>(xs: [F64; n]) -> [F64; n] {
  claim every lane in 0..n { identical(result[lane], lane_exp(xs[lane])) }

  var ys = [0.0; n], powers = [1.0 / 40320.0; n]
  for lane in 0..n { ys[lane] = xs[lane] * (1.0 / 64.0) }
  for term in 0..8 {
    invariant every lane in 0..n { identical(powers[lane], series(ys[lane], term)) }

    for lane in 0..n { powers[lane] = coefficients[term] + ys[lane] * powers[lane] }
  }

  for done in 0..6 {
    invariant every lane in 0..n { identical(powers[lane], squared(series(ys[lane], 8), done)) }

    for lane in 0..n { powers[lane] *= powers[lane] }
  }

  powers
}

inline fn moisture_at(vapor_pressure: F64) -> F64 {
  vapor_to_air_weight * vapor_pressure / (air_pressure - vapor_pressure)
}

// Moisture beyond saturation condenses, so this stops at 100.
inline fn relative_humidity(saturation: F64, moisture: F64) -> F64 {
  claim if 1e-9 <= saturation <= 100.0 and 0.0 <= moisture <= 3.0 { 0.0 <= result <= 100.0 }

  percent = 100.0 * air_pressure * moisture / ((vapor_to_air_weight + moisture) * saturation)
  if percent > 100.0 { 100.0 } else { percent }
}

// At the wet-bulb temperature, the heat that the air has lost evaporates just enough water to
// saturate it.
inline fn better_wet_bulb(guess: F64, pressure: F64, temperature: F64, moisture: F64) -> F64 {
  saturated = moisture_at(pressure)
  imbalance = latent_heat * (saturated - moisture) - air_specific_heat * (temperature - guess)

  shifted = guess + magnus_offset
  saturated_slope = saturated * (air_pressure * magnus_slope * magnus_offset)
    / ((air_pressure - pressure) * shifted * shifted)
  guess - imbalance / (latent_heat * saturated_slope + air_specific_heat)
}

inline fn positive_part(x: F64) -> F64 {
  if x < 0.0 { 0.0 } else { x }
}
