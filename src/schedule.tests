import random
import ./climate { fans_at, misting_at, soaking_at }
import ./samples

const noon = 12
const only_noon = HourSet { bits: 1 << noon }

// A barn's forecast for one hour. Misting and soaking are each given as their stress and liters.
fn slot_of(cows: Int, fans: Int, misting: (Int, Int), soaking: (Int, Int)) -> Forecast {
  var slot = Forecast { cows, soaking_liters: i32(soaking.1) }
  slot.stresses[fans_at + noon] = i32(100 * fans)
  slot.stresses[misting_at + noon] = i32(100 * misting.0)
  slot.stresses[soaking_at + noon] = i32(100 * soaking.0)
  slot.misting_liters[noon] = i32(misting.1)
  slot
}

fn modes(slots: [Forecast], allowance: Liters) -> List<Mode> {
  Schedule(slots, only_noon, 68, allowance).modes.map(day => Mode.all[day[noon]])
}

test "an allowance is spent to the last liter, and not one more" {
  slot = slot_of(10, 85, (80, 100), (75, 300))
  expect modes([slot], each(0, 99)) == [:fans]
  expect modes([slot], each(100, 299)) == [:misting]
  expect modes([slot], 300) == [:soaking]
}

test "cooling gets the last liter that drinking leaves, and not one more" {
  slots = [slot_of(10, 85, (80, 100), (75, 300))]
  for (allowance, liters) in [(1000, 1000), (1099, 1000), (1100, 1100), (Int.max_value(), 1300)] {
    expect Schedule(slots, only_noon, 68, allowance, drinking: 1000).liters == liters
    plan = Schedule(slots, only_noon, 68, allowance, :danger_first(80), drinking: 1000)
    expect plan.liters == liters and plan.need == 1300
  }
}

test "ties go to the cheaper mode, then the cooler, then the simpler" {
  expect modes([slot_of(10, 85, (80, 101), (80, 100))], 999) == [:soaking]
  expect modes([slot_of(10, 85, (65, 100), (60, 100))], 999) == [:soaking]
  expect modes([slot_of(10, 85, (80, 100), (80, 100))], 999) == [:misting]
  expect modes([slot_of(10, 85, (85, 0), (85, 0))], 999) == [:fans]
}

test "water goes to the larger herd" {
  slots = [slot_of(10, 85, (80, 100), (90, 100)), slot_of(11, 85, (80, 100), (90, 100))]
  expect modes(slots, 199) == [:fans, :misting]
}

test "cooling below comfort isn't worth water" {
  expect modes([slot_of(10, 68, (60, 1), (50, 2))], 999) == [:fans]
  expect modes([slot_of(10, 80, (68, 1), (50, 2))], 999) == [:misting]
}

test "the largest herds, ratings and stresses don't overflow" {
  slot = slot_of(100_000, 1_000_000, (0, 600_001), (-1_000_000, 1_000_000))
  expect Schedule(List.filled(100, slot), only_noon, -1_000_000, 50_700_000).liters == 50_600_001
}

// These ranges are small, so that ties are common.
type Few = Int where 0 <= it <= 6
type NearComfort = Int where 66 <= it <= 74

data Sketch {
  cows: Few,
  fans: NearComfort,
  misting: (NearComfort, Few),
  soaking: (NearComfort, Few),
}

fn load_and_liters(slot: Forecast, mode: Mode) -> (Int, Int) {
  excess = Int(slot.stress(mode.number(), noon)) - 6800
  (if excess > 0 { excess * slot.cows } else { 0 }, slot.liters(mode.number(), noon))
}

// Tries every schedule, and returns the least heat load with the least water that gives it.
fn best_by_trying(slots: [Forecast], allowance: Int) -> (Int, Int) {
  [slot, ..] = slots else return (0, 0)
  var best = (Int.max_value(), 0)
  for mode in Mode.all {
    (load, liters) = load_and_liters(slot, mode)
    if liters > allowance { continue }
    rest = best_by_trying(slots[1..], allowance - liters)
    if (load + rest.0, liters + rest.1) < best { best = (load + rest.0, liters + rest.1) }
  }

  best
}

test "no schedule within the allowance is better" (sketches: [Sketch; 5], thirds: Few) {
  slots = sketches.map(each => slot_of(each.cows, each.fans, each.misting, each.soaking))
  picked = modes(slots, 3 * thirds)
  chosen = List.filled_by(slots.size, at => load_and_liters(slots[at], picked[at]))
  expect (chosen.sum(each => each.0), chosen.sum(each => each.1))
    == best_by_trying(slots, 3 * thirds)
}

// What one mode leaves and uses: its danger load, its heat load and its liters. They compare in
// that order, and the danger load is 0 unless danger comes first.
type Loads = (Int, Int, Int)

// Returns each mode's loads in one barn and hour. It reads the lanes themselves, and not through
// the methods that the schedule and its claims use.
fn loads_of(
  forecast: Forecast,
  hour: time.Hour,
  comfort: Stress,
  priority: Priority,
) -> List<Loads> {
  liters = [0, Int(forecast.misting_liters[hour]), Int(forecast.soaking_liters)]
  List.filled_by(3, mode => {
    stress = Int(forecast.stresses[24 * mode + hour])
    above_safe = if priority is :danger_first(level) {
      max(stress - (level - 0.01).units, 0)
    } else {
      0
    }

    (forecast.cows * above_safe, forecast.cows * max(stress - comfort.units, 0), liters[mode])
  })
}

// Returns the least loads that each allowance from 0 to `most` can leave, by a textbook table.
fn least_loads(slots: [List<Loads>], most: Size) -> List<Loads> {
  var least = List<Loads>.filled(most + 1, (0, 0, 0))
  for modes in slots {
    least = List.filled_by(most + 1, allowance => {
      var best = (Int.max_value(), 0, 0)
      for (danger, heat, liters) in modes {
        if liters > allowance { continue }
        rest = least[allowance - liters]
        loads = (danger + rest.0, heat + rest.1, liters + rest.2)
        if loads < best { best = loads }
      }

      best
    })
  }

  least
}

// These go from no water up to enough for everything, and many are at or below the need.
fn some_allowances(edit rng: random.Rng, need: Int, plenty: Int) -> Set<Int> {
  var allowances = Set.of([0, max(need - 1, 0), need, rng.between(need, plenty), plenty])
  for _ in 0..8 { allowances.add(rng.between(0, need)) }
  for _ in 0..12 { allowances.add(rng.between(0, rng.between(0, plenty))) }
  allowances
}

fn expect_best_schedules(
  edit rng: random.Rng,
  day: [Forecast],
  hours: HourSet,
  comfort: Stress,
  priority: Priority = :heat_load,
) {
  slots = day.flat_map(each => hours.list().map(hour => loads_of(each, hour, comfort, priority)))
  plenty = slots.sum(modes => max(modes[1].2, modes[2].2))
  least = least_loads(slots, plenty)
  need = least.find_where(loads => loads.0 == least[plenty].0) else panic("plenty is enough")
  for allowance in some_allowances(edit rng, need, plenty) {
    plan = Schedule(day, hours, comfort, allowance, priority)
    picked = plan.modes.flat_map(barn => hours.list().map(hour => barn[hour]))
    chosen = List.filled_by(slots.size, at => slots[at][picked[at]])
    liters = chosen.sum(each => each.2)
    expect (chosen.sum(each => each.0), chosen.sum(each => each.1), liters) == least[allowance]
    expect plan.liters == liters
    expect plan.need == if priority is :danger_first(_) { some(need) } else { none }
  }
}

fn some_hours(edit rng: random.Rng) -> List<time.Hour> {
  rng.sample(samples.every_hour, min(rng.between(1, 32), 24))
}

// How far the stresses are from comfort, in hundredths. The closer they are, the more ties.
table Spread | units: Int {
  tied       | 2
  close      | 30
  wide       | 5000
}

fn made_up_day(edit rng: random.Rng, spread: Spread) -> (List<Forecast>, HourSet) {
  var hours = HourSet {}
  for hour in some_hours(edit rng) { hours.add(hour) }
  day = List.filled_by(rng.between(1, 5), _ => {
    var forecast = Forecast { cows: rng.below(7), soaking_liters: i32(rng.below(12)) }
    for hour in hours.list() {
      forecast.misting_liters[hour] = i32(rng.below(12))
      for first in [fans_at, misting_at, soaking_at] {
        forecast.stresses[first + hour] = i32(6800 + rng.between(-spread.units / 2, spread.units))
      }
    }

    forecast
  })

  (day, hours)
}

test "no schedule for a day of several barns is better" (seed: u64, spread: Spread) {
  var rng = random.new(seed)
  (day, hours) = made_up_day(edit rng, spread)
  expect_best_schedules(edit rng, day, hours, 68)
}

// The herds are small, to keep the table short. Those that are sized by the cow give many ties.
fn modeled_day(edit rng: random.Rng) -> (List<Forecast>, HourSet) {
  weather = samples.day(edit rng, some_hours(edit rng))
  soak_per_cow = if rng.chance(0.5) { 11.0 } else { 0.0 }
  herd = List.filled_by(rng.between(2, 4), _ => {
    barn = samples.barn_for(rng.between(1, 6), soak_per_cow)
    if rng.chance(0.5) { barn } else { barns.Barn { ..barn, mist_l_per_h: 60.0 * rng.float() } }
  })

  (samples.forecasts(herd, weather, samples.index_formula), weather.hours)
}

test "no schedule for the model's own forecasts is better" (seed: u64) {
  var rng = random.new(seed)
  (day, hours) = modeled_day(edit rng)
  expect_best_schedules(edit rng, day, hours, Stress(rng.between(55, 85)))
}

test "the table agrees with trying every schedule" (sketches: [Sketch; 5], thirds: Few) {
  slots = sketches.map(each => slot_of(each.cows, each.fans, each.misting, each.soaking))
  least = least_loads(slots.map(slot => loads_of(slot, noon, 68, :heat_load)), 3 * thirds)
  (load, liters) = best_by_trying(slots, 3 * thirds)
  expect least[3 * thirds] == (0, load, liters)
}

test "with danger first, no schedule for several barns is better" (seed: u64, spread: Spread) {
  var rng = random.new(seed)
  (day, hours) = made_up_day(edit rng, spread)
  danger = forecast.Points.units(6800 + rng.between(1, spread.units))
  expect_best_schedules(edit rng, day, hours, 68, :danger_first(danger))
}

test "with danger first, no schedule for the model's own forecasts is better" (seed: u64) {
  var rng = random.new(seed)
  (day, hours) = modeled_day(edit rng)
  comfort = rng.between(55, 80)
  danger = Stress(comfort + rng.between(1, 15))
  expect_best_schedules(edit rng, day, hours, Stress(comfort), :danger_first(danger))
}

test "with danger first, the largest herds, ratings and stresses don't overflow" {
  slots = List.filled(100, slot_of(100_000, 1_000_000, (0, 600_001), (-1_000_000, 1_000_000)))
  for (danger, liters, need) in [
    (Stress(-999_999), 50_600_001, 100_000_000),
    (Stress(1_000_000), 50_400_084, 60_000_100),
  ] {
    plan = Schedule(slots, only_noon, -1_000_000, 50_700_000, :danger_first(danger))
    expect plan.liters == liters and plan.need == need
  }
}

// Every stress is 0 in an hour with no weather, and here that's above danger.
test "an hour with no weather needs no water" {
  expect Schedule([slot_of(10, -5, (-20, 7), (-30, 9))], only_noon, -40, 0, :danger_first(-10)).need
    == 7
}
