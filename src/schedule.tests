import ./climate { fans_at, misting_at, soaking_at }

const noon = 12
const only_noon = HourSet { bits: 1 << noon }

// A barn's forecast for one hour. Misting and soaking are each given as their stress and liters.
fn slot_of(cows: Int, fans: Int, misting: (Int, Int), soaking: (Int, Int)) -> Forecast {
  var slot = Forecast { cows, soaking_liters: i32(soaking.1) }
  slot.stresses[fans_at + noon] = i32(100 * fans)
  slot.stresses[misting_at + noon] = i32(100 * misting.0)
  slot.stresses[soaking_at + noon] = i32(100 * soaking.0)
  slot.misting_liters[noon] = i32(misting.1)
  slot
}

fn modes(slots: [Forecast], allowance: Liters) -> List<Mode> {
  Schedule(slots, only_noon, 68, allowance).modes.map(day => Mode.all[day[noon]])
}

test "an allowance is spent to the last liter, and not one more" {
  slot = slot_of(10, 85, (80, 100), (75, 300))
  expect modes([slot], each(0, 99)) == [:fans]
  expect modes([slot], each(100, 299)) == [:misting]
  expect modes([slot], 300) == [:soaking]
}

test "ties go to the cheaper mode, then the cooler, then the simpler" {
  expect modes([slot_of(10, 85, (80, 101), (80, 100))], 999) == [:soaking]
  expect modes([slot_of(10, 85, (65, 100), (60, 100))], 999) == [:soaking]
  expect modes([slot_of(10, 85, (80, 100), (80, 100))], 999) == [:misting]
  expect modes([slot_of(10, 85, (85, 0), (85, 0))], 999) == [:fans]
}

test "water goes to the larger herd" {
  slots = [slot_of(10, 85, (80, 100), (90, 100)), slot_of(11, 85, (80, 100), (90, 100))]
  expect modes(slots, 199) == [:fans, :misting]
}

test "cooling below comfort isn't worth water" {
  expect modes([slot_of(10, 68, (60, 1), (50, 2))], 999) == [:fans]
  expect modes([slot_of(10, 80, (68, 1), (50, 2))], 999) == [:misting]
}

test "the largest herds, ratings and stresses don't overflow" {
  slot = slot_of(100_000, 1_000_000, (0, 600_001), (-1_000_000, 1_000_000))
  expect Schedule(List.filled(100, slot), only_noon, -1_000_000, 50_700_000).liters == 50_600_001
}

// These ranges are small, so that ties are common.
type Few = Int where 0 <= it <= 6
type NearComfort = Int where 66 <= it <= 74

data Sketch {
  cows: Few,
  fans: NearComfort,
  misting: (NearComfort, Few),
  soaking: (NearComfort, Few),
}

fn load_and_liters(slot: Forecast, mode: Mode) -> (Int, Int) {
  excess = Int(slot.stress(mode.number(), noon)) - 6800
  (if excess > 0 { excess * slot.cows } else { 0 }, slot.liters(mode.number(), noon))
}

// Tries every schedule, and returns the least heat load with the least water that gives it.
fn best_by_trying(slots: [Forecast], allowance: Int) -> (Int, Int) {
  [slot, ..] = slots else return (0, 0)
  var best = (Int.max_value(), 0)
  for mode in Mode.all {
    (load, liters) = load_and_liters(slot, mode)
    if liters > allowance { continue }
    rest = best_by_trying(slots[1..], allowance - liters)
    if (load + rest.0, liters + rest.1) < best { best = (load + rest.0, liters + rest.1) }
  }

  best
}

test "no schedule within the allowance is better" (sketches: [Sketch; 5], thirds: Few) {
  slots = sketches.map(each => slot_of(each.cows, each.fans, each.misting, each.soaking))
  picked = modes(slots, 3 * thirds)
  chosen = List.filled_by(slots.size, at => load_and_liters(slots[at], picked[at]))
  expect (chosen.sum(each => each.0), chosen.sum(each => each.1))
    == best_by_trying(slots, 3 * thirds)
}
