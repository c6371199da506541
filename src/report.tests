import random
import ./formula
import ./barns { Barn }
import ./plain_report
import ./plain_schedule { Entry }
import ./samples
import ./schedule { Priority }
import ./weather { Day }

test "the spells cover exactly the dangerous hours" (seed: u64) {
  var rng = random.new(seed)
  herd = [samples.barn(edit rng), samples.barn(edit rng)]
  hours = samples.every_hour.filter(_ => rng.chance(0.8))
  day = samples.day(edit rng, hours)
  forecasts = samples.forecasts(herd, day, samples.index_formula)
  plan = Schedule(forecasts, day.hours, 68, rng.below(100_000))
  chosen = List.filled_by(herd.size, barn => {
    var figures = Chosen {}
    figures.find(forecasts[barn], plan.modes[barn], day.hours, 8000)
    figures
  })

  dangerous = [0, 1]
    .flat_map(barn => hours.map(hour => (barn, Int(hour), chosen[barn].stress[hour])))
    .filter(((barn, _, stress)) => herd[barn].cows > 0 and stress >= 8000)

  var at = 0
  for spell in dangerous_spells(chosen) {
    covered = dangerous[at..at + spell.end - spell.start]
    for offset, (barn, hour, _) in covered {
      expect barn == spell.barn and hour == spell.start + offset
    }

    expect covered.map(((_, _, stress)) => stress).max() == spell.peak
    at += covered.size
  }

  expect at == dangerous.size
}

// Between them, these give stresses of every sign and width.
table Scale | source: Str           | comfort: Stress | danger: Stress {
  index     | samples.index_formula | 68              | 80
  coarse    | "t / 500"             | 0.04            | 0.07
  signed    | "t - 30 - wind"       | -20             | -0.5
  wide      | "(t - 30)^3 * 0.3"    | -900            | 1000
  huge      | "t * 8000"            | -1_000_000      | 200_000
}

const names: List<Text> = [
  "A",
  "Old shed",
  "牛舎",
  "e\u{301}",
  "Étable du nord, côté forêt et rivière",
]

fn expect_plain_text(herd: [Barn], day: Day, scale: Scale, allowance: Int) {
  stress = formula.parse(scale.source)
  forecasts = samples.forecasts(herd, day, scale.source)
  plan = Schedule(forecasts, day.hours, scale.comfort, allowance)
  entries =
    plain_schedule.entries(plain_schedule.slots(herd, day, stress), scale.comfort, allowance)
  var text = Buffer()
  Report(herd, scale.danger).add_day(edit text, day.date, plan)
  expect text.bytes().utf8_lossy()
    == plain_report.day_text(day.date, herd, entries, allowance, scale.danger)
}

test "a day is printed as the plain version prints it" (seed: u64, scale: Scale) {
  var rng = random.new(seed)
  herd = List.filled_by(rng.between(1, 4), _ => {
    Barn { ..samples.barn(edit rng), name: names[rng.below(names.size)] }
  })

  hours = samples.every_hour.filter(hour => hour == 7 or rng.chance(0.8))
  expect_plain_text(herd, samples.day(edit rng, hours), scale, rng.below(200_000))
}

test "barns that are sized by the cow get the plain version's schedule" (seed: u8) {
  var rng = random.new(u64(seed))
  soak_per_cow = if rng.chance(0.5) { 11.0 } else { 0.0 }
  herd = List.filled_by(8, _ => samples.barn_for(rng.between(100, 900), soak_per_cow))
  expect_plain_text(herd, samples.day(edit rng, samples.every_hour), :index, rng.below(600_000))
}

test "the ends of every range are printed as the plain version prints them" {
  var rng = random.new(1), day = samples.day(edit rng, samples.every_hour)
  for hour in day.hours.list() {
    day.temperature[hour] = [-90.0, -0.04, 0.15, 0.25, 34.95, 60.0][hour / 4]
    day.humidity[hour] = [0.0, 0.5, 50.0, 100.0][hour % 4]
  }

  herd = [
    Barn { ..samples.north, cows: 0 },
    Barn { ..samples.north, cows: 14_000 },
    Barn { ..samples.barn_for(100_000, 10.0), fan_m3_per_s: 1_000_000.0 },
  ]
  expect_plain_text(herd, day, each(Scale.all), each(0, 3_000_000, Int.max_value()))
}

fn loads_and_liters(entries: [Entry], scale: Scale) -> (Int, Int, Int) {
  (
    entries.sum(entry => plain_schedule.danger_load(entry.slot, entry.mode, scale.danger)),
    entries.sum(entry => plain_schedule.heat_load(entry.slot, entry.mode, scale.comfort)),
    entries.sum(entry => entry.slot.under(entry.mode).liters),
  )
}

test "with danger first, a day is as good as the plain version's, and printed alike" (seed: u64) {
  var rng = random.new(seed)
  (scale, is_sized) = (each(Scale.index, :coarse, :signed), rng.chance(0.5))
  herd = List.filled_by(rng.between(1, 6), _ => {
    if is_sized { samples.barn_for(rng.between(100, 900), 11.0) } else { samples.barn(edit rng) }
  })

  day = samples.day(edit rng, samples.every_hour.filter(hour => hour == 7 or rng.chance(0.8)))
  slots = plain_schedule.slots(herd, day, formula.parse(scale.source))
  need = plain_schedule.need(slots, scale.danger)
  allowance = rng.between(0, need + need / 2)
  forecasts = samples.forecasts(herd, day, scale.source)
  plan = Schedule(forecasts, day.hours, scale.comfort, allowance, :danger_first(scale.danger))
  entries = slots.map(slot => Entry { slot, mode: Mode.all[plan.modes[slot.barn][slot.hour]] })
  best = plain_schedule.entries(slots, scale.comfort, allowance, scale.danger)
  expect loads_and_liters(entries, scale) == loads_and_liters(best, scale)

  var text = Buffer()
  Report(herd, scale.danger).add_day(edit text, day.date, plan)
  expect text.bytes().utf8_lossy()
    == plain_report.day_text(day.date, herd, entries, allowance, scale.danger, need)
}

test "drinking comes first, and is printed as the plain version prints it" (seed: u64) {
  var rng = random.new(seed)
  (scale, is_danger_first) = (Scale.index, each(false, true))
  herd = List.filled_by(rng.between(1, 4), _ => samples.barn(edit rng))
  day = samples.day(edit rng, samples.every_hour.filter(hour => hour == 7 or rng.chance(0.8)))
  slots = plain_schedule.slots(herd, day, formula.parse(scale.source))
  forecasts = samples.forecasts(herd, day, scale.source)
  (drinking, left) = (rng.below(3) * rng.below(100_000), rng.below(3) * rng.below(100_000))
  priority: Priority = if is_danger_first { :danger_first(scale.danger) } else { :heat_load }
  need = if is_danger_first {
    some(drinking + plain_schedule.need(slots, scale.danger))
  } else {
    none
  }

  without = Schedule(forecasts, day.hours, scale.comfort, left, priority)
  entries = slots.map(slot => Entry { slot, mode: Mode.all[without.modes[slot.barn][slot.hour]] })
  plan = Schedule(forecasts, day.hours, scale.comfort, drinking + left, priority, drinking)
  var text = Buffer()
  Report(herd, scale.danger).add_day(edit text, day.date, plan)
  expect text.bytes().utf8_lossy()
    == plain_report.day_text(day.date, herd, entries, drinking + left, scale.danger, need, drinking)
}
