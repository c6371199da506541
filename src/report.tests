import random
import ./forecast
import ./formula
import ./samples

test "the spells cover exactly the dangerous hours" (seed: u64) {
  var rng = random.new(seed)
  herd = [samples.barn(edit rng), samples.barn(edit rng)]
  hours = samples.every_hour.filter(_ => rng.chance(0.8))
  slots = forecast.slots(herd, samples.day(edit rng, hours), formula.parse(samples.index_formula))
  plan = Schedule(slots, 68, rng.below(100_000))
  dangerous = plan.entries.filter(entry => entry.slot.under(entry.mode).stress >= 80)

  var at = 0
  for spell in dangerous_spells(plan.entries, 80) {
    covered = dangerous[at..at + spell.end - spell.start]
    for offset, entry in covered {
      expect entry.slot.barn == spell.barn and entry.slot.hour == spell.start + offset
    }

    expect covered.map(entry => entry.slot.under(entry.mode).stress).max() == spell.peak
    at += covered.size
  }

  expect at == dangerous.size
}
