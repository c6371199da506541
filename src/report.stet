// Writes a day's schedule, and the hours that it leaves dangerous.
import time
import unicode
import ./barns { Barn }
import ./climate { Mode }
import ./forecast { Forecast, Points, Stress }
import ./schedule { Schedule }

table Danger       | remedy: Str {
  short_of_water   | "more water would fix it"
  beyond_equipment | "no mode cools enough"
}

type Entry { barn: Size, hour: time.Hour, mode: Mode, forecast: read Forecast }

fn Entry.stress(self) -> Stress { Points.units(@forecast.stress(@mode, @hour)) }

fn entries_of(plan: Schedule) -> List<Entry> {
  hours = plan.hours.list()
  var entries = List<Entry>()
  for barn, modes in plan.modes {
    for hour in hours {
      entries.push(Entry { barn, hour, mode: modes[hour], forecast: plan.forecasts[barn] })
    }
  }

  entries
}

fn danger(entry: Entry, threshold: Stress) -> Danger? {
  tested claim (result is none) == (entry.stress() < threshold)
  tested claim (result is some(:beyond_equipment))
    == every mode: Mode { entry.forecast.stress(mode, entry.hour) >= threshold.units }

  if entry.stress() < threshold { return none }
  can_be_safe = Mode.all.any(mode => entry.forecast.stress(mode, entry.hour) < threshold.units)
  if can_be_safe { :short_of_water } else { :beyond_equipment }
}

// Hours in a row, up to but not including `end`, in which one barn is in the same danger.
type Spell { barn: Size, start: Int, end: Int, danger: Danger, peak: Stress }

fn dangerous_spells(entries: [Entry], threshold: Stress) -> List<Spell> {
  var spells = List<Spell>()
  for entry in entries {
    kind = danger(entry, threshold) else continue
    (barn, hour) = (entry.barn, entry.hour)
    stress = entry.stress()
    if edit spells.last() is some(last)
        and last.barn == barn
        and last.end == hour
        and last.danger == kind {
      last.end += 1
      last.peak = max(last.peak, stress)
    } else {
      spells.push(Spell { barn, start: hour, end: hour + 1, danger: kind, peak: stress })
    }
  }

  spells
}

pub fn day_text(date: time.Date, barns: [Barn], plan: Schedule, threshold: Stress) -> Text {
  entries = entries_of(plan)
  var text = "{date}: {plan.liters.with_commas()} of {plan.allowance.with_commas()} liters\n\n"
  text += schedule_table(barns, entries, threshold)
  text += "\n"

  spells = dangerous_spells(entries, threshold)
  if spells.is_empty() { return text + "No dangerous hours on {date}.\n" }

  count = spells.sum(spell => spell.end - spell.start)
  text += "{count.with_noun("dangerous barn-hour", "dangerous barn-hours")} on {date}:\n"
  text + spell_table(barns, spells)
}

fn schedule_table(barns: [Barn], entries: [Entry], threshold: Stress) -> Text {
  var rows: List<List<Text>> = [["Barn", "Hour", "Mode", "Liters", "Temp C", "RH %", "Stress"]]
  for entry in entries {
    air = entry.forecast.under(entry.mode).air
    var row: List<Text> = [
      barns[entry.barn].name,
      clock(entry.hour),
      entry.mode.name,
      Int(entry.forecast.liters(entry.mode, entry.hour)).with_commas(),
      air.temperature[entry.hour].to_fixed(1),
      air.humidity[entry.hour].to_fixed(0),
      entry.stress().text(),
    ]
    if danger(entry, threshold) is not none { row.push("DANGER") }
    rows.push(row)
  }

  unicode.format_table(rows, [:left, :left, :left, :right, :right, :right, :right])
}

fn spell_table(barns: [Barn], spells: [Spell]) -> Text {
  var rows = List<List<Text>>()
  for spell in spells {
    hours = "{clock(spell.start)}-{clock(spell.end)}"
    rows.push([barns[spell.barn].name, hours, "peak {spell.peak}", spell.danger.remedy])
  }

  unicode.format_table(rows, [])
}

fn clock(hour: Int) -> Text { "{hour.zero_pad(2)}:00" }
