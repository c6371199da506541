// The plain version of the report, which has the library format every cell and table.
import time
import unicode
import ./barns { Barn }
import ./climate { Mode }
import ./forecast { Stress }
import ./plain_schedule { Entry }

table Danger       | remedy: Str {
  short_of_water   | "more water would fix it"
  beyond_equipment | "no mode cools enough"
}

fn danger(entry: Entry, threshold: Stress) -> Danger? {
  if entry.slot.cows == 0 or entry.slot.under(entry.mode).stress < threshold { return none }
  can_be_safe = Mode.all.any(mode => entry.slot.under(mode).stress < threshold)
  if can_be_safe { :short_of_water } else { :beyond_equipment }
}

// Hours in a row, up to but not including `end`, in which one barn is in the same danger.
type Spell { barn: Size, start: Int, end: Int, danger: Danger, peak: Stress, least_peak: Stress }

fn dangerous_spells(entries: [Entry], threshold: Stress) -> List<Spell> {
  var spells = List<Spell>()
  for entry in entries {
    kind = danger(entry, threshold) else continue
    (barn, hour) = (entry.slot.barn, entry.slot.hour)
    stress = entry.slot.under(entry.mode).stress
    coolest = entry.slot.outcomes.map(each => each.stress).min() else panic("there are modes")
    if edit spells.last() is some(last)
        and last.barn == barn
        and last.end == hour
        and last.danger == kind {
      last.end += 1
      last.peak = max(last.peak, stress)
      last.least_peak = max(last.least_peak, coolest)
    } else {
      spells.push(Spell {
        barn,
        start: hour,
        end: hour + 1,
        danger: kind,
        peak: stress,
        least_peak: coolest,
      })
    }
  }

  spells
}

pub fn day_text(
  date: time.Date,
  barns: [Barn],
  entries: [Entry],
  allowance: Int,
  threshold: Stress,
  need: Int? = none,
  drinking: Int? = none,
) -> Text {
  liters = entries.sum(entry => entry.slot.under(entry.mode).liters) + (drinking else 0)
  var text = "{date}: {liters.with_commas()} of {allowance.with_commas()} liters"
  if drinking is some(drunk) { text += ", {drunk.with_commas()} of them for drinking" }
  text += "\n"
  if need is some(needed) {
    text += "Danger needs {needed.with_commas()} liters: "
    text += if allowance >= needed {
      "{(allowance - needed).with_commas()} to spare.\n"
    } else {
      "{(needed - allowance).with_commas()} short.\n"
    }
  }

  text += "\n"
  text += schedule_table(barns, entries, threshold)
  text += "\n"

  spells = dangerous_spells(entries, threshold)
  if spells.is_empty() {
    text += "No dangerous hours on {date}.\n"
  } else {
    count = spells.sum(spell => spell.end - spell.start)
    text += "{count.with_noun("dangerous barn-hour", "dangerous barn-hours")} on {date}:\n"
    text += spell_table(barns, spells)
  }

  spans = missing_spans(entries)
  if not spans.is_empty() { text += "Not checked: no weather for {spans.join(", ")}.\n" }
  for barn in barns.filter(barn => barn.cows == 0) {
    text += "Not checked: no cows in {barn.name}.\n"
  }

  text
}

// What lies between one hour that has a row and the next, or an end of the day.
fn missing_spans(entries: [Entry]) -> List<Text> {
  var spans = List<Text>(), start = 0
  for hour in 0..=24 {
    if hour < 24 and not entries.any(entry => entry.slot.hour == hour) { continue }
    if start < hour { spans.push("{clock(start)}-{clock(hour)}") }
    start = hour + 1
  }

  spans
}

fn schedule_table(barns: [Barn], entries: [Entry], threshold: Stress) -> Text {
  var rows: List<List<Text>> = [["Barn", "Hour", "Mode", "Liters", "Temp C", "RH %", "Stress"]]
  for entry in entries {
    outcome = entry.slot.under(entry.mode)
    var row: List<Text> = [
      barns[entry.slot.barn].name,
      clock(entry.slot.hour),
      entry.mode.name,
      outcome.liters.with_commas(),
      temperature_text(outcome.temperature),
      outcome.humidity.to_fixed(0),
      outcome.stress.text(),
    ]
    if danger(entry, threshold) is not none { row.push("DANGER") }
    rows.push(row)
  }

  unicode.format_table(rows, [:left, :left, :left, :right, :right, :right, :right])
}

pub fn temperature_text(celsius: F64) -> Text {
  text = celsius.to_fixed(1)
  if text == "-0.0" { "0.0" } else { text }
}

fn spell_table(barns: [Barn], spells: [Spell]) -> Text {
  var rows = List<List<Text>>()
  for spell in spells {
    hours = "{clock(spell.start)}-{clock(spell.end)}"
    var remedy = "{spell.danger.remedy}"
    if spell.danger is :beyond_equipment and spell.least_peak < spell.peak {
      remedy += ", but more water would lower the peak to {spell.least_peak}"
    }

    rows.push([barns[spell.barn].name, hours, "peak {spell.peak}", remedy])
  }

  unicode.format_table(rows, [])
}

fn clock(hour: Int) -> Text { "{hour.zero_pad(2)}:00" }
