// Writes a day's text. This file has its heading and what the parts share. The parts write its
// table, its dangerous spells and what it couldn't check, and report_text.stet says what all of
// that has to be.
part report_table, report_spells, report_unchecked, report_text, proofs/report

import time
import unicode
import ./barns { Barn, HourlyLiters }
import ./buffer { Buffer }
import ./cells { Block, Group, block, block_of, clock, left_aligned, right_aligned, stress_text }
import ./climate { Mode, ModeNumber }
import ./forecast { Forecast, Hundredths, Points, Stress, hundredths }
import ./hours { HourSet, all_day, hours_per_day, to_whole, whole_day }
import ./schedule { Modes, Schedule }

// A barn's name, and then enough spaces to fill the widest name's column in whole blocks.
type NameCell { bytes: List<u8>, size: Size, width: Int }
  claim @size <= @bytes.size and every at in @size..@bytes.size { @bytes[at] == ' ' }

fn NameCell.text(self) -> [u8] { @bytes[..@size] }

fn NameCell.new(name: Str, column_width: Int) -> NameCell {
  claim result.text() == name and result.width == unicode.display_width(name)

  var bytes = copy name.bytes
  bytes.grow_to((name.size + column_width + gap).round_up(block), ' ')
  NameCell { bytes, size: name.size, width: unicode.display_width(name) }
}

// Returns the bytes that it takes in a column, with the gap after it.
fn NameCell.size_in(self, column_width: Int) -> Size { @size + column_width - @width + gap }

inline fn NameCell.write(self, edit out: [u8], size: Size) {
  proved require size >= @size
  claim size <= out.size and out[..size] == left_aligned(@text(), size)

  out[..block].copy_from(@bytes[..block])
  var done = block
  while done < size {
    out[done..done + block].copy_from(@bytes[done..done + block])
    done += block
  }
}

const gap = 2

pub type Report { names: List<NameCell>, name_width: Int, threshold: Hundredths }
  claim every name in @names { name.width <= @name_width }

pub spec fn Report.barn_count(self) -> Int { @names.size }

pub fn Report.new(barns: [Barn], danger: Stress) -> Report {
  claim result.threshold == danger.units and result.names.size == barns.size
  claim every at, barn in barns { result.names[at].text() == barn.name }

  var name_width = "Barn".size
  for barn in barns {
    name_width = max(name_width, unicode.display_width(barn.name))
  }

  Report {
    names: barns.map(barn => NameCell(barn.name, name_width)),
    name_width,
    threshold: hundredths(danger),
  }
}

pub fn Report.add_day(self, edit out: Buffer, date: time.Date, plan: Schedule) {
  proved require every forecast in plan.forecasts { forecast.air.is_in_range() }

  proved require @barn_count() == plan.modes.size
  claim (old out).bytes().is_prefix_of(out.bytes())
  claim @is_day_text(out.bytes()[(old out).bytes().size..], date, plan)

  var chosen = List.filled(plan.modes.size, Chosen {})
  for barn in 0..chosen.size {
    invariant chosen.size == plan.modes.size and @are_from_plan(chosen[..barn], plan)

    chosen[barn].find(plan.forecasts[barn], plan.modes[barn], plan.hours, @threshold)
  }

  layout = Layout(chosen)
  spells = dangerous_spells(chosen)
  widths = SpellWidths(@names, spells)
  gaps = weather_gaps(plan.hours)
  out.add(@heading(date, plan, layout))
  @add_table(edit out, plan, chosen, layout)
  out.add(spells_heading(date, spells.sum(spell => spell.end - spell.start)))
  add_spells(edit out, @names, spells, widths)
  add_gaps(edit out, gaps)
  @add_empty_barns(edit out, plan)
  proof day_is_written(
    self,
    out.bytes()[(old out).bytes().size..],
    date,
    plan,
    chosen,
    layout,
    spells,
    widths,
    gaps,
  )
}

fn Report.heading(self, date: time.Date, plan: Schedule, layout: Layout) -> Text {
  claim result == @heading_text(date, plan, layout)

  barn = "Barn{padding("Barn", @name_width + gap)}"
  "{date.text()}: {plan.liters.with_commas()} of {plan.allowance.with_commas()} liters"
    + drinking_words(plan)
    + "\n"
    + need_line(plan)
    + "\n"
    + layout.line(barn, "Hour ", "Mode", "Liters", "Temp C", "RH %", "Stress")
    + "\n"
}

fn drinking_words(plan: Schedule) -> Text {
  claim result == drinking_text(plan)

  drinking = plan.drinking else return ""
  ", {drinking.with_commas()} of them for drinking"
}

fn need_line(plan: Schedule) -> Text {
  claim result == need_text(plan)

  need = plan.need else return ""
  verdict = if need > plan.allowance { "short" } else { "to spare" }
  difference = (need - plan.allowance).abs()
  "Danger needs {need.with_commas()} liters: {difference.with_commas()} {verdict}.\n"
}

// One barn's figures under the modes that were chosen for it.
type Chosen {
  liters: [HourlyLiters; hours_per_day] = [0; hours_per_day],
  stress: [Hundredths; hours_per_day] = [0; hours_per_day],
  coolest: [Hundredths; hours_per_day] = [0; hours_per_day],  // the least stress of any mode
  watered: HourSet = HourSet {},
  dangerous: HourSet = HourSet {},
  beyond_equipment: HourSet = HourSet {},
}

simd fn Chosen.find(
  edit self,
  forecast: Forecast,
  modes: Modes,
  hours: HourSet,
  threshold: Hundredths,
) {
  claim @describes(forecast, modes, hours, threshold)

  for hour in 0..hours_per_day {
    @liters[hour] = forecast.liters(modes[hour], hour)
    @stress[hour] = forecast.stress(modes[hour], hour)
    @coolest[hour] = min(
      forecast.stress(Mode.fans.number(), hour),
      min(
        forecast.stress(Mode.misting.number(), hour),
        forecast.stress(Mode.soaking.number(), hour),
      ),
    )
  }

  @watered = HourSet.where_true(hour => modes[hour] != Mode.fans.number())
  too_hot = HourSet.where_true(hour => @stress[hour] >= threshold)
  @dangerous = HourSet { bits: if forecast.cows == 0 { 0 } else { hours.bits & too_hot.bits } }
  @beyond_equipment = HourSet.where_true(hour => @coolest[hour] >= threshold)
}

type Width = Int where 4 <= it <= 11

inline fn stress_width(stress: Hundredths) -> Width {
  claim result == stress_text(stress).size

  Int(max(stress.abs(), 100)).ilog10() + 2 + Int(stress < 0)
}
