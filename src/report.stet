// Writes a day's schedule, and the hours that it leaves dangerous.
import time
import unicode
import ./barns { Barn, HourlyLiters }
import ./buffer { Buffer }
import ./cells { Block, Group, block, block_of, clock }
import ./climate { Mode, ModeNumber }
import ./forecast { Forecast, Hundredths, Points, Stress, hundredths }
import ./hours { HourSet, all_day, hours_per_day, store_whole, whole_day }
import ./schedule { Modes, Schedule }

// A barn's name, and then enough spaces to fill the widest name's column in whole blocks.
type Name { blocks: List<Block>, size: Size, width: Int }

fn Name.new(name: Str, column_width: Int) -> Name {
  padded = name + " ".repeat(column_width + gap)
  blocks = padded.bytes.chunks(block).map(part => {
    var bytes: Block = [' '; block]
    bytes[..part.size].copy_from(part)
    bytes
  })

  Name { blocks, size: name.size, width: unicode.display_width(name) }
}

// Returns the bytes that it takes in a column, with the gap after it.
fn Name.size_in(self, column_width: Int) -> Size { @size + column_width - @width + gap }

inline fn Name.write(self, edit out: [u8], at: Size, size: Size) {
  out[at..at + block].copy_from(@blocks[0])
  var done = block
  while done < size {
    out[at + done..at + done + block].copy_from(@blocks[done / block])
    done += block
  }
}

const gap = 2

pub type Report { names: List<Name>, name_width: Int, threshold: Hundredths }

pub fn Report.new(barns: [Barn], danger: Stress) -> Report {
  var name_width = "Barn".size
  for barn in barns {
    name_width = max(name_width, unicode.display_width(barn.name))
  }

  Report {
    names: barns.map(barn => Name(barn.name, name_width)),
    name_width,
    threshold: hundredths(danger),
  }
}

pub fn Report.add_day(self, edit out: Buffer, date: time.Date, plan: Schedule) {
  var chosen = List.filled(plan.modes.size, Chosen {})
  for barn in 0..chosen.size {
    chosen[barn].find(plan.forecasts[barn], plan.modes[barn], plan.hours, @threshold)
  }

  layout = Layout(chosen)
  day = date.text()
  out.add("{day}: {plan.liters.with_commas()} of {plan.allowance.with_commas()} liters\n\n")
  out.add(
    layout.line(
      "Barn".pad_end(@name_width + gap),
      "Hour ",
      "Mode",
      "Liters",
      "Temp C",
      "RH %",
      "Stress",
    )
  )
  out.add("\n")
  var places = Places {}
  for barn, name in @names {
    size = name.size_in(@name_width)
    if layout.fits_cells {
      places.find(plan.forecasts[barn], plan.modes[barn], chosen[barn])
      out.add_with(hours_per_day * (size + row_room), (edit room) => {
        write_rows(edit room, name, size, layout, plan.hours, places)
      })
    } else {
      add_wide_rows(
        edit out,
        name,
        size,
        layout,
        plan.hours,
        plan.forecasts[barn],
        plan.modes[barn],
        chosen[barn],
      )
    }
  }

  count = chosen.sum(each => each.dangerous.count())
  if count == 0 {
    out.add("\nNo dangerous hours on {day}.\n")
  } else {
    out.add("\n{count.with_noun("dangerous barn-hour", "dangerous barn-hours")} on {day}:\n")
    add_spells(edit out, @names, dangerous_spells(chosen))
  }
}

// One barn's figures under the modes that were chosen for it.
type Chosen {
  liters: [HourlyLiters; hours_per_day] = [0; hours_per_day],
  stress: [Hundredths; hours_per_day] = [0; hours_per_day],
  watered: HourSet = HourSet {},
  dangerous: HourSet = HourSet {},
  beyond_equipment: HourSet = HourSet {},
}

spec fn Chosen.describes(
  self,
  forecast: Forecast,
  modes: Modes,
  hours: HourSet,
  threshold: Hundredths,
) -> Bool {
  @dangerous.bits <= whole_day.bits and every hour: time.Hour {
    @liters[hour] == forecast.liters(modes[hour], hour)
      and @stress[hour] == forecast.stress(modes[hour], hour)
      and @watered.has(hour) == (modes[hour] != Mode.fans.number())
      and @dangerous.has(hour)
        == (hours.has(hour) and forecast.stress(modes[hour], hour) >= threshold)
      and @beyond_equipment.has(hour)
        == every mode: ModeNumber { forecast.stress(mode, hour) >= threshold }
  }
}

simd fn Chosen.find(
  edit self,
  forecast: Forecast,
  modes: Modes,
  hours: HourSet,
  threshold: Hundredths,
) {
  claim @describes(forecast, modes, hours, threshold)

  for hour in 0..hours_per_day {
    @liters[hour] = forecast.liters(modes[hour], hour)
    @stress[hour] = forecast.stress(modes[hour], hour)
  }

  @watered = HourSet.where_true(hour => modes[hour] != Mode.fans.number())
  @dangerous = HourSet {
    bits: hours.bits & HourSet.where_true(hour => @stress[hour] >= threshold).bits,
  }

  @beyond_equipment = HourSet.where_true(hour => {
    min(
      forecast.stress(Mode.fans.number(), hour),
      min(
        forecast.stress(Mode.misting.number(), hour),
        forecast.stress(Mode.soaking.number(), hour),
      ),
    ) >= threshold
  })
}

type Width = Int where 4 <= it <= 11

// The widths of the columns that vary. No temperature or humidity is wider than its heading.
type Layout { mode: Width, liters: Width, stress: Width, fits_cells: Bool }

simd fn Layout.new(chosen: [Chosen]) -> Layout {
  var liters: [HourlyLiters; hours_per_day] = [0; hours_per_day], is_watered = false
  var lows: [Hundredths; hours_per_day] = [0; hours_per_day]
  var highs: [Hundredths; hours_per_day] = [0; hours_per_day]
  for each in chosen {
    is_watered |= each.watered.bits != 0
    for hour in 0..hours_per_day {
      liters[hour] = max(liters[hour], each.liters[hour])
      lows[hour] = min(lows[hour], each.stress[hour])
      highs[hour] = max(highs[hour], each.stress[hour])
    }
  }

  var most = 0, low: Hundredths = 0, high: Hundredths = 0
  for hour in 0..hours_per_day {
    (most, low, high) = (max(most, liters[hour]), min(low, lows[hour]), max(high, highs[hour]))
  }

  Layout {
    mode: if is_watered { "misting".size } else { "fans".size },
    liters: max("Liters".size, most.with_commas().size),
    stress: max("Stress".size, max(stress_width(low), stress_width(high))),
    fits_cells: most <= cells.max_liters and max(-low, high) <= cells.max_hundredths,
  }
}

inline fn stress_width(stress: Hundredths) -> Width {
  Int(max(stress.abs(), 100)).ilog10() + 2 + Int(stress < 0)
}

fn Layout.line(
  self,
  name: Str,
  hour: Str,
  mode: Str,
  liters: Str,
  temperature: Str,
  humidity: Str,
  stress: Str,
) -> Text {
  "{name}{hour}  {mode.pad_end(@mode)}  {liters.pad_start(@liters)}  {temperature.pad_start(6)}  "
    + "{humidity.pad_start(4)}  {stress.pad_start(@stress)}"
}

const hours_and_modes: [Block; 3 * hours_per_day] =
  cells.table_of(at => { block_of("{clock(at / 3)}  {Mode.all[at % 3].name}") })

const endings: [u64; 2] = [cells.word("\n       "), cells.word("  DANGER")]

// This is more than a row stores after its name.
const row_room = 72

// Where a barn's cells are in their tables.
type Places {
  thousands: [Group; hours_per_day] = [0; hours_per_day],
  liters: [Group; hours_per_day] = [0; hours_per_day],
  points: [u32; hours_per_day] = [0; hours_per_day],
  hundredths: [Group; hours_per_day] = [0; hours_per_day],
  temperature: [cells.Temperature; hours_per_day] = [0; hours_per_day],
  humidity: [cells.Percent; hours_per_day] = [0; hours_per_day],
  start: [Start; hours_per_day] = [0; hours_per_day],
  ending: [Ending; hours_per_day] = [0; hours_per_day],
}

type Start = i32 where 0 <= it < 3 * hours_per_day
type Ending = i32 where 0 <= it <= 1

simd fn Places.find(edit self, forecast: Forecast, modes: Modes, chosen: Chosen) {
  for hour in 0..hours_per_day {
    (thousands, rest) = cells.liters(chosen.liters[hour])
    @thousands[hour] = thousands
    @liters[hour] = rest
  }

  for hour in 0..hours_per_day {
    (whole, decimals) = cells.stress(chosen.stress[hour])
    @points[hour] = whole
    @hundredths[hour] = decimals
  }

  for hour in 0..hours_per_day {
    @start[hour] = 3 * i32(hour) + modes[hour]
    @ending[hour] = i32((chosen.dangerous.bits >> hour) & 1)
  }

  find_air(forecast, modes, edit @temperature, edit @humidity)
}

simd fn find_air(
  forecast: Forecast,
  modes: Modes,
  edit temperatures: [cells.Temperature; hours_per_day],
  edit percents: [cells.Percent; hours_per_day],
) {
  var celsius = all_day(0.0), humidity = all_day(0.0)
  for hour in 0..hours_per_day {
    celsius[hour] = forecast.temperature(modes[hour], hour)
    humidity[hour] = forecast.humidity(modes[hour], hour)
  }

  for hour in 0..hours_per_day {
    celsius[hour] = cells.temperature(celsius[hour])
    humidity[hour] = humidity[hour].round()
  }

  store_whole(celsius, 0, 2047, (hour, place) => { temperatures[hour] = place })
  store_whole(humidity, 0, 100, (hour, percent) => { percents[hour] = percent })
}

// The cells are stored from left to right, and each overwrites any padding after the one before.
// Returns the size of the rows.
simd fn write_rows(
  edit out: [u8],
  name: Name,
  name_size: Size,
  layout: Layout,
  hours: HourSet,
  places: Places,
) -> Size {
  require out.size >= hours_per_day * (name_size + row_room)

  // The usual shape gets a copy of the loop in which every offset is a constant.
  if name_size <= block and hours == whole_day and layout == usual_layout {
    first_block = name.blocks[0]
    write_rows_with(
      edit out,
      name_size,
      usual_layout,
      whole_day,
      places,
      (edit bytes) => bytes[..block].copy_from(first_block),
    )
  } else {
    write_rows_with(
      edit out,
      name_size,
      layout,
      hours,
      places,
      (edit bytes) => name.write(edit bytes, 0, name_size),
    )
  }
}

const usual_layout = Layout { mode: 7, liters: 6, stress: 6, fits_cells: true }

inline fn write_rows_with(
  edit out: [u8],
  name_size: Size,
  layout: Layout,
  hours: HourSet,
  places: Places,
  write_name: fn(edit [u8]),
) -> Size {
  liters_end = "00:00".size + gap + layout.mode + gap + layout.liters
  stress_end = liters_end + 14 + gap + layout.stress
  var at: Size = 0
  for hour in 0..hours_per_day {
    if not hours.has(hour) { continue }
    write_name(edit out[at..])
    at += name_size

    ending = places.ending[hour]
    edit row = out[at..at + row_room]
    row[..block].copy_from(hours_and_modes[places.start[hour]])
    row.store_le32(liters_end - 8, cells.text_of(places.thousands[hour]))
    row.store_le32(liters_end - 4, cells.text_of(places.liters[hour]))
    row.store_le64(liters_end, cells.temperatures[places.temperature[hour]])
    row.store_le64(liters_end + 8, cells.percents[places.humidity[hour]])
    row.store_le32(stress_end - 7, cells.text_of(places.points[hour]))
    row.store_le32(stress_end - 3, cells.text_of(places.hundredths[hour]))
    row.store_le64(stress_end, endings[ending])
    row[stress_end + 8] = '\n'
    at += stress_end + 1 + 8 * ending
  }

  at
}

// This is for a day with a figure that's too large for the tables of cells.
fn add_wide_rows(
  edit out: Buffer,
  name: Name,
  name_size: Size,
  layout: Layout,
  hours: HourSet,
  forecast: Forecast,
  modes: Modes,
  chosen: Chosen,
) {
  for hour, mode in modes {
    if not hours.has(hour) { continue }
    out.add_with(name_size + block, (edit room) => {
      name.write(edit room, 0, name_size)
      name_size
    })

    out.add(
      layout.line(
        "",
        clock(hour),
        Mode.all[mode].name,
        Int(chosen.liters[hour]).with_commas(),
        forecast.temperature(mode, hour).to_fixed(1),
        forecast.humidity(mode, hour).to_fixed(0),
        Points.units(chosen.stress[hour]).text(),
      )
    )
    out.add(if chosen.dangerous.has(hour) { "  DANGER\n" } else { "\n" })
  }
}

// Hours in a row, up to but not including `end`, in which one barn is in the same danger.
type Spell { barn: Size, start: time.Hour, end: Int, is_beyond_equipment: Bool, peak: Hundredths }

// All of its hours are dangerous for the reason that it gives, and its peak is the worst of them.
spec fn Spell.is_true_of(self, chosen: Chosen) -> Bool {
  @start < @end <= hours_per_day
    and (every hour in @start..@end {
      chosen.dangerous.has(hour)
        and chosen.beyond_equipment.has(hour) == @is_beyond_equipment
        and chosen.stress[hour] <= @peak
    })
    and any hour in @start..@end { chosen.stress[hour] == @peak }
}

spec fn is_listed(spells: [Spell], barn: Int, hour: Int) -> Bool {
  any spell in spells { spell.barn == barn and spell.start <= hour < spell.end }
}

// The spells are true, and are in order, so that no hour is in two.
spec fn are_true(spells: [Spell], chosen: [Chosen]) -> Bool {
  (every spell in spells {
    spell.barn < chosen.size and spell.is_true_of(chosen[spell.barn])
  }) and every at in 1..spells.size { spells[at - 1].ends_by(spells[at].barn, spells[at].start) }
}

spec fn Spell.ends_by(self, barn: Int, hour: Int) -> Bool {
  @barn < barn or (@barn == barn and @end <= hour)
}

spec fn list_every_danger(spells: [Spell], chosen: [Chosen]) -> Bool {
  every barn, each in chosen {
    every hour: time.Hour {
      if each.dangerous.has(hour) { is_listed(spells, barn, hour) }
    }
  }
}

simd fn dangerous_spells(chosen: [Chosen]) -> List<Spell> {
  proved require every each in chosen { each.dangerous.bits <= whole_day.bits }
  claim are_true(result, chosen) and list_every_danger(result, chosen)

  var spells = List<Spell>()
  for barn, each in chosen {
    invariant are_true(spells, chosen) and list_every_danger(spells, chosen[..barn])
    invariant if spells.last() is some(last) { last.barn < barn }

    var left = each.dangerous
    while left.bits != 0 {
      invariant are_true(spells, chosen) and list_every_danger(spells, chosen[..barn])
      invariant left.bits & ~each.dangerous.bits == 0
      invariant every hour: time.Hour {
        if each.dangerous.has(hour) and not left.has(hour) { is_listed(spells, barn, hour) }
      }

      invariant if spells.last() is some(last) {
        last.barn <= barn and every hour: time.Hour {
          if left.has(hour) { last.ends_by(barn, hour) }
        }
      }

      (start, end) = pop_spell(each, edit left)
      is_beyond_equipment = each.beyond_equipment.has(start)
      spells.push(Spell {
        barn,
        start,
        end,
        is_beyond_equipment,
        peak: peak_of(each.stress, start, end),
      })
    }
  }

  spells
}

// Removes the first of the dangerous hours that are left, and those after it with the same reason.
inline fn pop_spell(chosen: Chosen, edit left: HourSet) -> (time.Hour, Int) {
  proved require left.bits != 0
    and left.bits & ~chosen.dangerous.bits == 0
    and chosen.dangerous.bits <= whole_day.bits
  claim result.0 < result.1 <= hours_per_day and left.bits & ~chosen.dangerous.bits == 0
  claim every hour: time.Hour {
    if hour < result.0 {
      not (old left).has(hour) and not left.has(hour)
    } else if hour < result.1 {
      chosen.dangerous.has(hour)
        and not left.has(hour)
        and chosen.beyond_equipment.has(hour) == chosen.beyond_equipment.has(result.0)
    } else {
      left.has(hour) == (old left).has(hour)
    }
  }

  (dangerous, beyond) = (chosen.dangerous.bits, chosen.beyond_equipment.bits)
  continued = dangerous & (dangerous <<% 1) & ~(beyond ^ (beyond <<% 1))
  start = left.bits.trailing_zeros()
  end = start + 1 + (~continued >> (start + 1)).trailing_zeros()
  left.bits &= u32.max_value() <<% end
  prove every hour in start + 1..end {
    hour < hours_per_day
      and chosen.beyond_equipment.has(hour) == chosen.beyond_equipment.has(hour - 1)
  }

  proof run_is_alike(chosen.beyond_equipment, start, end)
  (start, end)
}

proof fn run_is_alike(hours: HourSet, start: time.Hour, end: Int) {
  require end <= hours_per_day,
    every hour in start + 1..end { hours.has(hour) == hours.has(hour - 1) }
  claim every hour in start..end { hours.has(hour) == hours.has(start) }
  decreases end

  if end > start + 1 { run_is_alike(hours, start, end - 1) }
}

inline fn peak_of(stresses: [Hundredths; hours_per_day], start: time.Hour, end: Int) -> Hundredths {
  proved require start < end <= hours_per_day
  claim every hour in start..end { stresses[hour] <= result }
  claim any hour in start..end { stresses[hour] == result }

  var peak = stresses[start]
  for hour in 0..hours_per_day {
    is_inside = (i32(start) <= i32(hour)) & (i32(hour) < i32(end))
    peak = max(peak, if is_inside { stresses[hour] } else { -100_000_000 })
  }

  peak
}

const spell_starts: List<u64> =
  List.filled_by(hours_per_day, hour => cells.word("{clock(hour)}-  "))

const spell_ends: List<Block> =
  List.filled_by(hours_per_day + 1, hour => block_of("{clock(hour)}  peak"))

const spaces = block_of("")

// Both are copied as 24 bytes, so that the copy needs no branch.
type Remedy { bytes: [u8; 24], size: Size }

fn Remedy.new(text: Str) -> Remedy {
  Remedy { bytes: cells.table_of(at => text.pad_end(24).bytes[at]), size: text.size }
}

const remedies = [Remedy("more water would fix it\n"), Remedy("no mode cools enough\n")]
const peak_at = "00:00-00:00  peak ".size

fn add_spells(edit out: Buffer, names: [Name], spells: [Spell]) {
  var name_width = 0, peak_width: Width = 4
  for spell in spells {
    name_width = max(name_width, names[spell.barn].width)
    peak_width = max(peak_width, stress_width(spell.peak))
  }

  for spell in spells {
    name = names[spell.barn]
    size = name.size_in(name_width)
    out.add_with(size + row_room, (edit room) => {
      name.write(edit room, 0, size)
      size + write_spell(edit room[size..size + row_room], spell, peak_width)
    })
  }
}

// Writes what comes after the barn's name, and returns its size.
inline fn write_spell(edit row: [u8], spell: Spell, peak_width: Width) -> Size {
  row.store_le64(0, spell_starts[spell.start])
  row[6..6 + block].copy_from(spell_ends[spell.end])
  row[peak_at..peak_at + block].copy_from(spaces)

  width = stress_width(spell.peak)
  if spell.peak.abs() <= cells.max_hundredths {
    // Rotating the cell moves its padding from the left to the right.
    (whole, decimals) = cells.stress(spell.peak)
    text = u64(cells.text_of(whole)) | (u64(cells.text_of(decimals)) << 32)
    row.store_le64(peak_at, text.rotate_right(8 * (7 - width)))
  } else {
    row[peak_at..peak_at + width].copy_from(Points.units(spell.peak).text().bytes)
  }

  remedy = remedies[Int(spell.is_beyond_equipment)]
  remedy_at = peak_at + peak_width + gap
  row[remedy_at..remedy_at + remedy.bytes.size].copy_from(remedy.bytes)
  remedy_at + remedy.size
}
