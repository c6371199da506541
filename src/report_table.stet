// Writes a day's table, which has a row for each barn and hour.
part of report

fn Report.add_table(self, edit out: Buffer, plan: Schedule, chosen: [Chosen], layout: Layout) {
  proved require every forecast in plan.forecasts { forecast.air.is_in_range() }
  proved require chosen.size == plan.modes.size
    and @are_from_plan(chosen, plan)
    and layout.fits_all(chosen)
  claim @names.size <= plan.modes.size
    and out.bytes() == (old out).bytes() + @table_text(plan, layout, @names.size)

  var places = Places {}
  for barn, name in @names {
    (forecast, modes) = (plan.forecasts[barn], plan.modes[barn])
    size = name.size_in(@name_width)
    places.find(forecast, modes, chosen[barn])
    if layout.fits_cells {
      add_rows(edit out, name, size, layout, plan.hours, places)
    } else {
      add_wide_rows(edit out, name, size, layout, plan.hours, modes, chosen[barn], places)
    }

    proof rows_show_figures(
      left_aligned(name.text(), size),
      layout,
      plan.hours,
      forecast,
      modes,
      @threshold,
      chosen[barn],
      places,
      hours_per_day,
    )
  }
}

// No temperature or humidity is wider than its heading.
const temperature_width = "Temp C".size
const humidity_width = "RH %".size

// The widths of the columns that vary.
type Layout { mode: Width, liters: Width, stress: Width, fits_cells: Bool }

simd fn Layout.new(chosen: [Chosen]) -> Layout {
  claim result.fits_all(chosen)

  var liters: [HourlyLiters; hours_per_day] = [0; hours_per_day], is_watered = false
  var lows: [Hundredths; hours_per_day] = [0; hours_per_day]
  var highs: [Hundredths; hours_per_day] = [0; hours_per_day]
  for at, each in chosen {
    invariant every done in 0..at {
      (is_watered or chosen[done].watered.bits == 0) and every hour: time.Hour {
        chosen[done].liters[hour] <= liters[hour]
          and lows[hour] <= chosen[done].stress[hour] <= highs[hour]
      }
    }

    is_watered |= each.watered.bits != 0
    for hour in 0..hours_per_day {
      liters[hour] = max(liters[hour], each.liters[hour])
      lows[hour] = min(lows[hour], each.stress[hour])
      highs[hour] = max(highs[hour], each.stress[hour])
    }
  }

  var most = 0, low: Hundredths = 0, high: Hundredths = 0
  for hour in 0..hours_per_day {
    invariant every done in 0..hour {
      liters[done] <= most and low <= lows[done] and highs[done] <= high
    }

    (most, low, high) = (max(most, liters[hour]), min(low, lows[hour]), max(high, highs[hour]))
  }

  proof { widths_rise(most, low, high) }
  Layout {
    mode: if is_watered { "misting".size } else { "fans".size },
    liters: max("Liters".size, most.with_commas().size),
    stress: max("Stress".size, max(stress_width(low), stress_width(high))),
    fits_cells: most <= cells.max_liters and max(-low, high) <= cells.max_hundredths,
  }
}

fn Layout.line(
  self,
  name: Str,
  hour: Str,
  mode: Str,
  liters: Str,
  temperature: Str,
  humidity: Str,
  stress: Str,
) -> Text {
  claim result
    == name
      + hour
      + "  "
      + left_aligned(mode, @mode)
      + "  "
      + right_aligned(liters, @liters)
      + "  "
      + right_aligned(temperature, 6)
      + "  "
      + right_aligned(humidity, 4)
      + "  "
      + right_aligned(stress, @stress)

  "{name}{hour}  {mode}{padding(mode, @mode)}  {padding(liters, @liters)}{liters}  "
    + "{padding(temperature, temperature_width)}{temperature}  "
    + "{padding(humidity, humidity_width)}{humidity}  "
    + "{padding(stress, @stress)}{stress}"
}

fn padding(text: Str, width: Int) -> Text {
  claim result == repeated_byte(' ', width - text.size)

  "".pad_end(width - text.size)
}

const hours_and_modes: [Block; 3 * hours_per_day] =
  cells.table_of(at => { block_of("{clock(at / 3)}  {Mode.all[at % 3].name}") })

const endings: [u64; 2] = [cells.word("\n       "), cells.word("  DANGER")]

// This is more than a row stores after its name.
const row_room = 72

// Where a barn's cells are in their tables.
type Places {
  thousands: [Group; hours_per_day] = [0; hours_per_day],
  liters: [Group; hours_per_day] = [0; hours_per_day],
  points: [u32; hours_per_day] = [0; hours_per_day],
  hundredths: [Group; hours_per_day] = [0; hours_per_day],
  temperature: [cells.Temperature; hours_per_day] = [0; hours_per_day],
  humidity: [cells.Percent; hours_per_day] = [0; hours_per_day],
  start: [Start; hours_per_day] = [0; hours_per_day],
  ending: [Ending; hours_per_day] = [0; hours_per_day],
}

type Start = i32 where 0 <= it < 3 * hours_per_day
type Ending = i32 where 0 <= it <= 1

simd fn Places.find(edit self, forecast: Forecast, modes: Modes, chosen: Chosen) {
  proved require forecast.air.is_in_range()
  claim every hour: time.Hour {
    @hold(hour, modes[hour], chosen) and @hold_air(hour, forecast, modes[hour])
  }

  for hour in 0..hours_per_day {
    (thousands, rest) = cells.liters(chosen.liters[hour])
    @thousands[hour] = thousands
    @liters[hour] = rest
  }

  for hour in 0..hours_per_day {
    (whole, decimals) = cells.stress(chosen.stress[hour])
    @points[hour] = whole
    @hundredths[hour] = decimals
  }

  for hour in 0..hours_per_day {
    @start[hour] = 3 * i32(hour) + modes[hour]
    @ending[hour] = i32((chosen.dangerous.bits >> hour) & 1)
  }

  find_air(forecast, modes, edit @temperature, edit @humidity)
}

simd fn find_air(
  forecast: Forecast,
  modes: Modes,
  edit temperatures: [cells.Temperature; hours_per_day],
  edit percents: [cells.Percent; hours_per_day],
) {
  proved require forecast.air.is_in_range()
  claim every hour: time.Hour {
    temperatures[hour] == place_of(forecast.temperature(modes[hour], hour))
      and percents[hour] == percent_of(forecast.humidity(modes[hour], hour))
  }

  var celsius = all_day(0.0), humidity = all_day(0.0)
  for hour in 0..hours_per_day {
    celsius[hour] = forecast.temperature(modes[hour], hour)
    humidity[hour] = forecast.humidity(modes[hour], hour)
  }

  for hour in 0..hours_per_day {
    invariant every done in 0..hour {
      temperatures[done] == place_of(celsius[done]) and percents[done] == percent_of(humidity[done])
    }

    temperatures[hour] = to_whole(cells.temperature(celsius[hour]), 0, 2047)
    percents[hour] = to_whole(humidity[hour].round(), 0, 100)
  }
}

inline fn add_rows(
  edit out: Buffer,
  name: NameCell,
  name_size: Size,
  layout: Layout,
  hours: HourSet,
  places: Places,
) {
  proved require name_size >= name.size and layout.is_narrow()
  claim out.bytes()
    == (old out).bytes()
      + stored_rows(left_aligned(name.text(), name_size), layout, hours, places, hours_per_day)

  out.add_with(hours_per_day * (name_size + row_room), (edit room) => {
    write_rows(edit room, name, name_size, layout, hours, places)
  })
}

// Returns the size of the rows.
simd fn write_rows(
  edit out: [u8],
  name: NameCell,
  name_size: Size,
  layout: Layout,
  hours: HourSet,
  places: Places,
) -> Size {
  require out.size >= hours_per_day * (name_size + row_room)
  proved require name_size >= name.size and layout.is_narrow()
  claim result <= out.size
    and out[..result]
      == stored_rows(left_aligned(name.text(), name_size), layout, hours, places, hours_per_day)

  // The usual shape gets a copy of the loop in which every offset is a constant.
  if name_size <= block and hours == whole_day and layout == usual_layout {
    write_rows_with(edit out, name, name_size, usual_layout, whole_day, places, is_name_short: true)
  } else {
    write_rows_with(edit out, name, name_size, layout, hours, places, is_name_short: false)
  }
}

const usual_layout = Layout { mode: 7, liters: 6, stress: 6, fits_cells: true }

inline fn write_rows_with(
  edit out: [u8],
  name: NameCell,
  name_size: Size,
  layout: Layout,
  hours: HourSet,
  places: Places,
  is_name_short: Bool,
) -> Size {
  proved require not is_name_short or name_size <= block
  proved require name_size >= name.size and layout.is_narrow()
  claim result <= out.size
    and out[..result]
      == stored_rows(left_aligned(name.text(), name_size), layout, hours, places, hours_per_day)

  var first_block: Block = [0; block], at: Size = 0
  first_block.copy_from(name.bytes[..block])
  for hour in 0..hours_per_day {
    // A store may run past the end of its row, but never changes what's before `at`.
    invariant at <= out.size
      and out[..at]
        == stored_rows(left_aligned(name.text(), name_size), layout, hours, places, hour)

    if not hours.has(hour) { continue }
    if is_name_short {
      out[at..at + block].copy_from(first_block)
    } else {
      name.write(edit out[at..], name_size)
    }

    at += name_size
    at += write_row(edit out[at..at + row_room], layout, places, hour)
  }

  at
}

// The cells are stored from left to right, and each overwrites any padding after the one before.
// Returns the size of what comes after the barn's name.
inline fn write_row(edit row: [u8], layout: Layout, places: Places, hour: time.Hour) -> Size {
  proved require layout.is_narrow() and row.size == row_room
  claim result <= row.size and row[..result] == stored_row(layout, places, hour)

  liters_end = "00:00".size + gap + layout.mode + gap + layout.liters
  humidity_end = liters_end + gap + temperature_width + gap + humidity_width
  stress_end = humidity_end + gap + layout.stress
  ending = places.ending[hour]
  row[..block].copy_from(hours_and_modes[places.start[hour]])
  row.store_le32(liters_end - 8, cells.text_of(places.thousands[hour]))
  row.store_le32(liters_end - 4, cells.text_of(places.liters[hour]))
  row.store_le64(liters_end, cells.temperatures[places.temperature[hour]])
  row.store_le64(liters_end + 8, cells.percents[places.humidity[hour]])
  row.store_le32(stress_end - 7, cells.text_of(places.points[hour]))
  row.store_le32(stress_end - 3, cells.text_of(places.hundredths[hour]))
  row.store_le64(stress_end, endings[ending])
  row[stress_end + 8] = '\n'
  stress_end + 1 + 8 * ending
}

// This is for a day with a figure that's too large for the tables of cells.
fn add_wide_rows(
  edit out: Buffer,
  name: NameCell,
  name_size: Size,
  layout: Layout,
  hours: HourSet,
  modes: Modes,
  chosen: Chosen,
  places: Places,
) {
  spec label = left_aligned(name.text(), name_size)
  proved require name_size >= name.size
  claim out.bytes()
    == (old out).bytes() + wide_rows(label, layout, hours, modes, chosen, places, hours_per_day)

  for hour, mode in modes {
    if not hours.has(hour) { continue }
    add_name(edit out, name, name_size)
    out.add(wide_row(layout, hour, mode, chosen, places))
  }
}

fn add_name(edit out: Buffer, name: NameCell, size: Size) {
  proved require size >= name.size
  claim out.bytes() == (old out).bytes() + left_aligned(name.text(), size)

  out.add_with(size + block, (edit room) => {
    name.write(edit room, size)
    size
  })
}

fn wide_row(
  layout: Layout,
  hour: time.Hour,
  mode: ModeNumber,
  chosen: Chosen,
  places: Places,
) -> Text {
  claim result == layout.row_text(hour, held_figures(hour, mode, chosen, places))

  line = layout.line(
    "",
    clock(hour),
    Mode.all[mode].name,
    Int(chosen.liters[hour]).with_commas(),
    cells.temperature_text(places.temperature[hour]),
    "{places.humidity[hour]}",
    Points.units(chosen.stress[hour]).text(),
  )
  line + if chosen.dangerous.has(hour) { "  DANGER\n" } else { "\n" }
}
