// Why the cells that are stored add up to the text in report_text.stet.
part of report

spec fn Chosen.describes(
  self,
  forecast: Forecast,
  modes: Modes,
  hours: HourSet,
  threshold: Hundredths,
) -> Bool {
  @dangerous.bits <= whole_day.bits and every hour: time.Hour {
    @liters[hour] == forecast.liters(modes[hour], hour)
      and @stress[hour] == forecast.stress(modes[hour], hour)
      and @coolest[hour] == least_stress(forecast, hour)
      and @watered.has(hour) == (modes[hour] != Mode.fans.number())
      and @dangerous.has(hour)
        == (hours.has(hour) and endangers_cows(forecast, modes[hour], hour, threshold))
      and @beyond_equipment.has(hour)
        == every mode: ModeNumber { forecast.stress(mode, hour) >= threshold }
  }
}

// These are the figures of the plan's first barns.
spec fn Report.are_from_plan(self, chosen: [Chosen], plan: Schedule) -> Bool {
  chosen.size <= plan.modes.size and every barn, each in chosen {
    each.describes(plan.forecasts[barn], plan.modes[barn], plan.hours, @threshold)
  }
}

spec fn Layout.is_narrow(self) -> Bool {
  (@mode == 4 or @mode == 7) and 6 <= @liters <= 7 and 6 <= @stress <= 7
}

spec fn Layout.fits(self, chosen: Chosen, hour: time.Hour) -> Bool {
  (@mode == 7 or not chosen.watered.has(hour))
    and decimal_with_commas(chosen.liters[hour]).size <= @liters
    and stress_text(chosen.stress[hour]).size <= @stress
    and if @fits_cells {
      chosen.liters[hour] <= cells.max_liters and chosen.stress[hour].abs() <= cells.max_hundredths
    }
}

spec fn Layout.fits_all(self, chosen: [Chosen]) -> Bool {
  (not @fits_cells or @is_narrow()) and every each in chosen {
    every hour: time.Hour { @fits(each, hour) }
  }
}

proof fn widths_rise(most: Int, low: Hundredths, high: Hundredths) {
  require 0 <= most <= 1_000_000, low <= 0 <= high
  claim every liters: HourlyLiters {
    if liters <= most {
      decimal_with_commas(liters).size <= decimal_with_commas(most).size
    }
  }

  claim every stress: Hundredths {
    if low <= stress <= high {
      stress_text(stress).size <= max(stress_text(low).size, stress_text(high).size)
    }
  }

  claim if most <= cells.max_liters { decimal_with_commas(most).size <= 7 }
  claim if max(-low, high) <= cells.max_hundredths {
    max(stress_text(low).size, stress_text(high).size) <= 7
  }
}

spec fn Places.hold(self, hour: time.Hour, mode: ModeNumber, chosen: Chosen) -> Bool {
  (@thousands[hour], @liters[hour]) == cells.liters(chosen.liters[hour])
    and (@points[hour], @hundredths[hour]) == cells.stress(chosen.stress[hour])
    and @start[hour] == 3 * hour + mode
    and (@ending[hour] == 1) == chosen.dangerous.has(hour)
}

spec fn Places.hold_air(self, hour: time.Hour, forecast: Forecast, mode: ModeNumber) -> Bool {
  @temperature[hour] == place_of(forecast.temperature(mode, hour))
    and @humidity[hour] == percent_of(forecast.humidity(mode, hour))
}

spec fn held_figures(hour: time.Hour, mode: ModeNumber, chosen: Chosen, places: Places) -> Figures {
  Figures {
    mode,
    liters: chosen.liters[hour],
    temperature: places.temperature[hour],
    humidity: places.humidity[hour],
    stress: chosen.stress[hour],
    is_dangerous: chosen.dangerous.has(hour),
  }
}

// What's left of each cell once those after it have been stored.
spec fn stored_row(layout: Layout, places: Places, hour: time.Hour) -> [u8] {
  opaque

  stress = cells.spelling(places.points[hour], places.hundredths[hour])
  if not layout.is_narrow() or stress.size != 8 { return [] }
  hours_and_modes[places.start[hour]][..1 + layout.mode + layout.liters]
    + cells.spelling(places.thousands[hour], places.liters[hour])
    + cells.temperatures[places.temperature[hour]].le_bytes()
    + cells.percents[places.humidity[hour]].le_bytes()[..1 + layout.stress]
    + stress[..7]
    + if places.ending[hour] == 1 { "  DANGER\n" } else { "\n" }
}

spec fn stored_rows(label: [u8], layout: Layout, hours: HourSet, places: Places, end: Int) -> [u8] {
  if not (0 < end <= hours_per_day) { return [] }
  earlier = stored_rows(label, layout, hours, places, end - 1)
  if hours.has(end - 1) { earlier + label + stored_row(layout, places, end - 1) } else { earlier }
}

spec fn wide_rows(
  label: [u8],
  layout: Layout,
  hours: HourSet,
  modes: Modes,
  chosen: Chosen,
  places: Places,
  end: Int,
) -> [u8] {
  if not (0 < end <= hours_per_day) { return [] }
  earlier = wide_rows(label, layout, hours, modes, chosen, places, end - 1)
  if not hours.has(end - 1) { return earlier }
  earlier + label + layout.row_text(end - 1, held_figures(end - 1, modes[end - 1], chosen, places))
}

proof fn start_is_spelled(hour: time.Hour, mode: ModeNumber) {
  claim hours_and_modes[3 * hour + mode]
      == clock_text(hour) + "  " + left_aligned(mode_text(mode), 9)
    and clock_text(hour).size == 5

  prove clock_text(hour) == [u8('0' + hour / 10), u8('0' + hour % 10), ':', '0', '0']
}

proof fn row_shows_figures(
  layout: Layout,
  hour: time.Hour,
  mode: ModeNumber,
  chosen: Chosen,
  places: Places,
) {
  require layout.fits_cells,
    layout.is_narrow(),
    layout.fits(chosen, hour),
    places.hold(hour, mode, chosen)
  require chosen.watered.has(hour) == (mode != 0)
  claim stored_row(layout, places, hour)
    == layout.row_text(hour, held_figures(hour, mode, chosen, places))

  start_is_spelled(hour, mode)
  cells.temperatures_are_spelled(places.temperature[hour])
  cells.percents_are_spelled(places.humidity[hour])
  (liters, stress) = (decimal_with_commas(chosen.liters[hour]), stress_text(chosen.stress[hour]))
  prove hours_and_modes[places.start[hour]][..1 + layout.mode + layout.liters]
      + cells.spelling(places.thousands[hour], places.liters[hour])
    == clock_text(hour)
      + "  "
      + left_aligned(mode_text(mode), layout.mode)
      + "  "
      + right_aligned(liters, layout.liters)
  prove cells.temperatures[places.temperature[hour]].le_bytes()
    == "  " + right_aligned(cells.temperature_text(places.temperature[hour]), 6)
  prove cells.percents[places.humidity[hour]].le_bytes()[..1 + layout.stress]
      + cells.spelling(places.points[hour], places.hundredths[hour])[..7]
    == "  "
      + right_aligned(signed_decimal(places.humidity[hour]), 4)
      + "  "
      + right_aligned(stress, layout.stress)
  unfold stored_row(layout, places, hour)
  unfold layout.row_text(hour, held_figures(hour, mode, chosen, places))
}

proof fn rows_show_figures(
  label: [u8],
  layout: Layout,
  hours: HourSet,
  forecast: Forecast,
  modes: Modes,
  threshold: Hundredths,
  chosen: Chosen,
  places: Places,
  end: Int,
) {
  spec text = barn_text(label, layout, hours, forecast, modes, threshold, end)

  require 0 <= end <= hours_per_day,
    chosen.describes(forecast, modes, hours, threshold),
    not layout.fits_cells or layout.is_narrow()
  require every hour: time.Hour {
    layout.fits(chosen, hour)
      and places.hold(hour, modes[hour], chosen)
      and places.hold_air(hour, forecast, modes[hour])
  }

  decreases end

  claim wide_rows(label, layout, hours, modes, chosen, places, end) == text
  claim if layout.fits_cells { stored_rows(label, layout, hours, places, end) == text }

  if end > 0 {
    hour = end - 1
    rows_show_figures(label, layout, hours, forecast, modes, threshold, chosen, places, hour)
    if layout.fits_cells { row_shows_figures(layout, hour, modes[hour], chosen, places) }
  }
}

// All of its hours are dangerous for the reason that it gives, and its peak is the worst of them.
spec fn Spell.is_true_of(self, chosen: Chosen) -> Bool {
  @start < @end <= hours_per_day
    and (every hour in @start..@end {
      chosen.dangerous.has(hour)
        and chosen.beyond_equipment.has(hour) == @is_beyond_equipment
        and chosen.stress[hour] <= @peak
        and chosen.coolest[hour] <= @least_peak
    })
    and (any hour in @start..@end { chosen.stress[hour] == @peak })
    and any hour in @start..@end { chosen.coolest[hour] == @least_peak }
}

// The spells are true, and are in order, so that no hour is in two.
spec fn are_true(spells: [Spell], chosen: [Chosen]) -> Bool {
  (every spell in spells {
    spell.barn < chosen.size and spell.is_true_of(chosen[spell.barn])
  }) and every at in 1..spells.size { spells[at - 1].ends_by(spells[at].barn, spells[at].start) }
}

spec fn list_every_danger(spells: [Spell], chosen: [Chosen]) -> Bool {
  every barn, each in chosen {
    every hour: time.Hour {
      if each.dangerous.has(hour) { is_listed(spells, barn, hour) }
    }
  }
}

proof fn run_is_alike(hours: HourSet, start: time.Hour, end: Int) {
  require end <= hours_per_day,
    every hour in start + 1..end { hours.has(hour) == hours.has(hour - 1) }
  claim every hour in start..end { hours.has(hour) == hours.has(start) }
  decreases end

  if end > start + 1 { run_is_alike(hours, start, end - 1) }
}

spec fn SpellWidths.fit(self, names: [NameCell], spells: [Spell]) -> Bool {
  every spell in spells {
    spell.barn < names.size
      and names[spell.barn].width <= @name
      and stress_text(spell.peak).size <= @peak
  }
}

proof fn hours_are_spelled(start: time.Hour, end: Int) {
  require 0 <= end <= hours_per_day
  claim spell_starts[start].le_bytes()[..6] == clock_text(start) + "-"
  claim spell_ends[end][..12] == clock_text(end) + "  peak "
}

proof fn rotates_bytes(low: u32, high: u32, count: Int) {
  spec bytes = low.le_bytes() + high.le_bytes()

  require 0 <= count <= 3

  claim (u64(low) | (u64(high) << 32)).rotate_right(8 * count).le_bytes()
      == bytes[count..] + bytes[..count] by {
    cases count
  }
}

proof fn day_is_written(
  report: Report,
  text: [u8],
  date: time.Date,
  plan: Schedule,
  chosen: [Chosen],
  layout: Layout,
  spells: List<Spell>,
  widths: SpellWidths,
  gaps: List<Gap>,
) {
  require chosen.size == plan.modes.size == report.names.size, report.are_from_plan(chosen, plan)
  require are_true(spells, chosen), list_every_danger(spells, chosen)
  require are_the_gaps(gaps, plan.hours)
  require text == report.day_text(date, plan, layout, spells, widths, gaps)
  claim report.is_day_text(text, date, plan)

  // This step is only here to make the proof quicker.
  prove every spell in spells { report.is_true(spell, plan) } by {
    each = chosen[spell.barn]
    prove spell.is_true_of(each)
    prove each.describes(
      plan.forecasts[spell.barn],
      plan.modes[spell.barn],
      plan.hours,
      report.threshold,
    )
  }

  prove report.is_made_of(Parts { layout, spells, widths, gaps }, text, date, plan)
}
