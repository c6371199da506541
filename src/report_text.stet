// What a day's text has to be. The code in report.stet is proved to write just these bytes.
part of report

// The columns' widths are left open, since they change no figure.
spec fn Report.is_day_text(self, text: [u8], date: time.Date, plan: Schedule) -> Bool {
  any parts: Parts { @is_made_of(parts, text, date, plan) }
}

spec data Parts { layout: Layout, spells: List<Spell>, widths: SpellWidths, gaps: List<Gap> }

spec fn Report.is_made_of(self, parts: Parts, text: [u8], date: time.Date, plan: Schedule) -> Bool {
  @are_the_dangers(parts.spells, plan)
    and are_the_gaps(parts.gaps, plan.hours)
    and text == @day_text(date, plan, parts.layout, parts.spells, parts.widths, parts.gaps)
}

spec fn Report.day_text(
  self,
  date: time.Date,
  plan: Schedule,
  layout: Layout,
  spells: [Spell],
  widths: SpellWidths,
  gaps: [Gap],
) -> [u8] {
  @heading_text(date, plan, layout)
    + @table_text(plan, layout, plan.modes.size)
    + spells_heading_text(date, spells.sum(spell => spell.end - spell.start))
    + spells_text(@names, spells, widths)
    + gaps_line(gaps)
    + @empty_barns_text(plan, plan.modes.size)
}

// Every hour either has weather, and so has rows, or is in a gap, and never both. The gaps are in
// order and don't touch, so each is as long as it can be.
spec fn are_the_gaps(gaps: [Gap], hours: HourSet) -> Bool {
  (every hour: time.Hour { hours.has(hour) != is_in_gap(gaps, hour) })
    and (every each in gaps { each.start < each.end <= hours_per_day })
    and every at in 1..gaps.size { gaps[at - 1].end < gaps[at].start }
}

spec fn is_in_gap(gaps: [Gap], hour: Int) -> Bool {
  any each in gaps { each.start <= hour < each.end }
}

// Every dangerous hour is in just one spell, and every spell is true.
spec fn Report.are_the_dangers(self, spells: [Spell], plan: Schedule) -> Bool {
  (every spell in spells { @is_true(spell, plan) })
    and (every at in 1..spells.size { spells[at - 1].ends_by(spells[at].barn, spells[at].start) })
    and every barn in 0..plan.modes.size {
      every hour: time.Hour {
        if @is_dangerous(plan, barn, hour) { is_listed(spells, barn, hour) }
      }
    }
}

spec fn is_listed(spells: [Spell], barn: Int, hour: Int) -> Bool {
  any spell in spells { spell.barn == barn and spell.start <= hour < spell.end }
}

spec fn Spell.ends_by(self, barn: Int, hour: Int) -> Bool {
  @barn < barn or (@barn == barn and @end <= hour)
}

spec fn Report.is_true(self, spell: Spell, plan: Schedule) -> Bool {
  spell.barn < min(@names.size, plan.modes.size)
    and spell.start < spell.end <= hours_per_day
    and (every hour in spell.start..spell.end {
      @is_dangerous(plan, spell.barn, hour)
        and stress_in(plan, spell.barn, hour) <= spell.peak
        and least_stress(plan.forecasts[spell.barn], hour) <= spell.least_peak
        and spell.is_beyond_equipment
          == every mode: ModeNumber { plan.forecasts[spell.barn].stress(mode, hour) >= @threshold }
    })
    and (any hour in spell.start..spell.end { stress_in(plan, spell.barn, hour) == spell.peak })
    and any hour in spell.start..spell.end {
      least_stress(plan.forecasts[spell.barn], hour) == spell.least_peak
    }
}

spec fn least_stress(forecast: Forecast, hour: time.Hour) -> Int {
  claim every mode: ModeNumber { result <= forecast.stress(mode, hour) }

  min(forecast.stress(0, hour), min(forecast.stress(1, hour), forecast.stress(2, hour)))
}

spec fn Report.is_dangerous(self, plan: Schedule, barn: Size, hour: time.Hour) -> Bool {
  require barn < plan.modes.size

  plan.hours.has(hour)
    and endangers_cows(plan.forecasts[barn], plan.modes[barn][hour], hour, @threshold)
}

spec fn endangers_cows(
  forecast: Forecast,
  mode: ModeNumber,
  hour: time.Hour,
  threshold: Int,
) -> Bool {
  forecast.cows > 0 and forecast.stress(mode, hour) >= threshold
}

spec fn stress_in(plan: Schedule, barn: Size, hour: time.Hour) -> Int {
  require barn < plan.modes.size

  plan.forecasts[barn].stress(plan.modes[barn][hour], hour)
}

spec fn Report.heading_text(self, date: time.Date, plan: Schedule, layout: Layout) -> [u8] {
  date.text()
    + ": "
    + decimal_with_commas(plan.liters)
    + " of "
    + decimal_with_commas(plan.allowance)
    + " liters"
    + drinking_text(plan)
    + "\n"
    + need_text(plan)
    + "\n"
    + left_aligned("Barn", @name_width + gap)
    + "Hour   "
    + left_aligned("Mode", layout.mode)
    + "  "
    + right_aligned("Liters", layout.liters)
    + "  Temp C  RH %  "
    + right_aligned("Stress", layout.stress)
    + "\n"
}

spec fn drinking_text(plan: Schedule) -> [u8] {
  drinking = plan.drinking else return []
  ", " + decimal_with_commas(drinking) + " of them for drinking"
}

spec fn need_text(plan: Schedule) -> [u8] {
  need = plan.need else return []
  "Danger needs "
    + decimal_with_commas(need)
    + " liters: "
    + if plan.allowance < need {
      decimal_with_commas(need - plan.allowance) + " short.\n"
    } else {
      decimal_with_commas(plan.allowance - need) + " to spare.\n"
    }
}

// What a row of the table shows. `temperature` is a place in the table of temperatures.
spec data Figures {
  mode: ModeNumber,
  liters: Int,
  temperature: cells.Temperature,
  humidity: Int,
  stress: Int,
  is_dangerous: Bool,
}

spec fn figures_of(
  forecast: Forecast,
  mode: ModeNumber,
  hour: time.Hour,
  threshold: Int,
) -> Figures {
  Figures {
    mode,
    liters: forecast.liters(mode, hour),
    temperature: place_of(forecast.temperature(mode, hour)),
    humidity: percent_of(forecast.humidity(mode, hour)),
    stress: forecast.stress(mode, hour),
    is_dangerous: endangers_cows(forecast, mode, hour, threshold),
  }
}

// `cells.temperature` claims that this is the nearest tenth.
spec fn place_of(celsius: F64) -> cells.Temperature {
  i32(cells.temperature(celsius).to_int_clamped(0, 2047))
}

spec fn percent_of(humidity: F64) -> Int { humidity.round().to_int_clamped(0, 100) }

spec fn clock_text(hour: Int) -> [u8] { zero_padded(hour, 2) + ":00" }

spec fn mode_text(mode: ModeNumber) -> [u8] {
  if mode == 0 { "fans" } else if mode == 1 { "misting" } else { "soaking" }
}

// What comes after the barn's name.
spec fn Layout.row_text(self, hour: Int, figures: Figures) -> [u8] {
  opaque

  clock_text(hour)
    + "  "
    + left_aligned(mode_text(figures.mode), @mode)
    + "  "
    + right_aligned(decimal_with_commas(figures.liters), @liters)
    + "  "
    + right_aligned(cells.temperature_text(figures.temperature), 6)
    + "  "
    + right_aligned(signed_decimal(figures.humidity), 4)
    + "  "
    + right_aligned(stress_text(figures.stress), @stress)
    + if figures.is_dangerous { "  DANGER\n" } else { "\n" }
}

// One barn's rows, for the hours before `end` that have weather.
spec fn barn_text(
  label: [u8],
  layout: Layout,
  hours: HourSet,
  forecast: Forecast,
  modes: Modes,
  threshold: Int,
  end: Int,
) -> [u8] {
  if not (0 < end <= hours_per_day) { return [] }
  hour = end - 1
  earlier = barn_text(label, layout, hours, forecast, modes, threshold, hour)
  if not hours.has(hour) { return earlier }
  earlier + label + layout.row_text(hour, figures_of(forecast, modes[hour], hour, threshold))
}

spec fn NameCell.label(self, column_width: Int) -> [u8] {
  @text() + repeated_byte(' ', column_width - @width + gap)
}

// The rows of the first `count` barns.
spec fn Report.table_text(self, plan: Schedule, layout: Layout, count: Int) -> [u8] {
  if not (0 < count <= min(@names.size, plan.modes.size)) { return [] }
  barn = count - 1
  label = @names[barn].label(@name_width)
  @table_text(plan, layout, barn) + barn_text(
    label,
    layout,
    plan.hours,
    plan.forecasts[barn],
    plan.modes[barn],
    @threshold,
    hours_per_day,
  )
}

spec fn spells_heading_text(date: time.Date, hours: Int) -> [u8] {
  if hours == 0 { return "\nNo dangerous hours on " + date.text() + ".\n" }
  noun: [u8] = if hours == 1 { " dangerous barn-hour" } else { " dangerous barn-hours" }
  "\n" + decimal_with_commas(hours) + noun + " on " + date.text() + ":\n"
}

spec fn spells_text(names: [NameCell], spells: [Spell], widths: SpellWidths) -> [u8] {
  last = spells.last() else return []
  name = names.get(last.barn) else return []
  spells_text(names, spells[..spells.size - 1], widths)
    + name.label(widths.name)
    + last.text(widths.peak)
}

// What comes after the barn's name.
spec fn Spell.text(self, peak_width: Int) -> [u8] {
  opaque

  clock_text(@start)
    + "-"
    + clock_text(@end)
    + "  peak "
    + left_aligned(stress_text(@peak), peak_width)
    + "  "
    + @remedy_text()
}

spec fn Spell.remedy_text(self) -> [u8] {
  if not @is_beyond_equipment { return "more water would fix it\n" }
  if @least_peak >= @peak { return "no mode cools enough\n" }
  "no mode cools enough, but more water would lower the peak to " + stress_text(@least_peak) + "\n"
}

spec fn gaps_line(gaps: [Gap]) -> [u8] {
  if gaps.is_empty() { [] } else { "Not checked: no weather for " + gaps_text(gaps) + ".\n" }
}

spec fn gaps_text(gaps: [Gap]) -> [u8] {
  last = gaps.last() else return []
  span = clock_text(last.start) + "-" + clock_text(last.end)
  if gaps.size == 1 { span } else { gaps_text(gaps[..gaps.size - 1]) + ", " + span }
}

// A line for each of the first `count` barns that has no cows, and for no other.
spec fn Report.empty_barns_text(self, plan: Schedule, count: Int) -> [u8] {
  if not (0 < count <= min(@names.size, plan.modes.size)) { return [] }
  barn = count - 1
  earlier = @empty_barns_text(plan, barn)
  if plan.forecasts[barn].cows > 0 { return earlier }
  earlier + "Not checked: no cows in " + @names[barn].text() + ".\n"
}
