// What a day's text has to be. The code in report.stet is proved to write just these bytes.
part of report

// What a row of the table shows. `temperature` is a place in the table of temperatures.
spec data Figures {
  mode: ModeNumber,
  liters: Int,
  temperature: cells.Temperature,
  humidity: Int,
  stress: Int,
  is_dangerous: Bool,
}

spec fn figures_of(
  forecast: Forecast,
  mode: ModeNumber,
  hour: time.Hour,
  threshold: Int,
) -> Figures {
  Figures {
    mode,
    liters: forecast.liters(mode, hour),
    temperature: place_of(forecast.temperature(mode, hour)),
    humidity: percent_of(forecast.humidity(mode, hour)),
    stress: forecast.stress(mode, hour),
    is_dangerous: forecast.stress(mode, hour) >= threshold,
  }
}

// `cells.temperature` claims that this is the nearest tenth.
spec fn place_of(celsius: F64) -> cells.Temperature {
  i32(cells.temperature(celsius).to_int_clamped(0, 2047))
}

spec fn percent_of(humidity: F64) -> Int { humidity.round().to_int_clamped(0, 100) }

spec fn clock_text(hour: Int) -> [u8] { zero_padded(hour, 2) + ":00" }

spec fn mode_text(mode: ModeNumber) -> [u8] {
  if mode == 0 { "fans" } else if mode == 1 { "misting" } else { "soaking" }
}

// What comes after the barn's name.
spec fn Layout.row_text(self, hour: Int, figures: Figures) -> [u8] {
  opaque

  clock_text(hour)
    + "  "
    + left_aligned(mode_text(figures.mode), @mode)
    + "  "
    + right_aligned(decimal_with_commas(figures.liters), @liters)
    + "  "
    + right_aligned(cells.temperature_text(figures.temperature), 6)
    + "  "
    + right_aligned(signed_decimal(figures.humidity), 4)
    + "  "
    + right_aligned(stress_text(figures.stress), @stress)
    + if figures.is_dangerous { "  DANGER\n" } else { "\n" }
}

// One barn's rows, for the hours before `end` that have weather.
spec fn barn_text(
  label: [u8],
  layout: Layout,
  hours: HourSet,
  forecast: Forecast,
  modes: Modes,
  threshold: Int,
  end: Int,
) -> [u8] {
  if not (0 < end <= hours_per_day) { return [] }
  hour = end - 1
  earlier = barn_text(label, layout, hours, forecast, modes, threshold, hour)
  if not hours.has(hour) { return earlier }
  earlier + label + layout.row_text(hour, figures_of(forecast, modes[hour], hour, threshold))
}

spec fn Name.label(self, column_width: Int) -> [u8] {
  @text() + repeated_byte(' ', column_width - @width + gap)
}

// The rows of the first `count` barns.
spec fn Report.table_text(self, plan: Schedule, layout: Layout, count: Int) -> [u8] {
  if not (0 < count <= min(@names.size, plan.modes.size)) { return [] }
  barn = count - 1
  label = @names[barn].label(@name_width)
  @table_text(plan, layout, barn) + barn_text(
    label,
    layout,
    plan.hours,
    plan.forecasts[barn],
    plan.modes[barn],
    @threshold,
    hours_per_day,
  )
}
