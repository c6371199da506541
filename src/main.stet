// The command line. Only this module reads or prints.
import cli
import io
import system
import ./allowances
import ./barns
import ./forecast { Forecaster, Stress }
import ./formula
import ./report { Report }
import ./schedule { Liters, Schedule }
import ./sheet { Invalid }
import ./weather

// Chooses fans, misting or soaking for each barn and hour, within each day's water.
data Options {
  barns: cli.File,  // CSV: name, cows, width_m, height_m, fan_m3_per_s, mist_l_per_h, soak_l_per_h
  weather: cli.File,  // CSV: date, hour, temperature_c, humidity_pct
  water: Liters,  // each day's allowance
  allowances: cli.File?,  // CSV: date, liters, for days whose allowance isn't --water
  stress: Text,  // heat stress, from t (Celsius), rh (percent) and wind (m/s)
  comfort: Stress,  // cows at or below this stress need no cooling
  danger: Stress,  // an hour at or above this stress is dangerous
} where comfort < danger, "--comfort must be below --danger"

Options is cli.Cli {
  barns as "BARNS",
  weather as "WEATHER",
  water as "--water LITERS",
  allowances as "--allowances FILE",
  stress as "--stress FORMULA",
  comfort as "--comfort STRESS",
  danger as "--danger STRESS"
}

fn load<T: Owned>(file: cli.File, parse: fn(Str) -> T fails Invalid) -> T {
  text = io.read_text(file.path()) catch e { fail Invalid { message: "{e.unquoted()}" } }
  parse(text) catch e { fail Invalid { message: "{file.text()}: {e.message}" } }
}

// Returns the whole output, so that a mistake on a late day leaves no partial schedule.
fn run(options: Options) -> List<u8> {
  stress = formula.parse(options.stress) catch e { fail Invalid { message: "--stress: {e}" } }
  herd = load(options.barns, barns.parse)
  days = load(options.weather, weather.parse)
  exceptions: allowances.ByDate = if options.allowances is some(file) {
    load(file, allowances.parse)
  } else {
    Map()
  }

  report = Report(herd, options.danger)
  var output = List<u8>(), forecaster = Forecaster(herd, stress)
  for day in days {
    forecaster.run(day) catch e { fail Invalid { message: "--stress: {e}" } }
    plan = Schedule(
      forecaster.forecasts,
      day.hours,
      options.comfort,
      exceptions.get(day.date) else options.water,
    )
    if not output.is_empty() { output.push('\n') }
    report.add_day(edit output, day.date, plan)
  }

  output
}

fn main() -> u8 {
  options = cli.read<Options>("dairy") catch e { return cli.report(e) }
  output = run(options) catch e {
    return io.report(2, "dairy: {system.unquoted_line(e.message)}")
  }

  io.with_stdout(add => add(output)) catch e {
    return io.report(3, "dairy: the schedule is incomplete: {e}")
  }

  0
}
