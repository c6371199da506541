// The command line. It reads and checks every input, and then has the cores schedule the days,
// which relay prints in order.
import cli
import cores
import io
import system
import ./allowances
import ./barns { Barn, Drink }
import ./forecast { Forecaster, Stress }
import ./formula { Formula }
import ./relay { Batches }
import ./report { Report }
import ./schedule { Liters, Priority, Schedule }
import ./season { Needs, Season }
import ./sheet { Invalid }
import ./tidy_weather
import ./weather { Weather }

// Chooses fans, misting or soaking for each barn and hour, within each day's water.
data Options {
  barns: cli.File,  // CSV: name, cows, width_m, height_m, fan_m3_per_s, mist_l_per_h, soak_l_per_h
  weather: cli.File,  // CSV: date, hour, temperature_c, humidity_pct
  water: Liters,  // each day's allowance
  allowances: cli.File?,  // CSV: date, liters, for days whose allowance isn't --water
  drink: Drink?,  // what one cow drinks in a day, which comes out of the allowance first
  stress: Text,  // heat stress, from t (Celsius), rh (percent) and wind (m/s)
  comfort: Stress,  // cows at or below this stress need no cooling
  danger: Stress,  // an hour at or above this stress is dangerous
  danger_first: Bool,  // relieve danger before comfort, and print the water that it needs
} where comfort < danger, "--comfort must be below --danger"

Options is cli.Cli {
  barns as "BARNS",
  weather as "WEATHER",
  water as "--water LITERS",
  allowances as "--allowances FILE",
  drink as "--drink LITERS",
  stress as "--stress FORMULA",
  comfort as "--comfort STRESS",
  danger as "--danger STRESS"
}

fn read_options() -> Options {
  options = cli.read<Options>("dairy", reject_repeats: true)

  // `reject_repeats` only covers the options that take a value.
  words = Env.args()
  operands_at = words.find_where(word => word == "--") else words.size
  if words[..operands_at].count(word => word == "--danger-first") > 1 {
    fail cli.invalid("dairy", "--danger-first was given twice")
  }

  options
}

// If the work finds a mistake, its message begins with the file or option that has it.
fn blame<T: Owned>(source: Str, work: fn() -> T fails Invalid) -> T {
  work() catch e { fail Invalid { message: "{source}: {e.message}" } }
}

fn load<T: Owned>(file: cli.File, parse: fn(Str) -> T fails Invalid) -> T {
  text = io.read_text(file.path()) catch e { fail Invalid { message: "{e.unquoted()}" } }
  blame(file.text(), () => parse(text))
}

fn load_weather(file: cli.File) -> Weather {
  claim if succeeds { not result.is_in_fractions() }

  days = tidy_weather.read_file(file.path()) else load(file, weather.parse)
  blame(file.text(), () => days.check_humidity())
  days
}

type Inputs {
  barns: List<Barn>,
  weather: Weather,
  stress: Formula,
  water: Liters,
  exceptions: allowances.ByDate,
  drinking: Liters?,
}
  claim every barn in @barns { barns.has_enough_air(barn) }
  // A figure in the wrong unit would make a dangerous day look safe.
  claim not @weather.is_in_fractions()
  claim every barn in @barns { barns.has_possible_wind(barn) }
  // Nothing is printed without an Inputs, so a formula can't turn out bad partway through a
  // schedule.
  claim forecast.can_forecast_days(@barns, @stress, @weather, 0, @weather.day_count())
  // Nor can a day turn out to have too little to drink.
  claim allowances.are_at_least(@drinking else 0, @exceptions, @water, @weather)

// Every mistake is found here, so that one on a late day leaves no partial schedule.
fn read_inputs(options: Options) -> Inputs {
  stress = formula.parse(options.stress) catch e { fail Invalid { message: "--stress: {e}" } }
  herd = load(options.barns, barns.parse)
  days = load_weather(options.weather)
  exceptions: allowances.ByDate = if options.allowances is some(file) {
    load(file, allowances.parse)
  } else {
    Map()
  }

  drinking = options.drink.map(drink => barns.drinking_water(herd, drink))
  if drinking is some(liters) {
    blame("--drink", () => allowances.check_drinking(liters, exceptions, options.water, days))
  }

  forecast.check(herd, days, stress) catch e { fail Invalid { message: "--stress: {e}" } }
  Inputs { barns: herd, weather: days, stress, water: options.water, exceptions, drinking }
}

// A core takes about this many barn-days at a time, which print as some 400 KB. Smaller writes
// were slower, and larger ones no faster.
const batch_size = 320

const batch_bytes = 2000 * batch_size

// Only one core can print at a time, so more than this would only wait.
const max_cores = 8

fn print_schedules(inputs: Inputs, options: Options) {
  report = Report(inputs.barns, options.danger)
  priority: Priority = if options.danger_first { :danger_first(options.danger) } else { :heat_load }
  days_each = max(batch_size / inputs.barns.size, 1)
  day_count = inputs.weather.day_count()
  batches = day_count.ceil_div(days_each)
  with Batches = relay.Dealer(batches), Needs = Season() {
    cores.each(min(batches, min(cores.count(), max_cores)), _ => {
      var runner = relay.Runner(batch_bytes), forecaster = Forecaster(inputs.barns, inputs.stress)
      while runner.next_batch() is some(batch) {
        for at in batch * days_each..min((batch + 1) * days_each, day_count) {
          day = inputs.weather.day(at)
          forecaster.run_checked(day)
          runner.print_ready()

          allowance = allowances.liters_on(day.date, inputs.exceptions, inputs.water)
          plan = Schedule(
            forecaster.forecasts, day.hours, options.comfort, allowance, priority, inputs.drinking,
          )
          if plan.need is some(need) { Needs.add(day.date, plan.hours, need, allowance) }
          runner.print_ready()

          if at > 0 { runner.text.add("\n") }
          report.add_day(edit runner.text, day.date, plan)
          runner.print_ready()
        }
      }
    })

    if Needs.summary() is some(lines) { io.write_stdout("\n{lines}\n") }
  }
}

// This is how a shell reports a program that was stopped by writing to a closed pipe.
const closed_pipe_code = 141

fn main() -> u8 {
  options = read_options() catch e { return cli.report(e) }
  inputs = read_inputs(options) catch e {
    return io.report(2, "dairy: {system.unquoted_line(e.message)}")
  }

  if allowances.unused_warning(inputs.exceptions, inputs.weather) is some(warning) {
    io.print_error("dairy: {warning}")
  }

  print_schedules(inputs, options) catch e {
    if e.reason is :closed { return closed_pipe_code }
    return io.report(3, "dairy: the schedule is incomplete: {e}")
  }

  0
}
