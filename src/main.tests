// The tests in end_to_end/ use these to run the real main on a simulated machine.
import random
import time
import server/scenarios { CommandResult, run_command, write_file }
import ./end_to_end/helpers/inputs {
  all_hours, barns_file, example, example_rows, limits, north, old_shed, south, usual, weather_file,
  write_rows,
}

pub fn with_tool(scene: fn()) {
  files = [("barns", barns_file.bytes), ("weather", weather_file.bytes)]
  scenarios.run(main, autostart: false, files: files, scene)
}

pub fn refused(message: Str) -> CommandResult {
  CommandResult { exit_code: 2, stderr: "dairy: {message}\n" }
}

test "bad input is refused, and no schedule is printed" with scenarios {
  with_tool(() => {
    expect run_command("{usual} --water -1").exit_code == 2
    expect run_command("{usual} --water 1.5").exit_code == 2
    expect run_command("barns weather --water 1 --stress t --comfort 80 --danger 80").stderr
      .contains("--comfort must be below --danger")
    expect run_command("barns nowhere --water 1 --stress t {limits}")
      == refused("nowhere: no such file or folder")
    expect run_command("barns weather --water 1 --stress t+ {limits}")
      == refused("--stress: expected a number, a name or a parenthesis, on line 1, column 3")

    // Only the second day is cool enough to break this formula.
    expect run_command("barns weather --water 1 --stress 'sqrt(t-20)' {limits}") == refused(
      "--stress: the formula gives NaN for barn North with fans in hour 5 of 2026-07-15, but "
        + "stress must be -1000000 to 1000000"
    )

    write_file("weather", weather_file.replace(",43,", ",109,"))
    expect run_command("{usual} --water 1")
      == refused("weather: temperature_c: must be -90 to 60, on line 2")
  })
}

const fractions = "weather: no humidity is above 1: give it in percent, such as 48 and not 0.48"

test "humidity that's given as a fraction is refused" with scenarios {
  with_tool(() => {
    rows = example_rows(all_hours).map(row => "{row[..row.size - 2]}0.{row.last_bytes(2)}")
    write_rows([north, south, old_shed], rows)
    expect run_command("{example} --water 150000") == refused(fractions)

    write_rows([south], ["2026-07-14,5,28,1", "2026-07-14,14,44,0.12", "2026-07-15,14,44,0"])
    expect run_command("{example} --water 5000 --danger-first") == refused(fractions)
  })
}

test "a very dry day is accepted if another has a humidity above 1" with scenarios {
  stdout = """
    2026-07-14: 3,000 of 3,000 liters

    Barn   Hour   Mode     Liters  Temp C  RH %  Stress
    South  14:00  misting   3,000    36.9    14   77.81
    South  15:00  fans          0    48.3     2   84.53  DANGER

    1 dangerous barn-hour on 2026-07-14:
    South  15:00-16:00  peak 84.53  more water would fix it
    Not checked: no weather for 00:00-14:00, 16:00-24:00.

    2026-07-15: 3,000 of 3,000 liters

    Barn   Hour   Mode     Liters  Temp C  RH %  Stress
    South  14:00  misting   3,000    35.9    16   77.26

    No dangerous hours on 2026-07-15.
    Not checked: no weather for 00:00-14:00, 15:00-24:00.

    """
  with_tool(() => {
    write_rows([south], ["2026-07-14,14,47,0.5", "2026-07-14,15,47.5,1", "2026-07-15,14,46,1.1"])
    expect run_command("{example} --water 3000") == CommandResult { stdout }
  })
}

fn too_windy(name: Str) -> CommandResult {
  refused("barns: barn {name}'s fans would blow faster than 20 m/s: give them in m3/s")
}

test "fans that are rated in cubic feet a minute are refused" with scenarios {
  with_tool(() => {
    write_rows(
      [north, "South,250,24,4,296643,3000,0", "Old shed,90,18,3.5,52972,300,900"],
      example_rows([12, 13]),
    )
    expect run_command("{example} --water 150000 --danger-first") == too_windy("South")

    write_rows([north, "Tunnel,0,4,3,240.1,600,0"], example_rows([15]))
    expect run_command("{example} --water 600") == too_windy("Tunnel")
  })
}

test "fans that blow at exactly 20 m/s are accepted" with scenarios {
  stdout = """
    2026-07-14: 600 of 600 liters
    Danger needs 600 liters: 0 to spare.

    Barn    Hour   Mode     Liters  Temp C  RH %  Stress
    Tunnel  15:00  misting     600    43.2    13   84.77  DANGER

    1 dangerous barn-hour on 2026-07-14:
    Tunnel  15:00-16:00  peak 84.77  no mode cools enough
    Not checked: no weather for 00:00-15:00, 16:00-24:00.

    """
  levels = "--comfort 68 --danger 80 --stress '0.8*t+rh/100*(t-14.4)+46.4'"
  with_tool(() => {
    write_rows(["Tunnel,100,4,3,240,600,0"], example_rows([15]))
    expect run_command("barns weather --water 600 {levels} --danger-first")
      == CommandResult { stdout }
  })
}

test "each day has its own allowance, and unused water isn't carried over" with scenarios {
  with_tool(() => {
    write_file("weather", weather_file.replace(",15,40", ",43,10"))
    write_file("days", "date,liters\n2026-07-15,3999\n2026-08-01,0\n")
    stdout = run_command("{usual} --water 50000 --allowances days").stdout
    expect stdout.lines().filter(line => line.ends_with("liters"))
      == ["2026-07-14: 10,000 of 50,000 liters", "2026-07-15: 0 of 3,999 liters"]

    write_file("days", "date,liters\n2026-07-15,1\n2026-07-15,2\n")
    expect run_command("{usual} --water 1 --allowances days")
      == refused("days: 2026-07-15 is listed twice")
  })
}

test "an allowance whose date is mistyped is warned of, and the run goes on" with scenarios {
  stdout = """
    2026-07-14: 8,000 of 10,000 liters

    Barn   Hour   Mode     Liters  Temp C  RH %  Stress
    North  14:00  soaking   4,000    37.3    13   77.36
    North  15:00  soaking   4,000    37.7    12   77.51

    No dangerous hours on 2026-07-14.
    Not checked: no weather for 00:00-14:00, 16:00-24:00.

    """
  stderr = "dairy: no weather for the allowance of 2025-07-14\n"
  with_tool(() => {
    write_rows([north], example_rows([14, 15]))
    write_file("days", "date,liters\n2025-07-14,5000\n")
    expect run_command("{example} --water 10000 --allowances days")
      == CommandResult { stdout, stderr }
  })
}

test "several unused allowances share one warning, from the earliest to the latest" with scenarios {
  stdout = """
    2026-07-14: 4,000 of 5,000 liters

    Barn   Hour   Mode     Liters  Temp C  RH %  Stress
    North  14:00  fans          0    44.6    12   84.06  DANGER
    North  15:00  soaking   4,000    37.7    12   77.51

    1 dangerous barn-hour on 2026-07-14:
    North  14:00-15:00  peak 84.06  more water would fix it
    Not checked: no weather for 00:00-14:00, 16:00-24:00.

    """
  stderr = "dairy: no weather for 3 allowances, from 2025-07-14 to 2026-09-30\n"
  with_tool(() => {
    write_rows([north], example_rows([14, 15]))
    write_file("days", "date,liters\n2026-09-30,1\n2026-07-14,5000\n2025-07-14,2\n2026-07-15,3\n")
    expect run_command("{example} --water 10000 --allowances days")
      == CommandResult { stdout, stderr }
  })
}

test "a refused run says nothing of unused allowances" with scenarios {
  with_tool(() => {
    write_file("days", "date,liters\n2025-07-14,5000\n")
    expect run_command("barns weather --water 1 --allowances days --stress 1/0 {limits}")
      == refused(
        "--stress: the formula gives Infinity for barn North with fans in hour 15 of 2026-07-14, "
          + "but stress must be -1000000 to 1000000"
      )
  })
}

test "a second file of allowances isn't taken in place of the first" with scenarios {
  with_tool(() => {
    write_file("july", "date,liters\n2026-07-14,5\n")
    write_file("august", "date,liters\n2026-08-14,5\n")
    expect run_command("{usual} --water 50000 --allowances july --allowances august")
      == refused("--allowances was given twice (see --help)")
  })
}

test "every allowance either heads a day or is counted in the warning" (seed: u64) with scenarios {
  var rng = random.new(seed)
  dates = time.Date { year: 2025, month: 12, day: 20 }.through(time.Date {
    year: 2026,
    month: 1,
    day: 10,
  })

  var with_weather = rng.sample(dates, rng.between(1, dates.size))

  // The two readers, and the two ways that a day is stored, all get a turn.
  if rng.chance(0.5) { with_weather.sort() }
  rows = with_weather.map(date => "{date},12,{if rng.chance(0.5) { "30" } else { "30.001" }},20")
  listed = rng.sample(dates, rng.below(6))
  with_tool(() => {
    write_rows([north], rows)
    write_file("days", "date,liters\n" + listed.map(date => "{date},7\n").join(""))
    run = run_command("{usual} --water 0 --allowances days")
    unused = listed.filter(date => not run.stdout.contains("{date}: 0 of 7 liters\n")).sorted()
    expect run.exit_code == 0 and unused.all(date => not with_weather.has(date))
    expect run.stderr == match unused {
      [] => ""
      [date] => "dairy: no weather for the allowance of {date}\n"
      [first, .., last] =>
        "dairy: no weather for {unused.size} allowances, from {first} to {last}\n"
    }
  })
}

test "weather is refused for its humidity just when none is above 1" (seed: u64) with scenarios {
  var rng = random.new(seed)
  times = [1, 2, 3].flat_map(day => all_hours.map(hour => "2026-07-0{day},{hour.zero_pad(2)}"))
  var chosen = rng.sample(times, rng.between(1, times.size))

  // The two readers, and the two ways that a day is stored, all get a turn.
  if rng.chance(0.5) { chosen.sort() }
  dry = ["0", "1", "1.00", "0.48", "0.999"][..rng.between(1, 5)]
  var rows = chosen.map(at => "{at},35,{dry[rng.below(dry.size)]}")
  with_tool(() => {
    write_rows([north], rows)
    expect run_command("{usual} --water 9000") == refused(fractions)

    at = rng.below(rows.size)
    rows[at] = "{chosen[at]},35,{["1.000000001", "1.01", "48", "100"][rng.below(4)]}"
    write_rows([north], rows)
    expect run_command("{usual} --water 9000").exit_code == 0
  })
}
