// With --allowances, a day can have its own allowance, and one that no day uses is warned of.
import random
import time
import server/scenarios { CommandResult, run_command, write_file }
import /src/main { refused, with_tool }
import ./helpers/inputs { example, example_rows, limits, north, usual, weather_file, write_rows }

test "each day has its own allowance, and unused water isn't carried over" with scenarios {
  with_tool(() => {
    write_file("weather", weather_file.replace(",15,40", ",43,10"))
    write_file("days", "date,liters\n2026-07-15,3999\n2026-08-01,0\n")
    stdout = run_command("{usual} --water 50000 --allowances days").stdout
    expect stdout.lines().filter(line => line.ends_with("liters"))
      == ["2026-07-14: 10,000 of 50,000 liters", "2026-07-15: 0 of 3,999 liters"]

    write_file("days", "date,liters\n2026-07-15,1\n2026-07-15,2\n")
    expect run_command("{usual} --water 1 --allowances days")
      == refused("days: 2026-07-15 is listed twice")
  })
}

test "an allowance whose date is mistyped is warned of, and the run goes on" with scenarios {
  stdout = """
    2026-07-14: 8,000 of 10,000 liters

    Barn   Hour   Mode     Liters  Temp C  RH %  Stress
    North  14:00  soaking   4,000    37.3    13   77.36
    North  15:00  soaking   4,000    37.7    12   77.51

    No dangerous hours on 2026-07-14.
    Not checked: no weather for 00:00-14:00, 16:00-24:00.

    """
  stderr = "dairy: no weather for the allowance of 2025-07-14\n"
  with_tool(() => {
    write_rows([north], example_rows([14, 15]))
    write_file("days", "date,liters\n2025-07-14,5000\n")
    expect run_command("{example} --water 10000 --allowances days")
      == CommandResult { stdout, stderr }
  })
}

test "several unused allowances share one warning, from the earliest to the latest" with scenarios {
  stdout = """
    2026-07-14: 4,000 of 5,000 liters

    Barn   Hour   Mode     Liters  Temp C  RH %  Stress
    North  14:00  fans          0    44.6    12   84.06  DANGER
    North  15:00  soaking   4,000    37.7    12   77.51

    1 dangerous barn-hour on 2026-07-14:
    North  14:00-15:00  peak 84.06  more water would fix it
    Not checked: no weather for 00:00-14:00, 16:00-24:00.

    """
  stderr = "dairy: no weather for 3 allowances, from 2025-07-14 to 2026-09-30\n"
  with_tool(() => {
    write_rows([north], example_rows([14, 15]))
    write_file("days", "date,liters\n2026-09-30,1\n2026-07-14,5000\n2025-07-14,2\n2026-07-15,3\n")
    expect run_command("{example} --water 10000 --allowances days")
      == CommandResult { stdout, stderr }
  })
}

test "a refused run says nothing of unused allowances" with scenarios {
  with_tool(() => {
    write_file("days", "date,liters\n2025-07-14,5000\n")
    expect run_command("barns weather --water 1 --allowances days --stress 1/0 {limits}")
      == refused(
        "--stress: the formula gives Infinity for barn North with fans in hour 15 of 2026-07-14, "
          + "but stress must be -1000000 to 1000000"
      )
  })
}

test "a second file of allowances isn't taken in place of the first" with scenarios {
  with_tool(() => {
    write_file("july", "date,liters\n2026-07-14,5\n")
    write_file("august", "date,liters\n2026-08-14,5\n")
    expect run_command("{usual} --water 50000 --allowances july --allowances august")
      == refused("--allowances was given twice (see --help)")
  })
}

test "every allowance either heads a day or is counted in the warning" (seed: u64) with scenarios {
  var rng = random.new(seed)
  dates = time.Date { year: 2025, month: 12, day: 20 }.through(time.Date {
    year: 2026,
    month: 1,
    day: 10,
  })

  var with_weather = rng.sample(dates, rng.between(1, dates.size))

  // The two readers, and the two ways that a day is stored, all get a turn.
  if rng.chance(0.5) { with_weather.sort() }
  rows = with_weather.map(date => "{date},12,{if rng.chance(0.5) { "30" } else { "30.001" }},20")
  listed = rng.sample(dates, rng.below(6))
  with_tool(() => {
    write_rows([north], rows)
    write_file("days", "date,liters\n" + listed.map(date => "{date},7\n").join(""))
    run = run_command("{usual} --water 0 --allowances days")
    unused = listed.filter(date => not run.stdout.contains("{date}: 0 of 7 liters\n")).sorted()
    expect run.exit_code == 0 and unused.all(date => not with_weather.has(date))
    expect run.stderr == match unused {
      [] => ""
      [date] => "dairy: no weather for the allowance of {date}\n"
      [first, .., last] =>
        "dairy: no weather for {unused.size} allowances, from {first} to {last}\n"
    }
  })
}
