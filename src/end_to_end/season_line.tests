// The lines that end a run of several days with --danger-first.
import random
import server/scenarios { CommandResult, run_command, write_file }
import /src/main { with_tool }
import ./helpers/farms { any_farm }
import ./helpers/inputs {
  all_hours, example, example_rows, limits, north, old_shed, south, write_rows,
}
import ./helpers/printed

test "a season counts the days that are short of their own allowances" with scenarios {
  stdout = """
    2026-07-13: 900 of 1,000 liters
    Danger needs 0 liters: 1,000 to spare.

    Barn      Hour   Mode     Liters  Temp C  RH %  Stress
    North     05:00  fans          0    28.6    62   76.05
    South     05:00  fans          0    28.0    62   75.84
    Old shed  05:00  soaking     900    24.5    63   72.01

    No dangerous hours on 2026-07-13.
    Not checked: no weather for 00:00-05:00, 06:00-24:00.
    Not checked: no cows in South.

    2026-07-14: 7,912 of 8,564 liters
    Danger needs 8,565 liters: 1 short.

    Barn      Hour   Mode     Liters  Temp C  RH %  Stress
    North     15:00  soaking   4,000    37.7    12   77.51
    North     20:00  misting   2,765    28.6    86   79.44
    South     15:00  fans          0    44.5    11   84.16
    South     20:00  fans          0    32.0    64   81.88
    Old shed  15:00  soaking     900    38.9    13   80.67  DANGER
    Old shed  20:00  misting     247    29.5    84   82.37  DANGER

    2 dangerous barn-hours on 2026-07-14:
    Old shed  15:00-16:00  peak 80.67  no mode cools enough
    Old shed  20:00-21:00  peak 82.37  more water would fix it
    Not checked: no weather for 00:00-15:00, 16:00-20:00, 21:00-24:00.
    Not checked: no cows in South.

    2026-07-15: 8,565 of 8,565 liters
    Danger needs 8,565 liters: 0 to spare.

    Barn      Hour   Mode     Liters  Temp C  RH %  Stress
    North     15:00  soaking   4,000    37.7    12   77.51
    North     20:00  misting   2,765    28.6    86   79.44
    South     15:00  fans          0    44.5    11   84.16
    South     20:00  fans          0    32.0    64   81.88
    Old shed  15:00  soaking     900    38.9    13   80.67  DANGER
    Old shed  20:00  soaking     900    29.6    63   79.37

    1 dangerous barn-hour on 2026-07-15:
    Old shed  15:00-16:00  peak 80.67  no mode cools enough
    Not checked: no weather for 00:00-15:00, 16:00-20:00, 21:00-24:00.
    Not checked: no cows in South.

    Short of water on 1 of 3 days. The greatest need is 8,565 liters, on 2026-07-14.
    Not checked: hours are missing on 3 of 3 days, first on 2026-07-13, so more water may be needed.

    """
  with_tool(() => {
    write_rows(
      [north, "South,0,24,4,140,3000,0", old_shed],
      [
        "2026-07-13,5,28,62", "2026-07-14,15,44.5,11", "2026-07-14,20,32,64",
        "2026-07-15,15,44.5,11", "2026-07-15,20,32,64",
      ],
    )
    write_file("days", "date,liters\n2026-07-14,8564\n2026-07-13,1000\n")
    expect run_command("{example} --water 8565 --allowances days --danger-first")
      == CommandResult { stdout }
  })
}

test "a season whose days stop early isn't given an all-clear" with scenarios {
  with_tool(() => {
    rows = example_rows(all_hours[..9]) + example_rows(all_hours[..9], "2026-07-15")
    write_rows([north, south, old_shed], rows)
    expect run_command("{example} --water 50000 --danger-first").stdout.ends_with("""
      Short of water on 0 of 2 days. The greatest need is 1,200 liters, on 2026-07-14.
      Not checked: hours are missing on 2 of 2 days, first on 2026-07-14, so more water may be needed.

      """)
    expect not run_command("{example} --water 50000").stdout.contains("hours are missing")
  })
}

test "a season counts a day that lacks one hour, but not a date with no weather" with scenarios {
  with_tool(() => {
    write_rows(
      [south],
      example_rows([0, 1], "2026-07-17")
        + example_rows(all_hours)
        + example_rows(all_hours[..23], "2026-07-15"),
    )
    expect run_command("{example} --water 100000 --drink 100 --danger-first").stdout.ends_with("""
      Short of water on 0 of 3 days. The greatest need is 61,409 liters, on 2026-07-14.
      Not checked: hours are missing on 2 of 3 days, first on 2026-07-15, so more water may be needed.

      """)

    write_rows([south], example_rows(all_hours) + example_rows(all_hours, "2026-07-16"))
    write_file("days", "date,liters\n2026-07-16,0\n")
    expect run_command("{example} --water 100000 --allowances days --danger-first").stdout
      .ends_with(
        "Short of water on 1 of 2 days. The greatest need is 36,409 liters, on 2026-07-14.\n"
      )
  })
}

test "a season's line is followed by a count of the days that name missing hours" (seed: u64)
    with scenarios {
  var rng = random.new(seed)
  farm = any_farm(edit rng, day_count: rng.between(1, 4))
  command = "barns weather --stress t+rh/10 {limits} --water 30000 {each("", "--danger-first")}"
  with_tool(() => {
    farm.write_files()
    run = run_command(command)
    partial = printed.days(run.stdout).filter(day => not day.missing_hours.is_empty())
    var expected = ""
    for line in run.stdout.lines() {
      if not line.contains("hours are missing") { expected += "{line}\n" }
      if line.starts_with("Short of water") and partial.first() is some(first) {
        expected += "Not checked: hours are missing on {partial.size} of {farm.days.size} days, "
        expected += "first on {first.date}, so more water may be needed.\n"
      }
    }

    expect run == CommandResult { stdout: expected }
  })
}
