// With --drink, the cows' drinking water comes out of each day's allowance first.
import random
import server/scenarios { CommandResult, run_command, write_file }
import /src/main { refused, with_tool }
import ./helpers/farms { any_farm }
import ./helpers/inputs { example, limits, north, old_shed, south, usual, write_rows }
import ./helpers/printed

test "the cows drink first, and cooling gets what's left" with scenarios {
  stdout = """
    2026-07-14: 86,000 of 86,000 liters, 74,000 of them for drinking

    Barn      Hour   Mode     Liters  Temp C  RH %  Stress
    North     05:00  soaking   4,000    23.3    63   68.53
    North     14:00  soaking   4,000    37.3    13   77.36
    North     15:00  soaking   4,000    37.7    12   77.51
    South     05:00  fans          0    28.8    61   76.87
    South     14:00  fans          0    44.8    12   84.85  DANGER
    South     15:00  fans          0    45.3    11   85.02  DANGER
    Old shed  05:00  fans          0    29.6    61   78.95
    Old shed  14:00  fans          0    45.6    13   86.78  DANGER
    Old shed  15:00  fans          0    46.1    12   86.94  DANGER

    4 dangerous barn-hours on 2026-07-14:
    South     14:00-16:00  peak 85.02  more water would fix it
    Old shed  14:00-16:00  peak 86.94  no mode cools enough, but more water would lower the peak to 80.67
    Not checked: no weather for 00:00-05:00, 06:00-14:00, 16:00-24:00.

    """
  with_tool(() => {
    write_rows(
      [north, south, old_shed],
      ["2026-07-14,5,28,62", "2026-07-14,14,44,12", "2026-07-14,15,44.5,11"],
    )
    expect run_command("{example} --water 86000 --drink 100") == CommandResult { stdout }
  })
}

test "a day whose allowance is just its drinking water has only fans" with scenarios {
  stdout = """
    2026-07-14: 64,000 of 64,000 liters, 58,800 of them for drinking

    Barn      Hour   Mode     Liters  Temp C  RH %  Stress
    North     13:00  fans          0    43.6    14   83.70  DANGER
    North     14:00  soaking   4,000    37.3    13   77.36
    Calving   13:00  fans          0    43.0    14   84.61
    Calving   14:00  fans          0    44.0    12   84.98
    Old shed  13:00  soaking     900    37.7    16   80.20  DANGER
    Old shed  14:00  misting     300    39.2    24   83.52  DANGER

    3 dangerous barn-hours on 2026-07-14:
    North     13:00-14:00  peak 83.70  more water would fix it
    Old shed  13:00-15:00  peak 83.52  no mode cools enough, but more water would lower the peak to 80.53
    Not checked: no weather for 00:00-13:00, 15:00-24:00.
    Not checked: no cows in Calving.

    2026-07-15: 58,800 of 58,800 liters, 58,800 of them for drinking

    Barn      Hour   Mode  Liters  Temp C  RH %  Stress
    North     13:00  fans       0    43.6    14   83.70  DANGER
    North     14:00  fans       0    44.6    12   84.06  DANGER
    Calving   13:00  fans       0    43.0    14   84.61
    Calving   14:00  fans       0    44.0    12   84.98
    Old shed  13:00  fans       0    44.6    15   86.41  DANGER
    Old shed  14:00  fans       0    45.6    13   86.78  DANGER

    4 dangerous barn-hours on 2026-07-15:
    North     13:00-15:00  peak 84.06  more water would fix it
    Old shed  13:00-15:00  peak 86.78  no mode cools enough, but more water would lower the peak to 80.53
    Not checked: no weather for 00:00-13:00, 15:00-24:00.
    Not checked: no cows in Calving.

    """
  with_tool(() => {
    write_rows(
      [north, "Calving,0,12,3.5,20,200,600", old_shed],
      ["2026-07-14,13,43,14", "2026-07-14,14,44,12", "2026-07-15,13,43,14", "2026-07-15,14,44,12"],
    )
    write_file("days", "date,liters\n2026-07-15,58800\n")
    expect run_command("{example} --water 64000 --allowances days --drink 120")
      == CommandResult { stdout }
  })
}

test "a day's need includes its drinking water, and is exact to the liter" with scenarios {
  stdout = """
    2026-07-14: 89,635 of 89,635 liters, 74,000 of them for drinking
    Danger needs 89,635 liters: 0 to spare.

    Barn      Hour   Mode     Liters  Temp C  RH %  Stress
    North     12:00  soaking   4,000    35.2    18   76.43
    North     19:00  soaking   4,000    31.1    39   75.81
    South     12:00  misting   3,000    32.2    44   78.60
    South     19:00  misting   2,835    28.5    74   78.22
    Old shed  12:00  soaking     900    36.4    19   79.61
    Old shed  19:00  soaking     900    32.3    39   79.04

    No dangerous hours on 2026-07-14.
    Not checked: no weather for 00:00-12:00, 13:00-19:00, 20:00-24:00.

    2026-07-15: 89,035 of 89,634 liters, 74,000 of them for drinking
    Danger needs 89,635 liters: 1 short.

    Barn      Hour   Mode     Liters  Temp C  RH %  Stress
    North     12:00  soaking   4,000    35.2    18   76.43
    North     19:00  soaking   4,000    31.1    39   75.81
    South     12:00  misting   3,000    32.2    44   78.60
    South     19:00  misting   2,835    28.5    74   78.22
    Old shed  12:00  soaking     900    36.4    19   79.61
    Old shed  19:00  misting     300    31.8    60   81.91  DANGER

    1 dangerous barn-hour on 2026-07-15:
    Old shed  19:00-20:00  peak 81.91  more water would fix it
    Not checked: no weather for 00:00-12:00, 13:00-19:00, 20:00-24:00.

    Short of water on 1 of 2 days. The greatest need is 89,635 liters, on 2026-07-14.
    Not checked: hours are missing on 2 of 2 days, first on 2026-07-14, so more water may be needed.

    """
  with_tool(() => {
    write_rows(
      [north, south, old_shed],
      [
        "2026-07-14,12,41.5,17", "2026-07-14,19,36,38", "2026-07-15,12,41.5,17",
        "2026-07-15,19,36,38",
      ],
    )
    write_file("days", "date,liters\n2026-07-15,89634\n")
    expect run_command("{example} --water 89635 --allowances days --drink 100 --danger-first")
      == CommandResult { stdout }
  })
}

test "a day with no danger needs just its drinking water" with scenarios {
  stdout = """
    2026-04-02: 340,000 of 350,000 liters, 340,000 of them for drinking
    Danger needs 340,000 liters: 10,000 to spare.

    Barn      Hour   Mode  Liters  Temp C  RH %  Stress
    South     05:00  fans       0    18.8    42   61.86
    South     06:00  fans       0    19.8    40   62.97
    Old shed  05:00  fans       0    19.6    44   63.98
    Old shed  06:00  fans       0    20.6    42   65.09

    No dangerous hours on 2026-04-02.
    Not checked: no weather for 00:00-05:00, 07:00-24:00.

    2026-04-03: 340,000 of 350,000 liters, 340,000 of them for drinking
    Danger needs 340,000 liters: 10,000 to spare.

    Barn      Hour   Mode  Liters  Temp C  RH %  Stress
    South     05:00  fans       0    18.8    42   61.86
    South     06:00  fans       0    19.8    40   62.97
    Old shed  05:00  fans       0    19.6    44   63.98
    Old shed  06:00  fans       0    20.6    42   65.09

    No dangerous hours on 2026-04-03.
    Not checked: no weather for 00:00-05:00, 07:00-24:00.

    Short of water on 0 of 2 days. The greatest need is 340,000 liters, on 2026-04-02.
    Not checked: hours are missing on 2 of 2 days, first on 2026-04-02, so more water may be needed.

    """
  with_tool(() => {
    write_rows(
      [south, old_shed],
      ["2026-04-02,5,18,40", "2026-04-02,6,19,38", "2026-04-03,5,18,40", "2026-04-03,6,19,38"],
    )
    expect run_command("{example} --water 350000 --drink 1000 --danger-first")
      == CommandResult { stdout }
  })
}

test "drinking water is printed even if it's 0" with scenarios {
  stdout = """
    2026-07-14: 3,300 of 3,500 liters, 0 of them for drinking
    Danger needs 3,900 liters: 400 short.

    Barn      Hour   Mode     Liters  Temp C  RH %  Stress
    South     14:00  misting   3,000    34.4    34   79.45
    Old shed  14:00  misting     300    39.2    24   83.52  DANGER

    1 dangerous barn-hour on 2026-07-14:
    Old shed  14:00-15:00  peak 83.52  no mode cools enough, but more water would lower the peak to 80.53
    Not checked: no weather for 00:00-14:00, 15:00-24:00.

    """
  with_tool(() => {
    write_rows([south, old_shed], ["2026-07-14,14,44,12"])
    expect run_command("{example} --water 3500 --drink 0 --danger-first")
      == CommandResult { stdout }
  })
}

test "--drink is a whole number from 0 to 1,000, and can't be given twice" with scenarios {
  with_tool(() => {
    write_rows([old_shed], ["2026-07-14,14,44,12"])
    command = "{example} --water 100000 --drink"
    for value in ["1001", "-1"] {
      expect run_command("{command} {value}") == refused("--drink must be 0 to 1000 (see --help)")
    }

    for value in ["87.5", "lots", "''"] {
      expect run_command("{command} {value}")
        == refused("--drink has to be an integer (see --help)")
    }

    expect run_command("{command} 100 --drink 100")
      == refused("--drink was given twice (see --help)")
  })
}

fn too_little_to_drink(date: Str, allowance: Str) -> CommandResult {
  refused(
    "--drink: the cows drink 40,000 liters a day, but the allowance for {date} is {allowance}"
  )
}

test "a run is refused if any day's allowance is less than the cows drink" with scenarios {
  command = "{usual} --drink 100 {each("", "--danger-first")}"
  with_tool(() => {
    expect run_command("{command} --water 39999") == too_little_to_drink("2026-07-14", "39,999")

    write_file("days", "date,liters\n2026-07-15,0\n2025-07-14,5\n")
    expect run_command("{command} --water 40000 --allowances days")
      == too_little_to_drink("2026-07-15", "0")
  })
}

test "of several days with too little to drink, the earliest is named" with scenarios {
  with_tool(() => {
    write_rows(
      [south, old_shed],
      ["2026-07-16,14,44,12", "2026-07-14,14,44,12", "2026-07-15,14,44,12"],
    )
    write_file("days", "date,liters\n2026-07-16,0\n2026-07-13,5\n2026-07-15,33999\n")
    expect run_command("{example} --water 40000 --allowances days --drink 100 --danger-first")
      == refused(
        "--drink: the cows drink 34,000 liters a day, but the allowance for 2026-07-15 is 33,999"
      )
  })
}

test "an allowance that no printed day has may be less than the cows drink" with scenarios {
  with_tool(() => {
    write_file("days", "date,liters\n2026-07-13,0\n2026-07-14,40000\n2026-07-15,40001\n")
    run = run_command("{usual} --drink 100 --water 0 --allowances days")
    expect run.exit_code == 0
      and run.stderr == "dairy: no weather for the allowance of 2026-07-13\n"
    expect run.stdout.lines().filter(line => line.starts_with("2026")) == [
      "2026-07-14: 40,000 of 40,000 liters, 40,000 of them for drinking",
      "2026-07-15: 40,000 of 40,001 liters, 40,000 of them for drinking",
    ]
  })
}

// Adds the drinking water back to a line that was printed without --drink, as a manager used to.
fn with_drinking(line: Str, drinking: Int) -> Text {
  if printed.heading_in(line) is some(day) {
    return "{day.date}: {(day.liters + drinking).with_commas()} of "
      + "{(day.allowance + drinking).with_commas()} liters, "
      + "{drinking.with_commas()} of them for drinking"
  }

  need = printed.need_in(line) else return line
  line.replace(" {need.with_commas()} liters", " {(need + drinking).with_commas()} liters")
}

test "--drink does what a manager did by hand, and never exceeds an allowance" (seed: u64)
    with scenarios {
  var rng = random.new(seed)
  (farm, drink) = (any_farm(edit rng), [0, 1000, rng.between(1, 999)][rng.below(3)])
  drinking = farm.herd.sum(barn => drink * barn.cows)
  left =
    List.filled_by(2, _ => [max(-1, -drinking), 0, rng.below(100_000), 99_999_999][rng.below(4)])
  command = "barns weather --stress t+rh/10 {limits} --allowances days {each("", "--danger-first")}"
  with_tool(() => {
    farm.write_files()
    write_file("days", "date,liters\n{farm.days[1].date},{left[1]}\n")
    by_hand = run_command("{command} --water {left[0]}")
    write_file("days", "date,liters\n{farm.days[1].date},{left[1] + drinking}\n")
    run = run_command("{command} --water {left[0] + drinking} --drink {drink}")
    expect run.exit_code == by_hand.exit_code
    expect run.exit_code == if left.has(-1) { 2 } else { 0 }
    expect run.stdout.lines().map(line => "{line}")
      == by_hand.stdout.lines().map(line => with_drinking(line, drinking))
    for day in printed.days(run.stdout) { expect drinking <= day.liters <= day.allowance }
  })
}
