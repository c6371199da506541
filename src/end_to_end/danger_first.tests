// With --danger-first, danger is relieved before comfort, and each day's need is printed.
import random
import server/scenarios { CommandResult, run_command }
import /src/main { refused, with_tool }
import /src/samples
import ./helpers/farms { any_farm }
import ./helpers/inputs {
  all_hours, example, example_rows, limits, north, old_shed, south, usual, write_rows,
}
import ./helpers/printed { PrintedDay, PrintedNeed }

test "with --danger-first, the worst hour gets the water that comfort would have had"
    with scenarios {
  stdout = """
    2026-07-14: 4,000 of 4,000 liters
    Danger needs 12,000 liters: 8,000 short.

    Barn   Hour   Mode     Liters  Temp C  RH %  Stress
    North  00:00  fans          0    31.6    48   77.97
    North  14:00  fans          0    44.6    12   84.06  DANGER
    North  15:00  soaking   4,000    37.7    12   77.51
    North  17:00  fans          0    43.6    14   83.70  DANGER

    2 dangerous barn-hours on 2026-07-14:
    North  14:00-15:00  peak 84.06  more water would fix it
    North  17:00-18:00  peak 83.70  more water would fix it
    Not checked: no weather for 01:00-14:00, 16:00-17:00, 18:00-24:00.

    """
  with_tool(() => {
    write_rows([north], example_rows([0, 14, 15, 17]))
    expect run_command("{example} --water 4000 --danger-first") == CommandResult { stdout }
  })
}

test "the example's need leaves only the hours that no mode cools enough" with scenarios {
  stdout = """
    2026-07-14: 106,521 of 106,521 liters
    Danger needs 106,521 liters: 0 to spare.

    Barn      Hour   Mode     Liters  Temp C  RH %  Stress
    North     00:00  fans          0    31.6    48   77.97
    North     01:00  fans          0    30.6    52   77.32
    North     02:00  fans          0    30.1    55   77.11
    North     03:00  fans          0    29.6    58   76.88
    North     04:00  fans          0    29.1    60   76.47
    North     05:00  fans          0    28.6    62   76.05
    North     06:00  fans          0    29.1    60   76.47
    North     07:00  fans          0    30.6    52   77.32
    North     08:00  fans          0    33.1    42   78.81
    North     09:00  soaking   4,000    29.5    34   73.16
    North     10:00  soaking   4,000    31.7    27   74.51
    North     11:00  soaking   4,000    33.4    22   75.44
    North     12:00  soaking   4,000    35.2    18   76.43
    North     13:00  soaking   4,000    36.5    15   77.03
    North     14:00  soaking   4,000    37.3    13   77.36
    North     15:00  soaking   4,000    37.7    12   77.51
    North     16:00  soaking   4,000    37.3    13   77.36
    North     17:00  soaking   4,000    36.5    15   77.03
    North     18:00  soaking   4,000    34.8    19   76.20
    North     19:00  soaking   4,000    31.1    39   75.81
    North     20:00  misting   2,765    28.6    86   79.44
    North     21:00  soaking   4,000    27.3    76   76.01
    North     22:00  soaking   4,000    27.0    79   75.91
    North     23:00  misting   1,247    28.3    93   79.86
    South     00:00  fans          0    31.8    48   78.78
    South     01:00  fans          0    30.8    52   78.13
    South     02:00  fans          0    30.3    55   77.92
    South     03:00  fans          0    29.8    58   77.69
    South     04:00  fans          0    29.3    60   77.29
    South     05:00  fans          0    28.8    61   76.87
    South     06:00  fans          0    29.3    60   77.29
    South     07:00  fans          0    30.8    52   78.13
    South     08:00  fans          0    33.3    42   79.61
    South     09:00  misting   3,000    26.9    71   75.43
    South     10:00  misting   3,000    28.8    60   76.73
    South     11:00  misting   3,000    30.4    51   77.65
    South     12:00  misting   3,000    32.2    44   78.60
    South     13:00  misting   3,000    33.5    38   79.15
    South     14:00  misting   3,000    34.4    34   79.45
    South     15:00  misting   3,000    34.8    32   79.57
    South     16:00  misting   3,000    34.4    34   79.45
    South     17:00  misting   3,000    33.5    38   79.15
    South     18:00  misting   3,000    31.7    46   78.38
    South     19:00  misting   2,835    28.5    74   78.22
    South     20:00  misting   1,383    28.7    86   80.26  DANGER
    South     21:00  misting     863    28.8    90   80.92  DANGER
    South     22:00  misting     704    28.7    92   81.05  DANGER
    South     23:00  misting     624    28.5    92   80.69  DANGER
    Old shed  00:00  misting     300    27.3    74   77.36
    Old shed  01:00  misting     300    26.5    78   76.68
    Old shed  02:00  fans          0    31.1    54   79.97
    Old shed  03:00  fans          0    30.6    57   79.75
    Old shed  04:00  fans          0    30.1    59   79.36
    Old shed  05:00  fans          0    29.6    61   78.95
    Old shed  06:00  fans          0    30.1    59   79.36
    Old shed  07:00  misting     300    26.5    78   76.68
    Old shed  08:00  misting     300    28.5    66   78.25
    Old shed  09:00  misting     300    30.7    55   79.56
    Old shed  10:00  soaking     900    32.9    28   77.73
    Old shed  11:00  soaking     900    34.7    23   78.64
    Old shed  12:00  soaking     900    36.4    19   79.61
    Old shed  13:00  soaking     900    37.7    16   80.20  DANGER
    Old shed  14:00  soaking     900    38.5    14   80.53  DANGER
    Old shed  15:00  soaking     900    38.9    13   80.67  DANGER
    Old shed  16:00  soaking     900    38.5    14   80.53  DANGER
    Old shed  17:00  soaking     900    37.7    16   80.20  DANGER
    Old shed  18:00  soaking     900    36.0    20   79.39
    Old shed  19:00  soaking     900    32.3    39   79.04
    Old shed  20:00  soaking     900    29.6    63   79.37
    Old shed  21:00  soaking     900    28.5    75   79.40
    Old shed  22:00  soaking     900    28.1    78   79.32
    Old shed  23:00  soaking     900    27.6    80   78.74

    9 dangerous barn-hours on 2026-07-14:
    South     20:00-24:00  peak 81.05  no mode cools enough
    Old shed  13:00-18:00  peak 80.67  no mode cools enough

    """
  with_tool(() => {
    write_rows([north, south, old_shed], example_rows(all_hours))
    expect run_command("{example} --water 106521 --danger-first") == CommandResult { stdout }
  })
}

test "an hour that can't be made safe still comes before a milder one that can" with scenarios {
  stdout = """
    2026-07-14: 300 of 300 liters
    Danger needs 1,200 liters: 900 short.

    Barn      Hour   Mode     Liters  Temp C  RH %  Stress
    Old shed  09:00  fans          0    36.6    33   82.78  DANGER
    Old shed  15:00  misting     300    39.7    22   83.65  DANGER

    2 dangerous barn-hours on 2026-07-14:
    Old shed  09:00-10:00  peak 82.78  more water would fix it
    Old shed  15:00-16:00  peak 83.65  no mode cools enough, but more water would lower the peak to 80.67
    Not checked: no weather for 00:00-09:00, 10:00-15:00, 16:00-24:00.

    """
  with_tool(() => {
    write_rows([old_shed], example_rows([9, 15]))
    expect run_command("{example} --water 300 --danger-first") == CommandResult { stdout }
  })
}

test "an hour exactly at --danger comes before any comfort" with scenarios {
  stdout = """
    2026-07-14: 4,000 of 4,000 liters
    Danger needs 4,000 liters: 0 to spare.

    Barn   Hour   Mode     Liters  Temp C  RH %  Stress
    North  01:00  fans          0    30.6    52   77.32
    North  09:00  soaking   4,000    29.5    34   73.16

    No dangerous hours on 2026-07-14.
    Not checked: no weather for 00:00-01:00, 02:00-09:00, 10:00-24:00.

    """
  with_tool(() => {
    write_rows([north], example_rows([1, 9]))
    expect run_command(
      "barns weather --comfort 68 --danger 80.01 --stress '{samples.index_formula}' --water 4000 --danger-first"
    ) == CommandResult { stdout }
  })
}

test "of two ways to leave as little danger, the one with less heat load wins" with scenarios {
  stdout = """
    2026-07-14: 4,000 of 4,000 liters
    Danger needs 7,000 liters: 3,000 short.

    Barn   Hour   Mode     Liters  Temp C  RH %  Stress
    East   12:00  fans          0    42.1    17   83.09  DANGER
    North  12:00  soaking   4,000    35.2    18   76.43

    1 dangerous barn-hour on 2026-07-14:
    East  12:00-13:00  peak 83.09  more water would fix it
    Not checked: no weather for 00:00-12:00, 13:00-24:00.

    """
  with_tool(() => {
    write_rows(["East,400,30,4.5,280,0,3000", north], example_rows([12]))
    expect run_command("{example} --water 4000 --danger-first") == CommandResult { stdout }
  })
}

test "water beyond the need goes to comfort" with scenarios {
  stdout = """
    2026-07-14: 9,441 of 9,500 liters
    Danger needs 3,665 liters: 5,835 to spare.

    Barn      Hour   Mode     Liters  Temp C  RH %  Stress
    North     02:00  fans          0    30.1    55   77.11
    North     05:00  soaking   4,000    23.3    63   68.53
    North     20:00  soaking   4,000    28.4    64   76.04
    Old shed  02:00  misting     300    26.1    81   76.51
    Old shed  05:00  misting     241    25.6    84   75.99
    Old shed  20:00  soaking     900    29.6    63   79.37

    No dangerous hours on 2026-07-14.
    Not checked: no weather for 00:00-02:00, 03:00-05:00, 06:00-20:00, 21:00-24:00.

    """
  with_tool(() => {
    write_rows([north, old_shed], example_rows([2, 5, 20]))
    expect run_command("{example} --water 9500 --danger-first") == CommandResult { stdout }
  })
}

test "--danger-first takes no value, and can't be given twice" with scenarios {
  with_tool(() => {
    expect run_command("{usual} --water 1 --danger-first --danger-first")
      == refused("--danger-first was given twice (see --help)")
    expect run_command("{usual} --water 1 --danger-first={each("true", "false")}")
      == refused("--danger-first doesn't take a value (see --help)")
    expect run_command("--water 1 --stress t {limits} --danger-first -- --danger-first weather")
      == refused("--danger-first: no such file or folder")
  })
}

// Returns each dangerous row's barn, hour and stress.
fn dangers(day: PrintedDay) -> List<(Text, Int, F64)> {
  day.rows.filter(row => row.is_dangerous).map(row => (row.barn, row.hour, row.stress))
}

fn only_day(command: Str) -> PrintedDay {
  [day] = printed.days(run_command(command).stdout) else panic("one day is printed")
  day
}

test "a day's need does all that water can for danger, and a liter less doesn't" (seed: u64)
    with scenarios {
  var rng = random.new(seed), farm = any_farm(edit rng, day_count: 1)
  danger = rng.between(15, 45)
  command =
    "barns weather --stress t+rh/10 --comfort {danger - rng.between(1, 10)} --danger {danger}"
  with_tool(() => {
    farm.write_files()
    least = dangers(only_day("{command} --water 999999999"))
    need = only_day("{command} --danger-first --water 0").need?.liters else panic("it's printed")
    enough = only_day("{command} --danger-first --water {need}")
    expect enough.need == PrintedNeed { liters: need, verdict: :to_spare(0) }
    expect dangers(enough) == least
    if need > 0 {
      short = only_day("{command} --danger-first --water {need - 1}")
      expect short.need == PrintedNeed { liters: need, verdict: :short(1) }
      expect dangers(short) != least
    }
  })
}
