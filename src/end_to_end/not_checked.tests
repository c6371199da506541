// A day names the hours that have no weather, and the barns that have no cows.
import random
import server/scenarios { CommandResult, run_command }
import /src/main { with_tool }
import ./helpers/farms { any_farm }
import ./helpers/inputs { all_hours, example, example_rows, limits, north, south, write_rows }
import ./helpers/printed

test "a day whose weather stops early isn't given an all-clear" with scenarios {
  stdout = """
    2026-07-14: 20,000 of 20,000 liters

    Barn   Hour   Mode     Liters  Temp C  RH %  Stress
    North  00:00  fans          0    31.6    48   77.97
    North  01:00  fans          0    30.6    52   77.32
    North  02:00  soaking   4,000    24.6    56   69.80
    North  03:00  soaking   4,000    24.2    59   69.53
    North  04:00  soaking   4,000    23.7    61   69.04
    North  05:00  soaking   4,000    23.3    63   68.53
    North  06:00  soaking   4,000    23.7    61   69.04
    North  07:00  fans          0    30.6    52   77.32
    North  08:00  fans          0    33.1    42   78.81

    No dangerous hours on 2026-07-14.
    Not checked: no weather for 09:00-24:00.

    """
  with_tool(() => {
    write_rows([north], example_rows(all_hours[..9]))
    expect run_command("{example} --water 20000") == CommandResult { stdout }
  })
}

test "a missing hour is named after its day's dangers, and not on a whole day" with scenarios {
  stdout = """
    2026-07-14: 29,823 of 30,000 liters

    Barn   Hour   Mode     Liters  Temp C  RH %  Stress
    South  00:00  misting   2,062    25.8    79   74.60
    South  01:00  misting   1,837    25.4    81   74.25
    South  02:00  misting   1,687    25.4    83   74.30
    South  03:00  misting   1,543    25.3    84   74.30
    South  04:00  misting   1,445    25.1    85   74.04
    South  05:00  misting   1,349    24.8    86   73.76
    South  06:00  misting   1,445    25.1    85   74.04
    South  07:00  misting   1,837    25.4    81   74.25
    South  08:00  misting   2,427    26.2    76   74.95
    South  09:00  misting   3,000    26.9    71   75.43
    South  10:00  fans          0    38.3    26   82.03  DANGER
    South  11:00  fans          0    40.3    21   82.92  DANGER
    South  12:00  fans          0    42.3    17   83.87  DANGER
    South  14:00  misting   3,000    34.4    34   79.45
    South  15:00  misting   3,000    34.8    32   79.57
    South  16:00  misting   3,000    34.4    34   79.45
    South  17:00  fans          0    43.8    14   84.49  DANGER
    South  18:00  fans          0    41.8    18   83.65  DANGER
    South  19:00  fans          0    36.8    38   82.99  DANGER
    South  20:00  fans          0    32.8    63   82.82  DANGER
    South  21:00  misting     863    28.8    90   80.92  DANGER
    South  22:00  misting     704    28.7    92   81.05  DANGER
    South  23:00  misting     624    28.5    92   80.69  DANGER

    10 dangerous barn-hours on 2026-07-14:
    South  10:00-13:00  peak 83.87  more water would fix it
    South  17:00-20:00  peak 84.49  more water would fix it
    South  20:00-24:00  peak 82.82  no mode cools enough, but more water would lower the peak to 81.05
    Not checked: no weather for 13:00-14:00.

    2026-07-15: 29,823 of 30,000 liters

    Barn   Hour   Mode     Liters  Temp C  RH %  Stress
    South  00:00  misting   2,062    25.8    79   74.60
    South  01:00  misting   1,837    25.4    81   74.25
    South  02:00  misting   1,687    25.4    83   74.30
    South  03:00  misting   1,543    25.3    84   74.30
    South  04:00  misting   1,445    25.1    85   74.04
    South  05:00  misting   1,349    24.8    86   73.76
    South  06:00  misting   1,445    25.1    85   74.04
    South  07:00  misting   1,837    25.4    81   74.25
    South  08:00  misting   2,427    26.2    76   74.95
    South  09:00  misting   3,000    26.9    71   75.43
    South  10:00  fans          0    38.3    26   82.03  DANGER
    South  11:00  fans          0    40.3    21   82.92  DANGER
    South  12:00  fans          0    42.3    17   83.87  DANGER
    South  13:00  fans          0    43.8    14   84.49  DANGER
    South  14:00  misting   3,000    34.4    34   79.45
    South  15:00  misting   3,000    34.8    32   79.57
    South  16:00  misting   3,000    34.4    34   79.45
    South  17:00  fans          0    43.8    14   84.49  DANGER
    South  18:00  fans          0    41.8    18   83.65  DANGER
    South  19:00  fans          0    36.8    38   82.99  DANGER
    South  20:00  fans          0    32.8    63   82.82  DANGER
    South  21:00  misting     863    28.8    90   80.92  DANGER
    South  22:00  misting     704    28.7    92   81.05  DANGER
    South  23:00  misting     624    28.5    92   80.69  DANGER

    11 dangerous barn-hours on 2026-07-15:
    South  10:00-14:00  peak 84.49  more water would fix it
    South  17:00-20:00  peak 84.49  more water would fix it
    South  20:00-24:00  peak 82.82  no mode cools enough, but more water would lower the peak to 81.05

    """
  with_tool(() => {
    next_day = example_rows(all_hours, "2026-07-15")
    write_rows([south], example_rows(all_hours.filter(hour => hour != 13)) + next_day)
    expect run_command("{example} --water 30000") == CommandResult { stdout }
  })
}

test "a barn that's entered with no cows is named, though it isn't in danger" with scenarios {
  stdout = """
    2026-07-14: 0 of 30,000 liters

    Barn   Hour   Mode  Liters  Temp C  RH %  Stress
    South  00:00  fans       0    31.0    48   77.82
    South  01:00  fans       0    30.0    52   77.15
    South  02:00  fans       0    29.5    55   76.93
    South  03:00  fans       0    29.0    58   76.69
    South  04:00  fans       0    28.5    60   76.28
    South  05:00  fans       0    28.0    62   75.84
    South  06:00  fans       0    28.5    60   76.28
    South  07:00  fans       0    30.0    52   77.15
    South  08:00  fans       0    32.5    42   78.67
    South  09:00  fans       0    35.0    33   79.91
    South  10:00  fans       0    37.5    26   81.15
    South  11:00  fans       0    39.5    21   82.05
    South  12:00  fans       0    41.5    17   83.01
    South  13:00  fans       0    43.0    14   83.63
    South  14:00  fans       0    44.0    12   83.99
    South  15:00  fans       0    44.5    11   84.16
    South  16:00  fans       0    44.0    12   83.99
    South  17:00  fans       0    43.0    14   83.63
    South  18:00  fans       0    41.0    18   82.78
    South  19:00  fans       0    36.0    38   82.11
    South  20:00  fans       0    32.0    64   81.88
    South  21:00  fans       0    30.5    76   81.63
    South  22:00  fans       0    30.0    80   81.46
    South  23:00  fans       0    29.5    82   80.96

    No dangerous hours on 2026-07-14.
    Not checked: no cows in South.

    """
  with_tool(() => {
    write_rows([south.replace(",250,", ",0,")], example_rows(all_hours))
    expect run_command("{example} --water 30000") == CommandResult { stdout }
  })
}

test "empty barns are named in the file's order, after the missing hours" with scenarios {
  stdout = """
    2026-07-14: 4,000 of 4,000 liters

    Barn      Hour   Mode     Liters  Temp C  RH %  Stress
    South     00:00  fans          0    31.0    48   77.82
    South     14:00  fans          0    44.0    12   83.99
    South     15:00  fans          0    44.5    11   84.16
    South     17:00  fans          0    43.0    14   83.63
    North     00:00  soaking   4,000    26.0    49   70.82
    North     14:00  fans          0    44.6    12   84.06  DANGER
    North     15:00  fans          0    45.1    11   84.23  DANGER
    North     17:00  fans          0    43.6    14   83.70  DANGER
    Old shed  00:00  fans          0    31.0    48   78.88
    Old shed  14:00  fans          0    44.0    12   85.05
    Old shed  15:00  fans          0    44.5    11   85.22
    Old shed  17:00  fans          0    43.0    14   84.69

    3 dangerous barn-hours on 2026-07-14:
    North  14:00-16:00  peak 84.23  more water would fix it
    North  17:00-18:00  peak 83.70  more water would fix it
    Not checked: no weather for 01:00-14:00, 16:00-17:00, 18:00-24:00.
    Not checked: no cows in South.
    Not checked: no cows in Old shed.

    """
  with_tool(() => {
    herd = [south.replace(",250,", ",0,"), north, "Old shed,0,18,3.5,25,300,900"]
    write_rows(herd, example_rows([0, 14, 15, 17]))
    expect run_command("{example} --water 4000") == CommandResult { stdout }
  })
}

test "whatever a day doesn't check, it names" (seed: u64) with scenarios {
  var rng = random.new(seed)
  farm = any_farm(edit rng)
  with_tool(() => {
    farm.write_files()
    run = run_command("barns weather --stress t+rh/10 {limits} --water 30000")
    days = printed.days(run.stdout)
    expect run.exit_code == 0 and days.size == farm.days.size
    for day in days {
      expect day.empty_barns == farm.herd.filter(barn => barn.cows == 0).map(barn => "{barn.name}")
      for barn in farm.herd {
        with_rows = day.rows.filter(row => row.barn == barn.name).map(row => row.hour)
        expect (with_rows + day.missing_hours).sorted() == all_hours
      }
    }
  })
}
