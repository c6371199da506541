// The modes that are chosen, and how a day's table shows them.
import time
import server/scenarios { CommandResult, run_command, write_file }
import /src/main { with_tool }
import ./helpers/inputs {
  barns_file, example, example_rows, north, old_shed, south, usual, weather_file, write_rows,
}
import ./helpers/printed

test "with plenty of water, dry air is misted and a humid night is soaked" with scenarios {
  stdout = """
    2026-07-14: 10,000 of 50,000 liters

    Barn   Hour   Mode     Liters  Temp C  RH %  Stress
    North  15:00  misting   6,000    33.2    32   34.29
    North  23:00  soaking   4,000    27.3    84   33.65

    No dangerous hours on 2026-07-14.
    Not checked: no weather for 00:00-15:00, 16:00-23:00.

    2026-07-15: 0 of 50,000 liters

    Barn   Hour   Mode  Liters  Temp C  RH %  Stress
    North  05:00  fans       0    15.6    43   17.79

    No dangerous hours on 2026-07-15.
    Not checked: no weather for 00:00-05:00, 06:00-24:00.

    """
  with_tool(() => {
    expect run_command("{usual} --water 50000") == CommandResult { stdout }
  })
}

test "a temperature just below zero prints as 0.0" with scenarios {
  stdout = """
    2027-01-08: 0 of 0 liters

    Barn   Hour   Mode  Liters  Temp C  RH %  Stress
    North  04:00  fans       0    -0.1    60   35.56
    North  05:00  fans       0     0.0    60   35.64
    North  06:00  fans       0     0.0    60   35.72

    No dangerous hours on 2027-01-08.
    Not checked: no weather for 00:00-04:00, 07:00-24:00.

    """
  with_tool(() => {
    write_rows([north], ["2027-01-08,4,-0.7,50", "2027-01-08,5,-0.65,50", "2027-01-08,6,-0.6,50"])
    expect run_command("{example} --water 0") == CommandResult { stdout }
  })
}

test "the weather's columns and rows may come in any order, with spaces and CR LF" with scenarios {
  stdout = """
    2026-07-14: 3,900 of 4,000 liters

    Barn      Hour   Mode     Liters  Temp C  RH %  Stress
    South     12:00  misting   3,000    32.2    44   78.60
    South     20:00  fans          0    32.9    63   83.08  DANGER
    Old shed  12:00  soaking     900    36.4    19   79.61
    Old shed  20:00  fans          0    33.7    62   85.07  DANGER

    2 dangerous barn-hours on 2026-07-14:
    South     20:00-21:00  peak 83.08  no mode cools enough, but more water would lower the peak to 80.58
    Old shed  20:00-21:00  peak 85.07  more water would fix it
    Not checked: no weather for 00:00-12:00, 13:00-20:00, 21:00-24:00.

    2026-07-15: 3,600 of 4,000 liters

    Barn      Hour   Mode     Liters  Temp C  RH %  Stress
    South     14:00  fans          0    44.8    12   84.85  DANGER
    South     15:00  misting   3,000    34.8    32   79.57
    Old shed  14:00  misting     300    39.2    24   83.52  DANGER
    Old shed  15:00  misting     300    39.7    22   83.65  DANGER

    3 dangerous barn-hours on 2026-07-15:
    South     14:00-15:00  peak 84.85  more water would fix it
    Old shed  14:00-16:00  peak 83.65  no mode cools enough, but more water would lower the peak to 80.67
    Not checked: no weather for 00:00-14:00, 16:00-24:00.

    """
  rows = [
    "humidity_pct, hour, date, temperature_c",
    "11, 15, 2026-07-15, 44.5",
    "12, 14, 2026-07-15, 44",
    "64.5, 20, 2026-07-14, 32.125",
    "17, 12, 2026-07-14, 41.5",
  ]
  with_tool(() => {
    write_rows([south, old_shed], [])
    write_file("weather", rows.join("\r\n"))
    expect run_command("{example} --water 4000") == CommandResult { stdout }
  })
}

test "the columns widen for the largest figures" with scenarios {
  stdout = """
    2026-07-14: 1,001,141 of 1,001,200 liters
    Danger needs 1,000,900 liters: 300 to spare.

    Barn        Hour   Mode        Liters  Temp C  RH %    Stress
    Whole farm  05:00  fans             0    28.7    62  29335.54
    Whole farm  15:00  soaking  1,000,000    37.8    12  37935.82  DANGER
    Old shed    05:00  misting        241    25.6    84  26464.18
    Old shed    15:00  soaking        900    38.9    13  39057.69  DANGER

    2 dangerous barn-hours on 2026-07-14:
    Whole farm  15:00-16:00  peak 37935.82  no mode cools enough
    Old shed    15:00-16:00  peak 39057.69  no mode cools enough
    Not checked: no weather for 00:00-05:00, 06:00-15:00, 16:00-24:00.

    """
  levels = "--comfort 20000 --danger 36000 --stress '1000*t + 10*rh'"
  with_tool(() => {
    write_rows(["Whole farm,100000,1500,5,60000,400000,1000000", old_shed], example_rows([5, 15]))
    expect run_command("barns weather --water 1001200 {levels} --danger-first")
      == CommandResult { stdout }
  })
}

test "the columns line up with a long, accented name and stresses below zero" with scenarios {
  stdout = """
    2026-07-14: 4,667 of 5,000 liters

    Barn                       Hour   Mode     Liters  Temp C  RH %  Stress
    Étable du nord côté forêt  05:00  fans          0    28.6    62   -8.46
    Étable du nord côté forêt  14:00  soaking   4,000    37.3    13    0.20  DANGER
    Étable du nord côté forêt  22:00  fans          0    30.6    79   -6.46
    Old shed                   05:00  misting     241    25.6    84  -10.98
    Old shed                   14:00  misting     300    39.2    24    2.60  DANGER
    Old shed                   22:00  misting     126    29.5    90   -7.10

    2 dangerous barn-hours on 2026-07-14:
    Étable du nord côté forêt  14:00-15:00  peak 0.20  more water would fix it
    Old shed                   14:00-15:00  peak 2.60  no mode cools enough, but more water would lower the peak to 1.92
    Not checked: no weather for 00:00-05:00, 06:00-14:00, 15:00-22:00, 23:00-24:00.

    """
  levels = "--comfort -12 --danger -0.5 --stress '-2^2 + t - 2^3^2/16 - abs(1 - wind)'"
  with_tool(() => {
    herd = [north.replace("North", "Étable du nord côté forêt"), old_shed]
    write_rows(herd, example_rows([5, 14, 22]))
    expect run_command("barns weather --water 5000 {levels}") == CommandResult { stdout }
  })
}

test "days that several cores work on are printed in order" with scenarios {
  start = time.Date { year: 2026, month: 1, day: 1 }
  dates = start.through(time.Date { year: 2026, month: 2, day: 10 })
  with_tool(() => {
    write_file("barns", barns_file + List.filled_by(29, n => "\nB{n},90,9,4,50,300,900").join(""))
    write_file(
      "weather",
      weather_file.lines()[0] + dates.reversed().map(d => "\n{d},9,40,9").join(""),
    )
    days = printed.days(run_command("{usual} --water 0").stdout)
    expect days.map(day => day.date) == dates.map(date => date.text())
  })
}
