// The modes that are chosen, and how a day's table shows them.
import time
import server/scenarios { CommandResult, run_command, write_file }
import /src/main { with_tool }
import ./helpers/inputs { barns_file, example, north, usual, weather_file, write_rows }
import ./helpers/printed

test "with plenty of water, dry air is misted and a humid night is soaked" with scenarios {
  stdout = """
    2026-07-14: 10,000 of 50,000 liters

    Barn   Hour   Mode     Liters  Temp C  RH %  Stress
    North  15:00  misting   6,000    33.2    32   34.29
    North  23:00  soaking   4,000    27.3    84   33.65

    No dangerous hours on 2026-07-14.
    Not checked: no weather for 00:00-15:00, 16:00-23:00.

    2026-07-15: 0 of 50,000 liters

    Barn   Hour   Mode  Liters  Temp C  RH %  Stress
    North  05:00  fans       0    15.6    43   17.79

    No dangerous hours on 2026-07-15.
    Not checked: no weather for 00:00-05:00, 06:00-24:00.

    """
  with_tool(() => {
    expect run_command("{usual} --water 50000") == CommandResult { stdout }
  })
}

test "a temperature just below zero prints as 0.0" with scenarios {
  stdout = """
    2027-01-08: 0 of 0 liters

    Barn   Hour   Mode  Liters  Temp C  RH %  Stress
    North  04:00  fans       0    -0.1    60   35.56
    North  05:00  fans       0     0.0    60   35.64
    North  06:00  fans       0     0.0    60   35.72

    No dangerous hours on 2027-01-08.
    Not checked: no weather for 00:00-04:00, 07:00-24:00.

    """
  with_tool(() => {
    write_rows([north], ["2027-01-08,4,-0.7,50", "2027-01-08,5,-0.65,50", "2027-01-08,6,-0.6,50"])
    expect run_command("{example} --water 0") == CommandResult { stdout }
  })
}

test "days that several cores work on are printed in order" with scenarios {
  start = time.Date { year: 2026, month: 1, day: 1 }
  dates = start.through(time.Date { year: 2026, month: 2, day: 10 })
  with_tool(() => {
    write_file("barns", barns_file + List.filled_by(29, n => "\nB{n},90,9,4,50,300,900").join(""))
    write_file(
      "weather",
      weather_file.lines()[0] + dates.reversed().map(d => "\n{d},9,40,9").join(""),
    )
    days = printed.days(run_command("{usual} --water 0").stdout)
    expect days.map(day => day.date) == dates.map(date => date.text())
  })
}
