// The list of the hours that stay dangerous, and what it says that more water would do.
import random
import server/scenarios { CommandResult, run_command, write_file }
import /src/main { with_tool }
import ./helpers/farms { any_farm }
import ./helpers/inputs { barns_file, example, south, usual, weather_file, write_rows }
import ./helpers/printed { PrintedSpell }

test "with too little water, the dangerous hours are listed" with scenarios {
  stdout = """
    2026-07-14: 4,000 of 4,000 liters

    Barn   Hour   Mode     Liters  Temp C  RH %  Stress
    North  15:00  soaking   4,000    35.9    11   34.97
    North  16:00  fans          0    45.6    39   47.49  DANGER
    North  23:00  fans          0    30.6    84   36.90  DANGER

    2 dangerous barn-hours on 2026-07-14:
    North  16:00-17:00  peak 47.49  no mode cools enough, but more water would lower the peak to 41.82
    North  23:00-24:00  peak 36.90  more water would fix it
    Not checked: no weather for 00:00-15:00, 17:00-23:00.

    """
  with_tool(() => {
    write_file("weather", weather_file.replace("2026-07-15,5,15,40", "2026-07-14,16,45,40"))
    expect run_command("{usual} --water 4000") == CommandResult { stdout }
  })
}

test "an empty barn isn't in danger" with scenarios {
  stdout = """
    2026-07-14: 6,000 of 50,000 liters

    Barn   Hour   Mode     Liters  Temp C  RH %  Stress
    North  15:00  misting   6,000    33.2    32   34.29
    Empty  15:00  fans          0    43.0    10   41.93

    No dangerous hours on 2026-07-14.
    Not checked: no weather for 00:00-15:00, 16:00-24:00.
    Not checked: no cows in Empty.

    """
  with_tool(() => {
    write_file("barns", barns_file + "\nEmpty,0,30,4.5,280,6000,4000")
    write_file("weather", weather_file.lines()[..2].join("\n"))
    expect run_command("{usual} --water 50000") == CommandResult { stdout }
  })
}

test "a spell's peak is only said to fall if more water would lower its worst hour" with scenarios {
  stdout = """
    2026-07-14: 2,246 of 2,300 liters

    Barn   Hour   Mode     Liters  Temp C  RH %  Stress
    South  20:00  misting   1,383    28.7    86   80.26  DANGER
    South  21:00  misting     863    28.8    90   80.92  DANGER
    South  22:00  fans          0    30.8    78   82.45  DANGER

    3 dangerous barn-hours on 2026-07-14:
    South  20:00-23:00  peak 82.45  no mode cools enough, but more water would lower the peak to 81.05
    Not checked: no weather for 00:00-20:00, 23:00-24:00.

    2026-07-15: 1,527 of 1,600 liters

    Barn   Hour   Mode     Liters  Temp C  RH %  Stress
    South  20:00  misting   1,527    30.3    85   82.73  DANGER
    South  21:00  fans          0    29.0    90   81.27  DANGER

    2 dangerous barn-hours on 2026-07-15:
    South  20:00-22:00  peak 82.73  no mode cools enough
    Not checked: no weather for 00:00-20:00, 22:00-24:00.

    """
  with_tool(() => {
    write_rows(
      [south],
      [
        "2026-07-14,20,32,64", "2026-07-14,21,30.5,76", "2026-07-14,22,30,80",
        "2026-07-15,20,34,62", "2026-07-15,21,28.2,92",
      ],
    )
    write_file("days", "date,liters\n2026-07-15,1600\n")
    expect run_command("{example} --water 2300 --allowances days") == CommandResult { stdout }
  })
}

// Returns the date, barn and hour of each hour in the spells that are wanted.
fn listed_hours(stdout: Str, is_wanted: fn(PrintedSpell) -> Bool) -> List<(Text, Text, Int)> {
  var listed = List<(Text, Text, Int)>()
  for day in printed.days(stdout) {
    for spell in day.spells.filter(is_wanted) {
      for hour in spell.hours { listed.push((day.date, spell.barn, hour)) }
    }
  }

  listed
}

test "more water fixes just the hours that it's said to" (seed: u64) with scenarios {
  var rng = random.new(seed)
  danger = rng.between(15, 45)
  levels = "--comfort {danger - rng.between(1, 10)} --danger {danger}"
  command = "barns weather --stress t+rh/10 {levels}"
  with_tool(() => {
    any_farm(edit rng).write_files()
    short = run_command("{command} --water {[0, rng.below(100_000)][rng.below(2)]}")
    plenty = run_command("{command} --water 999999999")
    expect short.exit_code == 0 and plenty.exit_code == 0
    expect listed_hours(plenty.stdout, _ => true)
      == listed_hours(short.stdout, spell => spell.remedy is not :more_water)
  })
}

// Returns the barn, hours and lowest possible peak of each spell that no mode cools enough.
fn lowest_peaks(stdout: Str) -> List<(Text, List<Int>, F64)> {
  printed.days(stdout).flat_map(day => day.spells).filter_map(spell => match spell.remedy {
    :more_water => none
    :no_mode => some((spell.barn, spell.hours, spell.peak))
    :lower_peak(peak) => some((spell.barn, spell.hours, peak))
  })
}

test "more water lowers a peak to just the figure that's given" (seed: u64) with scenarios {
  var rng = random.new(seed)
  command = "barns weather --stress t+rh/10 --comfort 10 --danger {rng.between(15, 45)}"
  with_tool(() => {
    any_farm(edit rng).write_files()
    short = run_command("{command} --water {[0, rng.below(100_000)][rng.below(2)]}")
    plenty = run_command("{command} --water 999999999")
    expect short.exit_code == 0 and plenty.exit_code == 0
    expect not plenty.stdout.contains("more water")
    expect lowest_peaks(short.stdout) == lowest_peaks(plenty.stdout)
  })
}
