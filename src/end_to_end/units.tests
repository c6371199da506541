// Humidity in fractions and fans in cubic feet a minute are refused.
import random
import server/scenarios { CommandResult, run_command }
import /src/main { refused, with_tool }
import ./helpers/inputs {
  all_hours, example, example_rows, north, old_shed, south, usual, write_rows,
}

const fractions = "weather: no humidity is above 1: give it in percent, such as 48 and not 0.48"

test "humidity that's given as a fraction is refused" with scenarios {
  with_tool(() => {
    rows = example_rows(all_hours).map(row => "{row[..row.size - 2]}0.{row.last_bytes(2)}")
    write_rows([north, south, old_shed], rows)
    expect run_command("{example} --water 150000") == refused(fractions)

    write_rows([south], ["2026-07-14,5,28,1", "2026-07-14,14,44,0.12", "2026-07-15,14,44,0"])
    expect run_command("{example} --water 5000 --danger-first") == refused(fractions)
  })
}

test "a very dry day is accepted if another has a humidity above 1" with scenarios {
  stdout = """
    2026-07-14: 3,000 of 3,000 liters

    Barn   Hour   Mode     Liters  Temp C  RH %  Stress
    South  14:00  misting   3,000    36.9    14   77.81
    South  15:00  fans          0    48.3     2   84.53  DANGER

    1 dangerous barn-hour on 2026-07-14:
    South  15:00-16:00  peak 84.53  more water would fix it
    Not checked: no weather for 00:00-14:00, 16:00-24:00.

    2026-07-15: 3,000 of 3,000 liters

    Barn   Hour   Mode     Liters  Temp C  RH %  Stress
    South  14:00  misting   3,000    35.9    16   77.26

    No dangerous hours on 2026-07-15.
    Not checked: no weather for 00:00-14:00, 15:00-24:00.

    """
  with_tool(() => {
    write_rows([south], ["2026-07-14,14,47,0.5", "2026-07-14,15,47.5,1", "2026-07-15,14,46,1.1"])
    expect run_command("{example} --water 3000") == CommandResult { stdout }
  })
}

test "weather is refused for its humidity just when none is above 1" (seed: u64) with scenarios {
  var rng = random.new(seed)
  times = [1, 2, 3].flat_map(day => all_hours.map(hour => "2026-07-0{day},{hour.zero_pad(2)}"))
  var chosen = rng.sample(times, rng.between(1, times.size))

  // The two readers, and the two ways that a day is stored, all get a turn.
  if rng.chance(0.5) { chosen.sort() }
  dry = ["0", "1", "1.00", "0.48", "0.999"][..rng.between(1, 5)]
  var rows = chosen.map(at => "{at},35,{dry[rng.below(dry.size)]}")
  with_tool(() => {
    write_rows([north], rows)
    expect run_command("{usual} --water 9000") == refused(fractions)

    at = rng.below(rows.size)
    rows[at] = "{chosen[at]},35,{["1.000000001", "1.01", "48", "100"][rng.below(4)]}"
    write_rows([north], rows)
    expect run_command("{usual} --water 9000").exit_code == 0
  })
}

fn too_windy(name: Str) -> CommandResult {
  refused("barns: barn {name}'s fans would blow faster than 20 m/s: give them in m3/s")
}

test "fans that are rated in cubic feet a minute are refused" with scenarios {
  with_tool(() => {
    write_rows(
      [north, "South,250,24,4,296643,3000,0", "Old shed,90,18,3.5,52972,300,900"],
      example_rows([12, 13]),
    )
    expect run_command("{example} --water 150000 --danger-first") == too_windy("South")

    write_rows([north, "Tunnel,0,4,3,240.1,600,0"], example_rows([15]))
    expect run_command("{example} --water 600") == too_windy("Tunnel")
  })
}

test "fans that blow at exactly 20 m/s are accepted" with scenarios {
  stdout = """
    2026-07-14: 600 of 600 liters
    Danger needs 600 liters: 0 to spare.

    Barn    Hour   Mode     Liters  Temp C  RH %  Stress
    Tunnel  15:00  misting     600    43.2    13   84.77  DANGER

    1 dangerous barn-hour on 2026-07-14:
    Tunnel  15:00-16:00  peak 84.77  no mode cools enough
    Not checked: no weather for 00:00-15:00, 16:00-24:00.

    """
  levels = "--comfort 68 --danger 80 --stress '0.8*t+rh/100*(t-14.4)+46.4'"
  with_tool(() => {
    write_rows(["Tunnel,100,4,3,240,600,0"], example_rows([15]))
    expect run_command("barns weather --water 600 {levels} --danger-first")
      == CommandResult { stdout }
  })
}
