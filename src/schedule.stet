// Chooses a day's cooling modes, and states the rules that every schedule keeps.
part proofs/schedule

import time
import ./barns { HourlyLiters }
import ./climate { Mode, ModeNumber }
import ./forecast { Forecast, Hundredths, Stress, hundredths }
import ./hours { HourSet, hours_per_day }
import ./knapsack { Gain, Pick, Picks, Row, row_liters }
import ./solver
import ./urgent { Urgency }

pub type Modes = [ModeNumber; hours_per_day]

// `forecasts` and `modes` each have an item for every barn.
pub type Schedule {
  pub readonly allowance: Liters,
  pub readonly liters: Int,        // for cooling and drinking together
  pub readonly drinking: Liters?,  // if it's counted
  pub readonly need: Liters?,      // if danger came first, the least allowance that does all it can
  pub readonly hours: HourSet,
  pub readonly forecasts: [Forecast],
  pub readonly modes: List<Modes>,
}
  claim @modes.size == @forecasts.size
  // The day's water never exceeds its allowance.
  claim @liters
    == (@drinking else 0)
      + range_list(0, @modes.size).sum(barn => water(@forecasts[barn], @modes[barn]))
  claim @liters <= @allowance
  // All the cooling goes to hours that have weather, so the rows that are printed add up to it.
  claim every barn, modes in @modes {
    every hour, mode in modes { @hours.has(hour) or @forecasts[barn].liters(mode, hour) == 0 }
  }
  // A mode is never chosen when a cheaper one cools at least as well.
  claim every barn, modes in @modes {
    every hour, mode in modes { not is_wasteful(@forecasts[barn], hour, mode) }
  }
  // No cows are left worse off than with fans alone.
  claim every barn, modes in @modes {
    every hour, mode in modes {
      @forecasts[barn].stress(mode, hour) <= @forecasts[barn].stress(Mode.fans.number(), hour)
    }
  }

pub type Liters = Int where it >= 0

spec fn water(forecast: Forecast, modes: Modes) -> Int {
  range_list(0, hours_per_day).sum(hour => Int(forecast.liters(modes[hour], hour)))
}

spec fn is_wasteful(forecast: Forecast, hour: time.Hour, mode: ModeNumber) -> Bool {
  any other: ModeNumber {
    forecast.liters(other, hour) < forecast.liters(mode, hour)
      and forecast.stress(other, hour) <= forecast.stress(mode, hour)
  }
}

spec fn danger_load(forecast: Forecast, hour: time.Hour, mode: ModeNumber, danger: Int) -> Int {
  forecast.cows * max(forecast.stress(mode, hour) - (danger - 1), 0)
}

// No mode leaves less danger load, and none that leaves as little is cheaper.
spec fn meets_need(forecast: Forecast, hour: time.Hour, mode: ModeNumber, danger: Int) -> Bool {
  load = danger_load(forecast, hour, mode, danger)
  every other: ModeNumber {
    load <= danger_load(forecast, hour, other, danger)
      and (load < danger_load(forecast, hour, other, danger)
        or forecast.liters(mode, hour) <= forecast.liters(other, hour))
  }
}

spec fn hour_need(forecast: Forecast, hour: time.Hour, danger: Int) -> Int {
  if meets_need(forecast, hour, 0, danger) { return forecast.liters(0, hour) }
  forecast.liters(if meets_need(forecast, hour, 1, danger) { 1 } else { 2 }, hour)
}

spec fn barn_need(forecast: Forecast, danger: Int) -> Int {
  range_list(0, hours_per_day).sum(hour => hour_need(forecast, hour, danger))
}

spec fn day_need(forecasts: [Forecast], danger: Int) -> Int {
  range_list(0, forecasts.size).sum(barn => barn_need(forecasts[barn], danger))
}

// The hour is dangerous, and another mode would cool it further.
spec fn is_neglected(forecast: Forecast, hour: time.Hour, mode: ModeNumber, danger: Int) -> Bool {
  forecast.cows > 0
    and forecast.stress(mode, hour) >= danger
    and any other: ModeNumber { forecast.stress(other, hour) < forecast.stress(mode, hour) }
}

spec fn neglects_none(forecasts: [Forecast], modes: [Modes], danger: Int) -> Bool {
  modes.size == forecasts.size and every barn in 0..forecasts.size {
    every hour: time.Hour {
      not is_neglected(forecasts[barn], hour, modes[barn][hour], danger)
    }
  }
}

// What a schedule leaves the least of. With danger first, that's the danger load, for the stress at
// which danger begins, and only then the heat load.
pub type Priority = heat_load | danger_first(Stress)

// Spends what drinking leaves of the allowance.
pub fn Schedule.new(
  forecasts: [Forecast],
  hours: HourSet,
  comfort: Stress,
  allowance: Liters,
  priority: Priority = :heat_load,
  drinking: Liters? = none,
) -> Schedule {
  require if priority is :danger_first(threshold) { comfort < threshold }
  proved require (drinking else 0) <= allowance
  proved require every forecast in forecasts { forecast.is_only_for(hours) }
  claim result.allowance == allowance and result.drinking == drinking and result.hours == hours
  claim identical(result.forecasts, forecasts)

  // No water goes to an empty barn, or to cows that fans keep comfortable.
  claim every barn, modes in result.modes {
    every hour, mode in modes {
      if forecasts[barn].cows == 0
          or forecasts[barn].stress(Mode.fans.number(), hour) <= comfort.units {
        forecasts[barn].liters(mode, hour) == 0
      }
    }
  }

  // A day leaves no dangerous hour that another mode would cool further, just if it's given its
  // need.
  claim if priority is :danger_first(threshold) {
    result.need is some(need)
      and need == (drinking else 0) + day_need(forecasts, threshold.units)
      and (allowance >= need) == neglects_none(forecasts, result.modes, threshold.units)
  } else {
    result.need is none
  }

  level = hundredths(comfort)
  var rows = List.filled(forecasts.size, Row { weight: 0 })
  for barn, forecast in forecasts { fill_row(forecast, level, edit rows[barn]) }

  drunk = drinking else 0
  left = allowance - drunk
  var picks = List<Picks>(), need: Liters? = none
  if priority is :danger_first(threshold) {
    (chosen, cooling) = danger_first(forecasts, rows, hours, level, hundredths(threshold), left)
    (picks, need) = (chosen, drunk + cooling)
  } else {
    picks = solver.solve(rows, hours, left)
  }

  modes = List.filled_by(forecasts.size, barn => modes_for(forecasts[barn], level, picks[barn]))
  var liters = 0
  for barn in 0..modes.size {
    invariant liters == range_list(0, barn).sum(each => water(forecasts[each], modes[each]))

    liters += liters_for(forecasts[barn], modes[barn])
  }

  prove every barn, row in rows {
    water(forecasts[barn], modes[barn]) == row_liters(row, picks[barn])
  }

  proof {
    if priority is :danger_first(threshold) {
      too_little_neglects(forecasts, modes, threshold.units)
    }
  }

  Schedule { allowance, liters: drunk + liters, drinking, need, hours, forecasts, modes }
}

fn danger_first(
  forecasts: [Forecast],
  rows: [Row],
  hours: HourSet,
  comfort: Hundredths,
  danger: Hundredths,
  allowance: Liters,
) -> (List<Picks>, Int) {
  proved require comfort < danger and rows.size == forecasts.size
  proved require every barn, row in rows { is_row_for(row, forecasts[barn], comfort) }
  claim result.0.size == rows.size and knapsack.spent(rows, result.0) <= allowance
  claim result.1 == day_need(forecasts, danger)
  claim if allowance >= result.1 {
    every barn, forecast in forecasts {
      every hour: time.Hour {
        not is_neglected(
          forecast,
          hour,
          choice(forecast, hour, comfort, result.0[barn][hour]).mode,
          danger,
        )
      }
    }
  }

  urgencies = forecasts.map(forecast => urgency_of(forecast, comfort, danger))
  prove every barn, forecast in forecasts {
    urgent.row_need(rows[barn], urgencies[barn]) == barn_need(forecast, danger)
      and every hour: time.Hour {
        is_enough(rows[barn], urgencies[barn], forecast, hour, comfort, danger)
      }
  } by {
    enough_is_need(rows[barn], urgencies[barn], forecast, comfort, danger)
  }

  solver.solve_urgent_first(rows, urgencies, hours, allowance)
}

spec fn choice(forecast: Forecast, hour: time.Hour, comfort: Hundredths, pick: Pick) -> Choice {
  (free, low, high) = useful_choices(forecast, hour, comfort)
  if pick == 0 { free } else if pick == 1 { low } else { high }
}

// Each of the row's options has the liters of the mode that it stands for.
spec fn offers(row: Row, forecast: Forecast, comfort: Hundredths) -> Bool {
  every hour: time.Hour {
    every pick: Pick {
      row.liters(hour, pick) == forecast.liters(choice(forecast, hour, comfort, pick).mode, hour)
    }
  }
}

spec fn heat_load(
  forecast: Forecast,
  hour: time.Hour,
  mode: ModeNumber,
  comfort: Hundredths,
) -> Int {
  forecast.cows * max(forecast.stress(mode, hour) - comfort, 0)
}

// The knapsack is given the right problem. An option's relief is the heat load that its mode
// removes, and any mode that's left out is matched by an option that uses no more water.
spec fn loses_nothing(row: Row, forecast: Forecast, hour: time.Hour, comfort: Hundredths) -> Bool {
  unrelieved = heat_load(forecast, hour, choice(forecast, hour, comfort, 0).mode, comfort)
  (every pick: Pick {
    row.weight * row.gain(hour, pick)
      == unrelieved - heat_load(forecast, hour, choice(forecast, hour, comfort, pick).mode, comfort)
  })
    and every mode: ModeNumber {
      any pick in 0..3 {
        row.liters(hour, i32(pick)) <= forecast.liters(mode, hour)
          and row.weight * row.gain(hour, i32(pick))
            >= unrelieved - heat_load(forecast, hour, mode, comfort)
      }
    }
}

simd fn fill_row(forecast: Forecast, comfort: Hundredths, edit row: Row) {
  claim offers(row, forecast, comfort) and is_row_for(row, forecast, comfort)
  claim every hour: time.Hour { loses_nothing(row, forecast, hour, comfort) }

  row.weight = forecast.cows
  for hour in 0..hours_per_day {
    (free, low, high) = useful_choices(forecast, hour, comfort)
    row.low_liters[hour] = low.liters
    row.low_gain[hour] = free.excess - low.excess
    row.high_liters[hour] = high.liters
    row.high_gain[hour] = free.excess - high.excess
  }
}

// Cooling is urgent until it reaches the highest safe stress, which is a hundredth below danger.
simd fn urgency_of(forecast: Forecast, comfort: Hundredths, danger: Hundredths) -> Urgency {
  proved require comfort < danger
  claim is_urgency_for(result, forecast, comfort, danger)

  var urgency: Urgency = [0; hours_per_day]
  for hour in 0..hours_per_day {
    (free, _, _) = useful_choices(forecast, hour, comfort)
    urgency[hour] = max(free.stress - (danger - 1), 0)
  }

  urgency
}

simd fn modes_for(forecast: Forecast, comfort: Hundredths, picks: [Pick; hours_per_day]) -> Modes {
  claim every hour: time.Hour {
    result[hour] == choice(forecast, hour, comfort, picks[hour]).mode
  }

  var modes: Modes = [0; hours_per_day]
  for hour in 0..hours_per_day {
    (free, low, high) = useful_choices(forecast, hour, comfort)
    modes[hour] = either(picks[hour] == 0, free, either(picks[hour] == 1, low, high)).mode
  }

  modes
}

simd fn liters_for(forecast: Forecast, modes: Modes) -> Int {
  claim result == water(forecast, modes)

  var liters: i32 = 0
  for hour in 0..hours_per_day { liters += forecast.liters(modes[hour], hour) }

  liters
}

// `excess` is each cow's stress above comfort, and is 0 in an empty barn.
type Choice { mode: ModeNumber, liters: HourlyLiters, stress: Hundredths, excess: Gain }

inline fn Choice.new(
  forecast: Forecast,
  hour: time.Hour,
  mode: ModeNumber,
  comfort: Hundredths,
) -> Choice {
  stress = forecast.stress(mode, hour)
  excess = if forecast.cows == 0 { 0 } else { max(stress - comfort, 0) }
  Choice { mode, liters: forecast.liters(mode, hour), stress, excess }
}

// Returns the modes that no other one beats, from the cheapest up, and repeats the last if there
// are fewer than three. One mode beats another if it leaves no more heat load and is cheaper. At
// the same cost the cooler one wins, and then the one that's declared first.
inline fn useful_choices(
  forecast: Forecast,
  hour: time.Hour,
  comfort: Hundredths,
) -> (Choice, Choice, Choice) {
  fans = Choice(forecast, hour, Mode.fans.number(), comfort)
  misting = Choice(forecast, hour, Mode.misting.number(), comfort)
  soaking = Choice(forecast, hour, Mode.soaking.number(), comfort)
  is_misting_first = (misting.liters < soaking.liters)
    | ((misting.liters == soaking.liters) & (misting.stress <= soaking.stress))
  first = either(is_misting_first, misting, soaking)
  second = either(is_misting_first, soaking, misting)

  free = either((first.liters == 0) & (first.stress < fans.stress), first, fans)
  is_first_useful = first.excess < free.excess
  high = either(
    second.excess < min(first.excess, free.excess),
    second,
    either(is_first_useful, first, free),
  )
  (free, either(is_first_useful, first, high), high)
}

// Chooses field by field, which vector lanes can do without a branch.
inline fn either(condition: Bool, yes: Choice, no: Choice) -> Choice {
  Choice {
    mode: if condition { yes.mode } else { no.mode },
    liters: if condition { yes.liters } else { no.liters },
    stress: if condition { yes.stress } else { no.stress },
    excess: if condition { yes.excess } else { no.excess },
  }
}
