// Why a day's need is just the water that leaves no dangerous hour neglected.
part of schedule

spec fn is_row_for(row: Row, forecast: Forecast, comfort: Hundredths) -> Bool {
  every hour: time.Hour { is_group_for(row, forecast, hour, comfort) }
}

spec fn is_group_for(row: Row, forecast: Forecast, hour: time.Hour, comfort: Hundredths) -> Bool {
  (free, low, high) = useful_choices(forecast, hour, comfort)
  row.low_liters[hour] == low.liters
    and row.high_liters[hour] == high.liters
    and row.low_gain[hour] == free.excess - low.excess
    and row.high_gain[hour] == free.excess - high.excess
}

spec fn is_urgency_for(
  urgency: Urgency,
  forecast: Forecast,
  comfort: Hundredths,
  danger: Int,
) -> Bool {
  every hour: time.Hour {
    urgency[hour] == max(choice(forecast, hour, comfort, 0).stress - (danger - 1), 0)
  }
}

// The pick that's enough costs the hour's need, and neither it nor a higher one neglects the hour.
spec fn is_enough(
  row: Row,
  urgency: Urgency,
  forecast: Forecast,
  hour: time.Hour,
  comfort: Hundredths,
  danger: Int,
) -> Bool {
  least = urgent.enough(row, urgency, hour)
  row.liters(hour, least) == hour_need(forecast, hour, danger) and every pick: Pick {
    pick < least
      or not is_neglected(forecast, hour, choice(forecast, hour, comfort, pick).mode, danger)
  }
}

proof fn enough_is_need(
  row: Row,
  urgency: Urgency,
  forecast: Forecast,
  comfort: Hundredths,
  danger: Int,
) {
  require comfort < danger,
    is_row_for(row, forecast, comfort),
    is_urgency_for(urgency, forecast, comfort, danger)
  claim every hour: time.Hour { is_enough(row, urgency, forecast, hour, comfort, danger) }
  claim urgent.row_need(row, urgency) == barn_need(forecast, danger)
}

proof fn too_little_neglects(forecasts: [Forecast], modes: [Modes], danger: Int) {
  require modes.size == forecasts.size
  claim if neglects_none(forecasts, modes, danger) {
    day_need(forecasts, danger)
      <= range_list(0, modes.size).sum(barn => water(forecasts[barn], modes[barn]))
  }

  if neglects_none(forecasts, modes, danger) {
    prove every barn, forecast in forecasts {
      barn_need(forecast, danger) <= water(forecast, modes[barn])
    } by {
      prove every hour: time.Hour {
        hour_need(forecast, hour, danger) <= forecast.liters(modes[barn][hour], hour)
      }
    }
  }
}
