// Forecasts what each cooling mode would do in each barn and hour. Stress and water leave here as
// exact numbers, so that the schedule's rules hold for the figures that are printed.
import time
import ./barns { Barn, Cows, HourlyLiters }
import ./climate { Mode, Outdoors }
import ./formula { Formula }
import ./weather { Day }

// The range keeps a herd's load within an Int.
pub const max_stress = 1_000_000
pub type Points = Decimal(2)
pub type Stress = Points where -max_stress <= it <= max_stress

pub data Outcome { temperature: F64, humidity: F64, stress: Stress, liters: HourlyLiters }

// One hour in one barn, which is a position in the list of barns.
pub data Slot {
  barn: Size,
  cows: Cows,
  hour: time.Hour,
  fans: Outcome,
  misting: Outcome,
  soaking: Outcome,
} where fans.liters == 0

pub fn Slot.under(self, mode: Mode) -> Outcome {
  match mode {
    :fans => @fans
    :misting => @misting
    :soaking => @soaking
  }
}

// The formula has no value here, or one that's outside Stress's range.
pub data BadStress { barn: Text, date: time.Date, hour: time.Hour, mode: Mode, value: F64 }

pub BadStress is Shown {
  fn text(self) -> Text {
    "the formula gives {@value} for barn {@barn} with {@mode.name} in hour {@hour} of {@date}, but "
      + "stress must be {-max_stress} to {max_stress}"
  }
}

// Returns a slot for each barn and hour, with each barn's hours together and in order.
pub fn slots(barns: [Barn], day: Day, formula: Formula) -> List<Slot> {
  outdoors = Outdoors(day.temperature, day.humidity)
  var all = List<Slot>()
  for index, barn in barns {
    fans = outcomes(barn, :fans, day, outdoors, formula)
    misting = outcomes(barn, :misting, day, outdoors, formula)
    soaking = outcomes(barn, :soaking, day, outdoors, formula)
    for at, hour in day.hours {
      all.push(Slot {
        barn: index,
        cows: barn.cows,
        hour,
        fans: fans[at],
        misting: misting[at],
        soaking: soaking[at],
      })
    }
  }

  all
}

fn outcomes(
  barn: Barn,
  mode: Mode,
  day: Day,
  outdoors: Outdoors,
  formula: Formula,
) -> List<Outcome> {
  air = climate.inside(barn, mode, outdoors)
  stress = formula.evaluate(air.temperature, air.humidity, climate.wind(barn))

  day.hours.map(hour => {
    hundredths = (stress[hour] * 100.0).round().to_int(-100 * max_stress, 100 * max_stress)
      else fail BadStress { barn: barn.name, date: day.date, hour, mode, value: stress[hour] }

    // Water is rounded up, so that fractions of a liter can't add up to more than the allowance.
    liters = air.liters[hour].ceil().to_int() else panic("water use is within its rating")
    Outcome {
      temperature: air.temperature[hour],
      humidity: air.humidity[hour],
      stress: Points.units(hundredths),
      liters,
    }
  })
}
