// Lists the moves away from the greedy picks, in the order that the search tries them.
//
// At the price that the greedy pass set, every such move loses something, which is its *regret*. A
// search seldom gets past the few groups with the least, so the others are only sorted when it
// does.
import time
import ./hours { HourSet, hours_per_day }
import ./knapsack { Move, Pick, Picks, Row }

// Returns how far some relief falls short of what its liters are worth at the price. It's
// multiplied by the price's liters, to keep it whole.
pub inline fn regret(price: Move, liters: Int, relief: Int) -> i128 {
  i128(price.relief) * liters - i128(relief) * price.liters
}

// A group's two candidates are listed together, from the least water up. `least_regret` is the
// smaller of their regrets.
pub data Candidate { move: Move, regret: i128, least_regret: i128, group: Size }

// Groups are tried in order of their least regret, and `distance` settles ties. The groups before
// the price's were upgraded and those after it weren't, so working outward alternates giving water
// and taking it, which finds a close fit early.
type Group { least_regret: i128, distance: Int, row: Size, hour: time.Hour }

pub type Candidates {
  rows: [Row],
  picks: [Picks],
  hours: HourSet,
  price: Move,
  // These are never above a group's least regret, and are infinite if it has no move.
  estimates: List<[F32; hours_per_day]>,
  // Every group whose estimate is within `reach` is either waiting or listed.
  reach: F32 = -F32.infinity(),
  waiting: List<Group> = [],
  pub readonly listed: List<Candidate> = [],
}

pub fn Candidates.new(rows: [Row], picks: [Picks], hours: HourSet, price: Move) -> Candidates {
  Candidates { rows, picks, hours, price, estimates: estimate(rows, picks, price) }
}

simd fn estimate(rows: [Row], picks: [Picks], price: Move) -> List<[F32; hours_per_day]> {
  var estimates = List.filled(rows.size, [F32(0); hours_per_day])
  liter_worth = F32(price.relief)
  for at, row in rows {
    gain_worth = F32(row.weight * price.liters)
    from = picks[at]
    edit least = estimates[at]
    for hour in 0..hours_per_day {
      (liters, gain) = (row.liters(hour, from[hour]), row.gain(hour, from[hour]))
      free = underestimate(-liters, -gain, liter_worth, gain_worth)
      low = underestimate(
        row.low_liters[hour] - liters,
        row.low_gain[hour] - gain,
        liter_worth,
        gain_worth,
      )
      high = underestimate(
        row.high_liters[hour] - liters,
        row.high_gain[hour] - gain,
        liter_worth,
        gain_worth,
      )
      paid = if low < high { low } else { high }
      least[hour] = if free < paid { free } else { paid }
    }
  }

  estimates
}

// The margin is several times what rounding can add.
inline fn underestimate(liters: i32, gain: i32, liter_worth: F32, gain_worth: F32) -> F32 {
  (cost, worth) = (F32(liters) * liter_worth, F32(gain) * gain_worth)
  if liters == 0 { F32.infinity() } else { cost - worth - (cost + worth).abs() * 1e-6 }
}

// Lists the groups whose least regret is within `max_regret`, which may only rise from call to
// call.
pub simd fn Candidates.list_up_to(edit self, max_regret: i128) {
  (before, reach) = (@reach, F32(F64(max_regret) * 1.000_001))
  price_at = @position(@price.row, @price.hour)
  for row, estimates in @estimates {
    var found = HourSet.where_true(hour => (before < estimates[hour]) & (estimates[hour] <= reach))
    while found.pop_first() is some(hour) {
      var least_regret = i128.max_value()
      each_move(@rows, row, hour, @picks[row][hour], move => {
        least_regret = min(least_regret, regret(@price, move.liters, move.relief))
      })

      offset = @position(row, hour) - price_at
      distance = 2 * offset.abs() + Int(offset > 0)
      @waiting.push(Group { least_regret, distance, row, hour })
    }
  }

  @reach = reach
  var waiting = @waiting.take()
  waiting.sort_with((a, b) => {
    (a.least_regret < b.least_regret)
      | ((a.least_regret == b.least_regret) & (a.distance < b.distance))
  })

  for each in waiting {
    if each.least_regret > max_regret {
      @waiting.push(each)
      continue
    }

    group = @listed.size
    each_move(@rows, each.row, each.hour, @picks[each.row][each.hour], move => {
      lost = regret(@price, move.liters, move.relief)
      @listed.push(Candidate { move, regret: lost, least_regret: each.least_regret, group })
    })
  }
}

// Counts the groups before this one, leaving out the hours that aren't scheduled.
inline fn Candidates.position(self, row: Size, hour: time.Hour) -> Int {
  row * @hours.count() + (@hours.bits & ((u32(1) << hour) - 1)).count_ones()
}

// Visits one group's moves away from its greedy pick, from the least water up.
inline fn each_move(rows: [Row], row: Size, hour: time.Hour, from: Pick, visit: fn(Move)) {
  var last_liters = Int.min_value()
  for pick in 0..3 {
    move = Move(rows, row, hour, from, i32(pick))
    if move.liters != 0 and move.liters != last_liters { visit(move) }
    last_liters = move.liters
  }
}
