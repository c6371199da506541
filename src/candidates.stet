// Lists the groups in the order that the search tries changing them.
//
// At the price that the greedy pass set, every move away from its picks loses something, which is
// the move's *regret*. A search seldom gets past the few groups with the least, so the others are
// only sorted when it does.
import time
import ./hours { HourSet, hours_per_day }
import ./knapsack { Move, Pick, Picks, Row }

// Returns how far some relief falls short of what its liters are worth at the price. It's
// multiplied by the price's liters, to keep it whole.
pub inline fn regret(price: Move, liters: Int, relief: Int) -> i128 {
  i128(price.relief) * liters - i128(relief) * price.liters
}

// `distance` settles ties. The groups before the price's were upgraded and those after it weren't,
// so working outward alternates giving water and taking it, which finds a close fit early.
pub data Candidate { least_regret: i128, distance: Int, row: Size, hour: time.Hour }

pub type Candidates {
  rows: [Row],
  picks: [Picks],
  hours: HourSet,
  price: Move,
  // These are never above a group's least regret, and are infinite if it has no move.
  estimates: List<[F32; hours_per_day]>,
  // `listed` has every group whose estimate is within `reach`. The first `ready` are those whose
  // exact regret is too, so no other group can come before them.
  reach: F32 = -F32.infinity(),
  listed: List<Candidate> = [],
  ready: Size = 0,
}

pub fn Candidates.new(rows: [Row], picks: [Picks], hours: HourSet, price: Move) -> Candidates {
  var candidates = Candidates { rows, picks, hours, price, estimates: estimate(rows, picks, price) }
  candidates.extend_to(F32(price.relief) * F32(price.liters) / 256.0)
  candidates
}

simd fn estimate(rows: [Row], picks: [Picks], price: Move) -> List<[F32; hours_per_day]> {
  var estimates = List.filled(rows.size, [F32(0); hours_per_day])
  liter_worth = F32(price.relief)
  for at, row in rows {
    gain_worth = F32(row.weight * price.liters)
    from = picks[at]
    edit least = estimates[at]
    for hour in 0..hours_per_day {
      (liters, gain) = (row.liters(hour, from[hour]), row.gain(hour, from[hour]))
      free = underestimate(-liters, -gain, liter_worth, gain_worth)
      low = underestimate(
        row.low_liters[hour] - liters,
        row.low_gain[hour] - gain,
        liter_worth,
        gain_worth,
      )
      high = underestimate(
        row.high_liters[hour] - liters,
        row.high_gain[hour] - gain,
        liter_worth,
        gain_worth,
      )
      paid = if low < high { low } else { high }
      least[hour] = if free < paid { free } else { paid }
    }
  }

  estimates
}

// The margin is several times what rounding can add.
inline fn underestimate(liters: i32, gain: i32, liter_worth: F32, gain_worth: F32) -> F32 {
  (cost, worth) = (F32(liters) * liter_worth, F32(gain) * gain_worth)
  if liters == 0 { F32.infinity() } else { cost - worth - (cost + worth).abs() * 1e-6 }
}

// Returns the candidate at a position, unless it has more regret than `max_regret`.
pub fn Candidates.get(edit self, at: Size, max_regret: i128) -> Candidate? {
  while at >= @ready and F64(@reach) < F64(max_regret) * 1.001 { @extend_to(@reach * 4.0) }
  if at < @ready and @listed[at].least_regret <= max_regret { @listed[at] } else { none }
}

// Returns every candidate within `max_regret` and perhaps more, or none if some aren't listed yet.
pub fn Candidates.all_within(self, max_regret: i128) -> [Candidate]? {
  if F64(@reach) >= F64(max_regret) * 1.001 { @listed[..@ready] } else { none }
}

simd fn Candidates.extend_to(edit self, reach: F32) {
  (before, price_at) = (@reach, @position(@price.row, @price.hour))
  for row, estimates in @estimates {
    var found = HourSet.where_true(hour => (before < estimates[hour]) & (estimates[hour] <= reach))
    while found.pop_first() is some(hour) {
      var least_regret = i128.max_value()
      @each_move(row, hour, move => {
        least_regret = min(least_regret, regret(@price, move.liters, move.relief))
      })

      offset = @position(row, hour) - price_at
      @listed.push(Candidate {
        least_regret,
        distance: 2 * offset.abs() + Int(offset > 0),
        row,
        hour,
      })
    }
  }

  @listed[@ready..].sort_by(each => (each.least_regret, each.distance))
  @reach = reach
  while @ready < @listed.size and F64(@listed[@ready].least_regret) <= F64(reach) * 0.9999 {
    @ready += 1
  }
}

// Counts the groups before this one, leaving out the hours that aren't scheduled.
inline fn Candidates.position(self, row: Size, hour: time.Hour) -> Int {
  row * @hours.count() + (@hours.bits & ((u32(1) << hour) - 1)).count_ones()
}

// Visits one group's moves away from its greedy pick, from the least water up.
pub inline fn Candidates.each_move(self, row: Size, hour: time.Hour, visit: fn(Move)) {
  from = @picks[row][hour]
  var last_liters = Int.min_value()
  for pick in 0..3 {
    move = Move(@rows, row, hour, from, i32(pick))
    if move.liters != 0 and move.liters != last_liters { visit(move) }
    last_liters = move.liters
  }
}
