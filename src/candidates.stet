// Lists the moves away from the greedy picks, in the order that the search tries them.
//
// At the price that the greedy pass set, every such move loses something, which is its *regret*. A
// search seldom gets past the few groups with the least, so the others are only sorted when it
// does.
import time
import ./hours { HourSet, hours_per_day }
import ./knapsack { Move, Pick, Picks, Row, is_move_from }

// Returns how far some relief falls short of what its liters are worth at the price. It's
// multiplied by the price's liters, to keep it whole.
pub inline fn regret(price: Move, liters: Int, relief: Int) -> i128 {
  i128(price.relief) * liters - i128(relief) * price.liters
}

// A group's two candidates are listed together, from the least water up. `least_regret` is the
// smaller of their regrets.
pub data Candidate { move: Move, regret: i128, least_regret: i128 }

// Two candidates for one group are always next to each other, so no group has three.
pub spec fn is_grouped(candidates: [Candidate]) -> Bool {
  every later in 0..candidates.size {
    every at in 0..later - 1 { not candidates[at].move.shares_group(candidates[later].move) }
  }
}

// Groups are tried in order of their least regret, and `distance` settles ties. The groups before
// the price's were upgraded and those after it weren't, so working outward alternates giving water
// and taking it, which finds a close fit early.
type Group { least_regret: i128, distance: Int, row: Size, hour: time.Hour }

pub type Candidates {
  pub readonly rows: [Row],
  pub readonly picks: [Picks],
  hours: HourSet,
  price: Move,
  // These are never above a group's least regret, and are infinite if it has no move.
  estimates: List<[F32; hours_per_day]>,
  // Every group whose estimate is within `reach` is either waiting or listed.
  reach: F32 = -F32.infinity(),
  waiting: List<Group> = [],
  pub readonly listed: List<Candidate> = [],
}
  claim @rows.size == @picks.size == @estimates.size and not @reach.is_nan()
  claim is_grouped(@listed) and every each in @listed { is_move_from(@rows, @picks, each.move) }
  // No group is taken up twice.
  claim can_wait(@waiting, @listed, @estimates, @reach)
  claim every each in @listed { @estimates[each.move.row][each.move.hour] <= @reach }

// These groups are all different, within reach and not yet listed.
spec fn can_wait(
  groups: [Group],
  listed: [Candidate],
  estimates: [[F32; hours_per_day]],
  reach: F32,
) -> Bool {
  groups.all_distinct(group => (group.row, group.hour)) and every group in groups {
    group.row < estimates.size
      and estimates[group.row][group.hour] <= reach
      and every each in listed { each.move.row != group.row or each.move.hour != group.hour }
  }
}

pub fn Candidates.new(rows: [Row], picks: [Picks], hours: HourSet, price: Move) -> Candidates {
  proved require picks.size == rows.size
  claim result.rows == rows and result.picks == picks

  Candidates { rows, picks, hours, price, estimates: estimate(rows, picks, price) }
}

simd fn estimate(rows: [Row], picks: [Picks], price: Move) -> List<[F32; hours_per_day]> {
  claim result.size == rows.size

  var estimates = List.filled(rows.size, [F32(0); hours_per_day])
  liter_worth = F32(price.relief)
  for at, row in rows {
    gain_worth = F32(row.weight * price.liters)
    from = picks[at]
    edit least = estimates[at]
    for hour in 0..hours_per_day {
      (liters, gain) = (row.liters(hour, from[hour]), row.gain(hour, from[hour]))
      free = underestimate(-liters, -gain, liter_worth, gain_worth)
      low = underestimate(
        row.low_liters[hour] - liters,
        row.low_gain[hour] - gain,
        liter_worth,
        gain_worth,
      )
      high = underestimate(
        row.high_liters[hour] - liters,
        row.high_gain[hour] - gain,
        liter_worth,
        gain_worth,
      )
      paid = if low < high { low } else { high }
      least[hour] = if free < paid { free } else { paid }
    }
  }

  estimates
}

// The margin is several times what rounding can add.
inline fn underestimate(liters: i32, gain: i32, liter_worth: F32, gain_worth: F32) -> F32 {
  (cost, worth) = (F32(liters) * liter_worth, F32(gain) * gain_worth)
  if liters == 0 { F32.infinity() } else { cost - worth - (cost + worth).abs() * 1e-6 }
}

// Adds the groups whose least regret is within `max_regret`.
pub simd fn Candidates.list_up_to(edit self, max_regret: i128) {
  claim @rows == old @rows and @picks == old @picks

  (before, wanted) = (@reach, F32(F64(max_regret) * 1.000_001))
  reach = if wanted > before { wanted } else { before }
  price_at = position(@hours, @price.row, @price.hour)
  var waiting = @waiting.take()
  for row, estimates in @estimates {
    invariant can_wait(waiting, @listed, @estimates, reach)
    invariant every each in waiting { each.row < row or @estimates[each.row][each.hour] <= before }

    var found = HourSet.where_true(hour => (before < estimates[hour]) & (estimates[hour] <= reach))
    while found.pop_first() is some(hour) {
      invariant can_wait(waiting, @listed, @estimates, reach)
      invariant every each: time.Hour {
        if found.has(each) { before < estimates[each] <= reach }
      }

      invariant every each in waiting {
        each.row < row
          or (each.row == row and not found.has(each.hour))
          or @estimates[each.row][each.hour] <= before
      }

      var least_regret = i128.max_value()
      each_move(@rows, row, hour, @picks[row][hour], move => {
        least_regret = min(least_regret, regret(@price, move.liters, move.relief))
      })

      offset = position(@hours, row, hour) - price_at
      distance = 2 * offset.abs() + Int(offset > 0)
      waiting.push(Group { least_regret, distance, row, hour })
    }
  }

  @reach = reach
  spec unsorted = waiting
  waiting.sort_with((a, b) => {
    (a.least_regret < b.least_regret)
      | ((a.least_regret == b.least_regret) & (a.distance < b.distance))
  })

  proof permutation_distinct(waiting, unsorted, group => (group.row, group.hour))
  for at, each in waiting {
    invariant can_wait(@waiting + waiting[at..], @listed, @estimates, reach)

    if each.least_regret > max_regret {
      @waiting.push(each)
    } else {
      list_group(@rows, @picks, @price, each, edit @listed)
    }
  }
}

inline fn list_group(
  rows: [Row],
  picks: [Picks],
  price: Move,
  group: Group,
  edit listed: List<Candidate>,
) {
  proved require picks.size == rows.size
  claim (old listed).is_prefix_of(listed) and listed.size <= old listed.size + 2
  claim every at in old listed.size..listed.size {
    is_move_from(rows, picks, listed[at].move)
      and listed[at].move.row == group.row
      and listed[at].move.hour == group.hour
  }

  each_move(rows, group.row, group.hour, picks[group.row][group.hour], move => {
    lost = regret(price, move.liters, move.relief)
    listed.push(Candidate { move, regret: lost, least_regret: group.least_regret })
  })
}

// Counts the groups before this one, leaving out the hours that aren't scheduled.
inline fn position(hours: HourSet, row: Size, hour: time.Hour) -> Int {
  row * hours.count() + (hours.bits & ((u32(1) << hour) - 1)).count_ones()
}

// Visits one group's moves away from its greedy pick, from the least water up.
pub inline fn each_move(rows: [Row], row: Size, hour: time.Hour, from: Pick, visit: fn(Move)) {
  var last_liters = Int.min_value()
  for pick in 0..3 {
    move = Move(rows, row, hour, from, i32(pick))
    if move.liters != 0 and move.liters != last_liters { visit(move) }
    last_liters = move.liters
  }
}
