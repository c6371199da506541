// A knapsack problem, with what it takes to say which of two answers is better.
import ./hours { HourSet }
import ./knapsack { Picks, Row, totals }
import ./urgent { Urgency }

// `parts` has the urgent part of each row.
pub type Aim = most_relief | urgent_first(urgencies: [Urgency], parts: [Row])

pub data Problem { rows: [Row], hours: HourSet, allowance: Int, aim: Aim = :most_relief }

// Returns the rows with just their *leading* relief, which is the kind that counts first. That's
// all of it, unless some is urgent.
pub fn Problem.leading_rows(self) -> [Row] {
  match @aim {
    :most_relief => @rows
    :urgent_first(_, parts) => parts
  }
}

// The better answer has the greater rank. The fields are compared in order.
pub data Rank { leading: i128, relief: i128, unused_liters: Int }

Rank is Ordered

pub fn Problem.rank(self, picks: [Picks]) -> Rank {
  whole = totals(@rows, picks)
  Rank {
    leading: totals(@leading_rows(), picks).relief,
    relief: whole.relief,
    unused_liters: @allowance - whole.liters,
  }
}
