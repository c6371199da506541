// Finds the moves away from the greedy picks that give the most relief, for the least water.
//
// A better answer can afford very little regret, so it's made of a few moves. Each candidate's
// moves join the shorter of two lists of states, and an answer pairs a state from each. So two
// lists of a hundred states stand for ten thousand.
//
// Of equally good answers, the one whose last move came earliest wins, then its last but one, and
// so on.
import ./candidates { Candidate, Candidates, regret }
import ./hours { HourSet }
import ./knapsack { Move, Picks, Row }

// `price` is the first upgrade that didn't fit, and `spare` the liters that the greedy picks left.
pub fn improve(rows: [Row], hours: HourSet, price: Move, spare: Int, edit picks: List<Picks>) {
  for move in best_moves(rows, hours, price, spare, picks) {
    picks[move.row][move.hour] = move.pick
  }
}

fn best_moves(rows: [Row], hours: HourSet, price: Move, spare: Int, picks: [Picks]) -> List<Move> {
  var search = Search { price, spare, moves: [price] }
  search.tighten(1, 1)
  if search.max_regret < 0 { return [] }

  var queue = Candidates(rows, picks, hours, price), at: Size = 0
  while queue.get(at, search.max_regret) is some(candidate) {
    search.try_candidate(queue, candidate)
    at += 1
  }

  search.moves_in(search.best.trails).map(number => search.moves[Int(number)])
}

// A set of moves, as the number of the last one and the link that has the rest. Number 0 is no
// move, and link 0 is the empty set.
type Trail { last: u32 = 0, earlier: u32 = 0 }

// A set of moves, with the liters and relief that they add to the greedy picks. Its regret is only
// used to drop it, so a float with a margin will do.
type State { liters: Int = 0, relief: Int = 0, regret: F64 = 0.0, trail: Trail = Trail {} }

type Answer { liters: Int = 0, relief: Int = 0, trails: (Trail, Trail) = (Trail {}, Trail {}) }

type Search {
  price: Move,
  spare: Int,
  moves: List<Move>,  // by number, in the order that they were tried
  links: List<Trail> = [Trail {}],
  best: Answer = Answer {},
  max_regret: i128 = i128.max_value(),
  has_used_divisors: Bool = false,

  // These rise in both liters and relief. A state may be over the allowance, since another move can
  // give water back.
  near: List<State> = [State {}],
  far: List<State> = [State {}],

  // These are kept only for their memory.
  moved: List<State> = [],
  merged: List<State> = [],
}

// Lowers `max_regret` to the most that an answer can have and still beat the best one, either by
// more relief from the spare water or by the same relief from less. Every move that's affordable
// has to be a multiple of the steps.
fn Search.tighten(edit self, liter_step: Int, relief_step: Int) {
  // The best answer may hold a move that's no longer affordable, so its totals needn't be
  // multiples.
  more_relief = (@best.relief.floor_div(relief_step) + 1) * relief_step
  less_water = (@best.liters - 1).floor_div(liter_step) * liter_step
  most_water = @spare.floor_div(liter_step) * liter_step
  lower = max(regret(@price, most_water, more_relief), regret(@price, less_water, @best.relief))
  @max_regret = min(@max_regret, lower)
}

// Equipment is often sized by the cow, so that many moves tie and all are multiples of one amount.
// Without their common divisors, the search would try every sum of them for a fit that can't exist.
fn Search.use_divisors(edit self, queue: Candidates) {
  loop {
    before = @max_regret
    var liter_step = 0, relief_step = 0
    for candidate in queue.all_within(before) else return {
      if candidate.least_regret > before or (liter_step, relief_step) == (1, 1) { break }
      queue.each_move(candidate.row, candidate.hour, move => {
        if regret(@price, move.liters, move.relief) <= before {
          liter_step = common_divisor(liter_step, move.liters)
          relief_step = common_divisor(relief_step, move.relief)
        }
      })
    }

    @has_used_divisors = true
    if liter_step == 0 { return }  // No move is affordable, so the search is over.

    // If fewer moves are affordable after this, they may have larger divisors.
    @tighten(liter_step, relief_step)
    if @max_regret == before { return }
  }
}

inline fn common_divisor(step: Int, amount: Int) -> Int {
  if step == 1 or (step != 0 and amount % step == 0) { step } else { step.gcd(amount) }
}

// This is `max_regret` with room for the rounding in a state's regret.
fn Search.limit(self) -> F64 { F64(@max_regret) * (1.0 + 1e-9) }

fn Search.try_candidate(edit self, queue: Candidates, candidate: Candidate) {
  // Every pair of states has been compared with the best, so a state is only of use if it can
  // afford another move.
  leeway = @limit() - F64(candidate.least_regret)
  keep_within(edit @near, leeway)
  keep_within(edit @far, leeway)
  if @near.size > @far.size { swap(edit @near, edit @far) }
  link(edit @near, edit @links)

  first = @moves.size
  queue.each_move(candidate.row, candidate.hour, move => {
    if regret(@price, move.liters, move.relief) <= @max_regret { @moves.push(move) }
  })

  // A group makes one move at most, so both of its moves start from the same states.
  sources = if @moves.size > first + 1 { copy @near } else { [] }
  for number in first..@moves.size {
    move = @moves[number]
    step = State {
      liters: move.liters,
      relief: move.relief,
      regret: F64(regret(@price, move.liters, move.relief)),
      trail: Trail { last: u32(number) },
    }

    add_step(if number == first { @near[..] } else { sources[..] }, step, @limit(), edit @moved)
    @pair_moved()
    merge(@near, @moved, edit @merged)
    swap(edit @near, edit @merged)
  }

  // Divisors only repay their cost once the lists have some length.
  if not @has_used_divisors and @near.size + @far.size > 64 { @use_divisors(queue) }
}

fn keep_within(edit states: List<State>, max_regret: F64) {
  var kept: Size = 0
  for at in 0..states.size {
    state = states[at]
    states[kept] = state
    kept += Int(state.regret <= max_regret)
  }

  states.truncate(kept)
}

// Moves each state's last move into a link, so that it has room for another.
fn link(edit states: [State], edit links: List<Trail>) {
  var count = links.size
  links.grow_by(states.size, Trail {})
  for edit state in states {
    trail = state.trail
    links[count] = trail
    state.trail = Trail { earlier: if trail.last == 0 { trail.earlier } else { u32(count) } }
    count += Int(trail.last != 0)
  }

  links.truncate(count)
}

fn add_step(sources: [State], step: State, max_regret: F64, edit moved: List<State>) {
  moved.grow_to(sources.size, State {})
  var count: Size = 0
  for source in sources {
    total = source.regret + step.regret
    moved[count] = State {
      liters: source.liters + step.liters,
      relief: source.relief + step.relief,
      regret: total,
      trail: Trail { last: step.trail.last, earlier: source.trail.earlier },
    }

    count += Int(total <= max_regret)
  }

  moved.truncate(count)
}

// Pairs each moved state with the best of the far ones that still fits.
fn Search.pair_moved(edit self) {
  var at = 0, end = @far.size, is_improved = false
  while at < @moved.size and end > 0 {
    (state, other) = (@moved[at], @far[end - 1])
    (liters, relief) = (state.liters + other.liters, state.relief + other.relief)
    fits = liters <= @spare
    if fits & (relief >= @best.relief) {
      answer = Answer { liters, relief, trails: (state.trail, other.trail) }
      if relief > @best.relief or liters < @best.liters {
        (@best, is_improved) = (answer, true)
      } else if is_improved
          and liters == @best.liters
          and @moves_in(answer.trails) < @moves_in(@best.trails) {
        @best = answer
      }
    }

    at += Int(fits)
    end -= Int(not fits)
  }

  if is_improved {
    @tighten(1, 1)
    @has_used_divisors = false
  }
}

// Leaves out any state that uses as much water as another for no more relief. In a tie, the one in
// `kept` stays.
fn merge(kept: [State], moved: [State], edit merged: List<State>) {
  merged.grow_to(kept.size + moved.size, State {})
  var a: Size = 0, b: Size = 0, count: Size = 0, most_relief = Int.min_value()
  while a < kept.size and b < moved.size {
    is_kept = (kept[a].liters < moved[b].liters)
      | ((kept[a].liters == moved[b].liters) & (kept[a].relief >= moved[b].relief))
    state = if is_kept { kept[a] } else { moved[b] }
    merged[count] = state
    count += Int(state.relief > most_relief)
    most_relief = max(most_relief, state.relief)
    a += Int(is_kept)
    b += Int(not is_kept)
  }

  for state in if a < kept.size { kept[a..] } else { moved[b..] } {
    merged[count] = state
    count += Int(state.relief > most_relief)
  }

  merged.truncate(count)
}

// Returns the numbers of an answer's moves, from the last to the first.
fn Search.moves_in(self, trails: (Trail, Trail)) -> List<u32> {
  var numbers = List<u32>()
  for start in [trails.0, trails.1] {
    var trail = start
    while trail != Trail {} {
      if trail.last != 0 { numbers.push(trail.last) }
      trail = @links[Int(trail.earlier)]
    }
  }

  numbers.sort_with((a, b) => a > b)
  numbers
}
