// Finds the moves away from the greedy picks that give the most relief, for the least water.
//
// An answer's *loss* is the regret of its moves, plus the worth of the water that it leaves unused.
// The search looks for an answer with a small loss, which only a few moves can be part of, and
// doubles that limit until it finds one.
//
// Each move joins the shorter of two lists of states, and an answer pairs a state from each, so two
// lists of a hundred stand for ten thousand. When equipment is sized by the cow, dozens of moves
// can have no regret at all. A bit for each of their totals then takes the second list's place.
//
// Of equally good answers, the one whose last move comes earliest wins, then its last but one, and
// so on.
part proofs/search

import ./candidates { Candidate, Candidates, is_grouped, regret }
import ./hours { HourSet }
import ./knapsack { Move, Picks, Row, is_move_from, spent }
import ./states { Cheapest, Prospects, State, States, Trail, are_among, rises, smaller }
import ./sums { Sums }

// `price` is the first upgrade that didn't fit, and `spare` the liters that the greedy picks left.
// `should_stop` is told how many states each step visits. Returns false if it stopped the search.
pub fn improve(
  rows: [Row],
  hours: HourSet,
  price: Move,
  spare: Int,
  edit picks: List<Picks>,
  should_stop: fn(Int) -> Bool,
) -> Bool {
  proved require picks.size == rows.size and spare >= 0
  claim picks.size == rows.size and spent(rows, picks) <= spent(rows, old picks) + spare

  moves =
    best_moves(Candidates(rows, picks, hours, price), price, spare, should_stop) else return false
  for at, move in moves {
    invariant spent(rows, picks) == spent(rows, old picks) + moves[..at].sum(each => each.liters)
    invariant every later in at..moves.size { is_move_from(rows, picks, moves[later]) }

    knapsack.make(rows, move, edit picks)
  }

  true
}

// No group moves twice, so the moves' liters add up to what they'd really use.
spec fn can_afford(moves: [Move], spare: Int) -> Bool {
  moves.sum(move => move.liters) <= spare and every later in 0..moves.size {
    every at in 0..later { not moves[at].shares_group(moves[later]) }
  }
}

// The first limit is this fraction of the price's own relief, since most days' answers lose little.
// A limit that's too low only costs a short run, while one that's too high lets in many more moves.
const first_limit_divisor = 256

// If an answer's loss is within this many times the limit, that loss is the next limit. A run there
// is sure to be the last, whereas doubling might take two more.
const max_limit_leap = 3

fn best_moves(
  take queue: Candidates,
  price: Move,
  spare: Int,
  should_stop: fn(Int) -> Bool,
) -> List<Move>? {
  proved require spare >= 0
  claim if result is some(moves) {
    can_afford(moves, spare) and every move in moves { is_move_from(queue.rows, queue.picks, move) }
  }

  var least_loss = regret(price, spare, 0)

  // Adding 1 keeps the limit from starting at 0, which doubling would never raise.
  var limit = min(regret(price, price.liters, 0) / first_limit_divisor + 1, least_loss)
  var search = Search { price, spare }
  loop {
    queue.list_up_to(limit)
    if not search.run(queue.listed, limit, should_stop) { return none }
    if search.loss() <= limit { return search.best_moves() }

    // An answer beyond the limit may not be the first of its equals, so it has to be found again.
    least_loss = min(least_loss, search.loss())
    limit = if least_loss <= max_limit_leap * limit { least_loss } else { 2 * limit }
  }
}

// `units` is the total of its moves that are in `Search.sums`, and `trails` has the others.
type Answer {
  liters: Int = 0,
  relief: Int = 0,
  units: Int = 0,
  trails: (Trail, Trail) = (Trail {}, Trail {}),
}

// `taking` and `giving` cover this candidate and those after it.
type Step {
  candidate: Candidate,
  regret: F64,
  least_regret: F64,
  taking: Cheapest,
  giving: Cheapest,
}

type Search {
  price: Move,
  spare: Int,
  steps: List<Step> = [],  // a trail numbers these from 1
  best: Answer = Answer {},
  max_regret: i128 = 0,
  max_loss: i128 = 0,
  rough_regret: F64 = 0.0,  // these are the same two, with a margin for rounding
  rough_loss: F64 = 0.0,
  has_used_divisors: Bool = false,

  // The first steps' totals, in units of their common divisor, if they have no regret.
  sums: Sums? = none,
  unit: State = State {},

  links: List<Trail> = [],
  near: States = States(),
  far: States = States(),

  // These are kept only for their memory.
  sources: States = States(),
  moved: States = States(),
  merged: States = States(),
}

fn Search.loss(self) -> i128 { regret(@price, @spare, @best.relief) }

// Finds the best answer, unless its loss is above the limit. Returns false if it was stopped.
fn Search.run(
  edit self,
  candidates: [Candidate],
  limit: i128,
  should_stop: fn(Int) -> Bool,
) -> Bool {
  proved require is_grouped(candidates) and @spare >= 0
  claim @is_sound() and come_from(@steps, candidates)

  @list_steps(candidates, limit)
  (@best, @max_regret, @max_loss, @sums) = (Answer {}, limit, limit, none)
  @note_improvement()
  @links.clear()
  @links.push(Trail {})
  @near.restart()
  @far.restart()

  var at = @add_up_free_steps()
  while at < @steps.size and @steps[at].candidate.least_regret <= @max_regret {
    invariant @is_sound() and @has_sound_lists(at) and is_first_for_group(@steps, at, at)

    @drop_hopeless(at)
    if @near.size == 0 or @far.size == 0 { return true }
    if should_stop(@near.size + @far.size) { return false }

    proof lists_swap(@steps, @links, @free_steps(), at, @near.items(), @far.items())
    if @sums is none and @near.size > @far.size { swap(edit @near, edit @far) }
    spec before = self
    proof trails_are_linked(self, at)
    @near.link(edit @links)
    proof linking_keeps_moves(before, self, at)
    if @has_sibling(at) {
      // A group makes one move at most, so both of its moves start from the same states.
      @sources.copy_of(@near)
      @try_step(at, from_sources: false)
      @try_step(at + 1, from_sources: true)
      at += 2
    } else {
      @try_step(at, from_sources: false)
      at += 1
    }

    // Divisors only repay their cost once the lists have some length.
    if not @has_used_divisors and @near.size + @far.size > 64 { @use_divisors() }
  }

  true
}

fn Search.list_steps(edit self, candidates: [Candidate], limit: i128) {
  proved require is_grouped(candidates)
  claim are_grouped(@steps) and come_from(@steps, candidates)

  @steps.clear()
  var taking = Cheapest { per_liter: F64(@price.relief) }, giving = Cheapest {}
  for at, candidate in reverse candidates {
    invariant every listed, step in @steps {
      every left in 0..at {
        if step.candidate.move.shares_group(candidates[left].move) {
          listed == @steps.size - 1 and left == at - 1
        }
      }
    }

    if candidate.regret > limit { continue }
    (each, liters) = (F64(candidate.regret), F64(candidate.move.liters))
    edit side = if liters > 0.0 { taking } else { giving }
    side = Cheapest {
      each: smaller(side.each, each),
      per_liter: smaller(side.per_liter, each / liters.abs()),
    }

    @steps.push(Step {
      candidate,
      regret: each,
      least_regret: F64(candidate.least_regret),
      taking,
      giving,
    })
  }

  @steps.reverse()
}

inline fn Search.has_sibling(self, at: Size) -> Bool {
  at + 1 < @steps.size and @steps[at].candidate.move.shares_group(@steps[at + 1].candidate.move)
}

// Beyond these, lists of states are quicker or smaller than a bit for each total.
const min_free_steps = 6
const max_unit_bits = 22
const max_units = 1 << max_unit_bits

// A State takes this many bits.
const state_bits = 256

// Some steps make at most 2^count totals. A bit for each unit is too sparse if it takes more memory
// than a list of that many states would.
inline fn is_too_sparse(units: Int, count: Size) -> Bool {
  // No more than `max_units` are ever asked about, so a longer shift could only overflow.
  units > state_bits << min(count, max_unit_bits)
}

// Puts the first steps in `sums` if enough of them have no regret, and returns how many.
fn Search.add_up_free_steps(edit self) -> Size {
  proved require @is_sound() and @sums is none and @best == Answer {} and @spare >= 0
  claim @is_sound()
    and @free_steps() <= result <= @steps.size
    and is_first_for_group(@steps, result, result)

  var count: Size = 0, unit = 0, liters = 0
  while count < @steps.size and @steps[count].candidate.regret == 0 and not @has_sibling(count) {
    invariant count <= @steps.size and unit >= 0
    invariant every at in 0..count {
      not clash(@steps, at, at + 1) and divides(unit, liters_at(@steps, at))
    }

    amount = @steps[count].candidate.move.liters
    if (liters + amount.abs()) > max_units * common_divisor(unit, amount) { break }
    (unit, liters, count) = (common_divisor(unit, amount), liters + amount.abs(), count + 1)
  }

  if count < min_free_steps or is_too_sparse(liters / unit, count) { return 0 }

  @unit = State { liters: unit, relief: Int(i128(@price.relief) * unit / @price.liters) }
  var sums = Sums()
  for at in 0..count {
    invariant sums.amounts.size == at
    invariant @best.trails == (Trail {}, Trail {}) and @best.liters == @best.units * unit <= @spare

    if @max_regret < 0 { break }

    sums.add(@steps[at].candidate.move.liters / unit)
    units = sums.at_most(@spare / unit) else panic("no moves at all make 0")
    if units > @best.units {
      @best = Answer { liters: units * unit, relief: units * @unit.relief, units }
      @note_improvement()
      if units == @spare / unit { @use_divisors() }
    }
  }

  @sums = sums
  proof empty_pair(@steps, @links, @free_steps(), @steps.size)
  count
}

fn Search.note_improvement(edit self) {
  @max_loss = min(@max_loss, @loss())
  @rough_loss = with_margin(@max_loss)
  @tighten(1, 1)
  @has_used_divisors = false
}

// Lowers `max_regret` to the most that an answer can have and still beat the best one, either by
// more relief from the spare water or by the same relief from less. Every move that's affordable
// has to be a multiple of the steps.
inline fn Search.tighten(edit self, liter_step: Int, relief_step: Int) {
  // The best answer may hold a move that's no longer affordable, so its totals needn't be
  // multiples.
  more_relief = (@best.relief.floor_div(relief_step) + 1) * relief_step
  less_water = (@best.liters - 1).floor_div(liter_step) * liter_step
  most_water = @spare.floor_div(liter_step) * liter_step
  lower = max(regret(@price, most_water, more_relief), regret(@price, less_water, @best.relief))
  @max_regret = min(@max_regret, lower)
  @rough_regret = with_margin(@max_regret)
}

// Equipment is often sized by the cow, so that many moves tie and all are multiples of one amount.
// Without their common divisors, the search would try every sum of them for a fit that can't exist.
fn Search.use_divisors(edit self) {
  @has_used_divisors = true
  loop {
    before = @max_regret
    var liter_step = 0, relief_step = 0
    for step in @steps {
      if step.candidate.least_regret > before or (liter_step, relief_step) == (1, 1) { break }
      if step.candidate.regret > before { continue }
      liter_step = common_divisor(liter_step, step.candidate.move.liters)
      relief_step = common_divisor(relief_step, step.candidate.move.relief)
    }

    if liter_step == 0 { return }  // No move is affordable, so the search is over.

    // If fewer moves are affordable after this, they may have larger divisors.
    @tighten(liter_step, relief_step)
    if @max_regret == before { return }
  }
}

inline fn common_divisor(step: Int, amount: Int) -> Int {
  claim divides(result, step) and divides(result, amount) and (step < 0 or result >= 0)

  if step == 1 or (step != 0 and amount % step == 0) { step } else { step.gcd(amount) }
}

inline fn with_margin(limit: i128) -> F64 { F64(limit) * (1.0 + 1e-9) }

// Every pair of states has been compared with the best, so a state is only of use if it can afford
// another move, and can be brought close to the allowance.
fn Search.drop_hopeless(edit self, at: Size) {
  proved require @has_sound_lists(at)
  claim @has_sound_lists(at)

  step = @steps[at]
  var prospects = Prospects {
    max_regret: @rough_regret - step.least_regret,
    max_loss: @rough_loss,
    min_liters: @spare - @far.items()[@far.size - 1].liters,
    max_liters: @spare - @far.items()[0].liters,
    unused_liter: F64(@price.relief),
    taking: step.taking,
    giving: step.giving,
  }

  if @sums is some(sums) {
    prospects.min_liters = @spare - sums.highest * @unit.liters
    prospects.max_liters = @spare - sums.lowest * @unit.liters
  }

  @near.keep_promising(prospects)
  if @sums is none and @near.size > 0 {
    prospects.min_liters = @spare - @near.items()[@near.size - 1].liters
    prospects.max_liters = @spare - @near.items()[0].liters
    @far.keep_promising(prospects)
  }
}

fn Search.try_step(edit self, at: Size, from_sources: Bool) {
  spec start = at - Int(from_sources)
  spec base = if from_sources { (old @sources).items() } else { (old @near).items() }
  proved require @is_sound() and @has_sound_lists(at) and is_first_for_group(@steps, start, at)
  proved require @free_steps() <= start
    and rises(base)
    and every state in base { state.trail.last == 0 }
  proved require all_pair(@steps, @links, @free_steps(), start, base, @far.items())
  claim @is_sound() and @has_sound_lists(at + 1)

  Candidate { move, regret: lost, .. } = @steps[at].candidate
  if lost > @max_regret { return }

  trail = Trail { last: u32(at + 1) }
  step = State { liters: move.liters, relief: move.relief, regret: @steps[at].regret, trail }
  if from_sources {
    @moved.take_step(@sources, step, @rough_regret)
  } else {
    @moved.take_step(@near, step, @rough_regret)
  }

  proof step_keeps_pairs(
    @steps,
    @links,
    @free_steps(),
    start,
    at,
    step,
    base,
    @moved.items(),
    @far.items(),
  )
  if @best_pair() is some(answer) {
    @best = answer
    @note_improvement()
  }

  // Late in a search, few of these can afford yet another move.
  @moved.keep_within(@rough_regret - @steps[at].least_regret)
  if @moved.size > 0 {
    @merged.merge(@near.items(), @moved.items())
    swap(edit @near, edit @merged)
  }
}

// Pairs each moved state with the most that still fits, and returns any answer that beats the best.
fn Search.best_pair(self) -> Answer? {
  proved require @is_sound() and @has_sound_far()
  proved require all_pair(@steps, @links, @free_steps(), @steps.size, @moved.items(), @far.items())
  claim if result is some(answer) { @is_affordable(answer) }

  var found: Answer? = none, relief = @best.relief
  (moved, far, spare) = (@moved.items(), @far.items(), @spare)
  if @sums is some(sums) {
    // Each state has less room than the last, so a long gap in the totals is only crossed once.
    var units = sums.highest
    for state in moved {
      units = sums.at_most(min(units, (spare - state.liters).floor_div(@unit.liters))) else break
      if state.relief + units * @unit.relief >= relief {
        relief = state.relief + units * @unit.relief
        liters = state.liters + units * @unit.liters
        @consider(Answer { liters, relief, units, trails: (state.trail, Trail {}) }, edit found)
      }
    }

    return found
  }

  var end = far.size
  for state in moved {
    end = states.count_within(far[..end], spare - state.liters)
    if end == 0 { break }

    other = far[end - 1]
    if state.relief + other.relief >= relief {
      relief = state.relief + other.relief
      liters = state.liters + other.liters
      @consider(Answer { liters, relief, trails: (state.trail, other.trail) }, edit found)
    }
  }

  found
}

// The answer has as much relief as any so far. It can only win a tie with one from the same step,
// since the best one's last move came earlier.
fn Search.consider(self, answer: Answer, edit found: Answer?) {
  claim found == old found or found == answer

  rival = found else @best
  if answer.relief > rival.relief or answer.liters < rival.liters {
    found = answer
  } else if found is not none
      and answer.liters == rival.liters
      and @steps_in(answer) < @steps_in(rival) {
    found = answer
  }
}

// Returns the positions of the steps in an answer's trails, from the last to the first.
fn Search.steps_in(self, answer: Answer) -> List<Size> {
  claim if are_ordered(@links) {
    is_permutation(result, path(@links, answer.trails.0) + path(@links, answer.trails.1))
  }

  var positions = List<Size>()
  add_steps(@links, answer.trails.0, edit positions)
  add_steps(@links, answer.trails.1, edit positions)
  positions.sort_with((a, b) => a > b)
  positions
}

fn add_steps(links: [Trail], start: Trail, edit positions: List<Size>) {
  claim if are_ordered(links) { positions == old positions + path(links, start) }

  var trail = start
  while trail != Trail {} {
    invariant if are_ordered(links) {
      positions + path(links, trail) == old positions + path(links, start)
    }

    if trail.last != 0 { positions.push(Int(trail.last) - 1) }
    trail = links[Int(trail.earlier)]
  }
}

fn Search.best_moves(self) -> List<Move> {
  proved require @is_sound()
  claim can_afford(result, @spare)
  claim every move in result {
    any step in @steps { step.candidate.move == move }
  }

  var positions = @steps_in(@best)
  proof sorting_keeps_choice(self, positions)
  if @sums is some(sums) {
    parts = sums.parts_of(@best.units)
    proof parts_join_choice(self, sums.amounts, positions, parts)
    positions.append(parts)
  }

  moves = positions.map(at => @steps[at].candidate.move)
  proof choice_is_affordable(@steps, positions, moves, @best.liters)
  moves
}
