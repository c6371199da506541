// Why the search's answer keeps within the spare water.
//
// An answer only adds up its moves' liters. That's the water that they really use because each
// state's liters are those of the steps in its trail, and no two steps of an answer share a group.
part of search

spec fn liters_at(steps: [Step], at: Int) -> Int {
  if 0 <= at < steps.size { steps[at].candidate.move.liters } else { 0 }
}

spec fn group_at(steps: [Step], at: Int) -> (Int, Int) {
  if 0 <= at < steps.size {
    (steps[at].candidate.move.row, steps[at].candidate.move.hour)
  } else {
    (-1, at)
  }
}

spec fn clash(steps: [Step], a: Int, b: Int) -> Bool { group_at(steps, a) == group_at(steps, b) }

spec fn are_grouped(steps: [Step]) -> Bool {
  every later in 0..steps.size {
    every at in 0..later - 1 { not clash(steps, at, later) }
  }
}

spec fn come_from(steps: [Step], candidates: [Candidate]) -> Bool {
  every step in steps {
    any candidate in candidates { candidate.move == step.candidate.move }
  }
}

// None of the first `count` steps is for the same group as the one at `at`.
spec fn is_first_for_group(steps: [Step], count: Int, at: Int) -> Bool {
  every before in 0..count { not clash(steps, before, at) }
}

// These positions are from `from` up to `to`, are for different groups, and add these liters.
spec fn is_choice(steps: [Step], from: Int, to: Int, positions: [Int], liters: Int) -> Bool {
  (every at in positions { from <= at < to })
    and positions.all_distinct(at => group_at(steps, at))
    and positions.sum(at => liters_at(steps, at)) == liters
}

spec fn are_ordered(links: [Trail]) -> Bool {
  links.size > 0 and links[0] == Trail {} and every at in 1..links.size { links[at].earlier < at }
}

spec fn last_step(trail: Trail) -> [Int] {
  if trail.last == 0 { [] } else { [Int(trail.last) - 1] }
}

// The positions of a trail's steps.
spec fn path(links: [Trail], trail: Trail) -> [Int] {
  decreases links.size

  link = Int(trail.earlier)
  last_step(trail) + if 0 < link < links.size { path(links[..link], links[link]) } else { [] }
}

spec fn is_pair(
  steps: [Step],
  links: [Trail],
  from: Int,
  to: Int,
  a: Trail,
  b: Trail,
  liters: Int,
) -> Bool {
  opaque

  a.earlier < links.size
    and b.earlier < links.size
    and is_choice(steps, from, to, path(links, a) + path(links, b), liters)
}

spec fn all_pair(
  steps: [Step],
  links: [Trail],
  from: Int,
  to: Int,
  near: [State],
  far: [State],
) -> Bool {
  every a in near {
    every b in far {
      is_pair(steps, links, from, to, a.trail, b.trail, a.liters + b.liters)
    }
  }
}

// How many steps are in `sums`.
spec fn Search.free_steps(self) -> Int {
  if @sums is some(sums) { sums.amounts.size } else { 0 }
}

spec fn Search.is_affordable(self, answer: Answer) -> Bool {
  rest = answer.liters - if @sums is none { 0 } else { answer.units * @unit.liters }
  answer.liters <= @spare
    and is_pair(@steps, @links, @free_steps(), @steps.size, answer.trails.0, answer.trails.1, rest)
}

spec fn Search.is_sound(self) -> Bool {
  are_grouped(@steps)
    and are_ordered(@links)
    and @is_affordable(@best)
    and if @sums is some(sums) {
      @unit.liters > 0 and sums.amounts.size <= @steps.size and every at, amount in sums.amounts {
        amount * @unit.liters == liters_at(@steps, at) and not clash(@steps, at, at + 1)
      }
    }
}

spec fn Search.has_sound_far(self) -> Bool {
  rises(@far.items())
    and (@sums is none
      or (@far.size == 1 and @far.items()[0].trail == Trail {} and @far.items()[0].liters == 0))
}

// Any state of one list can be paired with any of the other, and they only use steps before `at`.
spec fn Search.has_sound_lists(self, at: Int) -> Bool {
  @free_steps() <= at <= @steps.size
    and rises(@near.items())
    and @has_sound_far()
    and all_pair(@steps, @links, @free_steps(), at, @near.items(), @far.items())
}

spec fn divides(unit: Int, amount: Int) -> Bool {
  if unit == 0 { amount == 0 } else { amount % unit == 0 }
}

proof fn empty_pair(steps: [Step], links: [Trail], from: Int, to: Int) {
  require links.size > 0
  claim is_pair(steps, links, from, to, Trail {}, Trail {}, 0)
}

proof fn lists_swap(
  steps: [Step],
  links: [Trail],
  from: Int,
  to: Int,
  near: [State],
  far: [State],
) {
  require all_pair(steps, links, from, to, near, far)
  claim all_pair(steps, links, from, to, far, near)

  prove every b in far {
    every a in near {
      is_pair(steps, links, from, to, b.trail, a.trail, b.liters + a.liters)
    }
  }
}

proof fn trails_are_linked(search: Search, at: Int) {
  require search.has_sound_lists(at), search.far.size > 0
  claim every state in search.near.items() { state.trail.earlier < search.links.size }
}

proof fn pair_relinks(
  steps: [Step],
  links: [Trail],
  longer: [Trail],
  from: Int,
  to: Int,
  a: Trail,
  relinked: Trail,
  b: Trail,
  liters: Int,
) {
  require is_pair(steps, links, from, to, a, b, liters),
    links.is_prefix_of(longer),
    are_ordered(longer)
  require relinked == a
    or (relinked.last == 0
      and relinked.earlier < longer.size
      and longer[Int(relinked.earlier)] == a)
  claim is_pair(steps, longer, from, to, relinked, b, liters)
}

proof fn linking_keeps_moves(before: Search, after: Search, at: Int) {
  require before.is_sound(), before.has_sound_lists(at)
  require identical(after, Search { ..before, near: after.near, links: after.links })
  require after.near.size == before.near.size,
    before.links.is_prefix_of(after.links),
    are_ordered(after.links)
  require every i, state in after.near.items() {
    states.is_relinked(state, before.near.items()[i], after.links, before.links.size)
  }

  claim after.is_sound() and after.has_sound_lists(at)

  (steps, from, best) = (before.steps, before.free_steps(), before.best)
  prove every i, a in after.near.items() {
    every b in after.far.items() {
      is_pair(steps, after.links, from, at, a.trail, b.trail, a.liters + b.liters)
    }
  } by {
    pair_relinks(
      steps,
      before.links,
      after.links,
      from,
      at,
      before.near.items()[i].trail,
      a.trail,
      b.trail,
      a.liters + b.liters,
    )
  }
}

proof fn pair_takes_step(
  steps: [Step],
  links: [Trail],
  from: Int,
  start: Int,
  at: Int,
  a: Trail,
  moved: Trail,
  b: Trail,
  liters: Int,
) {
  require is_pair(steps, links, from, start, a, b, liters),
    from <= start <= at,
    is_first_for_group(steps, start, at)
  require a.last == 0, moved.last == at + 1, moved.earlier == a.earlier, from >= 0
  claim is_pair(steps, links, from, at + 1, moved, b, liters + liters_at(steps, at))

  prove path(links, moved) + path(links, b) == [at] + (path(links, a) + path(links, b))
}

proof fn step_keeps_pairs(
  steps: [Step],
  links: [Trail],
  from: Int,
  start: Int,
  at: Int,
  step: State,
  base: [State],
  moved: [State],
  far: [State],
) {
  require all_pair(steps, links, from, start, base, far),
    0 <= from <= start <= at,
    is_first_for_group(steps, start, at)
  require step.trail.last == at + 1,
    step.liters == liters_at(steps, at),
    every state in base { state.trail.last == 0 }
  require every state in moved {
    any source in base { states.follows(state, source, step) }
  }

  claim all_pair(steps, links, from, at + 1, moved, far)

  prove every a in moved {
    every b in far {
      is_pair(steps, links, from, at + 1, a.trail, b.trail, a.liters + b.liters)
    }
  } by {
    if base.first_where(each => states.follows(a, each, step)) is some(source) {
      pair_takes_step(
        steps,
        links,
        from,
        start,
        at,
        source.trail,
        a.trail,
        b.trail,
        source.liters + b.liters,
      )
    }
  }
}

proof fn sorting_keeps_choice(search: Search, positions: [Int]) {
  spec both = path(search.links, search.best.trails.0) + path(search.links, search.best.trails.1)

  require search.is_affordable(search.best), is_permutation(positions, both)

  claim is_choice(
    search.steps,
    search.free_steps(),
    search.steps.size,
    positions,
    search.best.liters
      - if search.sums is none { 0 } else { search.best.units * search.unit.liters },
  )
}

proof fn parts_join_choice(search: Search, amounts: [Int], positions: [Int], parts: [Int]) {
  spec (steps, unit, best) = (search.steps, search.unit.liters, search.best)

  require are_grouped(steps), amounts.size <= steps.size
  require every at, amount in amounts {
    amount * unit == liters_at(steps, at) and not clash(steps, at, at + 1)
  }

  require is_choice(steps, amounts.size, steps.size, positions, best.liters - best.units * unit)
  require every at in parts { 0 <= at < amounts.size }
  require every later in 0..parts.size {
    every at in 0..later { parts[at] > parts[later] }
  }

  require parts.sum(at => amounts[at]) == best.units

  claim is_choice(steps, 0, steps.size, positions + parts, best.liters)

  sum_same(parts, at => liters_at(steps, at), at => amounts[at] * unit)
}

proof fn choice_is_affordable(steps: [Step], positions: [Int], moves: [Move], liters: Int) {
  require is_choice(steps, 0, steps.size, positions, liters), moves.size == positions.size
  require every i, at in positions { moves[i] == steps[at].candidate.move }
  claim can_afford(moves, liters)
}
