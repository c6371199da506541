// Why joining the large rows' picks to the small rows' adds up their water.
part of large

proof fn liters_add_up(split: Split, fixed: [Picks], rest: [Picks], joined: [Picks]) {
  require fixed.size == rest.size == joined.size == split.rows.size
  require every at, each in joined {
    each == if split.is_large[at] { fixed[at] } else { rest[at] }
  }

  claim spent(split.rows, joined) == spent(split.large, fixed) + spent(split.small, rest)

  prove every at, row in split.rows {
    row_liters(row, joined[at])
      == row_liters(split.large[at], fixed[at]) + row_liters(split.small[at], rest[at])
  }
}
