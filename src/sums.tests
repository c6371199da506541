test "totals and their parts are those that trying every subset finds" (
  amounts: [i8; 7],
  limit: i8,
) {
  var sums = Sums()
  for amount in amounts { sums.add(3 * Int(amount) + 1) }

  parts = List.filled_by(128, subset => [6, 5, 4, 3, 2, 1, 0].filter(at => (subset >> at) & 1 == 1))
  totals = parts.map(chosen => chosen.sum(at => 3 * Int(amounts[at]) + 1))
  best = totals.filter(total => total <= 4 * Int(limit)).max()
  expect sums.at_most(4 * Int(limit)) == best
  if best is some(total) and totals.find(total) is some(subset) {
    expect sums.parts_of(total).map(at => Int(at)) == parts[subset]
  }
}
