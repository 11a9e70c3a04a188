// Cases that were worked out by hand.

import rankdiff { Overlap, PairCounts }
import ./helpers/written { both_ranks, compare_scored, jumps_text, movements }

test "an entrant or a dropout that links two shared items only displaces one" {
  arrival = compare_scored<F64>("a 10, b 9", "a 10, x 9.5, b 9", 0.5, 0.5)
  expect both_ranks(arrival) == ([1, 2], [1, 1]) and arrival.entrants[0].rank == 1
  expect arrival.displaced().map(item => (item.key, item.displacement())) == [('b', 1)]
  expect arrival.overlaps[0] == Overlap { depth: 1, in_old: 1, in_new: 3, in_both: 1 }

  departure = compare_scored<F64>("a 10, y 9.5, b 9", "a 10, b 9", 0.5, 0.5)
  expect both_ranks(departure) == ([1, 1], [1, 2]) and departure.dropouts[0].rank == 1
  expect departure.displaced().map(item => (item.key, item.displacement())) == [('b', -1)]

  for change in [arrival, departure] {
    expect change.moved().is_empty() and change.jumps().jumpers.is_empty()
    expect change.pairs == PairCounts { agreeing: 1 } and change.cuts == [1]
  }
}

test "an entrant or a dropout that links two shared items doesn't hide their reversal" {
  change = compare_scored<F64>("a 10, y 9.5, b 9", "b 10, x 9.5, a 9", 0.5, 0.5)
  expect both_ranks(change) == ([1, 1], [1, 1])
  expect change.dropouts[0].rank == 1 and change.entrants[0].rank == 1
  expect movements(change) == [('b', 1), ('a', -1)]
  expect change.pairs == PairCounts { reversed: 1 }
  expect jumps_text(change) == "b +1? | a 1/0"
}
