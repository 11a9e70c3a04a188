// Cases that were worked out by hand.

import rankdiff { Overlap, PairCounts, UnsharedItem }
import ./helpers/written { both_ranks, compare_scored, jumps_text, movements, ranks_with_gap }

const noisy_old = "a 0.6000000000000001, b 0.6, c 0.2"
const noisy_new = "b 0.6000000000000001, a 0.6, c 0.2"

test "rounding noise within the gap is no change" {
  change = compare_scored<F64>(noisy_old, noisy_new, 1e-9, 1e-9)
  expect both_ranks(change) == ([1, 1, 3], [1, 1, 3])
  expect change.moved().is_empty() and change.jumps().jumpers.is_empty()
  expect change.pairs == PairCounts { agreeing: 2, tied_in_both: 1 }
  expect change.cuts == [2] and change.mean_overlap() == 1.0
}

test "with gaps of 0, rounding noise is a change" {
  change = compare_scored<F64>(noisy_old, noisy_new, 0.0, 0.0)
  expect movements(change) == [('b', 1), ('a', -1)]
  expect change.pairs == PairCounts { agreeing: 2, reversed: 1 }
  expect jumps_text(change) == "b +1? | a 1/0, c 0/0"
}

test "ties chain" {
  change = compare_scored<F64>("a 10, b 9.5, c 9, d 8.25", "a 10, b 9, c 8, d 7", 0.5, 0.5)
  expect both_ranks(change) == ([1, 1, 1, 4], [1, 2, 3, 4])
  expect movements(change) == [('b', -1), ('c', -2)]
  expect change.pairs == PairCounts { agreeing: 3, tied_in_old_only: 3 }
  expect change.cuts == [3]
  expect jumps_text(change) == "b -1?, c -1? | a 0/2, d 0/0"
}

test "each list has its own gap, and its own direction" {
  change = compare_scored<F64>("a 90, b 88, c 70, d 50", "b 1, a 1.25, d 2, c 3", 2.0, 0.25)
  expect both_ranks(change) == ([1, 1, 3, 4], [1, 1, 3, 4])
  expect movements(change) == [('d', 1), ('c', -1)]
  expect change.pairs == PairCounts { agreeing: 4, reversed: 1, tied_in_both: 1 }
  expect jumps_text(change) == "d +1? | b 0/0, a 0/0, c 1/0"
}

test "an entrant or a dropout ties with a shared item that's near it" {
  change = compare_scored<F64>("a 9, b 7, y 6.75, c 3", "x 9.25, a 9, b 7, c 3", 0.5, 0.5)
  expect change.entrants == [UnsharedItem { key: 'x', index: 0, rank: 1 }]
  expect change.dropouts == [UnsharedItem { key: 'y', index: 2, rank: 2 }]
  expect change.moved().is_empty() and change.jumps().jumpers.is_empty()
  expect change.displaced().map(item => (item.key, item.displacement())) == [('b', -1)]
  expect change.overlaps[0] == Overlap { depth: 1, in_old: 1, in_new: 2, in_both: 1 }
}

test "an entrant or a dropout that links two shared items only displaces one" {
  arrival = compare_scored<F64>("a 10, b 9", "a 10, x 9.5, b 9", 0.5, 0.5)
  expect both_ranks(arrival) == ([1, 2], [1, 1]) and arrival.entrants[0].rank == 1
  expect arrival.displaced().map(item => (item.key, item.displacement())) == [('b', 1)]
  expect arrival.overlaps[0] == Overlap { depth: 1, in_old: 1, in_new: 3, in_both: 1 }

  departure = compare_scored<F64>("a 10, y 9.5, b 9", "a 10, b 9", 0.5, 0.5)
  expect both_ranks(departure) == ([1, 1], [1, 2]) and departure.dropouts[0].rank == 1
  expect departure.displaced().map(item => (item.key, item.displacement())) == [('b', -1)]

  for change in [arrival, departure] {
    expect change.moved().is_empty() and change.jumps().jumpers.is_empty()
    expect change.pairs == PairCounts { agreeing: 1 } and change.cuts == [1]
  }
}

test "an entrant or a dropout that links two shared items doesn't hide their reversal" {
  change = compare_scored<F64>("a 10, y 9.5, b 9", "b 10, x 9.5, a 9", 0.5, 0.5)
  expect both_ranks(change) == ([1, 1], [1, 1])
  expect change.dropouts[0].rank == 1 and change.entrants[0].rank == 1
  expect movements(change) == [('b', 1), ('a', -1)]
  expect change.pairs == PairCounts { reversed: 1 }
  expect jumps_text(change) == "b +1? | a 1/0"
}

test "held items keep a tie that a jumper linked" {
  change = compare_scored<F64>("a 10, b 9.5, c 9", "a 5, c 5, b 1", 0.5, 0.5)
  expect jumps_text(change) == "b -2 | a 0/1, c 0/1"
}

test "an item that kept its score is a certain jumper if its link to a tie leaves" {
  change =
    compare_scored<F64>("a 10, b 9.5, c 9, d 8.5, e 8", "b 20, a 10, c 9, d 8.5, e 8", 0.5, 0.5)
  expect jumps_text(change) == "b +3, a +3 | c 2/0, d 2/0, e 2/0"
}

test "equal infinities tie, whatever the gap" {
  change = compare_scored<F64>("a inf, b inf, c 5, d 4.5", "b inf, a inf, c 5, d 2", 1.0, 1.0)
  expect both_ranks(change) == ([1, 1, 3, 3], [1, 1, 3, 4])
  expect movements(change) == [('d', -1)]
}

test "only an infinite gap spans an infinite difference" {
  (most, infinity) = (F64.max_value(), F64.infinity())
  expect ranks_with_gap([infinity, most, -most, -infinity], most) == [1, 2, 3, 4]
  expect ranks_with_gap([infinity, most, -most, -infinity], infinity) == [1, 1, 1, 1]
}

test "a difference is rounded as the scores' own type rounds it" {
  expect ranks_with_gap([1.1, 1.0], 0.1) == [1, 2]
  expect ranks_with_gap([1.0, -1e-20], 1.0) == [1, 1]
  expect ranks_with_gap([F32(1.0), F32(-1e-10)], 1.0) == [1, 1]
  expect ranks_with_gap([1.0, -1e-10], 1.0) == [1, 2]
  expect ranks_with_gap([5e-324, 0.0, -0.0], each(0.0, -0.0)) == [1, 2, 2]
}

test "F32 scores that are one gap apart tie" {
  change = compare_scored<F32>("a 0.2, b 0.1", "b 0.2, a 0.1", 0.1, 0.1)
  expect both_ranks(change) == ([1, 1], [1, 1])
  expect change.pairs == PairCounts { tied_in_both: 1 }
  expect change.moved().is_empty() and change.jumps().jumpers.is_empty()
  expect change.pairs.kendall_tau() is none and change.mean_overlap() == 1.0
}

test "F32 scores that are one gap apart tie among the shared items too" {
  change = compare_scored<F32>("a 0.2, b 0.1", "a 0.2, x 0.15, b 0.1", 0.1, 0.1)
  expect both_ranks(change) == ([1, 1], [1, 1]) and change.entrants[0].rank == 1
  expect change.shared.map(item => (item.old_shared_rank, item.new_shared_rank)) == [(1, 1), (1, 1)]
  expect change.pairs == PairCounts { tied_in_both: 1 } and change.cuts.is_empty()
  expect change.moved().is_empty() and change.jumps().jumpers.is_empty()
  expect change.displaced().is_empty()
}

test "F32 scores that differ by the next number above the gap don't tie" {
  for change in [
    compare_scored<F32>("a 0.1, b 0", "a 0.10000001, b 0", 0.1, 0.1),
    compare_scored<F32>("a 0, b 0.3", "a 0.70000005, b 0", 0.3, 0.7),
  ] {
    expect both_ranks(change) == ([1, 1], [1, 2])
    expect movements(change) == [('b', -1)]
  }
}

test "a gap that's too large for an F32 is infinite, and one that's too small is 0" {
  expect both_ranks(compare_scored<F32>("a inf, b 5", "a 1e-45, b 0", 1e300, 1e-60))
    == ([1, 1], [1, 2])

  // These two are just beyond the largest F32 and the smallest, and round to them.
  expect both_ranks(compare_scored<F32>("a inf, b 5", "a 1e-45, b 0", 3.4028235e38, 1e-45))
    == ([1, 2], [1, 1])
}

test "with F64 scores, a gap keeps all its digits" {
  change = compare_scored<F64>("a 0.1, b 0", "a 0.1000000001, b 0", 0.1, 0.1)
  expect both_ranks(change) == ([1, 1], [1, 2])
}
