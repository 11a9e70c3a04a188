// How near scores chain into ties, and what follows from those ties.

import rankdiff { Overlap, PairCounts, UnsharedItem }
import ./helpers/written { both_ranks, compare_scored, jumps_text, movements }

const noisy_old = "a 0.6000000000000001, b 0.6, c 0.2"
const noisy_new = "b 0.6000000000000001, a 0.6, c 0.2"

test "rounding noise within the gap is no change" {
  change = compare_scored<F64>(noisy_old, noisy_new, 1e-9, 1e-9)
  expect both_ranks(change) == ([1, 1, 3], [1, 1, 3])
  expect change.moved().is_empty() and change.jumps().jumpers.is_empty()
  expect change.pairs == PairCounts { agreeing: 2, tied_in_both: 1 }
  expect change.cuts == [2] and change.mean_overlap() == 1.0
}

test "with gaps of 0, rounding noise is a change" {
  change = compare_scored<F64>(noisy_old, noisy_new, 0.0, 0.0)
  expect movements(change) == [('b', 1), ('a', -1)]
  expect change.pairs == PairCounts { agreeing: 2, reversed: 1 }
  expect jumps_text(change) == "b +1? | a 1/0, c 0/0"
}

test "ties chain" {
  change = compare_scored<F64>("a 10, b 9.5, c 9, d 8.25", "a 10, b 9, c 8, d 7", 0.5, 0.5)
  expect both_ranks(change) == ([1, 1, 1, 4], [1, 2, 3, 4])
  expect movements(change) == [('b', -1), ('c', -2)]
  expect change.pairs == PairCounts { agreeing: 3, tied_in_old_only: 3 }
  expect change.cuts == [3]
  expect jumps_text(change) == "b -1?, c -1? | a 0/2, d 0/0"
}

test "each list has its own gap, and its own direction" {
  change = compare_scored<F64>("a 90, b 88, c 70, d 50", "b 1, a 1.25, d 2, c 3", 2.0, 0.25)
  expect both_ranks(change) == ([1, 1, 3, 4], [1, 1, 3, 4])
  expect movements(change) == [('d', 1), ('c', -1)]
  expect change.pairs == PairCounts { agreeing: 4, reversed: 1, tied_in_both: 1 }
  expect jumps_text(change) == "d +1? | b 0/0, a 0/0, c 1/0"
}

test "an entrant or a dropout ties with a shared item that's near it" {
  change = compare_scored<F64>("a 9, b 7, y 6.75, c 3", "x 9.25, a 9, b 7, c 3", 0.5, 0.5)
  expect change.entrants == [UnsharedItem { key: 'x', index: 0, rank: 1 }]
  expect change.dropouts == [UnsharedItem { key: 'y', index: 2, rank: 2 }]
  expect change.moved().is_empty() and change.jumps().jumpers.is_empty()
  expect change.displaced().map(item => (item.key, item.displacement())) == [('b', -1)]
  expect change.overlaps[0] == Overlap { depth: 1, in_old: 1, in_new: 2, in_both: 1 }
}

test "lists with nothing in common still get ranks by their gaps" {
  change = compare_scored<F64>("a 2, b 1.75", "x 9, y 5, z 4.75", 0.5, 0.5)
  expect change.shared.is_empty()
  expect change.dropouts.map(item => item.rank) == [1, 1]
  expect change.entrants.map(item => item.rank) == [1, 2, 2]
  expect change.pairs == PairCounts {} and change.cuts.is_empty()
  expect change.jumps().jumpers.is_empty() and change.jumps().held.is_empty()
  expect change.pairs.kendall_tau() is none and change.mean_overlap() == 0.0
}

test "one list's gap may be infinite while the other's is 0" {
  change = compare_scored<F64>("a 9, b 5, c 1", "c 3, b 2, a 2", F64.infinity(), 0.0)
  expect both_ranks(change) == ([1, 1, 1], [1, 2, 2])
  expect change.pairs == PairCounts { tied_in_old_only: 2, tied_in_both: 1 }
  expect jumps_text(change) == "c +2 | b 1/0, a 1/0"
  expect change.shared.map(item => (item.key, item.movement())) == [('c', 0), ('b', -1), ('a', -1)]
}

test "each list's shared items chain by themselves, in that list's order and with its gap" {
  change = compare_scored<F64>(
    "a 10, y 9.5, b 9, c 5, d 4.75, e 1",
    "e 1, a 2, x 2.25, b 2.5, d 4, c 4.25",
    0.5,
    0.25,
  )

  expect change.shared.map(item => item.key) == ['e', 'a', 'b', 'd', 'c']
  expect both_ranks(change) == ([1, 1, 4, 4, 6], [1, 2, 2, 5, 5])
  expect change.dropouts == [UnsharedItem { key: 'y', index: 1, rank: 1 }]
  expect change.entrants == [UnsharedItem { key: 'x', index: 2, rank: 2 }]
  expect change.shared.map(item => item.old_shared_rank) == [5, 1, 2, 3, 3]
  expect change.shared.map(item => item.new_shared_rank) == [1, 2, 3, 4, 4]
  expect change.pairs == PairCounts { agreeing: 5, reversed: 4, tied_in_both: 1 }
  expect change.cuts.is_empty()
  expect jumps_text(change) == "e +4 | a 1/0, b 1/0, d 1/0, c 1/0"
}

test "held items keep a tie that a jumper linked" {
  change = compare_scored<F64>("a 10, b 9.5, c 9", "a 5, c 5, b 1", 0.5, 0.5)
  expect jumps_text(change) == "b -2 | a 0/1, c 0/1"
}

test "an item that kept its score is a certain jumper if its link to a tie leaves" {
  change =
    compare_scored<F64>("a 10, b 9.5, c 9, d 8.5, e 8", "b 20, a 10, c 9, d 8.5, e 8", 0.5, 0.5)
  expect jumps_text(change) == "b +3, a +3 | c 2/0, d 2/0, e 2/0"
}
