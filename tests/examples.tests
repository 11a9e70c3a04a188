// Cases that were worked out by hand.

import rankdiff { Overlap, PairCounts, UnsharedItem }
import ./helpers/written {
  both_ranks, compare_scored, compare_tiers, compare_words, jumps_text, movements, ranks_with_gap,
}

test "each pair of shared items is counted by its kind" {
  pairs = compare_tiers("ab c d y e", "abc x e d").pairs
  expect pairs == PairCounts { agreeing: 6, reversed: 1, tied_in_new_only: 2, tied_in_both: 1 }
  expect pairs.tied() == 3 and pairs.total() == 10
  expect compare_tiers("ab", "b a").pairs == PairCounts { tied_in_old_only: 1 }
}

test "tau is 1 for the same order, -1 for the opposite, and none without an order" {
  expect compare_tiers("a bc d", "a x bc d").pairs.kendall_tau() == 1.0
  expect compare_tiers("a bc d", "d bc a").pairs.kendall_tau() == -1.0
  expect compare_tiers("abc", "a b c").pairs.kendall_tau() is none
  expect compare_tiers("a b c", "abc").pairs.kendall_tau() is none
  expect compare_tiers("a b", "b c").pairs.kendall_tau() is none
}

test "tau is exactly 1 or -1 at the ends, even for counts too large for a float to hold" {
  count = each((1 << 53) + 1, 3.pow(39), Int.max_value())
  expect PairCounts { agreeing: count }.kendall_tau() == 1.0
  expect PairCounts { reversed: count }.kendall_tau() == -1.0
}

test "tau allows for ties as tau-b does" {
  // 2 pairs agree and 5 are reversed. The old list orders 8 pairs, and the new one 9.
  expect compare_tiers("c be ad", "e a d bc").pairs.kendall_tau() == -3.0 / 72.0.sqrt()
}

test "the overlap goes to the end of the longer list, and keeps a tie together" {
  overlaps = compare_tiers("a bc d", "c a").overlaps
  expect overlaps.map(top => (top.depth, top.in_old, top.in_new, top.in_both))
    == [(1, 1, 1, 0), (2, 3, 2, 2), (3, 3, 2, 2), (4, 4, 2, 2)]
  expect overlaps.map(top => top.fraction()) == [0.0, 0.8, 0.8, 4.0 / 6.0]
}

test "a decay gives the top more weight" {
  top_swapped = compare_words("a b c d", "b a c d")
  bottom_swapped = compare_words("a b c d", "a b d c")
  expect top_swapped.mean_overlap() == 0.75
  expect top_swapped.mean_overlap(decay: 0.5) == (0.5 + 0.25 + 0.125) / 1.875
  expect top_swapped.mean_overlap(decay: 0.0) == 0.0
  expect bottom_swapped.mean_overlap(decay: 0.5) > bottom_swapped.mean_overlap()
  expect bottom_swapped.mean_overlap(decay: 0.0) == 1.0
}

test "a swap at the very bottom of a long list lowers the mean" {
  // Only one of the 2000 depths differs, and by one item in 1999.
  ids = List.filled_by(2000, id => id)
  change = rankdiff.compare(ids, ids[..1998] + [1999, 1998], id => id)
  expect (change.mean_overlap() - (1.0 - 1.0 / 1999.0 / 2000.0)).abs() < 1e-12
}

test "a list that was only cut short has a low mean overlap, until the other is cut to match" {
  ids = List.filled_by(1000, id => id)
  expect rankdiff.compare(ids[..10], ids, id => id).mean_overlap().to_fixed(2) == "0.09"
  expect rankdiff.compare(ids[..10], ids[..10], id => id).mean_overlap() == 1.0
}

test "lists with nothing in common have no overlap, unless both are empty" {
  expect compare_words("a b", "x y").mean_overlap() == 0.0
  expect compare_words("", "x").mean_overlap() == 0.0
  expect compare_words("", "").mean_overlap() == 1.0
}

test "an item that goes from tenth to first is the only jumper" {
  change = compare_tiers("a b c d e f g h i j", "j a b c d e f g h i")
  expect jumps_text(change)
    == "j +9 | a 1/0, b 1/0, c 1/0, d 1/0, e 1/0, f 1/0, g 1/0, h 1/0, i 1/0"
  expect change.moved().size == 10
}

test "a jump counts only held items, and not other jumpers, entrants or dropouts" {
  change = compare_tiers("a b c d e f g y", "x f b c d e g a")
  expect jumps_text(change) == "a -5, f +4 | b 1/1, c 1/1, d 1/1, e 1/1, g 0/1"
  expect change.jumps().jumpers.map(jumper => jumper.item.movement()) == [-6, 5]
  expect jumps_text(compare_tiers("a b c d e f g", "f b c d e g a")) == jumps_text(change)
}

test "when neighbors trade places, the one that was behind is an uncertain jumper" {
  expect jumps_text(compare_tiers("a b c d e f", "b a f c d e"))
    == "f +3, b +1? | a 1/0, c 1/0, d 1/0, e 1/0"
  expect jumps_text(compare_tiers("b a f c d e", "a b c d e f"))
    == "f -3, a +1? | b 1/0, c 0/1, d 0/1, e 0/1"
}

test "of several largest sets, the one that moved least is held" {
  expect jumps_text(compare_tiers("a b c", "x c b a")) == "c +1?, a -1? | b 1/1"
  expect jumps_text(compare_tiers("a bc d e", "d bce a")) == "d +2?, e +2?, a -2 | b 2/1, c 2/1"
}

test "leaving a tie is a jump, even with no movement" {
  change = compare_tiers("abcd", "d abc")
  expect jumps_text(change) == "d +3 | a 1/0, b 1/0, c 1/0"
  expect change.jumps().jumpers[0].item.movement() == 0
}

test "a jumper can be displaced too" {
  change = compare_tiers("abc", "x a bc")
  expect jumps_text(change) == "a +2 | b 1/0, c 1/0"
  expect change.displaced().map(item => (item.key, item.displacement())) == [('a', -1)]
  expect movements(change) == [('b', -1), ('c', -1)]
}

test "a tie weighs as much as its items" {
  expect jumps_text(compare_tiers("a b cde", "edc a b")) == "a -3, b -3 | e 0/2, d 0/2, c 0/2"
}

test "within an old tie the new rank decides between sets, however the ties were listed" {
  // The largest sets are a and d, and b and c. The movements of each sum to 2.
  old_tiers = each("abc d", "bca d", "cab d")
  expect jumps_text(compare_tiers(old_tiers, "a bcd")) == "b -2?, c -2? | a 0/2, d 0/2"
  expect jumps_text(compare_tiers(old_tiers, "a dcb")) == "c -2?, b -2? | a 0/2, d 0/2"
}

test "with no shared items, there are no jumpers and none are held" {
  jumps = compare_words(each("", "a b"), each("", "x")).jumps()
  expect jumps.jumpers.is_empty() and jumps.held.is_empty()
}

test "asking never fails, even of a comparison whose ranks a caller has changed" {
  // The movements of the 200 held items add up to more than an Int holds.
  ids = List.filled_by(201, id => id)
  var change = rankdiff.compare(ids, ids[1..] + [0], id => id)
  for edit item in change.shared { item.old_shared_rank += (1 << 56) - 201 }

  jumps = change.jumps()
  expect jumps.jumpers.map(jumper => (jumper.item.key, jumper.length)) == [(0, -200)]
  expect jumps.held.size == 200
}

const noisy_old = "a 0.6000000000000001, b 0.6, c 0.2"
const noisy_new = "b 0.6000000000000001, a 0.6, c 0.2"

test "rounding noise within the gap is no change" {
  change = compare_scored<F64>(noisy_old, noisy_new, 1e-9, 1e-9)
  expect both_ranks(change) == ([1, 1, 3], [1, 1, 3])
  expect change.moved().is_empty() and change.jumps().jumpers.is_empty()
  expect change.pairs == PairCounts { agreeing: 2, tied_in_both: 1 }
  expect change.cuts == [2] and change.mean_overlap() == 1.0
}

test "with gaps of 0, rounding noise is a change" {
  change = compare_scored<F64>(noisy_old, noisy_new, 0.0, 0.0)
  expect movements(change) == [('b', 1), ('a', -1)]
  expect change.pairs == PairCounts { agreeing: 2, reversed: 1 }
  expect jumps_text(change) == "b +1? | a 1/0, c 0/0"
}

test "ties chain" {
  change = compare_scored<F64>("a 10, b 9.5, c 9, d 8.25", "a 10, b 9, c 8, d 7", 0.5, 0.5)
  expect both_ranks(change) == ([1, 1, 1, 4], [1, 2, 3, 4])
  expect movements(change) == [('b', -1), ('c', -2)]
  expect change.pairs == PairCounts { agreeing: 3, tied_in_old_only: 3 }
  expect change.cuts == [3]
  expect jumps_text(change) == "b -1?, c -1? | a 0/2, d 0/0"
}

test "each list has its own gap, and its own direction" {
  change = compare_scored<F64>("a 90, b 88, c 70, d 50", "b 1, a 1.25, d 2, c 3", 2.0, 0.25)
  expect both_ranks(change) == ([1, 1, 3, 4], [1, 1, 3, 4])
  expect movements(change) == [('d', 1), ('c', -1)]
  expect change.pairs == PairCounts { agreeing: 4, reversed: 1, tied_in_both: 1 }
  expect jumps_text(change) == "d +1? | b 0/0, a 0/0, c 1/0"
}

test "an entrant or a dropout ties with a shared item that's near it" {
  change = compare_scored<F64>("a 9, b 7, y 6.75, c 3", "x 9.25, a 9, b 7, c 3", 0.5, 0.5)
  expect change.entrants == [UnsharedItem { key: 'x', index: 0, rank: 1 }]
  expect change.dropouts == [UnsharedItem { key: 'y', index: 2, rank: 2 }]
  expect change.moved().is_empty() and change.jumps().jumpers.is_empty()
  expect change.displaced().map(item => (item.key, item.displacement())) == [('b', -1)]
  expect change.overlaps[0] == Overlap { depth: 1, in_old: 1, in_new: 2, in_both: 1 }
}

test "an entrant or a dropout that links two shared items only displaces one" {
  arrival = compare_scored<F64>("a 10, b 9", "a 10, x 9.5, b 9", 0.5, 0.5)
  expect both_ranks(arrival) == ([1, 2], [1, 1]) and arrival.entrants[0].rank == 1
  expect arrival.displaced().map(item => (item.key, item.displacement())) == [('b', 1)]
  expect arrival.overlaps[0] == Overlap { depth: 1, in_old: 1, in_new: 3, in_both: 1 }

  departure = compare_scored<F64>("a 10, y 9.5, b 9", "a 10, b 9", 0.5, 0.5)
  expect both_ranks(departure) == ([1, 1], [1, 2]) and departure.dropouts[0].rank == 1
  expect departure.displaced().map(item => (item.key, item.displacement())) == [('b', -1)]

  for change in [arrival, departure] {
    expect change.moved().is_empty() and change.jumps().jumpers.is_empty()
    expect change.pairs == PairCounts { agreeing: 1 } and change.cuts == [1]
  }
}

test "an entrant or a dropout that links two shared items doesn't hide their reversal" {
  change = compare_scored<F64>("a 10, y 9.5, b 9", "b 10, x 9.5, a 9", 0.5, 0.5)
  expect both_ranks(change) == ([1, 1], [1, 1])
  expect change.dropouts[0].rank == 1 and change.entrants[0].rank == 1
  expect movements(change) == [('b', 1), ('a', -1)]
  expect change.pairs == PairCounts { reversed: 1 }
  expect jumps_text(change) == "b +1? | a 1/0"
}

test "held items keep a tie that a jumper linked" {
  change = compare_scored<F64>("a 10, b 9.5, c 9", "a 5, c 5, b 1", 0.5, 0.5)
  expect jumps_text(change) == "b -2 | a 0/1, c 0/1"
}

test "an item that kept its score is a certain jumper if its link to a tie leaves" {
  change =
    compare_scored<F64>("a 10, b 9.5, c 9, d 8.5, e 8", "b 20, a 10, c 9, d 8.5, e 8", 0.5, 0.5)
  expect jumps_text(change) == "b +3, a +3 | c 2/0, d 2/0, e 2/0"
}

test "equal infinities tie, whatever the gap" {
  change = compare_scored<F64>("a inf, b inf, c 5, d 4.5", "b inf, a inf, c 5, d 2", 1.0, 1.0)
  expect both_ranks(change) == ([1, 1, 3, 3], [1, 1, 3, 4])
  expect movements(change) == [('d', -1)]
}

test "only an infinite gap spans an infinite difference" {
  (most, infinity) = (F64.max_value(), F64.infinity())
  expect ranks_with_gap([infinity, most, -most, -infinity], most) == [1, 2, 3, 4]
  expect ranks_with_gap([infinity, most, -most, -infinity], infinity) == [1, 1, 1, 1]
}

test "a difference is rounded as the scores' own type rounds it" {
  expect ranks_with_gap([1.1, 1.0], 0.1) == [1, 2]
  expect ranks_with_gap([1.0, -1e-20], 1.0) == [1, 1]
  expect ranks_with_gap([F32(1.0), F32(-1e-10)], 1.0) == [1, 1]
  expect ranks_with_gap([1.0, -1e-10], 1.0) == [1, 2]
  expect ranks_with_gap([5e-324, 0.0, -0.0], each(0.0, -0.0)) == [1, 2, 2]
}

test "F32 scores that are one gap apart tie" {
  change = compare_scored<F32>("a 0.2, b 0.1", "b 0.2, a 0.1", 0.1, 0.1)
  expect both_ranks(change) == ([1, 1], [1, 1])
  expect change.pairs == PairCounts { tied_in_both: 1 }
  expect change.moved().is_empty() and change.jumps().jumpers.is_empty()
  expect change.pairs.kendall_tau() is none and change.mean_overlap() == 1.0
}

test "F32 scores that are one gap apart tie among the shared items too" {
  change = compare_scored<F32>("a 0.2, b 0.1", "a 0.2, x 0.15, b 0.1", 0.1, 0.1)
  expect both_ranks(change) == ([1, 1], [1, 1]) and change.entrants[0].rank == 1
  expect change.shared.map(item => (item.old_shared_rank, item.new_shared_rank)) == [(1, 1), (1, 1)]
  expect change.pairs == PairCounts { tied_in_both: 1 } and change.cuts.is_empty()
  expect change.moved().is_empty() and change.jumps().jumpers.is_empty()
  expect change.displaced().is_empty()
}

test "F32 scores that differ by the next number above the gap don't tie" {
  for change in [
    compare_scored<F32>("a 0.1, b 0", "a 0.10000001, b 0", 0.1, 0.1),
    compare_scored<F32>("a 0, b 0.3", "a 0.70000005, b 0", 0.3, 0.7),
  ] {
    expect both_ranks(change) == ([1, 1], [1, 2])
    expect movements(change) == [('b', -1)]
  }
}

test "a gap that's too large for an F32 is infinite, and one that's too small is 0" {
  expect both_ranks(compare_scored<F32>("a inf, b 5", "a 1e-45, b 0", 1e300, 1e-60))
    == ([1, 1], [1, 2])

  // These two are just beyond the largest F32 and the smallest, and round to them.
  expect both_ranks(compare_scored<F32>("a inf, b 5", "a 1e-45, b 0", 3.4028235e38, 1e-45))
    == ([1, 2], [1, 1])
}

test "with F64 scores, a gap keeps all its digits" {
  change = compare_scored<F64>("a 0.1, b 0", "a 0.1000000001, b 0", 0.1, 0.1)
  expect both_ranks(change) == ([1, 1], [1, 2])
}
