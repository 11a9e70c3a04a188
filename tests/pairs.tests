// The counts of pairs, and Kendall's tau.

import rankdiff { PairCounts }
import ./helpers/drawn { Scores, compare_rows, lists_of }
import ./helpers/written { compare_tiers }

test "each pair of shared items is counted by its kind" {
  pairs = compare_tiers("ab c d y e", "abc x e d").pairs
  expect pairs == PairCounts { agreeing: 6, reversed: 1, tied_in_new_only: 2, tied_in_both: 1 }
  expect pairs.tied() == 3 and pairs.total() == 10
  expect compare_tiers("ab", "b a").pairs == PairCounts { tied_in_old_only: 1 }
}

test "tau is 1 for the same order, -1 for the opposite, and none without an order" {
  expect compare_tiers("a bc d", "a x bc d").pairs.kendall_tau() == 1.0
  expect compare_tiers("a bc d", "d bc a").pairs.kendall_tau() == -1.0
  expect compare_tiers("abc", "a b c").pairs.kendall_tau() is none
  expect compare_tiers("a b c", "abc").pairs.kendall_tau() is none
  expect compare_tiers("a b", "b c").pairs.kendall_tau() is none
}

test "tau is exactly 1 or -1 at the ends, even for counts too large for a float to hold" {
  count = each((1 << 53) + 1, 3.pow(39), Int.max_value())
  expect PairCounts { agreeing: count }.kendall_tau() == 1.0
  expect PairCounts { reversed: count }.kendall_tau() == -1.0
}

test "tau allows for ties as tau-b does" {
  // 2 pairs agree and 5 are reversed. The old list orders 8 pairs, and the new one 9.
  expect compare_tiers("c be ad", "e a d bc").pairs.kendall_tau() == -3.0 / 72.0.sqrt()
}

test "tau is from -1 to 1, and the same both ways" (all_scores: List<Scores>) {
  (old_rows, new_rows) = lists_of(all_scores)
  tau = compare_rows(old_rows, new_rows).pairs.kendall_tau()
  expect tau == compare_rows(new_rows, old_rows).pairs.kendall_tau()
  if tau is some(value) { expect -1.0 <= value <= 1.0 }
}
