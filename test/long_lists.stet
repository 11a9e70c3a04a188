// Compares lists of a million items, in orders whose answers are known.

import rankdiff { PairCounts }
import tasks
import ./helpers/long { all_pairs, check, limits, size, square }

fn check_reversed(ids: [Int]) {
  change = rankdiff.compare(ids, ids.reversed(), id => "page {id}")
  check(change.pairs == PairCounts { reversed: all_pairs }, "the pairs of reversed lists")
  check(change.pairs.kendall_tau() == -1.0, "the tau of reversed lists")
  check(change.shared[0].movement() == size - 1, "the movement in reversed lists")
  check(change.overlaps[size / 2].in_both == 2, "the overlap of reversed lists")
  check(change.cuts.is_empty(), "the cuts of reversed lists")

  // The fraction is 2 - size / depth in the lower half, and 0 above it.
  check((change.mean_overlap() - (1.0 - 2.0.ln())).abs() < 1e-6, "the mean of reversed lists")
}

fn check_arrival(ids: [Int]) {
  change = rankdiff.compare(ids[1..], ids, id => id)
  check(change.moved().is_empty(), "the movement after an arrival")
  check(change.displaced().size == size - 1, "the displacement after an arrival")
  check(change.cuts.size == size - 2, "the cuts after an arrival")
}

fn check_one_tie(ids: [Int]) {
  change = rankdiff.compare_with_ties(ids, ids.reversed(), id => id, _ => 0)
  check(change.pairs == PairCounts { tied_in_both: all_pairs }, "the pairs of one long tie")
  check(change.mean_overlap(decay: 0.9) == 1.0, "the overlap of one long tie")
}

fn check_many_ties() {
  side = size.isqrt()
  (by_row, by_column) = square()
  change = rankdiff.compare_with_ties(by_row, by_column, item => item.0, item => item.1)
  in_a_line = side * (side - 1) / 2
  expected = PairCounts {
    agreeing: in_a_line * in_a_line,
    reversed: in_a_line * in_a_line,
    tied_in_old_only: side * in_a_line,
    tied_in_new_only: side * in_a_line,
  }

  check(change.pairs == expected, "the pairs of many ties")
  check(change.pairs.kendall_tau() == 0.0, "the tau of many ties")
}

fn main() {
  tasks.isolated(limits, f: () => {
    ids = List.filled_by(size, id => id)
    check_reversed(ids)
    check_arrival(ids)
    check_one_tie(ids)
    check_many_ties()
  })
}
