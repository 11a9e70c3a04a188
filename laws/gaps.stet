// Near scores always tie, and gaps of 0 change nothing.

part of proved

// The row at `i` comes before the one at `j`, and their scores differ by no more than the gap. This
// repeats `ranking.are_near` on purpose, so that a slip there would make the law below false.
spec fn are_within<S: Float + Number>(rows: [Row<S>], gap: Gap, i: Int, j: Int) -> Bool {
  0 <= i < j < rows.size
    and (rows[i].score == rows[j].score or (rows[i].score - rows[j].score).abs() <= S(gap))
}

spec fn ties_near_rows<S: Float + Number>(ranks: [Int], rows: [Row<S>], gap: Gap) -> Bool {
  ranks.size == rows.size and every j in 0..rows.size {
    every i in 0..j {
      if are_within(rows, gap, i, j) { ranks[i] == ranks[j] }
    }
  }
}

// Two items that are within their list's gap have the same rank there, however far apart they're
// listed. If both are shared, they have the same shared rank too.
pub fn near_scores_always_tie<S: Float + Number>(
  old_rows: [Row<S>],
  new_rows: [Row<S>],
  old_gap: Gap,
  new_gap: Gap,
) -> Comparison<Int> {
  claim succeeds == (is_accepted(old_rows) and is_accepted(new_rows))
  claim if succeeds {
    is_comparison_of(result, old_rows, new_rows, old_gap, new_gap)
      and ties_near_rows(chained(old_rows, old_gap).ranks, old_rows, old_gap)
      and ties_near_rows(chained(new_rows, new_gap).ranks, new_rows, new_gap)
  }

  claim if succeeds {
    every a in result.shared {
      every b in result.shared {
        (if are_within(old_rows, old_gap, a.old_index, b.old_index) {
          a.old_shared_rank == b.old_shared_rank
        })
          and if are_within(new_rows, new_gap, a.new_index, b.new_index) {
            a.new_shared_rank == b.new_shared_rank
          }
      }
    }
  }

  change = compare_by_gaps(old_rows, new_rows, old_gap, new_gap)
  proof near_rows_tie(old_rows, old_gap)
  proof near_rows_tie(new_rows, new_gap)  // Likewise for the new list.
  prove every a in change.shared {
    every b in change.shared {
      (if are_within(old_rows, old_gap, a.old_index, b.old_index) {
        a.old_shared_rank == b.old_shared_rank
      })
        and if are_within(new_rows, new_gap, a.new_index, b.new_index) {
          a.new_shared_rank == b.new_shared_rank
        }
    }
  } by {
    near_shared_rows_tie(
      old_rows, old_gap, new_rows, a.old_index, b.old_index, a.old_shared_rank, b.old_shared_rank,
    )
    near_shared_rows_tie(
      new_rows, new_gap, old_rows, a.new_index, b.new_index, a.new_shared_rank, b.new_shared_rank,
    )
  }

  change
}

// With both gaps 0, the comparison is the one that `compare_with_ties` gives, and so are its jumps.
pub fn zero_gaps_change_nothing<S: Float + Number>(
  old_rows: [Row<S>],
  new_rows: [Row<S>],
) -> (Comparison<Int>, Comparison<Int>) {
  claim succeeds == (is_accepted(old_rows) and is_accepted(new_rows))
  claim if succeeds { result.0 == result.1 }

  with_gaps = compare_by_gaps(old_rows, new_rows, 0.0, 0.0)
  with_ties = rankdiff.compare_with_ties(old_rows, new_rows, row => row.id, row => row.score)
  proof zero_gap_ties_equal_scores(old_rows)
  proof zero_gap_ties_equal_scores(new_rows)  // Likewise for the new list.
  proof zero_gaps_give_shared_ranks(with_gaps, old_rows, new_rows)
  proof descriptions_are_unique(
    with_gaps,
    with_ties,
    chained(old_rows, 0.0),
    chained(new_rows, 0.0),
  )
  (with_gaps, with_ties)
}
