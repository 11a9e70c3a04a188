// The lemmas for the law that near scores tie.

part of proved

import ../src/refusals

// Rounding never makes the difference between two scores more than that between two around them.
proof fn between_is_near<S: Float + Number>(a: S, b: S, c: S, gap: Gap) {
  require (a <= b <= c or a >= b >= c) and ranking.are_near(a, c, gap)
  claim ranking.are_near(a, b, gap) and ranking.are_near(b, c, gap)
}

proof fn near_scores_chain<S: Float + Number>(scores: [S], gap: Gap, i: Int, j: Int) {
  require is_monotone(scores) and 0 <= i < j < scores.size
  require ranking.are_near(scores[i], scores[j], gap)
  claim ranking.chained_rank(scores, gap, i) == ranking.chained_rank(scores, gap, j)

  if i < j - 1 {
    between_is_near(scores[i], scores[j - 1], scores[j], gap)
    near_scores_chain(scores, gap, i, j - 1)
  }
}

proof fn near_rows_tie<S: Float + Number>(rows: [Row<S>], gap: Gap) {
  require is_accepted(rows)
  claim ties_near_rows(chained(rows, gap).ranks, rows, gap)

  spec scores = scores_of(rows)
  sorted_is_monotone(scores)
  prove every j in 0..rows.size {
    every i in 0..j {
      if are_within(rows, gap, i, j) {
        ranking.chained_rank(scores, gap, i) == ranking.chained_rank(scores, gap, j)
      }
    }
  } by {
    if are_within(rows, gap, i, j) { near_scores_chain(scores, gap, i, j) }
  }
}

proof fn near_shared_rows_tie<S: Float + Number>(
  rows: [Row<S>],
  gap: Gap,
  others: [Row<S>],
  i: Int,
  j: Int,
  rank_i: Int,
  rank_j: Int,
) {
  require is_accepted(rows) and 0 <= i < rows.size and 0 <= j < rows.size
  require shared_part(rows, gap, others).has_rank(rows[i].id, rank_i)
  require shared_part(rows, gap, others).has_rank(rows[j].id, rank_j)
  claim if are_within(rows, gap, i, j) { rank_i == rank_j }

  spec first = place_in_part(rows, gap, others, i, rank_i)
  spec second = place_in_part(rows, gap, others, j, rank_j)
  kept_scores_are_monotone(rows, others)
  if are_within(rows, gap, i, j) {
    near_scores_chain(kept_scores(rows, others), gap, first, second)
  }
}
