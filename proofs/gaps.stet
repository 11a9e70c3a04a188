// The lemmas for the laws on gaps.

part of proved

import ../src/refusals

spec fn is_monotone<S: Ordered>(scores: [S]) -> Bool {
  (every j in 0..scores.size {
    every i in 0..j { scores[i] <= scores[j] }
  })
    or every j in 0..scores.size {
      every i in 0..j { scores[i] >= scores[j] }
    }
}

proof fn sorted_is_monotone<S: Ordered>(scores: [S]) {
  require refusals.are_sorted(scores)
  claim is_monotone(scores)
}

// Rounding never makes the difference between two scores more than that between two around them.
proof fn between_is_near<S: Float + Number>(a: S, b: S, c: S, gap: Gap) {
  require (a <= b <= c or a >= b >= c) and ranking.are_near(a, c, gap)
  claim ranking.are_near(a, b, gap) and ranking.are_near(b, c, gap)
}

proof fn near_scores_chain<S: Float + Number>(scores: [S], gap: Gap, i: Int, j: Int) {
  require is_monotone(scores) and 0 <= i < j < scores.size
  require ranking.are_near(scores[i], scores[j], gap)
  claim ranking.chained_rank(scores, gap, i) == ranking.chained_rank(scores, gap, j)

  if i < j - 1 {
    between_is_near(scores[i], scores[j - 1], scores[j], gap)
    near_scores_chain(scores, gap, i, j - 1)
  }
}

proof fn near_rows_tie<S: Float + Number>(rows: [Row<S>], gap: Gap) {
  require is_accepted(rows)
  claim ties_near_rows(chained(rows, gap).ranks, rows, gap)

  spec scores = scores_of(rows)
  sorted_is_monotone(scores)
  prove every j in 0..rows.size {
    every i in 0..j {
      if are_within(rows, gap, i, j) {
        ranking.chained_rank(scores, gap, i) == ranking.chained_rank(scores, gap, j)
      }
    }
  } by {
    if are_within(rows, gap, i, j) { near_scores_chain(scores, gap, i, j) }
  }
}

spec fn kept_indexes<S: Ordered>(rows: [Row<S>], others: [Row<S>]) -> [Int] {
  claim every index in result { 0 <= index < rows.size }
  claim every j in 0..result.size {
    every i in 0..j { result[i] < result[j] }
  }

  meaning.shared_indexes(ids_of(rows), ids_of(others))
}

spec fn kept_scores<S: Float + Number>(rows: [Row<S>], others: [Row<S>]) -> [S] {
  kept_indexes(rows, others).map(index => scores_of(rows)[index])
}

proof fn kept_scores_are_monotone<S: Float + Number>(rows: [Row<S>], others: [Row<S>]) {
  require is_accepted(rows)
  claim is_monotone(kept_scores(rows, others))

  sorted_is_monotone(scores_of(rows))
}

// Returns where the row at `index` is among the shared rows.
spec fn place_in_part<S: Float + Number>(
  rows: [Row<S>],
  gap: Gap,
  others: [Row<S>],
  index: Int,
  rank: Int,
) -> Int {
  require is_accepted(rows) and 0 <= index < rows.size
  require shared_part(rows, gap, others).has_rank(rows[index].id, rank)
  claim 0 <= result < kept_indexes(rows, others).size
    and kept_indexes(rows, others)[result] == index
  claim rank == ranking.chained_rank(kept_scores(rows, others), gap, result)

  spec kept = kept_indexes(rows, others)
  prove any place in 0..kept.size {
    kept[place] == index and rank == ranking.chained_rank(kept_scores(rows, others), gap, place)
  }

  kept.find(index) else 0
}

proof fn near_shared_rows_tie<S: Float + Number>(
  rows: [Row<S>],
  gap: Gap,
  others: [Row<S>],
  i: Int,
  j: Int,
  rank_i: Int,
  rank_j: Int,
) {
  require is_accepted(rows) and 0 <= i < rows.size and 0 <= j < rows.size
  require shared_part(rows, gap, others).has_rank(rows[i].id, rank_i)
  require shared_part(rows, gap, others).has_rank(rows[j].id, rank_j)
  claim if are_within(rows, gap, i, j) { rank_i == rank_j }

  spec first = place_in_part(rows, gap, others, i, rank_i)
  spec second = place_in_part(rows, gap, others, j, rank_j)
  kept_scores_are_monotone(rows, others)
  if are_within(rows, gap, i, j) {
    near_scores_chain(kept_scores(rows, others), gap, first, second)
  }
}

proof fn part_has_distinct_keys<S: Float + Number>(rows: [Row<S>], gap: Gap, others: [Row<S>]) {
  require is_accepted(rows)
  claim refusals.are_distinct(shared_part(rows, gap, others).keys)

  prove shared_part(rows, gap, others).keys
    == kept_indexes(rows, others).map(index => rows[index].id)
}

proof fn parts_negate_movements<S: Float + Number>(
  forward: Comparison<Int>,
  backward: Comparison<Int>,
  a: [Row<S>],
  b: [Row<S>],
  gap_a: Gap,
  gap_b: Gap,
) {
  require is_accepted(a) and is_accepted(b)
  require is_comparison_of(forward, a, b, gap_a, gap_b)
  require is_comparison_of(backward, b, a, gap_b, gap_a)
  claim negates_movements(forward.shared, backward.shared)

  each_has_a_twin(forward.shared, backward.shared, chained(a, gap_a), chained(b, gap_b))
  part_has_distinct_keys(a, gap_a, b)
  part_has_distinct_keys(b, gap_b, a)
}

proof fn kept_are_the_shared_rows<S: Ordered>(rows: [Row<S>], others: [Row<S>], end: Int) {
  require 0 <= end <= rows.size
  claim identical(
    range_list(0, end)
      .filter(index => has_id(others, ids_of(rows)[index]))
      .map(index => rows[index]),
    shared_rows(rows[..end], others),
  )

  if end > 0 { kept_are_the_shared_rows(rows, others, end - 1) }
}

proof fn part_is_of_the_shared_rows<S: Float + Number>(rows: [Row<S>], gap: Gap, others: [Row<S>]) {
  claim shared_part(rows, gap, others) == chained(shared_rows(rows, others), gap)

  kept_are_the_shared_rows(rows, others, rows.size)
  spec kept = kept_indexes(rows, others)
  prove identical(kept.map(index => rows[index]), shared_rows(rows, others))
  prove identical(kept_scores(rows, others), scores_of(shared_rows(rows, others)))
  prove kept.map(index => ids_of(rows)[index]) == ids_of(shared_rows(rows, others))
}

proof fn same_rows_same_ranks<S: Float + Number>(
  a: Comparison<Int>,
  b: Comparison<Int>,
  old_a: [Row<S>],
  new_a: [Row<S>],
  old_b: [Row<S>],
  new_b: [Row<S>],
  old_gap: Gap,
  new_gap: Gap,
) {
  require is_accepted(old_a) and is_accepted(new_a) and is_accepted(old_b) and is_accepted(new_b)
  require is_comparison_of(a, old_a, new_a, old_gap, new_gap)
  require is_comparison_of(b, old_b, new_b, old_gap, new_gap)
  require identical(shared_rows(old_a, new_a), shared_rows(old_b, new_b))
  require identical(shared_rows(new_a, old_a), shared_rows(new_b, old_b))
  claim a.shared.map(item => item.key) == b.shared.map(item => item.key)
  claim have_same_shared_ranks(a.shared, b.shared)

  // Both comparisons have the same old part, and the same new part.
  part_is_of_the_shared_rows(old_a, old_gap, new_a)
  part_is_of_the_shared_rows(old_b, old_gap, new_b)
  part_is_of_the_shared_rows(new_a, new_gap, old_a)
  part_is_of_the_shared_rows(new_b, new_gap, old_b)

  // So they list the same keys, each of which has one rank in each part.
  part_has_distinct_keys(old_a, old_gap, new_a)
  part_has_distinct_keys(new_a, new_gap, old_a)
  keys_are_the_shared_rows(a.shared, old_a, new_a, chained(old_a, old_gap), chained(new_a, new_gap))
  keys_are_the_shared_rows(b.shared, old_b, new_b, chained(old_b, old_gap), chained(new_b, new_gap))
  same_parts_same_ranks(
    a.shared,
    b.shared,
    shared_part(old_a, old_gap, new_a),
    shared_part(new_a, new_gap, old_a),
  )
}

proof fn same_parts_same_ranks(
  a: [SharedItem<Int>],
  b: [SharedItem<Int>],
  old_part: Listing<Int>,
  new_part: Listing<Int>,
) {
  require refusals.are_distinct(old_part.keys) and refusals.are_distinct(new_part.keys)
  require a.map(item => item.key) == b.map(item => item.key)
  require meaning.has_shared_ranks_of(a, old_part, new_part)
  require meaning.has_shared_ranks_of(b, old_part, new_part)
  claim have_same_shared_ranks(a, b)
}
