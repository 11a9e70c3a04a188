// The lemmas for the laws on gaps.

part of proved

import ../src/refusals

spec fn is_monotone<S: Float + Number>(scores: [S]) -> Bool {
  (every j in 0..scores.size {
    every i in 0..j { scores[i] <= scores[j] }
  })
    or every j in 0..scores.size {
      every i in 0..j { scores[i] >= scores[j] }
    }
}

proof fn sorted_is_monotone<S: Float + Number>(scores: [S]) {
  require refusals.are_sorted(scores)
  claim is_monotone(scores)
}

// Rounding never makes the difference between two scores more than that between two around them.
proof fn between_is_near<S: Float + Number>(a: S, b: S, c: S, gap: Gap) {
  require (a <= b <= c or a >= b >= c) and ranking.are_near(a, c, gap)
  claim ranking.are_near(a, b, gap) and ranking.are_near(b, c, gap)
}

proof fn near_scores_chain<S: Float + Number>(scores: [S], gap: Gap, i: Int, j: Int) {
  require is_monotone(scores) and 0 <= i < j < scores.size
  require ranking.are_near(scores[i], scores[j], gap)
  claim ranking.chained_rank(scores, gap, i) == ranking.chained_rank(scores, gap, j)

  if i < j - 1 {
    between_is_near(scores[i], scores[j - 1], scores[j], gap)
    near_scores_chain(scores, gap, i, j - 1)
  }
}

proof fn near_hits_tie<S: Float + Number>(hits: [Hit<S>], gap: Gap) {
  require are_accepted(hits)
  claim ties_near_hits(chained(hits, gap).ranks, hits, gap)

  spec scores = scores_of(hits)
  sorted_is_monotone(scores)
  prove every j in 0..hits.size {
    every i in 0..j {
      if are_within(hits, gap, i, j) {
        ranking.chained_rank(scores, gap, i) == ranking.chained_rank(scores, gap, j)
      }
    }
  } by {
    if are_within(hits, gap, i, j) { near_scores_chain(scores, gap, i, j) }
  }
}

spec fn kept_indexes<S: Float + Number>(hits: [Hit<S>], others: [Hit<S>]) -> [Int] {
  claim every index in result { 0 <= index < hits.size }
  claim every j in 0..result.size {
    every i in 0..j { result[i] < result[j] }
  }

  meaning.shared_indexes(ids_of(hits), ids_of(others))
}

spec fn kept_scores<S: Float + Number>(hits: [Hit<S>], others: [Hit<S>]) -> [S] {
  kept_indexes(hits, others).map(index => scores_of(hits)[index])
}

proof fn kept_scores_are_monotone<S: Float + Number>(hits: [Hit<S>], others: [Hit<S>]) {
  require are_accepted(hits)
  claim is_monotone(kept_scores(hits, others))

  sorted_is_monotone(scores_of(hits))
}

// Returns where the hit at `index` is among the shared hits.
spec fn place_in_part<S: Float + Number>(
  hits: [Hit<S>],
  gap: Gap,
  others: [Hit<S>],
  index: Int,
  rank: Int,
) -> Int {
  require are_accepted(hits) and 0 <= index < hits.size
  require shared_part(hits, gap, others).has_rank(hits[index].id, rank)
  claim 0 <= result < kept_indexes(hits, others).size
    and kept_indexes(hits, others)[result] == index
  claim rank == ranking.chained_rank(kept_scores(hits, others), gap, result)

  spec kept = kept_indexes(hits, others)
  prove any place in 0..kept.size {
    kept[place] == index and rank == ranking.chained_rank(kept_scores(hits, others), gap, place)
  }

  kept.find(index) else 0
}

proof fn near_shared_hits_tie<S: Float + Number>(
  hits: [Hit<S>],
  gap: Gap,
  others: [Hit<S>],
  i: Int,
  j: Int,
  rank_i: Int,
  rank_j: Int,
) {
  require are_accepted(hits) and 0 <= i < hits.size and 0 <= j < hits.size
  require shared_part(hits, gap, others).has_rank(hits[i].id, rank_i)
  require shared_part(hits, gap, others).has_rank(hits[j].id, rank_j)
  claim if are_within(hits, gap, i, j) { rank_i == rank_j }

  spec first = place_in_part(hits, gap, others, i, rank_i)
  spec second = place_in_part(hits, gap, others, j, rank_j)
  kept_scores_are_monotone(hits, others)
  if are_within(hits, gap, i, j) {
    near_scores_chain(kept_scores(hits, others), gap, first, second)
  }
}

proof fn part_has_distinct_keys<S: Float + Number>(hits: [Hit<S>], gap: Gap, others: [Hit<S>]) {
  require are_accepted(hits)
  claim refusals.are_distinct(shared_part(hits, gap, others).keys)

  prove shared_part(hits, gap, others).keys
    == kept_indexes(hits, others).map(index => hits[index].id)
}

proof fn parts_negate_movements<S: Float + Number>(
  forward: Comparison<Int>,
  backward: Comparison<Int>,
  a: [Hit<S>],
  b: [Hit<S>],
  gap_a: Gap,
  gap_b: Gap,
) {
  require are_accepted(a) and are_accepted(b)
  require is_comparison_of(forward, a, b, gap_a, gap_b)
  require is_comparison_of(backward, b, a, gap_b, gap_a)
  claim negates_movements(forward.shared, backward.shared)

  each_has_a_twin(forward.shared, backward.shared, chained(a, gap_a), chained(b, gap_b))
  part_has_distinct_keys(a, gap_a, b)
  part_has_distinct_keys(b, gap_b, a)
}

proof fn kept_are_the_shared_hits<S: Float + Number>(hits: [Hit<S>], others: [Hit<S>], end: Int) {
  require 0 <= end <= hits.size
  claim identical(
    range_list(0, end)
      .filter(index => ids_of(others).has(ids_of(hits)[index]))
      .map(index => hits[index]),
    shared_hits(hits[..end], others),
  )

  if end > 0 { kept_are_the_shared_hits(hits, others, end - 1) }
}

proof fn part_is_of_the_shared_hits<S: Float + Number>(hits: [Hit<S>], gap: Gap, others: [Hit<S>]) {
  claim shared_part(hits, gap, others) == chained(shared_hits(hits, others), gap)

  kept_are_the_shared_hits(hits, others, hits.size)
  spec kept = kept_indexes(hits, others)
  prove identical(kept.map(index => hits[index]), shared_hits(hits, others))
  prove identical(kept_scores(hits, others), scores_of(shared_hits(hits, others)))
  prove kept.map(index => ids_of(hits)[index]) == ids_of(shared_hits(hits, others))
}

proof fn keys_are_the_new_part<S: Float + Number>(
  shared: [SharedItem<Int>],
  old_hits: [Hit<S>],
  new_hits: [Hit<S>],
  old_gap: Gap,
  new_gap: Gap,
) {
  require are_accepted(old_hits) and are_accepted(new_hits)
  require meaning.are_in_both(shared, chained(old_hits, old_gap), chained(new_hits, new_gap))
  claim shared.map(item => item.key) == shared_part(new_hits, new_gap, old_hits).keys

  spec kept = kept_indexes(new_hits, old_hits)
  prove every item in shared {
    range_list(0, new_hits.size)[item.new_index] == item.new_index and kept.has(item.new_index)
  }

  prove every index in kept {
    any item in shared { item.new_index == index }
  }

  same_members_sorted(shared.map(item => Int(item.new_index)), kept, (i, j) => i < j)
}

proof fn same_hits_same_ranks<S: Float + Number>(
  a: Comparison<Int>,
  b: Comparison<Int>,
  old_a: [Hit<S>],
  new_a: [Hit<S>],
  old_b: [Hit<S>],
  new_b: [Hit<S>],
  old_gap: Gap,
  new_gap: Gap,
) {
  require are_accepted(old_a)
    and are_accepted(new_a)
    and are_accepted(old_b)
    and are_accepted(new_b)
  require is_comparison_of(a, old_a, new_a, old_gap, new_gap)
  require is_comparison_of(b, old_b, new_b, old_gap, new_gap)
  require identical(shared_hits(old_a, new_a), shared_hits(old_b, new_b))
  require identical(shared_hits(new_a, old_a), shared_hits(new_b, old_b))
  claim a.shared.map(item => item.key) == b.shared.map(item => item.key)
  claim have_same_shared_ranks(a.shared, b.shared)

  // Both comparisons have the same old part, and the same new part.
  part_is_of_the_shared_hits(old_a, old_gap, new_a)
  part_is_of_the_shared_hits(old_b, old_gap, new_b)
  part_is_of_the_shared_hits(new_a, new_gap, old_a)
  part_is_of_the_shared_hits(new_b, new_gap, old_b)

  // So they list the same keys, each of which has one rank in each part.
  part_has_distinct_keys(old_a, old_gap, new_a)
  part_has_distinct_keys(new_a, new_gap, old_a)
  keys_are_the_new_part(a.shared, old_a, new_a, old_gap, new_gap)
  keys_are_the_new_part(b.shared, old_b, new_b, old_gap, new_gap)
  same_parts_same_ranks(
    a.shared,
    b.shared,
    shared_part(old_a, old_gap, new_a),
    shared_part(new_a, new_gap, old_a),
  )
}

proof fn same_parts_same_ranks(
  a: [SharedItem<Int>],
  b: [SharedItem<Int>],
  old_part: Listing<Int>,
  new_part: Listing<Int>,
) {
  require refusals.are_distinct(old_part.keys) and refusals.are_distinct(new_part.keys)
  require a.map(item => item.key) == b.map(item => item.key)
  require meaning.has_shared_ranks_of(a, old_part, new_part)
  require meaning.has_shared_ranks_of(b, old_part, new_part)
  claim have_same_shared_ranks(a, b)
}
