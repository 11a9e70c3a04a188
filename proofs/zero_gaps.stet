// The lemmas for the law on gaps of 0.

part of proved

import ../src/refusals

proof fn zero_gap_counts_other_scores<S: Float + Number>(scores: [S], index: Int) {
  require is_monotone(scores) and 0 <= index < scores.size
  claim ranking.chained_rank(scores, 0.0, index) == meaning.rank_at(scores, index)

  if index > 0 {
    if scores[index - 1] == scores[index] { zero_gap_counts_other_scores(scores, index - 1) }
  }
}

proof fn zero_gap_ties_equal_scores<S: Float + Number>(rows: [Row<S>]) {
  require is_accepted(rows)
  claim chained(rows, 0.0) == meaning.tied(ids_of(rows), scores_of(rows))

  spec scores = scores_of(rows)
  sorted_is_monotone(scores)
  prove every index in 0..scores.size {
    ranking.chained_rank(scores, 0.0, index) == meaning.rank_at(scores, index)
  } by {
    zero_gap_counts_other_scores(scores, index)
  }
}

proof fn rank_is_at_most_its_place<S: Float + Number>(scores: [S], index: Int) {
  require 0 <= index < scores.size
  claim ranking.chained_rank(scores, 0.0, index) <= index + 1
}

proof fn zero_gap_ranks_follow_scores<S: Float + Number>(scores: [S], i: Int, j: Int) {
  require is_monotone(scores) and 0 <= i < j < scores.size

  spec earlier = ranking.chained_rank(scores, 0.0, i)
  spec later = ranking.chained_rank(scores, 0.0, j)
  claim if scores[i] == scores[j] { earlier == later } else { earlier < later }

  rank_is_at_most_its_place(scores, i)
  if i < j - 1 { zero_gap_ranks_follow_scores(scores, i, j - 1) }
}

// `indexes` are those of the shared rows, in any order.
proof fn zero_gap_rank_counts_those_ahead<S: Float + Number>(
  rows: [Row<S>],
  others: [Row<S>],
  indexes: [Int],
  index: Int,
  rank: Int,
) {
  require is_accepted(rows) and 0 <= index < rows.size
  require shared_part(rows, 0.0, others).has_rank(rows[index].id, rank)
  require lists_the_shared(indexes, rows, others)

  spec scores = scores_of(rows)
  spec own = ranking.chained_rank(scores, 0.0, index)
  claim rank == 1 + indexes.count(i => ranking.chained_rank(scores, 0.0, i) < own)

  spec kept = kept_indexes(rows, others)
  spec place = place_in_part(rows, 0.0, others, index, rank)
  kept_scores_are_monotone(rows, others)
  zero_gap_counts_other_scores(kept_scores(rows, others), place)
  prove every i in 0..rows.size {
    (ranking.chained_rank(scores, 0.0, i) < own) == (i < index and scores[i] != scores[index])
  } by {
    if i < index { zero_gap_ranks_follow_scores(scores, i, index) }
  }

  spec own_score = kept_scores(rows, others)[place]
  counts_match(
    kept_scores(rows, others)[..place],
    kept[..place],
    score => score != own_score,
    i => ranking.chained_rank(scores, 0.0, i) < own,
  )
  prove kept[place..].count(i => ranking.chained_rank(scores, 0.0, i) < own) == 0
  same_members_count_alike(indexes, kept, i => ranking.chained_rank(scores, 0.0, i) < own)
}

spec fn lists_the_shared<S: Float + Number>(
  indexes: [Int],
  rows: [Row<S>],
  others: [Row<S>],
) -> Bool {
  kept = kept_indexes(rows, others)
  indexes.all_distinct(i => i)
    and (every i in indexes { kept.has(i) })
    and every i in kept { indexes.has(i) }
}

proof fn indexes_list_the_shared<S: Float + Number>(
  shared: [SharedItem<Int>],
  old_rows: [Row<S>],
  new_rows: [Row<S>],
) {
  require is_accepted(old_rows) and is_accepted(new_rows)
  require meaning.are_in_both(shared, chained(old_rows, 0.0), chained(new_rows, 0.0))
  claim lists_the_shared(shared.map(item => Int(item.old_index)), old_rows, new_rows)
  claim lists_the_shared(shared.map(item => Int(item.new_index)), new_rows, old_rows)

  prove every item in shared {
    range_list(0, old_rows.size)[item.old_index] == item.old_index
      and range_list(0, new_rows.size)[item.new_index] == item.new_index
  }

  prove every index in kept_indexes(old_rows, new_rows) {
    any item in shared { item.old_index == index }
  }

  prove every index in kept_indexes(new_rows, old_rows) {
    any item in shared { item.new_index == index }
  }
}

proof fn zero_gaps_give_shared_ranks<S: Float + Number>(
  change: Comparison<Int>,
  old_rows: [Row<S>],
  new_rows: [Row<S>],
) {
  require is_accepted(old_rows) and is_accepted(new_rows)
  require is_comparison_of(change, old_rows, new_rows, 0.0, 0.0)
  claim shared_ranks.has_shared_ranks(change.shared)

  indexes_list_the_shared(change.shared, old_rows, new_rows)
  spec old_indexes = change.shared.map(item => Int(item.old_index))
  spec new_indexes = change.shared.map(item => Int(item.new_index))
  prove every item in change.shared {
    item.old_shared_rank == 1 + shared_ranks.count_ahead_in_old(change.shared, item.old_rank)
  } by {
    zero_gap_rank_counts_those_ahead(
      old_rows, new_rows, old_indexes, item.old_index, item.old_shared_rank,
    )
    counts_match(
      old_indexes,
      change.shared,
      i => ranking.chained_rank(scores_of(old_rows), 0.0, i)
        < ranking.chained_rank(scores_of(old_rows), 0.0, item.old_index),
      other => other.old_rank < item.old_rank,
    )
  }

  prove every item in change.shared {
    item.new_shared_rank == 1 + shared_ranks.count_ahead_in_new(change.shared, item.new_rank)
  } by {
    zero_gap_rank_counts_those_ahead(
      new_rows, old_rows, new_indexes, item.new_index, item.new_shared_rank,
    )
    counts_match(
      new_indexes,
      change.shared,
      i => ranking.chained_rank(scores_of(new_rows), 0.0, i)
        < ranking.chained_rank(scores_of(new_rows), 0.0, item.new_index),
      other => other.new_rank < item.new_rank,
    )
  }
}

proof fn shared_are_unique(
  a: [SharedItem<Int>],
  b: [SharedItem<Int>],
  old_list: Listing<Int>,
  new_list: Listing<Int>,
) {
  require refusals.are_distinct(old_list.keys) and refusals.are_distinct(new_list.keys)
  require meaning.are_in_both(a, old_list, new_list) and shared_ranks.has_shared_ranks(a)
  require meaning.are_in_both(b, old_list, new_list) and shared_ranks.has_shared_ranks(b)
  claim a == b

  same_members_sorted(a.map(item => item.new_index), b.map(item => item.new_index), (i, j) => i < j)
  prove every i in 0..a.size {
    a[i].key == b[i].key
      and a[i].old_index == b[i].old_index
      and a[i].old_rank == b[i].old_rank
      and a[i].new_rank == b[i].new_rank
  }

  same_order_same_shared_ranks(a, b)
}

proof fn descriptions_are_unique(
  a: Comparison<Int>,
  b: Comparison<Int>,
  old_list: Listing<Int>,
  new_list: Listing<Int>,
) {
  require refusals.are_distinct(old_list.keys) and refusals.are_distinct(new_list.keys)
  require meaning.describes_given_shared_ranks(a, old_list, new_list)
    and shared_ranks.has_shared_ranks(a.shared)
  require meaning.describes(b, old_list, new_list)
  claim a == b

  shared_are_unique(a.shared, b.shared, old_list, new_list)
  unshared_are_unique(a.entrants, b.entrants, new_list, old_list)
  unshared_are_unique(a.dropouts, b.dropouts, old_list, new_list)

  // The rest follows from the shared items.
  same_ranks_same_pairs(a, b)
  same_ranks_same_cuts(a, b)
}
