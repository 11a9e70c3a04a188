// The lemmas for the laws on swapping the lists.

part of proved

import ../src/refusals

proof fn is_mirrored(
  forward: Comparison<Int>,
  backward: Comparison<Int>,
  a: Listing<Int>,
  b: Listing<Int>,
) {
  require refusals.are_distinct(a.keys) and refusals.are_distinct(b.keys)
  require meaning.describes(forward, a, b) and meaning.describes(backward, b, a)
  claim is_mirror_image(forward, backward)

  unshared_are_unique(forward.entrants, backward.dropouts, b, a)
  unshared_are_unique(forward.dropouts, backward.entrants, a, b)
  movements_are_negated(forward.shared, backward.shared, a, b)

  // Likewise in the other direction.
  movements_are_negated(backward.shared, forward.shared, b, a)
}

proof fn movements_are_negated(
  forward: [SharedItem<Int>],
  backward: [SharedItem<Int>],
  a: Listing<Int>,
  b: Listing<Int>,
) {
  require refusals.are_distinct(a.keys) and refusals.are_distinct(b.keys)
  require meaning.are_in_both(forward, a, b) and shared_ranks.has_shared_ranks(forward)
  require meaning.are_in_both(backward, b, a) and shared_ranks.has_shared_ranks(backward)
  claim negates_movements(forward, backward)

  each_has_a_twin(forward, backward, a, b)
  each_has_a_twin(backward, forward, b, a)
  prove every item in forward {
    shared_ranks.count_ahead_in_old(forward, item.old_rank)
      == shared_ranks.count_ahead_in_new(backward, item.old_rank)
  } by {
    twins_count_alike(forward, backward, item.old_rank)
  }
}

proof fn parts_negate_movements<S: Float + Number>(
  forward: Comparison<Int>,
  backward: Comparison<Int>,
  a: [Row<S>],
  b: [Row<S>],
  gap_a: Gap,
  gap_b: Gap,
) {
  require is_accepted(a) and is_accepted(b)
  require is_comparison_of(forward, a, b, gap_a, gap_b)
  require is_comparison_of(backward, b, a, gap_b, gap_a)
  claim negates_movements(forward.shared, backward.shared)

  each_has_a_twin(forward.shared, backward.shared, chained(a, gap_a), chained(b, gap_b))
  part_has_distinct_keys(a, gap_a, b)
  part_has_distinct_keys(b, gap_b, a)
}

// No key is in `forward` twice, and each is in `backward` with its ranks swapped.
spec fn has_twins(forward: [SharedItem<Int>], backward: [SharedItem<Int>]) -> Bool {
  forward.all_distinct(item => item.key) and every item in forward {
    any twin in backward {
      twin.key == item.key and twin.old_rank == item.new_rank and twin.new_rank == item.old_rank
    }
  }
}

proof fn each_has_a_twin(
  forward: [SharedItem<Int>],
  backward: [SharedItem<Int>],
  a: Listing<Int>,
  b: Listing<Int>,
) {
  require refusals.are_distinct(a.keys) and refusals.are_distinct(b.keys)
  require meaning.are_in_both(forward, a, b) and meaning.are_in_both(backward, b, a)
  claim has_twins(forward, backward)
}

proof fn twins_count_alike(forward: [SharedItem<Int>], backward: [SharedItem<Int>], rank: Int) {
  require has_twins(forward, backward) and has_twins(backward, forward)
  claim shared_ranks.count_ahead_in_old(forward, rank)
    == shared_ranks.count_ahead_in_new(backward, rank)

  spec ahead = forward.filter(item => item.old_rank < rank)
  spec twins = backward.filter(item => item.new_rank < rank)
  pigeonhole(ahead, item => item.key, twins.map(item => item.key))
  pigeonhole(twins, item => item.key, ahead.map(item => item.key))
}
