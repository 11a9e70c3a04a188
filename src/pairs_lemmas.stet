// The lemmas that show `count_pairs` to be right.

part of pairs

spec fn with_old_shared_rank(shared: [SharedRanks], rank: Int) -> Int {
  shared.count(item => item.old_shared_rank == rank)
}

// The item at `at` adds its pairs with the earlier ones, which can be split anywhere.
proof fn pairs_with_next(shared: [SharedRanks], split: Int, at: Int) {
  require 0 <= split <= at < shared.size

  spec item = shared[at]
  claim every kind: PairKind {
    pairs_of_kind(shared[..at + 1], kind)
      == pairs_of_kind(shared[..at], kind)
        + pairs_with(item, shared[..split], kind)
        + pairs_with(item, shared[split..at], kind)
  }

  claim with_old_shared_rank(shared[..at], item.old_shared_rank)
    == with_old_shared_rank(shared[..split], item.old_shared_rank)
      + with_old_shared_rank(shared[split..at], item.old_shared_rank)
}

// The pairs that an item makes with those that are ahead of it in the new list.
proof fn pairs_with_ahead(item: SharedRanks, others: [SharedRanks]) {
  require every other in others { other.new_shared_rank < item.new_shared_rank }

  spec old_shared_ranks = others.map(other => other.old_shared_rank)
  spec better = old_shared_ranks.count(rank => rank < item.old_shared_rank)
  spec equal = with_old_shared_rank(others, item.old_shared_rank)
  claim old_shared_ranks.count(rank => rank < item.old_shared_rank + 1) == better + equal
  claim pairs_with(item, others, :agreeing) == better
  claim pairs_with(item, others, :reversed) == others.size - better - equal
  claim pairs_with(item, others, :tied_in_old_only) == equal
  claim pairs_with(item, others, :tied_in_new_only) == 0
  claim pairs_with(item, others, :tied_in_both) == 0
}

// The pairs that an item makes with those that it ties with in the new list.
proof fn pairs_with_level(item: SharedRanks, others: [SharedRanks]) {
  require every other in others { other.new_shared_rank == item.new_shared_rank }

  spec equal = with_old_shared_rank(others, item.old_shared_rank)
  claim pairs_with(item, others, :agreeing) == 0
  claim pairs_with(item, others, :reversed) == 0
  claim pairs_with(item, others, :tied_in_old_only) == 0
  claim pairs_with(item, others, :tied_in_new_only) == others.size - equal
  claim pairs_with(item, others, :tied_in_both) == equal
}
