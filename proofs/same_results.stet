// Lemmas on when two comparisons have a part in common, which several laws rely on.

part of proved

proof fn unshared_are_unique(
  xs: [UnsharedItem<Int>],
  ys: [UnsharedItem<Int>],
  own: Listing<Int>,
  other: Listing<Int>,
) {
  require refusals.are_distinct(own.keys)
  require meaning.are_only_in(xs, own, other) and meaning.are_only_in(ys, own, other)
  claim xs == ys

  // Both have the same items, in the order of their indexes.
  same_members_sorted(xs, ys, (x, y) => x.index < y.index)
}

// The same keys come in the same order, and each two have the same order or tie in each list.
spec fn have_same_order(a: [SharedItem<Int>], b: [SharedItem<Int>]) -> Bool {
  a.size == b.size and (every i in 0..a.size { a[i].key == b[i].key }) and every i in 0..a.size {
    every j in 0..a.size {
      (a[i].old_rank < a[j].old_rank) == (b[i].old_rank < b[j].old_rank)
        and (a[i].new_rank < a[j].new_rank) == (b[i].new_rank < b[j].new_rank)
    }
  }
}

spec fn have_same_shared_ranks(a: [SharedItem<Int>], b: [SharedItem<Int>]) -> Bool {
  a.size == b.size and every i in 0..a.size {
    a[i].old_shared_rank == b[i].old_shared_rank and a[i].new_shared_rank == b[i].new_shared_rank
  }
}

proof fn same_order_same_shared_ranks(a: [SharedItem<Int>], b: [SharedItem<Int>]) {
  require have_same_order(a, b)
    and shared_ranks.has_shared_ranks(a)
    and shared_ranks.has_shared_ranks(b)
  claim have_same_shared_ranks(a, b)
}

proof fn same_ranks_same_pairs(a: Comparison<Int>, b: Comparison<Int>) {
  require have_same_shared_ranks(a.shared, b.shared)
  require pairs.are_counts_of(a.pairs, shared_ranks.of_items(a.shared))
  require pairs.are_counts_of(b.pairs, shared_ranks.of_items(b.shared))
  claim a.pairs == b.pairs

  prove shared_ranks.of_items(a.shared) == shared_ranks.of_items(b.shared)
}

proof fn same_ranks_same_cuts(a: Comparison<Int>, b: Comparison<Int>) {
  require have_same_shared_ranks(a.shared, b.shared)
  require cuts.are_cuts_of(a.cuts, a.shared) and cuts.are_cuts_of(b.cuts, b.shared)
  claim a.cuts == b.cuts

  prove every cut in 0..a.shared.size {
    cuts.is_uncrossed(a.shared, cut) == cuts.is_uncrossed(b.shared, cut)
  }

  same_members_sorted(a.cuts, b.cuts, (x, y) => x < y)
}
