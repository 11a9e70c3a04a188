// Counts the pairs of shared items that kept, reversed or tied their order, in O(n log n) time.

part pairs_lemmas

import ./shared_ranks { SharedRanks }
import ./tally { Tally }

// Each pair of shared items is in exactly one of these counts.
pub data PairCounts {
  // The same item is ahead in both lists.
  agreeing: Int = 0,
  // One is ahead in the old list, and the other in the new.
  reversed: Int = 0,
  tied_in_old_only: Int = 0,
  tied_in_new_only: Int = 0,
  tied_in_both: Int = 0,
}
  where agreeing >= 0 and reversed >= 0,
    tied_in_old_only >= 0 and tied_in_new_only >= 0 and tied_in_both >= 0,
    agreeing + reversed + tied_in_old_only + tied_in_new_only + tied_in_both <= Int.max_value()

// The pairs that tie in either list.
pub fn PairCounts.tied(self) -> Int {
  claim @agreeing + @reversed + result == sum_of(self)

  @tied_in_old_only + @tied_in_new_only + @tied_in_both
}

pub fn PairCounts.total(self) -> Int {
  claim result == sum_of(self)

  @agreeing + @reversed + @tied()
}

// Kendall's tau-b, from -1 for opposite orders to 1 for the same one. It's none if either list has
// no two shared items that it tells apart.
pub fn PairCounts.kendall_tau(self) -> F64? {
  claim (result is none)
    == (@tied_in_old_only + @tied_in_both == sum_of(self)
      or @tied_in_new_only + @tied_in_both == sum_of(self))
  claim if result is some(tau) { tau.abs() <= 1.0 + 1e-14 }

  ordered_in_old = @agreeing + @reversed + @tied_in_new_only
  ordered_in_new = @agreeing + @reversed + @tied_in_old_only
  if ordered_in_old == 0 or ordered_in_new == 0 { return none }
  F64(@agreeing - @reversed) / (F64(ordered_in_old) * F64(ordered_in_new)).sqrt()
}

pub type PairKind = agreeing | reversed | tied_in_old_only | tied_in_new_only | tied_in_both

pub spec fn kind_of(a: SharedRanks, b: SharedRanks) -> PairKind {
  if a.old_shared_rank == b.old_shared_rank {
    if a.new_shared_rank == b.new_shared_rank { :tied_in_both } else { :tied_in_old_only }
  } else if a.new_shared_rank == b.new_shared_rank {
    :tied_in_new_only
  } else if (a.old_shared_rank < b.old_shared_rank) == (a.new_shared_rank < b.new_shared_rank) {
    :agreeing
  } else {
    :reversed
  }
}

// Counts the slow way, by visiting each pair.
pub spec fn pairs_of_kind(shared: [SharedRanks], kind: PairKind) -> Int {
  last = shared.last() else return 0
  earlier = shared[..shared.size - 1]
  pairs_of_kind(earlier, kind) + pairs_with(last, earlier, kind)
}

spec fn pairs_with(item: SharedRanks, others: [SharedRanks], kind: PairKind) -> Int {
  others.count(other => kind_of(other, item) == kind)
}

pub spec fn are_counts_of(pairs: PairCounts, shared: [SharedRanks]) -> Bool {
  pairs.agreeing == pairs_of_kind(shared, :agreeing)
    and pairs.reversed == pairs_of_kind(shared, :reversed)
    and pairs.tied_in_old_only == pairs_of_kind(shared, :tied_in_old_only)
    and pairs.tied_in_new_only == pairs_of_kind(shared, :tied_in_new_only)
    and pairs.tied_in_both == pairs_of_kind(shared, :tied_in_both)
}

pub spec fn sum_of(pairs: PairCounts) -> Int {
  pairs.agreeing
    + pairs.reversed
    + pairs.tied_in_old_only
    + pairs.tied_in_new_only
    + pairs.tied_in_both
}

// `old_size` is the size of the old list.
pub fn count_pairs(shared: [SharedRanks], old_size: Size) -> PairCounts {
  proved require every j in 0..shared.size {
    every i in 0..j { shared[i].new_shared_rank <= shared[j].new_shared_rank }
  }

  proved require every item in shared { item.old_shared_rank <= old_size }

  // Keys are kept in Sets, which have no room for more. So the pairs always fit in an Int.
  proved require shared.size < 1 << 32 and old_size < 1 << 32
  claim are_counts_of(result, shared)
  claim 2 * sum_of(result) == shared.size * (shared.size - 1)

  // Each item is paired with all the earlier ones at once. Of those, the first `ahead` are ahead of
  // it in the new list, and the tally has their old shared ranks. The rest tie with it there.
  var pairs = PairCounts {}, tally = Tally.new(old_size), ahead: Size = 0
  var earlier_by_old_shared_rank = List.filled(old_size + 1, Size(0))
  for at, item in shared {
    // The pairs among the earlier items have all been counted.
    invariant are_counts_of(pairs, shared[..at])
    invariant 2 * sum_of(pairs) == at * (at - 1)
    invariant ahead <= at and tally.added == shared[..ahead].map(other => other.old_shared_rank)

    // No item in the tally ties, in the new list, with one that's still to come.
    invariant every i in 0..ahead {
      every j in at..shared.size { shared[i].new_shared_rank < shared[j].new_shared_rank }
    }

    invariant every rank, count in earlier_by_old_shared_rank {
      count == with_old_shared_rank(shared[..at], rank)
    }

    while shared[ahead].new_shared_rank < item.new_shared_rank {
      invariant ahead <= at and tally.added == shared[..ahead].map(other => other.old_shared_rank)

      tally.add(shared[ahead].old_shared_rank)
      ahead += 1
    }

    agreeing = tally.count_below(item.old_shared_rank)
    tied_in_old_only = tally.count_below(item.old_shared_rank + 1) - agreeing
    tied_in_both = earlier_by_old_shared_rank[item.old_shared_rank] - tied_in_old_only
    proof pairs_with_ahead(item, shared[..ahead])
    proof pairs_with_level(item, shared[ahead..at])
    proof pairs_with_next(shared, ahead, at)
    pairs = PairCounts {
      agreeing: pairs.agreeing + agreeing,
      reversed: pairs.reversed + (ahead - agreeing - tied_in_old_only),
      tied_in_old_only: pairs.tied_in_old_only + tied_in_old_only,
      tied_in_new_only: pairs.tied_in_new_only + (at - ahead - tied_in_both),
      tied_in_both: pairs.tied_in_both + tied_in_both,
    }

    earlier_by_old_shared_rank[item.old_shared_rank] += 1
  }

  pairs
}
