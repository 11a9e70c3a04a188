// Counts the pairs of shared items that kept, reversed or tied their order, in O(n log n) time.

import ./items { SharedItem }
import ./tally { Tally }

// Each pair of shared items is in exactly one of these counts.
pub data PairCounts {
  // The same item is ahead in both lists.
  agreeing: Int = 0,
  // One is ahead in the old list, and the other in the new.
  reversed: Int = 0,
  tied_in_old_only: Int = 0,
  tied_in_new_only: Int = 0,
  tied_in_both: Int = 0,
}

// The pairs that tie in either list.
pub fn PairCounts.tied(self) -> Int { @tied_in_old_only + @tied_in_new_only + @tied_in_both }

pub fn PairCounts.total(self) -> Int { @agreeing + @reversed + @tied() }

// Kendall's tau-b, from -1 for opposite orders to 1 for the same one. It's none if either list has
// no two shared items that it tells apart.
pub fn PairCounts.kendall_tau(self) -> F64? {
  ordered_in_old = @agreeing + @reversed + @tied_in_new_only
  ordered_in_new = @agreeing + @reversed + @tied_in_old_only
  if ordered_in_old == 0 or ordered_in_new == 0 { return none }
  F64(@agreeing - @reversed) / (F64(ordered_in_old) * F64(ordered_in_new)).sqrt()
}

// The items have to be in the new list's order, and `old_size` is the size of the old list.
pub fn count_pairs<K: Key + Copy + Owned>(shared: [SharedItem<K>], old_size: Size) -> PairCounts {
  // Each item is paired with all the earlier ones at once. Of those, the first `ahead` are ahead of
  // it in the new list, and the tally has their old ranks. The rest tie with it in the new list.
  var pairs = PairCounts {}, tally = Tally.new(old_size), ahead: Size = 0
  var earlier_by_old_rank = List.filled(old_size + 1, Size(0))
  for at, item in shared {
    while shared[ahead].new_rank < item.new_rank {
      tally.add(shared[ahead].old_rank)
      ahead += 1
    }

    agreeing = tally.count_below(item.old_rank)
    tied_in_old_only = tally.count_below(item.old_rank + 1) - agreeing
    tied_in_both = earlier_by_old_rank[item.old_rank] - tied_in_old_only
    pairs.agreeing += agreeing
    pairs.reversed += ahead - agreeing - tied_in_old_only
    pairs.tied_in_old_only += tied_in_old_only
    pairs.tied_in_new_only += at - ahead - tied_in_both
    pairs.tied_in_both += tied_in_both
    earlier_by_old_rank[item.old_rank] += 1
  }

  pairs
}
