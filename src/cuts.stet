// Finds the cut points that nothing crossed.

import ./items { SharedItem }

// Returns each n for which the first n items are ahead of all the others in both lists, apart from
// the two ends. The items have to be in the new list's order.
pub fn find_cuts<K: Key + Copy + Owned>(shared: [SharedItem<K>]) -> List<Size> {
  best_below = best_old_rank_from(shared)
  var cuts = List<Size>(), worst_above: Size = 0
  for cut in 1..shared.size {
    worst_above = max(worst_above, shared[cut - 1].old_rank)
    if worst_above < best_below[cut] and shared[cut - 1].new_rank < shared[cut].new_rank {
      cuts.push(cut)
    }
  }

  cuts
}

// Returns, for each position, the best old rank from there to the end.
fn best_old_rank_from<K: Key + Copy + Owned>(shared: [SharedItem<K>]) -> List<Size> {
  var best = shared.map(item => item.old_rank)
  for at in reverse 1..best.size { best[at - 1] = min(best[at - 1], best[at]) }
  best
}
