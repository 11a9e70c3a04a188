// Finds the cut points that nothing crossed.

import ./items { SharedItem }

// The first `cut` items are ahead of all the others, in both lists.
pub spec fn is_uncrossed<K: Key + Copy>(shared: [SharedItem<K>], cut: Int) -> Bool {
  0 < cut < shared.size and every above in 0..cut {
    every below in cut..shared.size {
      shared[above].old_shared_rank < shared[below].old_shared_rank
        and shared[above].new_shared_rank < shared[below].new_shared_rank
    }
  }
}

pub spec fn are_cuts_of<K: Key + Copy>(cuts: [Size], shared: [SharedItem<K>]) -> Bool {
  (every cut in cuts { is_uncrossed(shared, cut) })
    and (every cut in 1..shared.size {
      if is_uncrossed(shared, cut) { cuts.has(cut) }
    })
    and every at in 1..cuts.size { cuts[at - 1] < cuts[at] }
}

pub fn find_cuts<K: Key + Copy>(shared: [SharedItem<K>]) -> List<Size> {
  proved require items.is_in_new_order(shared)
  claim are_cuts_of(result, shared)

  best_below = best_old_shared_rank_from(shared)
  var cuts = List<Size>(), worst_above: Size = 0
  for cut in 1..shared.size {
    invariant every at in 0..cut - 1 { shared[at].old_shared_rank <= worst_above }
    invariant worst_above == 0 or any at in 0..cut - 1 { shared[at].old_shared_rank == worst_above }
    invariant every found in cuts { found < cut and is_uncrossed(shared, found) }

    worst_above = max(worst_above, shared[cut - 1].old_shared_rank)
    is_cut = worst_above < best_below[cut]
      and shared[cut - 1].new_shared_rank < shared[cut].new_shared_rank
    if is_cut { cuts.push(cut) }
  }

  cuts
}

spec fn is_best_from<K: Key + Copy>(shared: [SharedItem<K>], from: Size, rank: Int) -> Bool {
  (every at in from..shared.size { rank <= shared[at].old_shared_rank })
    and any at in from..shared.size { rank == shared[at].old_shared_rank }
}

// Returns, for each position, the best old shared rank from there to the end.
fn best_old_shared_rank_from<K: Key + Copy>(shared: [SharedItem<K>]) -> List<Size> {
  claim result.size == shared.size
  claim every from, rank in result { is_best_from(shared, from, rank) }

  var best = shared.map(item => item.old_shared_rank)
  for at in reverse 1..best.size {
    invariant every from, rank in best {
      if from < at - 1 {
        rank == shared[from].old_shared_rank
      } else {
        is_best_from(shared, from, rank)
      }
    }

    best[at - 1] = min(best[at - 1], best[at])
  }

  best
}
