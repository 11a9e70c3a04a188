// Measures how much the tops of two lists have in common, at every depth.

import ./counting
import ./items { SharedItem }
import ./ranking { Ranking }

// A list's top is its items whose rank is `depth` or better. So a tie can make it larger than the
// depth, and a short list can make it smaller.
pub data Overlap { depth: Size, in_old: Size, in_new: Size, in_both: Size }

// How much weight each depth has, compared with the one above it.
pub type Decay = F64 where 0.0 <= it <= 1.0

// The part of the two tops that they have in common, from 0 to 1. Where each has `depth` items,
// that's `in_both / depth`.
pub fn Overlap.fraction(self) -> F64 {
  claim if @is_possible() { 0.0 <= result <= 1.0 and (result == 0.0) == (@in_both == 0) }
  claim if @is_whole() { result == 1.0 }

  F64(2 * @in_both) / F64(@in_old + @in_new)
}

// The two tops aren't both empty, and they have no more in common than either holds.
pub spec fn Overlap.is_possible(self) -> Bool {
  @in_old + @in_new > 0 and @in_both <= @in_old and @in_both <= @in_new
}

// The two tops have the same items.
pub spec fn Overlap.is_whole(self) -> Bool {
  @in_both > 0 and @in_both == @in_old and @in_both == @in_new
}

// The lists aren't both empty, and at no depth do their tops share an item.
pub spec fn have_nothing_in_common(overlaps: [Overlap]) -> Bool {
  overlaps.size > 0 and every top in overlaps { top.is_possible() and top.in_both == 0 }
}

// There's an overlap for each depth, which counts the items whose ranks are within that depth.
pub spec fn are_overlaps_of<K: Key + Copy>(
  overlaps: [Overlap],
  old_ranks: [Int],
  new_ranks: [Int],
  shared: [SharedItem<K>],
) -> Bool {
  overlaps.size == max(old_ranks.size, new_ranks.size) and every at, top in overlaps {
    top.depth == at + 1
      and top.in_old == counting.count_within(old_ranks, top.depth)
      and top.in_new == counting.count_within(new_ranks, top.depth)
      and top.in_both == count_in_both_tops(shared, top.depth)
  }
}

spec fn count_in_both_tops<K: Key + Copy>(shared: [SharedItem<K>], depth: Int) -> Int {
  shared.count(item => item.old_rank <= depth and item.new_rank <= depth)
}

// Returns the overlap at each depth, from 1 to the size of the longer list.
pub fn at_every_depth<K: Key + Copy>(
  old_ranks: [Size],
  new_ranks: [Size],
  shared: [SharedItem<K>],
) -> List<Overlap> {
  proved require ranking.are_ranks(old_ranks) and ranking.are_ranks(new_ranks)
  proved require every item in shared {
    item.old_rank <= old_ranks.size and item.new_rank <= new_ranks.size
  }

  claim are_overlaps_of(result, old_ranks, new_ranks, shared)

  deepest = max(old_ranks.size, new_ranks.size)
  in_old = counting.counts_by_depth(old_ranks, deepest)
  in_new = counting.counts_by_depth(new_ranks, deepest)

  // An item is in both tops once the depth reaches the worse of its two ranks.
  worse_ranks: List<Size> = shared.map(item => max(item.old_rank, item.new_rank))
  in_both = counting.counts_by_depth(worse_ranks, deepest)

  List.filled_by(deepest, at => {
    depth = at + 1
    Overlap { depth, in_old: in_old[depth], in_new: in_new[depth], in_both: in_both[depth] }
  })
}

pub proof fn overlaps_are_possible<K: Key + Copy>(
  overlaps: [Overlap],
  old_ranking: Ranking<K>,
  new_ranking: Ranking<K>,
  shared: [SharedItem<K>],
) {
  require items.are_in_both(shared, old_ranking, new_ranking)
  require are_overlaps_of(overlaps, old_ranking.ranks, new_ranking.ranks, shared)
  claim every top in overlaps { top.is_possible() } by {
    spec in_both = shared.filter(item => item.old_rank <= top.depth and item.new_rank <= top.depth)
    top_is_a_prefix(old_ranking.ranks, top.depth)
    top_is_a_prefix(new_ranking.ranks, top.depth)
    pigeonhole_in_range(in_both, item => item.old_index, 0, top.in_old)
    pigeonhole_in_range(in_both, item => item.new_index, 0, top.in_new)
  }
}

proof fn top_is_a_prefix(ranks: [Size], depth: Int) {
  require ranking.are_ranks(ranks)
  claim every index, rank in ranks {
    (rank <= depth) == (index < counting.count_within(ranks, depth))
  }
}

pub fn weighted_mean(overlaps: [Overlap], decay: Decay) -> F64 {
  claim if every top in overlaps { top.is_possible() } { 0.0 <= result <= 1.0 }
  claim if every top in overlaps { top.is_whole() } { result == 1.0 }
  claim if have_nothing_in_common(overlaps) { result == 0.0 }

  // Only two empty lists have no depths, and they're the same.
  if overlaps.is_empty() { return 1.0 }

  // Both sums take the same steps, so that rounding can't take the mean past 1, or keep equal lists
  // from reaching it.
  var total = 0.0, total_weight = 0.0
  for at, overlap in reverse overlaps {
    invariant 0.0 <= total_weight <= 2.0 * F64(overlaps.size - at)
    invariant at == overlaps.size or total_weight >= 1.0
    invariant if every top in overlaps { top.is_possible() } { 0.0 <= total <= total_weight }
    invariant if every top in overlaps { top.is_whole() } { total == total_weight }
    invariant if have_nothing_in_common(overlaps) { total == 0.0 }

    prove if 0.0 <= total <= total_weight { 0.0 <= total * decay <= total_weight * decay }

    total = total * decay + overlap.fraction()
    total_weight = total_weight * decay + 1.0
  }

  total / total_weight
}
