// Says how two rankings differ, when either may have ties or items that the other lacks.

pub module

// The release rule: leave no guard in generic code that takes a long proof.
//
// A user's release holds this package to `must not panic`, and proves its generic code again for
// that user's types of key and score. A proof that passes here can be too long for their types.
// Their release is then refused, with an error inside this package that they can't mend. So:
//
// - A loop whose guards need invariants or lemmas goes in a function that isn't generic. It takes
//   indexes, ranks or Bools, and never a key or a score.
// - Generic code leaves each guard to the compiler's quick check. That only uses claims that are
//   short and quick to prove, so a few functions claim a size or a range that a longer claim also
//   covers.
// - Each `proved require` in generic code is proved again too. Have it follow directly from the
//   claims of the calls before it.
//
// `stet check -v` lists the guards that are "left to the prover of claims", and none may be in a
// generic function. That and `stet prove` can pass while a user's release fails, so after changing
// generic code or its claims, also run test/user_release.sh and slow/user_types.sh.
must not panic

import ./src/cuts
import ./src/items
import ./src/jumps
import ./src/meaning
import ./src/overlap
import ./src/pairs
import ./src/ranking { Ranking }
import ./src/refusals
import ./src/shared_ranks

pub type SharedItem<K: Key + Copy> = items.SharedItem<K>
pub type UnsharedItem<K: Key + Copy> = items.UnsharedItem<K>
pub type Jumps<K: Key + Copy> = jumps.Jumps<K>
pub type Jumper<K: Key + Copy> = jumps.Jumper<K>
pub type HeldItem<K: Key + Copy> = jumps.HeldItem<K>
pub type PairCounts = pairs.PairCounts
pub type Overlap = overlap.Overlap
pub type Decay = overlap.Decay
pub type Gap = ranking.Gap
pub type Side = refusals.Side
pub type DuplicateKey = refusals.DuplicateKey
pub type UnsortedScores = refusals.UnsortedScores

pub data Comparison<K: Key + Copy> {
  // The items that both lists have, in the new list's order.
  shared: List<SharedItem<K>>,
  // The items that only the new list has, in its order.
  entrants: List<UnsharedItem<K>>,
  // The items that only the old list has, in its order.
  dropouts: List<UnsharedItem<K>>,
  // How many pairs of shared items kept, reversed or tied their order.
  pairs: PairCounts,
  // The overlap at each depth, from 1 to the size of the longer list.
  overlaps: List<Overlap>,
  // Each n, from low to high, for which all of `shared[..n]` are ahead of all of `shared[n..]` in
  // both lists. The two ends are left out.
  cuts: List<Size>,
}

// The shared items whose rank among the shared items changed, in the new list's order.
pub fn Comparison.moved(self) -> List<SharedItem<K>> {
  claim identical(result, @shared.filter(item => item.old_shared_rank != item.new_shared_rank))

  @shared.filter(item => item.movement() != 0)
}

// The shared items whose rank changed only because of entrants and dropouts.
pub fn Comparison.displaced(self) -> List<SharedItem<K>> {
  claim identical(result, @shared.filter(item => {
    item.old_shared_rank == item.new_shared_rank and item.old_rank != item.new_rank
  }))

  @shared.filter(item => item.movement() == 0 and item.displacement() != 0)
}

// The fewest shared items whose jumps explain the change, and the others, which are held. Each call
// works them out, in O(n log n) time.
pub fn Comparison.jumps(self) -> Jumps<K> {
  claim if items.is_in_new_order(@shared) { jumps.are_jumps_of(result, @shared) }

  jumps.find_jumps(@shared)
}

// The mean of the overlaps' fractions, from 0 for lists with nothing in common to 1 for equal ones.
// Each depth weighs `decay` times as much as the one above, so a decay below 1 favors the top.
pub fn Comparison.mean_overlap(self, decay: Decay = 1.0) -> F64 {
  claim if every top in @overlaps { top.is_possible() } { 0.0 <= result <= 1.0 }
  claim if every top in @overlaps { top.is_whole() } { result == 1.0 }
  claim if overlap.have_nothing_in_common(@overlaps) { result == 0.0 }

  overlap.weighted_mean(@overlaps, decay)
}

// Compares two lists that each have their best item first. Items with equal keys are the same item.
pub fn compare<T, K: Key + Copy>(old_items: [T], new_items: [T], key: fn(T) -> K) -> Comparison<K>
    fails DuplicateKey {
  claim succeeds
    == (refusals.are_distinct(old_items.map(key)) and refusals.are_distinct(new_items.map(key)))
  claim if fails DuplicateKey(e) {
    refusals.is_repeat_in(e, old_items.map(key), new_items.map(key))
  }

  spec old_list = meaning.unscored(old_items.map(key))
  spec new_list = meaning.unscored(new_items.map(key))
  claim if succeeds { meaning.describes(result, old_list, new_list) }

  old_ranking = ranking.without_scores(:old_list, old_items.map(key))
  new_ranking = ranking.without_scores(:new_list, new_items.map(key))
  change = compare_rankings(old_ranking, new_ranking, shared_without_gaps(old_ranking, new_ranking))
  proof meaning.items_are_listed(change, old_ranking, new_ranking, old_list, new_list)
  change
}

// Compares as `compare` does, but items of one list tie if their scores are equal. Each list has to
// be sorted by its scores already, whether the best is the highest or the lowest.
pub fn compare_with_ties<T, K: Key + Copy, S: Ordered>(
  old_items: [T],
  new_items: [T],
  key: fn(T) -> K,
  score: fn(T) -> S,
) -> Comparison<K> fails DuplicateKey | UnsortedScores {
  claim succeeds
    == (refusals.are_distinct(old_items.map(key))
      and refusals.are_distinct(new_items.map(key))
      and refusals.are_sorted(old_items.map(score))
      and refusals.are_sorted(new_items.map(score)))
  claim if fails DuplicateKey(e) {
    refusals.is_repeat_in(e, old_items.map(key), new_items.map(key))
  }

  claim if fails UnsortedScores(e) {
    refusals.is_unsorted_in(e, old_items.map(score), new_items.map(score))
  }

  spec old_list = meaning.tied(old_items.map(key), old_items.map(score))
  spec new_list = meaning.tied(new_items.map(key), new_items.map(score))
  claim if succeeds { meaning.describes(result, old_list, new_list) }

  old_ranking = ranking.tied_by_score(:old_list, old_items.map(key), old_items.map(score))
  new_ranking = ranking.tied_by_score(:new_list, new_items.map(key), new_items.map(score))
  change = compare_rankings(old_ranking, new_ranking, shared_without_gaps(old_ranking, new_ranking))
  proof meaning.tied_ranks_are_counts(old_ranking.ranks, old_items.map(score))
  proof meaning.tied_ranks_are_counts(new_ranking.ranks, new_items.map(score))
  proof meaning.items_are_listed(change, old_ranking, new_ranking, old_list, new_list)
  change
}

// Compares as `compare_with_ties` does, but two neighbors also tie if their scores, which are F64s
// or F32s, differ by no more than their list's gap. A gap means the nearest number of the scores'
// type. Ties chain, so a wide gap can tie a whole list. Shared ranks, pairs, cuts and jumps go by
// the chains that the shared items form by themselves.
pub fn compare_with_gaps<T, K: Key + Copy, S: Float + Number>(
  old_items: [T],
  new_items: [T],
  key: fn(T) -> K,
  score: fn(T) -> S,
  old_gap: Gap,
  new_gap: Gap,
) -> Comparison<K> fails DuplicateKey | UnsortedScores {
  spec old_keys = old_items.map(key)
  spec new_keys = new_items.map(key)
  claim succeeds
    == (refusals.are_distinct(old_keys)
      and refusals.are_distinct(new_keys)
      and refusals.are_sorted(old_items.map(score))
      and refusals.are_sorted(new_items.map(score)))
  claim if fails DuplicateKey(e) { refusals.is_repeat_in(e, old_keys, new_keys) }
  claim if fails UnsortedScores(e) {
    refusals.is_unsorted_in(e, old_items.map(score), new_items.map(score))
  }

  spec old_list = meaning.chained(old_keys, old_items.map(score), old_gap)
  spec new_list = meaning.chained(new_keys, new_items.map(score), new_gap)
  claim if succeeds {
    meaning.describes_given_shared_ranks(result, old_list, new_list)
  }

  spec old_part = meaning.shared_part(old_keys, old_items.map(score), old_gap, new_keys)
  spec new_part = meaning.shared_part(new_keys, new_items.map(score), new_gap, old_keys)
  claim if succeeds {
    meaning.has_shared_ranks_of(result.shared, old_part, new_part)
  }

  old_scores = old_items.map(score)
  old_ranking = ranking.tied_within_gap(:old_list, old_items.map(key), old_scores, old_gap)
  new_scores = new_items.map(score)
  new_ranking = ranking.tied_within_gap(:new_list, new_items.map(key), new_scores, new_gap)
  (old_indexes, new_indexes) = items.match_keys(old_ranking.keys, new_ranking.keys)
  in_old = shared_ranks.by_chaining(old_indexes, old_ranking.ranks, old_scores, old_gap)
  in_new = shared_ranks.by_chaining(new_indexes, new_ranking.ranks, new_scores, new_gap)
  shared = items.in_both(old_ranking, new_ranking, in_old, in_new)
  change = compare_rankings(old_ranking, new_ranking, shared)
  proof meaning.items_are_listed(change, old_ranking, new_ranking, old_list, new_list)
  proof meaning.shared_ranks_are_listed(
    change.shared, old_keys, new_keys, old_scores, new_scores, old_gap, new_gap,
  )
  change
}

fn shared_without_gaps<K: Key + Copy>(
  old_ranking: Ranking<K>,
  new_ranking: Ranking<K>,
) -> List<SharedItem<K>> {
  claim items.are_in_both(result, old_ranking, new_ranking)
  claim shared_ranks.has_shared_ranks(result) and shared_ranks.ranks_agree(result)
  claim every item in result { item.old_shared_rank <= old_ranking.ranks.size }
  claim result.size <= new_ranking.keys.size

  (old_indexes, new_indexes) = items.match_keys(old_ranking.keys, new_ranking.keys)
  in_old = shared_ranks.by_counting(old_indexes, old_ranking.ranks)
  in_new = shared_ranks.by_counting(new_indexes, new_ranking.ranks)
  spec (old_counted, new_counted) = (in_old, in_new)
  shared = items.in_both(old_ranking, new_ranking, in_old, in_new)
  proof shared_ranks.counting_gives_shared_ranks(shared, old_counted, new_counted)
  proof shared_ranks.shared_ranks_fit(shared, old_ranking, new_ranking)
  shared
}

fn compare_rankings<K: Key + Copy>(
  old_ranking: Ranking<K>,
  new_ranking: Ranking<K>,
  take shared: List<SharedItem<K>>,
) -> Comparison<K> {
  proved require items.are_in_both(shared, old_ranking, new_ranking)
  proved require every item in shared { item.old_shared_rank <= old_ranking.ranks.size }
  proved require shared.size <= new_ranking.keys.size
  claim identical(result.shared, old shared)
  claim items.are_only_in(result.entrants, new_ranking, old_ranking)
  claim items.are_only_in(result.dropouts, old_ranking, new_ranking)
  claim pairs.are_counts_of(result.pairs, shared_ranks.of_items(result.shared))
  claim overlap.are_overlaps_of(
    result.overlaps, old_ranking.ranks, new_ranking.ranks, result.shared,
  )
  claim every top in result.overlaps { top.is_possible() }
  claim cuts.are_cuts_of(result.cuts, result.shared)
  claim 2 * pairs.sum_of(result.pairs) == result.shared.size * (result.shared.size - 1)

  overlaps = overlap.at_every_depth(old_ranking.ranks, new_ranking.ranks, shared)
  proof overlap.overlaps_are_possible(overlaps, old_ranking, new_ranking, shared)
  Comparison {
    pairs: pairs.count_pairs(shared_ranks.of_items(shared), old_ranking.ranks.size),
    overlaps,
    cuts: cuts.find_cuts(shared),
    shared,
    entrants: items.only_in(new_ranking, old_ranking),
    dropouts: items.only_in(old_ranking, new_ranking),
  }
}
