// What a comparison has to say about the lists that a caller passed in. Only claims use this.
//
// `are_in_both` and `are_only_in` mirror the ones in items.stet, which speak of the Rankings that
// the code made. They stay apart so that the public claims don't rest on that code, and have to
// stay alike for `items_are_listed` to be proved.

import ../rankdiff { Comparison }
import ./cuts
import ./items { SharedItem, UnsharedItem }
import ./overlap
import ./pairs
import ./ranking { Gap, Ranking }
import ./refusals
import ./shared_ranks

// A caller's list, as the key and the rank of each item.
pub spec data Listing<K: Key + Copy> { keys: List<K>, ranks: List<Int> }

pub spec fn unscored<K: Key + Copy>(keys: [K]) -> Listing<K> {
  Listing { keys, ranks: range_list(0, keys.size).map(index => index + 1) }
}

pub spec fn tied<K: Key + Copy, S: Ordered>(keys: [K], scores: [S]) -> Listing<K> {
  Listing { keys, ranks: range_list(0, scores.size).map(index => rank_at(scores, index)) }
}

// One more than the number of items that come earlier and have another score.
pub spec fn rank_at<S: Ordered>(scores: [S], index: Int) -> Int {
  own = scores.get(index) else return 0
  1 + scores[..index].count(score => score != own)
}

pub spec fn chained<K: Key + Copy, S: Float + Number>(
  keys: [K],
  scores: [S],
  gap: Gap,
) -> Listing<K> {
  ranks = range_list(0, scores.size).map(index => ranking.chained_rank(scores, gap, index))
  Listing { keys, ranks }
}

pub spec fn shared_indexes<K: Key + Copy>(keys: [K], other_keys: [K]) -> [Int] {
  range_list(0, keys.size).filter(index => other_keys.has(keys[index]))
}

// What a list would be without the items that the other list lacks.
pub spec fn shared_part<K: Key + Copy, S: Float + Number>(
  keys: [K],
  scores: [S],
  gap: Gap,
  other_keys: [K],
) -> Listing<K> {
  require keys.size == scores.size

  kept = shared_indexes(keys, other_keys)
  chained(kept.map(index => keys[index]), kept.map(index => scores[index]), gap)
}

pub spec fn Listing.has_rank(self, key: K, rank: Int) -> Bool {
  any index in 0..@keys.size { @has_item(key, index, rank) }
}

pub spec fn has_shared_ranks_of<K: Key + Copy>(
  shared: [SharedItem<K>],
  old_part: Listing<K>,
  new_part: Listing<K>,
) -> Bool {
  every item in shared {
    old_part.has_rank(item.key, item.old_shared_rank)
      and new_part.has_rank(item.key, item.new_shared_rank)
  }
}

pub spec fn Listing.has_item(self, key: K, index: Int, rank: Int) -> Bool {
  0 <= index < @keys.size and index < @ranks.size and @keys[index] == key and @ranks[index] == rank
}

pub spec fn describes<K: Key + Copy>(
  change: Comparison<K>,
  old_list: Listing<K>,
  new_list: Listing<K>,
) -> Bool {
  describes_given_shared_ranks(change, old_list, new_list)
    and shared_ranks.has_shared_ranks(change.shared)
    and shared_ranks.ranks_agree(change.shared)
}

// With gaps, the shared ranks don't follow from the ranks, so they're claimed separately.
pub spec fn describes_given_shared_ranks<K: Key + Copy>(
  change: Comparison<K>,
  old_list: Listing<K>,
  new_list: Listing<K>,
) -> Bool {
  are_in_both(change.shared, old_list, new_list)
    and are_only_in(change.entrants, new_list, old_list)
    and are_only_in(change.dropouts, old_list, new_list)
    and pairs.are_counts_of(change.pairs, shared_ranks.of_items(change.shared))
    and 2 * pairs.sum_of(change.pairs) == change.shared.size * (change.shared.size - 1)
    and overlap.are_overlaps_of(change.overlaps, old_list.ranks, new_list.ranks, change.shared)
    and (every top in change.overlaps { top.is_possible() })
    and cuts.are_cuts_of(change.cuts, change.shared)
}

// These are just the items that both lists have, once each and in the new one's order.
pub spec fn are_in_both<K: Key + Copy>(
  shared: [SharedItem<K>],
  old_list: Listing<K>,
  new_list: Listing<K>,
) -> Bool {
  (every item in shared {
    old_list.has_item(item.key, item.old_index, item.old_rank)
      and new_list.has_item(item.key, item.new_index, item.new_rank)
  })
    and (every key in new_list.keys {
      not old_list.keys.has(key) or any item in shared { item.key == key }
    })
    and items.is_in_new_order(shared)
}

// These are just the items of `own` that `other` lacks, once each and in their order.
pub spec fn are_only_in<K: Key + Copy>(
  unshared: [UnsharedItem<K>],
  own: Listing<K>,
  other: Listing<K>,
) -> Bool {
  (every item in unshared {
    own.has_item(item.key, item.index, item.rank) and not other.keys.has(item.key)
  })
    and (every key in own.keys {
      other.keys.has(key) or any item in unshared { item.key == key }
    })
    and every j in 0..unshared.size {
      every i in 0..j { unshared[i].index < unshared[j].index }
    }
}

pub spec fn stands_for<K: Key + Copy>(own: Ranking<K>, list: Listing<K>) -> Bool {
  own.has_keys(list.keys) and own.ranks == list.ranks
}

pub proof fn tied_ranks_are_counts<S: Ordered>(ranks: [Size], scores: [S]) {
  require refusals.are_sorted(scores)
  require ranking.are_ranks(ranks) and ranking.are_ranks_of(ranks, scores)
  claim every index, rank in ranks { rank == rank_at(scores, index) }

  only_equal_scores_tie(ranks, scores)
}

proof fn only_equal_scores_tie<S: Ordered>(ranks: [Size], scores: [S]) {
  require refusals.are_sorted(scores)
  require ranking.are_ranks(ranks) and ranking.are_ranks_of(ranks, scores)
  claim every j in 0..ranks.size {
    every i in 0..j { (ranks[i] == ranks[j]) == (scores[i] == scores[j]) }
  }

  if ranks.size > 0 {
    only_equal_scores_tie(ranks[..ranks.size - 1], scores[..ranks.size - 1])
  }
}

pub proof fn items_are_listed<K: Key + Copy>(
  change: Comparison<K>,
  old_ranking: Ranking<K>,
  new_ranking: Ranking<K>,
  old_list: Listing<K>,
  new_list: Listing<K>,
) {
  require stands_for(old_ranking, old_list) and stands_for(new_ranking, new_list)
  require items.are_in_both(change.shared, old_ranking, new_ranking)
  require items.are_only_in(change.entrants, new_ranking, old_ranking)
  require items.are_only_in(change.dropouts, old_ranking, new_ranking)
  claim are_in_both(change.shared, old_list, new_list)
  claim are_only_in(change.entrants, new_list, old_list)
  claim are_only_in(change.dropouts, old_list, new_list)
}

pub proof fn shared_ranks_are_listed<K: Key + Copy, S: Float + Number>(
  shared: [SharedItem<K>],
  old_keys: [K],
  new_keys: [K],
  old_scores: [S],
  new_scores: [S],
  old_gap: Gap,
  new_gap: Gap,
) {
  require old_keys.size == old_scores.size and new_keys.size == new_scores.size
  require refusals.are_distinct(old_keys) and refusals.are_distinct(new_keys)
  require are_in_both(
    shared,
    chained(old_keys, old_scores, old_gap),
    chained(new_keys, new_scores, new_gap),
  )

  spec old_ranks = shared.map(item => item.old_shared_rank)
  spec old_indexes = shared.map(item => item.old_index)
  spec new_ranks = shared.map(item => item.new_shared_rank)
  spec new_indexes = shared.map(item => item.new_index)

  require shared_ranks.are_ranks_among(old_ranks, old_indexes, old_scores, old_gap)
  require shared_ranks.are_ranks_among(new_ranks, new_indexes, new_scores, new_gap)

  claim has_shared_ranks_of(
    shared,
    shared_part(old_keys, old_scores, old_gap, new_keys),
    shared_part(new_keys, new_scores, new_gap, old_keys),
  )

  ranks_are_of_the_part(old_ranks, old_indexes, old_keys, old_scores, old_gap, new_keys)
  ranks_are_of_the_part(new_ranks, new_indexes, new_keys, new_scores, new_gap, old_keys)
}

proof fn ranks_are_of_the_part<K: Key + Copy, S: Float + Number>(
  ranks: [Size],
  indexes: [Size],
  keys: [K],
  scores: [S],
  gap: Gap,
  other_keys: [K],
) {
  require keys.size == scores.size and shared_ranks.are_ranks_among(ranks, indexes, scores, gap)
  require every index, key in keys { indexes.has(index) == other_keys.has(key) }
  claim every at, index in indexes {
    shared_part(keys, scores, gap, other_keys).has_rank(keys[index], ranks[at])
  }

  filter_same(
    range_list(0, keys.size),
    index => indexes.has(index),
    index => other_keys.has(keys[index]),
  )
}
