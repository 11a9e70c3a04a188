// What a comparison has to say about the lists that a caller passed in. Only claims use this.

import ../rankdiff { Comparison }
import ./cuts
import ./items { SharedItem, UnsharedItem }
import ./overlap
import ./pairs
import ./ranking { Ranking }

// A caller's list, as the key and the rank of each item.
pub spec data Listing<K: Key + Copy> { keys: List<K>, ranks: List<Int> }

pub spec fn untied<K: Key + Copy>(keys: [K]) -> Listing<K> {
  Listing { keys, ranks: range_list(0, keys.size).map(index => index + 1) }
}

pub spec fn tied<K: Key + Copy, S: Ordered>(keys: [K], scores: [S]) -> Listing<K> {
  Listing { keys, ranks: range_list(0, scores.size).map(index => rank_at(scores, index)) }
}

// One more than the number of items that come earlier and have another score.
pub spec fn rank_at<S: Ordered>(scores: [S], index: Int) -> Int {
  own = scores.get(index) else return 0
  1 + scores[..index].count(score => score != own)
}

pub spec fn Listing.has_item(self, key: K, index: Int, rank: Int) -> Bool {
  0 <= index < @keys.size and index < @ranks.size and @keys[index] == key and @ranks[index] == rank
}

pub spec fn describes<K: Key + Copy>(
  change: Comparison<K>,
  old_list: Listing<K>,
  new_list: Listing<K>,
) -> Bool {
  are_in_both(change.shared, old_list, new_list)
    and items.has_shared_ranks(change.shared)
    and items.ranks_agree(change.shared)
    and are_only_in(change.entrants, new_list, old_list)
    and are_only_in(change.dropouts, old_list, new_list)
    and pairs.are_counts_of(change.pairs, pairs.ranks_of(change.shared))
    and 2 * pairs.sum_of(change.pairs) == change.shared.size * (change.shared.size - 1)
    and overlap.are_overlaps_of(change.overlaps, old_list.ranks, new_list.ranks, change.shared)
    and (every top in change.overlaps { top.is_possible() })
    and cuts.are_cuts_of(change.cuts, change.shared)
}

// These are just the items that both lists have, once each and in the new one's order.
pub spec fn are_in_both<K: Key + Copy>(
  shared: [SharedItem<K>],
  old_list: Listing<K>,
  new_list: Listing<K>,
) -> Bool {
  (every item in shared {
    old_list.has_item(item.key, item.old_index, item.old_rank)
      and new_list.has_item(item.key, item.new_index, item.new_rank)
  })
    and (every key in new_list.keys {
      not old_list.keys.has(key) or any item in shared { item.key == key }
    })
    and items.is_in_new_order(shared)
}

// These are just the items of `own` that `other` lacks, once each and in their order.
pub spec fn are_only_in<K: Key + Copy>(
  unshared: [UnsharedItem<K>],
  own: Listing<K>,
  other: Listing<K>,
) -> Bool {
  (every item in unshared {
    own.has_item(item.key, item.index, item.rank) and not other.keys.has(item.key)
  })
    and (every key in own.keys {
      other.keys.has(key) or any item in unshared { item.key == key }
    })
    and every j in 0..unshared.size {
      every i in 0..j { unshared[i].index < unshared[j].index }
    }
}

pub spec fn stands_for<K: Key + Copy>(own: Ranking<K>, list: Listing<K>) -> Bool {
  own.has_keys(list.keys) and own.ranks == list.ranks
}

pub proof fn tied_ranks_are_counts<S: Ordered>(ranks: [Size], scores: [S]) {
  require ranking.are_sorted(scores)
  require ranking.are_ranks(ranks) and ranking.are_ranks_of(ranks, scores)
  claim every index, rank in ranks { rank == rank_at(scores, index) }

  only_equal_scores_tie(ranks, scores)
}

proof fn only_equal_scores_tie<S: Ordered>(ranks: [Size], scores: [S]) {
  require ranking.are_sorted(scores)
  require ranking.are_ranks(ranks) and ranking.are_ranks_of(ranks, scores)
  claim every j in 0..ranks.size {
    every i in 0..j { (ranks[i] == ranks[j]) == (scores[i] == scores[j]) }
  }

  if ranks.size > 0 {
    only_equal_scores_tie(ranks[..ranks.size - 1], scores[..ranks.size - 1])
  }
}

pub proof fn items_are_listed<K: Key + Copy>(
  change: Comparison<K>,
  old_ranking: Ranking<K>,
  new_ranking: Ranking<K>,
  old_list: Listing<K>,
  new_list: Listing<K>,
) {
  require stands_for(old_ranking, old_list) and stands_for(new_ranking, new_list)
  require items.are_in_both(change.shared, old_ranking, new_ranking)
  require items.are_only_in(change.entrants, new_ranking, old_ranking)
  require items.are_only_in(change.dropouts, old_ranking, new_ranking)
  claim are_in_both(change.shared, old_list, new_list)
  claim are_only_in(change.entrants, new_list, old_list)
  claim are_only_in(change.dropouts, old_list, new_list)
}
