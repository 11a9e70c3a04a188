// Matches the items of two rankings by their keys.

import ./counting
import ./ranking { Gap, Ranking }

// An item that's in only one list. Its index counts from 0, and its rank from 1.
pub data UnsharedItem<K: Key + Copy> { key: K, index: Size, rank: Size }

// An item that's in both lists. Indexes count from 0, and ranks from 1.
pub data SharedItem<K: Key + Copy> {
  key: K,
  old_index: Size,
  new_index: Size,
  old_rank: Size,
  new_rank: Size,
  // Its ranks if the dropouts and the entrants are left out. With a gap, that can break a chain, so
  // two items may have the same rank but different shared ranks.
  old_shared_rank: Size,
  new_shared_rank: Size,
}

// The places that it climbed among the shared items, which is negative if it fell.
pub fn SharedItem.movement(self) -> Int { @old_shared_rank - @new_shared_rank }

// The places that it climbed only because of dropouts and entrants. Its movement and its
// displacement add up to `old_rank - new_rank`.
pub fn SharedItem.displacement(self) -> Int { @old_rank - @new_rank - @movement() }

pub spec fn is_in_new_order<K: Key + Copy>(shared: [SharedItem<K>]) -> Bool {
  every j in 0..shared.size {
    every i in 0..j {
      shared[i].new_index < shared[j].new_index
        and shared[i].new_rank <= shared[j].new_rank
        and shared[i].new_shared_rank <= shared[j].new_shared_rank
    }
  }
}

// These are just the items of `own` that `other` lacks, once each and in their order.
pub spec fn are_only_in<K: Key + Copy>(
  items: [UnsharedItem<K>],
  own: Ranking<K>,
  other: Ranking<K>,
) -> Bool {
  (every item in items {
    own.has_item(item.key, item.index, item.rank) and not other.keys.has(item.key)
  })
    and (every key in own.keys {
      other.keys.has(key) or any item in items { item.key == key }
    })
    and every j in 0..items.size {
      every i in 0..j { items[i].index < items[j].index }
    }
}

// These are just the items that both rankings have, once each and in the new one's order.
pub spec fn are_in_both<K: Key + Copy>(
  shared: [SharedItem<K>],
  old_ranking: Ranking<K>,
  new_ranking: Ranking<K>,
) -> Bool {
  (every item in shared {
    old_ranking.has_item(item.key, item.old_index, item.old_rank)
      and new_ranking.has_item(item.key, item.new_index, item.new_rank)
  })
    and (every key in new_ranking.keys {
      not old_ranking.keys.has(key) or any item in shared { item.key == key }
    })
    and is_in_new_order(shared)
}

pub spec fn count_ahead_in_old<K: Key + Copy>(shared: [SharedItem<K>], rank: Int) -> Int {
  shared.count(other => other.old_rank < rank)
}

pub spec fn count_ahead_in_new<K: Key + Copy>(shared: [SharedItem<K>], rank: Int) -> Int {
  shared.count(other => other.new_rank < rank)
}

// Each shared rank is one more than the number of shared items that are ahead in that list.
pub spec fn has_shared_ranks<K: Key + Copy>(shared: [SharedItem<K>]) -> Bool {
  every item in shared {
    item.old_shared_rank == 1 + count_ahead_in_old(shared, item.old_rank)
      and item.new_shared_rank == 1 + count_ahead_in_new(shared, item.new_rank)
  }
}

// Two items have the same order or tie by their shared ranks as by their ranks in the whole list.
// Pairs, cuts and jumps go by the shared ranks, so then they're right by the others too.
pub spec fn ranks_agree<K: Key + Copy>(shared: [SharedItem<K>]) -> Bool {
  every a in shared {
    every b in shared {
      (a.old_shared_rank < b.old_shared_rank) == (a.old_rank < b.old_rank)
        and (a.new_shared_rank < b.new_shared_rank) == (a.new_rank < b.new_rank)
    }
  }
}

// Returns the items of `own` that `other` lacks, in their order.
pub fn only_in<K: Key + Copy>(own: Ranking<K>, other: Ranking<K>) -> List<UnsharedItem<K>> {
  claim are_only_in(result, own, other)

  var items = List<UnsharedItem<K>>()
  for index, rank in own.ranks {
    invariant every item in items {
      item.index < index
        and own.has_item(item.key, item.index, item.rank)
        and not other.keys.has(item.key)
    }

    key = own.keys.key_at(index)
    if not other.keys.has(key) { items.push(UnsharedItem { key, index, rank }) }
  }

  items
}

// Returns the items that both rankings have, in the new one's order.
pub fn in_both<K: Key + Copy>(
  old_ranking: Ranking<K>,
  new_ranking: Ranking<K>,
) -> List<SharedItem<K>> {
  claim are_in_both(result, old_ranking, new_ranking)
  claim has_shared_ranks(result) and ranks_agree(result)
  claim every item in result { item.old_shared_rank <= old_ranking.ranks.size }
  claim result.size <= new_ranking.keys.size

  matches = match_keys(old_ranking.keys, new_ranking.keys)
  old_ranks = matches.map(found => old_ranking.ranks[found.old_index])
  new_ranks = matches.map(found => new_ranking.ranks[found.new_index])
  old_shared_ranks = counting.rank_among_themselves(old_ranks, old_ranking.ranks.size)
  new_shared_ranks = counting.rank_among_themselves(new_ranks, new_ranking.ranks.size)
  shared = list_matches(
    matches, new_ranking.keys, old_ranks, new_ranks, old_shared_ranks, new_shared_ranks,
  )

  prove old_ranks == shared.map(item => item.old_rank)
  prove new_ranks == shared.map(item => item.new_rank)
  prove every item in shared {
    counting.count_within(old_ranks, item.old_rank - 1) == count_ahead_in_old(shared, item.old_rank)
  }

  prove every item in shared {
    counting.count_within(new_ranks, item.new_rank - 1) == count_ahead_in_new(shared, item.new_rank)
  }

  proof shared_ranks_agree(shared)
  proof shared_ranks_fit(shared, old_ranking, new_ranking)
  shared
}

// Returns the same items as `in_both`, but their shared ranks come from chaining their own scores.
// Otherwise an entrant or a dropout could link two of them into a tie, and so move one.
pub fn in_both_with_gaps<K: Key + Copy, S: Float + Number>(
  old_ranking: Ranking<K>,
  new_ranking: Ranking<K>,
  old_scores: [S],
  new_scores: [S],
  old_gap: Gap,
  new_gap: Gap,
) -> List<SharedItem<K>> {
  proved require old_scores.size == old_ranking.keys.size
    and new_scores.size == new_ranking.keys.size
  claim are_in_both(result, old_ranking, new_ranking)
  claim every item in result { item.old_shared_rank <= old_ranking.ranks.size }
  claim ranking.are_ranks_among(
    result.map(item => item.old_shared_rank),
    result.map(item => item.old_index),
    old_scores,
    old_gap,
  )
  claim ranking.are_ranks_among(
    result.map(item => item.new_shared_rank),
    result.map(item => item.new_index),
    new_scores,
    new_gap,
  )
  claim result.size <= new_ranking.keys.size

  matches = match_keys(old_ranking.keys, new_ranking.keys)
  old_ranks = matches.map(found => old_ranking.ranks[found.old_index])
  new_ranks = matches.map(found => new_ranking.ranks[found.new_index])
  old_shared_ranks = ranking.ranks_among(matches.map(found => found.old_index), old_scores, old_gap)
  new_shared_ranks = ranking.ranks_among(matches.map(found => found.new_index), new_scores, new_gap)
  list_matches(matches, new_ranking.keys, old_ranks, new_ranks, old_shared_ranks, new_shared_ranks)
}

// Each list of ranks has one for each match.
fn list_matches<K: Key + Copy>(
  matches: [Match],
  new_keys: Set<K>,
  old_ranks: [Size],
  new_ranks: [Size],
  old_shared_ranks: [Size],
  new_shared_ranks: [Size],
) -> List<SharedItem<K>> {
  require old_ranks.size == matches.size and new_ranks.size == matches.size
  require old_shared_ranks.size == matches.size and new_shared_ranks.size == matches.size
  require matches.all(found => found.new_index < new_keys.size)

  List.filled_by(matches.size, at => SharedItem<K> {
    key: new_keys.key_at(matches[at].new_index),
    old_index: matches[at].old_index,
    new_index: matches[at].new_index,
    old_rank: old_ranks[at],
    new_rank: new_ranks[at],
    old_shared_rank: old_shared_ranks[at],
    new_shared_rank: new_shared_ranks[at],
  })
}

proof fn shared_ranks_agree<K: Key + Copy>(shared: [SharedItem<K>]) {
  require has_shared_ranks(shared)
  claim ranks_agree(shared)
}

proof fn shared_ranks_fit<K: Key + Copy>(
  shared: [SharedItem<K>],
  old_ranking: Ranking<K>,
  new_ranking: Ranking<K>,
) {
  require are_in_both(shared, old_ranking, new_ranking) and has_shared_ranks(shared)
  claim every item in shared { item.old_shared_rank <= old_ranking.ranks.size } by {
    pigeonhole_in_range(shared, other => other.old_index, 0, old_ranking.ranks.size)
  }
}

data Match { old_index: Size, new_index: Size }

spec fn is_match<K: Key + Copy>(found: Match, old_keys: Set<K>, new_keys: Set<K>) -> Bool {
  found.new_index < new_keys.size
    and old_keys.position(new_keys.key_at(found.new_index)) == found.old_index
}

fn match_keys<K: Key + Copy>(old_keys: Set<K>, new_keys: Set<K>) -> List<Match> {
  claim result.size <= new_keys.size
  claim result.all(found => found.old_index < old_keys.size and found.new_index < new_keys.size)
  claim every found in result { is_match(found, old_keys, new_keys) }
  claim every i in 0..new_keys.size {
    not old_keys.has(new_keys.key_at(i)) or any found in result { found.new_index == i }
  }

  claim every j in 0..result.size {
    every i in 0..j { result[i].new_index < result[j].new_index }
  }

  var matches = List<Match>()
  for new_index in 0..new_keys.size {
    // This short form lets `in_both` index with no guard, whatever the user's key type.
    invariant matches.all(found => found.old_index < old_keys.size and found.new_index < new_index)

    old_index = old_keys.position(new_keys.key_at(new_index)) else continue
    matches.push(Match { old_index, new_index })
  }

  matches
}
