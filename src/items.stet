// Matches the items of two rankings by their keys.

import ./ranking { Ranking }
import ./shared_ranks { Standings }

// An item that's in only one list. Its index counts from 0, and its rank from 1.
pub data UnsharedItem<K: Key + Copy> { key: K, index: Size, rank: Size }

// An item that's in both lists. Indexes count from 0, and ranks from 1.
pub data SharedItem<K: Key + Copy> {
  key: K,
  old_index: Size,
  new_index: Size,
  old_rank: Size,
  new_rank: Size,
  // Its ranks if the dropouts and the entrants are left out. With a gap, that can break a chain, so
  // two items may have the same rank but different shared ranks.
  old_shared_rank: Size,
  new_shared_rank: Size,
}

// The places that it climbed among the shared items, which is negative if it fell.
pub fn SharedItem.movement(self) -> Int { @old_shared_rank - @new_shared_rank }

// The places that it climbed only because of dropouts and entrants. Its movement and its
// displacement add up to `old_rank - new_rank`.
pub fn SharedItem.displacement(self) -> Int { @old_rank - @new_rank - @movement() }

pub spec fn is_in_new_order<K: Key + Copy>(shared: [SharedItem<K>]) -> Bool {
  every j in 0..shared.size {
    every i in 0..j {
      shared[i].new_index < shared[j].new_index
        and shared[i].new_rank <= shared[j].new_rank
        and shared[i].new_shared_rank <= shared[j].new_shared_rank
    }
  }
}

// These are just the items of `own` that `other` lacks, once each and in their order.
pub spec fn are_only_in<K: Key + Copy>(
  items: [UnsharedItem<K>],
  own: Ranking<K>,
  other: Ranking<K>,
) -> Bool {
  (every item in items {
    own.has_item(item.key, item.index, item.rank) and not other.keys.has(item.key)
  })
    and (every key in own.keys {
      other.keys.has(key) or any item in items { item.key == key }
    })
    and every j in 0..items.size {
      every i in 0..j { items[i].index < items[j].index }
    }
}

// These are just the items that both rankings have, once each and in the new one's order.
pub spec fn are_in_both<K: Key + Copy>(
  shared: [SharedItem<K>],
  old_ranking: Ranking<K>,
  new_ranking: Ranking<K>,
) -> Bool {
  (every item in shared {
    old_ranking.has_item(item.key, item.old_index, item.old_rank)
      and new_ranking.has_item(item.key, item.new_index, item.new_rank)
  })
    and (every key in new_ranking.keys {
      not old_ranking.keys.has(key) or any item in shared { item.key == key }
    })
    and is_in_new_order(shared)
}

// Each item has the numbers that the two standings have at its own position.
pub spec fn have_standings<K: Key + Copy>(
  shared: [SharedItem<K>],
  in_old: Standings,
  in_new: Standings,
) -> Bool {
  shared.map(item => item.old_index) == in_old.indexes
    and shared.map(item => item.new_index) == in_new.indexes
    and shared.map(item => item.old_rank) == in_old.ranks
    and shared.map(item => item.new_rank) == in_new.ranks
    and shared.map(item => item.old_shared_rank) == in_old.shared_ranks
    and shared.map(item => item.new_shared_rank) == in_new.shared_ranks
}

// Returns the items of `own` that `other` lacks, in their order.
pub fn only_in<K: Key + Copy>(own: Ranking<K>, other: Ranking<K>) -> List<UnsharedItem<K>> {
  claim are_only_in(result, own, other)

  var items = List<UnsharedItem<K>>()
  for index, rank in own.ranks {
    invariant every item in items {
      item.index < index
        and own.has_item(item.key, item.index, item.rank)
        and not other.keys.has(item.key)
    }

    key = own.keys.key_at(index)
    if not other.keys.has(key) { items.push(UnsharedItem { key, index, rank }) }
  }

  items
}

// Each key that both lists have is at one position here, in the new list's order.
pub spec fn are_matches<K: Key + Copy>(
  old_indexes: [Size],
  new_indexes: [Size],
  old_keys: Set<K>,
  new_keys: Set<K>,
) -> Bool {
  old_indexes.size == new_indexes.size
    and (every at, index in new_indexes {
      index < new_keys.size and old_keys.position(new_keys.key_at(index)) == old_indexes[at]
    })
    and (every index in 0..new_keys.size {
      not old_keys.has(new_keys.key_at(index)) or new_indexes.has(index)
    })
    and every j in 0..new_indexes.size {
      every i in 0..j { new_indexes[i] < new_indexes[j] }
    }
}

// Returns the old indexes and the new indexes of the shared items, in the new list's order.
pub fn match_keys<K: Key + Copy>(old_keys: Set<K>, new_keys: Set<K>) -> (List<Size>, List<Size>) {
  // `are_matches` implies these two, but the release rule in rankdiff.stet needs their short form.
  claim result.0.size == result.1.size and result.1.size <= new_keys.size
  claim result.0.all(index => index < old_keys.size)
    and result.1.all(index => index < new_keys.size)
  claim are_matches(result.0, result.1, old_keys, new_keys)

  var old_indexes = List<Size>(), new_indexes = List<Size>()
  old_indexes.reserve(min(old_keys.size, new_keys.size))
  new_indexes.reserve(min(old_keys.size, new_keys.size))
  for new_index in 0..new_keys.size {
    // These give the short claim on the indexes, whatever the user's type of key.
    invariant old_indexes.all(index => index < old_keys.size)
    invariant new_indexes.all(index => index < new_index)

    old_indexes.push(old_keys.position(new_keys.key_at(new_index)) else continue)
    new_indexes.push(new_index)
  }

  (old_indexes, new_indexes)
}

// Returns the items that both lists have, given where they stand in each. It takes the standings so
// that their memory is free for the rest of the comparison.
pub fn in_both<K: Key + Copy>(
  old_ranking: Ranking<K>,
  new_ranking: Ranking<K>,
  take in_old: Standings,
  take in_new: Standings,
) -> List<SharedItem<K>> {
  require in_old.indexes.size == in_new.indexes.size
  require in_new.indexes.all(index => index < new_ranking.keys.size)
  proved require are_matches(in_old.indexes, in_new.indexes, old_ranking.keys, new_ranking.keys)
  proved require in_old.are_in(old_ranking.ranks) and in_new.are_in(new_ranking.ranks)
  claim are_in_both(result, old_ranking, new_ranking)
  claim have_standings(result, old in_old, old in_new)

  List.filled_by(in_new.indexes.size, at => SharedItem<K> {
    key: new_ranking.keys.key_at(in_new.indexes[at]),
    old_index: in_old.indexes[at],
    new_index: in_new.indexes[at],
    old_rank: in_old.ranks[at],
    new_rank: in_new.ranks[at],
    old_shared_rank: in_old.shared_ranks[at],
    new_shared_rank: in_new.shared_ranks[at],
  })
}
