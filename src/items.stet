// Matches the items of two rankings by their keys.

import ./ranking { Ranking }

// An item that's in only one list. Its index counts from 0, and its rank from 1.
pub data UnsharedItem<K: Key + Copy + Owned> { key: K, index: Size, rank: Size }

// An item that's in both lists. Indexes count from 0, and ranks from 1.
pub data SharedItem<K: Key + Copy + Owned> {
  key: K,
  old_index: Size,
  new_index: Size,
  old_rank: Size,
  new_rank: Size,
}

// Returns the items of `own` that `other` lacks, in their order.
pub fn only_in<K: Key + Copy + Owned>(own: Ranking<K>, other: Ranking<K>) -> List<UnsharedItem<K>> {
  var items = List<UnsharedItem<K>>()
  for index, rank in own.ranks {
    key = own.keys.key_at(index)
    if not other.keys.has(key) { items.push(UnsharedItem { key, index, rank }) }
  }

  items
}

// Returns the items that both rankings have, in the new one's order.
pub fn in_both<K: Key + Copy + Owned>(
  old_ranking: Ranking<K>,
  new_ranking: Ranking<K>,
) -> List<SharedItem<K>> {
  var items = List<SharedItem<K>>()
  for new_index, new_rank in new_ranking.ranks {
    key = new_ranking.keys.key_at(new_index)
    old_index = old_ranking.keys.position(key) else continue
    old_rank = old_ranking.ranks[old_index]
    items.push(SharedItem { key, old_index, new_index, old_rank, new_rank })
  }

  items
}
