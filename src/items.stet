// Matches the items of two rankings by their keys.

import ./counting
import ./ranking { Ranking }

// An item that's in only one list. Its index counts from 0, and its rank from 1.
pub data UnsharedItem<K: Key + Copy + Owned> { key: K, index: Size, rank: Size }

// An item that's in both lists. Indexes count from 0, and ranks from 1.
pub data SharedItem<K: Key + Copy + Owned> {
  key: K,
  old_index: Size,
  new_index: Size,
  old_rank: Size,
  new_rank: Size,
  // Its ranks if the dropouts and the entrants are left out.
  old_shared_rank: Size,
  new_shared_rank: Size,
}

// The places that it climbed among the shared items, which is negative if it fell.
pub fn SharedItem.movement(self) -> Int { @old_shared_rank - @new_shared_rank }

// The places that it climbed only because of dropouts and entrants. Its movement and its
// displacement add up to `old_rank - new_rank`.
pub fn SharedItem.displacement(self) -> Int { @old_rank - @new_rank - @movement() }

pub spec fn is_in_new_order<K: Key + Copy + Owned>(shared: [SharedItem<K>]) -> Bool {
  every j in 0..shared.size {
    every i in 0..j {
      shared[i].new_index < shared[j].new_index and shared[i].new_rank <= shared[j].new_rank
    }
  }
}

// Returns the items of `own` that `other` lacks, in their order.
pub fn only_in<K: Key + Copy + Owned>(own: Ranking<K>, other: Ranking<K>) -> List<UnsharedItem<K>> {
  var items = List<UnsharedItem<K>>()
  for index, rank in own.ranks {
    key = own.keys.key_at(index)
    if not other.keys.has(key) { items.push(UnsharedItem { key, index, rank }) }
  }

  items
}

// Returns the items that both rankings have, in the new one's order.
pub fn in_both<K: Key + Copy + Owned>(
  old_ranking: Ranking<K>,
  new_ranking: Ranking<K>,
) -> List<SharedItem<K>> {
  claim is_in_new_order(result)

  matches = match_keys(old_ranking.keys, new_ranking.keys)
  old_ranks = matches.map(found => old_ranking.ranks[found.old_index])
  new_ranks = matches.map(found => new_ranking.ranks[found.new_index])
  old_shared_ranks = counting.close_gaps(old_ranks, old_ranking.ranks.size)
  new_shared_ranks = counting.close_gaps(new_ranks, new_ranking.ranks.size)
  List.filled_by(matches.size, at => SharedItem {
    key: new_ranking.keys.key_at(matches[at].new_index),
    old_index: matches[at].old_index,
    new_index: matches[at].new_index,
    old_rank: old_ranks[at],
    new_rank: new_ranks[at],
    old_shared_rank: old_shared_ranks[at],
    new_shared_rank: new_shared_ranks[at],
  })
}

data Match { old_index: Size, new_index: Size }

fn match_keys<K: Key + Copy + Owned>(old_keys: Set<K>, new_keys: Set<K>) -> List<Match> {
  claim every j in 0..result.size {
    every i in 0..j { result[i].new_index < result[j].new_index }
  }

  var matches = List<Match>()
  for new_index in 0..new_keys.size {
    invariant every found in matches { found.new_index < new_index }

    old_index = old_keys.position(new_keys.key_at(new_index)) else continue
    matches.push(Match { old_index, new_index })
  }

  matches
}
