// Ranks the shared items among themselves, as if the lists had no entrants or dropouts. Movements,
// pairs, cuts and jumps all go by these ranks.

part shared_ranks_lemmas

import ./counting
import ./items { SharedItem }
import ./ranking { Gap, Ranking }

// Where the shared items stand in one list, old or new. Each field has an entry for every shared
// item, in the new list's order.
pub data Standings { indexes: List<Size>, ranks: List<Size>, shared_ranks: List<Size> }
  where ranks.size == indexes.size and shared_ranks.size == indexes.size

// The ranks are those of a list with `all_ranks`, and the shared ranks never get better down it.
pub spec fn Standings.are_in(self, all_ranks: [Size]) -> Bool {
  every i, a in @indexes {
    a < all_ranks.size and @ranks[i] == all_ranks[a] and every j, b in @indexes {
      if a < b { @shared_ranks[i] <= @shared_ranks[j] }
    }
  }
}

pub spec fn Standings.are_counted(self) -> Bool {
  every at, rank in @ranks {
    @shared_ranks[at] == 1 + counting.count_within(@ranks, rank - 1)
  }
}

// An item's shared ranks. It has no key, so that the code for pairs and jumps isn't generic. See
// the release rule in rankdiff.stet.
pub data SharedRanks { old_shared_rank: Size, new_shared_rank: Size }

pub fn of_items<K: Key + Copy>(shared: [SharedItem<K>]) -> List<SharedRanks> {
  claim result.size == shared.size
  claim every at, item in shared {
    result[at].old_shared_rank == item.old_shared_rank
      and result[at].new_shared_rank == item.new_shared_rank
  }

  shared.map(item => SharedRanks {
    old_shared_rank: item.old_shared_rank,
    new_shared_rank: item.new_shared_rank,
  })
}

pub spec fn count_ahead_in_old<K: Key + Copy>(shared: [SharedItem<K>], rank: Int) -> Int {
  shared.count(other => other.old_rank < rank)
}

pub spec fn count_ahead_in_new<K: Key + Copy>(shared: [SharedItem<K>], rank: Int) -> Int {
  shared.count(other => other.new_rank < rank)
}

// Each shared rank is one more than the number of shared items that are ahead in that list.
pub spec fn has_shared_ranks<K: Key + Copy>(shared: [SharedItem<K>]) -> Bool {
  every item in shared {
    item.old_shared_rank == 1 + count_ahead_in_old(shared, item.old_rank)
      and item.new_shared_rank == 1 + count_ahead_in_new(shared, item.new_rank)
  }
}

// Two items have the same order or tie by their shared ranks as by their ranks in the whole list.
// Pairs, cuts and jumps go by the shared ranks, so then they're right by the others too.
pub spec fn ranks_agree<K: Key + Copy>(shared: [SharedItem<K>]) -> Bool {
  every a in shared {
    every b in shared {
      (a.old_shared_rank < b.old_shared_rank) == (a.old_rank < b.old_rank)
        and (a.new_shared_rank < b.new_shared_rank) == (a.new_rank < b.new_rank)
    }
  }
}

// Each index has the rank that it would get if its list had only the items at `indexes`.
pub spec fn are_ranks_among<S: Float + Number>(
  ranks: [Size],
  indexes: [Size],
  scores: [S],
  gap: Gap,
) -> Bool {
  kept = range_list(0, scores.size).filter(index => indexes.has(index))
  ranks.size == indexes.size and every at, index in indexes {
    any place in 0..kept.size {
      kept[place] == index
        and ranks[at] == ranking.chained_rank(kept.map(one => scores[one]), gap, place)
    }
  }
}

// Without gaps, a shared rank is one more than the number of shared items with a better rank.
// `indexes` says which of the list's items are shared.
pub fn by_counting(take indexes: List<Size>, all_ranks: [Size]) -> Standings {
  require indexes.all(index => index < all_ranks.size)
  proved require ranking.are_ranks(all_ranks)

  // The later claims cover this one, but the release rule in rankdiff.stet needs its short form.
  claim result.indexes.size == old indexes.size
    and result.indexes.all(index => index < all_ranks.size)
  claim result.indexes == old indexes and result.are_in(all_ranks)
  claim result.are_counted()

  ranks = indexes.map(index => all_ranks[index])
  counts = counting.counts_by_depth(ranks, all_ranks.size)
  shared_ranks: List<Size> = ranks.map(rank => counts[rank - 1] + 1)
  Standings { indexes, ranks, shared_ranks }
}

// With gaps, the shared items' own scores are chained again. Otherwise an entrant or a dropout
// could link two of them into a tie, and so move one.
pub fn by_chaining<S: Float + Number>(
  take indexes: List<Size>,
  all_ranks: [Size],
  scores: [S],
  gap: Gap,
) -> Standings {
  require indexes.all(index => index < all_ranks.size)
  proved require scores.size == all_ranks.size

  // The later claims cover this one, but the release rule in rankdiff.stet needs its short form.
  claim result.indexes.size == old indexes.size
    and result.indexes.all(index => index < all_ranks.size)
  claim result.indexes == old indexes and result.are_in(all_ranks)
  claim are_ranks_among(result.shared_ranks, result.indexes, scores, gap)
  claim every rank in result.shared_ranks { rank <= scores.size }

  ranks = indexes.map(index => all_ranks[index])
  shared_ranks = ranks_among(indexes, scores, gap)
  Standings { indexes, ranks, shared_ranks }
}

// Chains the items at `indexes` as if their list had no others. The ranks are in the order of
// `indexes`.
fn ranks_among<S: Float + Number>(indexes: [Size], scores: [S], gap: Gap) -> List<Size> {
  proved require every index in indexes { index < scores.size }

  // The next claim covers this one, but the release rule needs its short form in `by_chaining`.
  claim result.size == indexes.size
  claim are_ranks_among(result, indexes, scores, gap)
  claim every i, a in indexes {
    result[i] <= scores.size and every j, b in indexes {
      if a < b { result[i] <= result[j] }
    }
  }

  in_order = sorted_indexes(indexes, scores.size)
  ranks = ranking.chain(in_order.map(index => scores[index]), gap)
  spec kept = range_list(0, scores.size).filter(index => indexes.has(index))
  prove every index in indexes {
    range_list(0, scores.size)[index] == index and kept.has(index)
  }

  prove every index in indexes { in_order.has(index) }
  prove identical(in_order.map(index => scores[index]), kept.map(one => scores[one]))
  look_up(indexes, in_order, ranks, scores.size)
}

// This and `look_up` are kept out of `ranks_among`, which is generic, by the release rule in
// rankdiff.stet.
fn sorted_indexes(indexes: [Size], size: Size) -> List<Size> {
  proved require size <= Size.max_items() and every index in indexes { index < size }
  claim result.all(index => index < size)
  claim result.map(index => Int(index)) == range_list(0, size).filter(index => indexes.has(index))

  var is_listed = List.filled(size, false)
  for at, index in indexes {
    invariant every other, listed in is_listed { listed == indexes[..at].has(other) }

    is_listed[index] = true
  }

  var in_order = List<Size>()
  for index, listed in is_listed {
    invariant in_order.all(earlier => earlier < index)
    invariant in_order.map(one => Int(one)) == range_list(0, index).filter(one => indexes.has(one))

    if listed { in_order.push(index) }
  }

  in_order
}

// Returns the rank of each of `indexes`, given the `ranks` of the same ones `in_order`.
fn look_up(indexes: [Size], in_order: [Size], ranks: [Size], size: Size) -> List<Size> {
  proved require size <= Size.max_items() and ranks.size == in_order.size
  proved require every index in in_order { index < size }
  proved require every index in indexes { in_order.has(index) }
  claim result.size == indexes.size
  claim every at, index in indexes {
    any place in 0..ranks.size { in_order[place] == index and result[at] == ranks[place] }
  }

  var by_index = List.filled(size, Size(0))
  for place, index in in_order {
    invariant every one in in_order[..place] {
      any done in 0..place { in_order[done] == one and by_index[one] == ranks[done] }
    }

    by_index[index] = ranks[place]
  }

  indexes.map(index => by_index[index])
}

expect by_counting([6, 1, 4, 5], [1, 2, 3, 4, 5, 5, 7]).shared_ranks == [4, 1, 2, 2]
