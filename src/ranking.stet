// One list, reduced to what a comparison needs: its keys and their ranks.

import ./refusals { DuplicateKey, Side, UnsortedScores }

// The most that the scores of two neighbors may differ by, and still tie. It may be infinite.
// It's an F64 whatever the scores are, so that a tiny negative one is refused before it rounds
// to 0.
pub type Gap = F64 where it >= 0.0

// An item's index in its list is also its position in `keys` and in `ranks`.
pub type Ranking<K: Key + Copy> { pub readonly keys: Set<K>, pub readonly ranks: List<Size> }
  where ranks.size == keys.size
  claim are_ranks(@ranks)

pub spec fn Ranking.has_item(self, key: K, index: Int, rank: Int) -> Bool {
  0 <= index < @ranks.size and @keys.position(key) == index and @ranks[index] == rank
}

pub spec fn Ranking.has_keys(self, keys: [K]) -> Bool { refusals.is_set_of(@keys, keys) }

// An item has the rank of the one before it if their scores are equal, and otherwise its own place.
pub spec fn are_ranks_of<S: Ordered>(ranks: [Size], scores: [S]) -> Bool {
  ranks.size == scores.size and every at, rank in ranks {
    rank == if at > 0 and scores[at] == scores[at - 1] { ranks[at - 1] } else { at + 1 }
  }
}

// The caller's own check, in the scores' type, with the gap as the nearest number of that type.
// `chain` spells out the same check. Keep the two apart, or one slip would change both.
pub spec fn are_near<S: Float + Number>(a: S, b: S, gap: Gap) -> Bool {
  a == b or (a - b).abs() <= S(gap)
}

// An item has the rank of the one before it if their scores are near, and otherwise its own place.
pub spec fn chained_rank<S: Float + Number>(scores: [S], gap: Gap, index: Int) -> Int {
  if 0 < index < scores.size and are_near(scores[index - 1], scores[index], gap) {
    chained_rank(scores, gap, index - 1)
  } else {
    index + 1
  }
}

pub spec fn are_chained<S: Float + Number>(ranks: [Size], scores: [S], gap: Gap) -> Bool {
  ranks.size == scores.size and every at, rank in ranks { rank == chained_rank(scores, gap, at) }
}

// Ranks count from 1, and never get better down a list.
pub spec fn are_ranks(ranks: [Size]) -> Bool {
  every j in 0..ranks.size {
    1 <= ranks[j] <= j + 1 and every i in 0..j { ranks[i] <= ranks[j] }
  }
}

// Ranks the keys in the order given, from 1.
pub fn without_scores<K: Key + Copy>(side: Side, keys: [K]) -> Ranking<K> fails DuplicateKey {
  claim succeeds == refusals.are_distinct(keys)
  claim if succeeds {
    result.has_keys(keys) and every index, rank in result.ranks { rank == index + 1 }
  }

  claim if fails DuplicateKey(e) { e.side == side and refusals.is_first_repeat(keys, e) }

  Ranking {
    keys: refusals.distinct_keys(side, keys),
    ranks: List.filled_by(keys.size, index => index + 1),
  }
}

// Ranks the keys in the order given. Those with equal scores share the first one's rank, as in
// 1, 2, 2, 4.
pub fn tied_by_score<K: Key + Copy, S: Ordered>(side: Side, keys: [K], scores: [S]) -> Ranking<K>
    fails DuplicateKey | UnsortedScores {
  require keys.size == scores.size
  claim succeeds == (refusals.are_distinct(keys) and refusals.are_sorted(scores))
  claim if succeeds { result.has_keys(keys) and are_ranks_of(result.ranks, scores) }

  claim if fails DuplicateKey(e) { e.side == side and refusals.is_first_repeat(keys, e) }
  claim if fails UnsortedScores(e) {
    e.side == side and refusals.is_first_unsorted(scores, e.index)
  }

  distinct = refusals.distinct_keys(side, keys)
  refusals.check_sorted(side, scores)
  ties = List.filled_by(scores.size, at => at > 0 and scores[at] == scores[at - 1])
  Ranking { keys: distinct, ranks: ranks_of_ties(ties) }
}

// Ranks the keys as `tied_by_score` does, but neighbors also tie if they're within the gap.
pub fn tied_within_gap<K: Key + Copy, S: Float + Number>(
  side: Side,
  keys: [K],
  scores: [S],
  gap: Gap,
) -> Ranking<K> fails DuplicateKey | UnsortedScores {
  require keys.size == scores.size
  claim succeeds == (refusals.are_distinct(keys) and refusals.are_sorted(scores))
  claim if succeeds {
    result.has_keys(keys) and are_chained(result.ranks, scores, gap)
  }

  claim if fails DuplicateKey(e) { e.side == side and refusals.is_first_repeat(keys, e) }
  claim if fails UnsortedScores(e) {
    e.side == side and refusals.is_first_unsorted(scores, e.index)
  }

  distinct = refusals.distinct_keys(side, keys)
  refusals.check_sorted(side, scores)
  Ranking { keys: distinct, ranks: chain(scores, gap) }
}

// Ranks sorted scores, of which two neighbors tie if they're within the gap.
pub fn chain<S: Float + Number>(scores: [S], gap: Gap) -> List<Size> {
  claim are_ranks(result)
  claim are_chained(result, scores, gap)

  // Equal infinities tie, though their difference is a NaN.
  ties = List.filled_by(scores.size, at => {
    at > 0 and (scores[at] == scores[at - 1] or (scores[at - 1] - scores[at]).abs() <= S(gap))
  })

  ranks_of_ties(ties)
}

// `ties` says of each item whether it ties with the one before it. This doesn't take the scores, so
// that it isn't generic. See the release rule in rankdiff.stet.
fn ranks_of_ties(ties: [Bool]) -> List<Size> {
  claim result.size == ties.size
  claim are_ranks(result)
  claim every at, rank in result {
    rank == if at > 0 and ties[at] { result[at - 1] } else { at + 1 }
  }

  var ranks = List<Size>()
  for index, is_tied in ties {
    ranks.push(if index > 0 and is_tied { ranks[index - 1] } else { index + 1 })
  }

  ranks
}
