// One list, reduced to what a comparison needs: its keys and their ranks.

pub type Side = old_list | new_list

// The most that the scores of two neighbors may differ by, and still tie. It may be infinite.
// It's an F64 whatever the scores are, so that a tiny negative one is refused before it rounds
// to 0.
pub type Gap = F64 where it >= 0.0

// Two items of one list have the same key, so it isn't clear where that key ranks.
pub data DuplicateKey { side: Side, first_index: Size, second_index: Size }

// The score at `index` goes against the direction of those before it, or can't be compared with
// the last of them, as a NaN can't.
pub data UnsortedScores { side: Side, index: Size }

pub Side is Shown {
  fn text(self) -> Text {
    match self {
      :old_list => "the old list"
      :new_list => "the new list"
    }
  }
}

pub DuplicateKey is Shown {
  fn text(self) -> Text {
    "{@side} has the same key at indexes {@first_index} and {@second_index}"
  }
}

pub UnsortedScores is Shown {
  fn text(self) -> Text { "{@side} stops being sorted by its scores at index {@index}" }
}

// An item's index in its list is also its position in `keys` and in `ranks`.
pub type Ranking<K: Key + Copy> { pub readonly keys: Set<K>, pub readonly ranks: List<Size> }
  where ranks.size == keys.size
  claim are_ranks(@ranks)

pub spec fn Ranking.has_item(self, key: K, index: Int, rank: Int) -> Bool {
  0 <= index < @ranks.size and @keys.position(key) == index and @ranks[index] == rank
}

pub spec fn Ranking.has_keys(self, keys: [K]) -> Bool { is_set_of(@keys, keys) }

spec fn is_set_of<K: Key + Copy>(set: Set<K>, keys: [K]) -> Bool {
  set.size == keys.size and every index, key in keys { set.key_at(index) == key }
}

pub spec fn are_distinct<K: Key + Copy>(keys: [K]) -> Bool {
  every j in 0..keys.size {
    every i in 0..j { keys[i] != keys[j] }
  }
}

// The failure points at the first key to be repeated, in the list that it names.
pub spec fn is_repeat_in<K: Key + Copy>(e: DuplicateKey, old_keys: [K], new_keys: [K]) -> Bool {
  is_first_repeat(if e.side == :old_list { old_keys } else { new_keys }, e)
}

spec fn is_first_repeat<K: Key + Copy>(keys: [K], e: DuplicateKey) -> Bool {
  e.first_index < e.second_index < keys.size
    and keys[e.first_index] == keys[e.second_index]
    and are_distinct(keys[..e.second_index])
}

// The failure points at the first score that's out of order, in the list that it names.
pub spec fn is_unsorted_in<S: Ordered>(
  e: UnsortedScores,
  old_scores: [S],
  new_scores: [S],
) -> Bool {
  is_first_unsorted(if e.side == :old_list { old_scores } else { new_scores }, e.index)
}

spec fn is_first_unsorted<S: Ordered>(scores: [S], index: Size) -> Bool {
  index < scores.size and are_sorted(scores[..index]) and not are_sorted(scores[..index + 1])
}

pub spec fn are_sorted<S: Ordered>(scores: [S]) -> Bool {
  are_rising(scores) or are_falling(scores)
}

spec fn are_rising<S: Ordered>(scores: [S]) -> Bool {
  every i in 1..scores.size { scores[i - 1] <= scores[i] }
}

spec fn are_falling<S: Ordered>(scores: [S]) -> Bool {
  every i in 1..scores.size { scores[i - 1] >= scores[i] }
}

// An item has the rank of the one before it if their scores are equal, and otherwise its own place.
pub spec fn are_ranks_of<S: Ordered>(ranks: [Size], scores: [S]) -> Bool {
  ranks.size == scores.size and every at, rank in ranks {
    rank == if at > 0 and scores[at] == scores[at - 1] { ranks[at - 1] } else { at + 1 }
  }
}

// The caller's own check, in the scores' type, with the gap as the nearest number of that type.
pub spec fn are_near<S: Float + Number>(a: S, b: S, gap: Gap) -> Bool {
  a == b or (a - b).abs() <= S(gap)
}

// An item has the rank of the one before it if their scores are near, and otherwise its own place.
pub spec fn chained_rank<S: Float + Number>(scores: [S], gap: Gap, index: Int) -> Int {
  if 0 < index < scores.size and are_near(scores[index - 1], scores[index], gap) {
    chained_rank(scores, gap, index - 1)
  } else {
    index + 1
  }
}

pub spec fn are_chained<S: Float + Number>(ranks: [Size], scores: [S], gap: Gap) -> Bool {
  ranks.size == scores.size and every at, rank in ranks { rank == chained_rank(scores, gap, at) }
}

// Each index has the rank that it would get if its list had only the items at `indexes`.
pub spec fn are_ranks_among<S: Float + Number>(
  ranks: [Size],
  indexes: [Size],
  scores: [S],
  gap: Gap,
) -> Bool {
  kept = range_list(0, scores.size).filter(index => indexes.has(index))
  ranks.size == indexes.size and every at, index in indexes {
    any place in 0..kept.size {
      kept[place] == index and ranks[at] == chained_rank(kept.map(one => scores[one]), gap, place)
    }
  }
}

// Ranks count from 1, and never get better down a list.
pub spec fn are_ranks(ranks: [Size]) -> Bool {
  every j in 0..ranks.size {
    1 <= ranks[j] <= j + 1 and every i in 0..j { ranks[i] <= ranks[j] }
  }
}

// Ranks the keys in the order given, from 1.
pub fn without_scores<K: Key + Copy>(side: Side, keys: [K]) -> Ranking<K> fails DuplicateKey {
  claim succeeds == are_distinct(keys)
  claim if succeeds {
    result.has_keys(keys) and every index, rank in result.ranks { rank == index + 1 }
  }

  claim if fails DuplicateKey(e) { e.side == side and is_first_repeat(keys, e) }

  Ranking { keys: distinct_keys(side, keys), ranks: List.filled_by(keys.size, index => index + 1) }
}

// Ranks the keys in the order given. Those with equal scores share the first one's rank, as in
// 1, 2, 2, 4.
pub fn tied_by_score<K: Key + Copy, S: Ordered>(side: Side, keys: [K], scores: [S]) -> Ranking<K>
    fails DuplicateKey | UnsortedScores {
  require keys.size == scores.size
  claim succeeds == (are_distinct(keys) and are_sorted(scores))
  claim if succeeds { result.has_keys(keys) and are_ranks_of(result.ranks, scores) }

  claim if fails DuplicateKey(e) { e.side == side and is_first_repeat(keys, e) }
  claim if fails UnsortedScores(e) { e.side == side and is_first_unsorted(scores, e.index) }

  distinct = distinct_keys(side, keys)
  check_sorted(side, scores)
  ties = List.filled_by(scores.size, at => at > 0 and scores[at] == scores[at - 1])
  Ranking { keys: distinct, ranks: ranks_of_ties(ties) }
}

// Ranks the keys as `tied_by_score` does, but neighbors also tie if they're within the gap.
pub fn tied_within_gap<K: Key + Copy, S: Float + Number>(
  side: Side,
  keys: [K],
  scores: [S],
  gap: Gap,
) -> Ranking<K> fails DuplicateKey | UnsortedScores {
  require keys.size == scores.size
  claim succeeds == (are_distinct(keys) and are_sorted(scores))
  claim if succeeds {
    result.has_keys(keys) and are_chained(result.ranks, scores, gap)
  }

  claim if fails DuplicateKey(e) { e.side == side and is_first_repeat(keys, e) }
  claim if fails UnsortedScores(e) { e.side == side and is_first_unsorted(scores, e.index) }

  distinct = distinct_keys(side, keys)
  check_sorted(side, scores)
  Ranking { keys: distinct, ranks: chain(scores, gap) }
}

// Ranks the items at `indexes` as if their list had no others, so that no other can link two of
// them into a tie. The ranks are in the order of `indexes`.
pub fn ranks_among<S: Float + Number>(indexes: [Size], scores: [S], gap: Gap) -> List<Size> {
  proved require every index in indexes { index < scores.size }
  claim result.size == indexes.size
  claim are_ranks_among(result, indexes, scores, gap)
  claim every i, a in indexes {
    result[i] <= scores.size and every j, b in indexes {
      if a < b { result[i] <= result[j] }
    }
  }

  in_order = sorted_indexes(indexes, scores.size)
  ranks = chain(in_order.map(index => scores[index]), gap)
  spec kept = range_list(0, scores.size).filter(index => indexes.has(index))
  prove every index in indexes {
    range_list(0, scores.size)[index] == index and kept.has(index)
  }

  prove every index in indexes { in_order.has(index) }
  prove identical(in_order.map(index => scores[index]), kept.map(one => scores[one]))
  look_up(indexes, in_order, ranks, scores.size)
}

// This and `look_up` aren't generic, so that a user's release needn't prove their guards again.
fn sorted_indexes(indexes: [Size], size: Size) -> List<Size> {
  proved require size <= Size.max_items() and every index in indexes { index < size }
  claim result.all(index => index < size)
  claim result.map(index => Int(index)) == range_list(0, size).filter(index => indexes.has(index))

  var is_listed = List.filled(size, false)
  for at, index in indexes {
    invariant every other, listed in is_listed { listed == indexes[..at].has(other) }

    is_listed[index] = true
  }

  var in_order = List<Size>()
  for index, listed in is_listed {
    invariant in_order.all(earlier => earlier < index)
    invariant in_order.map(one => Int(one)) == range_list(0, index).filter(one => indexes.has(one))

    if listed { in_order.push(index) }
  }

  in_order
}

// Returns the rank of each of `indexes`, given the `ranks` of the same ones `in_order`.
fn look_up(indexes: [Size], in_order: [Size], ranks: [Size], size: Size) -> List<Size> {
  proved require size <= Size.max_items() and ranks.size == in_order.size
  proved require every index in in_order { index < size }
  proved require every index in indexes { in_order.has(index) }
  claim result.size == indexes.size
  claim every at, index in indexes {
    any place in 0..ranks.size { in_order[place] == index and result[at] == ranks[place] }
  }

  var by_index = List.filled(size, Size(0))
  for place, index in in_order {
    invariant every one in in_order[..place] {
      any done in 0..place { in_order[done] == one and by_index[one] == ranks[done] }
    }

    by_index[index] = ranks[place]
  }

  indexes.map(index => by_index[index])
}

fn chain<S: Float + Number>(scores: [S], gap: Gap) -> List<Size> {
  claim result.size == scores.size
  claim are_ranks(result)
  claim are_chained(result, scores, gap)

  // Equal infinities tie, though their difference is a NaN.
  ties = List.filled_by(scores.size, at => {
    at > 0 and (scores[at] == scores[at - 1] or (scores[at - 1] - scores[at]).abs() <= S(gap))
  })

  ranks_of_ties(ties)
}

// The scores may rise or fall, but not both. Otherwise an arrival could land between two equal
// scores, and break a tie between items that hadn't changed.
fn check_sorted<S: Ordered>(side: Side, scores: [S]) fails UnsortedScores {
  claim succeeds == are_sorted(scores)
  claim if fails UnsortedScores(e) { e.side == side and is_first_unsorted(scores, e.index) }

  var is_rising = true, is_falling = true
  for index, score in scores {
    invariant is_rising == are_rising(scores[..index])
    invariant is_falling == are_falling(scores[..index])

    if index == 0 { continue }
    is_rising = is_rising and scores[index - 1] <= score
    is_falling = is_falling and scores[index - 1] >= score
    if not is_rising and not is_falling { fail UnsortedScores { side, index } }
  }
}

// `ties` says of each item whether it ties with the one before it. This doesn't take the scores,
// since a user's release would then have to prove the ranks valid for its own type of score, and
// is refused if that proof is too long.
fn ranks_of_ties(ties: [Bool]) -> List<Size> {
  claim result.size == ties.size
  claim are_ranks(result)
  claim every at, rank in result {
    rank == if at > 0 and ties[at] { result[at - 1] } else { at + 1 }
  }

  var ranks = List<Size>()
  for index, is_tied in ties {
    ranks.push(if index > 0 and is_tied { ranks[index - 1] } else { index + 1 })
  }

  ranks
}

fn distinct_keys<K: Key + Copy>(side: Side, keys: [K]) -> Set<K> fails DuplicateKey {
  claim succeeds == are_distinct(keys)
  claim if succeeds { result.size == keys.size }
  claim if succeeds { is_set_of(result, keys) }
  claim if fails DuplicateKey(e) { e.side == side and is_first_repeat(keys, e) }

  var seen = Set<K>()
  seen.reserve(keys.size)
  for index, key in keys {
    invariant is_set_of(seen, keys[..index]) and are_distinct(keys[..index])

    // Testing what `add` returns shows that the set grew, with no proof about the type of key.
    first_index = seen.position(key) else index
    if not seen.add(key) { fail DuplicateKey { side, first_index, second_index: index } }
  }

  seen
}
