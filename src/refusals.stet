// Refuses a list that has a key twice, or whose scores aren't sorted.

pub type Side = old_list | new_list

// Two items of one list have the same key, so it isn't clear where that key ranks.
pub data DuplicateKey { side: Side, first_index: Size, second_index: Size }

// The score at `index` goes against the direction of those before it, or can't be compared with
// the last of them, as a NaN can't.
pub data UnsortedScores { side: Side, index: Size }

pub Side is Shown {
  fn text(self) -> Text {
    match self {
      :old_list => "the old list"
      :new_list => "the new list"
    }
  }
}

pub DuplicateKey is Shown {
  fn text(self) -> Text {
    "{@side} has the same key at indexes {@first_index} and {@second_index}"
  }
}

pub UnsortedScores is Shown {
  fn text(self) -> Text { "{@side} stops being sorted by its scores at index {@index}" }
}

pub spec fn is_set_of<K: Key + Copy>(set: Set<K>, keys: [K]) -> Bool {
  set.size == keys.size and every index, key in keys { set.key_at(index) == key }
}

pub spec fn are_distinct<K: Key + Copy>(keys: [K]) -> Bool {
  every j in 0..keys.size {
    every i in 0..j { keys[i] != keys[j] }
  }
}

// The failure points at the first key to be repeated, in the list that it names.
pub spec fn is_repeat_in<K: Key + Copy>(e: DuplicateKey, old_keys: [K], new_keys: [K]) -> Bool {
  is_first_repeat(if e.side == :old_list { old_keys } else { new_keys }, e)
}

pub spec fn is_first_repeat<K: Key + Copy>(keys: [K], e: DuplicateKey) -> Bool {
  e.first_index < e.second_index < keys.size
    and keys[e.first_index] == keys[e.second_index]
    and are_distinct(keys[..e.second_index])
}

// The failure points at the first score that's out of order, in the list that it names.
pub spec fn is_unsorted_in<S: Ordered>(
  e: UnsortedScores,
  old_scores: [S],
  new_scores: [S],
) -> Bool {
  is_first_unsorted(if e.side == :old_list { old_scores } else { new_scores }, e.index)
}

pub spec fn is_first_unsorted<S: Ordered>(scores: [S], index: Size) -> Bool {
  index < scores.size and are_sorted(scores[..index]) and not are_sorted(scores[..index + 1])
}

pub spec fn are_sorted<S: Ordered>(scores: [S]) -> Bool {
  are_rising(scores) or are_falling(scores)
}

spec fn are_rising<S: Ordered>(scores: [S]) -> Bool {
  every i in 1..scores.size { scores[i - 1] <= scores[i] }
}

spec fn are_falling<S: Ordered>(scores: [S]) -> Bool {
  every i in 1..scores.size { scores[i - 1] >= scores[i] }
}

pub fn distinct_keys<K: Key + Copy>(side: Side, keys: [K]) -> Set<K> fails DuplicateKey {
  claim succeeds == are_distinct(keys)
  claim if succeeds { is_set_of(result, keys) }
  claim if fails DuplicateKey(e) { e.side == side and is_first_repeat(keys, e) }

  var seen = Set<K>()
  seen.reserve(keys.size)
  for index, key in keys {
    invariant is_set_of(seen, keys[..index]) and are_distinct(keys[..index])

    // Testing what `add` returns shows that the set grew, with no proof about the type of key. See
    // the release rule in rankdiff.stet.
    first_index = seen.position(key) else index
    if not seen.add(key) { fail DuplicateKey { side, first_index, second_index: index } }
  }

  seen
}

// The scores may rise or fall, but not both. Otherwise an arrival could land between two equal
// scores, and break a tie between items that hadn't changed.
pub fn check_sorted<S: Ordered>(side: Side, scores: [S]) fails UnsortedScores {
  claim succeeds == are_sorted(scores)
  claim if fails UnsortedScores(e) { e.side == side and is_first_unsorted(scores, e.index) }

  var is_rising = true, is_falling = true
  for index, score in scores {
    invariant is_rising == are_rising(scores[..index])
    invariant is_falling == are_falling(scores[..index])

    if index == 0 { continue }
    is_rising = is_rising and scores[index - 1] <= score
    is_falling = is_falling and scores[index - 1] >= score
    if not is_rising and not is_falling { fail UnsortedScores { side, index } }
  }
}
