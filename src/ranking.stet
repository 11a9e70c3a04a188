// One list, reduced to what a comparison needs: its keys and their ranks.

pub type Side = old_list | new_list

// Two items of one list have the same key, so it isn't clear where that key ranks.
pub data DuplicateKey { side: Side, first_index: Size, second_index: Size }

// The score at `index` goes against the direction of those before it, or can't be compared with
// the last of them, as a NaN can't.
pub data UnsortedScores { side: Side, index: Size }

pub Side is Shown {
  fn text(self) -> Text {
    match self {
      :old_list => "the old list"
      :new_list => "the new list"
    }
  }
}

pub DuplicateKey is Shown {
  fn text(self) -> Text {
    "{@side} has the same key at indexes {@first_index} and {@second_index}"
  }
}

pub UnsortedScores is Shown {
  fn text(self) -> Text { "{@side} stops being sorted by its scores at index {@index}" }
}

// An item's index in its list is also its position in `keys` and in `ranks`.
pub type Ranking<K: Key + Copy + Owned> {
  pub readonly keys: Set<K>,
  pub readonly ranks: List<Size>,
}
  claim @ranks.size == @keys.size and are_ranks(@ranks)

pub spec fn Ranking.has_item(self, key: K, index: Int, rank: Int) -> Bool {
  0 <= index < @ranks.size and @keys.position(key) == index and @ranks[index] == rank
}

// Ranks count from 1, and never get better down a list.
spec fn are_ranks(ranks: [Size]) -> Bool {
  every j in 0..ranks.size {
    1 <= ranks[j] <= j + 1 and every i in 0..j { ranks[i] <= ranks[j] }
  }
}

// Ranks the keys in the order given, from 1.
pub fn untied<K: Key + Copy + Owned>(side: Side, keys: [K]) -> Ranking<K> fails DuplicateKey {
  Ranking { keys: distinct_keys(side, keys), ranks: List.filled_by(keys.size, index => index + 1) }
}

// Ranks the keys in the order given. Those with equal scores share the first one's rank, as in
// 1, 2, 2, 4.
pub fn tied_by_score<K: Key + Copy + Owned, S: Ordered>(
  side: Side,
  keys: [K],
  scores: [S],
) -> Ranking<K> fails DuplicateKey | UnsortedScores {
  require keys.size == scores.size

  Ranking { keys: distinct_keys(side, keys), ranks: ranks_of_scores(side, scores) }
}

// The scores may rise or fall, but not both. Otherwise an arrival could land between two equal
// scores, and break a tie between items that hadn't changed.
fn ranks_of_scores<S: Ordered>(side: Side, scores: [S]) -> List<Size> fails UnsortedScores {
  claim if succeeds { result.size == scores.size and are_ranks(result) }

  var ranks = List<Size>(), has_risen = false, has_fallen = false
  for index, score in scores {
    invariant ranks.size == index and are_ranks(ranks)

    if index > 0 {
      previous = scores[index - 1]
      if score == previous {
        ranks.push(ranks[index - 1])
        continue
      } else if score > previous and not has_fallen {
        has_risen = true
      } else if score < previous and not has_risen {
        has_fallen = true
      } else {
        fail UnsortedScores { side, index }
      }
    }

    ranks.push(index + 1)
  }

  ranks
}

fn distinct_keys<K: Key + Copy + Owned>(side: Side, keys: [K]) -> Set<K> fails DuplicateKey {
  var seen = Set<K>()
  seen.reserve(keys.size)
  for index, key in keys {
    if seen.position(key) is some(first_index) {
      fail DuplicateKey { side, first_index, second_index: index }
    }

    seen.add(key)
  }

  seen
}
