// One list, reduced to what a comparison needs: its keys and their ranks.

pub type Side = old_list | new_list

// Two items of one list have the same key, so it isn't clear where that key ranks.
pub data DuplicateKey { side: Side, first_index: Size, second_index: Size }

pub Side is Shown {
  fn text(self) -> Text {
    match self {
      :old_list => "the old list"
      :new_list => "the new list"
    }
  }
}

pub DuplicateKey is Shown {
  fn text(self) -> Text {
    "{@side} has the same key at indexes {@first_index} and {@second_index}"
  }
}

// An item's index in its list is also its position in `keys` and in `ranks`.
pub type Ranking<K: Key + Copy + Owned> {
  pub readonly keys: Set<K>,
  pub readonly ranks: List<Size>,
}

// Ranks the keys in the order given, from 1.
pub fn untied<K: Key + Copy + Owned>(side: Side, keys: [K]) -> Ranking<K> fails DuplicateKey {
  Ranking { keys: distinct_keys(side, keys), ranks: List.filled_by(keys.size, index => index + 1) }
}

fn distinct_keys<K: Key + Copy + Owned>(side: Side, keys: [K]) -> Set<K> fails DuplicateKey {
  var seen = Set<K>()
  seen.reserve(keys.size)
  for index, key in keys {
    if seen.position(key) is some(first_index) {
      fail DuplicateKey { side, first_index, second_index: index }
    }

    seen.add(key)
  }

  seen
}
