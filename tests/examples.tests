// Cases that were worked out by hand.

import rankdiff { Comparison, DuplicateKey, UnsharedItem }

// Compares two lists of words, such as "a b c".
fn compare_words(old_words: Str, new_words: Str) -> Comparison<Text> {
  rankdiff.compare(old_words.words().list(), new_words.words().list(), word => Text(word))
}

test "each item is shared, an entrant or a dropout" {
  change = compare_words("a b c", "c x a")
  expect change.shared.map(item => (item.key, item.old_rank, item.new_rank))
    == [("c", 3, 1), ("a", 1, 3)]
  expect change.shared.map(item => (item.old_index, item.new_index)) == [(2, 0), (0, 2)]
  expect change.entrants == [UnsharedItem { key: "x", index: 1, rank: 2 }]
  expect change.dropouts == [UnsharedItem { key: "b", index: 1, rank: 2 }]
}

test "either list may be empty" {
  expect compare_words("", "a b").entrants.map(item => item.key) == ["a", "b"]
  expect compare_words("a b", "").dropouts.map(item => item.key) == ["a", "b"]
  expect compare_words("", "").shared.is_empty()
}

test "a key that's in one list twice is refused" {
  expect compare_words("a b a", "a") fails DuplicateKey {
    side: :old_list,
    first_index: 0,
    second_index: 2,
  }

  expect compare_words("a", "a x x") fails DuplicateKey {
    side: :new_list,
    first_index: 1,
    second_index: 2,
  }

  expect "{DuplicateKey { side: :new_list, first_index: 1, second_index: 2 }}"
    == "the new list has the same key at indexes 1 and 2"
}
