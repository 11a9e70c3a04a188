// Which items are shared, entrants or dropouts, and the ranks that their scores give them.

import rankdiff { UnsharedItem }
import ./helpers/written { compare_tiers, compare_words, ranks_of }

test "each item is shared, an entrant or a dropout" {
  change = compare_words("a b c", "c x a")
  expect change.shared.map(item => (item.key, item.old_rank, item.new_rank))
    == [("c", 3, 1), ("a", 1, 3)]
  expect change.shared.map(item => (item.old_index, item.new_index)) == [(2, 0), (0, 2)]
  expect change.entrants == [UnsharedItem { key: "x", index: 1, rank: 2 }]
  expect change.dropouts == [UnsharedItem { key: "b", index: 1, rank: 2 }]
}

test "either list may be empty" {
  expect compare_words("", "a b").entrants.map(item => item.key) == ["a", "b"]
  expect compare_words("a b", "").dropouts.map(item => item.key) == ["a", "b"]
  expect compare_words("", "").shared.is_empty()
}

test "a key may be borrowed text" {
  change = rankdiff.compare("a\nb".lines(), "b\nc\na".lines(), line => line)
  expect change.pairs.reversed == 1 and change.entrants[0].key == "c"
}

test "items with equal scores share a rank, whichever way the scores run" {
  expect ranks_of([9.0, 5.0, 5.0, 1.0]) == [1, 2, 2, 4]
  expect ranks_of([1.0, 1.0, 5.0, 9.0]) == [1, 1, 3, 4]
  expect ranks_of([F64.infinity(), F64.infinity(), 0.0, -0.0]) == [1, 1, 3, 3]
}

test "scores tie only if they're exactly equal" {
  expect ranks_of([0.1 + 0.2, 0.3]) == [1, 2]
  expect ranks_of([0.0, 1e-300]) == [1, 2]
}

test "one list's scores may rise while the other's fall" {
  points = [('a', 90), ('b', 70), ('c', 70), ('d', 10)]
  places = [('a', 1), ('b', 2), ('c', 2), ('d', 4)]
  same = compare_tiers("a bc d", "a bc d")
  expect rankdiff.compare_with_ties(points, places, item => item.0, item => item.1) == same
  expect rankdiff.compare_with_ties(places, points, item => item.0, item => item.1) == same
}

test "a list that's sorted the wrong way round is accepted, and counts as reversed" {
  items = [('a', 3), ('b', 2), ('c', 1)]
  change = rankdiff.compare_with_ties(items, items.reversed(), item => item.0, item => item.1)
  expect change.pairs.kendall_tau() == -1.0
}
