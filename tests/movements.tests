// What counts as a movement, and what as a displacement.

import ./helpers/written { compare_tiers, compare_words }

test "an arrival displaces the items below it, and moves none" {
  change = compare_words("a b c", "a x b c")
  expect change.moved().is_empty()
  expect change.displaced().map(item => (item.key, item.displacement())) == [("b", -1), ("c", -1)]
}

test "a departure lifts the items below it, and moves none" {
  change = compare_words("a y b c", "a b c")
  expect change.moved().is_empty()
  expect change.displaced().map(item => (item.key, item.displacement())) == [("b", 1), ("c", 1)]
}

test "an arrival and a departure cancel out for the items below both" {
  change = compare_words("y a b c", "a x z b c")
  expect change.displaced().map(item => (item.key, item.displacement()))
    == [("a", 1), ("b", -1), ("c", -1)]
  expect compare_words("y a b", "a x b").displaced().map(item => item.key) == ["a"]
}

test "an item can move and keep its rank, if an arrival hides its climb" {
  change = compare_words("a b", "x b a")
  expect change.moved().map(item => (item.key, item.movement(), item.displacement()))
    == [("b", 1, -1), ("a", -1, -1)]
  expect change.displaced().is_empty()
}

test "the order within a tie isn't movement, but catching up is" {
  expect compare_tiers("a bcd e", "a dxbc e").moved().is_empty()
  expect compare_tiers("a b c", "a bc").moved().map(item => (item.key, item.movement()))
    == [('c', 1)]
}

test "an item that passes as many as pass it hasn't moved" {
  change = compare_words("a b c", "x c b a")
  expect change.moved().map(item => item.key) == ["c", "a"]
  expect change.displaced().map(item => item.key) == ["b"]
}

test "a leader hasn't moved if others catch up with it, or fall behind it" {
  expect compare_tiers("a b c", "abc").shared.map(item => item.movement()) == [0, 1, 2]
  expect compare_tiers("abc", "a b c").shared.map(item => item.movement()) == [0, -1, -2]
}
