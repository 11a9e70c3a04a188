// The cut points that nothing crossed.

import ./helpers/written { compare_tiers, compare_words }

test "cuts are where nothing crossed" {
  expect compare_words("a b c d e", "b a c e d").cuts == [2, 3]
  expect compare_words("a b c", "a b c").cuts == [1, 2]
  expect compare_words("a b c", "c a b").cuts == []
  expect compare_words("a", "a").cuts == []
}

test "a cut never splits a tie, and entrants and dropouts don't cross one" {
  expect compare_tiers("a bc d", "a b c d").cuts == [1, 3]
  expect compare_tiers("a b c d", "a bc d").cuts == [1, 3]
  expect compare_tiers("y a b", "a x b").cuts == [1]
}
