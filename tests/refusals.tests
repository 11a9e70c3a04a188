// The lists that are refused, and the arguments that panic.

import rankdiff { Comparison, DuplicateKey, Gap, PairCounts, UnsortedScores }
import sim
import tasks
import ./helpers/written {
  compare_scored, compare_tiers, compare_words, ranks_of, ranks_with_gap, scored,
}

// Compares with ties if there's no gap.
fn compare_with(gap: Gap?, old_list: Str, new_list: Str) -> Comparison<Char> {
  if gap is some(both) { return compare_scored<F64>(old_list, new_list, both, both) }
  rankdiff.compare_with_ties(scored(old_list), scored(new_list), item => item.0, item => item.1)
}

test "a key that's in one list twice is refused" {
  expect compare_words("a b a", "a") fails DuplicateKey {
    side: :old_list,
    first_index: 0,
    second_index: 2,
  }

  expect compare_words("a", "a x x") fails DuplicateKey {
    side: :new_list,
    first_index: 1,
    second_index: 2,
  }

  expect "{DuplicateKey { side: :new_list, first_index: 1, second_index: 2 }}"
    == "the new list has the same key at indexes 1 and 2"
}

test "a key can't tie with itself" {
  expect compare_tiers("aa", "a") fails DuplicateKey { side: :old_list, .. }
  expect compare_tiers("a", "a ba") fails DuplicateKey { side: :new_list, .. }
}

test "scores that aren't sorted are refused" {
  expect ranks_of([5.0, 3.0, 5.0]) fails UnsortedScores { side: :new_list, index: 2 }
  expect ranks_of([1.0, 2.0, 2.0, 0.0]) fails UnsortedScores { side: :new_list, index: 3 }
  expect ranks_of([2.0, 0.0 / 0.0, 1.0]) fails UnsortedScores { side: :new_list, index: 1 }
  expect rankdiff.compare_with_ties([1, 3, 2], [1], n => n, n => n) fails UnsortedScores {
    side: :old_list,
    index: 2,
  }

  expect "{UnsortedScores { side: :old_list, index: 2 }}"
    == "the old list stops being sorted by its scores at index 2"
}

test "a NaN score is refused, unless it's the list's only item" {
  nan = 0.0 / 0.0
  expect ranks_of([nan]) == [1]
  expect ranks_of([nan, 1.0]) fails UnsortedScores { side: :new_list, index: 1 }
  expect ranks_of([nan, nan]) fails UnsortedScores { side: :new_list, index: 1 }
  expect ranks_of([1.0, 1.0, nan]) fails UnsortedScores { side: :new_list, index: 2 }

  change = rankdiff.compare_with_ties([nan], [nan], _ => "a", score => score)
  expect change == rankdiff.compare([nan], [nan], _ => "a")
}

test "a NaN inside a score is refused only where the order depends on it" {
  nan = 0.0 / 0.0
  decided = [('a', (3.0, nan)), ('b', (2.0, nan))]
  expect rankdiff.compare_with_ties(decided, decided, item => item.0, item => item.1)
    == compare_tiers("a b", "a b")

  undecided = [('a', (3.0, nan)), ('b', (3.0, 1.0))]
  expect rankdiff.compare_with_ties(
    decided,
    undecided,
    item => item.0,
    item => item.1,
  ) fails UnsortedScores { side: :new_list, index: 1 }
}

test "a gap excuses no unsorted score, and no repeated key" {
  gap = each(0.0, 1.0, F64.infinity())
  expect compare_scored<F64>("a 5, b 4, c 4.25", "a 5, b 4, c 3", gap, gap) fails UnsortedScores {
    side: :old_list,
    index: 2,
  }

  expect compare_scored<F64>("a 5", "a 5, b nan", gap, gap) fails UnsortedScores {
    side: :new_list,
    index: 1,
  }

  expect compare_scored<F64>("a 5, a 4", "a 5", gap, gap) fails DuplicateKey { side: :old_list, .. }
  expect ranks_with_gap([0.0 / 0.0], gap) == [1]
}

test "the old list's fault is named before the new list's, and a repeated key before a score" {
  gap: Gap? = each(none, 1.0)
  expect compare_with(gap, "a 5, b 4, c 6", "a 5, a 4") fails UnsortedScores {
    side: :old_list,
    index: 2,
  }

  expect compare_with(gap, "a 5, b 4, c 6, a 1", "a 5") fails DuplicateKey {
    side: :old_list,
    first_index: 0,
    second_index: 3,
  }
}

test "a number is a gap only if it's 0 or more" {
  for good in [0.0, 0.5, F64.infinity()] { expect Gap.of(good) == good }
  for bad in [-1e-60, F64.nan()] { expect Gap.of(bad) is none }
}

test "a negative gap, or one that isn't a number, panics as a bad decay does" {
  bad = each(-1.0, -5e-324, -F64.infinity(), 0.0 / 0.0)
  list = "a 5, b 4, c 3"
  sim.allow_panics(3)
  expect tasks.isolated(
    f: () => compare_scored<F64>(list, list, bad, 1.0).cuts
  ) fails tasks.StopReport { reason: :panic, .. }

  expect tasks.isolated(
    f: () => compare_scored<F64>(list, list, 1.0, bad).cuts
  ) fails tasks.StopReport { reason: :panic, .. }

  expect tasks.isolated(f: () => compare_words("a", "a").mean_overlap(bad)) fails tasks.StopReport {
    reason: :panic,
    ..,
  }
}

test "a negative gap panics even if it's too small for an F32" {
  (old_gap, new_gap) = each((-1e-60, 1.0), (1.0, -1e-60))
  sim.allow_panics(1)
  expect tasks.isolated(f: () => {
    compare_scored<F32>("a 5", "a 5", old_gap, new_gap).cuts
  }) fails tasks.StopReport { reason: :panic, .. }
}

test "a decay above 1 panics" {
  change = compare_words("a b c", "a b c")
  decay = F64(change.shared.size) / 2.0  // The compiler would refuse a plain 1.5.
  sim.allow_panics(1)
  expect tasks.isolated(f: () => change.mean_overlap(decay)) fails tasks.StopReport {
    reason: :panic,
    ..,
  }
}

test "building pair counts panics if one is negative, or if their total is too large" {
  (agreeing, reversed) = each((-1, 0), (Int.max_value(), 1))
  sim.allow_panics(1)
  expect tasks.isolated(f: () => PairCounts { agreeing, reversed }) fails tasks.StopReport {
    reason: :panic,
    ..,
  }
}
