// Which two scores are within a gap, for both widths of score.

import random
import rankdiff { Gap, PairCounts }
import ./helpers/drawn { compare_hits }
import ./helpers/written { both_ranks, compare_scored, movements, ranks_with_gap }
import ./model { Hit, are_near }

fn expect_near_scores_to_tie<S: Float + Number>(scores: [S], gap: Gap) {
  var sorted = scores.filter(score => not score.is_nan()).sorted()
  if each(false, true) { sorted.reverse() }

  hits = List.filled_by(sorted.size, id => Hit { id, score: sorted[id] })
  shared = compare_hits(hits, hits, gap, gap).shared
  for a in shared {
    for b in shared.filter(other => are_near(hits[a.key], hits[other.key], gap)) {
      expect a.old_rank == b.old_rank and a.old_shared_rank == b.old_shared_rank
      expect a.new_rank == b.new_rank and a.new_shared_rank == b.new_shared_rank
    }
  }
}

// Checks both kinds of rank in both lists. `own_gap` is what the caller's own check uses.
fn expect_tie_by_own_check<S: Float + Number>(a: S, b: S, own_gap: S, gap: Gap) {
  hits = [Hit { id: 0, score: a }, Hit { id: 1, score: b }]
  [second, first] =
    compare_hits(hits, hits.reversed(), gap, gap).shared else panic("two are shared")
  behind = if a == b or (a - b).abs() <= own_gap { 1 } else { 2 }
  expect second.old_rank == behind and second.old_shared_rank == behind
  expect first.new_rank == behind and first.new_shared_rank == behind
}

test "equal infinities tie, whatever the gap" {
  change = compare_scored<F64>("a inf, b inf, c 5, d 4.5", "b inf, a inf, c 5, d 2", 1.0, 1.0)
  expect both_ranks(change) == ([1, 1, 3, 3], [1, 1, 3, 4])
  expect movements(change) == [('d', -1)]
}

test "only an infinite gap spans an infinite difference" {
  (most, infinity) = (F64.max_value(), F64.infinity())
  expect ranks_with_gap([infinity, most, -most, -infinity], most) == [1, 2, 3, 4]
  expect ranks_with_gap([infinity, most, -most, -infinity], infinity) == [1, 1, 1, 1]
}

test "a difference is rounded as the scores' own type rounds it" {
  expect ranks_with_gap([1.1, 1.0], 0.1) == [1, 2]
  expect ranks_with_gap([1.0, -1e-20], 1.0) == [1, 1]
  expect ranks_with_gap([F32(1.0), F32(-1e-10)], 1.0) == [1, 1]
  expect ranks_with_gap([1.0, -1e-10], 1.0) == [1, 2]
  expect ranks_with_gap([5e-324, 0.0, -0.0], each(0.0, -0.0)) == [1, 2, 2]
}

test "F32 scores that are one gap apart tie" {
  change = compare_scored<F32>("a 0.2, b 0.1", "b 0.2, a 0.1", 0.1, 0.1)
  expect both_ranks(change) == ([1, 1], [1, 1])
  expect change.pairs == PairCounts { tied_in_both: 1 }
  expect change.moved().is_empty() and change.jumps().jumpers.is_empty()
  expect change.pairs.kendall_tau() is none and change.mean_overlap() == 1.0
}

test "F32 scores that are one gap apart tie among the shared items too" {
  change = compare_scored<F32>("a 0.2, b 0.1", "a 0.2, x 0.15, b 0.1", 0.1, 0.1)
  expect both_ranks(change) == ([1, 1], [1, 1]) and change.entrants[0].rank == 1
  expect change.shared.map(item => (item.old_shared_rank, item.new_shared_rank)) == [(1, 1), (1, 1)]
  expect change.pairs == PairCounts { tied_in_both: 1 } and change.cuts.is_empty()
  expect change.moved().is_empty() and change.jumps().jumpers.is_empty()
  expect change.displaced().is_empty()
}

test "F32 scores that differ by the next number above the gap don't tie" {
  for change in [
    compare_scored<F32>("a 0.1, b 0", "a 0.10000001, b 0", 0.1, 0.1),
    compare_scored<F32>("a 0, b 0.3", "a 0.70000005, b 0", 0.3, 0.7),
  ] {
    expect both_ranks(change) == ([1, 1], [1, 2])
    expect movements(change) == [('b', -1)]
  }
}

test "a gap that's too large for an F32 is infinite, and one that's too small is 0" {
  expect both_ranks(compare_scored<F32>("a inf, b 5", "a 1e-45, b 0", 1e300, 1e-60))
    == ([1, 1], [1, 2])

  // These two are just beyond the largest F32 and the smallest, and round to them.
  expect both_ranks(compare_scored<F32>("a inf, b 5", "a 1e-45, b 0", 3.4028235e38, 1e-45))
    == ([1, 2], [1, 1])
}

test "with F64 scores, a gap keeps all its digits" {
  change = compare_scored<F64>("a 0.1, b 0", "a 0.1000000001, b 0", 0.1, 0.1)
  expect both_ranks(change) == ([1, 1], [1, 2])
}

test "two items within the gap tie, whatever the floats" (scores: List<F64>, gap: Gap) {
  expect_near_scores_to_tie(scores, gap)
}

test "two items within the gap tie, whatever the F32s" (scores: List<F32>, gap: Gap) {
  expect_near_scores_to_tie(scores, gap)
}

// Each number is read from its digits, so this doesn't rest on converting one float to another.
test "two-decimal scores that are about a gap apart tie exactly when the caller's check says so" {
  wide = List.filled_by(101, n => "{n}e-2".to_float() else panic("it's a number"))
  narrow = List.filled_by(101, n => "{n}e-2".to_f32() else panic("it's a number"))
  for high in 1..100 {
    for low in 0..high {
      for gap in high - low - 1..=high - low + 1 {
        expect_tie_by_own_check(wide[high], wide[low], wide[gap], wide[gap])
        expect_tie_by_own_check(narrow[high], narrow[low], narrow[gap], wide[gap])
      }
    }
  }
}

// A generated gap is hardly ever this close to a difference.
test "a gap between two F32s of any size means the nearer one" {
  var rng = random.new(1)
  for _ in 0..1000 {
    low = F32.from_bits(u32(rng.below(F32.max_value().bits())))
    high = low.nextafter(F32.infinity())
    almost_half = 0.499 * F64(high - low)
    for score in [low, high] {
      expect_tie_by_own_check(score, 0.0, low, F64(low) + almost_half)
      expect_tie_by_own_check(score, 0.0, high, F64(high) - almost_half)
    }
  }
}
