// Checks the package on drawn lists, against the slow model and against its own rules.

import random
import rankdiff { Comparison, DuplicateKey, Gap, Jumps, PairCounts, UnsortedScores }
import ./helpers/drawn {
  FewScores, Score, Scores, compare_hits, compare_rows, expect_as_model, expect_gaps_as_model,
  hits_of, lists_of, without_ranks, without_ties,
}
import ./model { Hit, Row, are_near, model, shared_hits }

test "generated lists agree with the model" (all_scores: List<Scores>) {
  (old_rows, new_rows) = lists_of(all_scores)
  expect_as_model(compare_rows(old_rows, new_rows), old_rows, new_rows)
}

test "every two rankings of up to three items agree with the model" {
  choices: List<Score?> = [none, 0, 1, 2]
  options = choices.flat_map(old_score => choices.map(new_score => Scores { old_score, new_score }))
  for a in options {
    for b in options {
      for c in options {
        (old_rows, new_rows) = lists_of([a, b, c])
        expect_as_model(compare_rows(old_rows, new_rows), old_rows, new_rows)
      }
    }
  }
}

// Generated lists seldom have long runs of distinct ranks, or many cuts.
test "long lists that were lightly shuffled agree with the model" {
  var rng = random.new(each(1, 2, 3)), old_rows = List<Row>(), new_rows = List<Row>()
  for id in 0..150 {
    score = id + rng.below(3)
    if rng.below(10) > 0 { old_rows.push(Row { id, score }) }
    if rng.below(10) > 0 { new_rows.push(Row { id, score: score + rng.below(4) }) }
  }

  old_rows.sort_by(row => -row.score)
  new_rows.sort_by(row => -row.score)
  change = compare_rows(old_rows, new_rows)
  expect_as_model(change, old_rows, new_rows)
  expect change.cuts.size > 10 and change.pairs.reversed > 10
}

test "each list's scores may rise or fall, and are never compared across lists" (
  all_scores: List<Scores>,
) {
  (old_rows, new_rows) = lists_of(all_scores)
  change =
    compare_rows(rescored(old_rows, each(1, -1), 0), rescored(new_rows, each(3, -3), each(0, 100)))

  expect change == model(old_rows, new_rows)
}

fn rescored(rows: [Row], factor: Int, offset: Int) -> List<Row> {
  rows.map(row => Row { ..row, score: row.score * factor + offset })
}

test "lists without ties agree with the model" (all_scores: List<Scores>) {
  (old_rows, new_rows) = lists_of(all_scores)
  change = rankdiff.compare(old_rows, new_rows, row => row.id)
  expect_as_model(change, without_ties(old_rows), without_ties(new_rows))
}

test "swapping the lists swaps entrants with dropouts, and negates movements" (
  all_scores: List<Scores>,
) {
  (old_rows, new_rows) = lists_of(all_scores)
  forward = compare_rows(old_rows, new_rows)
  backward = compare_rows(new_rows, old_rows)
  expect forward.entrants == backward.dropouts and forward.dropouts == backward.entrants
  expect Map.of(forward.shared, item => (item.key, item.movement()))
    == Map.of(backward.shared, item => (item.key, -item.movement()))
}

test "an arrival or a departure changes no movement, pair count or cut" (
  all_scores: List<Scores>,
  score: Score,
) {
  measures = measures_of(all_scores)
  expect measures_of(all_scores + [Scores { old_score: none, new_score: score }]) == measures
  expect measures_of(all_scores + [Scores { old_score: score, new_score: none }]) == measures
}

fn measures_of(all_scores: [Scores]) -> (List<(Int, Int)>, PairCounts, List<Size>) {
  (old_rows, new_rows) = lists_of(all_scores)
  change = compare_rows(old_rows, new_rows)
  (change.shared.map(item => (item.key, item.movement())), change.pairs, change.cuts)
}

test "swapping the lists keeps the number of jumpers, and which are certain" (
  all_scores: List<Scores>,
) {
  (old_rows, new_rows) = lists_of(all_scores)
  forward = compare_rows(old_rows, new_rows).jumps()
  backward = compare_rows(new_rows, old_rows).jumps()
  expect forward.jumpers.size == backward.jumpers.size
  expect certain_ids(forward) == certain_ids(backward)
}

fn certain_ids(jumps: Jumps<Int>) -> Set<Int> {
  Set.of(jumps.jumpers.filter(jumper => jumper.is_certain).map(jumper => jumper.item.key))
}

test "an arrival or a departure changes no jump" (all_scores: List<Scores>, score: Score) {
  jumps = jumps_by_id(all_scores)
  expect jumps_by_id(all_scores + [Scores { old_score: none, new_score: score }]) == jumps
  expect jumps_by_id(all_scores + [Scores { old_score: score, new_score: none }]) == jumps
}

fn jumps_by_id(all_scores: [Scores]) -> (List<(Int, Int, Bool)>, List<(Int, Size, Size)>) {
  (old_rows, new_rows) = lists_of(all_scores)
  without_ranks(compare_rows(old_rows, new_rows).jumps())
}

// The scores are tenths, so rounding decides which neighbors are within a gap of 0.1.
test "generated lists with gaps agree with the model" (all_scores: FewScores) {
  (old_rows, new_rows) = lists_of(all_scores)
  for old_gap in [0.0, 0.1, 0.25, F64.infinity()] {
    for new_gap in [0.0, 1.0, 2.0] {
      expect_gaps_as_model(hits_of(old_rows, 0.1), hits_of(new_rows, -1.0), old_gap, new_gap)
      expect_gaps_as_model(
        hits_of(old_rows, F32(0.1)),
        hits_of(new_rows, F32(-1.0)),
        old_gap,
        new_gap,
      )
    }
  }
}

// Generated lists seldom have an entrant or a dropout that links two shared items.
test "shuffled lists with gaps agree with the model, and mirror when swapped" {
  var rng = random.new(each(1, 2, 3)), linked = 0
  for _ in 0..200 {
    var old_hits = List<Hit<F64>>(), new_hits = List<Hit<F64>>()
    for id in 0..12 {
      if rng.below(4) > 0 { old_hits.push(Hit { id, score: F64(rng.below(14)) }) }
      if rng.below(4) > 0 { new_hits.push(Hit { id, score: rng.float() }) }
    }

    old_hits.sort_by(hit => -hit.score)
    new_hits.sort_by(hit => hit.score)
    expect_gaps_as_model(old_hits, new_hits, 1.0, 0.1)

    forward = compare_hits(old_hits, new_hits, 1.0, 0.1)
    backward = compare_hits(new_hits, old_hits, 0.1, 1.0)
    expect forward.entrants == backward.dropouts and forward.dropouts == backward.entrants
    expect Map.of(forward.shared, item => (item.key, item.movement()))
      == Map.of(backward.shared, item => (item.key, -item.movement()))
    expect forward.jumps().jumpers.size == backward.jumps().jumpers.size
    expect certain_ids(forward.jumps()) == certain_ids(backward.jumps())

    linked += Int(forward.shared.any(a => forward.shared.any(b => {
      a.old_rank == b.old_rank and a.old_shared_rank != b.old_shared_rank
    })))
  }

  expect linked > 20
}

test "with gaps, entrants and dropouts change no movement, pair count, cut or jump" (
  all_scores: List<Scores>,
) {
  (old_rows, new_rows) = lists_of(all_scores)
  (old_hits, new_hits) = (hits_of(old_rows, 1.0), hits_of(new_rows, 1.0))
  whole = compare_hits(old_hits, new_hits, 1.0, 2.0)
  bare = compare_hits(shared_hits(old_hits, new_hits), shared_hits(new_hits, old_hits), 1.0, 2.0)
  expect whole.shared.map(item => item.movement()) == bare.shared.map(item => item.movement())
  expect whole.pairs == bare.pairs and whole.cuts == bare.cuts
  expect without_ranks(whole.jumps()) == without_ranks(bare.jumps())
}

test "two items within the gap tie, whatever the floats" (scores: List<F64>, gap: Gap) {
  expect_near_scores_to_tie(scores, gap)
}

test "two items within the gap tie, whatever the F32s" (scores: List<F32>, gap: Gap) {
  expect_near_scores_to_tie(scores, gap)
}

fn expect_near_scores_to_tie<S: Float + Number>(scores: [S], gap: Gap) {
  var sorted = scores.filter(score => not score.is_nan()).sorted()
  if each(false, true) { sorted.reverse() }

  hits = List.filled_by(sorted.size, id => Hit { id, score: sorted[id] })
  shared = compare_hits(hits, hits, gap, gap).shared
  for a in shared {
    for b in shared.filter(other => are_near(hits[a.key], hits[other.key], gap)) {
      expect a.old_rank == b.old_rank and a.old_shared_rank == b.old_shared_rank
      expect a.new_rank == b.new_rank and a.new_shared_rank == b.new_shared_rank
    }
  }
}

// Checks both kinds of rank in both lists. `own_gap` is what the caller's own check uses.
fn expect_tie_by_own_check<S: Float + Number>(a: S, b: S, own_gap: S, gap: Gap) {
  hits = [Hit { id: 0, score: a }, Hit { id: 1, score: b }]
  [second, first] =
    compare_hits(hits, hits.reversed(), gap, gap).shared else panic("two are shared")
  behind = if a == b or (a - b).abs() <= own_gap { 1 } else { 2 }
  expect second.old_rank == behind and second.old_shared_rank == behind
  expect first.new_rank == behind and first.new_shared_rank == behind
}

// Each number is read from its digits, so this doesn't rest on converting one float to another.
test "two-decimal scores that are about a gap apart tie exactly when the caller's check says so" {
  wide = List.filled_by(101, n => "{n}e-2".to_float() else panic("it's a number"))
  narrow = List.filled_by(101, n => "{n}e-2".to_f32() else panic("it's a number"))
  for high in 1..100 {
    for low in 0..high {
      for gap in high - low - 1..=high - low + 1 {
        expect_tie_by_own_check(wide[high], wide[low], wide[gap], wide[gap])
        expect_tie_by_own_check(narrow[high], narrow[low], narrow[gap], wide[gap])
      }
    }
  }
}

// A generated gap is hardly ever this close to a difference.
test "a gap between two F32s of any size means the nearer one" {
  var rng = random.new(1)
  for _ in 0..1000 {
    low = F32.from_bits(u32(rng.below(F32.max_value().bits())))
    high = low.nextafter(F32.infinity())
    almost_half = 0.499 * F64(high - low)
    for score in [low, high] {
      expect_tie_by_own_check(score, 0.0, low, F64(low) + almost_half)
      expect_tie_by_own_check(score, 0.0, high, F64(high) - almost_half)
    }
  }
}

type Outcome = compared(Comparison<Int>) | repeated(DuplicateKey) | unsorted(UnsortedScores)

fn outcome<S: Float + Number>(old_hits: [Hit<S>], new_hits: [Hit<S>], gap: Gap?) -> Outcome {
  Outcome.compared(match gap {
    some(both) => compare_hits(old_hits, new_hits, both, both)
    none => rankdiff.compare_with_ties(old_hits, new_hits, hit => hit.id, hit => hit.score)
  }) catch e {
    match e {
      DuplicateKey(repeat) => :repeated(repeat)
      UnsortedScores(unsorted) => :unsorted(unsorted)
    }
  }
}

test "gaps of 0 change no answer, and no gap changes a refusal" {
  expect_outcomes_as_with_ties(5e-324)
  expect_outcomes_as_with_ties(F32(1e-45))
}

fn expect_outcomes_as_with_ties<S: Float + Number>(smallest: S) {
  scores: List<S> = [0.0, -0.0, smallest, 1.0, 1.5, S.infinity(), -S.infinity(), S.nan()]
  var rng = random.new(1), refused = 0
  for _ in 0..3000 {
    old_hits =
      List.filled_by(rng.below(5), _ => Hit { id: rng.below(7), score: scores[rng.below(8)] })
    new_hits =
      List.filled_by(rng.below(5), _ => Hit { id: rng.below(7), score: scores[rng.below(8)] })
    expected = outcome(old_hits, new_hits, none)
    expect outcome(old_hits, new_hits, 0.0) == expected
    for gap in [1.0, F64.infinity()] {
      with_gap = outcome(old_hits, new_hits, gap)
      if expected is :compared(_) {
        expect with_gap is :compared(_)
      } else {
        expect with_gap == expected
      }
    }

    refused += Int(expected is not :compared(_))
  }

  expect 500 < refused < 2500
}
