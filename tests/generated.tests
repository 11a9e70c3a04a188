// Checks the package on drawn lists, against the slow model and against its own rules.

import random
import rankdiff { Jumps, PairCounts }
import ./helpers/drawn {
  FewScores, Score, Scores, compare_hits, compare_rows, expect_as_model, expect_gaps_as_model,
  hits_of, lists_of, without_ranks, without_ties,
}
import ./model { Hit, Row, model, shared_hits }

test "generated lists agree with the model" (all_scores: List<Scores>) {
  (old_rows, new_rows) = lists_of(all_scores)
  expect_as_model(compare_rows(old_rows, new_rows), old_rows, new_rows)
}

test "every two rankings of up to three items agree with the model" {
  choices: List<Score?> = [none, 0, 1, 2]
  options = choices.flat_map(old_score => choices.map(new_score => Scores { old_score, new_score }))
  for a in options {
    for b in options {
      for c in options {
        (old_rows, new_rows) = lists_of([a, b, c])
        expect_as_model(compare_rows(old_rows, new_rows), old_rows, new_rows)
      }
    }
  }
}

// Generated lists seldom have long runs of distinct ranks, or many cuts.
test "long lists that were lightly shuffled agree with the model" {
  var rng = random.new(each(1, 2, 3)), old_rows = List<Row>(), new_rows = List<Row>()
  for id in 0..150 {
    score = id + rng.below(3)
    if rng.below(10) > 0 { old_rows.push(Row { id, score }) }
    if rng.below(10) > 0 { new_rows.push(Row { id, score: score + rng.below(4) }) }
  }

  old_rows.sort_by(row => -row.score)
  new_rows.sort_by(row => -row.score)
  change = compare_rows(old_rows, new_rows)
  expect_as_model(change, old_rows, new_rows)
  expect change.cuts.size > 10 and change.pairs.reversed > 10
}

test "each list's scores may rise or fall, and are never compared across lists" (
  all_scores: List<Scores>,
) {
  (old_rows, new_rows) = lists_of(all_scores)
  change =
    compare_rows(rescored(old_rows, each(1, -1), 0), rescored(new_rows, each(3, -3), each(0, 100)))

  expect change == model(old_rows, new_rows)
}

fn rescored(rows: [Row], factor: Int, offset: Int) -> List<Row> {
  rows.map(row => Row { ..row, score: row.score * factor + offset })
}

test "lists without ties agree with the model" (all_scores: List<Scores>) {
  (old_rows, new_rows) = lists_of(all_scores)
  change = rankdiff.compare(old_rows, new_rows, row => row.id)
  expect_as_model(change, without_ties(old_rows), without_ties(new_rows))
}

test "swapping the lists swaps entrants with dropouts, and negates movements" (
  all_scores: List<Scores>,
) {
  (old_rows, new_rows) = lists_of(all_scores)
  forward = compare_rows(old_rows, new_rows)
  backward = compare_rows(new_rows, old_rows)
  expect forward.entrants == backward.dropouts and forward.dropouts == backward.entrants
  expect Map.of(forward.shared, item => (item.key, item.movement()))
    == Map.of(backward.shared, item => (item.key, -item.movement()))
}

test "an arrival or a departure changes no movement, pair count or cut" (
  all_scores: List<Scores>,
  score: Score,
) {
  measures = measures_of(all_scores)
  expect measures_of(all_scores + [Scores { old_score: none, new_score: score }]) == measures
  expect measures_of(all_scores + [Scores { old_score: score, new_score: none }]) == measures
}

fn measures_of(all_scores: [Scores]) -> (List<(Int, Int)>, PairCounts, List<Size>) {
  (old_rows, new_rows) = lists_of(all_scores)
  change = compare_rows(old_rows, new_rows)
  (change.shared.map(item => (item.key, item.movement())), change.pairs, change.cuts)
}

test "swapping the lists keeps the number of jumpers, and which are certain" (
  all_scores: List<Scores>,
) {
  (old_rows, new_rows) = lists_of(all_scores)
  forward = compare_rows(old_rows, new_rows).jumps()
  backward = compare_rows(new_rows, old_rows).jumps()
  expect forward.jumpers.size == backward.jumpers.size
  expect certain_ids(forward) == certain_ids(backward)
}

fn certain_ids(jumps: Jumps<Int>) -> Set<Int> {
  Set.of(jumps.jumpers.filter(jumper => jumper.is_certain).map(jumper => jumper.item.key))
}

test "an arrival or a departure changes no jump" (all_scores: List<Scores>, score: Score) {
  jumps = jumps_by_id(all_scores)
  expect jumps_by_id(all_scores + [Scores { old_score: none, new_score: score }]) == jumps
  expect jumps_by_id(all_scores + [Scores { old_score: score, new_score: none }]) == jumps
}

fn jumps_by_id(all_scores: [Scores]) -> (List<(Int, Int, Bool)>, List<(Int, Size, Size)>) {
  (old_rows, new_rows) = lists_of(all_scores)
  without_ranks(compare_rows(old_rows, new_rows).jumps())
}

// The scores are tenths, so rounding decides which neighbors are within a gap of 0.1.
test "generated lists with gaps agree with the model" (all_scores: FewScores) {
  (old_rows, new_rows) = lists_of(all_scores)
  for old_gap in [0.0, 0.1, 0.25, F64.infinity()] {
    for new_gap in [0.0, 1.0, 2.0] {
      expect_gaps_as_model(hits_of(old_rows, 0.1), hits_of(new_rows, -1.0), old_gap, new_gap)
      expect_gaps_as_model(
        hits_of(old_rows, F32(0.1)),
        hits_of(new_rows, F32(-1.0)),
        old_gap,
        new_gap,
      )
    }
  }
}

// Generated lists seldom have an entrant or a dropout that links two shared items.
test "shuffled lists with gaps agree with the model, and mirror when swapped" {
  var rng = random.new(each(1, 2, 3)), linked = 0
  for _ in 0..200 {
    var old_hits = List<Hit<F64>>(), new_hits = List<Hit<F64>>()
    for id in 0..12 {
      if rng.below(4) > 0 { old_hits.push(Hit { id, score: F64(rng.below(14)) }) }
      if rng.below(4) > 0 { new_hits.push(Hit { id, score: rng.float() }) }
    }

    old_hits.sort_by(hit => -hit.score)
    new_hits.sort_by(hit => hit.score)
    expect_gaps_as_model(old_hits, new_hits, 1.0, 0.1)

    forward = compare_hits(old_hits, new_hits, 1.0, 0.1)
    backward = compare_hits(new_hits, old_hits, 0.1, 1.0)
    expect forward.entrants == backward.dropouts and forward.dropouts == backward.entrants
    expect Map.of(forward.shared, item => (item.key, item.movement()))
      == Map.of(backward.shared, item => (item.key, -item.movement()))
    expect forward.jumps().jumpers.size == backward.jumps().jumpers.size
    expect certain_ids(forward.jumps()) == certain_ids(backward.jumps())

    linked += Int(forward.shared.any(a => forward.shared.any(b => {
      a.old_rank == b.old_rank and a.old_shared_rank != b.old_shared_rank
    })))
  }

  expect linked > 20
}

test "with gaps, entrants and dropouts change no movement, pair count, cut or jump" (
  all_scores: List<Scores>,
) {
  (old_rows, new_rows) = lists_of(all_scores)
  (old_hits, new_hits) = (hits_of(old_rows, 1.0), hits_of(new_rows, 1.0))
  whole = compare_hits(old_hits, new_hits, 1.0, 2.0)
  bare = compare_hits(shared_hits(old_hits, new_hits), shared_hits(new_hits, old_hits), 1.0, 2.0)
  expect whole.shared.map(item => item.movement()) == bare.shared.map(item => item.movement())
  expect whole.pairs == bare.pairs and whole.cuts == bare.cuts
  expect without_ranks(whole.jumps()) == without_ranks(bare.jumps())
}
