// Whole comparisons of drawn lists agree with the slow model.

import random
import rankdiff
import ./helpers/drawn {
  FewScores, Score, Scores, compare_rows, expect_as_model, expect_gaps_as_model, hits_of, lists_of,
  without_ties,
}
import ./model { Row, model }

fn rescored(rows: [Row], factor: Int, offset: Int) -> List<Row> {
  rows.map(row => Row { ..row, score: row.score * factor + offset })
}

test "generated lists agree with the model" (all_scores: List<Scores>) {
  (old_rows, new_rows) = lists_of(all_scores)
  expect_as_model(compare_rows(old_rows, new_rows), old_rows, new_rows)
}

test "every two rankings of up to three items agree with the model" {
  choices: List<Score?> = [none, 0, 1, 2]
  options = choices.flat_map(old_score => choices.map(new_score => Scores { old_score, new_score }))
  for a in options {
    for b in options {
      for c in options {
        (old_rows, new_rows) = lists_of([a, b, c])
        expect_as_model(compare_rows(old_rows, new_rows), old_rows, new_rows)
      }
    }
  }
}

// Generated lists seldom have long runs of distinct ranks, or many cuts.
test "long lists that were lightly shuffled agree with the model" {
  var rng = random.new(each(1, 2, 3)), old_rows = List<Row>(), new_rows = List<Row>()
  for id in 0..150 {
    score = id + rng.below(3)
    if rng.below(10) > 0 { old_rows.push(Row { id, score }) }
    if rng.below(10) > 0 { new_rows.push(Row { id, score: score + rng.below(4) }) }
  }

  old_rows.sort_by(row => -row.score)
  new_rows.sort_by(row => -row.score)
  change = compare_rows(old_rows, new_rows)
  expect_as_model(change, old_rows, new_rows)
  expect change.cuts.size > 10 and change.pairs.reversed > 10
}

test "each list's scores may rise or fall, and are never compared across lists" (
  all_scores: List<Scores>,
) {
  (old_rows, new_rows) = lists_of(all_scores)
  change =
    compare_rows(rescored(old_rows, each(1, -1), 0), rescored(new_rows, each(3, -3), each(0, 100)))

  expect change == model(old_rows, new_rows)
}

test "lists without ties agree with the model" (all_scores: List<Scores>) {
  (old_rows, new_rows) = lists_of(all_scores)
  change = rankdiff.compare(old_rows, new_rows, row => row.id)
  expect_as_model(change, without_ties(old_rows), without_ties(new_rows))
}

// The scores are tenths, so rounding decides which neighbors are within a gap of 0.1.
test "generated lists with gaps agree with the model" (all_scores: FewScores) {
  (old_rows, new_rows) = lists_of(all_scores)
  for old_gap in [0.0, 0.1, 0.25, F64.infinity()] {
    for new_gap in [0.0, 1.0, 2.0] {
      expect_gaps_as_model(hits_of(old_rows, 0.1), hits_of(new_rows, -1.0), old_gap, new_gap)
      expect_gaps_as_model(
        hits_of(old_rows, F32(0.1)),
        hits_of(new_rows, F32(-1.0)),
        old_gap,
        new_gap,
      )
    }
  }
}
