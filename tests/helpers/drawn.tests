// Makes lists from the values that a test draws, compares them, and checks them against the model.

import rankdiff { Comparison, Gap, Jumps, SharedItem }
import ../model {
  Climb, Hit, Row, model, model_climbs, model_fraction, model_mean, model_tau, model_with_gaps,
}

// What one item scored in each list that it's in. There are few scores, so that ties are common.
pub type Score = Int where 0 <= it <= 6
pub data Scores { old_score: Score?, new_score: Score? }

// The model of jumps takes exponential time.
pub type FewScores = List<Scores> where it.size <= 10

// Makes the old and the new list. Their tied items are in opposite orders, which mustn't matter.
pub fn lists_of(all_scores: [Scores]) -> (List<Row>, List<Row>) {
  var old_rows = List<Row>(), new_rows = List<Row>()
  for id, scores in all_scores {
    if scores.old_score is some(score) { old_rows.push(Row { id, score }) }
    if scores.new_score is some(score) { new_rows.push(Row { id, score }) }
  }

  (
    old_rows.sorted_by(row => (-row.score, row.id)),
    new_rows.sorted_by(row => (-row.score, -row.id)),
  )
}

pub fn without_ties(rows: [Row]) -> List<Row> {
  List.filled_by(rows.size, index => Row { id: rows[index].id, score: -index })
}

pub fn hits_of<S: Float + Number>(rows: [Row], unit: S) -> List<Hit<S>> {
  rows.map(row => Hit { id: row.id, score: S(row.score) * unit })
}

pub fn compare_rows(old_rows: [Row], new_rows: [Row]) -> Comparison<Int> {
  rankdiff.compare_with_ties(old_rows, new_rows, row => row.id, row => row.score)
}

pub fn compare_hits<S: Float + Number>(
  old_hits: [Hit<S>],
  new_hits: [Hit<S>],
  old_gap: Gap,
  new_gap: Gap,
) -> Comparison<Int> {
  rankdiff.compare_with_gaps(old_hits, new_hits, hit => hit.id, hit => hit.score, old_gap, new_gap)
}

// Checks the result's fields, and what its methods make of them.
pub fn expect_as_model(change: Comparison<Int>, old_rows: [Row], new_rows: [Row]) {
  expected = model(old_rows, new_rows)
  expect change == expected

  climbs = model_climbs(old_rows, new_rows)
  expect climbs_of(change.shared) == climbs
  expect climbs_of(change.moved()) == climbs.filter(climb => climb.movement != 0)
  expect climbs_of(change.displaced())
    == climbs.filter(climb => climb.movement == 0 and climb.displacement != 0)

  expect change.pairs.total() == climbs.size * (climbs.size - 1) / 2
  expect change.pairs.tied() == change.pairs.total() - change.pairs.agreeing - change.pairs.reversed
  match (change.pairs.kendall_tau(), model_tau(old_rows, new_rows)) {
    (some(tau), some(expected_tau)) => expect is_close(tau, expected_tau)
    (tau, expected_tau) => expect tau == expected_tau
  }

  expect change.overlaps.map(top => top.fraction()) == expected.overlaps.map(model_fraction)
  expect is_close(change.mean_overlap(), model_mean(expected.overlaps, 1.0))
  for decay in [0.0, 0.5, 0.9, 0.99] {
    expect is_close(change.mean_overlap(decay), model_mean(expected.overlaps, decay))
  }
}

fn climbs_of(shared: [SharedItem<Int>]) -> List<Climb> {
  shared.map(item => {
    Climb { id: item.key, movement: item.movement(), displacement: item.displacement() }
  })
}

// The model rounds at other steps than the package, so their last few digits may differ.
pub fn is_close(a: F64, b: F64) -> Bool { (a - b).abs() <= 1e-12 }

pub fn expect_gaps_as_model<S: Float + Number>(
  old_hits: [Hit<S>],
  new_hits: [Hit<S>],
  old_gap: Gap,
  new_gap: Gap,
) {
  (expected, expected_jumps) = model_with_gaps(old_hits, new_hits, old_gap, new_gap)
  change = compare_hits(old_hits, new_hits, old_gap, new_gap)
  expect change == expected
  expect without_ranks(change.jumps()) == without_ranks(expected_jumps)
}

pub fn without_ranks(jumps: Jumps<Int>) -> (List<(Int, Int, Bool)>, List<(Int, Size, Size)>) {
  (
    jumps.jumpers.map(jumper => (jumper.item.key, jumper.length, jumper.is_certain)),
    jumps.held.map(held => (held.item.key, held.passed_by_climbers, held.passed_by_fallers)),
  )
}
