// An arrival or a departure alone never counts as others moving.

import rankdiff { Overlap, PairCounts }
import ./helpers/drawn {
  Score, Scores, compare_hits, compare_rows, hits_of, lists_of, without_ranks,
}
import ./helpers/written { both_ranks, compare_scored, jumps_text, movements }
import ./model { shared_hits }

fn measures_of(all_scores: [Scores]) -> (List<(Int, Int)>, PairCounts, List<Size>) {
  (old_rows, new_rows) = lists_of(all_scores)
  change = compare_rows(old_rows, new_rows)
  (change.shared.map(item => (item.key, item.movement())), change.pairs, change.cuts)
}

fn jumps_by_id(all_scores: [Scores]) -> (List<(Int, Int, Bool)>, List<(Int, Size, Size)>) {
  (old_rows, new_rows) = lists_of(all_scores)
  without_ranks(compare_rows(old_rows, new_rows).jumps())
}

test "an entrant or a dropout that links two shared items only displaces one" {
  arrival = compare_scored<F64>("a 10, b 9", "a 10, x 9.5, b 9", 0.5, 0.5)
  expect both_ranks(arrival) == ([1, 2], [1, 1]) and arrival.entrants[0].rank == 1
  expect arrival.displaced().map(item => (item.key, item.displacement())) == [('b', 1)]
  expect arrival.overlaps[0] == Overlap { depth: 1, in_old: 1, in_new: 3, in_both: 1 }

  departure = compare_scored<F64>("a 10, y 9.5, b 9", "a 10, b 9", 0.5, 0.5)
  expect both_ranks(departure) == ([1, 1], [1, 2]) and departure.dropouts[0].rank == 1
  expect departure.displaced().map(item => (item.key, item.displacement())) == [('b', -1)]

  for change in [arrival, departure] {
    expect change.moved().is_empty() and change.jumps().jumpers.is_empty()
    expect change.pairs == PairCounts { agreeing: 1 } and change.cuts == [1]
  }
}

test "an entrant or a dropout that links two shared items doesn't hide their reversal" {
  change = compare_scored<F64>("a 10, y 9.5, b 9", "b 10, x 9.5, a 9", 0.5, 0.5)
  expect both_ranks(change) == ([1, 1], [1, 1])
  expect change.dropouts[0].rank == 1 and change.entrants[0].rank == 1
  expect movements(change) == [('b', 1), ('a', -1)]
  expect change.pairs == PairCounts { reversed: 1 }
  expect jumps_text(change) == "b +1? | a 1/0"
}

test "an arrival or a departure changes no movement, pair count or cut" (
  all_scores: List<Scores>,
  score: Score,
) {
  measures = measures_of(all_scores)
  expect measures_of(all_scores + [Scores { old_score: none, new_score: score }]) == measures
  expect measures_of(all_scores + [Scores { old_score: score, new_score: none }]) == measures
}

test "an arrival or a departure changes no jump" (all_scores: List<Scores>, score: Score) {
  jumps = jumps_by_id(all_scores)
  expect jumps_by_id(all_scores + [Scores { old_score: none, new_score: score }]) == jumps
  expect jumps_by_id(all_scores + [Scores { old_score: score, new_score: none }]) == jumps
}

test "with gaps, entrants and dropouts change no movement, pair count, cut or jump" (
  all_scores: List<Scores>,
) {
  (old_rows, new_rows) = lists_of(all_scores)
  (old_hits, new_hits) = (hits_of(old_rows, 1.0), hits_of(new_rows, 1.0))
  whole = compare_hits(old_hits, new_hits, 1.0, 2.0)
  bare = compare_hits(shared_hits(old_hits, new_hits), shared_hits(new_hits, old_hits), 1.0, 2.0)
  expect whole.shared.map(item => item.movement()) == bare.shared.map(item => item.movement())
  expect whole.pairs == bare.pairs and whole.cuts == bare.cuts
  expect without_ranks(whole.jumps()) == without_ranks(bare.jumps())
}
