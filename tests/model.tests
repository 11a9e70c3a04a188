// Checks the package against a slow model, which works from the scores alone and calls none of the
// package's code.

import random
import rankdiff {
  Comparison, DuplicateKey, Gap, HeldItem, Jumper, Jumps, Overlap, PairCounts, SharedItem,
  UnsharedItem, UnsortedScores,
}

// A higher score is better.
data Row { id: Int, score: Int }

// What one item scored in each list that it's in. There are few scores, so that ties are common.
type Score = Int where 0 <= it <= 6
data Scores { old_score: Score?, new_score: Score? }

// Makes the old and the new list. Their tied items are in opposite orders, which mustn't matter.
fn lists_of(all_scores: [Scores]) -> (List<Row>, List<Row>) {
  var old_rows = List<Row>(), new_rows = List<Row>()
  for id, scores in all_scores {
    if scores.old_score is some(score) { old_rows.push(Row { id, score }) }
    if scores.new_score is some(score) { new_rows.push(Row { id, score }) }
  }

  (
    old_rows.sorted_by(row => (-row.score, row.id)),
    new_rows.sorted_by(row => (-row.score, -row.id)),
  )
}

fn compare_rows(old_rows: [Row], new_rows: [Row]) -> Comparison<Int> {
  rankdiff.compare_with_ties(old_rows, new_rows, row => row.id, row => row.score)
}

fn index_in(rows: [Row], id: Int) -> Size {
  rows.find_where(row => row.id == id) else panic("the list has this item")
}

fn score_in(rows: [Row], id: Int) -> Int { rows[index_in(rows, id)].score }

fn rank_in(rows: [Row], id: Int) -> Size {
  score = score_in(rows, id)
  1 + rows.count(row => row.score > score)
}

fn has_id(rows: [Row], id: Int) -> Bool { rows.any(row => row.id == id) }

fn model_unshared(rows: [Row], others: [Row]) -> List<UnsharedItem<Int>> {
  rows.filter(row => not has_id(others, row.id)).map(row => {
    UnsharedItem { key: row.id, index: index_in(rows, row.id), rank: rank_in(rows, row.id) }
  })
}

fn model_pairs(old_shared: [Row], new_shared: [Row]) -> PairCounts {
  var pairs = PairCounts {}
  for at, a in old_shared {
    for b in old_shared[..at] {
      old_order = (a.score - b.score).sign()
      new_order = (score_in(new_shared, a.id) - score_in(new_shared, b.id)).sign()
      match (old_order, new_order) {
        (0, 0) => pairs.tied_in_both += 1
        (0, _) => pairs.tied_in_old_only += 1
        (_, 0) => pairs.tied_in_new_only += 1
        else => if old_order == new_order { pairs.agreeing += 1 } else { pairs.reversed += 1 }
      }
    }
  }

  pairs
}

fn model_overlaps(old_rows: [Row], new_rows: [Row]) -> List<Overlap> {
  var overlaps = List<Overlap>()
  for depth in 1..=max(old_rows.size, new_rows.size) {
    old_top = old_rows.filter(row => rank_in(old_rows, row.id) <= depth)
    new_top = new_rows.filter(row => rank_in(new_rows, row.id) <= depth)
    in_both = old_top.count(row => has_id(new_top, row.id))
    overlaps.push(Overlap { depth, in_old: old_top.size, in_new: new_top.size, in_both })
  }

  overlaps
}

fn model_cuts(old_shared: [Row], new_shared: [Row]) -> List<Size> {
  var cuts = List<Size>()
  for cut in 1..new_shared.size {
    is_uncrossed = new_shared[..cut].all(above => new_shared[cut..].all(below => {
      above.score > below.score and score_in(old_shared, above.id) > score_in(old_shared, below.id)
    }))

    if is_uncrossed { cuts.push(cut) }
  }

  cuts
}

fn model(old_rows: [Row], new_rows: [Row]) -> Comparison<Int> {
  old_shared = old_rows.filter(row => has_id(new_rows, row.id))
  new_shared = new_rows.filter(row => has_id(old_rows, row.id))
  Comparison {
    shared: new_shared.map(row => SharedItem {
      key: row.id,
      old_index: index_in(old_rows, row.id),
      new_index: index_in(new_rows, row.id),
      old_rank: rank_in(old_rows, row.id),
      new_rank: rank_in(new_rows, row.id),
      old_shared_rank: rank_in(old_shared, row.id),
      new_shared_rank: rank_in(new_shared, row.id),
    }),
    entrants: model_unshared(new_rows, old_rows),
    dropouts: model_unshared(old_rows, new_rows),
    pairs: model_pairs(old_shared, new_shared),
    overlaps: model_overlaps(old_rows, new_rows),
    cuts: model_cuts(old_shared, new_shared),
  }
}

// How many of the rows that are ahead of `id` are in the other list, and how many aren't.
fn ahead_of(id: Int, rows: [Row], others: [Row]) -> (Int, Int) {
  ahead = rows.filter(row => row.score > score_in(rows, id))
  (ahead.count(row => has_id(others, row.id)), ahead.count(row => not has_id(others, row.id)))
}

data Climb { id: Int, movement: Int, displacement: Int }

fn model_climbs(old_rows: [Row], new_rows: [Row]) -> List<Climb> {
  new_rows.filter(row => has_id(old_rows, row.id)).map(row => {
    (shared_in_old, dropouts) = ahead_of(row.id, old_rows, new_rows)
    (shared_in_new, entrants) = ahead_of(row.id, new_rows, old_rows)
    Climb { id: row.id, movement: shared_in_old - shared_in_new, displacement: dropouts - entrants }
  })
}

fn climbs_of(shared: [SharedItem<Int>]) -> List<Climb> {
  shared.map(item => {
    Climb { id: item.key, movement: item.movement(), displacement: item.displacement() }
  })
}

// Tau-b is the correlation of the signs that the two lists give to each ordered pair.
fn model_tau(old_rows: [Row], new_rows: [Row]) -> F64? {
  scores = new_rows
    .filter(row => has_id(old_rows, row.id))
    .map(row => (score_in(old_rows, row.id), row.score))
  signs = scores.flat_map(a => scores.map(b => ((a.0 - b.0).sign(), (a.1 - b.1).sign())))
  old_length = F64(signs.sum(pair => pair.0 * pair.0)).sqrt()
  new_length = F64(signs.sum(pair => pair.1 * pair.1)).sqrt()
  if old_length == 0.0 or new_length == 0.0 { return none }
  F64(signs.sum(pair => pair.0 * pair.1)) / old_length / new_length
}

// The items that are in both tops, over the tops' mean size.
fn model_fraction(top: Overlap) -> F64 { F64(top.in_both) / (F64(top.in_old + top.in_new) / 2.0) }

fn model_mean(overlaps: [Overlap], decay: F64) -> F64 {
  if overlaps.is_empty() { return 1.0 }
  total = overlaps.sum(top => decay.powi(top.depth - 1) * model_fraction(top))
  total / overlaps.sum(top => decay.powi(top.depth - 1))
}

// The model rounds at other steps than the package, so their last few digits may differ.
fn is_close(a: F64, b: F64) -> Bool { (a - b).abs() <= 1e-12 }

// Checks the result's fields, and what its methods make of them.
fn expect_as_model(change: Comparison<Int>, old_rows: [Row], new_rows: [Row]) {
  expected = model(old_rows, new_rows)
  expect change == expected

  climbs = model_climbs(old_rows, new_rows)
  expect climbs_of(change.shared) == climbs
  expect climbs_of(change.moved()) == climbs.filter(climb => climb.movement != 0)
  expect climbs_of(change.displaced())
    == climbs.filter(climb => climb.movement == 0 and climb.displacement != 0)

  expect change.pairs.total() == climbs.size * (climbs.size - 1) / 2
  expect change.pairs.tied() == change.pairs.total() - change.pairs.agreeing - change.pairs.reversed
  match (change.pairs.kendall_tau(), model_tau(old_rows, new_rows)) {
    (some(tau), some(expected_tau)) => expect is_close(tau, expected_tau)
    (tau, expected_tau) => expect tau == expected_tau
  }

  expect change.overlaps.map(top => top.fraction()) == expected.overlaps.map(model_fraction)
  expect is_close(change.mean_overlap(), model_mean(expected.overlaps, 1.0))
  for decay in [0.0, 0.5, 0.9, 0.99] {
    expect is_close(change.mean_overlap(decay), model_mean(expected.overlaps, decay))
  }
}

test "generated lists agree with the model" (all_scores: List<Scores>) {
  (old_rows, new_rows) = lists_of(all_scores)
  expect_as_model(compare_rows(old_rows, new_rows), old_rows, new_rows)
}

test "every two rankings of up to three items agree with the model" {
  choices: List<Score?> = [none, 0, 1, 2]
  options = choices.flat_map(old_score => choices.map(new_score => Scores { old_score, new_score }))
  for a in options {
    for b in options {
      for c in options {
        (old_rows, new_rows) = lists_of([a, b, c])
        expect_as_model(compare_rows(old_rows, new_rows), old_rows, new_rows)
      }
    }
  }
}

// Generated lists seldom have long runs of distinct ranks, or many cuts.
test "long lists that were lightly shuffled agree with the model" {
  var rng = random.new(each(1, 2, 3)), old_rows = List<Row>(), new_rows = List<Row>()
  for id in 0..150 {
    score = id + rng.below(3)
    if rng.below(10) > 0 { old_rows.push(Row { id, score }) }
    if rng.below(10) > 0 { new_rows.push(Row { id, score: score + rng.below(4) }) }
  }

  old_rows.sort_by(row => -row.score)
  new_rows.sort_by(row => -row.score)
  change = compare_rows(old_rows, new_rows)
  expect_as_model(change, old_rows, new_rows)
  expect change.cuts.size > 10 and change.pairs.reversed > 10
}

test "each list's scores may rise or fall, and are never compared across lists" (
  all_scores: List<Scores>,
) {
  (old_rows, new_rows) = lists_of(all_scores)
  change =
    compare_rows(rescored(old_rows, each(1, -1), 0), rescored(new_rows, each(3, -3), each(0, 100)))

  expect change == model(old_rows, new_rows)
}

fn rescored(rows: [Row], factor: Int, offset: Int) -> List<Row> {
  rows.map(row => Row { ..row, score: row.score * factor + offset })
}

test "lists without ties agree with the model" (all_scores: List<Scores>) {
  (old_rows, new_rows) = lists_of(all_scores)
  change = rankdiff.compare(old_rows, new_rows, row => row.id)
  expect_as_model(change, without_ties(old_rows), without_ties(new_rows))
}

fn without_ties(rows: [Row]) -> List<Row> {
  List.filled_by(rows.size, index => Row { id: rows[index].id, score: -index })
}

test "swapping the lists swaps entrants with dropouts, and negates movements" (
  all_scores: List<Scores>,
) {
  (old_rows, new_rows) = lists_of(all_scores)
  forward = compare_rows(old_rows, new_rows)
  backward = compare_rows(new_rows, old_rows)
  expect forward.entrants == backward.dropouts and forward.dropouts == backward.entrants
  expect Map.of(forward.shared, item => (item.key, item.movement()))
    == Map.of(backward.shared, item => (item.key, -item.movement()))
}

test "an arrival or a departure changes no movement, pair count or cut" (
  all_scores: List<Scores>,
  score: Score,
) {
  measures = measures_of(all_scores)
  expect measures_of(all_scores + [Scores { old_score: none, new_score: score }]) == measures
  expect measures_of(all_scores + [Scores { old_score: score, new_score: none }]) == measures
}

fn measures_of(all_scores: [Scores]) -> (List<(Int, Int)>, PairCounts, List<Size>) {
  (old_rows, new_rows) = lists_of(all_scores)
  change = compare_rows(old_rows, new_rows)
  (change.shared.map(item => (item.key, item.movement())), change.pairs, change.cuts)
}

test "tau is from -1 to 1, and the same both ways" (all_scores: List<Scores>) {
  (old_rows, new_rows) = lists_of(all_scores)
  tau = compare_rows(old_rows, new_rows).pairs.kendall_tau()
  expect tau == compare_rows(new_rows, old_rows).pairs.kendall_tau()
  if tau is some(value) { expect -1.0 <= value <= 1.0 }
}

test "the mean overlap is from 0 to 1, the same both ways, and 1 for equal lists" (
  all_scores: List<Scores>,
  decay: rankdiff.Decay,
) {
  (old_rows, new_rows) = lists_of(all_scores)
  mean = compare_rows(old_rows, new_rows).mean_overlap(decay)
  expect 0.0 <= mean <= 1.0
  expect mean == compare_rows(new_rows, old_rows).mean_overlap(decay)
  expect compare_rows(old_rows, old_rows).mean_overlap(decay) == 1.0
}

test "the mean overlap agrees with the model at any decay" (
  all_scores: List<Scores>,
  decay: rankdiff.Decay,
) {
  (old_rows, new_rows) = lists_of(all_scores)
  mean = compare_rows(old_rows, new_rows).mean_overlap(decay)
  expect is_close(mean, model_mean(model_overlaps(old_rows, new_rows), decay))
}

fn stand_as_they_stood(a: SharedItem<Int>, b: SharedItem<Int>) -> Bool {
  (a.old_rank - b.old_rank).sign() == (a.new_rank - b.new_rank).sign()
}

// Lists every set of which each two items stand as they stood, and keeps the largest.
fn largest_sets(shared: [SharedItem<Int>]) -> List<List<SharedItem<Int>>> {
  var sets: List<List<SharedItem<Int>>> = [[]]
  for item in shared {
    fitting = sets.filter(set => set.all(other => stand_as_they_stood(item, other)))
    sets.append(fitting.map(set => set + [item]))
  }

  most = sets.map(set => set.size).max()
  sets.filter(set => set.size == most)
}

fn total_movement(set: [SharedItem<Int>]) -> Int {
  set.sum(item => (item.old_shared_rank - item.new_shared_rank).abs())
}

fn model_held(
  shared: [SharedItem<Int>],
  largest: [List<SharedItem<Int>>],
) -> List<SharedItem<Int>> {
  least = largest.map(set => total_movement(set)).min()
  var choices = largest.filter(set => total_movement(set) == least)
  for item in shared.sorted_by(item => (item.old_rank, item.new_rank)) {
    if choices.any(set => set.has(item)) { choices.retain(set => set.has(item)) }
  }

  [held] = choices else panic("the rules leave one set")
  held
}

fn model_jumps(old_rows: [Row], new_rows: [Row]) -> Jumps<Int> {
  shared = model(old_rows, new_rows).shared
  largest = largest_sets(shared)
  held = model_held(shared, largest)
  jumpers = shared.filter(item => not held.has(item))
  Jumps {
    jumpers: jumpers
      .map(item => Jumper {
        item,
        length: held.sum(other => passing(item, other)),
        is_certain: not largest.any(set => set.has(item)),
      })
      .sorted_by(jumper => (-jumper.length.abs(), jumper.item.new_index)),
    held: held.map(item => HeldItem {
      item,
      passed_by_climbers: jumpers.count(other => passing(other, item) == 1),
      passed_by_fallers: jumpers.count(other => passing(other, item) == -1),
    }),
  }
}

// This is 1 if `a` climbed past `b`, -1 if it fell past it, and otherwise 0.
fn passing(a: SharedItem<Int>, b: SharedItem<Int>) -> Int {
  ((a.old_rank - b.old_rank).sign() - (a.new_rank - b.new_rank).sign()).sign()
}

// The model of jumps takes exponential time.
type FewScores = List<Scores> where it.size <= 10

test "the jumps of generated lists agree with the model" (all_scores: FewScores) {
  (old_rows, new_rows) = lists_of(all_scores)
  expect compare_rows(old_rows, new_rows).jumps() == model_jumps(old_rows, new_rows)
  expect rankdiff.compare(old_rows, new_rows, row => row.id).jumps()
    == model_jumps(without_ties(old_rows), without_ties(new_rows))
}

// Few generated lists have many shared items, or several largest sets that moved equally.
test "the jumps of shuffled lists agree with the model, with many ties or few" {
  score_count = each(2, 3, 4, 6, 100)
  var rng = random.new(score_count)
  for round in 0..400 {
    ids = List.filled_by(4 + round % 9, id => id)
    old_rows = ids.map(id => Row { id, score: rng.below(score_count) }).sorted_by(row => -row.score)
    var new_rows = ids.map(id => Row { id, score: rng.below(score_count) })
    rng.shuffle(edit new_rows)
    new_rows.sort_by(row => -row.score)
    expect compare_rows(old_rows, new_rows).jumps() == model_jumps(old_rows, new_rows)
  }
}

test "without its jumpers, a change has no movement, and no pair that's reversed or newly tied" (
  all_scores: List<Scores>,
) {
  (old_rows, new_rows) = lists_of(all_scores)
  jumps = compare_rows(old_rows, new_rows).jumps()
  ids = jumps.jumpers.map(jumper => jumper.item.key)
  rest = compare_rows(
    old_rows.filter(row => not ids.has(row.id)),
    new_rows.filter(row => not ids.has(row.id)),
  )

  expect rest.shared.map(item => item.key) == jumps.held.map(held => held.item.key)
  expect rest.moved().is_empty()
  expect rest.pairs.agreeing + rest.pairs.tied_in_both == rest.pairs.total()
}

test "swapping the lists keeps the number of jumpers, and which are certain" (
  all_scores: List<Scores>,
) {
  (old_rows, new_rows) = lists_of(all_scores)
  forward = compare_rows(old_rows, new_rows).jumps()
  backward = compare_rows(new_rows, old_rows).jumps()
  expect forward.jumpers.size == backward.jumpers.size
  expect certain_ids(forward) == certain_ids(backward)
}

fn certain_ids(jumps: Jumps<Int>) -> Set<Int> {
  Set.of(jumps.jumpers.filter(jumper => jumper.is_certain).map(jumper => jumper.item.key))
}

test "an arrival or a departure changes no jump" (all_scores: List<Scores>, score: Score) {
  jumps = jumps_by_id(all_scores)
  expect jumps_by_id(all_scores + [Scores { old_score: none, new_score: score }]) == jumps
  expect jumps_by_id(all_scores + [Scores { old_score: score, new_score: none }]) == jumps
}

fn jumps_by_id(all_scores: [Scores]) -> (List<(Int, Int, Bool)>, List<(Int, Size, Size)>) {
  (old_rows, new_rows) = lists_of(all_scores)
  without_ranks(compare_rows(old_rows, new_rows).jumps())
}

fn without_ranks(jumps: Jumps<Int>) -> (List<(Int, Int, Bool)>, List<(Int, Size, Size)>) {
  (
    jumps.jumpers.map(jumper => (jumper.item.key, jumper.length, jumper.is_certain)),
    jumps.held.map(held => (held.item.key, held.passed_by_climbers, held.passed_by_fallers)),
  )
}

data Hit<S: Float + Number> { id: Int, score: S }

fn compare_hits<S: Float + Number>(
  old_hits: [Hit<S>],
  new_hits: [Hit<S>],
  old_gap: Gap,
  new_gap: Gap,
) -> Comparison<Int> {
  rankdiff.compare_with_gaps(old_hits, new_hits, hit => hit.id, hit => hit.score, old_gap, new_gap)
}

fn hits_of<S: Float + Number>(rows: [Row], unit: S) -> List<Hit<S>> {
  rows.map(row => Hit { id: row.id, score: S(row.score) * unit })
}

// The caller's own check, with the gap written as a score.
fn are_near<S: Float + Number>(a: Hit<S>, b: Hit<S>, gap: Gap) -> Bool {
  a.score == b.score or (a.score - b.score).abs() <= S(gap)
}

// Gives each tie a whole score of its own. It joins any two near hits, and not only neighbors.
fn chained<S: Float + Number>(hits: [Hit<S>], gap: Gap) -> List<Row> {
  var rows = List.filled_by(hits.size, at => Row { id: hits[at].id, score: -at })
  for j, later in hits {
    for i, earlier in hits[..j] {
      if are_near(earlier, later, gap) { rows[j].score = max(rows[j].score, rows[i].score) }
    }
  }

  rows
}

fn shared_hits<S: Float + Number>(hits: [Hit<S>], others: [Hit<S>]) -> List<Hit<S>> {
  hits.filter(hit => others.any(other => other.id == hit.id))
}

// What concerns only the shared items is what the model says of the lists without the others.
fn expect_gaps_as_model<S: Float + Number>(
  old_hits: [Hit<S>],
  new_hits: [Hit<S>],
  old_gap: Gap,
  new_gap: Gap,
) {
  old_shared = chained(shared_hits(old_hits, new_hits), old_gap)
  new_shared = chained(shared_hits(new_hits, old_hits), new_gap)
  var expected = model(chained(old_hits, old_gap), chained(new_hits, new_gap))
  expected.pairs = model_pairs(old_shared, new_shared)
  expected.cuts = model_cuts(old_shared, new_shared)
  for edit item in expected.shared {
    item.old_shared_rank = rank_in(old_shared, item.key)
    item.new_shared_rank = rank_in(new_shared, item.key)
  }

  change = compare_hits(old_hits, new_hits, old_gap, new_gap)
  expect change == expected
  expect without_ranks(change.jumps()) == without_ranks(model_jumps(old_shared, new_shared))
}

// The scores are tenths, so rounding decides which neighbors are within a gap of 0.1.
test "generated lists with gaps agree with the model" (all_scores: FewScores) {
  (old_rows, new_rows) = lists_of(all_scores)
  for old_gap in [0.0, 0.1, 0.25, F64.infinity()] {
    for new_gap in [0.0, 1.0, 2.0] {
      expect_gaps_as_model(hits_of(old_rows, 0.1), hits_of(new_rows, -1.0), old_gap, new_gap)
      expect_gaps_as_model(
        hits_of(old_rows, F32(0.1)),
        hits_of(new_rows, F32(-1.0)),
        old_gap,
        new_gap,
      )
    }
  }
}

// Generated lists seldom have an entrant or a dropout that links two shared items.
test "shuffled lists with gaps agree with the model, and mirror when swapped" {
  var rng = random.new(each(1, 2, 3)), linked = 0
  for _ in 0..200 {
    var old_hits = List<Hit<F64>>(), new_hits = List<Hit<F64>>()
    for id in 0..12 {
      if rng.below(4) > 0 { old_hits.push(Hit { id, score: F64(rng.below(14)) }) }
      if rng.below(4) > 0 { new_hits.push(Hit { id, score: rng.float() }) }
    }

    old_hits.sort_by(hit => -hit.score)
    new_hits.sort_by(hit => hit.score)
    expect_gaps_as_model(old_hits, new_hits, 1.0, 0.1)

    forward = compare_hits(old_hits, new_hits, 1.0, 0.1)
    backward = compare_hits(new_hits, old_hits, 0.1, 1.0)
    expect forward.entrants == backward.dropouts and forward.dropouts == backward.entrants
    expect Map.of(forward.shared, item => (item.key, item.movement()))
      == Map.of(backward.shared, item => (item.key, -item.movement()))
    expect forward.jumps().jumpers.size == backward.jumps().jumpers.size
    expect certain_ids(forward.jumps()) == certain_ids(backward.jumps())

    linked += Int(forward.shared.any(a => forward.shared.any(b => {
      a.old_rank == b.old_rank and a.old_shared_rank != b.old_shared_rank
    })))
  }

  expect linked > 20
}

test "with gaps, entrants and dropouts change no movement, pair count, cut or jump" (
  all_scores: List<Scores>,
) {
  (old_rows, new_rows) = lists_of(all_scores)
  (old_hits, new_hits) = (hits_of(old_rows, 1.0), hits_of(new_rows, 1.0))
  whole = compare_hits(old_hits, new_hits, 1.0, 2.0)
  bare = compare_hits(shared_hits(old_hits, new_hits), shared_hits(new_hits, old_hits), 1.0, 2.0)
  expect whole.shared.map(item => item.movement()) == bare.shared.map(item => item.movement())
  expect whole.pairs == bare.pairs and whole.cuts == bare.cuts
  expect without_ranks(whole.jumps()) == without_ranks(bare.jumps())
}

test "two items within the gap tie, whatever the floats" (scores: List<F64>, gap: Gap) {
  expect_near_scores_to_tie(scores, gap)
}

test "two items within the gap tie, whatever the F32s" (scores: List<F32>, gap: Gap) {
  expect_near_scores_to_tie(scores, gap)
}

fn expect_near_scores_to_tie<S: Float + Number>(scores: [S], gap: Gap) {
  var sorted = scores.filter(score => not score.is_nan()).sorted()
  if each(false, true) { sorted.reverse() }

  hits = List.filled_by(sorted.size, id => Hit { id, score: sorted[id] })
  shared = compare_hits(hits, hits, gap, gap).shared
  for a in shared {
    for b in shared.filter(other => are_near(hits[a.key], hits[other.key], gap)) {
      expect a.old_rank == b.old_rank and a.old_shared_rank == b.old_shared_rank
      expect a.new_rank == b.new_rank and a.new_shared_rank == b.new_shared_rank
    }
  }
}

// Checks both kinds of rank in both lists. `own_gap` is what the caller's own check uses.
fn expect_tie_by_own_check<S: Float + Number>(a: S, b: S, own_gap: S, gap: Gap) {
  hits = [Hit { id: 0, score: a }, Hit { id: 1, score: b }]
  [second, first] =
    compare_hits(hits, hits.reversed(), gap, gap).shared else panic("two are shared")
  behind = if a == b or (a - b).abs() <= own_gap { 1 } else { 2 }
  expect second.old_rank == behind and second.old_shared_rank == behind
  expect first.new_rank == behind and first.new_shared_rank == behind
}

// Each number is read from its digits, so this doesn't rest on converting one float to another.
test "two-decimal scores that are about a gap apart tie exactly when the caller's check says so" {
  wide = List.filled_by(101, n => "{n}e-2".to_float() else panic("it's a number"))
  narrow = List.filled_by(101, n => "{n}e-2".to_f32() else panic("it's a number"))
  for high in 1..100 {
    for low in 0..high {
      for gap in high - low - 1..=high - low + 1 {
        expect_tie_by_own_check(wide[high], wide[low], wide[gap], wide[gap])
        expect_tie_by_own_check(narrow[high], narrow[low], narrow[gap], wide[gap])
      }
    }
  }
}

// A generated gap is hardly ever this close to a difference.
test "a gap between two F32s of any size means the nearer one" {
  var rng = random.new(1)
  for _ in 0..1000 {
    low = F32.from_bits(u32(rng.below(F32.max_value().bits())))
    high = low.nextafter(F32.infinity())
    almost_half = 0.499 * F64(high - low)
    for score in [low, high] {
      expect_tie_by_own_check(score, 0.0, low, F64(low) + almost_half)
      expect_tie_by_own_check(score, 0.0, high, F64(high) - almost_half)
    }
  }
}

type Outcome = compared(Comparison<Int>) | repeated(DuplicateKey) | unsorted(UnsortedScores)

fn outcome<S: Float + Number>(old_hits: [Hit<S>], new_hits: [Hit<S>], gap: Gap?) -> Outcome {
  Outcome.compared(match gap {
    some(both) => compare_hits(old_hits, new_hits, both, both)
    none => rankdiff.compare_with_ties(old_hits, new_hits, hit => hit.id, hit => hit.score)
  }) catch e {
    match e {
      DuplicateKey(repeat) => :repeated(repeat)
      UnsortedScores(unsorted) => :unsorted(unsorted)
    }
  }
}

test "gaps of 0 change no answer, and no gap changes a refusal" {
  expect_outcomes_as_with_ties(5e-324)
  expect_outcomes_as_with_ties(F32(1e-45))
}

fn expect_outcomes_as_with_ties<S: Float + Number>(smallest: S) {
  scores: List<S> = [0.0, -0.0, smallest, 1.0, 1.5, S.infinity(), -S.infinity(), S.nan()]
  var rng = random.new(1), refused = 0
  for _ in 0..3000 {
    old_hits =
      List.filled_by(rng.below(5), _ => Hit { id: rng.below(7), score: scores[rng.below(8)] })
    new_hits =
      List.filled_by(rng.below(5), _ => Hit { id: rng.below(7), score: scores[rng.below(8)] })
    expected = outcome(old_hits, new_hits, none)
    expect outcome(old_hits, new_hits, 0.0) == expected
    for gap in [1.0, F64.infinity()] {
      with_gap = outcome(old_hits, new_hits, gap)
      if expected is :compared(_) {
        expect with_gap is :compared(_)
      } else {
        expect with_gap == expected
      }
    }

    refused += Int(expected is not :compared(_))
  }

  expect 500 < refused < 2500
}
