// A slow model of the package, which the tests compare it with. It works from the scores alone. It
// mustn't call the package's code or share any with it, or one slip would change both.

import rankdiff {
  Comparison, Gap, HeldItem, Jumper, Jumps, Overlap, PairCounts, SharedItem, UnsharedItem,
}

// A higher score is better.
pub data Row { id: Int, score: Int }

fn has_id(rows: [Row], id: Int) -> Bool { rows.any(row => row.id == id) }

fn index_in(rows: [Row], id: Int) -> Size {
  rows.find_where(row => row.id == id) else panic("the list has this item")
}

fn score_in(rows: [Row], id: Int) -> Int { rows[index_in(rows, id)].score }

fn rank_in(rows: [Row], id: Int) -> Size {
  score = score_in(rows, id)
  1 + rows.count(row => row.score > score)
}

// What comparing the two lists should give.
pub fn model(old_rows: [Row], new_rows: [Row]) -> Comparison<Int> {
  old_shared = old_rows.filter(row => has_id(new_rows, row.id))
  new_shared = new_rows.filter(row => has_id(old_rows, row.id))
  Comparison {
    shared: new_shared.map(row => SharedItem {
      key: row.id,
      old_index: index_in(old_rows, row.id),
      new_index: index_in(new_rows, row.id),
      old_rank: rank_in(old_rows, row.id),
      new_rank: rank_in(new_rows, row.id),
      old_shared_rank: rank_in(old_shared, row.id),
      new_shared_rank: rank_in(new_shared, row.id),
    }),
    entrants: model_unshared(new_rows, old_rows),
    dropouts: model_unshared(old_rows, new_rows),
    pairs: model_pairs(old_shared, new_shared),
    overlaps: model_overlaps(old_rows, new_rows),
    cuts: model_cuts(old_shared, new_shared),
  }
}

fn model_unshared(rows: [Row], others: [Row]) -> List<UnsharedItem<Int>> {
  rows.filter(row => not has_id(others, row.id)).map(row => {
    UnsharedItem { key: row.id, index: index_in(rows, row.id), rank: rank_in(rows, row.id) }
  })
}

fn model_pairs(old_shared: [Row], new_shared: [Row]) -> PairCounts {
  var pairs = PairCounts {}
  for at, a in old_shared {
    for b in old_shared[..at] {
      old_order = (a.score - b.score).sign()
      new_order = (score_in(new_shared, a.id) - score_in(new_shared, b.id)).sign()
      match (old_order, new_order) {
        (0, 0) => pairs.tied_in_both += 1
        (0, _) => pairs.tied_in_old_only += 1
        (_, 0) => pairs.tied_in_new_only += 1
        else => if old_order == new_order { pairs.agreeing += 1 } else { pairs.reversed += 1 }
      }
    }
  }

  pairs
}

pub fn model_overlaps(old_rows: [Row], new_rows: [Row]) -> List<Overlap> {
  var overlaps = List<Overlap>()
  for depth in 1..=max(old_rows.size, new_rows.size) {
    old_top = old_rows.filter(row => rank_in(old_rows, row.id) <= depth)
    new_top = new_rows.filter(row => rank_in(new_rows, row.id) <= depth)
    in_both = old_top.count(row => has_id(new_top, row.id))
    overlaps.push(Overlap { depth, in_old: old_top.size, in_new: new_top.size, in_both })
  }

  overlaps
}

fn model_cuts(old_shared: [Row], new_shared: [Row]) -> List<Size> {
  var cuts = List<Size>()
  for cut in 1..new_shared.size {
    is_uncrossed = new_shared[..cut].all(above => new_shared[cut..].all(below => {
      above.score > below.score and score_in(old_shared, above.id) > score_in(old_shared, below.id)
    }))

    if is_uncrossed { cuts.push(cut) }
  }

  cuts
}

pub data Climb { id: Int, movement: Int, displacement: Int }

pub fn model_climbs(old_rows: [Row], new_rows: [Row]) -> List<Climb> {
  new_rows.filter(row => has_id(old_rows, row.id)).map(row => {
    (shared_in_old, dropouts) = ahead_of(row.id, old_rows, new_rows)
    (shared_in_new, entrants) = ahead_of(row.id, new_rows, old_rows)
    Climb { id: row.id, movement: shared_in_old - shared_in_new, displacement: dropouts - entrants }
  })
}

// How many of the rows that are ahead of `id` are in the other list, and how many aren't.
fn ahead_of(id: Int, rows: [Row], others: [Row]) -> (Int, Int) {
  ahead = rows.filter(row => row.score > score_in(rows, id))
  (ahead.count(row => has_id(others, row.id)), ahead.count(row => not has_id(others, row.id)))
}

// Tau-b is the correlation of the signs that the two lists give to each ordered pair.
pub fn model_tau(old_rows: [Row], new_rows: [Row]) -> F64? {
  scores = new_rows
    .filter(row => has_id(old_rows, row.id))
    .map(row => (score_in(old_rows, row.id), row.score))
  signs = scores.flat_map(a => scores.map(b => ((a.0 - b.0).sign(), (a.1 - b.1).sign())))
  old_length = F64(signs.sum(pair => pair.0 * pair.0)).sqrt()
  new_length = F64(signs.sum(pair => pair.1 * pair.1)).sqrt()
  if old_length == 0.0 or new_length == 0.0 { return none }
  F64(signs.sum(pair => pair.0 * pair.1)) / old_length / new_length
}

// The items that are in both tops, over the tops' mean size.
pub fn model_fraction(top: Overlap) -> F64 {
  F64(top.in_both) / (F64(top.in_old + top.in_new) / 2.0)
}

pub fn model_mean(overlaps: [Overlap], decay: F64) -> F64 {
  if overlaps.is_empty() { return 1.0 }
  total = overlaps.sum(top => decay.powi(top.depth - 1) * model_fraction(top))
  total / overlaps.sum(top => decay.powi(top.depth - 1))
}

// What the jumps should be. This takes exponential time.
pub fn model_jumps(old_rows: [Row], new_rows: [Row]) -> Jumps<Int> {
  shared = model(old_rows, new_rows).shared
  largest = largest_sets(shared)
  held = model_held(shared, largest)
  jumpers = shared.filter(item => not held.has(item))
  Jumps {
    jumpers: jumpers
      .map(item => Jumper {
        item,
        length: held.sum(other => passing(item, other)),
        is_certain: not largest.any(set => set.has(item)),
      })
      .sorted_by(jumper => (-jumper.length.abs(), jumper.item.new_index)),
    held: held.map(item => HeldItem {
      item,
      passed_by_climbers: jumpers.count(other => passing(other, item) == 1),
      passed_by_fallers: jumpers.count(other => passing(other, item) == -1),
    }),
  }
}

// Lists every set of which each two items stand as they stood, and keeps the largest.
fn largest_sets(shared: [SharedItem<Int>]) -> List<List<SharedItem<Int>>> {
  var sets: List<List<SharedItem<Int>>> = [[]]
  for item in shared {
    fitting = sets.filter(set => set.all(other => stand_as_they_stood(item, other)))
    sets.append(fitting.map(set => set + [item]))
  }

  most = sets.map(set => set.size).max()
  sets.filter(set => set.size == most)
}

fn stand_as_they_stood(a: SharedItem<Int>, b: SharedItem<Int>) -> Bool {
  (a.old_rank - b.old_rank).sign() == (a.new_rank - b.new_rank).sign()
}

fn model_held(
  shared: [SharedItem<Int>],
  largest: [List<SharedItem<Int>>],
) -> List<SharedItem<Int>> {
  least = largest.map(set => total_movement(set)).min()
  var choices = largest.filter(set => total_movement(set) == least)
  for item in shared.sorted_by(item => (item.old_rank, item.new_rank)) {
    if choices.any(set => set.has(item)) { choices.retain(set => set.has(item)) }
  }

  [held] = choices else panic("the rules leave one set")
  held
}

fn total_movement(set: [SharedItem<Int>]) -> Int {
  set.sum(item => (item.old_shared_rank - item.new_shared_rank).abs())
}

// This is 1 if `a` climbed past `b`, -1 if it fell past it, and otherwise 0.
fn passing(a: SharedItem<Int>, b: SharedItem<Int>) -> Int {
  ((a.old_rank - b.old_rank).sign() - (a.new_rank - b.new_rank).sign()).sign()
}

// An item for comparing with gaps. Its list's scores may rise or fall.
pub data Hit<S: Float + Number> { id: Int, score: S }

// What concerns only the shared items is what the model says of the lists without the others.
// So the items inside the jumps have the indexes and the ranks of those shorter lists.
pub fn model_with_gaps<S: Float + Number>(
  old_hits: [Hit<S>],
  new_hits: [Hit<S>],
  old_gap: Gap,
  new_gap: Gap,
) -> (Comparison<Int>, Jumps<Int>) {
  old_shared = chained(shared_hits(old_hits, new_hits), old_gap)
  new_shared = chained(shared_hits(new_hits, old_hits), new_gap)
  var change = model(chained(old_hits, old_gap), chained(new_hits, new_gap))
  change.pairs = model_pairs(old_shared, new_shared)
  change.cuts = model_cuts(old_shared, new_shared)
  for edit item in change.shared {
    item.old_shared_rank = rank_in(old_shared, item.key)
    item.new_shared_rank = rank_in(new_shared, item.key)
  }

  (change, model_jumps(old_shared, new_shared))
}

pub fn shared_hits<S: Float + Number>(hits: [Hit<S>], others: [Hit<S>]) -> List<Hit<S>> {
  hits.filter(hit => others.any(other => other.id == hit.id))
}

// Gives each tie a whole score of its own. It joins any two near hits, and not only neighbors.
fn chained<S: Float + Number>(hits: [Hit<S>], gap: Gap) -> List<Row> {
  var rows = List.filled_by(hits.size, at => Row { id: hits[at].id, score: -at })
  for j, later in hits {
    for i, earlier in hits[..j] {
      if are_near(earlier, later, gap) { rows[j].score = max(rows[j].score, rows[i].score) }
    }
  }

  rows
}

// The caller's own check, with the gap written as a score.
pub fn are_near<S: Float + Number>(a: Hit<S>, b: Hit<S>, gap: Gap) -> Bool {
  a.score == b.score or (a.score - b.score).abs() <= S(gap)
}
