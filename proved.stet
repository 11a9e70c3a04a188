// Laws that relate one comparison to another, or to the lists that a caller passed in. This file is
// only here for its proofs, and the package's users can't import it.

part proofs/arrivals, proofs/displacement, proofs/gaps, proofs/swapping, proofs/zero_gaps

import ./rankdiff { Comparison, Gap, Jumps, SharedItem, UnsharedItem }
import ./src/cuts
import ./src/items
import ./src/jumps
import ./src/meaning { Listing }
import ./src/pairs
import ./src/ranking
import ./src/refusals
import ./src/shared_ranks

pub data Row { id: Int, score: Int }

// The laws on rows hold for both calls that take no gap. `compare` doesn't look at the scores.
pub type Call = compare | compare_with_ties

spec fn is_accepted(call: Call, rows: [Row]) -> Bool {
  refusals.are_distinct(rows.map(row => row.id))
    and (call == :compare or refusals.are_sorted(rows.map(row => row.score)))
}

spec fn listing(call: Call, rows: [Row]) -> Listing<Int> {
  match call {
    :compare => meaning.unscored(rows.map(row => row.id))
    :compare_with_ties => meaning.tied(rows.map(row => row.id), rows.map(row => row.score))
  }
}

fn compare_by(call: Call, old_rows: [Row], new_rows: [Row]) -> Comparison<Int> {
  claim succeeds == (is_accepted(call, old_rows) and is_accepted(call, new_rows))
  claim if succeeds {
    meaning.describes(result, listing(call, old_rows), listing(call, new_rows))
  }

  match call {
    :compare => rankdiff.compare(old_rows, new_rows, row => row.id)
    :compare_with_ties =>
      rankdiff.compare_with_ties(old_rows, new_rows, row => row.id, row => row.score)
  }
}

spec fn has_id(rows: [Row], id: Int) -> Bool { rows.any(row => row.id == id) }

// Each row is reported under the right heading, with the index that it has in the caller's list.
pub fn no_row_is_lost(call: Call, old_rows: [Row], new_rows: [Row]) -> Comparison<Int> {
  claim succeeds == (is_accepted(call, old_rows) and is_accepted(call, new_rows))
  claim if succeeds {
    every index, row in old_rows {
      if has_id(new_rows, row.id) {
        any item in result.shared { item.key == row.id and item.old_index == index }
      } else {
        any item in result.dropouts { item.key == row.id and item.index == index }
      }
    }
  }

  claim if succeeds {
    every index, row in new_rows {
      if has_id(old_rows, row.id) {
        any item in result.shared { item.key == row.id and item.new_index == index }
      } else {
        any item in result.entrants { item.key == row.id and item.index == index }
      }
    }
  }

  change = compare_by(call, old_rows, new_rows)
  proof lists_the_ids(call, old_rows)
  proof lists_the_ids(call, new_rows)
  change
}

proof fn lists_the_ids(call: Call, rows: [Row]) {
  require is_accepted(call, rows)

  spec list = listing(call, rows)
  claim list.keys.size == rows.size and list.ranks.size == rows.size
  claim every index, row in rows { list.keys[index] == row.id }
  claim every id: Int { list.keys.has(id) == has_id(rows, id) }
  claim refusals.are_distinct(list.keys)
}

spec fn count_ahead(unshared: [UnsharedItem<Int>], rank: Int) -> Int {
  unshared.count(other => other.rank < rank)
}

// A movement comes only from the shared items. A displacement is a place up for each dropout that
// was ahead, and a place down for each entrant that is ahead.
pub fn each_climb_has_its_cause(call: Call, old_rows: [Row], new_rows: [Row]) -> Comparison<Int> {
  claim succeeds == (is_accepted(call, old_rows) and is_accepted(call, new_rows))
  claim if succeeds {
    meaning.describes(result, listing(call, old_rows), listing(call, new_rows))
  }

  claim if succeeds {
    every item in result.shared {
      item.movement()
          == shared_ranks.count_ahead_in_old(result.shared, item.old_rank)
            - shared_ranks.count_ahead_in_new(result.shared, item.new_rank)
        and item.displacement()
          == count_ahead(result.dropouts, item.old_rank)
            - count_ahead(result.entrants, item.new_rank)
    }
  }

  change = compare_by(call, old_rows, new_rows)
  proof old_ranks_split(call, change, old_rows, new_rows)
  proof new_ranks_split(call, change, old_rows, new_rows)
  change
}

// The row at `i` comes before the one at `j`, and doesn't tie with it.
spec fn is_ahead(call: Call, rows: [Row], i: Int, j: Int) -> Bool {
  0 <= i < j < rows.size and (call == :compare or rows[i].score != rows[j].score)
}

// Whatever arrives or leaves, nobody moves if the shared items kept their order and their ties. The
// scores themselves may change, and may run either way in each list.
pub fn arrivals_move_nobody(call: Call, old_rows: [Row], new_rows: [Row]) -> Comparison<Int> {
  proved require every i, a in old_rows {
    every j, b in old_rows {
      every k, c in new_rows {
        every l, d in new_rows {
          if a.id == c.id and b.id == d.id {
            is_ahead(call, old_rows, i, j) == is_ahead(call, new_rows, k, l)
          }
        }
      }
    }
  }

  claim succeeds == (is_accepted(call, old_rows) and is_accepted(call, new_rows))
  claim if succeeds {
    every row in new_rows {
      if has_id(old_rows, row.id) {
        any item in result.shared { item.key == row.id }
      }
    }
  }

  claim if succeeds {
    every item in result.shared { item.movement() == 0 }
  }

  change = compare_by(call, old_rows, new_rows)
  proof ranks_follow_the_rows(call, old_rows)
  proof ranks_follow_the_rows(call, new_rows)
  prove every item in change.shared {
    old_rows[item.old_index].id == item.key and new_rows[item.new_index].id == item.key
  }

  proof same_order_is_no_movement(change.shared)
  change
}

spec fn shared_rows(rows: [Row], others: [Row]) -> [Row] {
  rows.filter(row => has_id(others, row.id))
}

// The two lists have the same ids, in the same order and with the same ties, whatever their scores.
spec fn rank_alike(call: Call, a: [Row], b: [Row]) -> Bool {
  a.size == b.size and (every i in 0..a.size { a[i].id == b[i].id }) and every i in 0..a.size {
    every j in 0..a.size { is_ahead(call, a, i, j) == is_ahead(call, b, i, j) }
  }
}

// The two comparisons have the same movements, pair counts and cuts. They also have the same
// jumpers and held items, with the same numbers.
spec fn measure_alike(
  a: Comparison<Int>,
  b: Comparison<Int>,
  jumps_a: Jumps<Int>,
  jumps_b: Jumps<Int>,
) -> Bool {
  a.shared.map(item => (item.key, item.movement()))
      == b.shared.map(item => (item.key, item.movement()))
    and a.pairs == b.pairs
    and a.cuts == b.cuts
    and jumps.are_jumps_of(jumps_a, a.shared)
    and jumps.are_repeated_in(jumps_a, jumps_b)
    and jumps.are_repeated_in(jumps_b, jumps_a)
}

// If two comparisons differ only in their entrants and dropouts, then however much the shared items
// moved, they have the same movements, pair counts, cuts and jumps in both.
pub fn arrivals_change_nothing(
  call: Call,
  old_a: [Row],
  new_a: [Row],
  old_b: [Row],
  new_b: [Row],
) -> (Comparison<Int>, Comparison<Int>, Jumps<Int>, Jumps<Int>) {
  proved require rank_alike(call, shared_rows(old_a, new_a), shared_rows(old_b, new_b))
  proved require rank_alike(call, shared_rows(new_a, old_a), shared_rows(new_b, old_b))
  claim succeeds
    == (is_accepted(call, old_a)
      and is_accepted(call, new_a)
      and is_accepted(call, old_b)
      and is_accepted(call, new_b))
  claim if succeeds {
    result.0.shared.map(item => item.key) == shared_rows(new_a, old_a).map(row => row.id)
  }

  claim if succeeds { measure_alike(result.0, result.1, result.2, result.3) }

  a = compare_by(call, old_a, new_a)
  b = compare_by(call, old_b, new_b)
  proof keys_are_the_shared_rows(call, a.shared, old_a, new_a)
  proof orders_match(call, a.shared, b.shared, old_a, new_a, old_b, new_b)
  proof same_order_same_shared_ranks(a.shared, b.shared)
  proof same_shared_ranks_measure_alike(a, b)
  (a, b, a.jumps(), b.jumps())
}

// A row that's put anywhere in one list, with an id that the other lacks, leaves the shared rows as
// they were. So the law above applies to every entrant and every dropout.
pub proof fn an_unshared_row_is_ignored(rows: [Row], others: [Row], at: Int, extra: Row) {
  require 0 <= at <= rows.size and not has_id(others, extra.id)

  spec longer = rows[..at] + [extra] + rows[at..]
  claim shared_rows(longer, others) == shared_rows(rows, others)
  claim shared_rows(others, longer) == shared_rows(others, rows)

  filter_same(others, row => has_id(longer, row.id), row => has_id(rows, row.id))
}

// `backward` is what swapping the lists should make of `forward`.
spec fn is_mirror_image(forward: Comparison<Int>, backward: Comparison<Int>) -> Bool {
  forward.entrants == backward.dropouts
    and forward.dropouts == backward.entrants
    and negates_movements(forward.shared, backward.shared)
    and negates_movements(backward.shared, forward.shared)
}

spec fn negates_movements(forward: [SharedItem<Int>], backward: [SharedItem<Int>]) -> Bool {
  every item in forward {
    any twin in backward { twin.key == item.key and twin.movement() == -item.movement() }
  }
}

// Swapping the lists swaps entrants with dropouts, and negates every movement.
pub fn swapping_mirrors(call: Call, a: [Row], b: [Row]) -> (Comparison<Int>, Comparison<Int>) {
  claim succeeds == (is_accepted(call, a) and is_accepted(call, b))
  claim if succeeds { is_mirror_image(result.0, result.1) }

  forward = compare_by(call, a, b)
  backward = compare_by(call, b, a)
  proof is_mirrored(forward, backward, listing(call, a), listing(call, b))
  (forward, backward)
}

// The jumps of any two lists are as promised. Nobody is named if the shared items kept their order
// and their ties, and if there are any, they aren't all named.
pub fn nobody_jumps_needlessly(
  call: Call,
  old_rows: [Row],
  new_rows: [Row],
) -> (Comparison<Int>, Jumps<Int>) {
  claim succeeds == (is_accepted(call, old_rows) and is_accepted(call, new_rows))
  claim if succeeds {
    meaning.describes(result.0, listing(call, old_rows), listing(call, new_rows))
      and jumps.are_jumps_of(result.1, result.0.shared)
  }

  claim if succeeds and jumps.all_stand(result.0.shared) { result.1.jumpers.is_empty() }
  claim if succeeds { result.1.held.is_empty() == result.0.shared.is_empty() }

  change = compare_by(call, old_rows, new_rows)
  found = change.jumps()
  proof jumps.as_many_as_can_be_are_held(found, change.shared)
  (change, found)
}

// The laws from here on are for `compare_with_gaps`.
pub data Hit<S: Float + Number> { id: Int, score: S }

spec fn ids_of<S: Float + Number>(hits: [Hit<S>]) -> [Int] { hits.map(hit => hit.id) }

spec fn scores_of<S: Float + Number>(hits: [Hit<S>]) -> [S] { hits.map(hit => hit.score) }

spec fn are_accepted<S: Float + Number>(hits: [Hit<S>]) -> Bool {
  refusals.are_distinct(ids_of(hits)) and refusals.are_sorted(scores_of(hits))
}

spec fn chained<S: Float + Number>(hits: [Hit<S>], gap: Gap) -> Listing<Int> {
  meaning.chained(ids_of(hits), scores_of(hits), gap)
}

spec fn shared_part<S: Float + Number>(hits: [Hit<S>], gap: Gap, others: [Hit<S>]) -> Listing<Int> {
  meaning.shared_part(ids_of(hits), scores_of(hits), gap, ids_of(others))
}

spec fn is_comparison_of<S: Float + Number>(
  change: Comparison<Int>,
  old_hits: [Hit<S>],
  new_hits: [Hit<S>],
  old_gap: Gap,
  new_gap: Gap,
) -> Bool {
  meaning.describes_given_shared_ranks(
    change,
    chained(old_hits, old_gap),
    chained(new_hits, new_gap),
  )
    and meaning.has_shared_ranks_of(
      change.shared,
      shared_part(old_hits, old_gap, new_hits),
      shared_part(new_hits, new_gap, old_hits),
    )
}

fn compare_hits<S: Float + Number>(
  old_hits: [Hit<S>],
  new_hits: [Hit<S>],
  old_gap: Gap,
  new_gap: Gap,
) -> Comparison<Int> {
  claim succeeds == (are_accepted(old_hits) and are_accepted(new_hits))
  claim if succeeds {
    is_comparison_of(result, old_hits, new_hits, old_gap, new_gap)
  }

  rankdiff.compare_with_gaps(old_hits, new_hits, hit => hit.id, hit => hit.score, old_gap, new_gap)
}

// The hit at `i` comes before the one at `j`, and their scores differ by no more than the gap.
spec fn are_within<S: Float + Number>(hits: [Hit<S>], gap: Gap, i: Int, j: Int) -> Bool {
  0 <= i < j < hits.size
    and (hits[i].score == hits[j].score or (hits[i].score - hits[j].score).abs() <= S(gap))
}

spec fn ties_near_hits<S: Float + Number>(ranks: [Int], hits: [Hit<S>], gap: Gap) -> Bool {
  ranks.size == hits.size and every j in 0..hits.size {
    every i in 0..j {
      if are_within(hits, gap, i, j) { ranks[i] == ranks[j] }
    }
  }
}

// Two items that are within their list's gap have the same rank there, however far apart they're
// listed. If both are shared, they have the same shared rank too.
pub fn near_scores_always_tie<S: Float + Number>(
  old_hits: [Hit<S>],
  new_hits: [Hit<S>],
  old_gap: Gap,
  new_gap: Gap,
) -> Comparison<Int> {
  claim succeeds == (are_accepted(old_hits) and are_accepted(new_hits))
  claim if succeeds {
    is_comparison_of(result, old_hits, new_hits, old_gap, new_gap)
      and ties_near_hits(chained(old_hits, old_gap).ranks, old_hits, old_gap)
      and ties_near_hits(chained(new_hits, new_gap).ranks, new_hits, new_gap)
  }

  claim if succeeds {
    every a in result.shared {
      every b in result.shared {
        (if are_within(old_hits, old_gap, a.old_index, b.old_index) {
          a.old_shared_rank == b.old_shared_rank
        })
          and if are_within(new_hits, new_gap, a.new_index, b.new_index) {
            a.new_shared_rank == b.new_shared_rank
          }
      }
    }
  }

  change = compare_hits(old_hits, new_hits, old_gap, new_gap)
  proof near_hits_tie(old_hits, old_gap)
  proof near_hits_tie(new_hits, new_gap)  // Likewise for the new list.
  prove every a in change.shared {
    every b in change.shared {
      (if are_within(old_hits, old_gap, a.old_index, b.old_index) {
        a.old_shared_rank == b.old_shared_rank
      })
        and if are_within(new_hits, new_gap, a.new_index, b.new_index) {
          a.new_shared_rank == b.new_shared_rank
        }
    }
  } by {
    near_shared_hits_tie(
      old_hits, old_gap, new_hits, a.old_index, b.old_index, a.old_shared_rank, b.old_shared_rank,
    )
    near_shared_hits_tie(
      new_hits, new_gap, old_hits, a.new_index, b.new_index, a.new_shared_rank, b.new_shared_rank,
    )
  }

  change
}

// Swapping the lists, and their gaps, swaps entrants with dropouts and negates every movement.
pub fn swapping_mirrors_with_gaps<S: Float + Number>(
  a: [Hit<S>],
  b: [Hit<S>],
  gap_a: Gap,
  gap_b: Gap,
) -> (Comparison<Int>, Comparison<Int>) {
  claim succeeds == (are_accepted(a) and are_accepted(b))
  claim if succeeds { is_mirror_image(result.0, result.1) }

  forward = compare_hits(a, b, gap_a, gap_b)
  backward = compare_hits(b, a, gap_b, gap_a)
  proof unshared_are_unique(
    forward.entrants,
    backward.dropouts,
    chained(b, gap_b),
    chained(a, gap_a),
  )
  proof unshared_are_unique(
    forward.dropouts,
    backward.entrants,
    chained(a, gap_a),
    chained(b, gap_b),
  )
  proof parts_negate_movements(forward, backward, a, b, gap_a, gap_b)
  proof parts_negate_movements(backward, forward, b, a, gap_b, gap_a)
  (forward, backward)
}

spec fn shared_hits<S: Float + Number>(hits: [Hit<S>], others: [Hit<S>]) -> [Hit<S>] {
  hits.filter(hit => ids_of(others).has(hit.id))
}

// If two comparisons differ only in their entrants and dropouts, they have the same movements, pair
// counts, cuts and jumps, even where one of those links two shared items.
pub fn arrivals_change_nothing_with_gaps<S: Float + Number>(
  old_a: [Hit<S>],
  new_a: [Hit<S>],
  old_b: [Hit<S>],
  new_b: [Hit<S>],
  old_gap: Gap,
  new_gap: Gap,
) -> (Comparison<Int>, Comparison<Int>, Jumps<Int>, Jumps<Int>) {
  proved require identical(shared_hits(old_a, new_a), shared_hits(old_b, new_b))
  proved require identical(shared_hits(new_a, old_a), shared_hits(new_b, old_b))
  claim succeeds
    == (are_accepted(old_a) and are_accepted(new_a) and are_accepted(old_b) and are_accepted(new_b))
  claim if succeeds { measure_alike(result.0, result.1, result.2, result.3) }

  a = compare_hits(old_a, new_a, old_gap, new_gap)
  b = compare_hits(old_b, new_b, old_gap, new_gap)
  proof same_hits_same_ranks(a, b, old_a, new_a, old_b, new_b, old_gap, new_gap)
  proof same_shared_ranks_measure_alike(a, b)
  (a, b, a.jumps(), b.jumps())
}

// With both gaps 0, the comparison is the one that `compare_with_ties` gives, and so are its jumps.
pub fn zero_gaps_change_nothing<S: Float + Number>(
  old_hits: [Hit<S>],
  new_hits: [Hit<S>],
) -> (Comparison<Int>, Comparison<Int>) {
  claim succeeds == (are_accepted(old_hits) and are_accepted(new_hits))
  claim if succeeds { result.0 == result.1 }

  with_gaps = compare_hits(old_hits, new_hits, 0.0, 0.0)
  with_ties = rankdiff.compare_with_ties(old_hits, new_hits, hit => hit.id, hit => hit.score)
  proof zero_gap_ties_equal_scores(old_hits)
  proof zero_gap_ties_equal_scores(new_hits)  // Likewise for the new list.
  proof zero_gaps_give_shared_ranks(with_gaps, old_hits, new_hits)
  proof descriptions_are_unique(
    with_gaps,
    with_ties,
    chained(old_hits, 0.0),
    chained(new_hits, 0.0),
  )
  (with_gaps, with_ties)
}

// A generic law is proved for each type that it's called with, and then for all arguments. These
// calls have the laws on gaps proved for both widths of score.
pub fn laws_on_gaps_hold_for_both_widths(wide: [Hit<F64>], narrow: [Hit<F32>], gap: Gap) {
  call_each_law_on_gaps(wide, gap)
  call_each_law_on_gaps(narrow, gap)
}

fn call_each_law_on_gaps<S: Float + Number>(hits: [Hit<S>], gap: Gap) {
  _ = near_scores_always_tie(hits, hits, gap, gap)
  _ = swapping_mirrors_with_gaps(hits, hits, gap, gap)
  _ = arrivals_change_nothing_with_gaps(hits, hits, hits, hits, gap, gap)
  _ = zero_gaps_change_nothing(hits, hits)
}
