// Laws that relate one comparison to another, or to the lists that a caller passed in. This file is
// only here for its proofs, and the package's users can't import it.

part proofs/arrivals, proofs/displacement, proofs/gaps, proofs/swapping, proofs/zero_gaps

import ./rankdiff { Comparison, Gap, Jumps, SharedItem, UnsharedItem }
import ./src/cuts
import ./src/items
import ./src/jumps
import ./src/meaning { Listing }
import ./src/pairs
import ./src/ranking
import ./src/refusals
import ./src/shared_ranks

// An item of a caller's list. The laws without gaps use Int scores, and those with gaps use floats.
pub data Row<S> { id: Int, score: S }

spec fn ids_of<S: Ordered>(rows: [Row<S>]) -> [Int] { rows.map(row => row.id) }

spec fn scores_of<S: Ordered>(rows: [Row<S>]) -> [S] { rows.map(row => row.score) }

spec fn has_id<S: Ordered>(rows: [Row<S>], id: Int) -> Bool { ids_of(rows).has(id) }

spec fn shared_rows<S: Ordered>(rows: [Row<S>], others: [Row<S>]) -> [Row<S>] {
  rows.filter(row => has_id(others, row.id))
}

// The calls that take scores accept this list.
spec fn is_accepted<S: Ordered>(rows: [Row<S>]) -> Bool {
  refusals.are_distinct(ids_of(rows)) and refusals.are_sorted(scores_of(rows))
}

// The laws without gaps hold for both of these calls. `compare` doesn't look at the scores.
pub type Call = compare | compare_with_ties

spec fn Call.accepts(self, rows: [Row<Int>]) -> Bool {
  if self == :compare { refusals.are_distinct(ids_of(rows)) } else { is_accepted(rows) }
}

spec fn listing(call: Call, rows: [Row<Int>]) -> Listing<Int> {
  match call {
    :compare => meaning.unscored(ids_of(rows))
    :compare_with_ties => meaning.tied(ids_of(rows), scores_of(rows))
  }
}

fn compare_by(call: Call, old_rows: [Row<Int>], new_rows: [Row<Int>]) -> Comparison<Int> {
  claim succeeds == (call.accepts(old_rows) and call.accepts(new_rows))
  claim if succeeds {
    meaning.describes(result, listing(call, old_rows), listing(call, new_rows))
  }

  match call {
    :compare => rankdiff.compare(old_rows, new_rows, row => row.id)
    :compare_with_ties =>
      rankdiff.compare_with_ties(old_rows, new_rows, row => row.id, row => row.score)
  }
}

// Each row is reported under the right heading, with the index that it has in the caller's list.
pub fn no_row_is_lost(call: Call, old_rows: [Row<Int>], new_rows: [Row<Int>]) -> Comparison<Int> {
  claim succeeds == (call.accepts(old_rows) and call.accepts(new_rows))
  claim if succeeds {
    every index, row in old_rows {
      if has_id(new_rows, row.id) {
        any item in result.shared { item.key == row.id and item.old_index == index }
      } else {
        any item in result.dropouts { item.key == row.id and item.index == index }
      }
    }
  }

  claim if succeeds {
    every index, row in new_rows {
      if has_id(old_rows, row.id) {
        any item in result.shared { item.key == row.id and item.new_index == index }
      } else {
        any item in result.entrants { item.key == row.id and item.index == index }
      }
    }
  }

  change = compare_by(call, old_rows, new_rows)
  proof lists_the_ids(call, old_rows)
  proof lists_the_ids(call, new_rows)
  change
}

proof fn lists_the_ids(call: Call, rows: [Row<Int>]) {
  require call.accepts(rows)

  spec list = listing(call, rows)
  claim list.keys.size == rows.size and list.ranks.size == rows.size
  claim every index, row in rows { list.keys[index] == row.id }
  claim every id: Int { list.keys.has(id) == has_id(rows, id) }
  claim refusals.are_distinct(list.keys)
}

spec fn count_ahead(unshared: [UnsharedItem<Int>], rank: Int) -> Int {
  unshared.count(other => other.rank < rank)
}

// A movement comes only from the shared items. A displacement is a place up for each dropout that
// was ahead, and a place down for each entrant that is ahead.
pub fn each_climb_has_its_cause(
  call: Call,
  old_rows: [Row<Int>],
  new_rows: [Row<Int>],
) -> Comparison<Int> {
  claim succeeds == (call.accepts(old_rows) and call.accepts(new_rows))
  claim if succeeds {
    meaning.describes(result, listing(call, old_rows), listing(call, new_rows))
  }

  claim if succeeds {
    every item in result.shared {
      item.movement()
          == shared_ranks.count_ahead_in_old(result.shared, item.old_rank)
            - shared_ranks.count_ahead_in_new(result.shared, item.new_rank)
        and item.displacement()
          == count_ahead(result.dropouts, item.old_rank)
            - count_ahead(result.entrants, item.new_rank)
    }
  }

  change = compare_by(call, old_rows, new_rows)
  proof ranks_split(
    call,
    old_rows,
    new_rows,
    change.shared,
    change.dropouts,
    item => item.old_index,
    item => item.old_rank,
  )
  proof ranks_split(
    call,
    new_rows,
    old_rows,
    change.shared,
    change.entrants,
    item => item.new_index,
    item => item.new_rank,
  )
  change
}

// The row at `i` comes before the one at `j`, and doesn't tie with it.
spec fn is_ahead(call: Call, rows: [Row<Int>], i: Int, j: Int) -> Bool {
  0 <= i < j < rows.size and (call == :compare or rows[i].score != rows[j].score)
}

// Whatever arrives or leaves, nobody moves if the shared items kept their order and their ties. The
// scores themselves may change, and may run either way in each list.
pub fn arrivals_move_nobody(
  call: Call,
  old_rows: [Row<Int>],
  new_rows: [Row<Int>],
) -> Comparison<Int> {
  proved require every i, a in old_rows {
    every j, b in old_rows {
      every k, c in new_rows {
        every l, d in new_rows {
          if a.id == c.id and b.id == d.id {
            is_ahead(call, old_rows, i, j) == is_ahead(call, new_rows, k, l)
          }
        }
      }
    }
  }

  claim succeeds == (call.accepts(old_rows) and call.accepts(new_rows))
  claim if succeeds {
    every row in new_rows {
      if has_id(old_rows, row.id) {
        any item in result.shared { item.key == row.id }
      }
    }
  }

  claim if succeeds {
    every item in result.shared { item.movement() == 0 }
  }

  change = compare_by(call, old_rows, new_rows)
  proof ranks_follow_the_rows(call, old_rows)
  proof ranks_follow_the_rows(call, new_rows)
  prove every item in change.shared {
    old_rows[item.old_index].id == item.key and new_rows[item.new_index].id == item.key
  }

  proof same_order_is_no_movement(change.shared)
  change
}

// The two lists have the same ids, in the same order and with the same ties, whatever their scores.
spec fn rank_alike(call: Call, a: [Row<Int>], b: [Row<Int>]) -> Bool {
  a.size == b.size and (every i in 0..a.size { a[i].id == b[i].id }) and every i in 0..a.size {
    every j in 0..a.size { is_ahead(call, a, i, j) == is_ahead(call, b, i, j) }
  }
}

// The two comparisons have the same movements, pair counts and cuts. They also have the same
// jumpers and held items, with the same numbers.
spec fn measure_alike(
  a: Comparison<Int>,
  b: Comparison<Int>,
  jumps_a: Jumps<Int>,
  jumps_b: Jumps<Int>,
) -> Bool {
  a.shared.map(item => (item.key, item.movement()))
      == b.shared.map(item => (item.key, item.movement()))
    and a.pairs == b.pairs
    and a.cuts == b.cuts
    and jumps.are_jumps_of(jumps_a, a.shared)
    and jumps.are_repeated_in(jumps_a, jumps_b)
    and jumps.are_repeated_in(jumps_b, jumps_a)
}

// If two comparisons differ only in their entrants and dropouts, then however much the shared items
// moved, they have the same movements, pair counts, cuts and jumps in both.
pub fn arrivals_change_nothing(
  call: Call,
  old_a: [Row<Int>],
  new_a: [Row<Int>],
  old_b: [Row<Int>],
  new_b: [Row<Int>],
) -> (Comparison<Int>, Comparison<Int>, Jumps<Int>, Jumps<Int>) {
  proved require rank_alike(call, shared_rows(old_a, new_a), shared_rows(old_b, new_b))
  proved require rank_alike(call, shared_rows(new_a, old_a), shared_rows(new_b, old_b))
  claim succeeds
    == (call.accepts(old_a) and call.accepts(new_a) and call.accepts(old_b) and call.accepts(new_b))
  claim if succeeds {
    result.0.shared.map(item => item.key) == ids_of(shared_rows(new_a, old_a))
  }

  claim if succeeds { measure_alike(result.0, result.1, result.2, result.3) }

  a = compare_by(call, old_a, new_a)
  b = compare_by(call, old_b, new_b)
  proof keys_are_the_shared_rows(a.shared, old_a, new_a, listing(call, old_a), listing(call, new_a))
  proof orders_match(call, a.shared, b.shared, old_a, new_a, old_b, new_b)
  proof same_order_same_shared_ranks(a.shared, b.shared)
  proof same_shared_ranks_measure_alike(a, b)
  (a, b, a.jumps(), b.jumps())
}

// A row that's put anywhere in one list, with an id that the other lacks, leaves the shared rows as
// they were. So the law above applies to every entrant and every dropout.
pub proof fn an_unshared_row_is_ignored(
  rows: [Row<Int>],
  others: [Row<Int>],
  at: Int,
  extra: Row<Int>,
) {
  require 0 <= at <= rows.size and not has_id(others, extra.id)

  spec longer = rows[..at] + [extra] + rows[at..]
  claim shared_rows(longer, others) == shared_rows(rows, others)
  claim shared_rows(others, longer) == shared_rows(others, rows)

  filter_same(others, row => has_id(longer, row.id), row => has_id(rows, row.id))
}

// `backward` is what swapping the lists should make of `forward`.
spec fn is_mirror_image(forward: Comparison<Int>, backward: Comparison<Int>) -> Bool {
  forward.entrants == backward.dropouts
    and forward.dropouts == backward.entrants
    and negates_movements(forward.shared, backward.shared)
    and negates_movements(backward.shared, forward.shared)
}

spec fn negates_movements(forward: [SharedItem<Int>], backward: [SharedItem<Int>]) -> Bool {
  every item in forward {
    any twin in backward { twin.key == item.key and twin.movement() == -item.movement() }
  }
}

// Swapping the lists swaps entrants with dropouts, and negates every movement.
pub fn swapping_mirrors(
  call: Call,
  a: [Row<Int>],
  b: [Row<Int>],
) -> (Comparison<Int>, Comparison<Int>) {
  claim succeeds == (call.accepts(a) and call.accepts(b))
  claim if succeeds { is_mirror_image(result.0, result.1) }

  forward = compare_by(call, a, b)
  backward = compare_by(call, b, a)
  proof is_mirrored(forward, backward, listing(call, a), listing(call, b))
  (forward, backward)
}

// The jumps of any two lists are as promised. Nobody is named if the shared items kept their order
// and their ties, and if there are any, they aren't all named.
pub fn nobody_jumps_needlessly(
  call: Call,
  old_rows: [Row<Int>],
  new_rows: [Row<Int>],
) -> (Comparison<Int>, Jumps<Int>) {
  claim succeeds == (call.accepts(old_rows) and call.accepts(new_rows))
  claim if succeeds {
    meaning.describes(result.0, listing(call, old_rows), listing(call, new_rows))
      and jumps.are_jumps_of(result.1, result.0.shared)
  }

  claim if succeeds and jumps.all_stand(result.0.shared) { result.1.jumpers.is_empty() }
  claim if succeeds { result.1.held.is_empty() == result.0.shared.is_empty() }

  change = compare_by(call, old_rows, new_rows)
  found = change.jumps()
  proof jumps.as_many_as_can_be_are_held(found, change.shared)
  (change, found)
}

spec fn chained<S: Float + Number>(rows: [Row<S>], gap: Gap) -> Listing<Int> {
  meaning.chained(ids_of(rows), scores_of(rows), gap)
}

spec fn shared_part<S: Float + Number>(rows: [Row<S>], gap: Gap, others: [Row<S>]) -> Listing<Int> {
  meaning.shared_part(ids_of(rows), scores_of(rows), gap, ids_of(others))
}

spec fn is_comparison_of<S: Float + Number>(
  change: Comparison<Int>,
  old_rows: [Row<S>],
  new_rows: [Row<S>],
  old_gap: Gap,
  new_gap: Gap,
) -> Bool {
  meaning.describes_given_shared_ranks(
    change,
    chained(old_rows, old_gap),
    chained(new_rows, new_gap),
  )
    and meaning.has_shared_ranks_of(
      change.shared,
      shared_part(old_rows, old_gap, new_rows),
      shared_part(new_rows, new_gap, old_rows),
    )
}

fn compare_within<S: Float + Number>(
  old_rows: [Row<S>],
  new_rows: [Row<S>],
  old_gap: Gap,
  new_gap: Gap,
) -> Comparison<Int> {
  claim succeeds == (is_accepted(old_rows) and is_accepted(new_rows))
  claim if succeeds {
    is_comparison_of(result, old_rows, new_rows, old_gap, new_gap)
  }

  rankdiff.compare_with_gaps(old_rows, new_rows, row => row.id, row => row.score, old_gap, new_gap)
}

// The row at `i` comes before the one at `j`, and their scores differ by no more than the gap.
spec fn are_within<S: Float + Number>(rows: [Row<S>], gap: Gap, i: Int, j: Int) -> Bool {
  0 <= i < j < rows.size
    and (rows[i].score == rows[j].score or (rows[i].score - rows[j].score).abs() <= S(gap))
}

spec fn ties_near_rows<S: Float + Number>(ranks: [Int], rows: [Row<S>], gap: Gap) -> Bool {
  ranks.size == rows.size and every j in 0..rows.size {
    every i in 0..j {
      if are_within(rows, gap, i, j) { ranks[i] == ranks[j] }
    }
  }
}

// Two items that are within their list's gap have the same rank there, however far apart they're
// listed. If both are shared, they have the same shared rank too.
pub fn near_scores_always_tie<S: Float + Number>(
  old_rows: [Row<S>],
  new_rows: [Row<S>],
  old_gap: Gap,
  new_gap: Gap,
) -> Comparison<Int> {
  claim succeeds == (is_accepted(old_rows) and is_accepted(new_rows))
  claim if succeeds {
    is_comparison_of(result, old_rows, new_rows, old_gap, new_gap)
      and ties_near_rows(chained(old_rows, old_gap).ranks, old_rows, old_gap)
      and ties_near_rows(chained(new_rows, new_gap).ranks, new_rows, new_gap)
  }

  claim if succeeds {
    every a in result.shared {
      every b in result.shared {
        (if are_within(old_rows, old_gap, a.old_index, b.old_index) {
          a.old_shared_rank == b.old_shared_rank
        })
          and if are_within(new_rows, new_gap, a.new_index, b.new_index) {
            a.new_shared_rank == b.new_shared_rank
          }
      }
    }
  }

  change = compare_within(old_rows, new_rows, old_gap, new_gap)
  proof near_rows_tie(old_rows, old_gap)
  proof near_rows_tie(new_rows, new_gap)  // Likewise for the new list.
  prove every a in change.shared {
    every b in change.shared {
      (if are_within(old_rows, old_gap, a.old_index, b.old_index) {
        a.old_shared_rank == b.old_shared_rank
      })
        and if are_within(new_rows, new_gap, a.new_index, b.new_index) {
          a.new_shared_rank == b.new_shared_rank
        }
    }
  } by {
    near_shared_rows_tie(
      old_rows, old_gap, new_rows, a.old_index, b.old_index, a.old_shared_rank, b.old_shared_rank,
    )
    near_shared_rows_tie(
      new_rows, new_gap, old_rows, a.new_index, b.new_index, a.new_shared_rank, b.new_shared_rank,
    )
  }

  change
}

// Swapping the lists, and their gaps, swaps entrants with dropouts and negates every movement.
pub fn swapping_mirrors_with_gaps<S: Float + Number>(
  a: [Row<S>],
  b: [Row<S>],
  gap_a: Gap,
  gap_b: Gap,
) -> (Comparison<Int>, Comparison<Int>) {
  claim succeeds == (is_accepted(a) and is_accepted(b))
  claim if succeeds { is_mirror_image(result.0, result.1) }

  forward = compare_within(a, b, gap_a, gap_b)
  backward = compare_within(b, a, gap_b, gap_a)
  proof unshared_are_unique(
    forward.entrants,
    backward.dropouts,
    chained(b, gap_b),
    chained(a, gap_a),
  )
  proof unshared_are_unique(
    forward.dropouts,
    backward.entrants,
    chained(a, gap_a),
    chained(b, gap_b),
  )
  proof parts_negate_movements(forward, backward, a, b, gap_a, gap_b)
  proof parts_negate_movements(backward, forward, b, a, gap_b, gap_a)
  (forward, backward)
}

// If two comparisons differ only in their entrants and dropouts, they have the same movements, pair
// counts, cuts and jumps, even where one of those links two shared items.
pub fn arrivals_change_nothing_with_gaps<S: Float + Number>(
  old_a: [Row<S>],
  new_a: [Row<S>],
  old_b: [Row<S>],
  new_b: [Row<S>],
  old_gap: Gap,
  new_gap: Gap,
) -> (Comparison<Int>, Comparison<Int>, Jumps<Int>, Jumps<Int>) {
  proved require identical(shared_rows(old_a, new_a), shared_rows(old_b, new_b))
  proved require identical(shared_rows(new_a, old_a), shared_rows(new_b, old_b))
  claim succeeds
    == (is_accepted(old_a) and is_accepted(new_a) and is_accepted(old_b) and is_accepted(new_b))
  claim if succeeds { measure_alike(result.0, result.1, result.2, result.3) }

  a = compare_within(old_a, new_a, old_gap, new_gap)
  b = compare_within(old_b, new_b, old_gap, new_gap)
  proof same_rows_same_ranks(a, b, old_a, new_a, old_b, new_b, old_gap, new_gap)
  proof same_shared_ranks_measure_alike(a, b)
  (a, b, a.jumps(), b.jumps())
}

// With both gaps 0, the comparison is the one that `compare_with_ties` gives, and so are its jumps.
pub fn zero_gaps_change_nothing<S: Float + Number>(
  old_rows: [Row<S>],
  new_rows: [Row<S>],
) -> (Comparison<Int>, Comparison<Int>) {
  claim succeeds == (is_accepted(old_rows) and is_accepted(new_rows))
  claim if succeeds { result.0 == result.1 }

  with_gaps = compare_within(old_rows, new_rows, 0.0, 0.0)
  with_ties = rankdiff.compare_with_ties(old_rows, new_rows, row => row.id, row => row.score)
  proof zero_gap_ties_equal_scores(old_rows)
  proof zero_gap_ties_equal_scores(new_rows)  // Likewise for the new list.
  proof zero_gaps_give_shared_ranks(with_gaps, old_rows, new_rows)
  proof descriptions_are_unique(
    with_gaps,
    with_ties,
    chained(old_rows, 0.0),
    chained(new_rows, 0.0),
  )
  (with_gaps, with_ties)
}

// A generic law is proved for each type that it's called with, and then for all arguments. These
// calls have the laws on gaps proved for both widths of score.
pub fn laws_on_gaps_hold_for_both_widths(wide: [Row<F64>], narrow: [Row<F32>], gap: Gap) {
  call_each_law_on_gaps(wide, gap)
  call_each_law_on_gaps(narrow, gap)
}

fn call_each_law_on_gaps<S: Float + Number>(rows: [Row<S>], gap: Gap) {
  _ = near_scores_always_tie(rows, rows, gap, gap)
  _ = swapping_mirrors_with_gaps(rows, rows, gap, gap)
  _ = arrivals_change_nothing_with_gaps(rows, rows, rows, rows, gap, gap)
  _ = zero_gaps_change_nothing(rows, rows)
}
