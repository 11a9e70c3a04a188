// Laws that relate one comparison to another, or to the lists that a caller passed in. This file is
// only here for its proofs, and the package's users can't import it.

part proofs/arrivals, proofs/displacement, proofs/swapping

import ./rankdiff { Comparison, Jumps, SharedItem, UnsharedItem }
import ./src/cuts
import ./src/items
import ./src/jumps
import ./src/meaning { Listing }
import ./src/pairs
import ./src/ranking

pub data Row { id: Int, score: Int }

// Each law holds for both of the package's calls. `compare` doesn't look at the scores.
pub type Call = compare | compare_with_ties

spec fn is_accepted(call: Call, rows: [Row]) -> Bool {
  ranking.are_distinct(rows.map(row => row.id))
    and (call == :compare or ranking.are_sorted(rows.map(row => row.score)))
}

spec fn listing(call: Call, rows: [Row]) -> Listing<Int> {
  match call {
    :compare => meaning.untied(rows.map(row => row.id))
    :compare_with_ties => meaning.tied(rows.map(row => row.id), rows.map(row => row.score))
  }
}

fn compare_by(call: Call, old_rows: [Row], new_rows: [Row]) -> Comparison<Int> {
  claim succeeds == (is_accepted(call, old_rows) and is_accepted(call, new_rows))
  claim if succeeds {
    meaning.describes(result, listing(call, old_rows), listing(call, new_rows))
  }

  match call {
    :compare => rankdiff.compare(old_rows, new_rows, row => row.id)
    :compare_with_ties =>
      rankdiff.compare_with_ties(old_rows, new_rows, row => row.id, row => row.score)
  }
}

spec fn has_id(rows: [Row], id: Int) -> Bool { rows.any(row => row.id == id) }

// Each row is reported under the right heading, with the index that it has in the caller's list.
pub fn no_row_is_lost(call: Call, old_rows: [Row], new_rows: [Row]) -> Comparison<Int> {
  claim succeeds == (is_accepted(call, old_rows) and is_accepted(call, new_rows))
  claim if succeeds {
    every index, row in old_rows {
      if has_id(new_rows, row.id) {
        any item in result.shared { item.key == row.id and item.old_index == index }
      } else {
        any item in result.dropouts { item.key == row.id and item.index == index }
      }
    }
  }

  claim if succeeds {
    every index, row in new_rows {
      if has_id(old_rows, row.id) {
        any item in result.shared { item.key == row.id and item.new_index == index }
      } else {
        any item in result.entrants { item.key == row.id and item.index == index }
      }
    }
  }

  change = compare_by(call, old_rows, new_rows)
  proof lists_the_ids(call, old_rows)
  proof lists_the_ids(call, new_rows)
  change
}

proof fn lists_the_ids(call: Call, rows: [Row]) {
  require is_accepted(call, rows)

  spec list = listing(call, rows)
  claim list.keys.size == rows.size and list.ranks.size == rows.size
  claim every index, row in rows { list.keys[index] == row.id }
  claim every id: Int { list.keys.has(id) == has_id(rows, id) }
  claim ranking.are_distinct(list.keys)
}

spec fn count_ahead(unshared: [UnsharedItem<Int>], rank: Int) -> Int {
  unshared.count(other => other.rank < rank)
}

// A movement comes only from the shared items. A displacement is a place up for each dropout that
// was ahead, and a place down for each entrant that is ahead.
pub fn each_climb_has_its_cause(call: Call, old_rows: [Row], new_rows: [Row]) -> Comparison<Int> {
  claim succeeds == (is_accepted(call, old_rows) and is_accepted(call, new_rows))
  claim if succeeds {
    meaning.describes(result, listing(call, old_rows), listing(call, new_rows))
  }

  claim if succeeds {
    every item in result.shared {
      item.movement()
          == items.count_ahead_in_old(result.shared, item.old_rank)
            - items.count_ahead_in_new(result.shared, item.new_rank)
        and item.displacement()
          == count_ahead(result.dropouts, item.old_rank)
            - count_ahead(result.entrants, item.new_rank)
    }
  }

  change = compare_by(call, old_rows, new_rows)
  proof old_ranks_split(call, change, old_rows, new_rows)
  proof new_ranks_split(call, change, old_rows, new_rows)
  change
}

// The row at `i` comes before the one at `j`, and doesn't tie with it.
spec fn is_ahead(call: Call, rows: [Row], i: Int, j: Int) -> Bool {
  0 <= i < j < rows.size and (call == :compare or rows[i].score != rows[j].score)
}

// Whatever arrives or leaves, nobody moves if the shared items kept their order and their ties. The
// scores themselves may change, and may run either way in each list.
pub fn arrivals_move_nobody(call: Call, old_rows: [Row], new_rows: [Row]) -> Comparison<Int> {
  proved require every i, a in old_rows {
    every j, b in old_rows {
      every k, c in new_rows {
        every l, d in new_rows {
          if a.id == c.id and b.id == d.id {
            is_ahead(call, old_rows, i, j) == is_ahead(call, new_rows, k, l)
          }
        }
      }
    }
  }

  claim succeeds == (is_accepted(call, old_rows) and is_accepted(call, new_rows))
  claim if succeeds {
    every row in new_rows {
      if has_id(old_rows, row.id) {
        any item in result.shared { item.key == row.id }
      }
    }
  }

  claim if succeeds {
    every item in result.shared { item.movement() == 0 }
  }

  change = compare_by(call, old_rows, new_rows)
  proof ranks_follow_the_rows(call, old_rows)
  proof ranks_follow_the_rows(call, new_rows)
  prove every item in change.shared {
    old_rows[item.old_index].id == item.key and new_rows[item.new_index].id == item.key
  }

  proof same_order_is_no_movement(change.shared)
  change
}

spec fn shared_rows(rows: [Row], others: [Row]) -> [Row] {
  rows.filter(row => has_id(others, row.id))
}

// The two lists have the same ids, in the same order and with the same ties, whatever their scores.
spec fn rank_alike(call: Call, a: [Row], b: [Row]) -> Bool {
  a.size == b.size and (every i in 0..a.size { a[i].id == b[i].id }) and every i in 0..a.size {
    every j in 0..a.size { is_ahead(call, a, i, j) == is_ahead(call, b, i, j) }
  }
}

// If two comparisons differ only in their entrants and dropouts, then however much the shared items
// moved, they have the same movements, pair counts and cuts in both.
pub fn arrivals_change_no_measure(
  call: Call,
  old_a: [Row],
  new_a: [Row],
  old_b: [Row],
  new_b: [Row],
) -> (Comparison<Int>, Comparison<Int>) {
  proved require rank_alike(call, shared_rows(old_a, new_a), shared_rows(old_b, new_b))
  proved require rank_alike(call, shared_rows(new_a, old_a), shared_rows(new_b, old_b))
  claim succeeds
    == (is_accepted(call, old_a)
      and is_accepted(call, new_a)
      and is_accepted(call, old_b)
      and is_accepted(call, new_b))
  claim if succeeds {
    result.0.shared.map(item => item.key) == shared_rows(new_a, old_a).map(row => row.id)
  }

  claim if succeeds {
    result.0.shared.map(item => (item.key, item.movement()))
      == result.1.shared.map(item => (item.key, item.movement()))
  }

  claim if succeeds {
    result.0.pairs == result.1.pairs and result.0.cuts == result.1.cuts
  }

  a = compare_by(call, old_a, new_a)
  b = compare_by(call, old_b, new_b)
  proof keys_are_the_shared_rows(call, a.shared, old_a, new_a)
  proof orders_match(call, a.shared, b.shared, old_a, new_a, old_b, new_b)
  proof same_order_same_movements(a.shared, b.shared)
  proof same_ranks_same_pairs(a, b)
  proof same_ranks_same_cuts(a, b)
  (a, b)
}

// Those two comparisons also have the same jumpers and held items, with the same numbers.
pub fn arrivals_change_no_jump(
  call: Call,
  old_a: [Row],
  new_a: [Row],
  old_b: [Row],
  new_b: [Row],
) -> (Jumps<Int>, Jumps<Int>) {
  proved require rank_alike(call, shared_rows(old_a, new_a), shared_rows(old_b, new_b))
  proved require rank_alike(call, shared_rows(new_a, old_a), shared_rows(new_b, old_b))
  claim succeeds
    == (is_accepted(call, old_a)
      and is_accepted(call, new_a)
      and is_accepted(call, old_b)
      and is_accepted(call, new_b))
  claim if succeeds {
    jumps.are_repeated_in(result.0, result.1) and jumps.are_repeated_in(result.1, result.0)
  }

  a = compare_by(call, old_a, new_a)
  b = compare_by(call, old_b, new_b)
  proof orders_match(call, a.shared, b.shared, old_a, new_a, old_b, new_b)
  proof same_order_same_movements(a.shared, b.shared)
  proof jumps.same_ranks_same_jumps(a.shared, b.shared)
  proof jumps.same_ranks_same_jumps(b.shared, a.shared)
  (a.jumps(), b.jumps())
}

// A row that's put anywhere in one list, with an id that the other lacks, leaves the shared rows as
// they were. So the two laws above apply to every entrant and every dropout.
pub proof fn an_unshared_row_is_ignored(rows: [Row], others: [Row], at: Int, extra: Row) {
  require 0 <= at <= rows.size and not has_id(others, extra.id)

  spec longer = rows[..at] + [extra] + rows[at..]
  claim shared_rows(longer, others) == shared_rows(rows, others)
  claim shared_rows(others, longer) == shared_rows(others, rows)

  filter_same(others, row => has_id(longer, row.id), row => has_id(rows, row.id))
}

// `backward` is what swapping the lists should make of `forward`.
spec fn is_mirror_image(forward: Comparison<Int>, backward: Comparison<Int>) -> Bool {
  forward.entrants == backward.dropouts
    and forward.dropouts == backward.entrants
    and negates_movements(forward.shared, backward.shared)
    and negates_movements(backward.shared, forward.shared)
}

spec fn negates_movements(forward: [SharedItem<Int>], backward: [SharedItem<Int>]) -> Bool {
  every item in forward {
    any twin in backward { twin.key == item.key and twin.movement() == -item.movement() }
  }
}

// Swapping the lists swaps entrants with dropouts, and negates every movement.
pub fn swapping_mirrors(call: Call, a: [Row], b: [Row]) -> (Comparison<Int>, Comparison<Int>) {
  claim succeeds == (is_accepted(call, a) and is_accepted(call, b))
  claim if succeeds { is_mirror_image(result.0, result.1) }

  forward = compare_by(call, a, b)
  backward = compare_by(call, b, a)
  proof is_mirrored(forward, backward, listing(call, a), listing(call, b))
  (forward, backward)
}

// The jumps of any two lists are as promised. Nobody is named if the shared items kept their order
// and their ties, and if there are any, they aren't all named.
pub fn nobody_jumps_needlessly(
  call: Call,
  old_rows: [Row],
  new_rows: [Row],
) -> (Comparison<Int>, Jumps<Int>) {
  claim succeeds == (is_accepted(call, old_rows) and is_accepted(call, new_rows))
  claim if succeeds {
    meaning.describes(result.0, listing(call, old_rows), listing(call, new_rows))
      and jumps.are_jumps_of(result.1, result.0.shared)
  }

  claim if succeeds and jumps.all_stand(result.0.shared) { result.1.jumpers.is_empty() }
  claim if succeeds { result.1.held.is_empty() == result.0.shared.is_empty() }

  change = compare_by(call, old_rows, new_rows)
  found = change.jumps()
  proof jumps.as_many_as_can_be_are_held(found, change.shared)
  (change, found)
}
