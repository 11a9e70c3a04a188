// Laws that relate one comparison to another, or to the lists that a caller passed in. This file is
// only here for its proofs, and the package's users can't import it.

part proofs/arrivals, proofs/swapping

import ./rankdiff { Comparison, SharedItem, UnsharedItem }
import ./src/items
import ./src/meaning { Listing }
import ./src/ranking

pub data Row { id: Int, score: Int }

// Each law holds for both of the package's calls. `compare` doesn't look at the scores.
pub type Call = compare | compare_with_ties

spec fn is_accepted(call: Call, rows: [Row]) -> Bool {
  ranking.are_distinct(rows.map(row => row.id))
    and (call == :compare or ranking.are_sorted(rows.map(row => row.score)))
}

spec fn listing(call: Call, rows: [Row]) -> Listing<Int> {
  match call {
    :compare => meaning.untied(rows.map(row => row.id))
    :compare_with_ties => meaning.tied(rows.map(row => row.id), rows.map(row => row.score))
  }
}

fn compare_by(call: Call, old_rows: [Row], new_rows: [Row]) -> Comparison<Int> {
  claim succeeds == (is_accepted(call, old_rows) and is_accepted(call, new_rows))
  claim if succeeds {
    meaning.describes(result, listing(call, old_rows), listing(call, new_rows))
  }

  match call {
    :compare => rankdiff.compare(old_rows, new_rows, row => row.id)
    :compare_with_ties =>
      rankdiff.compare_with_ties(old_rows, new_rows, row => row.id, row => row.score)
  }
}

spec fn has_id(rows: [Row], id: Int) -> Bool { rows.any(row => row.id == id) }

// Each row is reported under the right heading, with the index that it has in the caller's list.
pub fn no_row_is_lost(call: Call, old_rows: [Row], new_rows: [Row]) -> Comparison<Int> {
  claim succeeds == (is_accepted(call, old_rows) and is_accepted(call, new_rows))
  claim if succeeds {
    every index, row in old_rows {
      if has_id(new_rows, row.id) {
        any item in result.shared { item.key == row.id and item.old_index == index }
      } else {
        any item in result.dropouts { item.key == row.id and item.index == index }
      }
    }
  }

  claim if succeeds {
    every index, row in new_rows {
      if has_id(old_rows, row.id) {
        any item in result.shared { item.key == row.id and item.new_index == index }
      } else {
        any item in result.entrants { item.key == row.id and item.index == index }
      }
    }
  }

  change = compare_by(call, old_rows, new_rows)
  proof lists_the_ids(call, old_rows)
  proof lists_the_ids(call, new_rows)
  change
}

proof fn lists_the_ids(call: Call, rows: [Row]) {
  require is_accepted(call, rows)

  spec list = listing(call, rows)
  claim list.keys.size == rows.size and list.ranks.size == rows.size
  claim every index, row in rows { list.keys[index] == row.id }
  claim every id: Int { list.keys.has(id) == has_id(rows, id) }
  claim ranking.are_distinct(list.keys)
}

// The row at `i` comes before the one at `j`, and doesn't tie with it.
spec fn is_ahead(call: Call, rows: [Row], i: Int, j: Int) -> Bool {
  0 <= i < j < rows.size and (call == :compare or rows[i].score != rows[j].score)
}

// Whatever arrives or leaves, nobody moves if the shared items kept their order and their ties. The
// scores themselves may change, and may run either way in each list.
pub fn arrivals_move_nobody(call: Call, old_rows: [Row], new_rows: [Row]) -> Comparison<Int> {
  proved require every i, a in old_rows {
    every j, b in old_rows {
      every k, c in new_rows {
        every l, d in new_rows {
          if a.id == c.id and b.id == d.id {
            is_ahead(call, old_rows, i, j) == is_ahead(call, new_rows, k, l)
          }
        }
      }
    }
  }

  claim succeeds == (is_accepted(call, old_rows) and is_accepted(call, new_rows))
  claim if succeeds {
    every row in new_rows {
      if has_id(old_rows, row.id) {
        any item in result.shared { item.key == row.id }
      }
    }
  }

  claim if succeeds {
    every item in result.shared { item.movement() == 0 }
  }

  change = compare_by(call, old_rows, new_rows)
  proof lists_the_ids(call, old_rows)
  proof lists_the_ids(call, new_rows)
  proof ranks_follow_the_rows(call, old_rows)
  proof ranks_follow_the_rows(call, new_rows)
  prove every item in change.shared {
    old_rows[item.old_index].id == item.key and new_rows[item.new_index].id == item.key
  }

  proof same_order_is_no_movement(change.shared)
  change
}

// `backward` is what swapping the lists should make of `forward`.
spec fn is_mirror_image(forward: Comparison<Int>, backward: Comparison<Int>) -> Bool {
  forward.entrants == backward.dropouts
    and forward.dropouts == backward.entrants
    and negates_movements(forward.shared, backward.shared)
    and negates_movements(backward.shared, forward.shared)
}

spec fn negates_movements(forward: [SharedItem<Int>], backward: [SharedItem<Int>]) -> Bool {
  every item in forward {
    any twin in backward { twin.key == item.key and twin.movement() == -item.movement() }
  }
}

// Swapping the lists swaps entrants with dropouts, and negates every movement.
pub fn swapping_mirrors(call: Call, a: [Row], b: [Row]) -> (Comparison<Int>, Comparison<Int>) {
  claim succeeds == (is_accepted(call, a) and is_accepted(call, b))
  claim if succeeds { is_mirror_image(result.0, result.1) }

  forward = compare_by(call, a, b)
  backward = compare_by(call, b, a)
  proof lists_the_ids(call, a)
  proof lists_the_ids(call, b)
  proof is_mirrored(forward, backward, listing(call, a), listing(call, b))
  (forward, backward)
}
