// Laws that relate one comparison to another, or to the lists that a caller passed in. This file is
// only here for its proofs, and the package's users can't import it.

import ./rankdiff { Comparison, SharedItem }
import ./src/items
import ./src/ranking

pub data Row { id: Int, score: Int }

fn compare_rows(old_rows: [Row], new_rows: [Row]) -> Comparison<Int> {
  rankdiff.compare_with_ties(old_rows, new_rows, row => row.id, row => row.score)
}

spec fn is_highest_first(rows: [Row]) -> Bool {
  every j in 0..rows.size {
    every i in 0..j { rows[i].score >= rows[j].score }
  }
}

// Whatever arrives or leaves, nobody moves if the shared items kept their scores.
pub fn arrivals_move_nobody(old_rows: [Row], new_rows: [Row]) -> Comparison<Int> {
  proved require is_highest_first(old_rows) and is_highest_first(new_rows)
  proved require every a in old_rows {
    every b in new_rows {
      if a.id == b.id { a.score == b.score }
    }
  }

  claim if succeeds {
    every item in result.shared { item.movement() == 0 }
  }

  change = compare_rows(old_rows, new_rows)
  prove every item in change.shared {
    old_rows[item.old_index].id == item.key and new_rows[item.new_index].id == item.key
  }

  prove every a in change.shared {
    every b in change.shared {
      (a.old_rank < b.old_rank) == (old_rows[a.old_index].score > old_rows[b.old_index].score)
    }
  }

  prove every a in change.shared {
    every b in change.shared {
      (a.new_rank < b.new_rank) == (new_rows[a.new_index].score > new_rows[b.new_index].score)
    }
  }

  proof same_order_is_no_movement(change.shared)
  change
}

// The same goes for lists without ties, if the shared items kept their order.
pub fn arrivals_move_nobody_untied(old_ids: [Int], new_ids: [Int]) -> Comparison<Int> {
  proved require every i, a in old_ids {
    every j, b in old_ids {
      every k, c in new_ids {
        every l, d in new_ids {
          if a == c and b == d { (i < j) == (k < l) }
        }
      }
    }
  }

  claim if succeeds {
    every item in result.shared { item.movement() == 0 }
  }

  change = rankdiff.compare(old_ids, new_ids, id => id)
  prove every item in change.shared {
    old_ids[item.old_index] == item.key and new_ids[item.new_index] == item.key
  }

  prove every item in change.shared {
    item.old_rank == item.old_index + 1 and item.new_rank == item.new_index + 1
  }

  proof same_order_is_no_movement(change.shared)
  change
}

proof fn same_order_is_no_movement(shared: [SharedItem<Int>]) {
  require items.has_shared_ranks(shared)
  require every a in shared {
    every b in shared { (a.old_rank < b.old_rank) == (a.new_rank < b.new_rank) }
  }

  claim every item in shared { item.old_shared_rank == item.new_shared_rank }

  prove every item in shared {
    items.count_ahead_in_old(shared, item.old_rank)
      == items.count_ahead_in_new(shared, item.new_rank)
  } by {
    count_same(
      shared,
      other => other.old_rank < item.old_rank,
      other => other.new_rank < item.new_rank,
    )
  }
}
