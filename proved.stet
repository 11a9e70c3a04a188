// Laws that relate one comparison to another, or to the lists that a caller passed in. This file is
// only here for its proofs, and the package's users can't import it.

import ./rankdiff { Comparison, SharedItem, UnsharedItem }
import ./src/items
import ./src/ranking { Ranking }

pub data Row { id: Int, score: Int }

fn compare_rows(old_rows: [Row], new_rows: [Row]) -> Comparison<Int> {
  rankdiff.compare_with_ties(old_rows, new_rows, row => row.id, row => row.score)
}

// Each row is reported under the right heading, with the index that it has in the caller's list.
pub fn no_row_is_lost(old_rows: [Row], new_rows: [Row]) -> Comparison<Int> {
  claim if succeeds {
    every index, row in old_rows {
      if new_rows.any(other => other.id == row.id) {
        any item in result.shared { item.key == row.id and item.old_index == index }
      } else {
        any item in result.dropouts { item.key == row.id and item.index == index }
      }
    }
  }

  claim if succeeds {
    every index, row in new_rows {
      if old_rows.any(other => other.id == row.id) {
        any item in result.shared { item.key == row.id and item.new_index == index }
      } else {
        any item in result.entrants { item.key == row.id and item.index == index }
      }
    }
  }

  compare_rows(old_rows, new_rows)
}

spec fn is_highest_first(rows: [Row]) -> Bool {
  every j in 0..rows.size {
    every i in 0..j { rows[i].score >= rows[j].score }
  }
}

// Whatever arrives or leaves, nobody moves if the shared items kept their scores.
pub fn arrivals_move_nobody(old_rows: [Row], new_rows: [Row]) -> Comparison<Int> {
  proved require is_highest_first(old_rows) and is_highest_first(new_rows)
  proved require every a in old_rows {
    every b in new_rows {
      if a.id == b.id { a.score == b.score }
    }
  }

  claim if succeeds {
    every item in result.shared { item.movement() == 0 }
  }

  change = compare_rows(old_rows, new_rows)
  prove every item in change.shared {
    old_rows[item.old_index].id == item.key and new_rows[item.new_index].id == item.key
  }

  prove every a in change.shared {
    every b in change.shared {
      (a.new_rank < b.new_rank) == (new_rows[a.new_index].score > new_rows[b.new_index].score)
    }
  }

  proof same_order_is_no_movement(change.shared)
  change
}

// The same goes for lists without ties, if the shared items kept their order.
pub fn arrivals_move_nobody_untied(old_ids: [Int], new_ids: [Int]) -> Comparison<Int> {
  proved require every i, a in old_ids {
    every j, b in old_ids {
      every k, c in new_ids {
        every l, d in new_ids {
          if a == c and b == d { (i < j) == (k < l) }
        }
      }
    }
  }

  claim if succeeds {
    every item in result.shared { item.movement() == 0 }
  }

  change = rankdiff.compare(old_ids, new_ids, id => id)
  prove every item in change.shared {
    old_ids[item.old_index] == item.key and new_ids[item.new_index] == item.key
  }

  proof same_order_is_no_movement(change.shared)
  change
}

proof fn same_order_is_no_movement(shared: [SharedItem<Int>]) {
  require items.has_shared_ranks(shared)
  require every a in shared {
    every b in shared { (a.old_rank < b.old_rank) == (a.new_rank < b.new_rank) }
  }

  claim every item in shared { item.old_shared_rank == item.new_shared_rank }
}

// `backward` is what swapping the lists should make of `forward`.
spec fn is_mirror_image(forward: Comparison<Int>, backward: Comparison<Int>) -> Bool {
  forward.entrants == backward.dropouts
    and forward.dropouts == backward.entrants
    and negates_movements(forward.shared, backward.shared)
    and negates_movements(backward.shared, forward.shared)
}

spec fn negates_movements(forward: [SharedItem<Int>], backward: [SharedItem<Int>]) -> Bool {
  every item in forward {
    any twin in backward { twin.key == item.key and twin.movement() == -item.movement() }
  }
}

// Swapping the lists swaps entrants with dropouts, and negates every movement.
pub fn swapping_mirrors(a: [Row], b: [Row]) -> (Comparison<Int>, Comparison<Int>) {
  claim if succeeds { is_mirror_image(result.0, result.1) }

  forward = compare_rows(a, b)
  backward = compare_rows(b, a)
  a_as_old = rank_rows(:old_list, a)
  a_as_new = rank_rows(:new_list, a)
  b_as_old = rank_rows(:old_list, b)
  b_as_new = rank_rows(:new_list, b)
  proof ranks_are_unique(a_as_old.ranks, a_as_new.ranks, a.map(row => row.score))
  proof ranks_are_unique(b_as_old.ranks, b_as_new.ranks, b.map(row => row.score))
  proof same_keys_are_alike(a_as_old, a_as_new, a.map(row => row.id))
  proof same_keys_are_alike(b_as_old, b_as_new, b.map(row => row.id))
  proof sides_are_ignored(backward, b_as_old, a_as_new, b_as_new, a_as_old)
  proof is_mirrored(forward, backward, a_as_old, b_as_new)
  (forward, backward)
}

pub fn swapping_mirrors_untied(a: [Int], b: [Int]) -> (Comparison<Int>, Comparison<Int>) {
  claim if succeeds { is_mirror_image(result.0, result.1) }

  forward = rankdiff.compare(a, b, id => id)
  backward = rankdiff.compare(b, a, id => id)
  a_as_old = ranking.untied(:old_list, a.map(id => id))
  a_as_new = ranking.untied(:new_list, a.map(id => id))
  b_as_old = ranking.untied(:old_list, b.map(id => id))
  b_as_new = ranking.untied(:new_list, b.map(id => id))
  proof same_keys_are_alike(a_as_old, a_as_new, a)

  // Likewise for the other list.
  proof same_keys_are_alike(b_as_old, b_as_new, b)
  proof sides_are_ignored(backward, b_as_old, a_as_new, b_as_new, a_as_old)
  proof is_mirrored(forward, backward, a_as_old, b_as_new)
  (forward, backward)
}

fn rank_rows(side: ranking.Side, rows: [Row]) -> Ranking<Int> {
  ranking.tied_by_score(side, rows.map(row => row.id), rows.map(row => row.score))
}

proof fn ranks_are_unique(ranks: [Size], others: [Size], scores: [Int]) {
  require ranking.are_ranks_of(ranks, scores) and ranking.are_ranks_of(others, scores)
  claim ranks == others

  prove every at in 0..ranks.size { ranks[at] == others[at] }
}

spec fn are_alike(a: Ranking<Int>, b: Ranking<Int>) -> Bool {
  a.ranks == b.ranks and every key: Int { a.keys.position(key) == b.keys.position(key) }
}

proof fn same_keys_are_alike(a: Ranking<Int>, b: Ranking<Int>, keys: [Int]) {
  require a.has_keys(keys) and b.has_keys(keys) and a.ranks == b.ranks
  claim are_alike(a, b)
}

spec fn has_items_of(change: Comparison<Int>, a: Ranking<Int>, b: Ranking<Int>) -> Bool {
  items.are_in_both(change.shared, a, b)
    and items.has_shared_ranks(change.shared)
    and items.are_only_in(change.entrants, b, a)
    and items.are_only_in(change.dropouts, a, b)
}

proof fn sides_are_ignored(
  change: Comparison<Int>,
  a: Ranking<Int>,
  b: Ranking<Int>,
  like_a: Ranking<Int>,
  like_b: Ranking<Int>,
) {
  require has_items_of(change, a, b) and are_alike(a, like_a) and are_alike(like_b, b)
  claim has_items_of(change, like_a, like_b)
}

proof fn is_mirrored(
  forward: Comparison<Int>,
  backward: Comparison<Int>,
  a: Ranking<Int>,
  b: Ranking<Int>,
) {
  require has_items_of(forward, a, b) and has_items_of(backward, b, a)
  claim is_mirror_image(forward, backward)

  unshared_are_unique(forward.entrants, backward.dropouts, b, a)
  unshared_are_unique(forward.dropouts, backward.entrants, a, b)
  movements_are_negated(forward.shared, backward.shared, a, b)

  // Likewise in the other direction.
  movements_are_negated(backward.shared, forward.shared, b, a)
}

proof fn unshared_are_unique(
  xs: [UnsharedItem<Int>],
  ys: [UnsharedItem<Int>],
  own: Ranking<Int>,
  other: Ranking<Int>,
) {
  require items.are_only_in(xs, own, other) and items.are_only_in(ys, own, other)
  claim xs == ys

  same_members_sorted(xs, ys, (x, y) => x.index < y.index)
}

proof fn movements_are_negated(
  forward: [SharedItem<Int>],
  backward: [SharedItem<Int>],
  a: Ranking<Int>,
  b: Ranking<Int>,
) {
  require items.are_in_both(forward, a, b) and items.has_shared_ranks(forward)
  require items.are_in_both(backward, b, a) and items.has_shared_ranks(backward)
  claim negates_movements(forward, backward)

  each_has_a_twin(forward, backward, a, b)
  each_has_a_twin(backward, forward, b, a)
  prove every item in forward {
    items.count_ahead_in_old(forward, item.old_rank)
      == items.count_ahead_in_new(backward, item.old_rank)
  } by {
    twins_count_alike(forward, backward, item.old_rank)
  }
}

// No key is in `forward` twice, and each is in `backward` with its ranks swapped.
spec fn has_twins(forward: [SharedItem<Int>], backward: [SharedItem<Int>]) -> Bool {
  forward.all_distinct(item => item.key) and every item in forward {
    any twin in backward {
      twin.key == item.key and twin.old_rank == item.new_rank and twin.new_rank == item.old_rank
    }
  }
}

proof fn each_has_a_twin(
  forward: [SharedItem<Int>],
  backward: [SharedItem<Int>],
  a: Ranking<Int>,
  b: Ranking<Int>,
) {
  require items.are_in_both(forward, a, b) and items.are_in_both(backward, b, a)
  claim has_twins(forward, backward)
}

proof fn twins_count_alike(forward: [SharedItem<Int>], backward: [SharedItem<Int>], rank: Int) {
  require has_twins(forward, backward) and has_twins(backward, forward)
  claim items.count_ahead_in_old(forward, rank) == items.count_ahead_in_new(backward, rank)

  spec ahead = forward.filter(item => item.old_rank < rank)
  spec twins = backward.filter(item => item.new_rank < rank)
  pigeonhole(ahead, item => item.key, twins.map(item => item.key))
  pigeonhole(twins, item => item.key, ahead.map(item => item.key))
}
