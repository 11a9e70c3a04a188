// An arrival or a departure alone never counts as others moving.

part of proved

// The two lists have the same ids, in the same order and with the same ties, whatever their scores.
spec fn rank_alike(call: Call, a: [Row<Int>], b: [Row<Int>]) -> Bool {
  a.size == b.size and (every i in 0..a.size { a[i].id == b[i].id }) and every i in 0..a.size {
    every j in 0..a.size { is_ahead(call, a, i, j) == is_ahead(call, b, i, j) }
  }
}

// The two comparisons have the same movements, pair counts and cuts. They also have the same
// jumpers and held items, with the same numbers.
spec fn measure_alike(
  a: Comparison<Int>,
  b: Comparison<Int>,
  jumps_a: Jumps<Int>,
  jumps_b: Jumps<Int>,
) -> Bool {
  a.shared.map(item => (item.key, item.movement()))
      == b.shared.map(item => (item.key, item.movement()))
    and a.pairs == b.pairs
    and a.cuts == b.cuts
    and jumps.are_jumps_of(jumps_a, a.shared)
    and jumps.are_repeated_in(jumps_a, jumps_b)
    and jumps.are_repeated_in(jumps_b, jumps_a)
}

// Whatever arrives or leaves, nobody moves if the shared items kept their order and their ties. The
// scores themselves may change, and may run either way in each list.
pub fn arrivals_move_nobody(
  call: Call,
  old_rows: [Row<Int>],
  new_rows: [Row<Int>],
) -> Comparison<Int> {
  proved require every i, a in old_rows {
    every j, b in old_rows {
      every k, c in new_rows {
        every l, d in new_rows {
          if a.id == c.id and b.id == d.id {
            is_ahead(call, old_rows, i, j) == is_ahead(call, new_rows, k, l)
          }
        }
      }
    }
  }

  claim succeeds == (call.accepts(old_rows) and call.accepts(new_rows))
  claim if succeeds {
    every row in new_rows {
      if has_id(old_rows, row.id) {
        any item in result.shared { item.key == row.id }
      }
    }
  }

  claim if succeeds {
    every item in result.shared { item.movement() == 0 }
  }

  change = compare_by(call, old_rows, new_rows)
  proof ranks_follow_the_rows(call, old_rows)
  proof ranks_follow_the_rows(call, new_rows)
  prove every item in change.shared {
    old_rows[item.old_index].id == item.key and new_rows[item.new_index].id == item.key
  }

  proof same_order_is_no_movement(change.shared)
  change
}

// If two comparisons differ only in their entrants and dropouts, then however much the shared items
// moved, they have the same movements, pair counts, cuts and jumps in both.
pub fn arrivals_change_nothing(
  call: Call,
  old_a: [Row<Int>],
  new_a: [Row<Int>],
  old_b: [Row<Int>],
  new_b: [Row<Int>],
) -> (Comparison<Int>, Comparison<Int>, Jumps<Int>, Jumps<Int>) {
  proved require rank_alike(call, shared_rows(old_a, new_a), shared_rows(old_b, new_b))
  proved require rank_alike(call, shared_rows(new_a, old_a), shared_rows(new_b, old_b))
  claim succeeds
    == (call.accepts(old_a) and call.accepts(new_a) and call.accepts(old_b) and call.accepts(new_b))
  claim if succeeds {
    result.0.shared.map(item => item.key) == ids_of(shared_rows(new_a, old_a))
  }

  claim if succeeds { measure_alike(result.0, result.1, result.2, result.3) }

  a = compare_by(call, old_a, new_a)
  b = compare_by(call, old_b, new_b)
  proof keys_are_the_shared_rows(a.shared, old_a, new_a, listing(call, old_a), listing(call, new_a))
  proof orders_match(call, a.shared, b.shared, old_a, new_a, old_b, new_b)
  proof same_order_same_shared_ranks(a.shared, b.shared)
  proof same_shared_ranks_measure_alike(a, b)
  (a, b, a.jumps(), b.jumps())
}

// A row that's put anywhere in one list, with an id that the other lacks, leaves the shared rows as
// they were. So the law above applies to every entrant and every dropout.
pub proof fn an_unshared_row_is_ignored(
  rows: [Row<Int>],
  others: [Row<Int>],
  at: Int,
  extra: Row<Int>,
) {
  require 0 <= at <= rows.size and not has_id(others, extra.id)

  spec longer = rows[..at] + [extra] + rows[at..]
  claim shared_rows(longer, others) == shared_rows(rows, others)
  claim shared_rows(others, longer) == shared_rows(others, rows)

  filter_same(others, row => has_id(longer, row.id), row => has_id(rows, row.id))
}

// If two comparisons differ only in their entrants and dropouts, they have the same movements, pair
// counts, cuts and jumps, even where one of those links two shared items.
pub fn arrivals_change_nothing_with_gaps<S: Float + Number>(
  old_a: [Row<S>],
  new_a: [Row<S>],
  old_b: [Row<S>],
  new_b: [Row<S>],
  old_gap: Gap,
  new_gap: Gap,
) -> (Comparison<Int>, Comparison<Int>, Jumps<Int>, Jumps<Int>) {
  proved require identical(shared_rows(old_a, new_a), shared_rows(old_b, new_b))
  proved require identical(shared_rows(new_a, old_a), shared_rows(new_b, old_b))
  claim succeeds
    == (is_accepted(old_a) and is_accepted(new_a) and is_accepted(old_b) and is_accepted(new_b))
  claim if succeeds { measure_alike(result.0, result.1, result.2, result.3) }

  a = compare_by_gaps(old_a, new_a, old_gap, new_gap)
  b = compare_by_gaps(old_b, new_b, old_gap, new_gap)
  proof same_rows_same_ranks(a, b, old_a, new_a, old_b, new_b, old_gap, new_gap)
  proof same_shared_ranks_measure_alike(a, b)
  (a, b, a.jumps(), b.jumps())
}
