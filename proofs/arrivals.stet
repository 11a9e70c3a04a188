// The lemmas for the laws on arrivals and departures.

part of proved

import ../src/refusals

proof fn same_order_is_no_movement(shared: [SharedItem<Int>]) {
  require shared_ranks.has_shared_ranks(shared)
  require every a in shared {
    every b in shared { (a.old_rank < b.old_rank) == (a.new_rank < b.new_rank) }
  }

  claim every item in shared { item.old_shared_rank == item.new_shared_rank }
}

proof fn orders_match(
  call: Call,
  a: [SharedItem<Int>],
  b: [SharedItem<Int>],
  old_a: [Row<Int>],
  new_a: [Row<Int>],
  old_b: [Row<Int>],
  new_b: [Row<Int>],
) {
  require call.accepts(old_a) and call.accepts(new_a)
  require call.accepts(old_b) and call.accepts(new_b)
  require meaning.are_in_both(a, listing(call, old_a), listing(call, new_a))
  require meaning.are_in_both(b, listing(call, old_b), listing(call, new_b))
  require rank_alike(call, shared_rows(old_a, new_a), shared_rows(old_b, new_b))
  require rank_alike(call, shared_rows(new_a, old_a), shared_rows(new_b, old_b))
  claim have_same_order(a, b)

  keys_are_the_shared_rows(a, old_a, new_a, listing(call, old_a), listing(call, new_a))
  keys_are_the_shared_rows(b, old_b, new_b, listing(call, old_b), listing(call, new_b))
  prove a.size == b.size and every i in 0..a.size { a[i].key == b[i].key }
  ranks_order_as_the_shared_rows(call, a, old_a, new_a)
  ranks_order_as_the_shared_rows(call, b, old_b, new_b)
}

// The id `x` is ahead of the id `y`.
spec fn leads(call: Call, rows: [Row<Int>], x: Int, y: Int) -> Bool {
  any i in 0..rows.size {
    any j in 0..rows.size {
      rows[i].id == x and rows[j].id == y and is_ahead(call, rows, i, j)
    }
  }
}

proof fn ranks_order_as_the_shared_rows(
  call: Call,
  shared: [SharedItem<Int>],
  old_rows: [Row<Int>],
  new_rows: [Row<Int>],
) {
  require call.accepts(old_rows) and call.accepts(new_rows)
  require meaning.are_in_both(shared, listing(call, old_rows), listing(call, new_rows))
  claim every x in shared {
    every y in shared {
      (x.old_rank < y.old_rank) == leads(call, shared_rows(old_rows, new_rows), x.key, y.key)
        and (x.new_rank < y.new_rank) == leads(call, shared_rows(new_rows, old_rows), x.key, y.key)
    }
  } by {
    lists_the_ids(call, new_rows)
    ranks_follow_the_rows(call, old_rows)
    ranks_follow_the_rows(call, new_rows)
    filter_keeps_the_lead(call, old_rows, new_rows, x.old_index, y.old_index)
    filter_keeps_the_lead(call, new_rows, old_rows, x.new_index, y.new_index)
  }
}

proof fn filter_keeps_the_lead(call: Call, rows: [Row<Int>], others: [Row<Int>], i: Int, j: Int) {
  require refusals.are_distinct(ids_of(rows))
  require 0 <= i < rows.size and has_id(others, rows[i].id)
  require 0 <= j < rows.size and has_id(others, rows[j].id)
  claim is_ahead(call, rows, i, j) == leads(call, shared_rows(rows, others), rows[i].id, rows[j].id)

  // A filter keeps the order, and no other row has either id.
  prove rows.all_distinct(row => row.id)
}

proof fn part_is_of_the_shared_rows<S: Float + Number>(rows: [Row<S>], gap: Gap, others: [Row<S>]) {
  claim shared_part(rows, gap, others) == chained(shared_rows(rows, others), gap)

  kept_are_the_shared_rows(rows, others, rows.size)
  spec kept = kept_indexes(rows, others)
  prove identical(kept.map(index => rows[index]), shared_rows(rows, others))
  prove identical(kept_scores(rows, others), scores_of(shared_rows(rows, others)))
  prove kept.map(index => ids_of(rows)[index]) == ids_of(shared_rows(rows, others))
}

proof fn same_rows_same_ranks<S: Float + Number>(
  a: Comparison<Int>,
  b: Comparison<Int>,
  old_a: [Row<S>],
  new_a: [Row<S>],
  old_b: [Row<S>],
  new_b: [Row<S>],
  old_gap: Gap,
  new_gap: Gap,
) {
  require is_accepted(old_a) and is_accepted(new_a) and is_accepted(old_b) and is_accepted(new_b)
  require is_comparison_of(a, old_a, new_a, old_gap, new_gap)
  require is_comparison_of(b, old_b, new_b, old_gap, new_gap)
  require identical(shared_rows(old_a, new_a), shared_rows(old_b, new_b))
  require identical(shared_rows(new_a, old_a), shared_rows(new_b, old_b))
  claim a.shared.map(item => item.key) == b.shared.map(item => item.key)
  claim have_same_shared_ranks(a.shared, b.shared)

  // Both comparisons have the same old part.
  part_is_of_the_shared_rows(old_a, old_gap, new_a)
  part_is_of_the_shared_rows(old_b, old_gap, new_b)

  // They have the same new part too.
  part_is_of_the_shared_rows(new_a, new_gap, old_a)
  part_is_of_the_shared_rows(new_b, new_gap, old_b)

  // So they list the same keys, each of which has one rank in each part.
  part_has_distinct_keys(old_a, old_gap, new_a)
  part_has_distinct_keys(new_a, new_gap, old_a)
  keys_are_the_shared_rows(a.shared, old_a, new_a, chained(old_a, old_gap), chained(new_a, new_gap))
  keys_are_the_shared_rows(b.shared, old_b, new_b, chained(old_b, old_gap), chained(new_b, new_gap))
  same_parts_same_ranks(
    a.shared,
    b.shared,
    shared_part(old_a, old_gap, new_a),
    shared_part(new_a, new_gap, old_a),
  )
}

proof fn same_parts_same_ranks(
  a: [SharedItem<Int>],
  b: [SharedItem<Int>],
  old_part: Listing<Int>,
  new_part: Listing<Int>,
) {
  require refusals.are_distinct(old_part.keys) and refusals.are_distinct(new_part.keys)
  require a.map(item => item.key) == b.map(item => item.key)
  require meaning.has_shared_ranks_of(a, old_part, new_part)
  require meaning.has_shared_ranks_of(b, old_part, new_part)
  claim have_same_shared_ranks(a, b)
}

spec fn has_measures(change: Comparison<Int>) -> Bool {
  items.is_in_new_order(change.shared)
    and pairs.are_counts_of(change.pairs, shared_ranks.of_items(change.shared))
    and cuts.are_cuts_of(change.cuts, change.shared)
}

proof fn same_shared_ranks_measure_alike(a: Comparison<Int>, b: Comparison<Int>) {
  require has_measures(a) and has_measures(b) and have_same_shared_ranks(a.shared, b.shared)
  require every i in 0..a.shared.size { a.shared[i].key == b.shared[i].key }
  claim measure_alike(a, b, a.jumps(), b.jumps())

  same_ranks_same_pairs(a, b)
  same_ranks_same_cuts(a, b)
  jumps.same_ranks_same_jumps(a.shared, b.shared)
  jumps.same_ranks_same_jumps(b.shared, a.shared)
}
