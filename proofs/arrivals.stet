// The lemmas for the laws on arrivals and departures.

part of proved

import ../src/refusals

proof fn lists_the_ids(call: Call, rows: [Row<Int>]) {
  require call.accepts(rows)

  spec list = listing(call, rows)
  claim list.keys.size == rows.size and list.ranks.size == rows.size
  claim every index, row in rows { list.keys[index] == row.id }
  claim every id: Int { list.keys.has(id) == has_id(rows, id) }
  claim refusals.are_distinct(list.keys)
}

proof fn ranks_follow_the_rows(call: Call, rows: [Row<Int>]) {
  require call.accepts(rows)

  spec ranks = listing(call, rows).ranks
  claim every i in 0..rows.size {
    every j in 0..rows.size { (ranks[i] < ranks[j]) == is_ahead(call, rows, i, j) }
  }

  if call == :compare_with_ties {
    spec scores = scores_of(rows)
    prove every j in 0..rows.size {
      every i in 0..j {
        if rows[i].score == rows[j].score { ranks[i] == ranks[j] } else { ranks[i] < ranks[j] }
      }
    } by {
      later_rank(scores, i, j)
    }
  }
}

proof fn later_rank(scores: [Int], i: Int, j: Int) {
  require refusals.are_sorted(scores) and 0 <= i < j < scores.size

  spec (earlier, later) = (meaning.rank_at(scores, i), meaning.rank_at(scores, j))
  claim if scores[i] == scores[j] { earlier == later } else { earlier < later }

  sorted_is_monotone(scores)
  if scores[i] == scores[j] {
    prove scores[i..j].count(score => score != scores[j]) == 0
  } else {
    prove scores[..i + 1].count(score => score != scores[j]) == i + 1
  }
}

proof fn same_order_is_no_movement(shared: [SharedItem<Int>]) {
  require shared_ranks.has_shared_ranks(shared)
  require every a in shared {
    every b in shared { (a.old_rank < b.old_rank) == (a.new_rank < b.new_rank) }
  }

  claim every item in shared { item.old_shared_rank == item.new_shared_rank }
}

// This holds however the lists are ranked.
proof fn keys_are_the_shared_rows<S: Ordered>(
  shared: [SharedItem<Int>],
  old_rows: [Row<S>],
  new_rows: [Row<S>],
  old_list: Listing<Int>,
  new_list: Listing<Int>,
) {
  require old_list.keys == ids_of(old_rows) and new_list.keys == ids_of(new_rows)
  require refusals.are_distinct(new_list.keys) and meaning.are_in_both(shared, old_list, new_list)
  claim shared.map(item => item.key) == ids_of(shared_rows(new_rows, old_rows))

  spec kept = kept_indexes(new_rows, old_rows)
  prove every item in shared {
    range_list(0, new_rows.size)[item.new_index] == item.new_index and kept.has(item.new_index)
  }

  prove every index in kept {
    any item in shared { item.new_index == index }
  }

  same_members_sorted(shared.map(item => Int(item.new_index)), kept, (i, j) => i < j)
  kept_are_the_shared_rows(new_rows, old_rows, new_rows.size)
}

// The same keys come in the same order, and each two have the same order or tie in each list.
spec fn have_same_order(a: [SharedItem<Int>], b: [SharedItem<Int>]) -> Bool {
  a.size == b.size and (every i in 0..a.size { a[i].key == b[i].key }) and every i in 0..a.size {
    every j in 0..a.size {
      (a[i].old_rank < a[j].old_rank) == (b[i].old_rank < b[j].old_rank)
        and (a[i].new_rank < a[j].new_rank) == (b[i].new_rank < b[j].new_rank)
    }
  }
}

proof fn orders_match(
  call: Call,
  a: [SharedItem<Int>],
  b: [SharedItem<Int>],
  old_a: [Row<Int>],
  new_a: [Row<Int>],
  old_b: [Row<Int>],
  new_b: [Row<Int>],
) {
  require call.accepts(old_a) and call.accepts(new_a)
  require call.accepts(old_b) and call.accepts(new_b)
  require meaning.are_in_both(a, listing(call, old_a), listing(call, new_a))
  require meaning.are_in_both(b, listing(call, old_b), listing(call, new_b))
  require rank_alike(call, shared_rows(old_a, new_a), shared_rows(old_b, new_b))
  require rank_alike(call, shared_rows(new_a, old_a), shared_rows(new_b, old_b))
  claim have_same_order(a, b)

  keys_are_the_shared_rows(a, old_a, new_a, listing(call, old_a), listing(call, new_a))
  keys_are_the_shared_rows(b, old_b, new_b, listing(call, old_b), listing(call, new_b))
  prove a.size == b.size and every i in 0..a.size { a[i].key == b[i].key }
  ranks_order_as_the_shared_rows(call, a, old_a, new_a)
  ranks_order_as_the_shared_rows(call, b, old_b, new_b)
}

// The id `x` is ahead of the id `y`.
spec fn leads(call: Call, rows: [Row<Int>], x: Int, y: Int) -> Bool {
  any i in 0..rows.size {
    any j in 0..rows.size {
      rows[i].id == x and rows[j].id == y and is_ahead(call, rows, i, j)
    }
  }
}

proof fn ranks_order_as_the_shared_rows(
  call: Call,
  shared: [SharedItem<Int>],
  old_rows: [Row<Int>],
  new_rows: [Row<Int>],
) {
  require call.accepts(old_rows) and call.accepts(new_rows)
  require meaning.are_in_both(shared, listing(call, old_rows), listing(call, new_rows))
  claim every x in shared {
    every y in shared {
      (x.old_rank < y.old_rank) == leads(call, shared_rows(old_rows, new_rows), x.key, y.key)
        and (x.new_rank < y.new_rank) == leads(call, shared_rows(new_rows, old_rows), x.key, y.key)
    }
  } by {
    lists_the_ids(call, old_rows)
    lists_the_ids(call, new_rows)
    ranks_follow_the_rows(call, old_rows)
    ranks_follow_the_rows(call, new_rows)
    filter_keeps_the_lead(call, old_rows, new_rows, x.old_index, y.old_index)
    filter_keeps_the_lead(call, new_rows, old_rows, x.new_index, y.new_index)
  }
}

proof fn filter_keeps_the_lead(call: Call, rows: [Row<Int>], others: [Row<Int>], i: Int, j: Int) {
  require refusals.are_distinct(ids_of(rows))
  require 0 <= i < rows.size and has_id(others, rows[i].id)
  require 0 <= j < rows.size and has_id(others, rows[j].id)
  claim is_ahead(call, rows, i, j) == leads(call, shared_rows(rows, others), rows[i].id, rows[j].id)

  // A filter keeps the order, and no other row has either id.
  prove rows.all_distinct(row => row.id)
}

proof fn same_order_same_shared_ranks(a: [SharedItem<Int>], b: [SharedItem<Int>]) {
  require have_same_order(a, b)
    and shared_ranks.has_shared_ranks(a)
    and shared_ranks.has_shared_ranks(b)
  claim have_same_shared_ranks(a, b)
}

proof fn counts_match<A: Exact, B: Exact>(a: [A], b: [B], f: fn(A) -> Bool, g: fn(B) -> Bool) {
  require a.size == b.size and every i in 0..a.size { f(a[i]) == g(b[i]) }
  claim a.count(f) == b.count(g)

  if a.size > 0 { counts_match(a[..a.size - 1], b[..a.size - 1], f, g) }
}

spec fn have_same_shared_ranks(a: [SharedItem<Int>], b: [SharedItem<Int>]) -> Bool {
  a.size == b.size and every i in 0..a.size {
    a[i].old_shared_rank == b[i].old_shared_rank and a[i].new_shared_rank == b[i].new_shared_rank
  }
}

proof fn same_ranks_same_pairs(a: Comparison<Int>, b: Comparison<Int>) {
  require have_same_shared_ranks(a.shared, b.shared)
  require pairs.are_counts_of(a.pairs, shared_ranks.of_items(a.shared))
  require pairs.are_counts_of(b.pairs, shared_ranks.of_items(b.shared))
  claim a.pairs == b.pairs

  prove shared_ranks.of_items(a.shared) == shared_ranks.of_items(b.shared)
}

proof fn same_ranks_same_cuts(a: Comparison<Int>, b: Comparison<Int>) {
  require have_same_shared_ranks(a.shared, b.shared)
  require cuts.are_cuts_of(a.cuts, a.shared) and cuts.are_cuts_of(b.cuts, b.shared)
  claim a.cuts == b.cuts

  prove every cut in 0..a.shared.size {
    cuts.is_uncrossed(a.shared, cut) == cuts.is_uncrossed(b.shared, cut)
  }

  same_members_sorted(a.cuts, b.cuts, (x, y) => x < y)
}

proof fn same_shared_ranks_measure_alike(a: Comparison<Int>, b: Comparison<Int>) {
  require has_measures(a) and has_measures(b) and have_same_shared_ranks(a.shared, b.shared)
  require every i in 0..a.shared.size { a.shared[i].key == b.shared[i].key }
  claim measure_alike(a, b, a.jumps(), b.jumps())

  same_ranks_same_pairs(a, b)
  same_ranks_same_cuts(a, b)
  jumps.same_ranks_same_jumps(a.shared, b.shared)
  jumps.same_ranks_same_jumps(b.shared, a.shared)
}

spec fn has_measures(change: Comparison<Int>) -> Bool {
  items.is_in_new_order(change.shared)
    and pairs.are_counts_of(change.pairs, shared_ranks.of_items(change.shared))
    and cuts.are_cuts_of(change.cuts, change.shared)
}
