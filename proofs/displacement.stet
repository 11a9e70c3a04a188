// The lemmas for the law on what a movement and a displacement count.

part of proved

// The items ahead of one in a list are the shared ones and the unshared ones that are ahead of it.
proof fn rank_counts_both_kinds(
  call: Call,
  rows: [Row<Int>],
  shared: [Int],
  unshared: [Int],
  index: Int,
) {
  require call.accepts(rows) and 0 <= index < rows.size
  require is_partition(shared, unshared, rows.size)
  claim listing(call, rows).ranks[index]
    == 1
      + shared.count(i => is_ahead(call, rows, i, index))
      + unshared.count(i => is_ahead(call, rows, i, index))

  spec found = (shared + unshared).filter(i => is_ahead(call, rows, i, index))
  spec ahead = range_list(0, index).filter(i => is_ahead(call, rows, i, index))
  prove every i in 0..index { range_list(0, index)[i] == i and range_list(0, index).has(i) }

  // Each list has all of the other's indexes, and none twice, so they're the same size.
  pigeonhole(found, i => i, ahead)
  pigeonhole(ahead, i => i, found)
  rank_counts_those_ahead(call, rows, index)
}

// Each index below `size` is in just one of the two lists, once.
spec fn is_partition(a: [Int], b: [Int], size: Int) -> Bool {
  (a + b).all_distinct(i => i)
    and (every i in a + b { 0 <= i < size })
    and every i in 0..size { a.has(i) or b.has(i) }
}

proof fn rank_counts_those_ahead(call: Call, rows: [Row<Int>], index: Int) {
  require 0 <= index < rows.size
  claim listing(call, rows).ranks[index]
    == 1 + range_list(0, index).count(i => is_ahead(call, rows, i, index))
}

proof fn old_ranks_split(
  call: Call,
  change: Comparison<Int>,
  old_rows: [Row<Int>],
  new_rows: [Row<Int>],
) {
  require call.accepts(old_rows) and call.accepts(new_rows)
  require meaning.are_in_both(change.shared, listing(call, old_rows), listing(call, new_rows))
  require meaning.are_only_in(change.dropouts, listing(call, old_rows), listing(call, new_rows))
  claim every item in change.shared {
    item.old_rank
      == 1
        + shared_ranks.count_ahead_in_old(change.shared, item.old_rank)
        + count_ahead(change.dropouts, item.old_rank)
  }

  ranks_follow_the_rows(call, old_rows)
  spec shared = change.shared.map(item => Int(item.old_index))
  spec unshared = change.dropouts.map(item => Int(item.index))
  prove is_partition(shared, unshared, old_rows.size)
  prove every item in change.shared {
    item.old_rank
      == 1
        + shared_ranks.count_ahead_in_old(change.shared, item.old_rank)
        + count_ahead(change.dropouts, item.old_rank)
  } by {
    rank_counts_both_kinds(call, old_rows, shared, unshared, item.old_index)

    // The rows ahead of each kind are the shared items ahead, and the dropouts ahead.
    counts_match(
      shared,
      change.shared,
      i => is_ahead(call, old_rows, i, item.old_index),
      other => other.old_rank < item.old_rank,
    )
    counts_match(
      unshared,
      change.dropouts,
      i => is_ahead(call, old_rows, i, item.old_index),
      other => other.rank < item.old_rank,
    )
  }
}

proof fn new_ranks_split(
  call: Call,
  change: Comparison<Int>,
  old_rows: [Row<Int>],
  new_rows: [Row<Int>],
) {
  require call.accepts(old_rows) and call.accepts(new_rows)
  require meaning.are_in_both(change.shared, listing(call, old_rows), listing(call, new_rows))
  require meaning.are_only_in(change.entrants, listing(call, new_rows), listing(call, old_rows))
  claim every item in change.shared {
    item.new_rank
      == 1
        + shared_ranks.count_ahead_in_new(change.shared, item.new_rank)
        + count_ahead(change.entrants, item.new_rank)
  }

  ranks_follow_the_rows(call, new_rows)
  spec shared = change.shared.map(item => Int(item.new_index))
  spec unshared = change.entrants.map(item => Int(item.index))
  prove is_partition(shared, unshared, new_rows.size)
  prove every item in change.shared {
    item.new_rank
      == 1
        + shared_ranks.count_ahead_in_new(change.shared, item.new_rank)
        + count_ahead(change.entrants, item.new_rank)
  } by {
    rank_counts_both_kinds(call, new_rows, shared, unshared, item.new_index)

    // Being ahead in the rows is the same as having a better rank, for both kinds of item.
    counts_match(
      shared,
      change.shared,
      i => is_ahead(call, new_rows, i, item.new_index),
      other => other.new_rank < item.new_rank,
    )
    counts_match(
      unshared,
      change.entrants,
      i => is_ahead(call, new_rows, i, item.new_index),
      other => other.rank < item.new_rank,
    )
  }
}
