// The lemmas for the law on what a movement and a displacement count.

part of proved

// The items ahead of one in a list are the shared ones and the unshared ones that are ahead of it.
proof fn rank_counts_both_kinds(
  call: Call,
  rows: [Row<Int>],
  shared: [Int],
  unshared: [Int],
  index: Int,
) {
  require call.accepts(rows) and 0 <= index < rows.size
  require is_partition(shared, unshared, rows.size)
  claim listing(call, rows).ranks[index]
    == 1
      + shared.count(i => is_ahead(call, rows, i, index))
      + unshared.count(i => is_ahead(call, rows, i, index))

  spec found = (shared + unshared).filter(i => is_ahead(call, rows, i, index))
  spec ahead = range_list(0, index).filter(i => is_ahead(call, rows, i, index))
  prove every i in 0..index { range_list(0, index)[i] == i and range_list(0, index).has(i) }

  // Each list has all of the other's indexes, and none twice, so they're the same size.
  pigeonhole(found, i => i, ahead)
  pigeonhole(ahead, i => i, found)
  rank_counts_those_ahead(call, rows, index)
}

// Each index below `size` is in just one of the two lists, once.
spec fn is_partition(a: [Int], b: [Int], size: Int) -> Bool {
  (a + b).all_distinct(i => i)
    and (every i in a + b { 0 <= i < size })
    and every i in 0..size { a.has(i) or b.has(i) }
}

proof fn rank_counts_those_ahead(call: Call, rows: [Row<Int>], index: Int) {
  require 0 <= index < rows.size
  claim listing(call, rows).ranks[index]
    == 1 + range_list(0, index).count(i => is_ahead(call, rows, i, index))
}

// This is for either list. `index_of` and `rank_of` say where a shared item is in `rows`.
proof fn ranks_split(
  call: Call,
  rows: [Row<Int>],
  others: [Row<Int>],
  shared: [SharedItem<Int>],
  unshared: [UnsharedItem<Int>],
  index_of: fn(SharedItem<Int>) -> Int,
  rank_of: fn(SharedItem<Int>) -> Int,
) {
  spec (own, other_list) = (listing(call, rows), listing(call, others))

  require call.accepts(rows) and meaning.are_only_in(unshared, own, other_list)
  require shared.all_distinct(item => item.key)
  require every item in shared {
    own.has_item(item.key, index_of(item), rank_of(item)) and other_list.keys.has(item.key)
  }

  require every key in own.keys {
    not other_list.keys.has(key) or any item in shared { item.key == key }
  }

  claim every item in shared {
    rank_of(item)
      == 1
        + shared.count(other => rank_of(other) < rank_of(item))
        + count_ahead(unshared, rank_of(item))
  }

  ranks_follow_the_rows(call, rows)
  spec shared_indexes = shared.map(item => index_of(item))
  spec unshared_indexes = unshared.map(item => Int(item.index))
  prove is_partition(shared_indexes, unshared_indexes, rows.size)
  prove every item in shared {
    rank_of(item)
      == 1
        + shared.count(other => rank_of(other) < rank_of(item))
        + count_ahead(unshared, rank_of(item))
  } by {
    rank_counts_both_kinds(call, rows, shared_indexes, unshared_indexes, index_of(item))

    // Being ahead in the rows is the same as having a better rank.
    counts_match(
      shared_indexes,
      shared,
      i => is_ahead(call, rows, i, index_of(item)),
      other => rank_of(other) < rank_of(item),
    )

    // Likewise for the items that aren't shared.
    counts_match(
      unshared_indexes,
      unshared,
      i => is_ahead(call, rows, i, index_of(item)),
      other => other.rank < rank_of(item),
    )
  }
}
