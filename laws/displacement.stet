// What a movement counts, and what a displacement counts.

part of proved

spec fn count_ahead(unshared: [UnsharedItem<Int>], rank: Int) -> Int {
  unshared.count(other => other.rank < rank)
}

// A movement comes only from the shared items. A displacement is a place up for each dropout that
// was ahead, and a place down for each entrant that is ahead.
pub fn each_climb_has_its_cause(
  call: Call,
  old_rows: [Row<Int>],
  new_rows: [Row<Int>],
) -> Comparison<Int> {
  claim succeeds == (call.accepts(old_rows) and call.accepts(new_rows))
  claim if succeeds {
    meaning.describes(result, listing(call, old_rows), listing(call, new_rows))
  }

  claim if succeeds {
    every item in result.shared {
      item.movement()
          == shared_ranks.count_ahead_in_old(result.shared, item.old_rank)
            - shared_ranks.count_ahead_in_new(result.shared, item.new_rank)
        and item.displacement()
          == count_ahead(result.dropouts, item.old_rank)
            - count_ahead(result.entrants, item.new_rank)
    }
  }

  change = compare_by(call, old_rows, new_rows)
  proof ranks_split(
    call,
    old_rows,
    new_rows,
    change.shared,
    change.dropouts,
    item => item.old_index,
    item => item.old_rank,
  )
  proof ranks_split(
    call,
    new_rows,
    old_rows,
    change.shared,
    change.entrants,
    item => item.new_index,
    item => item.new_rank,
  )
  change
}
