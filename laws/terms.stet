// The terms that the laws have in common.

part of proved

// An item of a caller's list. The laws without gaps use Int scores, and those with gaps use floats.
pub data Row<S> { id: Int, score: S }

spec fn ids_of<S: Ordered>(rows: [Row<S>]) -> [Int] { rows.map(row => row.id) }

spec fn scores_of<S: Ordered>(rows: [Row<S>]) -> [S] { rows.map(row => row.score) }

spec fn has_id<S: Ordered>(rows: [Row<S>], id: Int) -> Bool { ids_of(rows).has(id) }

spec fn shared_rows<S: Ordered>(rows: [Row<S>], others: [Row<S>]) -> [Row<S>] {
  rows.filter(row => has_id(others, row.id))
}

// The calls that take scores accept this list.
spec fn is_accepted<S: Ordered>(rows: [Row<S>]) -> Bool {
  refusals.are_distinct(ids_of(rows)) and refusals.are_sorted(scores_of(rows))
}

// The laws without gaps hold for both of these calls. `compare` doesn't look at the scores.
pub type Call = compare | compare_with_ties

spec fn Call.accepts(self, rows: [Row<Int>]) -> Bool {
  if self == :compare { refusals.are_distinct(ids_of(rows)) } else { is_accepted(rows) }
}

spec fn listing(call: Call, rows: [Row<Int>]) -> Listing<Int> {
  match call {
    :compare => meaning.unscored(ids_of(rows))
    :compare_with_ties => meaning.tied(ids_of(rows), scores_of(rows))
  }
}

// The row at `i` comes before the one at `j`, and doesn't tie with it.
spec fn is_ahead(call: Call, rows: [Row<Int>], i: Int, j: Int) -> Bool {
  0 <= i < j < rows.size and (call == :compare or rows[i].score != rows[j].score)
}

// The laws without gaps call the package through this.
fn compare_by(call: Call, old_rows: [Row<Int>], new_rows: [Row<Int>]) -> Comparison<Int> {
  claim succeeds == (call.accepts(old_rows) and call.accepts(new_rows))
  claim if succeeds {
    meaning.describes(result, listing(call, old_rows), listing(call, new_rows))
  }

  match call {
    :compare => rankdiff.compare(old_rows, new_rows, row => row.id)
    :compare_with_ties =>
      rankdiff.compare_with_ties(old_rows, new_rows, row => row.id, row => row.score)
  }
}

spec fn chained<S: Float + Number>(rows: [Row<S>], gap: Gap) -> Listing<Int> {
  meaning.chained(ids_of(rows), scores_of(rows), gap)
}

spec fn shared_part<S: Float + Number>(rows: [Row<S>], gap: Gap, others: [Row<S>]) -> Listing<Int> {
  meaning.shared_part(ids_of(rows), scores_of(rows), gap, ids_of(others))
}

spec fn is_comparison_of<S: Float + Number>(
  change: Comparison<Int>,
  old_rows: [Row<S>],
  new_rows: [Row<S>],
  old_gap: Gap,
  new_gap: Gap,
) -> Bool {
  meaning.describes_given_shared_ranks(
    change,
    chained(old_rows, old_gap),
    chained(new_rows, new_gap),
  )
    and meaning.has_shared_ranks_of(
      change.shared,
      shared_part(old_rows, old_gap, new_rows),
      shared_part(new_rows, new_gap, old_rows),
    )
}

// The laws with gaps call the package through this.
fn compare_by_gaps<S: Float + Number>(
  old_rows: [Row<S>],
  new_rows: [Row<S>],
  old_gap: Gap,
  new_gap: Gap,
) -> Comparison<Int> {
  claim succeeds == (is_accepted(old_rows) and is_accepted(new_rows))
  claim if succeeds {
    is_comparison_of(result, old_rows, new_rows, old_gap, new_gap)
  }

  rankdiff.compare_with_gaps(old_rows, new_rows, row => row.id, row => row.score, old_gap, new_gap)
}
