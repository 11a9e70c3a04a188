// Lemmas on a list's ranks and on its shared rows, which several laws rely on.

part of proved

proof fn lists_the_ids(call: Call, rows: [Row<Int>]) {
  require call.accepts(rows)

  spec list = listing(call, rows)
  claim list.keys.size == rows.size and list.ranks.size == rows.size
  claim every index, row in rows { list.keys[index] == row.id }
  claim every id: Int { list.keys.has(id) == has_id(rows, id) }
  claim refusals.are_distinct(list.keys)
}

proof fn ranks_follow_the_rows(call: Call, rows: [Row<Int>]) {
  require call.accepts(rows)

  spec ranks = listing(call, rows).ranks
  claim every i in 0..rows.size {
    every j in 0..rows.size { (ranks[i] < ranks[j]) == is_ahead(call, rows, i, j) }
  }

  if call == :compare_with_ties {
    spec scores = scores_of(rows)
    prove every j in 0..rows.size {
      every i in 0..j {
        if rows[i].score == rows[j].score { ranks[i] == ranks[j] } else { ranks[i] < ranks[j] }
      }
    } by {
      later_rank(scores, i, j)
    }
  }
}

proof fn later_rank(scores: [Int], i: Int, j: Int) {
  require refusals.are_sorted(scores) and 0 <= i < j < scores.size

  spec (earlier, later) = (meaning.rank_at(scores, i), meaning.rank_at(scores, j))
  claim if scores[i] == scores[j] { earlier == later } else { earlier < later }

  sorted_is_monotone(scores)
  if scores[i] == scores[j] {
    prove scores[i..j].count(score => score != scores[j]) == 0
  } else {
    // Every item up to the earlier one is ahead of the later one.
    prove scores[..i + 1].count(score => score != scores[j]) == i + 1
  }
}

spec fn kept_indexes<S: Ordered>(rows: [Row<S>], others: [Row<S>]) -> [Int] {
  claim every index in result { 0 <= index < rows.size }
  claim every j in 0..result.size {
    every i in 0..j { result[i] < result[j] }
  }

  meaning.shared_indexes(ids_of(rows), ids_of(others))
}

spec fn kept_scores<S: Float + Number>(rows: [Row<S>], others: [Row<S>]) -> [S] {
  kept_indexes(rows, others).map(index => scores_of(rows)[index])
}

proof fn kept_scores_are_monotone<S: Float + Number>(rows: [Row<S>], others: [Row<S>]) {
  require is_accepted(rows)
  claim is_monotone(kept_scores(rows, others))

  sorted_is_monotone(scores_of(rows))
}

proof fn kept_are_the_shared_rows<S: Ordered>(rows: [Row<S>], others: [Row<S>], end: Int) {
  require 0 <= end <= rows.size
  claim identical(
    range_list(0, end)
      .filter(index => has_id(others, ids_of(rows)[index]))
      .map(index => rows[index]),
    shared_rows(rows[..end], others),
  )

  if end > 0 { kept_are_the_shared_rows(rows, others, end - 1) }
}

// This holds however the lists are ranked.
proof fn keys_are_the_shared_rows<S: Ordered>(
  shared: [SharedItem<Int>],
  old_rows: [Row<S>],
  new_rows: [Row<S>],
  old_list: Listing<Int>,
  new_list: Listing<Int>,
) {
  require old_list.keys == ids_of(old_rows) and new_list.keys == ids_of(new_rows)
  require refusals.are_distinct(new_list.keys) and meaning.are_in_both(shared, old_list, new_list)
  claim shared.map(item => item.key) == ids_of(shared_rows(new_rows, old_rows))

  spec kept = kept_indexes(new_rows, old_rows)
  prove every item in shared {
    range_list(0, new_rows.size)[item.new_index] == item.new_index and kept.has(item.new_index)
  }

  prove every index in kept {
    any item in shared { item.new_index == index }
  }

  same_members_sorted(shared.map(item => Int(item.new_index)), kept, (i, j) => i < j)
  kept_are_the_shared_rows(new_rows, old_rows, new_rows.size)
}

// Returns where the row at `index` is among the shared rows.
spec fn place_in_part<S: Float + Number>(
  rows: [Row<S>],
  gap: Gap,
  others: [Row<S>],
  index: Int,
  rank: Int,
) -> Int {
  require is_accepted(rows) and 0 <= index < rows.size
  require shared_part(rows, gap, others).has_rank(rows[index].id, rank)
  claim 0 <= result < kept_indexes(rows, others).size
    and kept_indexes(rows, others)[result] == index
  claim rank == ranking.chained_rank(kept_scores(rows, others), gap, result)

  spec kept = kept_indexes(rows, others)
  prove any place in 0..kept.size {
    kept[place] == index and rank == ranking.chained_rank(kept_scores(rows, others), gap, place)
  }

  kept.find(index) else 0
}

proof fn part_has_distinct_keys<S: Float + Number>(rows: [Row<S>], gap: Gap, others: [Row<S>]) {
  require is_accepted(rows)
  claim refusals.are_distinct(shared_part(rows, gap, others).keys)

  prove shared_part(rows, gap, others).keys
    == kept_indexes(rows, others).map(index => rows[index].id)
}
