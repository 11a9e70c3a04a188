// The lemmas for the laws on arrivals and departures.

part of proved

proof fn ranks_follow_the_rows(call: Call, rows: [Row]) {
  require is_accepted(call, rows)

  spec ranks = listing(call, rows).ranks
  claim every i in 0..rows.size {
    every j in 0..rows.size { (ranks[i] < ranks[j]) == is_ahead(call, rows, i, j) }
  }

  if call == :compare_with_ties {
    spec scores = rows.map(row => row.score)
    prove every j in 0..rows.size {
      every i in 0..j {
        if rows[i].score == rows[j].score { ranks[i] == ranks[j] } else { ranks[i] < ranks[j] }
      }
    } by {
      later_rank(scores, i, j)
    }
  }
}

proof fn later_rank(scores: [Int], i: Int, j: Int) {
  require ranking.are_sorted(scores) and 0 <= i < j < scores.size

  spec (earlier, later) = (meaning.rank_at(scores, i), meaning.rank_at(scores, j))
  claim if scores[i] == scores[j] { earlier == later } else { earlier < later }

  sorted_has_no_detour(scores)
  if scores[i] == scores[j] {
    prove scores[i..j].count(score => score != scores[j]) == 0
  } else {
    prove scores[..i + 1].count(score => score != scores[j]) == i + 1
  }
}

proof fn sorted_has_no_detour(scores: [Int]) {
  require ranking.are_sorted(scores)
  claim (every j in 0..scores.size {
    every i in 0..j { scores[i] <= scores[j] }
  })
    or every j in 0..scores.size {
      every i in 0..j { scores[i] >= scores[j] }
    }
}

proof fn same_order_is_no_movement(shared: [SharedItem<Int>]) {
  require items.has_shared_ranks(shared)
  require every a in shared {
    every b in shared { (a.old_rank < b.old_rank) == (a.new_rank < b.new_rank) }
  }

  claim every item in shared { item.old_shared_rank == item.new_shared_rank }
}
