// Counts ranks in linear time.

pub spec fn count_within(ranks: [Int], depth: Int) -> Int { ranks.count(rank => rank <= depth) }

spec fn count_at(ranks: [Size], depth: Int) -> Int { ranks.count(rank => rank == depth) }

// Returns, for each depth from 0 to `deepest`, how many of the ranks are at that depth or above it.
pub fn counts_by_depth(ranks: [Size], deepest: Size) -> List<Size> {
  proved require deepest <= Size.max_items() and every rank in ranks { rank <= deepest }
  claim result.size == deepest + 1
  claim every depth, count in result { count == count_within(ranks, depth) }

  var counts = List.filled(deepest + 1, Size(0))
  for rank in ranks { counts[rank] += 1 }

  for depth in 1..deepest + 1 {
    invariant every other, count in counts {
      count == if other < depth { count_within(ranks, other) } else { count_at(ranks, other) }
    }

    counts[depth] += counts[depth - 1]
  }

  counts
}

expect counts_by_depth([3, 1, 1], 4) == [0, 2, 2, 3, 3]
