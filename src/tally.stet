// Counts the ranks that have been added below any limit, in logarithmic time. It's a Fenwick tree.

pub type Tally { nodes: List<Size>, pub readonly added: ProofOnly<List<Size>> }
  claim every node in 0..@nodes.size { @nodes[node] == @added.count(rank => covers(node, rank)) }
  claim @added.size <= Size.max_items()

spec fn covers(node: Size, rank: Int) -> Bool { first_covered(node) <= rank <= node }

// The worst rank that it has room for.
pub spec fn Tally.deepest(self) -> Int { @nodes.size - 1 }

// Makes an empty tally for ranks from 0 to `deepest`.
pub fn Tally.new(deepest: Size) -> Tally {
  claim result.added.is_empty() and result.deepest() == deepest

  Tally { nodes: List.filled(deepest + 1, Size(0)), added: proof_only([]) }
}

pub fn Tally.add(edit self, rank: Size) {
  require rank < @nodes.size
  proved require @added.size < Size.max_items()
  claim @added == old @added + [rank] and @deepest() == (old self).deepest()

  var node = rank
  while node < @nodes.size {
    invariant covers(node, rank) and @nodes.size == old @nodes.size
    invariant every other in 0..@nodes.size {
      @nodes[other] == (old @nodes)[other] + Int(other < node and covers(other, rank))
    }

    // The step skips no node that covers the rank.
    prove every other in node + 1..next_covering(node) { not covers(other, rank) }

    @nodes[node] += 1
    node = next_covering(node)
  }

  @added = proof_only(@added + [rank])
}

// Returns how many of the ranks that were added are less than `limit`.
pub fn Tally.count_below(self, limit: Size) -> Size {
  require limit <= @nodes.size
  claim result == @added.count(rank => rank < limit)

  var count: Size = 0, end = limit
  while end > 0 {
    invariant count + @added.count(rank => rank < end) == @added.count(rank => rank < limit)
    decreases end

    count += @nodes[end - 1]
    end = first_covered(end - 1)
  }

  count
}

// Clears the run of 1 bits at the low end.
pub fn first_covered(node: Size) -> Size {
  claim result <= node

  node & (node + 1)
}

// The next node that covers all that this one does. It sets the lowest 0 bit.
pub fn next_covering(node: Size) -> Size {
  require node < Size.max_items()
  claim result > node and first_covered(result) <= first_covered(node)

  node | (node + 1)
}

test "a tally counts as a plain list does" (ranks: List<u8>) {
  var tally = Tally.new(255)
  for rank in ranks { tally.add(rank) }
  for limit in 0..=256 {
    expect tally.count_below(limit) == ranks.count(rank => rank < limit)
  }
}
