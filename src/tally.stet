// Counts the ranks that have been added below any limit, in logarithmic time. It's a Fenwick tree.

// Node n counts the ranks from `first_covered(n)` to n.
pub type Tally { nodes: List<Size> }

// Makes an empty tally for ranks from 0 to `deepest`.
pub fn Tally.new(deepest: Size) -> Tally { Tally { nodes: List.filled(deepest + 1, Size(0)) } }

pub fn Tally.add(edit self, rank: Size) {
  require rank < @nodes.size

  var node = rank
  while node < @nodes.size {
    @nodes[node] += 1
    node = next_covering(node)
  }
}

// Returns how many of the ranks that were added are less than `limit`.
pub fn Tally.count_below(self, limit: Size) -> Size {
  require limit <= @nodes.size

  var count: Size = 0, end = limit
  while end > 0 {
    count += @nodes[end - 1]
    end = first_covered(end - 1)
  }

  count
}

// Clears the run of 1 bits at the low end.
fn first_covered(node: Int) -> Int { node & (node + 1) }

// The next node that covers all that this one does. It sets the lowest 0 bit.
fn next_covering(node: Int) -> Int { node | (node + 1) }

test "a tally counts as a plain list does" (ranks: List<u8>) {
  var tally = Tally.new(255)
  for rank in ranks { tally.add(rank) }
  for limit in 0..=256 {
    expect tally.count_below(limit) == ranks.count(rank => rank < limit)
  }
}
