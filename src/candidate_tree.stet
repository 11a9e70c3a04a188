// Finds the best of the candidates that were added below any limit, in logarithmic time. It's a
// Fenwick tree, laid out as a Tally is. Their loops are alike, but each has its own proof, since
// one counts and the other chooses.

import ./shared_ranks { SharedRanks }
import ./tally { first_covered, next_covering }

// Shared items of which every two stand as they stood, reduced to what decides between such sets.
pub data Candidate {
  size: Size = 0,
  // The sum of the movements, without their signs. An Int would do for a real comparison, but a
  // caller can build one with any ranks.
  movement: i128 = 0,
  // The index and the shared ranks of its top item, unless it's empty.
  top: Size = 0,
  top_ranks: SharedRanks = SharedRanks { old_shared_rank: 0, new_shared_rank: 0 },
}

// The larger candidate wins, then the one that moved less, and then the one whose top item comes
// first.
pub fn Candidate.beats(self, other: Candidate) -> Bool {
  if @size != other.size { return @size > other.size }
  if @movement != other.movement { return @movement < other.movement }
  (@top_ranks.old_shared_rank, @top_ranks.new_shared_rank)
    < (other.top_ranks.old_shared_rank, other.top_ranks.new_shared_rank)
}

pub data Entry { slot: Size, candidate: Candidate }

pub type CandidateTree { nodes: List<Candidate>, pub readonly added: ProofOnly<List<Entry>> }
  claim every node, best in @nodes { is_best_in(best, @added, first_covered(node), node + 1) }

// No candidate that was added at these slots beats `best`, which is one of them or else is empty.
pub spec fn is_best_in(best: Candidate, added: [Entry], from: Int, to: Int) -> Bool {
  (every entry in added {
    if from <= entry.slot < to { not entry.candidate.beats(best) }
  })
    and (best == Candidate {}
      or any entry in added { from <= entry.slot < to and entry.candidate == best })
}

pub spec fn CandidateTree.size(self) -> Int { @nodes.size }

// Makes an empty tree for slots from 0 to `size - 1`.
pub fn CandidateTree.new(size: Size) -> CandidateTree {
  claim result.added.is_empty() and result.size() == size

  CandidateTree { nodes: List.filled(size, Candidate {}), added: proof_only([]) }
}

pub fn CandidateTree.add(edit self, slot: Size, candidate: Candidate) {
  require slot < @nodes.size
  proved require @added.size < Size.max_items()
  claim @added == old @added + [Entry { slot, candidate }] and @size() == (old self).size()

  var node = slot
  while node < @nodes.size {
    invariant first_covered(node) <= slot <= node and @nodes.size == old @nodes.size
    invariant every other, before in old @nodes {
      is_due = other < node and first_covered(other) <= slot <= other
      @nodes[other] == if is_due and candidate.beats(before) { candidate } else { before }
    }

    // The step skips no node that covers the slot.
    prove every other in node + 1..next_covering(node) { slot < first_covered(other) }

    if candidate.beats(@nodes[node]) { @nodes[node] = candidate }
    node = next_covering(node)
  }

  @added = proof_only(@added + [Entry { slot, candidate }])
}

// Returns the best candidate whose slot is less than `limit`, or an empty one if there's none.
pub fn CandidateTree.best_below(self, limit: Size) -> Candidate {
  require limit <= @nodes.size
  claim is_best_in(result, @added, 0, limit)

  var best = Candidate {}, end = limit
  while end > 0 {
    invariant end <= limit and is_best_in(best, @added, end, limit)
    decreases end

    if @nodes[end - 1].beats(best) { best = @nodes[end - 1] }
    end = first_covered(end - 1)
  }

  best
}

test "a tree finds the largest candidate as a plain list does" (added: List<(u8, u8)>) {
  var tree = CandidateTree.new(256)
  for (slot, size) in added { tree.add(slot, Candidate { size }) }
  for limit in 0..=256 {
    sizes = added.filter(entry => entry.0 < limit).map(entry => entry.1)
    expect tree.best_below(limit).size == (sizes.max() else 0)
  }
}

test "size decides first, then movement, then the top's old shared rank, and then its new one" {
  numbers: List<(Size, i128, Size, Size)> = [
    (3, 9, 9, 9),
    (2, 1, 8, 8),
    (2, 2, 1, 7),
    (2, 2, 2, 1),
    (2, 2, 2, 2),
  ]
  best_first = numbers.map(((size, movement, old_shared_rank, new_shared_rank)) => {
    Candidate { size, movement, top_ranks: SharedRanks { old_shared_rank, new_shared_rank } }
  })

  for i, a in best_first {
    for j, b in best_first { expect a.beats(b) == (i < j) }
  }
}
