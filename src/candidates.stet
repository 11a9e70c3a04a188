// Finds the largest candidates for the held set, in O(n log n) time. A candidate is any set of
// shared items of which every two stand as they stood, so they have one order in both untied lists.

part candidates_lemmas

import ./candidate_tree { Candidate, CandidateTree }
import ./untied { Untied }

pub type Candidates {
  pub readonly lists: Untied,
  // For each item, the best candidate that's wholly below it in both lists.
  below: List<Candidate>,
  // For each item, the best candidate that starts with it.
  starting: ProofOnly<List<Candidate>>,
  best: Candidate,
}
  claim @below.size == @lists.size() and @starting.size == @lists.size()
  claim every index in 0..@below.size { is_settled(@lists, @below[index], @starting, index) }
  claim every candidate in @starting { not candidate.beats(@best) }
  claim @best == Candidate {} or (@best.top < @starting.size and @best == @starting[@best.top])
  claim @best.size <= @lists.size()

// `rest` is the best candidate below the item, and the best that starts with the item goes on to
// it.
spec fn is_settled(lists: Untied, rest: Candidate, starting: [Candidate], index: Int) -> Bool {
  0 <= index < starting.size
    and is_topped_by(starting[index], lists, index, rest)
    and (every other, candidate in starting {
      if lists.is_above(index, other) { not candidate.beats(rest) }
    })
    and (rest == Candidate {}
      or (lists.is_above(index, rest.top)
        and rest.top < starting.size
        and rest == starting[rest.top]))
}

spec fn is_topped_by(candidate: Candidate, lists: Untied, top: Int, rest: Candidate) -> Bool {
  0 <= top < lists.size()
    and candidate.size == rest.size + 1
    and candidate.movement == rest.movement + movement_of(lists, top)
    and candidate.top == top
    and candidate.top_ranks == lists.ranks[top]
}

pub spec fn movement_of(lists: Untied, index: Int) -> Int {
  ranks = lists.ranks.get(index) else return 0
  max(ranks.old_shared_rank - ranks.new_shared_rank, ranks.new_shared_rank - ranks.old_shared_rank)
}

// The candidate is no longer than `size`, and moved no more than that many items could. A caller
// can change a rank to any Size, so that's the only limit on a movement. This keeps the sum in an
// i128.
spec fn is_within(candidate: Candidate, size: Int) -> Bool {
  candidate.size <= size and 0 <= candidate.movement <= size * Size.largest()
}

pub fn Candidates.new(take lists: Untied) -> Candidates {
  claim identical(result.lists, old lists)

  // Going up the old list, the tree has the best candidate that starts at each item passed so far.
  // Its slots count from the bottom of the new list.
  size = lists.size()
  var tree = CandidateTree.new(size), below = List.filled(size, Candidate {})
  spec var starting = copy below
  for place in reverse 0..size {
    invariant below.size == size and starting.size == size and tree.size() == size
    invariant tree.added.size == size - place
    invariant every entry in tree.added {
      entry.candidate.top < size
        and lists.old_order.places[entry.candidate.top] >= place
        and entry.candidate == starting[entry.candidate.top]
        and entry.slot == size - 1 - lists.new_order.places[entry.candidate.top]
        and is_within(entry.candidate, size - place)
    }

    invariant every done, at in lists.old_order.places {
      if at >= place { tree.added[size - 1 - at].candidate.top == done }
    }

    invariant every done, at in lists.old_order.places {
      if at >= place { is_settled(lists, below[done], starting, done) }
    }

    index = lists.old_order.indexes[place]
    slot = size - 1 - lists.new_order.places[index]
    rest = tree.best_below(slot)
    prove is_within(rest, size - 1 - place)
    prove every other, candidate in starting {
      if lists.is_above(index, other) { not candidate.beats(rest) }
    }

    candidate = topped_by(lists, index, rest)
    below[index] = rest
    tree.add(slot, candidate)
    spec starting = starting.with_item_at(index, candidate)
  }

  best = tree.best_below(size)
  Candidates { lists, below, starting: proof_only(starting), best }
}

fn topped_by(lists: Untied, top: Size, rest: Candidate) -> Candidate {
  proved require top < lists.size() and is_within(rest, Size.max_items())
  claim is_topped_by(result, lists, top, rest)

  ranks = lists.ranks[top]
  Candidate {
    size: rest.size + 1,
    movement: rest.movement + (ranks.old_shared_rank - ranks.new_shared_rank).abs(),
    top,
    top_ranks: ranks,
  }
}

// These are the items of the best candidate, from the top down.
pub spec fn Candidates.are_held(self, held: [Int]) -> Bool {
  held.size == @best.size and every at, index in held {
    0 <= index < @below.size
      and @starting[index].size == held.size - at
      and @starting[index] == if at == 0 { @best } else { @below.get(held[at - 1]) else @best }
  }
}

// Returns the items of the best candidate, from the top down.
pub fn Candidates.held(self) -> List<Size> {
  claim @are_held(result)
  claim @lists.is_candidate(result) and result.size <= @lists.size()

  // The loop counts its steps, so that a user's `must terminate` needs no claim to see it end.
  var held = List<Size>(), rest = @best
  for taken in 0..@best.size {
    invariant held.size == taken and taken + rest.size == @best.size
    invariant every at, index in held {
      index < @below.size
        and @starting[index].size == @best.size - at
        and @starting[index] == if at == 0 { @best } else { @below.get(held[at - 1]) else @best }
    }

    invariant rest == if held.is_empty() { @best } else { @below[held[held.size - 1]] }
    invariant rest.size == 0 or every index in held { @lists.is_above(index, rest.top) }

    held.push(rest.top)
    rest = @below[rest.top]
  }

  held
}

// The item starts a largest candidate, or is one step down from an item that could be held.
spec fn Candidates.is_reached(self, could_hold: [Bool], index: Int) -> Bool {
  0 <= index < @below.size
    and (@below[index].size + 1 == @best.size or any other, could in could_hold {
      could and @lists.is_above(other, index) and @below[other].size == @below[index].size + 1
    })
}

pub spec fn Candidates.are_holdable(self, could_hold: [Bool]) -> Bool {
  could_hold.size == @below.size
    and every index, could in could_hold { could == @is_reached(could_hold, index) }
}

// Says of each item whether any largest candidate has it.
pub fn Candidates.could_hold(self) -> List<Bool> {
  claim @are_holdable(result)

  // An item is in a largest candidate if it starts one, or if it's below an item of one that has
  // just one more item below it. So going down the old list, this keeps the best new place of the
  // items found so far, for each size of the candidate below them.
  var best_places = List.filled(@best.size + 1, @lists.size())
  var could_hold = List.filled(@lists.size(), false)
  for old_place, index in @lists.old_order.indexes {
    invariant every other, could in could_hold {
      could == (@lists.old_order.places[other] < old_place and @is_reached(could_hold, other))
    }

    invariant every other, could in could_hold {
      if could {
        best_places[@below[other].size] <= @lists.new_order.places[other]
      }
    }

    invariant every size, best_place in best_places {
      best_place == @lists.size() or any other, could in could_hold {
        could and @below[other].size == size and @lists.new_order.places[other] == best_place
      }
    }

    size_below = @below[index].size
    place = @lists.new_order.places[index]
    if size_below + 1 == @best.size or best_places[size_below + 1] < place {
      could_hold[index] = true
      best_places[size_below] = min(best_places[size_below], place)
    }
  }

  could_hold
}
