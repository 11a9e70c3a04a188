// The lemmas that show the held candidate to be the best, and `could_hold` to be right.

part of candidates

pub spec fn total_movement(lists: Untied, candidate: [Int]) -> Int {
  candidate.sum(index => movement_of(lists, index))
}

// The item `i` has a better old shared rank than `j`, or the same one and a better new one.
pub spec fn comes_first(lists: Untied, i: Int, j: Int) -> Bool {
  a = lists.ranks.get(i) else return false
  b = lists.ranks.get(j) else return false
  a.old_shared_rank < b.old_shared_rank
    or (a.old_shared_rank == b.old_shared_rank and a.new_shared_rank < b.new_shared_rank)
}

// Each item that only `other` has comes after one that only `held` has.
pub spec fn is_preferred(lists: Untied, held: [Int], other: [Int]) -> Bool {
  every lacked in other {
    held.has(lacked) or any own in held { not other.has(own) and comes_first(lists, own, lacked) }
  }
}

// The candidate is smaller than `best`, or is as large and moved at least as much.
spec fn is_no_better(lists: Untied, candidate: [Int], best: Candidate) -> Bool {
  candidate.size < best.size
    or (candidate.size == best.size and total_movement(lists, candidate) >= best.movement)
}

proof fn none_beats_its_start(found: Candidates, candidate: [Int]) {
  require found.lists.is_candidate(candidate) and candidate.size > 0
  claim is_no_better(found.lists, candidate, found.starting[candidate[0]])

  if candidate.size > 1 { none_beats_its_start(found, candidate[1..]) }
}

// Each item is the top of the best candidate below the one before it, and the last has none below
// it.
spec fn is_followed(found: Candidates, candidate: [Int]) -> Bool {
  found.lists.is_candidate(candidate) and every at, index in candidate {
    found.starting[index].size == candidate.size - at
      and (at == 0 or found.starting[index] == found.below[candidate[at - 1]])
  }
}

proof fn followed_candidate_moves_as_stored(found: Candidates, candidate: [Int]) {
  require is_followed(found, candidate) and candidate.size > 0
  claim total_movement(found.lists, candidate) == found.starting[candidate[0]].movement

  if candidate.size > 1 { followed_candidate_moves_as_stored(found, candidate[1..]) }
}

proof fn followed_candidate_is_preferred(found: Candidates, held: [Int], other: [Int]) {
  require is_followed(found, held) and found.lists.is_candidate(other)
  require held.size > 0 and other.size == held.size
  require total_movement(found.lists, other) == total_movement(found.lists, held)
  require not found.starting[other[0]].beats(found.starting[held[0]])
  claim is_preferred(found.lists, held, other)

  spec lists = found.lists
  none_beats_its_start(found, other)
  followed_candidate_moves_as_stored(found, held)
  prove is_settled(lists, found.below[held[0]], found.starting, held[0])
  prove is_settled(lists, found.below[other[0]], found.starting, other[0])
  if held[0] != other[0] {
    // Items with equal ranks can be held together, so they can't start candidates of the same size.
    prove found.starting[held[0]].size == found.starting[other[0]].size
    prove lists.ranks[held[0]] != lists.ranks[other[0]]
  } else if held.size > 1 {
    followed_candidate_is_preferred(found, held[1..], other[1..])
    prove not held[1..].has(other[0])
  }
}

pub proof fn held_is_best(found: Candidates, held: [Int], other: [Int]) {
  require found.are_held(held)
    and found.lists.is_candidate(held)
    and found.lists.is_candidate(other)

  spec extra = total_movement(found.lists, other) - total_movement(found.lists, held)
  claim other.size <= held.size
  claim if other.size == held.size {
    extra > 0 or (extra == 0 and is_preferred(found.lists, held, other))
  }

  if other.size > 0 {
    none_beats_its_start(found, other)
    followed_candidate_moves_as_stored(found, held)
    if other.size == held.size and extra == 0 {
      followed_candidate_is_preferred(found, held, other)
    }
  }
}

// Each step down a largest candidate leaves just one item fewer below.
pub proof fn largest_could_be_held(
  found: Candidates,
  could_hold: [Bool],
  candidate: [Int],
  at: Int,
) {
  require found.are_holdable(could_hold) and found.lists.is_candidate(candidate)
  require candidate.size == found.largest_size() and 0 <= at < candidate.size
  claim could_hold[candidate[at]] and found.size_from(candidate[at]) == candidate.size - at

  none_beats_its_start(found, candidate[at..])
  if at > 0 { largest_could_be_held(found, could_hold, candidate, at - 1) }
}

pub spec fn Candidates.largest_size(self) -> Int { @best.size }

// The size of the largest candidate that starts with the item.
pub spec fn Candidates.size_from(self, index: Int) -> Int {
  rest = @below.get(index) else return 0
  rest.size + 1
}

// The best candidate that starts with the item.
spec fn candidate_from(found: Candidates, index: Int) -> [Int] {
  require 0 <= index < found.below.size
  decreases found.below[index].size
  claim result.size == found.size_from(index) and result[0] == index
  claim found.lists.is_candidate(result)

  rest = found.below[index]
  if rest.size == 0 { [index] } else { [index] + candidate_from(found, rest.top) }
}

// The top of a largest candidate, down to the item.
spec fn candidate_to(found: Candidates, could_hold: [Bool], index: Int) -> [Int] {
  require found.are_holdable(could_hold) and 0 <= index < could_hold.size and could_hold[index]
  decreases found.best.size - found.below[index].size
  claim result.size == found.best.size - found.below[index].size
  claim result.size > 0 and result[result.size - 1] == index
  claim found.lists.is_candidate(result)

  above =
    range_list(0, could_hold.size).find_where(other => is_step(found, could_hold, other, index))
  if above is some(other) { candidate_to(found, could_hold, other) + [index] } else { [index] }
}

spec fn is_step(found: Candidates, could_hold: [Bool], other: Int, index: Int) -> Bool {
  could_hold.get(other) == true
    and found.lists.is_above(other, index)
    and found.size_from(other) == found.size_from(index) + 1
}

pub spec fn largest_with(found: Candidates, could_hold: [Bool], index: Int) -> [Int] {
  require found.are_holdable(could_hold) and 0 <= index < could_hold.size and could_hold[index]
  claim result.size == found.largest_size()
    and result.has(index)
    and found.lists.is_candidate(result)

  candidate_to(found, could_hold, index) + candidate_from(found, index)[1..]
}
