// The lemmas that turn what's known about candidates, by index, into what's promised about items.

part of jumps

// The untied lists were made from these items.
spec fn stands_for<K: Key + Copy>(lists: Untied, shared: [SharedItem<K>]) -> Bool {
  items.is_in_new_order(shared) and lists.size() == shared.size and every at, item in shared {
    lists.ranks[at].old_shared_rank == item.old_shared_rank
      and lists.ranks[at].new_shared_rank == item.new_shared_rank
  }
}

// The set has the items at these indexes.
spec fn are_at<K: Key + Copy>(
  set: [SharedItem<K>],
  indexes: [Int],
  shared: [SharedItem<K>],
) -> Bool {
  set.size == indexes.size
    and every at, index in indexes { 0 <= index < shared.size and set[at] == shared[index] }
}

proof fn untying_keeps_the_meaning<K: Key + Copy>(lists: Untied, shared: [SharedItem<K>]) {
  require stands_for(lists, shared)
  claim every i, a in shared {
    every j, b in shared {
      lists.passing(i, j) == passing(a, b)
        and lists.is_above(i, j) == (i < j and stand_as_they_stood(a, b))
        and candidates.comes_first(lists, i, j)
          == ((a.old_shared_rank, a.new_shared_rank) < (b.old_shared_rank, b.new_shared_rank))
    }
  }
}

proof fn sets_are_candidates<K: Key + Copy>(
  lists: Untied,
  shared: [SharedItem<K>],
  set: [SharedItem<K>],
  indexes: [Int],
) {
  require stands_for(lists, shared) and are_at(set, indexes, shared)
  claim can_be_held(set, shared) == lists.is_candidate(indexes)
  claim every at, item in shared { set.has(item) == indexes.has(at) }
  claim total_movement(set) == candidates.total_movement(lists, indexes)
}

spec fn indexes_of<K: Key + Copy>(set: [SharedItem<K>], shared: [SharedItem<K>]) -> [Int] {
  claim if every item in set { shared.has(item) } { are_at(set, result, shared) }

  set.map(item => shared.find(item) else 0)
}

spec fn items_at<K: Key + Copy>(indexes: [Int], shared: [SharedItem<K>]) -> [SharedItem<K>] {
  require every index in indexes { 0 <= index < shared.size }
  claim are_at(result, indexes, shared)

  last = indexes.last() else return []
  items_at(indexes[..indexes.size - 1], shared) + [shared[last]]
}

proof fn held_is_chosen<K: Key + Copy>(
  found: Candidates,
  shared: [SharedItem<K>],
  set: [SharedItem<K>],
  held: [Int],
  other: [SharedItem<K>],
) {
  require stands_for(found.lists, shared) and are_at(set, held, shared)
  require found.are_held(held) and found.lists.is_candidate(held) and can_be_held(other, shared)
  claim is_chosen_over(set, other)

  spec indexes = indexes_of(other, shared)
  sets_are_candidates(found.lists, shared, set, held)
  sets_are_candidates(found.lists, shared, other, indexes)
  candidates.held_is_best(found, held, indexes)
}

proof fn could_hold_is_exact<K: Key + Copy>(
  found: Candidates,
  shared: [SharedItem<K>],
  could_hold: [Bool],
  index: Int,
) {
  require stands_for(found.lists, shared)
    and found.are_holdable(could_hold)
    and 0 <= index < shared.size
  claim could_hold[index] == is_in_a_set_of(found.largest_size(), shared[index], shared)

  if could_hold[index] {
    spec candidate = candidates.largest_with(found, could_hold, index)
    spec set = items_at(candidate, shared)
    sets_are_candidates(found.lists, shared, set, candidate)
  } else {
    prove every set: List<SharedItem<K>> {
      if can_be_held(set, shared) and set.size == found.largest_size() {
        not set.has(shared[index])
      }
    } by {
      spec candidate = indexes_of(set, shared)
      sets_are_candidates(found.lists, shared, set, candidate)
      if candidate.find(index) is some(at) {
        candidates.largest_could_be_held(found, could_hold, candidate, at)
      }
    }
  }
}

proof fn passes_match<K: Key + Copy>(
  lists: Untied,
  shared: [SharedItem<K>],
  set: [SharedItem<K>],
  held: [Int],
  index: Int,
  item: SharedItem<K>,
) {
  require stands_for(lists, shared) and are_at(set, held, shared)
  require 0 <= index < shared.size and item == shared[index]
  claim passes.length_of(lists, held, index) == set.sum(other => passing(item, other))
  claim passes.count_passing(lists, index, 1) == shared.count(other => passing(other, item) == 1)
  claim passes.count_passing(lists, index, -1) == shared.count(other => passing(other, item) == -1)

  untying_keeps_the_meaning(lists, shared)
}

proof fn roles_give_jumps<K: Key + Copy>(
  jumps: Jumps<K>,
  shared: [SharedItem<K>],
  roles: [Role],
  found: Candidates,
  held: [Int],
  could_hold: [Bool],
) {
  require stands_for(found.lists, shared)
    and found.are_held(held)
    and found.lists.is_candidate(held)
  require found.are_holdable(could_hold) and are_roles(roles, found.lists, held, could_hold)
  require has_roles(jumps.jumpers, jumps.held, shared, roles) and are_longest_first(jumps.jumpers)
  require items.is_in_new_order(jumps.held.map(one => one.item))
  claim are_jumps_of(jumps, shared)

  spec set = items_at(held, shared)
  spec listed = jumps.held.map(one => one.item)
  sets_are_candidates(found.lists, shared, set, held)
  same_members_sorted(set, listed, (a, b) => a.new_index < b.new_index)
  prove every other: List<SharedItem<K>> {
    if can_be_held(other, shared) { is_chosen_over(set, other) }
  } by {
    held_is_chosen(found, shared, set, held, other)
  }

  prove every index, item in shared {
    could_hold[index] == is_in_a_set_of(set.size, item, shared)
      and passes.length_of(found.lists, held, index) == set.sum(other => passing(item, other))
      and passes.count_passing(found.lists, index, 1)
        == shared.count(other => passing(other, item) == 1)
      and passes.count_passing(found.lists, index, -1)
        == shared.count(other => passing(other, item) == -1)
  } by {
    could_hold_is_exact(found, shared, could_hold, index)
    passes_match(found.lists, shared, set, held, index, item)
  }
}

pub proof fn same_ranks_same_jumps<K: Key + Copy>(a: [SharedItem<K>], b: [SharedItem<K>]) {
  require items.is_in_new_order(a) and items.is_in_new_order(b)
  require a.size == b.size and every at in 0..a.size {
    a[at].key == b[at].key
      and a[at].old_shared_rank == b[at].old_shared_rank
      and a[at].new_shared_rank == b[at].new_shared_rank
  }

  claim are_repeated_in(find_jumps(a), find_jumps(b))

  prove shared_ranks.of_items(a) == shared_ranks.of_items(b)

  same_roles_same_jumps(
    find_jumps(a),
    find_jumps(b),
    a,
    b,
    find_roles(Candidates(Untied(shared_ranks.of_items(a)))),
  )
}

proof fn same_roles_same_jumps<K: Key + Copy>(
  of_a: Jumps<K>,
  of_b: Jumps<K>,
  a: [SharedItem<K>],
  b: [SharedItem<K>],
  roles: [Role],
) {
  require has_roles(of_a.jumpers, of_a.held, a, roles)
    and has_roles(of_b.jumpers, of_b.held, b, roles)
  require items.is_in_new_order(b) and every at in 0..a.size { a[at].key == b[at].key }
  claim are_repeated_in(of_a, of_b)
}

pub proof fn as_many_as_can_be_are_held<K: Key + Copy>(jumps: Jumps<K>, shared: [SharedItem<K>]) {
  require items.is_in_new_order(shared) and are_jumps_of(jumps, shared)
  require shared.size <= Size.max_items()
  claim jumps.held.is_empty() == shared.is_empty()
  claim if all_stand(shared) { jumps.jumpers.is_empty() }

  spec held = jumps.held.map(one => one.item)
  if shared.size > 0 { prove can_be_held(shared[..1], shared) }

  if all_stand(shared) {
    prove can_be_held(shared, shared)
    pigeonhole(held, item => item, shared)
  }
}
