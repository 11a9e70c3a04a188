// Explains a change by the fewest jumps.

part jumps_lemmas

import ./candidates { Candidates }
import ./items { SharedItem }
import ./passes
import ./shared_ranks
import ./untied { Untied }

// A shared item that isn't held.
pub data Jumper<K: Key + Copy> {
  item: SharedItem<K>,
  // How many held items it passed, which is negative if it fell. Joining or leaving a tie counts.
  length: Int,
  // No largest set holds it. Otherwise it's a jumper only by the rule that chooses among them.
  is_certain: Bool,
}

// One of a largest set of shared items that kept their order and their ties among themselves.
pub data HeldItem<K: Key + Copy> {
  item: SharedItem<K>,
  // How many jumpers passed it climbing, and how many passed it falling.
  passed_by_climbers: Size,
  passed_by_fallers: Size,
}

pub data Jumps<K: Key + Copy> {
  // The longest first, ignoring the sign, and equal ones in the new list's order.
  jumpers: List<Jumper<K>>,
  // In the new list's order.
  held: List<HeldItem<K>>,
}

// Their pair is agreeing, or tied in both lists.
pub spec fn stand_as_they_stood<K: Key + Copy>(a: SharedItem<K>, b: SharedItem<K>) -> Bool {
  (a.old_shared_rank < b.old_shared_rank) == (a.new_shared_rank < b.new_shared_rank)
    and (a.old_shared_rank == b.old_shared_rank) == (a.new_shared_rank == b.new_shared_rank)
}

pub spec fn all_stand<K: Key + Copy>(set: [SharedItem<K>]) -> Bool {
  every a in set {
    every b in set { stand_as_they_stood(a, b) }
  }
}

// This is 1 if `a` climbed past `b`, -1 if it fell past it, and otherwise 0.
pub spec fn passing<K: Key + Copy>(a: SharedItem<K>, b: SharedItem<K>) -> Int {
  if stand_as_they_stood(a, b) { return 0 }
  if a.old_shared_rank > b.old_shared_rank or a.new_shared_rank < b.new_shared_rank {
    1
  } else {
    -1
  }
}

// These are shared items, once each and in the new order, and every two stand as they stood.
pub spec fn can_be_held<K: Key + Copy>(set: [SharedItem<K>], shared: [SharedItem<K>]) -> Bool {
  items.is_in_new_order(set) and all_stand(set) and every item in set { shared.has(item) }
}

spec fn total_movement<K: Key + Copy>(set: [SharedItem<K>]) -> Int {
  set.sum(item => max(item.movement(), -item.movement()))
}

// The first item that only one of the sets has, by old and then new shared rank, is in `held`.
spec fn is_preferred<K: Key + Copy>(held: [SharedItem<K>], other: [SharedItem<K>]) -> Bool {
  every lacked in other {
    held.has(lacked) or any own in held {
      not other.has(own)
        and (own.old_shared_rank, own.new_shared_rank)
          < (lacked.old_shared_rank, lacked.new_shared_rank)
    }
  }
}

spec fn is_chosen_over<K: Key + Copy>(held: [SharedItem<K>], other: [SharedItem<K>]) -> Bool {
  if held.size != other.size { return held.size > other.size }
  extra = total_movement(other) - total_movement(held)
  extra > 0 or (extra == 0 and is_preferred(held, other))
}

// The jumpers are the shared items that aren't held, once each and the longest first.
spec fn are_the_rest<K: Key + Copy>(
  jumpers: [Jumper<K>],
  held: [SharedItem<K>],
  shared: [SharedItem<K>],
) -> Bool {
  (every jumper in jumpers { shared.has(jumper.item) and not held.has(jumper.item) })
    and (every item in shared {
      held.has(item) or any jumper in jumpers { jumper.item == item }
    })
    and are_longest_first(jumpers)
}

spec fn are_longest_first<K: Key + Copy>(jumpers: [Jumper<K>]) -> Bool {
  every j, b in jumpers {
    every a in jumpers[..j] {
      longer_by = max(a.length, -a.length) - max(b.length, -b.length)
      longer_by > 0 or (longer_by == 0 and a.item.new_index < b.item.new_index)
    }
  }
}

pub spec fn is_in_a_set_of<K: Key + Copy>(
  size: Int,
  item: SharedItem<K>,
  shared: [SharedItem<K>],
) -> Bool {
  any set: List<SharedItem<K>> {
    can_be_held(set, shared) and set.size == size and set.has(item)
  }
}

// All that's promised of the jumps.
pub spec fn are_jumps_of<K: Key + Copy>(jumps: Jumps<K>, shared: [SharedItem<K>]) -> Bool {
  held = jumps.held.map(one => one.item)
  can_be_held(held, shared)
    and (every other: List<SharedItem<K>> {
      if can_be_held(other, shared) { is_chosen_over(held, other) }
    })
    and are_the_rest(jumps.jumpers, held, shared)
    and (every jumper in jumps.jumpers {
      jumper.length == held.sum(other => passing(jumper.item, other))
        and jumper.is_certain == not is_in_a_set_of(held.size, jumper.item, shared)
    })
    and every one in jumps.held {
      one.passed_by_climbers == shared.count(other => passing(other, one.item) == 1)
        and one.passed_by_fallers == shared.count(other => passing(other, one.item) == -1)
    }
}

// Each jumper and held item of `a` is one in `b` too, with the same numbers.
pub spec fn are_repeated_in<K: Key + Copy>(a: Jumps<K>, b: Jumps<K>) -> Bool {
  (every jumper in a.jumpers {
    any twin in b.jumpers {
      twin.item.key == jumper.item.key
        and twin.length == jumper.length
        and twin.is_certain == jumper.is_certain
    }
  })
    and every one in a.held {
      any twin in b.held {
        twin.item.key == one.item.key
          and twin.passed_by_climbers == one.passed_by_climbers
          and twin.passed_by_fallers == one.passed_by_fallers
      }
    }
}

pub fn find_jumps<K: Key + Copy>(shared: [SharedItem<K>]) -> Jumps<K> {
  claim if items.is_in_new_order(shared) { are_jumps_of(result, shared) }

  // The roles depend on nothing but the shared ranks.
  claim has_roles(
    result.jumpers,
    result.held,
    shared,
    find_roles(Candidates(Untied(shared_ranks.of_items(shared)))),
  )

  found = Candidates(Untied(shared_ranks.of_items(shared)))
  roles = find_roles(found)
  jumps = list_by_role(shared, roles)
  prove if items.is_in_new_order(shared) { are_jumps_of(jumps, shared) } by {
    roles_give_jumps(jumps, shared, roles, found, found.held(), found.could_hold())
  }

  jumps
}

// What's reported about an item. It has no key, so that the search isn't generic. See the release
// rule in rankdiff.stet.
type Role = jumper(Int, Bool) | held(Size, Size)

spec fn are_roles(roles: [Role], lists: Untied, held: [Int], could_hold: [Bool]) -> Bool {
  roles.size == lists.size() and could_hold.size == roles.size and every index, role in roles {
    match role {
      :jumper(length, is_certain) => not held.has(index)
        and length == passes.length_of(lists, held, index)
        and is_certain == not could_hold[index]
      :held(climbers, fallers) => held.has(index)
        and climbers == passes.count_passing(lists, index, 1)
        and fallers == passes.count_passing(lists, index, -1)
    }
  }
}

fn find_roles(found: Candidates) -> List<Role> {
  // The next claim covers this one, but the release rule needs its short form in `find_jumps`.
  claim result.size == found.lists.ranks.size
  claim are_roles(result, found.lists, found.held(), found.could_hold())

  held = found.held()
  could_hold = found.could_hold()
  passed = passes.count_passes(found.lists, held)
  var roles =
    List.filled_by(found.lists.size(), at => Role.jumper(passed.lengths[at], not could_hold[at]))
  for done, index in held {
    invariant every at, role in roles {
      role
        == if held[..done].has(at) {
          Role.held(passed.climbers[at], passed.fallers[at])
        } else {
          Role.jumper(passed.lengths[at], not could_hold[at])
        }
    }

    roles[index] = :held(passed.climbers[index], passed.fallers[index])
  }

  roles
}

// Each item is listed under its role, with that role's numbers, and nothing else is.
spec fn has_roles<K: Key + Copy>(
  jumpers: [Jumper<K>],
  held: [HeldItem<K>],
  shared: [SharedItem<K>],
  roles: [Role],
) -> Bool {
  roles.size == shared.size
    and (every jumper in jumpers {
      any at, item in shared {
        item == jumper.item and roles[at] == :jumper(jumper.length, jumper.is_certain)
      }
    })
    and (every one in held {
      any at, item in shared {
        item == one.item and roles[at] == :held(one.passed_by_climbers, one.passed_by_fallers)
      }
    })
    and every at, item in shared {
      if roles[at] is :held(_, _) {
        any one in held { one.item == item }
      } else {
        any jumper in jumpers { jumper.item == item }
      }
    }
}

fn list_by_role<K: Key + Copy>(shared: [SharedItem<K>], roles: [Role]) -> Jumps<K> {
  require roles.size == shared.size
  claim has_roles(result.jumpers, result.held, shared, roles)
  claim if items.is_in_new_order(shared) {
    are_longest_first(result.jumpers) and items.is_in_new_order(result.held.map(one => one.item))
  }

  var jumpers = List<Jumper<K>>(), held = List<HeldItem<K>>()
  for at, item in shared {
    invariant has_roles(jumpers, held, shared[..at], roles[..at])
    invariant if items.is_in_new_order(shared) {
      items.is_in_new_order(held.map(one => one.item)) and every j in 0..jumpers.size {
        every i in 0..j { jumpers[i].item.new_index < jumpers[j].item.new_index }
      }
    }

    match roles[at] {
      :jumper(length, is_certain) => jumpers.push(Jumper { item, length, is_certain })
      :held(passed_by_climbers, passed_by_fallers) =>
        held.push(HeldItem { item, passed_by_climbers, passed_by_fallers })
    }
  }

  jumpers.sort_by_int(jumper => if jumper.length > 0 { -jumper.length } else { jumper.length })
  Jumps { jumpers, held }
}
