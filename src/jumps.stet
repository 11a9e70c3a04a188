// Explains a change by the fewest jumps.

import ./chains { Chains }
import ./items { SharedItem }
import ./pairs { Ranks }
import ./passes
import ./untied { Untied }

// A shared item that isn't held.
pub data Jumper<K: Key + Copy> {
  item: SharedItem<K>,
  // How many held items it passed, which is negative if it fell. Joining or leaving a tie counts.
  length: Int,
  // No largest set holds it. Otherwise it's a jumper only by the rule that chooses among them.
  is_certain: Bool,
}

// One of a largest set of shared items that kept their order and their ties among themselves.
pub data HeldItem<K: Key + Copy> {
  item: SharedItem<K>,
  // How many jumpers passed it climbing, and how many passed it falling.
  passed_by_climbers: Size,
  passed_by_fallers: Size,
}

pub data Jumps<K: Key + Copy> {
  // The longest first, ignoring the sign, and equal ones in the new list's order.
  jumpers: List<Jumper<K>>,
  // In the new list's order.
  held: List<HeldItem<K>>,
}

pub fn find_jumps<K: Key + Copy>(shared: [SharedItem<K>]) -> Jumps<K> {
  roles = find_roles(shared.map(item => {
    Ranks { old_rank: item.old_shared_rank, new_rank: item.new_shared_rank }
  }))

  var jumpers = List<Jumper<K>>(), held = List<HeldItem<K>>()
  for at, item in shared {
    match roles[at] {
      :jumper(length, is_certain) => jumpers.push(Jumper { item, length, is_certain })
      :held(passed_by_climbers, passed_by_fallers) =>
        held.push(HeldItem { item, passed_by_climbers, passed_by_fallers })
    }
  }

  jumpers.sort_by_int(jumper => if jumper.length > 0 { -jumper.length } else { jumper.length })
  Jumps { jumpers, held }
}

// What's reported about an item, without its key, so that the search isn't generic.
type Role = jumper(Int, Bool) | held(Size, Size)

fn find_roles(take ranks: List<Ranks>) -> List<Role> {
  found = Chains(Untied(ranks))
  lists = found.lists
  held = found.held()
  could_hold = found.could_hold()
  passed = passes.count_passes(lists, held)
  var roles =
    List.filled_by(lists.size(), at => Role.jumper(passed.lengths[at], not could_hold[at]))
  for index in held {
    roles[index] = :held(passed.climbers[index], passed.fallers[index])
  }

  roles
}
