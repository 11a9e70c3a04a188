// Explains a change by the fewest jumps.

import ./chains { Chains }
import ./items { SharedItem }
import ./pairs { Ranks }
import ./passes
import ./untied { Untied }

// A shared item that isn't held.
pub data Jumper<K: Key + Copy> {
  item: SharedItem<K>,
  // How many held items it passed, which is negative if it fell. Joining or leaving a tie counts.
  length: Int,
}

// One of a largest set of shared items that kept their order and their ties among themselves.
pub data HeldItem<K: Key + Copy> {
  item: SharedItem<K>,
  // How many jumpers passed it climbing, and how many passed it falling.
  passed_by_climbers: Size,
  passed_by_fallers: Size,
}

pub data Jumps<K: Key + Copy> {
  // The longest first, ignoring the sign, and equal ones in the new list's order.
  jumpers: List<Jumper<K>>,
  // In the new list's order.
  held: List<HeldItem<K>>,
}

pub fn find_jumps<K: Key + Copy>(shared: [SharedItem<K>]) -> Jumps<K> {
  roles = find_roles(shared.map(item => {
    Ranks { old_rank: item.old_shared_rank, new_rank: item.new_shared_rank }
  }))

  var jumpers = List<Jumper<K>>(), held = List<HeldItem<K>>()
  for at, item in shared {
    match roles[at] {
      :jumper(length) => jumpers.push(Jumper { item, length })
      :held(passed_by_climbers, passed_by_fallers) =>
        held.push(HeldItem { item, passed_by_climbers, passed_by_fallers })
    }
  }

  jumpers.sort_by_int(jumper => if jumper.length > 0 { -jumper.length } else { jumper.length })
  Jumps { jumpers, held }
}

// What's reported about an item, without its key, so that the search isn't generic.
type Role = jumper(Int) | held(Size, Size)

fn find_roles(take ranks: List<Ranks>) -> List<Role> {
  lists = Untied(ranks)
  held = Chains(lists).held()
  passed = passes.count_passes(lists, held)
  var roles = passed.lengths.map(length => Role.jumper(length))
  for index in held {
    roles[index] = :held(passed.climbers[index], passed.fallers[index])
  }

  roles
}
