// Explains a change by the fewest jumps.

import ./chains { Chains }
import ./items { SharedItem }
import ./pairs { Ranks }
import ./untied { Untied }

// A shared item that isn't held.
pub data Jumper<K: Key + Copy> { item: SharedItem<K> }

// One of a largest set of shared items that kept their order and their ties among themselves.
pub data HeldItem<K: Key + Copy> { item: SharedItem<K> }

pub data Jumps<K: Key + Copy> {
  jumpers: List<Jumper<K>>,
  // In the new list's order.
  held: List<HeldItem<K>>,
}

pub fn find_jumps<K: Key + Copy>(shared: [SharedItem<K>]) -> Jumps<K> {
  roles = find_roles(shared.map(item => {
    Ranks { old_rank: item.old_shared_rank, new_rank: item.new_shared_rank }
  }))

  var jumpers = List<Jumper<K>>(), held = List<HeldItem<K>>()
  for at, item in shared {
    role = roles[at]
    if role.is_held { held.push(HeldItem { item }) } else { jumpers.push(Jumper { item }) }
  }

  Jumps { jumpers, held }
}

// What's reported about an item, without its key, so that the search isn't generic.
data Role { is_held: Bool }

fn find_roles(take ranks: List<Ranks>) -> List<Role> {
  lists = Untied(ranks)
  var roles = List.filled(lists.size(), Role { is_held: false })
  for index in Chains(lists).held() { roles[index].is_held = true }

  roles
}
