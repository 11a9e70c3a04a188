// Finds the largest sets of shared items of which every two stand as they stood, in O(n log n)
// time. Such a set is a chain: its items have the same order in both untied lists.

import ./chain_tree { Chain, ChainTree }
import ./untied { Untied }

pub type Chains {
  // For each item, the best chain that's wholly below it in both lists.
  below: List<Chain>,
  best: Chain,
}

pub fn Chains.new(lists: Untied) -> Chains {
  // Going up the old list, the tree has the best chain that starts at each item passed so far. Its
  // slots count from the bottom of the new list.
  size = lists.size()
  var tree = ChainTree.new(size), below = List.filled(size, Chain {})
  for index in reverse lists.old_order.indexes {
    slot = size - 1 - lists.new_order.places[index]
    below[index] = tree.best_below(slot)
    tree.add(slot, topped_by(lists, index, below[index]))
  }

  Chains { below, best: tree.best_below(size) }
}

fn topped_by(lists: Untied, top: Size, rest: Chain) -> Chain {
  ranks = lists.ranks[top]
  Chain {
    size: rest.size + 1,
    movement: rest.movement + (ranks.old_rank - ranks.new_rank).abs(),
    top,
    top_ranks: ranks,
  }
}

// Returns the items of the best chain, from the top down.
pub fn Chains.held(self) -> List<Size> {
  var held = List<Size>(), rest = @best
  while rest.size > 0 {
    decreases rest.size

    held.push(rest.top)
    rest = @below[rest.top]
  }

  held
}

// Says of each item whether any largest chain has it.
pub fn Chains.could_hold(self, lists: Untied) -> List<Bool> {
  // An item is in a largest chain if it starts one, or if it's below an item of one that has just
  // one more item below it. So going down the old list, this keeps the best new place of the items
  // found so far, for each size of the chain below them.
  var best_places = List.filled(@best.size + 1, lists.size())
  var could_hold = List.filled(lists.size(), false)
  for index in lists.old_order.indexes {
    size_below = @below[index].size
    place = lists.new_order.places[index]
    if size_below + 1 == @best.size or best_places[size_below + 1] < place {
      could_hold[index] = true
      best_places[size_below] = min(best_places[size_below], place)
    }
  }

  could_hold
}
