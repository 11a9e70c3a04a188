// Finds the largest sets of shared items of which every two stand as they stood, in O(n log n)
// time. Such a set is a chain: its items have the same order in both untied lists.

import ./chain_tree { Chain, ChainTree }
import ./untied { Untied }

pub type Chains {
  // For each item, the best chain that's wholly below it in both lists.
  below: List<Chain>,
  best: Chain,
}

pub fn Chains.new(lists: Untied) -> Chains {
  // Going up the old list, the tree has the best chain that starts at each item passed so far. Its
  // slots count from the bottom of the new list.
  size = lists.size()
  var tree = ChainTree.new(size), below = List.filled(size, Chain {})
  for index in reverse lists.old_order.indexes {
    slot = size - 1 - lists.new_order.places[index]
    below[index] = tree.best_below(slot)
    tree.add(slot, topped_by(lists, index, below[index]))
  }

  Chains { below, best: tree.best_below(size) }
}

fn topped_by(lists: Untied, top: Size, rest: Chain) -> Chain {
  ranks = lists.ranks[top]
  Chain {
    size: rest.size + 1,
    movement: rest.movement + (ranks.old_rank - ranks.new_rank).abs(),
    top,
    top_ranks: ranks,
  }
}

// Returns the items of the best chain, from the top down.
pub fn Chains.held(self) -> List<Size> {
  var held = List<Size>(), rest = @best
  while rest.size > 0 {
    decreases rest.size

    held.push(rest.top)
    rest = @below[rest.top]
  }

  held
}
