// Breaks the ties among the shared items, so that two items have the same order in both lists
// exactly when they stand as they stood. Items are named by their indexes in the shared list.

import ./shared_ranks { SharedRanks }

// The items in one order, with no ties. Places count from 0.
pub type Order { pub readonly indexes: List<Size>, pub readonly places: List<Size> }
  claim @indexes.size == @places.size
  claim every index, place in @places { place < @indexes.size and @indexes[place] == index }
  claim every place, index in @indexes { index < @places.size and @places[index] == place }

pub spec fn Order.is_ahead(self, i: Int, j: Int) -> Bool {
  0 <= i < @places.size and 0 <= j < @places.size and @places[i] < @places[j]
}

pub type Untied {
  pub readonly ranks: List<SharedRanks>,
  pub readonly old_order: Order,
  pub readonly new_order: Order,
}
  claim @old_order.places.size == @ranks.size and @new_order.places.size == @ranks.size
  claim is_order_by(@old_order, @ranks.map(item => (item.old_shared_rank, item.new_shared_rank)))
  claim is_order_by(@new_order, @ranks.map(item => (item.new_shared_rank, item.old_shared_rank)))

spec fn is_order_by(order: Order, ranks: [(Size, Size)]) -> Bool {
  order.places.size == ranks.size and every i, a in ranks {
    every j, b in ranks {
      (order.places[i] < order.places[j])
        == (a.0 < b.0 or (a.0 == b.0 and (a.1 > b.1 or (a.1 == b.1 and i < j))))
    }
  }
}

// A tie in one list is put in the reverse of the other list's order, so joining or leaving it looks
// like passing. Items that tie in both lists get the same order in both.
pub fn Untied.new(take ranks: List<SharedRanks>) -> Untied {
  claim result.ranks == old ranks

  old_order = order_by(ranks.map(item => (item.old_shared_rank, item.new_shared_rank)))
  new_order = order_by(ranks.map(item => (item.new_shared_rank, item.old_shared_rank)))
  Untied { ranks, old_order, new_order }
}

pub fn Untied.size(self) -> Size { @ranks.size }

// The item `i` is ahead of `j` in both untied lists.
pub spec fn Untied.is_above(self, i: Int, j: Int) -> Bool {
  @old_order.is_ahead(i, j) and @new_order.is_ahead(i, j)
}

// Each of these items is above those after it, so every two stand as they stood.
pub spec fn Untied.is_candidate(self, indexes: [Int]) -> Bool {
  every j in 0..indexes.size {
    0 <= indexes[j] < @ranks.size and every i in 0..j { @is_above(indexes[i], indexes[j]) }
  }
}

// This is 1 if the item `i` climbed past `j`, -1 if it fell past it, and otherwise 0.
pub spec fn Untied.passing(self, i: Int, j: Int) -> Int {
  Int(@old_order.is_ahead(j, i)) - Int(@new_order.is_ahead(j, i))
}

// Orders the items by a rising rank, then by a falling rank in the other list, and then by index.
fn order_by(ranks: [(Size, Size)]) -> Order {
  claim is_order_by(result, ranks)

  var keys = List.filled_by(ranks.size, at => (ranks[at].0, -ranks[at].1, Size(at)))
  keys.sort_with((a, b) => a < b)
  indexes = keys.map(key => key.2)

  // No index is repeated, so every item gets a place.
  proof pigeonhole_in_range(indexes, index => index, 0, ranks.size)
  var places = List.filled(indexes.size, Size(0))
  for place, index in indexes {
    invariant every done in 0..place { places[indexes[done]] == done }

    places[index] = place
  }

  Order { indexes, places }
}

test "two items keep their untied order just if their pair agrees or ties in both" (
  small_ranks: List<(u8, u8)>,
) {
  ranks = small_ranks.map(pair => SharedRanks {
    old_shared_rank: pair.0 % 4,
    new_shared_rank: pair.1 % 4,
  })

  lists = Untied(ranks)
  for i, a in ranks {
    expect lists.old_order.indexes[lists.old_order.places[i]] == i
    for j, b in ranks {
      old_sign = (lists.old_order.places[i] - lists.old_order.places[j]).sign()
      new_sign = (lists.new_order.places[i] - lists.new_order.places[j]).sign()
      expect (old_sign == new_sign)
        == ((a.old_shared_rank - b.old_shared_rank).sign()
          == (a.new_shared_rank - b.new_shared_rank).sign())
    }
  }
}
