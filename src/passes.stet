// Counts who passed whom, among the jumpers and the held items, in linear time.

import ./counting
import ./untied { Order, Untied }

// Each list has an entry for every shared item.
pub data Passes {
  // The held items that it passed, which is negative if it fell.
  lengths: List<Int>,
  // The jumpers that passed it each way. These only mean something for a held item.
  climbers: List<Size>,
  fallers: List<Size>,
}

pub fn count_passes(lists: Untied, held: [Size]) -> Passes {
  // The held items cut both lists into the same gaps, and an item passed those that lie between its
  // two gaps. A held item is in the gap just above itself.
  old_gaps = held_ahead(lists.old_order, held)
  new_gaps = held_ahead(lists.new_order, held)
  higher_gaps: List<Size> = List.filled_by(old_gaps.size, at => min(old_gaps[at], new_gaps[at]))

  // For each held item, how many items are above it in the old list, in the new, and in either.
  above_in_old = counting.counts_by_depth(old_gaps, held.size)
  above_in_new = counting.counts_by_depth(new_gaps, held.size)
  above_in_either = counting.counts_by_depth(higher_gaps, held.size)
  Passes {
    lengths: List.filled_by(old_gaps.size, at => old_gaps[at] - new_gaps[at]),
    climbers: old_gaps.map(gap => above_in_either[gap] - above_in_old[gap]),
    fallers: old_gaps.map(gap => above_in_either[gap] - above_in_new[gap]),
  }
}

// Returns, for each item, how many of the held items are ahead of it.
fn held_ahead(order: Order, held: [Size]) -> List<Size> {
  counts = counting.counts_by_depth(held.map(index => order.places[index] + 1), order.places.size)
  order.places.map(place => counts[place])
}
