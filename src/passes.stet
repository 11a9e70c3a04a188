// Counts who passed whom, among the jumpers and the held items, in linear time.

part passes_lemmas

import ./counting
import ./untied { Order, Untied }

// Each list has an entry for every shared item.
pub data Passes {
  // The held items that it passed, which is negative if it fell.
  lengths: List<Int>,
  // The jumpers that passed it each way. These only mean something for a held item.
  climbers: List<Size>,
  fallers: List<Size>,
}

pub spec fn length_of(lists: Untied, held: [Int], index: Int) -> Int {
  held.sum(other => lists.passing(index, other))
}

pub spec fn count_passing(lists: Untied, index: Int, direction: Int) -> Int {
  range_list(0, lists.size()).count(other => lists.passing(other, index) == direction)
}

pub fn count_passes(lists: Untied, held: [Size]) -> Passes {
  proved require lists.is_chain(held) and held.size <= lists.size()
  claim result.lengths.size == lists.size()
  claim result.climbers.size == lists.size() and result.fallers.size == lists.size()
  claim every index, length in result.lengths { length == length_of(lists, held, index) }
  claim every index in held {
    result.climbers[index] == count_passing(lists, index, 1)
      and result.fallers[index] == count_passing(lists, index, -1)
  }

  // The held items cut both lists into the same gaps, and an item passed those that lie between its
  // two gaps. A held item is in the gap just above itself.
  old_gaps = held_ahead(lists.old_order, held)
  new_gaps = held_ahead(lists.new_order, held)
  higher_gaps: List<Size> = List.filled_by(old_gaps.size, at => min(old_gaps[at], new_gaps[at]))

  // For each held item, how many items are above it in the old list, in the new, and in either.
  above_in_old = counting.counts_by_depth(old_gaps, held.size)
  above_in_new = counting.counts_by_depth(new_gaps, held.size)
  above_in_either = counting.counts_by_depth(higher_gaps, held.size)
  prove every gap in 0..=held.size {
    above_in_either[gap] >= above_in_old[gap] and above_in_either[gap] >= above_in_new[gap]
  } by {
    either_counts_more(old_gaps, new_gaps, higher_gaps, gap, old_gaps.size)
  }

  prove every index in 0..lists.size() {
    old_gaps[index] - new_gaps[index] == length_of(lists, held, index)
  } by {
    length_is_a_difference(lists, held, index)
  }

  prove every index in held {
    gap = old_gaps[index]
    above_in_either[gap] - above_in_old[gap] == count_passing(lists, index, 1)
      and above_in_either[gap] - above_in_new[gap] == count_passing(lists, index, -1)
  } by {
    passers_are_counted(lists, held, old_gaps, new_gaps, higher_gaps, index)
  }

  Passes {
    lengths: List.filled_by(old_gaps.size, at => old_gaps[at] - new_gaps[at]),
    climbers: old_gaps.map(gap => above_in_either[gap] - above_in_old[gap]),
    fallers: old_gaps.map(gap => above_in_either[gap] - above_in_new[gap]),
  }
}

spec fn are_gaps(gaps: [Size], order: Order, held: [Int]) -> Bool {
  gaps.size == order.places.size
    and every index, gap in gaps { gap == held.count(other => order.is_ahead(other, index)) }
}

// Returns, for each item, how many of the held items are ahead of it.
fn held_ahead(order: Order, held: [Size]) -> List<Size> {
  proved require every index in held { index < order.places.size }
  claim are_gaps(result, order, held)

  counts = counting.counts_by_depth(held.map(index => order.places[index] + 1), order.places.size)
  order.places.map(place => counts[place])
}
