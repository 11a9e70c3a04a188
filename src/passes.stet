// Counts who passed whom, among the jumpers and the held items, in linear time.

part passes_lemmas

import ./counting
import ./untied { Order, Untied }

// Each list has an entry for every shared item.
pub data Passes {
  // The held items that it passed, which is negative if it fell.
  lengths: List<Int>,
  // The jumpers that passed it each way. These only mean something for a held item.
  climbers: List<Size>,
  fallers: List<Size>,
}

pub spec fn length_of(lists: Untied, held: [Int], index: Int) -> Int {
  held.sum(other => lists.passing(index, other))
}

pub spec fn count_passing(lists: Untied, index: Int, direction: Int) -> Int {
  range_list(0, lists.size()).count(other => lists.passing(other, index) == direction)
}

pub fn count_passes(lists: Untied, held: [Size]) -> Passes {
  proved require lists.is_candidate(held) and held.size <= lists.size()
  claim result.lengths.size == lists.size()
  claim result.climbers.size == lists.size() and result.fallers.size == lists.size()
  claim every index, length in result.lengths { length == length_of(lists, held, index) }
  claim every index in held {
    result.climbers[index] == count_passing(lists, index, 1)
      and result.fallers[index] == count_passing(lists, index, -1)
  }

  // The held items cut both lists into the same spaces, and an item passed the held items that lie
  // between its two spaces. A held item is in the space just above itself.
  old_spaces = held_ahead(lists.old_order, held)
  new_spaces = held_ahead(lists.new_order, held)
  higher_spaces: List<Size> =
    List.filled_by(old_spaces.size, at => min(old_spaces[at], new_spaces[at]))

  // For each held item, how many items are above it in the old list, in the new, and in either.
  above_in_old = counting.counts_by_depth(old_spaces, held.size)
  above_in_new = counting.counts_by_depth(new_spaces, held.size)
  above_in_either = counting.counts_by_depth(higher_spaces, held.size)
  prove every space in 0..=held.size {
    above_in_either[space] >= above_in_old[space] and above_in_either[space] >= above_in_new[space]
  } by {
    either_counts_more(old_spaces, new_spaces, higher_spaces, space, old_spaces.size)
  }

  prove every index in 0..lists.size() {
    old_spaces[index] - new_spaces[index] == length_of(lists, held, index)
  } by {
    length_is_a_difference(lists, held, index)
  }

  prove every index in held {
    space = old_spaces[index]
    above_in_either[space] - above_in_old[space] == count_passing(lists, index, 1)
      and above_in_either[space] - above_in_new[space] == count_passing(lists, index, -1)
  } by {
    passers_are_counted(lists, held, old_spaces, new_spaces, higher_spaces, index)
  }

  Passes {
    lengths: List.filled_by(old_spaces.size, at => old_spaces[at] - new_spaces[at]),
    climbers: old_spaces.map(space => above_in_either[space] - above_in_old[space]),
    fallers: old_spaces.map(space => above_in_either[space] - above_in_new[space]),
  }
}

spec fn are_spaces(spaces: [Size], order: Order, held: [Int]) -> Bool {
  spaces.size == order.places.size
    and every index, space in spaces { space == held.count(other => order.is_ahead(other, index)) }
}

// Returns, for each item, how many of the held items are ahead of it.
fn held_ahead(order: Order, held: [Size]) -> List<Size> {
  proved require every index in held { index < order.places.size }
  claim are_spaces(result, order, held)

  counts = counting.counts_by_depth(held.map(index => order.places[index] + 1), order.places.size)
  order.places.map(place => counts[place])
}
