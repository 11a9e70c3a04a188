// The lemmas that show `count_passes` to be right.

part of passes

// The item went from below the held item at `space` to above it.
spec fn crosses(from_spaces: [Size], to_spaces: [Size], index: Int, space: Int) -> Bool {
  0 <= index < min(from_spaces.size, to_spaces.size)
    and to_spaces[index] <= space < from_spaces[index]
}

// The items above a point in either list are those above it in one, and those that crossed it.
proof fn either_counts_more(a: [Size], b: [Size], higher: [Size], space: Int, end: Int) {
  require 0 <= end <= a.size and b.size == a.size and higher.size == a.size
  require every at in 0..a.size { higher[at] == min(a[at], b[at]) }

  spec in_either = counting.count_within(higher[..end], space)
  claim in_either - counting.count_within(a[..end], space)
    == range_list(0, end).count(index => crosses(a, b, index, space))
  claim in_either - counting.count_within(b[..end], space)
    == range_list(0, end).count(index => crosses(b, a, index, space))

  if end > 0 { either_counts_more(a, b, higher, space, end - 1) }
}

proof fn length_is_a_difference(lists: Untied, held: [Int], index: Int) {
  claim length_of(lists, held, index)
    == held.count(other => lists.old_order.is_ahead(other, index))
      - held.count(other => lists.new_order.is_ahead(other, index))
}

// An item is below a held one just if it has more of the held items ahead of it.
proof fn spaces_show_order(order: Order, held: [Int], spaces: [Size], index: Int) {
  require are_spaces(spaces, order, held) and held.has(index) and 0 <= index < spaces.size
  claim every other, space in spaces { order.is_ahead(index, other) == (spaces[index] < space) }
}

proof fn spaces_show_passes(
  lists: Untied,
  held: [Int],
  old_spaces: [Size],
  new_spaces: [Size],
  index: Int,
) {
  require lists.is_candidate(held) and held.has(index)
  require are_spaces(old_spaces, lists.old_order, held)
    and are_spaces(new_spaces, lists.new_order, held)
  claim every other in 0..lists.size() {
    (lists.passing(other, index) == 1) == crosses(old_spaces, new_spaces, other, old_spaces[index])
      and (lists.passing(other, index) == -1)
        == crosses(new_spaces, old_spaces, other, old_spaces[index])
  }

  count_same(
    held,
    other => lists.old_order.is_ahead(other, index),
    other => lists.new_order.is_ahead(other, index),
  )
  spaces_show_order(lists.old_order, held, old_spaces, index)
}

proof fn passers_are_counted(
  lists: Untied,
  held: [Int],
  old_spaces: [Size],
  new_spaces: [Size],
  higher_spaces: [Size],
  index: Int,
) {
  require lists.is_candidate(held) and held.has(index)
  require are_spaces(old_spaces, lists.old_order, held)
    and are_spaces(new_spaces, lists.new_order, held)
  require higher_spaces.size == lists.size()
  require every at, higher in higher_spaces { higher == min(old_spaces[at], new_spaces[at]) }

  spec space = old_spaces[index]
  spec in_either = counting.count_within(higher_spaces, space)
  claim in_either - counting.count_within(old_spaces, space) == count_passing(lists, index, 1)
  claim in_either - counting.count_within(new_spaces, space) == count_passing(lists, index, -1)

  spaces_show_passes(lists, held, old_spaces, new_spaces, index)
  either_counts_more(old_spaces, new_spaces, higher_spaces, space, lists.size())
}
