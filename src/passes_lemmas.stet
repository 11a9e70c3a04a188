// The lemmas that show `count_passes` to be right.

part of passes

// The item went from below the held item at `gap` to above it.
spec fn crosses(from_gaps: [Size], to_gaps: [Size], index: Int, gap: Int) -> Bool {
  0 <= index < min(from_gaps.size, to_gaps.size) and to_gaps[index] <= gap < from_gaps[index]
}

// The items above a point in either list are those above it in one, and those that crossed it.
proof fn either_counts_more(a: [Size], b: [Size], higher: [Size], gap: Int, end: Int) {
  require 0 <= end <= a.size and b.size == a.size and higher.size == a.size
  require every at in 0..a.size { higher[at] == min(a[at], b[at]) }

  spec in_either = counting.count_within(higher[..end], gap)
  claim in_either - counting.count_within(a[..end], gap)
    == range_list(0, end).count(index => crosses(a, b, index, gap))
  claim in_either - counting.count_within(b[..end], gap)
    == range_list(0, end).count(index => crosses(b, a, index, gap))

  if end > 0 { either_counts_more(a, b, higher, gap, end - 1) }
}

proof fn length_is_a_difference(lists: Untied, held: [Int], index: Int) {
  claim length_of(lists, held, index)
    == held.count(other => lists.old_order.is_ahead(other, index))
      - held.count(other => lists.new_order.is_ahead(other, index))
}

// An item is below a held one just if it has more of the held items ahead of it.
proof fn gaps_show_order(order: Order, held: [Int], gaps: [Size], index: Int) {
  require are_gaps(gaps, order, held) and held.has(index) and 0 <= index < gaps.size
  claim every other, gap in gaps { order.is_ahead(index, other) == (gaps[index] < gap) }
}

proof fn gaps_show_passes(
  lists: Untied,
  held: [Int],
  old_gaps: [Size],
  new_gaps: [Size],
  index: Int,
) {
  require lists.is_chain(held) and held.has(index)
  require are_gaps(old_gaps, lists.old_order, held) and are_gaps(new_gaps, lists.new_order, held)
  claim every other in 0..lists.size() {
    (lists.passing(other, index) == 1) == crosses(old_gaps, new_gaps, other, old_gaps[index])
      and (lists.passing(other, index) == -1) == crosses(new_gaps, old_gaps, other, old_gaps[index])
  }

  count_same(
    held,
    other => lists.old_order.is_ahead(other, index),
    other => lists.new_order.is_ahead(other, index),
  )
  gaps_show_order(lists.old_order, held, old_gaps, index)
}

proof fn passers_are_counted(
  lists: Untied,
  held: [Int],
  old_gaps: [Size],
  new_gaps: [Size],
  higher_gaps: [Size],
  index: Int,
) {
  require lists.is_chain(held) and held.has(index)
  require are_gaps(old_gaps, lists.old_order, held) and are_gaps(new_gaps, lists.new_order, held)
  require higher_gaps.size == lists.size()
  require every at, higher in higher_gaps { higher == min(old_gaps[at], new_gaps[at]) }

  spec gap = old_gaps[index]
  spec in_either = counting.count_within(higher_gaps, gap)
  claim in_either - counting.count_within(old_gaps, gap) == count_passing(lists, index, 1)
  claim in_either - counting.count_within(new_gaps, gap) == count_passing(lists, index, -1)

  gaps_show_passes(lists, held, old_gaps, new_gaps, index)
  either_counts_more(old_gaps, new_gaps, higher_gaps, gap, lists.size())
}
