// The jumpers are the fewest items that explain the change.

part of proved

// The jumps of any two lists are as promised. Nobody is named if the shared items kept their order
// and their ties, and if there are any, they aren't all named.
pub fn nobody_jumps_needlessly(
  call: Call,
  old_rows: [Row<Int>],
  new_rows: [Row<Int>],
) -> (Comparison<Int>, Jumps<Int>) {
  claim succeeds == (call.accepts(old_rows) and call.accepts(new_rows))
  claim if succeeds {
    meaning.describes(result.0, listing(call, old_rows), listing(call, new_rows))
      and jumps.are_jumps_of(result.1, result.0.shared)
  }

  claim if succeeds and jumps.all_stand(result.0.shared) { result.1.jumpers.is_empty() }
  claim if succeeds { result.1.held.is_empty() == result.0.shared.is_empty() }

  change = compare_by(call, old_rows, new_rows)
  found = change.jumps()
  proof jumps.as_many_as_can_be_are_held(found, change.shared)
  (change, found)
}
