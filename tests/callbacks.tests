// How often the package calls the key and score functions that it's given.

import rankdiff

port Spy {
  saw_key(item: Int)
  saw_score(item: Int)
}

type Call = compare | compare_with_ties | compare_with_gaps

// The items 1 and 4 have the same key, and so do 2 and 5.
fn key(item: Int) -> Int {
  Spy.saw_key(item)
  item % 3
}

fn score(item: Int) -> F64 {
  Spy.saw_score(item)
  F64(item)
}

// Returns the items that each function has been called with so far.
fn calls() -> (List<Int>, List<Int>) {
  (
    Spy.saw_key.calls.map(call => call.args.item).sorted(),
    Spy.saw_score.calls.map(call => call.args.item).sorted(),
  )
}

test "each function is called once for each item, and not again for the jumps" {
  call = each(Call.all)
  change = match call {
    :compare => rankdiff.compare([1, 2], [3, 4, 5], key)
    :compare_with_ties => rankdiff.compare_with_ties([1, 2], [3, 4, 5], key, score)
    :compare_with_gaps => rankdiff.compare_with_gaps([1, 2], [3, 4, 5], key, score, 0.5, 0.5)
  }

  all_five: List<Int> = [1, 2, 3, 4, 5]
  expected = (all_five, if call == :compare { List<Int>() } else { all_five })
  expect calls() == expected
  expect change.jumps().held.size == 2
  expect calls() == expected
}
