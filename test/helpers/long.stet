// What the scripts on long lists have in common.

import tasks

pub const size = 1_000_000
pub const all_pairs = size * (size - 1) / 2

// A script's checks take a few seconds. Visiting each of the 500 billion pairs would take many
// minutes, and nothing else limits a script's time.
pub const limits = tasks.Limits { cpu: :total(60s), memory: 1 << 30 }

pub fn check(holds: Bool, what: Str) {
  if not holds { panic("wrong answer for {what}") }
}

// The items fill a square, which the old list ranks by row and the new one by column. Each item is
// an id, counted along the rows from 0, and a score.
pub fn square() -> (List<(Int, Int)>, List<(Int, Int)>) {
  side = size.isqrt()
  by_row = List.filled_by(size, id => (id, id / side))
  by_column = List.filled_by(size, at => (at % side * side + at / side, at / side))
  (by_row, by_column)
}
