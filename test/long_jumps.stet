// Finds the jumps in lists of a million items, in orders whose answers are known.

import random
import rankdiff { Jumps }
import tasks
import ./helpers/long { check, limits, size, square }

// There are 2^500,000 largest sets.
fn check_traded_neighbors(ids: [Int]) {
  traded = ids.map(id => if id % 2 == 1 { id + 1 } else { id - 1 })
  jumps = rankdiff.compare(ids, traded, id => id).jumps()
  check(
    jumps.jumpers.map(jumper => (jumper.item.key, jumper.length, jumper.is_certain))
      == ids.filter(id => id % 2 == 0).map(id => (id, 1, false)),
    "the jumpers among traded neighbors",
  )
  check(
    held_counts(jumps) == ids.filter(id => id % 2 == 1).map(id => (id, 1, 0)),
    "the held items among traded neighbors",
  )
}

fn held_counts(jumps: Jumps<Int>) -> List<(Int, Int, Int)> {
  jumps.held.map(held => (held.item.key, Int(held.passed_by_climbers), Int(held.passed_by_fallers)))
}

// Each jumper passes half a million held items, so the passes can't be counted one by one.
fn check_traded_halves(ids: [Int]) {
  half = size / 2
  jumps = rankdiff.compare(ids, ids[half..] + ids[..half], id => id).jumps()
  check(jumps.jumpers.all(jumper => jumper.length == half), "the lengths in traded halves")
  check(held_counts(jumps) == ids[..half].map(id => (id, half, 0)), "the counts in traded halves")
}

fn check_reversed(ids: [Int]) {
  jumps = rankdiff.compare(ids, ids.reversed(), id => id).jumps()
  check(held_counts(jumps) == [(size / 2, size / 2, size / 2 - 1)], "reversed lists")
}

fn check_one_tie(ids: [Int]) {
  jumps = rankdiff.compare_with_ties(ids, ids.reversed(), id => id, _ => 0).jumps()
  check(jumps.jumpers.is_empty() and jumps.held.size == size, "one long tie")
}

// Only the square's diagonal can be held.
fn check_many_ties() {
  side = size.isqrt()
  (by_row, by_column) = square()
  jumps = rankdiff.compare_with_ties(by_row, by_column, item => item.0, item => item.1).jumps()
  diagonal = List.filled_by(side, row => row * side + row)
  check(jumps.held.map(held => held.item.key) == diagonal, "the held items of many ties")
  check(jumps.jumpers.all(jumper => jumper.is_certain), "the jumpers of many ties")
}

fn check_shuffled(ids: [Int]) {
  var shuffled = copy ids, rng = random.new(1)
  rng.shuffle(edit shuffled)
  jumps = rankdiff.compare(ids, shuffled, id => id).jumps()
  check(jumps.held.map(held => held.item.key).is_sorted(), "the order of shuffled held items")
  check(jumps.held.size == longest_rise(shuffled), "the number of shuffled held items")
  check(
    jumps.jumpers.sum(jumper => jumper.length.abs())
      == jumps.held.sum(held => held.passed_by_climbers + held.passed_by_fallers),
    "the passes of shuffled items",
  )
}

// The size of the longest rising subsequence, by patience sorting.
fn longest_rise(ids: [Int]) -> Size {
  var piles = List<Int>()
  for id in ids {
    pile = piles.partition_point(top => top < id)
    if pile == piles.size { piles.push(id) } else { piles[pile] = id }
  }

  piles.size
}

fn main() {
  tasks.isolated(limits, f: () => {
    ids = List.filled_by(size, at => at + 1)
    check_traded_neighbors(ids)
    check_traded_halves(ids)
    check_reversed(ids)
    check_one_tie(ids)
    check_many_ties()
    check_shuffled(ids)
  })
}
