// Which items are held and which jump, and the numbers that each gets.

import random
import rankdiff
import ./helpers/drawn { FewScores, Scores, compare_rows, lists_of, without_ties }
import ./helpers/written { compare_tiers, compare_words, jumps_text, movements }
import ./model { Row, model_jumps }

test "an item that goes from tenth to first is the only jumper" {
  change = compare_tiers("a b c d e f g h i j", "j a b c d e f g h i")
  expect jumps_text(change)
    == "j +9 | a 1/0, b 1/0, c 1/0, d 1/0, e 1/0, f 1/0, g 1/0, h 1/0, i 1/0"
  expect change.moved().size == 10
}

test "a jump counts only held items, and not other jumpers, entrants or dropouts" {
  change = compare_tiers("a b c d e f g y", "x f b c d e g a")
  expect jumps_text(change) == "a -5, f +4 | b 1/1, c 1/1, d 1/1, e 1/1, g 0/1"
  expect change.jumps().jumpers.map(jumper => jumper.item.movement()) == [-6, 5]
  expect jumps_text(compare_tiers("a b c d e f g", "f b c d e g a")) == jumps_text(change)
}

test "when neighbors trade places, the one that was behind is an uncertain jumper" {
  expect jumps_text(compare_tiers("a b c d e f", "b a f c d e"))
    == "f +3, b +1? | a 1/0, c 1/0, d 1/0, e 1/0"
  expect jumps_text(compare_tiers("b a f c d e", "a b c d e f"))
    == "f -3, a +1? | b 1/0, c 0/1, d 0/1, e 0/1"
}

test "of several largest sets, the one that moved least is held" {
  expect jumps_text(compare_tiers("a b c", "x c b a")) == "c +1?, a -1? | b 1/1"
  expect jumps_text(compare_tiers("a bc d e", "d bce a")) == "d +2?, e +2?, a -2 | b 2/1, c 2/1"
}

test "leaving a tie is a jump, even with no movement" {
  change = compare_tiers("abcd", "d abc")
  expect jumps_text(change) == "d +3 | a 1/0, b 1/0, c 1/0"
  expect change.jumps().jumpers[0].item.movement() == 0
}

test "a jumper can be displaced too" {
  change = compare_tiers("abc", "x a bc")
  expect jumps_text(change) == "a +2 | b 1/0, c 1/0"
  expect change.displaced().map(item => (item.key, item.displacement())) == [('a', -1)]
  expect movements(change) == [('b', -1), ('c', -1)]
}

test "a tie weighs as much as its items" {
  expect jumps_text(compare_tiers("a b cde", "edc a b")) == "a -3, b -3 | e 0/2, d 0/2, c 0/2"
}

test "within an old tie the new rank decides between sets, however the ties were listed" {
  // The largest sets are a and d, and b and c. The movements of each sum to 2.
  old_tiers = each("abc d", "bca d", "cab d")
  expect jumps_text(compare_tiers(old_tiers, "a bcd")) == "b -2?, c -2? | a 0/2, d 0/2"
  expect jumps_text(compare_tiers(old_tiers, "a dcb")) == "c -2?, b -2? | a 0/2, d 0/2"
}

test "with no shared items, there are no jumpers and none are held" {
  jumps = compare_words(each("", "a b"), each("", "x")).jumps()
  expect jumps.jumpers.is_empty() and jumps.held.is_empty()
}

test "asking never fails, even of a comparison whose ranks a caller has changed" {
  // The movements of the 200 held items add up to more than an Int holds.
  ids = List.filled_by(201, id => id)
  var change = rankdiff.compare(ids, ids[1..] + [0], id => id)
  for edit item in change.shared { item.old_shared_rank += (1 << 56) - 201 }

  jumps = change.jumps()
  expect jumps.jumpers.map(jumper => (jumper.item.key, jumper.length)) == [(0, -200)]
  expect jumps.held.size == 200
}

test "the jumps of generated lists agree with the model" (all_scores: FewScores) {
  (old_rows, new_rows) = lists_of(all_scores)
  expect compare_rows(old_rows, new_rows).jumps() == model_jumps(old_rows, new_rows)
  expect rankdiff.compare(old_rows, new_rows, row => row.id).jumps()
    == model_jumps(without_ties(old_rows), without_ties(new_rows))
}

// Few generated lists have many shared items, or several largest sets that moved equally.
test "the jumps of shuffled lists agree with the model, with many ties or few" {
  score_count = each(2, 3, 4, 6, 100)
  var rng = random.new(score_count)
  for round in 0..400 {
    ids = List.filled_by(4 + round % 9, id => id)
    old_rows = ids.map(id => Row { id, score: rng.below(score_count) }).sorted_by(row => -row.score)
    var new_rows = ids.map(id => Row { id, score: rng.below(score_count) })
    rng.shuffle(edit new_rows)
    new_rows.sort_by(row => -row.score)
    expect compare_rows(old_rows, new_rows).jumps() == model_jumps(old_rows, new_rows)
  }
}

test "without its jumpers, a change has no movement, and no pair that's reversed or newly tied" (
  all_scores: List<Scores>,
) {
  (old_rows, new_rows) = lists_of(all_scores)
  jumps = compare_rows(old_rows, new_rows).jumps()
  ids = jumps.jumpers.map(jumper => jumper.item.key)
  rest = compare_rows(
    old_rows.filter(row => not ids.has(row.id)),
    new_rows.filter(row => not ids.has(row.id)),
  )

  expect rest.shared.map(item => item.key) == jumps.held.map(held => held.item.key)
  expect rest.moved().is_empty()
  expect rest.pairs.agreeing + rest.pairs.tied_in_both == rest.pairs.total()
}
