// The overlap at each depth, and its mean.

import rankdiff
import ./helpers/drawn { Scores, compare_rows, is_close, lists_of }
import ./helpers/written { compare_tiers, compare_words }
import ./model { model_mean, model_overlaps }

test "the overlap goes to the end of the longer list, and keeps a tie together" {
  overlaps = compare_tiers("a bc d", "c a").overlaps
  expect overlaps.map(top => (top.depth, top.in_old, top.in_new, top.in_both))
    == [(1, 1, 1, 0), (2, 3, 2, 2), (3, 3, 2, 2), (4, 4, 2, 2)]
  expect overlaps.map(top => top.fraction()) == [0.0, 0.8, 0.8, 4.0 / 6.0]
}

test "a decay gives the top more weight" {
  top_swapped = compare_words("a b c d", "b a c d")
  bottom_swapped = compare_words("a b c d", "a b d c")
  expect top_swapped.mean_overlap() == 0.75
  expect top_swapped.mean_overlap(decay: 0.5) == (0.5 + 0.25 + 0.125) / 1.875
  expect top_swapped.mean_overlap(decay: 0.0) == 0.0
  expect bottom_swapped.mean_overlap(decay: 0.5) > bottom_swapped.mean_overlap()
  expect bottom_swapped.mean_overlap(decay: 0.0) == 1.0
}

test "a swap at the very bottom of a long list lowers the mean" {
  // Only one of the 2000 depths differs, and by one item in 1999.
  ids = List.filled_by(2000, id => id)
  change = rankdiff.compare(ids, ids[..1998] + [1999, 1998], id => id)
  expect (change.mean_overlap() - (1.0 - 1.0 / 1999.0 / 2000.0)).abs() < 1e-12
}

test "a list that was only cut short has a low mean overlap, until the other is cut to match" {
  ids = List.filled_by(1000, id => id)
  expect rankdiff.compare(ids[..10], ids, id => id).mean_overlap().to_fixed(2) == "0.09"
  expect rankdiff.compare(ids[..10], ids[..10], id => id).mean_overlap() == 1.0
}

test "lists with nothing in common have no overlap, unless both are empty" {
  expect compare_words("a b", "x y").mean_overlap() == 0.0
  expect compare_words("", "x").mean_overlap() == 0.0
  expect compare_words("", "").mean_overlap() == 1.0
}

test "the mean overlap is from 0 to 1, the same both ways, and 1 for equal lists" (
  all_scores: List<Scores>,
  decay: rankdiff.Decay,
) {
  (old_rows, new_rows) = lists_of(all_scores)
  mean = compare_rows(old_rows, new_rows).mean_overlap(decay)
  expect 0.0 <= mean <= 1.0
  expect mean == compare_rows(new_rows, old_rows).mean_overlap(decay)
  expect compare_rows(old_rows, old_rows).mean_overlap(decay) == 1.0
}

test "the mean overlap agrees with the model at any decay" (
  all_scores: List<Scores>,
  decay: rankdiff.Decay,
) {
  (old_rows, new_rows) = lists_of(all_scores)
  mean = compare_rows(old_rows, new_rows).mean_overlap(decay)
  expect is_close(mean, model_mean(model_overlaps(old_rows, new_rows), decay))
}
