// Swapping the lists mirrors the result.

import random
import rankdiff { Comparison, Jumps }
import ./helpers/drawn { Scores, compare_hits, compare_rows, expect_gaps_as_model, lists_of }
import ./model { Hit }

// The choice among uncertain jumpers may change, so only their number is compared.
fn expect_mirrored(forward: Comparison<Int>, backward: Comparison<Int>) {
  expect forward.entrants == backward.dropouts and forward.dropouts == backward.entrants
  expect Map.of(forward.shared, item => (item.key, item.movement()))
    == Map.of(backward.shared, item => (item.key, -item.movement()))
  expect forward.jumps().jumpers.size == backward.jumps().jumpers.size
  expect certain_ids(forward.jumps()) == certain_ids(backward.jumps())
}

fn certain_ids(jumps: Jumps<Int>) -> Set<Int> {
  Set.of(jumps.jumpers.filter(jumper => jumper.is_certain).map(jumper => jumper.item.key))
}

test "swapping the lists mirrors the items, the movements and the jumpers" (
  all_scores: List<Scores>,
) {
  (old_rows, new_rows) = lists_of(all_scores)
  expect_mirrored(compare_rows(old_rows, new_rows), compare_rows(new_rows, old_rows))
}

// Generated lists seldom have an entrant or a dropout that links two shared items.
test "shuffled lists with gaps agree with the model, and mirror when swapped" {
  var rng = random.new(each(1, 2, 3)), linked = 0
  for _ in 0..200 {
    var old_hits = List<Hit<F64>>(), new_hits = List<Hit<F64>>()
    for id in 0..12 {
      if rng.below(4) > 0 { old_hits.push(Hit { id, score: F64(rng.below(14)) }) }
      if rng.below(4) > 0 { new_hits.push(Hit { id, score: rng.float() }) }
    }

    old_hits.sort_by(hit => -hit.score)
    new_hits.sort_by(hit => hit.score)
    expect_gaps_as_model(old_hits, new_hits, 1.0, 0.1)

    forward = compare_hits(old_hits, new_hits, 1.0, 0.1)
    expect_mirrored(forward, compare_hits(new_hits, old_hits, 0.1, 1.0))

    linked += Int(forward.shared.any(a => forward.shared.any(b => {
      a.old_rank == b.old_rank and a.old_shared_rank != b.old_shared_rank
    })))
  }

  expect linked > 20
}
