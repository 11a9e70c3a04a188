// Gaps of 0 give what comparing with ties gives, and no gap changes a refusal.

import random
import rankdiff { Comparison, DuplicateKey, Gap, UnsortedScores }
import ./helpers/drawn { compare_hits }
import ./model { Hit }

type Outcome = compared(Comparison<Int>) | repeated(DuplicateKey) | unsorted(UnsortedScores)

fn outcome<S: Float + Number>(old_hits: [Hit<S>], new_hits: [Hit<S>], gap: Gap?) -> Outcome {
  Outcome.compared(match gap {
    some(both) => compare_hits(old_hits, new_hits, both, both)
    none => rankdiff.compare_with_ties(old_hits, new_hits, hit => hit.id, hit => hit.score)
  }) catch e {
    match e {
      DuplicateKey(repeat) => :repeated(repeat)
      UnsortedScores(unsorted) => :unsorted(unsorted)
    }
  }
}

fn expect_outcomes_as_with_ties<S: Float + Number>(smallest: S) {
  scores: List<S> = [0.0, -0.0, smallest, 1.0, 1.5, S.infinity(), -S.infinity(), S.nan()]
  var rng = random.new(1), refused = 0
  for _ in 0..3000 {
    old_hits =
      List.filled_by(rng.below(5), _ => Hit { id: rng.below(7), score: scores[rng.below(8)] })
    new_hits =
      List.filled_by(rng.below(5), _ => Hit { id: rng.below(7), score: scores[rng.below(8)] })
    expected = outcome(old_hits, new_hits, none)
    expect outcome(old_hits, new_hits, 0.0) == expected
    for gap in [1.0, F64.infinity()] {
      with_gap = outcome(old_hits, new_hits, gap)
      if expected is :compared(_) {
        expect with_gap is :compared(_)
      } else {
        expect with_gap == expected
      }
    }

    refused += Int(expected is not :compared(_))
  }

  expect 500 < refused < 2500
}

test "gaps of 0 change no answer, and no gap changes a refusal" {
  expect_outcomes_as_with_ties(5e-324)
  expect_outcomes_as_with_ties(F32(1e-45))
}
