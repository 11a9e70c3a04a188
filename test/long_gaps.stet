// Compares lists of a million items with gaps, in orders whose answers are known.

import rankdiff { Comparison, Gap, PairCounts }
import tasks
import ./helpers/long { all_pairs, check, limits, size }

data Hit { id: Int, score: F64 }

fn compare(old_hits: [Hit], new_hits: [Hit], gap: Gap) -> Comparison<Int> {
  rankdiff.compare_with_gaps(old_hits, new_hits, hit => hit.id, hit => hit.score, gap, gap)
}

fn check_one_chain(hits: [Hit], reversed: [Hit]) {
  change = compare(hits, reversed, 1.0)
  check(change.pairs == PairCounts { tied_in_both: all_pairs }, "the pairs of one long chain")
  check(change.moved().is_empty(), "the movement in one long chain")
  check(change.jumps().jumpers.is_empty(), "the jumpers in one long chain")
}

fn check_no_chain(hits: [Hit], reversed: [Hit]) {
  change = compare(hits, reversed, 0.5)
  check(change.pairs == PairCounts { reversed: all_pairs }, "the pairs of scores that are apart")
}

// An entrant lands between each two shared items, and links the whole new list into one tie.
fn check_linking_entrants(hits: [Hit]) {
  change = compare(hits.filter(hit => hit.id % 2 == 0), hits, 1.0)
  half = size / 2
  check(change.shared.all(item => item.new_rank == 1), "the ranks with linking entrants")
  check(change.moved().is_empty(), "the movement with linking entrants")
  check(
    change.pairs == PairCounts { agreeing: half * (half - 1) / 2 },
    "the pairs with linking entrants",
  )
}

fn main() {
  tasks.isolated(limits, f: () => {
    hits = List.filled_by(size, at => Hit { id: at + 1, score: F64(at + 1) })
    reversed = hits.map(hit => Hit { ..hit, id: size + 1 - hit.id })
    check_one_chain(hits, reversed)
    check_no_chain(hits, reversed)
    check_linking_entrants(hits)
  })
}
