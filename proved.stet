// Laws that relate one comparison to another, or to the lists that a caller passed in. This module
// is only here for its proofs, and the package's users can't import it.
//
// The laws are in laws/, and their lemmas in proofs/. For each rule in NOTES.md, see:
//
//    1  Every item is reported once   laws/items.stet
//    2  Pairs                         `pairs.are_counts_of`
//    3  Long lists stay quick         This is only tested, by the scripts in test/.
//    4  Swapping the lists            laws/swapping.stet
//    5  Arrivals and departures       laws/arrivals.stet and laws/displacement.stet
//    6  Overlaps                      `overlap.are_overlaps_of`
//    7  Cuts                          `cuts.are_cuts_of`
//    8  Held items and jumpers        laws/jumps.stet and `jumps.are_jumps_of`
//    9  Certain jumpers               `jumps.are_jumps_of`
//   10  Gaps of 0                     laws/gaps.stet
//   11  Near scores                   laws/gaps.stet and `ranking.chained_rank`
//
// The names in backticks are spec functions in src/, which the public calls claim of their results.

part laws/terms, laws/items, laws/swapping, laws/arrivals, laws/displacement, laws/jumps, laws/gaps
part proofs/lists, proofs/rows, proofs/same_results
part proofs/swapping, proofs/arrivals, proofs/displacement, proofs/near_scores, proofs/zero_gaps

import ./rankdiff { Comparison, Gap, Jumps, SharedItem, UnsharedItem }
import ./src/cuts
import ./src/items
import ./src/jumps
import ./src/meaning { Listing }
import ./src/pairs
import ./src/ranking
import ./src/refusals
import ./src/shared_ranks

// A generic law is proved for each type that it's called with, and then for all arguments. These
// calls have the laws on gaps proved for both widths of score.
pub fn laws_on_gaps_hold_for_both_widths(wide: [Row<F64>], narrow: [Row<F32>], gap: Gap) {
  call_each_law_on_gaps(wide, gap)
  call_each_law_on_gaps(narrow, gap)
}

fn call_each_law_on_gaps<S: Float + Number>(rows: [Row<S>], gap: Gap) {
  _ = near_scores_always_tie(rows, rows, gap, gap)
  _ = swapping_mirrors_with_gaps(rows, rows, gap, gap)
  _ = arrivals_change_nothing_with_gaps(rows, rows, rows, rows, gap, gap)
  _ = zero_gaps_change_nothing(rows, rows)
}
