# Notes
## Open questions about the spec
- **How does a caller say that items tie?** The spec names only two lists and a key function. Here `compare` takes those and sees no ties, and `compare_with_ties` also takes a score.
- **Does an item that was overtaken count as having moved?** Here it does. If one item climbs past nine shared ones, it moves by +9 and each of them by -1.
- **Has an item moved if it passed as many as passed it?** Here it hasn't, since a movement is net. From `a b c` to `x c b a`, b is listed as only displaced, though its order with both a and c was reversed. The alternative is to list every item of a reversed pair as moved, even with a movement of 0.
- **Who moves when a tie forms or breaks?** Here only the items whose rank changes, where ranks go 1, 2, 2, 4. If `a b c` become one tie, they move by 0, +1 and +2, so a lost its lead without moving. The alternative is to give tied items their mean rank. Then it's -1, 0 and +1 and movements always add up to 0, but they can be halves.
- **Does a program that says `must not panic` have to be able to call this?** Today its release is refused. The sums in src/counting.stet, src/tally.stet and src/pairs.stet are proved safe by claims, and Stet doesn't carry those proofs over to a user. The alternative, which hasn't been tried, is wrapping arithmetic there and no checks on a `PairCounts`, so that a later slip would be left to the claims alone to catch.
- **Does an entrant or a dropout cross a cut point?** Here it doesn't, since an arrival alone isn't movement. Cuts lie between shared items. The overlap says where the whole lists have the same top.

## Rules that must always hold
1. Every item that I pass in is reported exactly once: as shared, as an entrant or as a dropout.
2. Each pair of shared items is counted once, as what it really is: agreeing, reversed or tied. The counts add up to all the pairs.
3. Long lists stay quick, because pairs are counted without visiting each one.
4. If I swap the lists, entrants and dropouts trade places and every movement is negated.
5. An arrival or a departure alone never counts as others moving. Entrants and dropouts change no movement, pair count or cut.
6. The overlap at each depth is what I'd get by comparing the two tops by hand.
7. A cut point is reported exactly where nothing crossed.

## Other rules
- Scores tie only if they're exactly equal. To tie near ones, round them in the score function.
- A NaN score is refused as unsorted, unless it's the list's only item. A NaN inside a tuple or a list is refused only where the order depends on it.
- One list's scores may rise while the other's fall. Scores are never compared across lists.
- Two empty lists have no depths, and a mean overlap of 1.
- The weighted mean divides by the weights of the depths that exist. It doesn't extrapolate past the lists' end, as rank-biased overlap does, since on a short list that gives the last depth the most weight.
