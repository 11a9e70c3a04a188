# Notes
## Open questions about the spec
- **How does a caller say that items tie?** The spec names only two lists and a key function. Here `compare` takes those and sees no ties, and `compare_with_ties` also takes a score.
- **Does an item that was overtaken count as having moved?** Here it does. If one item climbs past nine shared ones, it moves by +9 and each of them by -1.
- **Does an entrant or a dropout cross a cut point?** Here it doesn't, since an arrival alone isn't movement. Cuts lie between shared items. The overlap says where the whole lists have the same top.

## Rules that must always hold
1. Every item that I pass in is reported exactly once: as shared, as an entrant or as a dropout.
2. Each pair of shared items is counted once, as what it really is: agreeing, reversed or tied. The counts add up to all the pairs.
3. Long lists stay quick, because pairs are counted without visiting each one.
4. If I swap the lists, entrants and dropouts trade places and every movement is negated.
5. An arrival or a departure alone never counts as others moving. Entrants and dropouts change no movement, pair count or cut.
6. The overlap at each depth is what I'd get by comparing the two tops by hand.
7. A cut point is reported exactly where nothing crossed.

## Other rules
- Scores tie only if they're exactly equal. To tie near ones, round them in the score function.
- A NaN score is refused as unsorted, unless it's the list's only item.
- One list's scores may rise while the other's fall. Scores are never compared across lists.
- Two empty lists have no depths, and a mean overlap of 1.
- The weighted mean divides by the weights of the depths that exist. It doesn't extrapolate past the lists' end, as rank-biased overlap does, since on a short list that gives the last depth the most weight.
