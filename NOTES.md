# Notes
## Open questions about the spec
None.

## Rules that must always hold
1. Every item that I pass in is reported exactly once: as shared, as an entrant or as a dropout.
2. Each pair of shared items is counted once, as what it really is: agreeing, reversed or tied. The counts add up to all the pairs.
3. Long lists stay quick, because pairs are counted without visiting each one.
4. If I swap the lists, entrants and dropouts trade places and every movement is negated.
5. An arrival or a departure alone never counts as others moving: it changes no movement, pair count, cut or jump. With a gap, it links shared items for ranks and overlaps alone, even though two items with the same rank in both lists can then count as reversed.
6. The overlap at each depth is what I'd get by comparing the two tops by hand.
7. A cut point is reported exactly where nothing crossed.
8. Every shared item is either held or a jumper. If I take the jumpers out of both lists, the shared items that remain have the same order and the same ties, and no smaller set of items would do that. The ties are those that they had among all the shared items, and aren't chained again.
9. A jumper is called certain exactly when every such smallest set has it.
10. With both gaps 0, every answer is what comparing with ties gives.
11. Two neighbors tie exactly when their scores are equal, or my own check in the scores' type says that they differ by no more than the gap. Two items of one list that pass that check always tie, neighbors or not. That goes for both widths of score, in the whole list and among the shared items.

## Other rules
- A gap is rounded from the F64 that's passed. For a rare decimal whose F64 is exactly halfway between two F32s, such as 7.038531e-26, that can give the neighbor of the F32 with those digits. A gap that's passed as an F32 is kept exactly.
- A NaN score is refused as unsorted, unless it's the list's only item. A NaN inside a tuple or a list is refused only where the order depends on it.
- One list's scores may rise while the other's fall. Scores are never compared across lists.
- Two empty lists have no depths, and a mean overlap of 1.
- The weighted mean divides by the weights of the depths that exist. It doesn't extrapolate past the lists' end, as rank-biased overlap does, since on a short list that gives the last depth the most weight.
- Tied items get no mean rank. If `a b c` become one tie, they move by 0, +1 and +2.
