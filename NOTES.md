# Notes
## Open questions about the spec
None.

## Rules that must always hold
1. Every item that I pass in is reported exactly once: as shared, as an entrant or as a dropout.
2. Each pair of shared items is counted once, as what it really is: agreeing, reversed or tied. The counts add up to all the pairs.
3. Long lists stay quick, because pairs are counted without visiting each one.
4. If I swap the lists, entrants and dropouts trade places and every movement is negated.
5. An arrival or a departure alone never counts as others moving. Entrants and dropouts change no movement, pair count or cut.
6. The overlap at each depth is what I'd get by comparing the two tops by hand.
7. A cut point is reported exactly where nothing crossed.
8. Every shared item is either held or a jumper. If I take the jumpers out of both lists, the shared items that remain have the same order and the same ties, and no smaller set of items would do that.
9. A jumper is called certain exactly when every such smallest set has it.
10. An arrival or a departure alone never makes an item a jumper, or changes a jump.
11. With both gaps 0, every answer is what comparing with ties gives.
12. Two items of one list whose scores differ by no more than its gap always tie.
13. Two neighbors tie exactly when their scores are equal, or my own check in the scores' type says that they differ by no more than the gap. That goes for both widths of score, in the whole list and among the shared items.
14. An entrant or a dropout links shared items for ranks and overlaps alone. It never moves anybody, even though two items with the same rank in both lists can then count as reversed.
15. When the jumpers are taken out, as in rule 8, the items that remain keep the ties that they had among all the shared items. They aren't chained again.

## Other rules
- Without a gap, scores tie only if they're exactly equal.
- A caller with floating-point scores may give each list a gap, and ties chain. A gap means the nearest number of the scores' type, so one that's too large for it counts as infinite, and one that's too small as 0.
- A gap is rounded from the F64 that's passed. For a rare decimal whose F64 is exactly halfway between two F32s, such as 7.038531e-26, that can give the neighbor of the F32 with those digits. A gap that's passed as an F32 is kept exactly.
- Ranks and overlaps follow the chains of the whole list. Shared ranks, movements, pairs, cuts and jumps follow the chains of the shared items alone.
- A gap is 0 or more, and may be infinite. Any other panics, however small, as a decay outside 0 to 1 does. A gap never changes whether a list is refused, or how.
- A NaN score is refused as unsorted, unless it's the list's only item. A NaN inside a tuple or a list is refused only where the order depends on it.
- One list's scores may rise while the other's fall. Scores are never compared across lists.
- Two empty lists have no depths, and a mean overlap of 1.
- The weighted mean divides by the weights of the depths that exist. It doesn't extrapolate past the lists' end, as rank-biased overlap does, since on a short list that gives the last depth the most weight.
- Tied items get no mean rank. If `a b c` become one tie, they move by 0, +1 and +2.
- Of several largest sets, the held one has the least sum of movements, without their signs. If that leaves a choice, go down the shared items by old rank and then by new rank, and prefer the set that has the first item that the other lacks. The order in which tied items were listed never decides.
- A jumper's length is how many held items it passed, and is negative if it fell. Joining or leaving a tie with one counts as passing it. Each held item counts the jumpers that passed it climbing, and those that passed it falling.
- Jumpers are listed longest first, and equal ones in the new list's order. Held items are in the new list's order.
- Swapping the lists keeps the number of jumpers and which are certain, but may change the choice among the others.
- Asking for the jumps never fails, and takes seconds for a million shared items. A caller who doesn't ask pays nothing.
