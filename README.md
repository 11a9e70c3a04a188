# rankdiff
A Stet package that says how two rankings differ. It copes with ties and missing items, and tells the items that really moved from those that were only displaced by arrivals and departures.

Add it to a project with `stet add PATH_TO_THIS_FOLDER local/rankdiff`, and then:

```stet
import local/rankdiff

data Hit { page: Text }

fn main() {
  old_hits = ["rye", "pita", "bagel", "naan"].map(page => Hit { page })
  new_hits = ["roti", "rye", "bagel", "pita"].map(page => Hit { page })
  change = rankdiff.compare(old_hits, new_hits, hit => hit.page)

  for item in change.entrants { Console.print("{item.key} entered") }  // roti
  for item in change.dropouts { Console.print("{item.key} dropped out") }  // naan
  for item in change.displaced() { Console.print("{item.key} was only displaced") }  // rye
  for item in change.moved() { Console.print("{item.key}: {item.movement()}") }  // bagel: 1, pita: -1
  Console.print("{change.pairs.reversed} of {change.pairs.total()} pairs reversed")  // 1 of 3
  Console.print("overlap {change.mean_overlap(decay: 0.9).to_fixed(2)}")  // 0.45
}
```

demo/main.stet is a longer program, with ties and jumps.

## Comparing
| Call | Ties |
|-|-|
| `compare(old_items, new_items, key)` | There are none. |
| `compare_with_ties(old_items, new_items, key, score)` | Items of one list tie if their scores are equal. |
| `compare_with_gaps(old_items, new_items, key, score, old_gap, new_gap)` | Neighbors also tie if their floating-point scores are within their list's gap. See [Near scores](#near-scores). |

Each list has its best item first. Every call fails with `DuplicateKey` if a list has a key twice. Those with scores fail with `UnsortedScores` unless each list's scores only fall or only rise. Indexes count from 0 and ranks from 1, and tied items share a rank, as in 1, 2, 2, 4.

**A list's order is its ranking, and scores only say what ties.** So a list that's sorted the wrong way round is accepted. From `a 3, b 2, c 1` to `c 1, b 2, a 3`, tau is -1, though no score changed.

A comparison takes O(n log n) time and O(n) memory.

## The result
| Part | What it is |
|-|-|
| `entrants`, `dropouts` | The items that only the new list has, or only the old. Each has a `key`, an `index` and a `rank`. |
| `shared` | The items that both have, in the new order. Each has a `key`, and an old and a new index, rank and shared rank, such as `old_index` and `new_shared_rank`. |
| `item.movement()` | The places that a shared item climbed among the shared items. It's negative for a fall, which includes being overtaken. It's 0 for an item that passed as many as passed it. |
| `item.displacement()` | The rest of its climb, which is due to entrants and dropouts. |
| `moved()`, `displaced()` | The shared items that have a movement, and those that have only a displacement. |
| `pairs` | The pairs of shared items: `agreeing`, `reversed`, `tied()` and `total()`. Ties are split into `tied_in_old_only`, `tied_in_new_only` and `tied_in_both`. |
| `pairs.kendall_tau()` | Kendall's tau-b, from -1 to 1. It's none if either list tells no two shared items apart. |
| `overlaps` | For each `depth`, from 1 to the size of the longer list, how many items have that rank or better: `in_old`, `in_new` and `in_both`. `fraction()` is `2 * in_both / (in_old + in_new)`. |
| `mean_overlap(decay)` | The mean of those fractions, from 0 to 1. Each depth weighs `decay` times the one above. The default of 1 weighs all alike, and 0.9 puts about two thirds of a long list's weight on the top ten. A decay outside 0 to 1 panics. |
| `cuts` | Each n for which all of `shared[..n]` are ahead of all of `shared[n..]` in both lists. The two ends are left out. |
| `jumps()` | The fewest jumps that explain the change. See below. |

**If one list was merely cut short, cut both to one length.** Depths run to the end of the longer list. So a saved top ten, compared with the same ranking's top thousand, has a mean overlap of 0.09.

**"Displaced" speaks only of an item's net change of rank, so a jumper can be displaced too.** From `a 1, b 1, c 1` to `x 3, a 2, b 1, c 1`, a jumps out of its tie. But it's still first among the shared items, so `displaced()` lists it.

## Jumps
When one item goes from tenth to first, all ten have a movement, but only one *jumped*. A movement is the net change in an item's rank among all the shared items, so being overtaken gives it one. A jump is measured only against the items that held their order, and those have no jump at all. An item can also jump with a movement of 0, as when it leaves a tie to take the lead.

```stet
change = rankdiff.compare([1, 2, 3, 4, 5, 6], [2, 1, 6, 3, 4, 5], id => id)
for jumper in change.jumps().jumpers {
  Console.print("{jumper.item.key} {jumper.length} {jumper.is_certain}")  // 6 3 true, 2 1 false
}
```

Two shared items *stand as they stood* if their pair is agreeing, or tied in both lists. Otherwise one *passed* the other, so joining or leaving a tie counts. The *held* items are a largest set of which every two stand as they stood, and every other shared item is a *jumper*. Entrants and dropouts are neither, and change no jump.

| Part of `jumps()` | What it is |
|-|-|
| `jumpers` | The longest first, ignoring the sign, and equal ones in the new order. Each has its shared `item`. |
| `jumper.length` | How many held items it passed. It's positive if it climbed, and negative if it fell. |
| `jumper.is_certain` | Whether no largest set holds it. |
| `held` | In the new order. Each has its shared `item`. |
| `held.passed_by_climbers`, `held.passed_by_fallers` | How many jumpers passed it each way, which says why it slipped or rose. |

**The choice among uncertain jumpers is only a convention.** When two neighbors trade places, either could have jumped, and the lists can't say which one your formula touched. Of several largest sets, the one held has the least sum of movements, without their signs. If that leaves a choice, go down the shared items by old rank, and within an old tie by new rank. The set that has the first item that the other lacks is held. The order in which tied items were listed never decides. Swapping the lists may change the choice, but not the number of jumpers or which are certain.

`jumps()` never fails. Each call takes O(n log n) time and O(n) memory, so keep its result. A comparison does none of that work until you ask.

## Near scores
Adding the same terms in another order can change a score's last digit. To keep that from counting as change, give each list a *gap*, on the scale of its own scores.

```stet
old_hits = [("rye", 0.6000000000000001), ("pita", 0.6), ("naan", 0.2)]
new_hits = [("pita", 0.6000000000000001), ("rye", 0.6), ("naan", 0.2)]
change = rankdiff.compare_with_gaps(
  old_hits, new_hits, hit => hit.0, hit => hit.1, old_gap: 1e-9, new_gap: 1e-9,
)

Console.print("{change.shared.map(item => item.new_rank)}")  // [1, 1, 3]
Console.print("{change.jumps().jumpers.size}")  // 0
```

- Two neighbors tie if their scores are equal, or differ by no more than the gap. Scores are F64s or F32s, and are subtracted in their own type. That rounds, so leave some room: 1.1 and 1.0 differ by a little more than 0.1.
- A gap is passed as an F64, and means the nearest number of the scores' type. So the F32 scores 0.2 and 0.1 tie with a gap of 0.1, just as your own `a - b <= 0.1` says. A gap that's too large for that type counts as infinite, and one that's too small as 0.
- A gap is 0 or more, and may be infinite. A NaN panics, and so does a negative gap, however small. To check one that comes from outside, use `rankdiff.Gap.of(number)`.
- The scores must still be sorted exactly. A gap never changes whether a list is refused, or how.

**Ties chain, so a wide gap can turn a whole list into one tie.** With a gap of 0.5, the scores 10, 9.5 and 9 are one tie, though its ends differ by 1. With gaps of 1, a million items scored 1, 2, 3 and so on are one tie, and reversing them moves nobody. Choose a gap that's just above your noise.

**An entrant or a dropout that links two shared items still moves nobody.** Ranks and overlaps follow the chains of the whole list. Shared ranks, movements, pairs, cuts and jumps follow the chains that the shared items form by themselves. From `a 10, b 9` to `a 10, x 9.5, b 9` with gaps of 0.5, all three have the new rank 1. But a is still ahead of b among the shared items, so their pair agrees, nobody moves or jumps, and b is displaced by +1. Where the convention for jumps goes by rank, it means the shared rank.

A jumper is a shared item, so it can link two held items into a tie. If you take it out and compare again, they may no longer tie.

**An item whose score didn't change can be a certain jumper, because another item left its chain.** From `a 10, b 9.5, c 9, d 8.5, e 8` to `b 20, a 10, c 9, d 8.5, e 8` with gaps of 0.5, only b's score changed. But b was a's link to the rest, so both jump by +3.

## What's proved
### For all three calls
- A list is refused exactly when it has a key twice, or its scores aren't sorted. The failure names a list that has that fault, and the first place where it does.
- Every item is reported once, as shared, an entrant or a dropout, with its index and rank.
- `moved()` is exactly the items whose shared rank changed. `displaced()` is the other shared items whose rank changed.
- Each of the five pair counts is what visiting every pair would give. They add up to `total()`, which is all the pairs of shared items. `tied()` is the pairs that neither agree nor are reversed.
- Tau is none exactly when fewer than two items are shared, or one list ties them all. Otherwise it's from -1 to 1, to within 1e-14.
- The cuts are exactly the points that nothing crossed.
- The three counts of the overlap are right at every depth.
- Each overlap's fraction is from 0 to 1. It's 0 exactly when the two tops have nothing in common, and 1 if they have the same items.
- The mean overlap is from 0 to 1. It's 1 if the tops have the same items at every depth. It's 0 if the lists share no item and aren't both empty.
- Every shared item is listed once, as held or as a jumper, in the order that [Jumps](#jumps) gives.
- The held items are a largest set of which every two stand as they stood. If there are several, it's the one that the convention chooses.
- A jumper is certain exactly when no largest set holds it. Each length, and each count of climbers and fallers, is what visiting every pair would give.
- Swapping the lists, along with any gaps, swaps entrants with dropouts and negates every movement.
- No index, sum or other check inside the package can panic, and every call ends.

### Without gaps
- In `compare_with_ties`, two items of a list share a rank exactly when their scores are equal.
- A shared rank is one more than the number of shared items ahead. So two shared items have the same order, or tie, by either kind of rank.
- A movement is how many fewer shared items are ahead of the item than before. A displacement is the dropouts that were ahead of it, less the entrants that now are.
- Adding or removing entrants and dropouts changes no movement, pair count, cut or jump. The shared items' scores may change too, if they keep their order and their ties.
- If the shared items have the same order and ties in both lists, nobody moves or jumps, whatever their scores.

### With gaps
- An item has the rank of the one before it if their scores are equal or within the gap, with both the difference and the gap rounded to the scores' type. Otherwise its rank is its place in the list.
- A shared rank is the rank that the item would have in a list of just the shared items.
- Two items whose scores are within their list's gap have the same rank, whether or not they're neighbors. If both are shared, they have the same shared rank too.
- Adding or removing entrants and dropouts changes no movement, pair count, cut or jump, if the shared items keep their scores and their order.
- With both gaps 0, `compare_with_gaps` accepts the same lists as `compare_with_ties`, and gives the same comparison.

### Where the proofs stop
- What's proved about movements, pairs, tau, cuts and jumps goes by shared ranks. With gaps, those can part two items that have the same rank. So if an entrant or a dropout links two items, they can have rank 1 in both lists and still count as reversed.
- The proofs are checked for Int keys, with Int scores or, for gaps, both F64 and F32 scores. Without gaps, a single comparison's ranks, pairs, overlaps, cuts and jumps are also proved for Text keys and F64 scores. Other types run the same code.
- They don't cover your key and score functions, a comparison whose fields you've changed, or running out of memory.
- A program that says `must not panic` itself can't call the package, since Stet doesn't carry these proofs over to it. Use `must only panic explicitly` there.

## What's checked at run time
- A decay is from 0 to 1, and a gap is 0 or more.
- A `PairCounts` that you build has no negative count, and its total fits in an Int. An `Overlap` that you build isn't checked, and impossible counts give a meaningless fraction.

## What's only tested
- The values of tau, the fractions and the mean, beyond what's said above. They're compared with a slow model that uses other formulas, to within 1e-12.
- That pairs are counted without visiting each one, on lists of a million items, with limits of 60 s and 1 GiB.
- That jumps are found within the same limits, in six orders of a million items.
- That a million items with gaps are compared within the same limits.
- With gaps, the values that `movement()` and `displacement()` work out from the proved ranks, beyond what's said above.
- That when the lists have several faults, `compare_with_gaps` names the same one as `compare_with_ties`.
- That swapping the lists keeps the number of jumpers, and which are certain.
- The wording of the failures.
- That a program with other key and score types, such as tuples, lists and records, can add the package and be released. `sh slow/user_types.sh` tries many more types. It takes over a minute, so `stet test --scripts` doesn't run it.

The tests also compare whole results with that model.
