# rankdiff
This Stet package tells you how two rankings differ. Say that you've changed a search formula, and want to know how far the results shifted. You pass in the old list and the new one. The package tells you which items entered or dropped out, which really moved, and which were only pushed along by those arrivals and departures. It also measures how well the two orders agree, and it copes with ties.

## Getting started
Make a program, and add the package to it:

```sh
stet new shift tool empty
cd shift
stet add PATH_TO_THIS_FOLDER local/rankdiff
```

Put this in src/main.stet. Each list has its best item first, and the function that's passed gives an item's *key*, which says when two items are the same.

```stet
import local/rankdiff

data Hit { page: Text }

fn main() {
  old_hits = ["rye", "pita", "bagel", "naan"].map(page => Hit { page })
  new_hits = ["roti", "rye", "bagel", "pita"].map(page => Hit { page })
  change = rankdiff.compare(old_hits, new_hits, hit => hit.page)

  for item in change.entrants { Console.print("{item.key} entered") }
  for item in change.dropouts { Console.print("{item.key} dropped out") }
  for item in change.displaced() { Console.print("{item.key} was only displaced") }
  for item in change.moved() { Console.print("{item.key} moved by {item.movement()}") }
  Console.print("{change.pairs.reversed} of {change.pairs.total()} pairs reversed")
  Console.print("the tops overlap by {change.mean_overlap(decay: 0.9).to_fixed(2)}")
}
```

`stet run src/main.stet` then prints:

```text
roti entered
naan dropped out
rye was only displaced
bagel moved by 1
pita moved by -1
1 of 3 pairs reversed
the tops overlap by 0.45
```

Rye went from first to second, but only because roti arrived, so it hasn't moved. Bagel is still third, but it passed pita, so it has.

The other examples below run in the same way. For a longer one, with ties and jumps, run `stet run demo/main.stet` in this folder.

## Comparing
There are three calls, which differ in which items they take to be tied.

| Call | Ties |
|-|-|
| `compare(old_items, new_items, key)` | There are none. |
| `compare_with_ties(old_items, new_items, key, score)` | Items of one list tie if their scores are equal. |
| `compare_with_gaps(old_items, new_items, key, score, old_gap, new_gap)` | Neighbors also tie if their floating-point scores are within their list's gap. See [Near scores](#near-scores). |

Each list has its best item first. Every call fails with `DuplicateKey` if a list has a key twice. Those with scores fail with `UnsortedScores` unless each list's scores only fall or only rise. Indexes count from 0 and ranks from 1, and tied items share a rank, as in 1, 2, 2, 4.

**A list's order is its ranking, and scores only say what ties.** So a list that's sorted the wrong way round is accepted. From `a 3, b 2, c 1` to `c 1, b 2, a 3`, tau is -1, though no score changed.

A comparison takes O(n log n) time and O(n) memory.

## The result
Each call returns a `Comparison`, which has these parts.

| Part | What it is |
|-|-|
| `entrants`, `dropouts` | The items that only the new list has, or only the old. Each has a `key`, an `index` and a `rank`. |
| `shared` | The items that both have, in the new order. Each has a `key`, and an old and a new index, rank and shared rank, such as `old_index` and `new_shared_rank`. |
| `item.movement()` | The places that a shared item climbed among the shared items. It's negative for a fall, which includes being overtaken. It's 0 for an item that passed as many as passed it. |
| `item.displacement()` | The rest of its climb, which is due to entrants and dropouts. |
| `moved()`, `displaced()` | The shared items that have a movement, and those that have only a displacement. |
| `pairs` | The pairs of shared items: `agreeing`, `reversed`, `tied()` and `total()`. Ties are split into `tied_in_old_only`, `tied_in_new_only` and `tied_in_both`. |
| `pairs.kendall_tau()` | Kendall's tau-b, from -1 to 1. It's none if either list tells no two shared items apart. |
| `overlaps` | For each `depth`, from 1 to the size of the longer list, how many items have that rank or better: `in_old`, `in_new` and `in_both`. `fraction()` is `2 * in_both / (in_old + in_new)`. |
| `mean_overlap(decay)` | The mean of those fractions, from 0 to 1. Each depth weighs `decay` times the one above. The default of 1 weighs all alike, and 0.9 puts about two thirds of a long list's weight on the top ten. A decay outside 0 to 1 panics. |
| `cuts` | Each n for which all of `shared[..n]` are ahead of all of `shared[n..]` in both lists. The two ends are left out. |
| `jumps()` | The fewest jumps that explain the change. See [Jumps](#jumps). |

**If one list was merely cut short, cut both to one length.** Depths run to the end of the longer list. So a saved top ten, compared with the same ranking's top thousand, has a mean overlap of 0.09.

**"Displaced" speaks only of an item's net change of rank, so a jumper can be displaced too.** From `a 1, b 1, c 1` to `x 3, a 2, b 1, c 1`, a jumps out of its tie. But it's still first among the shared items, so `displaced()` lists it.

## Jumps
When one item goes from tenth to first, all ten have a movement, but only one *jumped*. A movement is the net change in an item's rank among all the shared items, so being overtaken gives it one. A jump is measured only against the items that held their order, and those have no jump at all. An item can also jump with a movement of 0, as when it leaves a tie to take the lead.

```stet
import local/rankdiff

fn main() {
  change = rankdiff.compare([1, 2, 3, 4, 5, 6], [2, 1, 6, 3, 4, 5], id => id)
  for jumper in change.jumps().jumpers {
    Console.print("{jumper.item.key} jumped by {jumper.length}, certain: {jumper.is_certain}")
  }
}
```

It prints:

```text
6 jumped by 3, certain: true
2 jumped by 1, certain: false
```

Two shared items *stand as they stood* if their pair is agreeing, or tied in both lists. Otherwise one *passed* the other, so joining or leaving a tie counts. The *held* items are a largest set of which every two stand as they stood, and every other shared item is a *jumper*. Entrants and dropouts are neither, and change no jump.

| Part of `jumps()` | What it is |
|-|-|
| `jumpers` | The longest first, ignoring the sign, and equal ones in the new order. Each has its shared `item`. |
| `jumper.length` | How many held items it passed. It's positive if it climbed, and negative if it fell. |
| `jumper.is_certain` | Whether no largest set holds it. |
| `held` | In the new order. Each has its shared `item`. |
| `held.passed_by_climbers`, `held.passed_by_fallers` | How many jumpers passed it each way, which says why it slipped or rose. |

**The choice among uncertain jumpers is only a convention.** When two neighbors trade places, either could have jumped, and the lists can't say which one your formula touched. Of several largest sets, the one held has the least sum of movements, without their signs. If that leaves a choice, go down the shared items by old rank, and within an old tie by new rank. The set that has the first item that the other lacks is held. The order in which tied items were listed never decides. Swapping the lists may change the choice, but not the number of jumpers or which are certain.

`jumps()` never fails. Each call takes O(n log n) time and O(n) memory, which is seconds for a million shared items, so keep its result. A comparison does none of that work until you ask.

## Near scores
Adding the same terms in another order can change a score's last digit. To keep that from counting as change, give each list a *gap*, on the scale of its own scores.

```stet
import local/rankdiff

fn main() {
  old_hits = [("rye", 0.6000000000000001), ("pita", 0.6), ("naan", 0.2)]
  new_hits = [("pita", 0.6000000000000001), ("rye", 0.6), ("naan", 0.2)]
  change = rankdiff.compare_with_gaps(
    old_hits, new_hits, hit => hit.0, hit => hit.1, old_gap: 1e-9, new_gap: 1e-9,
  )

  Console.print("the new ranks are {change.shared.map(item => item.new_rank)}")
  Console.print("{change.jumps().jumpers.size} items jumped")
}
```

It prints:

```text
the new ranks are [1, 1, 3]
0 items jumped
```

- Two neighbors tie if their scores are equal, or differ by no more than the gap. Scores are F64s or F32s, and are subtracted in their own type. That rounds, so leave some room: 1.1 and 1.0 differ by a little more than 0.1.
- A gap is passed as an F64, and means the nearest number of the scores' type. So the F32 scores 0.2 and 0.1 tie with a gap of 0.1, just as your own `a - b <= 0.1` says. A gap that's too large for that type counts as infinite, and one that's too small as 0.
- A gap is 0 or more, and may be infinite. A NaN panics, and so does a negative gap, however small. To check one that comes from outside, use `rankdiff.Gap.of(number)`.
- The scores must still be sorted exactly. A gap never changes whether a list is refused, or how.

**Ties chain, so a wide gap can turn a whole list into one tie.** With a gap of 0.5, the scores 10, 9.5 and 9 are one tie, though its ends differ by 1. With gaps of 1, a million items scored 1, 2, 3 and so on are one tie, and reversing them moves nobody. Choose a gap that's just above your noise.

**An entrant or a dropout that links two shared items still moves nobody.** Ranks and overlaps follow the chains of the whole list. Shared ranks, movements, pairs, cuts and jumps follow the chains that the shared items form by themselves. From `a 10, b 9` to `a 10, x 9.5, b 9` with gaps of 0.5, all three have the new rank 1. But a is still ahead of b among the shared items, so their pair agrees, nobody moves or jumps, and b is displaced by +1. Where the convention for jumps goes by rank, it means the shared rank.

A jumper is a shared item, so it can link two held items into a tie. If you take it out and compare again, they may no longer tie.

**An item whose score didn't change can be a certain jumper, because another item left its chain.** From `a 10, b 9.5, c 9, d 8.5, e 8` to `b 20, a 10, c 9, d 8.5, e 8` with gaps of 0.5, only b's score changed. But b was a's link to the rest, so both jump by +3.

## What's proved, and what's only tested
It's proved, for lists of any length, that every item is reported once with the right ranks, and that the pair counts, overlap counts, cuts and jumps are just what this page defines. It's also proved that entrants and dropouts alone never make another item move or jump, and that swapping the lists negates every movement. The package's speed is only tested, and so are the exact values of tau, the overlap fractions and their mean, though their ranges are proved. The proofs are checked for Int keys and numbers as scores, and other types run the same code.

The rest of this section gives the details.

### Proved for all three calls
**Lists and items.** A list is refused exactly when it has a key twice, or its scores aren't sorted. The failure names a list that has that fault, and the first place where it does. Otherwise every item is reported once, as shared, an entrant or a dropout, with its index and rank. `moved()` is exactly the items whose shared rank changed, and `displaced()` is the other shared items whose rank changed. Swapping the lists, along with any gaps, swaps entrants with dropouts and negates every movement.

**Pairs and cuts.** Each of the five pair counts is what visiting every pair would give. They add up to `total()`, which is all the pairs of shared items, and `tied()` is the pairs that neither agree nor are reversed. Tau is none exactly when fewer than two items are shared, or one list ties them all. Otherwise it's from -1 to 1, to within 1e-14. The cuts are exactly the points that nothing crossed.

**Overlaps.** The three counts are right at every depth. Each fraction is from 0 to 1. It's 0 exactly when the two tops have nothing in common, and 1 if they have the same items. The mean is from 0 to 1 too. It's 1 if the tops have the same items at every depth, and 0 if the lists share no item and aren't both empty.

**Jumps.** Every shared item is listed once, as held or as a jumper, in the order that [Jumps](#jumps) gives. The held items are a largest set of which every two stand as they stood, and if there are several, it's the one that the convention chooses. A jumper is certain exactly when no largest set holds it. Each length, and each count of climbers and fallers, is what visiting every pair would give.

**Panics.** No index, sum or other check inside the package can panic, and every call ends.

### Proved without gaps
In `compare_with_ties`, two items of a list share a rank exactly when their scores are equal. In both calls, a shared rank is one more than the number of shared items ahead, so two shared items have the same order, or tie, by either kind of rank. A movement is how many fewer shared items are ahead of the item than before. A displacement is the dropouts that were ahead of it, less the entrants that now are.

Adding or removing entrants and dropouts changes no movement, pair count, cut or jump. The shared items' scores may change too, if they keep their order and their ties. If the shared items have the same order and ties in both lists, nobody moves or jumps, whatever their scores.

### Proved with gaps
An item has the rank of the one before it if their scores are equal or within the gap, with both the difference and the gap rounded to the scores' type. Otherwise its rank is its place in the list. A shared rank is the rank that the item would have in a list of just the shared items. Two items whose scores are within their list's gap have the same rank, whether or not they're neighbors, and if both are shared, they have the same shared rank too.

Adding or removing entrants and dropouts changes no movement, pair count, cut or jump, if the shared items keep their scores and their order. With both gaps 0, `compare_with_gaps` accepts the same lists as `compare_with_ties`, and gives the same comparison.

### Where the proofs stop
- What's proved about movements, pairs, tau, cuts and jumps goes by shared ranks. With gaps, those can part two items that have the same rank. So if an entrant or a dropout links two items, they can have rank 1 in both lists and still count as reversed.
- The proofs are checked for Int keys, with Int scores or, for gaps, both F64 and F32 scores. Without gaps, a single comparison's ranks, pairs, overlaps, cuts and jumps are also proved for Text keys and F64 scores. Other types run the same code.
- They don't cover your key and score functions, a comparison whose fields you've changed, or running out of memory.
- A program that says `must not panic` itself can't call the package, since Stet doesn't carry these proofs over to it. Use `must only panic explicitly` there.

### Checked at run time
It's checked on every call that a decay is from 0 to 1, and that a gap is 0 or more. A `PairCounts` that you build panics if a count is negative, or if its total doesn't fit in an Int. An `Overlap` that you build isn't checked, and impossible counts give a meaningless fraction.

### Only tested
The tests compare whole results with a slow model. These things rest on tests alone:
- The values of tau, the fractions and the mean, beyond what's said above, agree to within 1e-12 with the model, which uses other formulas.
- A million items are compared, with or without gaps, within limits of 60 s and 1 GiB, so pairs are counted without visiting each one. Their jumps are found within the same limits, in six orders.
- With gaps, `movement()` and `displacement()` work out the right values from the proved ranks, beyond what's said above.
- Swapping the lists keeps the number of jumpers, and which are certain.
- When the lists have several faults, `compare_with_gaps` names the same one as `compare_with_ties`. The failures' wording is only tested too.
- Your key and score functions are called once for each item.
- A program with other key and score types, such as tuples, lists and records, can add the package and be released.

## Working on the package
AGENTS.md says where the code, the proofs and the tests are, and how to run them. NOTES.md has the rules that must always hold, and a few smaller ones that this page leaves out.
