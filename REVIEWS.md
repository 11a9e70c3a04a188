# Reviews
## 2027-01-07, at 397aaf4
**No bug found.**

### For the owner to decide
Each of these was run. README.md or NOTES.md allows it, but it could mislead a user. Items are given with their scores, and both gaps are 0.5 unless it says otherwise.

1. **Two items that tie in both lists can be reported as reversed.** From `a 10, y 9.5, b 9` to `b 10, x 9.5, a 9`, every item has rank 1 in both lists. Yet the pair of a and b is reversed, tau is -1, b moves +1 and jumps, and a moves -1. Likewise from `a 10, y 9.5, b 9` to `a 10, b 9.5`: b has rank 1 in both, but moves +1 and jumps. By the ticket's "ties chain", both pairs would be tied in both lists. This is the price of the answer to the first question in NOTES.md, whose example shows only its benefit.
2. **With a gap, an item can be a certain jumper because another item left its chain.** From `a 10, b 9.5, c 9, d 8.5, e 8` to `b 20, a 10, c 9, d 8.5, e 8`, only b's score changed. Both b and a are named, each +3 and certain, though without b the lists are identical. The reverse happens too. From `a 10, b 9.5, c 9` to `a 5, c 5, b 1`, only b is named, but taking it out and comparing again makes c a jumper. So with gaps, rule 8 holds only as the second question in NOTES.md reads it.
3. **F32 scores are held to an F64 gap.** With gaps of 0.1, the scores 0.1 and 0 tie as F64s but not as F32s, though the caller's own `a - b <= 0.1` is true of the F32s. Passing `F32(0.1)` as the gap ties them. README.md says to leave room, but only mentions the rounding of the subtraction.
4. **A certain jumper can be listed as only displaced.** By `compare_with_ties`, from `a 1, b 1, c 1` to `x 3, a 2, b 1, c 1`, a is the one jumper, +2 and certain. But `displaced()` lists it, and `moved()` lists b and c, which are held.

### What was tried
- 100,000 random pairs of lists of up to 11 items, through a program that adds the package. Every part of each result, and each refusal, matched a brute-force model written for this review. They covered all three calls, F32 and F64, scores that rise or fall, many ties, repeated keys, unsorted scores, NaN, infinities, both zeros, the largest and smallest floats, gaps from 0 to infinity and decays from 0 to 1.
- A million items, changing one thing at a time: 12 shapes of key, including ones meant to collide in a hash, the size of the ties, the gap, the order, and lists that are disjoint or very unequal. Most took about a second, and another for the jumps. The slowest, with 200-byte keys, took 6 s in all. Eight million reversed items took 10 s, with the right number of pairs.
- A user's release with borrowed, distinct, refined, Decimal, variant and record keys, with scores such as times, Bools, i128s and refined floats, and with items that can't be copied. It was released, and its answers were right.
- README.md's three examples, which print what they say.
- Two slips, in a scratch copy. Using the old gap for the new list's shared ranks fails its proof, and a loop that never ends fails test/user_release.sh.

## 2027-01-07, at 66efbab
**No bug found.** This review looked where the one above didn't, and doesn't repeat its four cases.

### For the owner to decide
Both were run, and follow the rules in README.md and NOTES.md.

1. **A list that's sorted the wrong way round is accepted, and reported as a total change.** By `compare_with_ties`, from `a 3, b 2, c 1` to `c 1, b 2, a 3`, no score changed. Yet tau is -1, and there are two jumpers. From `a 1, b 2` to `a 2, b 1`, the scores traded places, and nothing is reported. That's the price of letting each list's scores rise or fall. A caller can't say which way theirs should run, so a slip in their sort is never refused.
2. **A list that was only cut short gets a low mean overlap.** Comparing the first 10 of 1,000 items with all 1,000 gives a mean of 0.09, or 0.90 with a decay of 0.9, though the lists agree as far as both go. Depths run to the end of the longer list, so someone who saved only the old top ten has to cut the new list to match. README.md gives the formula, but no such warning.

### What was tried
- 4,000 pairs of lists, drawn from 12 to 3,000 items, with many sizes next to a power of two. They had eight kinds of order, such as reversed blocks, rotations and interleavings, with ties, gaps, entrants and dropouts. Every part of each result, including the choice of jumpers and which are certain, matched a quadratic model written for this review.
- The same cases through a user's build, release, JavaScript library and Wasm library, which all matched. A million reversed items took 5 s in JavaScript and 1 s in Wasm, with the right count of pairs.
- The ticket's promise to callers who give no gap. On a million items, releases from before and after gaps had the same memory (230 MB), and the same times to within the noise.
- A million comparisons of ten items, with jumps (3 s), and 32 comparisons in parallel tasks. A user's unoptimized `stet run` took 2 s for a million items, and their `stet test` was as quick for 200,000.
- Decays from 0 to 1 on a million depths, including ones that underflow. Each mean took under 60 ms.
- Tuple and list scores that hold a NaN or -0, and a gap of -0. Key and score functions that print were called once for each item. One that can fail is refused by the compiler.
- Saving a comparison and its jumps as JSON, and reading them back. Pair counts that are negative or overflow were refused, and the largest valid ones gave the right total and tau.
- `stet prove deps` in a user's project, which passes without proofs/found.
- A slip in `displacement()`, and one in `Chain.beats`, in scratch copies. Each makes a claim false.
