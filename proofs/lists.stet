// Lemmas on plain lists, which several laws rely on.

part of proved

proof fn counts_match<A: Exact, B: Exact>(a: [A], b: [B], f: fn(A) -> Bool, g: fn(B) -> Bool) {
  require a.size == b.size and every i in 0..a.size { f(a[i]) == g(b[i]) }
  claim a.count(f) == b.count(g)

  if a.size > 0 { counts_match(a[..a.size - 1], b[..a.size - 1], f, g) }
}

proof fn same_members_count_alike(a: [Int], b: [Int], f: fn(Int) -> Bool) {
  require a.all_distinct(i => i) and b.all_distinct(i => i)
  require (every i in a { b.has(i) }) and every i in b { a.has(i) }
  claim a.count(f) == b.count(f)

  pigeonhole(a.filter(f), i => i, b.filter(f))
  pigeonhole(b.filter(f), i => i, a.filter(f))
}

spec fn is_monotone<S: Ordered>(scores: [S]) -> Bool {
  (every j in 0..scores.size {
    every i in 0..j { scores[i] <= scores[j] }
  })
    or every j in 0..scores.size {
      every i in 0..j { scores[i] >= scores[j] }
    }
}

proof fn sorted_is_monotone<S: Ordered>(scores: [S]) {
  require refusals.are_sorted(scores)
  claim is_monotone(scores)
}
