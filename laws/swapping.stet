// Swapping the lists mirrors the comparison.

part of proved

// `backward` is what swapping the lists should make of `forward`.
spec fn is_mirror_image(forward: Comparison<Int>, backward: Comparison<Int>) -> Bool {
  forward.entrants == backward.dropouts
    and forward.dropouts == backward.entrants
    and negates_movements(forward.shared, backward.shared)
    and negates_movements(backward.shared, forward.shared)
}

spec fn negates_movements(forward: [SharedItem<Int>], backward: [SharedItem<Int>]) -> Bool {
  every item in forward {
    any twin in backward { twin.key == item.key and twin.movement() == -item.movement() }
  }
}

// Swapping the lists swaps entrants with dropouts, and negates every movement.
pub fn swapping_mirrors(
  call: Call,
  a: [Row<Int>],
  b: [Row<Int>],
) -> (Comparison<Int>, Comparison<Int>) {
  claim succeeds == (call.accepts(a) and call.accepts(b))
  claim if succeeds { is_mirror_image(result.0, result.1) }

  forward = compare_by(call, a, b)
  backward = compare_by(call, b, a)
  proof is_mirrored(forward, backward, listing(call, a), listing(call, b))
  (forward, backward)
}

// Swapping the lists, and their gaps, swaps entrants with dropouts and negates every movement.
pub fn swapping_mirrors_with_gaps<S: Float + Number>(
  a: [Row<S>],
  b: [Row<S>],
  gap_a: Gap,
  gap_b: Gap,
) -> (Comparison<Int>, Comparison<Int>) {
  claim succeeds == (is_accepted(a) and is_accepted(b))
  claim if succeeds { is_mirror_image(result.0, result.1) }

  forward = compare_by_gaps(a, b, gap_a, gap_b)
  backward = compare_by_gaps(b, a, gap_b, gap_a)
  proof unshared_are_unique(
    forward.entrants,
    backward.dropouts,
    chained(b, gap_b),
    chained(a, gap_a),
  )
  proof unshared_are_unique(
    forward.dropouts,
    backward.entrants,
    chained(a, gap_a),
    chained(b, gap_b),
  )
  proof parts_negate_movements(forward, backward, a, b, gap_a, gap_b)
  proof parts_negate_movements(backward, forward, b, a, gap_b, gap_a)
  (forward, backward)
}
