// The lemmas that turn what `by_counting` claims into what's promised about the shared items.

part of shared_ranks

pub proof fn counting_gives_shared_ranks<K: Key + Copy>(
  shared: [SharedItem<K>],
  in_old: Standings,
  in_new: Standings,
) {
  require items.have_standings(shared, in_old, in_new)
  require in_old.are_counted() and in_new.are_counted()
  claim has_shared_ranks(shared) and ranks_agree(shared)

  prove every item in shared {
    counting.count_within(in_old.ranks, item.old_rank - 1)
      == count_ahead_in_old(shared, item.old_rank)
  }

  prove every item in shared {
    counting.count_within(in_new.ranks, item.new_rank - 1)
      == count_ahead_in_new(shared, item.new_rank)
  }

  shared_ranks_agree(shared)
}

proof fn shared_ranks_agree<K: Key + Copy>(shared: [SharedItem<K>]) {
  require has_shared_ranks(shared)
  claim ranks_agree(shared)
}

pub proof fn shared_ranks_fit<K: Key + Copy>(
  shared: [SharedItem<K>],
  old_ranking: Ranking<K>,
  new_ranking: Ranking<K>,
) {
  require items.are_in_both(shared, old_ranking, new_ranking) and has_shared_ranks(shared)
  claim every item in shared { item.old_shared_rank <= old_ranking.ranks.size } by {
    pigeonhole_in_range(shared, other => other.old_index, 0, old_ranking.ranks.size)
  }
}
