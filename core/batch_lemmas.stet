// What the proofs in batch.stet need on the way to their claims. None of this is ever run.

part of batch

spec fn are_in_order_of_arrival<T: Owned + Copy>(
  batches: [Batch<T>],
  reports: [Report<T>],
  round: Moment,
) -> Bool {
  every batch in batches {
    identical(batch.values, group_in(reports, batch.category, round).map(report => report.value))
  }
}

// Each batch has just what the original at the same position has, in any order.
spec fn differ_only_in_order<T: Owned + Copy>(batches: [Batch<T>], originals: [Batch<T>]) -> Bool {
  batches.size == originals.size and every i in 0..batches.size {
    batches[i].category == originals[i].category
      and batches[i].released_at == originals[i].released_at
      and is_permutation(batches[i].values, originals[i].values)
  }
}

// Each batch in turn is what its own draws make of the original at the same position.
spec fn are_drawn_from_originals<T: Owned + Copy>(
  batches: [Batch<T>],
  originals: [Batch<T>],
  draws: [Draw],
) -> Bool {
  last = batches.last() else return draws.is_empty()
  original = originals.get(batches.size - 1) else return false
  start = draws.size - max(original.values.size - 1, 0)
  start >= 0
    and is_shuffle(last.values, original.values, draws[start..])
    and are_drawn_from_originals(batches[..batches.size - 1], originals, draws[..start])
}

// Shuffling batches that were in order of arrival is the same as shuffling the groups themselves.
proof fn the_originals_were_the_groups<T: Owned + Copy>(
  batches: [Batch<T>],
  originals: [Batch<T>],
  reports: [Report<T>],
  round: Moment,
  draws: [Draw],
) {
  require batches.size <= originals.size,
    every i in 0..batches.size { batches[i].category == originals[i].category }
  require are_drawn_from_originals(batches, originals, draws),
    are_in_order_of_arrival(originals, reports, round)

  claim are_drawn_from_groups(batches, reports, round, draws)

  if not batches.is_empty() {
    spec last = batches.size - 1
    spec start = draws.size - max(originals[last].values.size - 1, 0)
    the_originals_were_the_groups(batches[..last], originals, reports, round, draws[..start])
  }
}

proof fn waiting_in_two_steps<T: Owned + Copy>(
  reports: [Report<T>],
  category: [Text],
  round: Moment,
) {
  claim identical(
    waiting_in(reports, category, round),
    reports
      .filter(report => report.since <= round)
      .filter(report => report.path[report.level..] == category),
  )
}
