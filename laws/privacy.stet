// What's released doesn't say who wrote it or when.

part of proved

// This plays any history twice, the second time under other names, and with each submission at the
// time that has its position in `other_times`. `release_both` compares each round.
fn play_twice<T: Owned + Copy>(
  empty: Pool<T>,
  aliases: Map<Text, Text>,
  calls: [Call<T>],
  other_times: [Moment],
) -> (Pool<T>, Pool<T>) {
  proved require empty.held_count() == 0, is_renaming(aliases)
  proved require other_times.size == calls.size,
    every at, call in calls {
      if call is :submit(arrival) {
        aliases.has(arrival.contributor)
          and share_an_interval(arrival.time, other_times[at], empty.policy)
      }
    }

  proved require every call in calls {
    if call is :correct(correction) { aliases.has(correction.contributor) }
  }

  claim differ_only_in_names(result.0, result.1, aliases)

  var a = empty, b = empty
  for at, call in calls {
    // This is what `release_both` needs, so its claim covers every round.
    invariant a.policy == empty.policy and differ_only_in_names(a, b, aliases)

    match call {
      :submit(arrival) => submit_to_both(edit a, edit b, aliases, arrival, other_times[at])
      :correct(correction) => correct_both(edit a, edit b, aliases, correction)
      :release(now, max_gap) => _ = release_both(edit a, edit b, aliases, now, max_gap)
    }
  }

  (a, b)
}

// Given the same numbers, the two pools release the same batches, in the same order.
fn release_both<T: Owned + Copy>(
  edit a: Pool<T>,
  edit b: Pool<T>,
  aliases: Map<Text, Text>,
  now: Moment,
  max_gap: Duration,
) -> (List<Batch<T>>, List<Batch<T>>) {
  proved require is_renaming(aliases), differ_only_in_names(a, b, aliases)

  claim if both_drew_the_same() { identical(result.0, result.1) }
  claim differ_only_in_names(a, b, aliases) and a.policy == old a.policy

  spec in_a = a.reports()
  spec in_b = b.reports()
  spec round = now.round_down(a.policy.interval)
  spec rules = a.rules()
  spec last_round = a.latest_round()
  spec is_skipped = last_round is some(previous)
    and (round <= previous or round - previous > max(max_gap, 2 * a.policy.interval))

  from_a = a.release(now, sides => Dice.roll(sides), max_gap) catch _ { [] }
  spec draws_a = drawn()
  from_b = b.release(now, sides => Dice.roll(sides), max_gap) catch _ { [] }
  spec draws_b = drawn()[draws_a.size..]

  proof if not is_skipped {
    likeness.the_same_are_left(in_a, in_b, aliases, round, rules)
    likeness.they_age_alike(
      left_by(in_a, round, rules),
      left_by(in_b, round, rules),
      aliases,
      round,
      last_round,
      rules,
    )
  }

  // The claim about the pools isn't proved if its steps share a block with these, about draws.
  proof if not is_skipped {
    likeness.categories_agree(in_a, in_b, aliases, round, rules, from_a, from_b)
    likeness.orders_agree(in_a, in_b, aliases, round, from_a, from_b, draws_a, draws_b)
  }

  // Each pool made half of the draws.
  prove draws_a.size == draws_b.size
  (from_a, from_b)
}

// Not even the pool itself shows when in its interval a value arrived, whatever fields it gains.
fn submit_at_either_time<T: Owned + Copy>(
  pool: Pool<T>,
  arrival: Arrival<T>,
  other_time: Moment,
) -> (Pool<T>, Pool<T>) {
  claim if share_an_interval(arrival.time, other_time, pool.policy) {
    identical(result.0, result.1)
  }

  var a = pool, b = pool
  submit_arrival(edit a, arrival)
  submit_arrival(edit b, Arrival { ..arrival, time: other_time })
  (a, b)
}

// A round asks the user's randomness once for each draw, and draws only what it was told.
fn uses_the_supplied_numbers<T: Owned + Copy>(edit pool: Pool<T>, now: Moment, max_gap: Duration) {
  claim if succeeds { Dice.roll.calls.size == shuffle.draw.calls.size }
  claim not any shuffle.draw(limit) returned picked {
    not any Dice.roll(sides) returned number { sides == limit and number == picked.number }
  }

  _ = pool.release(now, sides => Dice.roll(sides), max_gap)
}

// The rest are helpers.

spec fn share_an_interval(a: Moment, b: Moment, policy: Policy) -> Bool {
  a.micros().floor_div(policy.interval.micros()) == b.micros().floor_div(policy.interval.micros())
}

spec fn differ_only_in_names<T: Owned + Copy>(
  a: Pool<T>,
  b: Pool<T>,
  aliases: Map<Text, Text>,
) -> Bool {
  a.policy == b.policy
    and identical(a.terms, b.terms)
    and a.latest_round() == b.latest_round()
    and a.discarded_count == b.discarded_count
    and are_alike(a.reports(), b.reports(), aliases)
}

spec fn both_drew_the_same() -> Bool {
  half = drawn().size / 2
  have_same_numbers(drawn()[..half], drawn()[half..])
}

fn submit_to_both<T: Owned + Copy>(
  edit a: Pool<T>,
  edit b: Pool<T>,
  aliases: Map<Text, Text>,
  arrival: Arrival<T>,
  other_time: Moment,
) {
  proved require differ_only_in_names(a, b, aliases), aliases.has(arrival.contributor)
  proved require share_an_interval(arrival.time, other_time, a.policy)

  claim differ_only_in_names(a, b, aliases) and a.policy == old a.policy

  // Both times lead to the same round, which is all that a pool keeps of them.
  prove a.next_round(arrival.time) == b.next_round(other_time)
  submit_arrival(edit a, arrival)
  submit_arrival(edit b, Arrival {
    ..arrival,
    contributor: aliases[arrival.contributor],
    time: other_time,
  })
}

fn correct_both<T: Owned + Copy>(
  edit a: Pool<T>,
  edit b: Pool<T>,
  aliases: Map<Text, Text>,
  correction: Correction,
) {
  proved require is_renaming(aliases), differ_only_in_names(a, b, aliases)
  proved require aliases.has(correction.contributor)

  claim differ_only_in_names(a, b, aliases) and a.policy == old a.policy

  Correction { contributor, wrong, right } = correction
  spec in_a = a.reports()
  spec in_b = b.reports()

  _ = a.correct_path(contributor, wrong, right) catch _ { 0 }
  _ = b.correct_path(aliases[contributor], wrong, right) catch _ { return }

  prove every i in 0..in_a.size { likeness.is_like(a.reports()[i], b.reports()[i], aliases) } by {
    if in_a[i].contributor == contributor and in_a[i].path == wrong {
      likeness.they_are_corrected_alike(
        (in_a[i], in_b[i]),
        (a.reports()[i], b.reports()[i]),
        aliases,
        right,
        a.latest_round(),
        a.rules(),
      )
    }
  }
}
