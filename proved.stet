// The harms that must never happen, worded without the rules that prevent them. This file is only
// here for its proofs, and the package's users can't import it.

import bytes { Bytes }
import ./company { Batch, Period, Policy, Pool, Quorum }
import ./core/batch { is_released, left_by }
import ./core/counting { contributors_of }
import ./core/fairness
import ./core/group { headcount_at_least }
import ./core/likeness { are_alike, have_same_numbers, is_renaming }
import ./core/moments { moment_limit }
import ./core/report { Report, all_aged, contributor_count, waiting_in }
import ./core/rules { Rules }
import ./core/shuffle { drawn }

// No list of suspects that's shorter than the count can account for all of the reports.
pub proof fn no_smaller_group_wrote_it<T: Owned + Copy>(reports: [Report<T>], suspects: [Text]) {
  require every report in reports { suspects.has(report.contributor) }

  claim suspects.size >= contributor_count(reports)

  last = reports.last() else return
  earlier = reports[..reports.size - 1]
  if any report in earlier { report.contributor == last.contributor } {
    no_smaller_group_wrote_it(earlier, suspects)
  } else {
    no_smaller_group_wrote_it(earlier, suspects.filter(name => name != last.contributor))
  }
}

// Any of a category's values that would be enough by themselves are released, whatever else is
// waiting there, and however many its writers asked for.
pub proof fn nobody_holds_back_the_rest<T: Owned + Copy>(
  reports: [Report<T>],
  category: [Text],
  round: Moment,
  rules: Rules,
  rest: [Report<T>],
) {
  require every report in rest {
    (any waiter in waiting_in(reports, category, round) { identical(waiter, report) })
      and contributor_count(rest) >= max(report.min_contributors else 0, rules.minimum_in(category))
  }

  claim every report in rest { is_released(report, reports, round, rules) }

  headcount_at_least(waiting_in(reports, category, round), contributors_of(rest))
}

// Stands for the user's randomness. Nothing is promised of its answers, so the proofs hold for any:
// fair or biased, repeated, or out of range.
pub port Dice {
  roll(sides: Int) -> Int
}

data Arrival<T: Owned + Copy> {
  value: T,
  contributor: Text,
  path: List<Text>,
  time: Moment,
  wait: Period?,
  minimum: Quorum?,
}

data Correction { contributor: Text, wrong: List<Text>, right: List<Text> }

// One call that changes a pool. A list of them is a history.
type Call<T: Owned + Copy> = submit(Arrival<T>) | correct(Correction) | release(Moment, Duration)

fn submit_arrival<T: Owned + Copy>(edit pool: Pool<T>, arrival: Arrival<T>) {
  Arrival { value, contributor, path, time, wait, minimum } = arrival
  pool.submit(value, contributor, path, time, wait, minimum) catch _ {}
}

// Someone who writes alone is never published, whatever they submit and whatever the clock does.
fn write_alone<T: Owned + Copy>(empty: Pool<T>, author: Text, calls: [Call<T>]) -> List<Batch<T>> {
  require empty.held_count() == 0, empty.policy.min_contributors >= 2
  proved require every call in calls {
    if call is :submit(arrival) { arrival.contributor == author }
  }

  claim result.is_empty()

  var pool = copy empty, published = List<Batch<T>>()
  for call in calls {
    invariant published.is_empty() and pool.policy == empty.policy

    // No category can fill, since all that the pool holds is from one contributor.
    invariant pool.is_all_from(author)

    match call {
      :submit(arrival) => submit_arrival(edit pool, arrival)
      :correct(Correction { contributor, wrong, right }) => {
        _ = pool.correct_path(contributor, wrong, right) catch _ { continue }
      }
      :release(now, max_gap) => {
        proof pool.one_author_counts_once(author)
        published.append(pool.release(now, sides => Dice.roll(sides), max_gap) catch _ { continue })
      }
    }
  }

  published
}

spec fn is_on(category: [Text], path: [Text]) -> Bool {
  category.size <= path.size and path[path.size - category.size..] == category
}

// After a correction, no round finds its writer in a category that was only on the wrong path. A
// batch has only values that its round found in its category, so none of theirs is released there.
fn wrong_path_is_left_for_good<T: Owned + Copy>(
  edit pool: Pool<T>,
  correction: Correction,
  category: [Text],
  releases: [(Moment, Duration)],
) {
  proved require not is_on(category, correction.right)
  proved require every report in pool.reports() {
    if report.contributor == correction.contributor and is_on(category, report.path) {
      report.path == correction.wrong
    }
  }

  claim correction.right.is_empty() or every round: Moment {
    every report in waiting_in(pool.reports(), category, round) {
      report.contributor != correction.contributor
    }
  }

  _ = pool.correct_path(correction.contributor, correction.wrong, correction.right)
  for (now, max_gap) in releases {
    invariant every report in pool.reports() {
      report.contributor != correction.contributor or not is_on(category, report.path)
    }

    _ = pool.release(now, sides => Dice.roll(sides), max_gap) catch _ { continue }
  }
}

// However early it's dated, a value never moves up or is discarded until its whole wait has passed
// since the first round that was run with it taking part. This follows one through any history, by
// its writer's name, and returns that round. `round_cuts_no_wait` has the claim about discards.
fn early_date_cuts_no_wait<T: Owned + Copy>(
  edit pool: Pool<T>,
  arrival: Arrival<T>,
  later: [Call<T>],
) -> Moment? {
  proved require every report in pool.reports() { report.contributor != arrival.contributor }
  proved require every call in later {
    if call is :submit(other) { other.contributor != arrival.contributor }
  }

  claim every report in pool.reports() {
    report.contributor != arrival.contributor
      or report.level == 0
      or result is some(first)
        and pool.latest_round() is some(last)
        and last.micros() - first.micros()
          >= pool.rules().waits_along(report.path, report.level, report.wait)
  }

  author = arrival.contributor
  earliest = pool.next_round(arrival.time)
  submit_arrival(edit pool, arrival)

  var first_round: Moment? = none
  for call in later {
    invariant waits_from(pool, author, earliest, first_round)

    match call {
      :submit(other) => submit_arrival(edit pool, other)
      :correct(Correction { contributor, wrong, right }) => {
        _ = pool.correct_path(contributor, wrong, right) catch _ { continue }
      }
      :release(now, max_gap) => {
        first_round = round_cuts_no_wait(
          edit pool,
          author,
          earliest,
          first_round,
          now,
          max_gap,
        ) catch _ {
          continue
        }
      }
    }
  }

  first_round
}

// Returns the first round that the author's value has taken part in, if it has had one by now.
fn round_cuts_no_wait<T: Owned + Copy>(
  edit pool: Pool<T>,
  author: Text,
  earliest: Moment,
  first_round: Moment?,
  now: Moment,
  max_gap: Duration,
) -> Moment? {
  proved require waits_from(pool, author, earliest, first_round)

  spec before = (old pool).reports()
  spec rules = (old pool).rules()
  spec due = now.round_down((old pool).policy.interval)

  // It's still held, unless it was released, or has had time for every wait on its path.
  claim every report in before {
    report.contributor != author
      or (any kept in pool.reports() { kept.contributor == author })
      or is_released(report, before, due, rules)
      or first_round is some(first)
        and due.micros() - first.micros()
          >= rules.waits_along(report.path, report.path.size, report.wait)
  }

  claim waits_from(pool, author, earliest, if succeeds { result } else { first_round })

  _ = pool.release(now, sides => Dice.roll(sides), max_gap)
  round = now.round_down(pool.policy.interval)
  if first_round is none and round >= earliest { round } else { first_round }
}

// The author's value is waiting for a round at or after `earliest`, or counts from the first such.
spec fn waits_from<T: Owned + Copy>(
  pool: Pool<T>,
  author: Text,
  earliest: Moment,
  first_round: Moment?,
) -> Bool {
  if first_round is some(first) {
    pool.latest_round() is some(last) and every report in pool.reports() {
      report.contributor != author or report.joined == first and first <= report.since <= last
    }
  } else {
    // `earliest` is after the last round, unless time has run out and there's no later Moment.
    (pool.latest_round() is not some(last) or last < earliest or earliest.micros() == moment_limit)
      and every report in pool.reports() {
        report.contributor != author
          or report.level == 0 and report.joined == earliest and report.since == earliest
      }
  }
}

// Not even the pool itself shows when in its interval a value arrived, whatever fields it gains.
fn submit_at_either_time<T: Owned + Copy>(
  pool: Pool<T>,
  arrival: Arrival<T>,
  other_time: Moment,
) -> (Pool<T>, Pool<T>) {
  claim if share_an_interval(arrival.time, other_time, pool.policy) {
    identical(result.0, result.1)
  }

  var a = pool, b = pool
  submit_arrival(edit a, arrival)
  submit_arrival(edit b, Arrival { ..arrival, time: other_time })
  (a, b)
}

// What's released doesn't say who wrote it or when. This plays any history twice, the second time
// under other names and at other times in the same intervals. `release_both` compares each round.
fn play_twice<T: Owned + Copy>(
  empty: Pool<T>,
  aliases: Map<Text, Text>,
  calls: [Call<T>],
  other_times: [Moment],
) -> (Pool<T>, Pool<T>) {
  proved require empty.held_count() == 0, is_renaming(aliases)
  proved require other_times.size == calls.size,
    every at, call in calls {
      if call is :submit(arrival) {
        aliases.has(arrival.contributor)
          and share_an_interval(arrival.time, other_times[at], empty.policy)
      }
    }

  proved require every call in calls {
    if call is :correct(correction) { aliases.has(correction.contributor) }
  }

  claim differ_only_in_names(result.0, result.1, aliases)

  var a = empty, b = empty
  for at, call in calls {
    // This is what `release_both` needs, so its claim covers every round.
    invariant a.policy == empty.policy and differ_only_in_names(a, b, aliases)

    match call {
      :submit(arrival) => submit_to_both(edit a, edit b, aliases, arrival, other_times[at])
      :correct(correction) => correct_both(edit a, edit b, aliases, correction)
      :release(now, max_gap) => _ = release_both(edit a, edit b, aliases, now, max_gap)
    }
  }

  (a, b)
}

fn submit_to_both<T: Owned + Copy>(
  edit a: Pool<T>,
  edit b: Pool<T>,
  aliases: Map<Text, Text>,
  arrival: Arrival<T>,
  other_time: Moment,
) {
  proved require differ_only_in_names(a, b, aliases), aliases.has(arrival.contributor)
  proved require share_an_interval(arrival.time, other_time, a.policy)

  claim differ_only_in_names(a, b, aliases) and a.policy == old a.policy

  // Both times lead to the same round, which is all that a pool keeps of them.
  prove a.next_round(arrival.time) == b.next_round(other_time)
  submit_arrival(edit a, arrival)
  submit_arrival(edit b, Arrival {
    ..arrival,
    contributor: aliases[arrival.contributor],
    time: other_time,
  })
}

fn correct_both<T: Owned + Copy>(
  edit a: Pool<T>,
  edit b: Pool<T>,
  aliases: Map<Text, Text>,
  correction: Correction,
) {
  proved require is_renaming(aliases), differ_only_in_names(a, b, aliases)
  proved require aliases.has(correction.contributor)

  claim differ_only_in_names(a, b, aliases) and a.policy == old a.policy

  Correction { contributor, wrong, right } = correction
  spec in_a = a.reports()
  spec in_b = b.reports()

  _ = a.correct_path(contributor, wrong, right) catch _ { 0 }
  _ = b.correct_path(aliases[contributor], wrong, right) catch _ { return }

  prove every i in 0..in_a.size { likeness.is_like(a.reports()[i], b.reports()[i], aliases) } by {
    prove (in_a[i].contributor == contributor) == (in_b[i].contributor == aliases[contributor])
    if in_a[i].contributor == contributor and in_a[i].path == wrong {
      likeness.they_are_corrected_alike(
        (in_a[i], in_b[i]),
        (a.reports()[i], b.reports()[i]),
        aliases,
        right,
        a.latest_round(),
        a.rules(),
      )
    }
  }
}

// Given the same numbers, the two pools release the same batches, in the same order.
fn release_both<T: Owned + Copy>(
  edit a: Pool<T>,
  edit b: Pool<T>,
  aliases: Map<Text, Text>,
  now: Moment,
  max_gap: Duration,
) -> (List<Batch<T>>, List<Batch<T>>) {
  proved require is_renaming(aliases), differ_only_in_names(a, b, aliases)

  claim if both_drew_the_same() { identical(result.0, result.1) }
  claim differ_only_in_names(a, b, aliases) and a.policy == old a.policy

  spec in_a = a.reports()
  spec in_b = b.reports()
  spec round = now.round_down(a.policy.interval)
  spec rules = a.rules()
  spec last_round = a.latest_round()
  spec is_skipped = last_round is some(previous)
    and (round <= previous or round - previous > max(max_gap, 2 * a.policy.interval))

  from_a = a.release(now, sides => Dice.roll(sides), max_gap) catch _ { [] }
  spec draws_a = drawn()
  from_b = b.release(now, sides => Dice.roll(sides), max_gap) catch _ { [] }
  spec draws_b = drawn()[draws_a.size..]

  proof if not is_skipped {
    likeness.the_same_are_left(in_a, in_b, aliases, round, rules)
    likeness.they_age_alike(
      left_by(in_a, round, rules),
      left_by(in_b, round, rules),
      aliases,
      round,
      last_round,
      rules,
    )
  }

  // The claim about the pools isn't proved if its steps share a block with these, about draws.
  proof if not is_skipped {
    likeness.categories_agree(in_a, in_b, aliases, round, rules, from_a, from_b)
    likeness.orders_agree(in_a, in_b, aliases, round, from_a, from_b, draws_a, draws_b)
  }

  // Each pool made half of the draws.
  prove draws_a.size == draws_b.size
  (from_a, from_b)
}

spec fn share_an_interval(a: Moment, b: Moment, policy: Policy) -> Bool {
  a.micros().floor_div(policy.interval.micros()) == b.micros().floor_div(policy.interval.micros())
}

spec fn both_drew_the_same() -> Bool {
  half = drawn().size / 2
  have_same_numbers(drawn()[..half], drawn()[half..])
}

spec fn differ_only_in_names<T: Owned + Copy>(
  a: Pool<T>,
  b: Pool<T>,
  aliases: Map<Text, Text>,
) -> Bool {
  a.policy == b.policy
    and identical(a.terms, b.terms)
    and a.latest_round() == b.latest_round()
    and a.discarded_count == b.discarded_count
    and are_alike(a.reports(), b.reports(), aliases)
}

// A round asks the user's randomness once for each draw, and draws only what it was told.
fn uses_the_supplied_numbers<T: Owned + Copy>(edit pool: Pool<T>, now: Moment, max_gap: Duration) {
  claim if succeeds { Dice.roll.calls.size == shuffle.draw.calls.size }
  claim not any shuffle.draw(limit) returned picked {
    not any Dice.roll(sides) returned number { sides == limit and number == picked.number }
  }

  _ = pool.release(now, sides => Dice.roll(sides), max_gap)
}

// A refused release leaves everything as if it had never been called.
fn refusal_leaves_no_trace<T: Owned + Copy>(edit pool: Pool<T>, now: Moment, max_gap: Duration) {
  claim if fails { identical(pool, old pool) and Dice.roll.calls.size == 0 }

  _ = pool.release(now, sides => Dice.roll(sides), max_gap)
}

// Once a pool has run a round, no date can put off its next one by more than 90 days, or by two
// intervals if that's longer, unless the caller passes a limit. `now` is the real time.
fn wrong_date_never_stops_it<T: Owned + Copy>(edit pool: Pool<T>, date: Moment, now: Moment) {
  spec interval = (old pool).policy.interval.micros()

  claim if (old pool).latest_round() is some(last) {
    pool.next_round(now).micros()
      <= max(now, last).micros() + interval + max((90 * 24h).micros(), 2 * interval)
  }

  // Nor does that limit get in the way of a first round, or of one within 90 days.
  claim if fails {
    (old pool).latest_round() is some(last) and date - last > 90 * 24h
  }

  _ = pool.release(date, sides => Dice.roll(sides))
}

// The other claims are about calls that return, so a round that crashed every time would meet them
// all, and hold its values forever.
fn round_never_panics<T: Owned + Copy>(edit pool: Pool<T>, now: Moment, max_gap: Duration) {
  require pool.discarded_count + pool.held_count() <= 1 << 56

  claim never panics

  _ = pool.release(now, sides => Dice.roll(sides).floor_mod(sides), max_gap)
}

fn submission_never_panics<T: Owned + Copy>(edit pool: Pool<T>, arrival: Arrival<T>) {
  claim never panics

  submit_arrival(edit pool, arrival)
}

fn correction_never_panics<T: Owned + Copy>(edit pool: Pool<T>, correction: Correction) {
  claim never panics

  _ = pool.correct_path(correction.contributor, correction.wrong, correction.right)
}

// Any pool that's saved can be restored, and is then just as it was.
fn save_and_restore<T: Owned + Copy + Bytes<bytes.Anywhere>>(pool: Pool<T>) -> Pool<T>? {
  claim result is some(restored) and identical(restored, pool)

  bytes.try_decode<Pool<T>>(bytes.encode(pool))
}

// Whatever the bytes are, a pool only comes out of them if it has a checksum and passes it. This
// follows from Pool's own claim, and is here to stop that from being loosened.
fn restore<T: Owned + Copy + Bytes<bytes.Anywhere>>(saved: [u8]) -> Pool<T>? {
  claim if result is some(pool) { pool.passes_checksum() }

  bytes.try_decode<Pool<T>>(saved)
}

// Types that a user might have. One has a float, which needn't equal itself, and a Map, whose order
// `==` ignores. The other's values can't be told apart at all.
type Answer = skipped | score(F64) | choices(Map<Text, Int>, Text?)
data Signature is Bytes {}

// Stet proves generic code for each type that it's called with, so this chooses the types.
pub fn prove_for_each_type(policy: Policy) {
  prove_for<Text>(policy, [])
  prove_for<Int>(policy, [])
  prove_for<Answer>(policy, [])
  prove_for<Signature>(policy, [])

  _ = restore<Text>([])
  _ = restore<Int>([])
  _ = restore<Signature>([])

  // The prover can't follow the checksum through a copy of a Map, so saving one is only tested.
  _ = save_and_restore(Pool<Text>.new(policy))
  _ = save_and_restore(Pool<Int>.new(policy))
  _ = save_and_restore(Pool<Signature>.new(policy))
}

// Name every law here. Each is proved for all of its arguments, and not just for these.
fn prove_for<T: Owned + Copy>(policy: Policy, arrivals: [Arrival<T>]) {
  var pool = Pool<T>.with_terms(policy, []) catch _ { Pool<T>.new(policy) }

  // No proof uses these steps, but without them the lemmas would only be proved for Int.
  proof {
    no_smaller_group_wrote_it<T>([], [])
    nobody_holds_back_the_rest<T>([], [], Moment.epoch(), pool.rules(), [])
    fairness.every_order_can_be_drawn<T>([], [])
    fairness.no_order_is_drawn_twice<T>([], [], [], [])
  }

  _ = write_alone<T>(pool, "", [])
  _ = play_twice<T>(pool, Map(), [], [])
  round_never_panics(edit pool, Moment.epoch(), 0s)
  wrong_date_never_stops_it(edit pool, Moment.epoch(), Moment.epoch())
  for arrival in arrivals {
    _ = submit_at_either_time(pool, arrival, Moment.epoch())
    submission_never_panics(edit pool, arrival)

    var fresh = Pool<T>.new(policy)
    _ = early_date_cuts_no_wait(edit fresh, arrival, [])
  }

  correction = Correction { contributor: "", wrong: [], right: [""] }
  var empty = Pool<T>.new(policy)
  wrong_path_is_left_for_good(edit empty, correction, ["Acme"], [])
  correction_never_panics(edit pool, correction)

  uses_the_supplied_numbers(edit pool, Moment.epoch(), 0s)
  refusal_leaves_no_trace(edit pool, Moment.epoch(), 0s)
}
