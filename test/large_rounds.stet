// Runs rounds of a million values. Each takes a few seconds, and would take minutes or hours if it
// searched the terms for each value, or counted a category again for each minimum.

import bytes
import company { Policy, Pool, Quorum, Terms }

const value_count = 1_000_000
const team_count = 10_000
const day = 24h
const policy = Policy { min_contributors: 2, wait: 3 * day, interval: day }

// This leaves room for a slow or busy machine.
const time_limit = 30s

fn team(number: Int) -> List<Text> { ["team {number % team_count}", "Engineering", "Acme"] }

fn check_round(title: Str, edit pool: Pool<Text>, today: Int, expected_count: Int) {
  start = Clock.monotonic()
  batches = pool.release(Moment.epoch() + today * day, n => Random.below(n))
  check_time(title, start)
  count = batches.sum(batch => batch.values.size)
  if count != expected_count { panic("a round released the wrong number of values") }
}

fn check_time(title: Str, start: MonotonicTime) {
  elapsed = Clock.monotonic() - start
  Console.print("{title}: {elapsed}")
  if elapsed > time_limit { panic("that took too long") }
}

// Every team has 100 writers. Half of them need one more, so their values move up after a day.
fn with_terms_for_every_team() {
  terms = List.filled_by(team_count, number => Terms {
    category: team(number),
    wait: day,
    min_contributors: value_count / team_count + number % 2,
  })

  var pool = Pool<Text>.with_terms(policy, terms)
  for id in 0..value_count {
    pool.submit("comment {id}", "writer {id}", team(id), Moment.epoch())
  }

  check_round("half of the teams are full", edit pool, 1, value_count / 2)
  check_round("the rest move up", edit pool, 2, 0)

  start = Clock.monotonic()
  pool = bytes.try_decode<Pool<Text>>(bytes.encode(pool)) else panic("a sound pool was refused")
  check_time("they're saved and restored", start)
  check_round("they're released together", edit pool, 3, value_count / 2)
}

// The minimums count up from `least`, and arrive in a scrambled order.
fn with_a_minimum_for_every_value(least: Quorum, expected_count: Int) {
  var pool = Pool<Text>.new(policy)
  for id in 0..value_count {
    minimum = least + id * 7919 % value_count
    pool.submit("comment {id}", "writer {id}", team(0), Moment.epoch(), min_contributors: minimum)
  }

  check_round("every minimum from {least} up", edit pool, 1, expected_count)
}

// Ann wrote them all, and they've moved up to Engineering.
fn with_every_value_corrected() {
  var pool = Pool<Text>.new(policy)
  for id in 0..value_count { pool.submit("comment {id}", "ann", team(0), Moment.epoch()) }
  check_round("one writer's values start to wait", edit pool, 1, 0)
  check_round("one writer's values move up", edit pool, 4, 0)

  start = Clock.monotonic()
  count = pool.correct_path("ann", team(0), ["Payroll", "Finance", "Acme"])
  check_time("they're all corrected", start)
  if count != value_count { panic("a correction matched the wrong number of values") }

  pool.submit("comment", "bob", ["Finance", "Acme"], Moment.epoch())
  check_round("they're released on the right path", edit pool, 5, value_count + 1)
}

fn main() {
  with_terms_for_every_team()
  with_a_minimum_for_every_value(1, expected_count: value_count)
  with_a_minimum_for_every_value(2, expected_count: 0)
  with_every_value_corrected()
}
