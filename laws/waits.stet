// A value has its whole wait in each category.

part of proved

// However early it's dated, a value never moves up or is discarded until its whole wait has passed
// since the first round that was run with it taking part. This follows one through any history, by
// its writer's name, and returns that round. `round_cuts_no_wait` has the claim about discards.
fn early_date_cuts_no_wait<T: Owned + Copy>(
  edit pool: Pool<T>,
  arrival: Arrival<T>,
  later: [Call<T>],
) -> Moment? {
  proved require every report in pool.reports() { report.contributor != arrival.contributor }
  proved require every call in later {
    if call is :submit(other) { other.contributor != arrival.contributor }
  }

  claim every report in pool.reports() {
    report.contributor != arrival.contributor
      or report.level == 0
      or result is some(first)
        and pool.latest_round() is some(last)
        and last.micros() - first.micros()
          >= pool.rules().waits_along(report.path, report.level, report.wait)
  }

  author = arrival.contributor
  earliest = pool.next_round(arrival.time)
  submit_arrival(edit pool, arrival)

  var first_round: Moment? = none
  for call in later {
    invariant waits_from(pool, author, earliest, first_round)

    match call {
      :submit(other) => submit_arrival(edit pool, other)
      :correct(Correction { contributor, wrong, right }) => {
        _ = pool.correct_path(contributor, wrong, right) catch _ { continue }
      }
      :release(now, max_gap) => {
        first_round = round_cuts_no_wait(
          edit pool,
          author,
          earliest,
          first_round,
          now,
          max_gap,
        ) catch _ {
          continue
        }
      }
    }
  }

  first_round
}

// No round discards the author's value early. This returns the first round that the value has taken
// part in, if it has had one by now.
fn round_cuts_no_wait<T: Owned + Copy>(
  edit pool: Pool<T>,
  author: Text,
  earliest: Moment,
  first_round: Moment?,
  now: Moment,
  max_gap: Duration,
) -> Moment? {
  proved require waits_from(pool, author, earliest, first_round)

  spec before = (old pool).reports()
  spec rules = (old pool).rules()
  spec due = now.round_down((old pool).policy.interval)

  // It's still held, unless it was released, or has had time for every wait on its path.
  claim every report in before {
    report.contributor != author
      or (any kept in pool.reports() { kept.contributor == author })
      or is_released(report, before, due, rules)
      or first_round is some(first)
        and due.micros() - first.micros()
          >= rules.waits_along(report.path, report.path.size, report.wait)
  }

  claim waits_from(pool, author, earliest, if succeeds { result } else { first_round })

  _ = pool.release(now, sides => Dice.roll(sides), max_gap)
  round = now.round_down(pool.policy.interval)
  if first_round is none and round >= earliest { round } else { first_round }
}

// The rest are helpers.

// The author's value is waiting for a round at or after `earliest`, or counts from the first such.
spec fn waits_from<T: Owned + Copy>(
  pool: Pool<T>,
  author: Text,
  earliest: Moment,
  first_round: Moment?,
) -> Bool {
  if first_round is some(first) {
    pool.latest_round() is some(last) and every report in pool.reports() {
      report.contributor != author or report.joined == first and first <= report.since <= last
    }
  } else {
    // `earliest` is after the last round, unless time has run out and there's no later Moment.
    (pool.latest_round() is not some(last) or last < earliest or earliest.micros() == moment_limit)
      and every report in pool.reports() {
        report.contributor != author
          or report.level == 0 and report.joined == earliest and report.since == earliest
      }
  }
}
