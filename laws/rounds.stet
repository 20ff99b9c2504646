// A wrong date doesn't stop a pool's rounds, and a refusal changes nothing.

part of proved

// A refused release leaves everything as if it had never been called.
fn refusal_leaves_no_trace<T: Owned + Copy>(edit pool: Pool<T>, now: Moment, max_gap: Duration) {
  claim if fails { identical(pool, old pool) and Dice.roll.calls.size == 0 }

  _ = pool.release(now, sides => Dice.roll(sides), max_gap)
}

// Once a pool has run a round, no date can put off its next one by more than 90 days, or by two
// intervals if that's longer, unless the caller passes a limit. `now` is the real time.
fn wrong_date_never_stops_it<T: Owned + Copy>(edit pool: Pool<T>, date: Moment, now: Moment) {
  spec interval = (old pool).policy.interval.micros()

  claim if (old pool).latest_round() is some(last) {
    pool.next_round(now).micros()
      <= max(now, last).micros() + interval + max((90 * 24h).micros(), 2 * interval)
  }

  // Nor does that limit get in the way of a first round, or of one within 90 days.
  claim if fails {
    (old pool).latest_round() is some(last) and date - last > 90 * 24h
  }

  _ = pool.release(date, sides => Dice.roll(sides))
}
