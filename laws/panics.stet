// No call panics. The other claims are about calls that return, so a round that crashed every time
// would meet them all, and hold its values forever.

part of proved

fn round_never_panics<T: Owned + Copy>(edit pool: Pool<T>, now: Moment, max_gap: Duration) {
  require pool.discarded_count + pool.held_count() <= 1 << 56

  claim never panics

  _ = pool.release(now, sides => Dice.roll(sides).floor_mod(sides), max_gap)
}

fn submission_never_panics<T: Owned + Copy>(edit pool: Pool<T>, arrival: Arrival<T>) {
  claim never panics

  submit_arrival(edit pool, arrival)
}

fn correction_never_panics<T: Owned + Copy>(edit pool: Pool<T>, correction: Correction) {
  claim never panics

  _ = pool.correct_path(correction.contributor, correction.wrong, correction.right)
}
