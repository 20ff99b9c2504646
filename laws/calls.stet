// The calls that a user can make, as data, so that a law can be about any history of them.

part of proved

// Stands for the user's randomness. Nothing is promised of its answers, so the proofs hold for any:
// fair or biased, repeated, or out of range.
pub port Dice {
  roll(sides: Int) -> Int
}

data Arrival<T: Owned + Copy> {
  value: T,
  contributor: Text,
  path: List<Text>,
  time: Moment,
  wait: Period?,
  minimum: Quorum?,
}

data Correction { contributor: Text, wrong: List<Text>, right: List<Text> }

// One call that changes a pool. A list of them is a history.
type Call<T: Owned + Copy> = submit(Arrival<T>) | correct(Correction) | release(Moment, Duration)

fn submit_arrival<T: Owned + Copy>(edit pool: Pool<T>, arrival: Arrival<T>) {
  Arrival { value, contributor, path, time, wait, minimum } = arrival
  pool.submit(value, contributor, path, time, wait, minimum) catch _ {}
}
