// Generates histories, and runs them through the package's public calls. Times here are in minutes,
// and each value is the position of its submission, so that a test can trace it.

import bytes
import company { Batch, Policy, Pool }
import random

const paths: List<List<Text>> = [
  ["Search", "Engineering", "Acme"],
  ["Support", "Engineering", "Acme"],
  ["Support", "Sales", "Acme"],
  ["Sales", "Acme"],
  ["Acme"],
  ["Acme", "Acme"],
]

pub data Submission { contributor: Text, path: List<Text>, arrived: Int, own_wait: Int? }

// A position in `submissions`, a time to release, or saving and restoring the pool.
pub type Step = submit(Int) | release(Int) | restart

pub data History {
  needed: Int,
  interval: Int,
  wait: Int,
  shuffle_seed: u64,
  submissions: List<Submission>,
  steps: List<Step>,
}

pub data Draw { below: Int, answer: Int }

// All that could be seen of one call to `release`, and of the pool after it.
pub data Call {
  time: Int,
  submitted_count: Int,
  draws: List<Draw>,
  batches: List<Batch<Int>>,
  held: Int,
  discarded: Int,
}

pub fn at(minutes: Int) -> Moment { Moment.epoch() + minutes * 1m }

// The clock mostly creeps forward, but sometimes leaps ahead or steps back.
pub fn History.new(seed: Int) -> History {
  var rng = random.new(seed)
  (needed, interval, wait) = (rng.between(1, 4), rng.between(1, 6), rng.between(1, 12))
  var submissions = List<Submission>(), steps = List<Step>(), time = -40
  for _ in 0..80 {
    time += if rng.chance(0.1) { rng.between(-15, 40) } else { rng.below(3) }
    if rng.chance(0.5) {
      (contributor, path) = ("{rng.below(5)}", paths[rng.below(paths.size)])
      own_wait = if rng.chance(0.3) { some(rng.between(1, 25)) } else { none }
      steps.push(:submit(submissions.size))
      submissions.push(Submission { contributor, path, arrived: time, own_wait })
    } else {
      steps.push(:release(time))
    }
  }

  History { needed, interval, wait, shuffle_seed: rng.next(), submissions, steps }
}

pub fn History.wait_of(self, id: Int) -> Int { @submissions[id].own_wait else @wait }

pub fn History.play(self) -> List<Call> {
  var pool =
    Pool<Int>.new(Policy { min_contributors: @needed, wait: @wait * 1m, interval: @interval * 1m })
  var rng = random.new(@shuffle_seed), calls = List<Call>(), submitted_count = 0
  for step in @steps {
    match step {
      :submit(id) => {
        Submission { contributor, path, arrived, own_wait } = @submissions[id]
        pool.submit(id, contributor, path, at(arrived), own_wait.map(minutes => minutes * 1m))
        submitted_count += 1
      }
      :release(time) => {
        var draws = List<Draw>()
        batches = pool.release(at(time), below => {
          answer = rng.below(below)
          draws.push(Draw { below, answer })
          answer
        })

        (held, discarded) = (pool.held_count(), pool.discarded_count)
        calls.push(Call { time, submitted_count, draws, batches, held, discarded })
      }
      :restart => {
        pool =
          bytes.try_decode<Pool<Int>>(bytes.encode(pool)) else panic("a sound pool was refused")
      }
    }
  }

  calls
}

test "the histories reach every level of a path, and discards" {
  var moves = Set<Int>(), has_discards = false
  for seed in 0..20 {
    history = History(seed)
    calls = history.play()
    if calls.any(call => call.discarded > 0) { has_discards = true }
    for batch in calls.flat_map(call => call.batches) {
      for id in batch.values {
        moves.add(history.submissions[id].path.size - batch.category.size)
      }
    }
  }

  expect moves == Set.of([0, 1, 2]) and has_discards
}
