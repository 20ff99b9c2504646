// Runs generated histories through the package's public calls. Times here are in minutes, and each
// value is the position of its submission, so that a test can trace it.

import company { Batch, Policy, Pool }
import random

const paths: List<List<Text>> = [
  ["Search", "Engineering", "Acme"],
  ["Support", "Engineering", "Acme"],
  ["Support", "Sales", "Acme"],
  ["Sales", "Acme"],
  ["Acme"],
  ["Acme", "Acme"],
]

data Submission { contributor: Int, path: List<Text>, arrived: Int, wait: Int }
data Draw { below: Int, answer: Int }

data Call {
  time: Int,
  submitted_count: Int,
  draws: List<Draw>,
  batches: List<Batch<Int>>,
  held: Int,
  discarded: Int,
}

data History { needed: Int, interval: Int, submissions: List<Submission>, calls: List<Call> }

// The clock mostly creeps forward, but sometimes leaps ahead or steps back.
fn play(seed: Int) -> History {
  var rng = random.new(seed)
  (needed, interval, wait) = (rng.between(1, 4), rng.between(1, 6), rng.between(1, 12))
  var pool =
    Pool<Int>.new(Policy { min_contributors: needed, wait: wait * 1m, interval: interval * 1m })
  var submissions = List<Submission>(), calls = List<Call>(), time = -40
  for _ in 0..80 {
    time += if rng.chance(0.1) { rng.between(-15, 40) } else { rng.below(3) }
    if rng.chance(0.5) {
      (contributor, path) = (rng.below(5), paths[rng.below(paths.size)])
      own_wait = if rng.chance(0.3) { some(rng.between(1, 25)) } else { none }
      pool.submit(submissions.size, "{contributor}", path, at(time), own_wait.map(n => n * 1m))
      submissions.push(Submission { contributor, path, arrived: time, wait: own_wait else wait })
    } else {
      var draws = List<Draw>()
      batches = pool.release(at(time), below => {
        answer = rng.below(below)
        draws.push(Draw { below, answer })
        answer
      })

      calls.push(Call {
        time,
        submitted_count: submissions.size,
        draws,
        batches,
        held: pool.held_count(),
        discarded: pool.discarded_count,
      })
    }
  }

  History { needed, interval, submissions, calls }
}

fn at(minutes: Int) -> Moment { Moment.epoch() + minutes * 1m }

// These are the spec's promises, judged from what went in and what came out, with no model.
test "no history exposes anyone" (seed: Int) {
  history = play(seed)
  var released = Set<Int>()
  for call in history.calls {
    for batch in call.batches {
      sources = batch.values.map(id => history.submissions[id])
      expect Set.of(sources.map(source => source.contributor)).size >= history.needed
      expect batch.released_at.micros() % (history.interval * 60_000_000) == 0
      expect batch.released_at <= at(call.time)
      for source in sources {
        moves = source.path.size - batch.category.size
        expect source.path[moves..] == batch.category
        expect batch.released_at > at(source.arrived + moves * source.wait)
      }

      for id in batch.values { expect released.add(id) }
    }

    expect released.size + call.held + call.discarded == call.submitted_count
  }
}

data Waiter { id: Int, contributor: Int, path: List<Text>, from: Int, until: Int }

test "the pool agrees with a plain model" (seed: Int) {
  History { needed, interval, submissions, calls } = play(seed)
  var waiters = List<Waiter>(), admitted = 0, last_round = -1_000_000
  for call in calls {
    for id in admitted..call.submitted_count {
      Submission { contributor, path, arrived, wait } = submissions[id]
      var from = max(arrived, last_round) + 1
      while from % interval != 0 { from += 1 }
      waiters.push(Waiter { id, contributor, path, from, until: from + wait })
    }

    admitted = call.submitted_count
    var round = call.time
    while round % interval != 0 { round -= 1 }
    var expected = if round > last_round {
      model_round(edit waiters, submissions, round, needed)
    } else {
      []
    }

    last_round = max(round, last_round)

    var draws = call.draws.reversed()
    for edit batch in expected { batch.values = model_shuffle(batch.values, edit draws) }
    expect call.batches == expected and draws.is_empty()
    expect call.held == waiters.size
  }
}

fn model_round(
  edit waiters: List<Waiter>,
  submissions: [Submission],
  round: Int,
  needed: Int,
) -> List<Batch<Int>> {
  var batches = List<Batch<Int>>()
  for category in waiters.map(waiter => waiter.path).sorted() {
    present = waiters.filter(waiter => waiter.path == category and waiter.from <= round)
    var people = List<Int>()
    for waiter in present { people.push_unique(waiter.contributor) }
    if people.size < needed { continue }
    values = present.map(waiter => waiter.id)
    waiters.retain(waiter => not values.has(waiter.id))
    batches.push(Batch<Int> { category, released_at: at(round), values })
  }

  for edit waiter in waiters {
    if waiter.until > round { continue }
    waiter.path.remove(0)
    waiter.until = round + submissions[waiter.id].wait
  }

  waiters.retain(waiter => not waiter.path.is_empty())
  batches
}

// Deals from the back of the batch. Each draw takes a value, and the last one fills the gap.
fn model_shuffle(take values: List<Int>, edit draws: List<Draw>) -> List<Int> {
  var dealt = List<Int>()
  while values.size > 1 {
    draw = draws.pop() else panic("the pool drew too few numbers")
    expect draw.below == values.size
    dealt.insert(0, values.swap_remove(draw.answer))
  }

  values + dealt
}

test "the histories reach every level of a path, and discards" {
  var moves = Set<Int>(), has_discards = false
  for seed in 0..20 {
    history = play(seed)
    if history.calls.any(call => call.discarded > 0) { has_discards = true }
    for batch in history.calls.flat_map(call => call.batches) {
      for id in batch.values {
        moves.add(history.submissions[id].path.size - batch.category.size)
      }
    }
  }

  expect moves == Set.of([0, 1, 2]) and has_discards
}
