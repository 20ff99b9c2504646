// Generates histories, and runs them through the package's public calls. Times here are in minutes,
// and each value is the position of its submission, so that a test can trace it.

import company { Batch, GapTooLong, Policy, Pool, Quorum, Terms }
import random
import ./helpers { at, restarted }

const paths: List<List<Text>> = [
  ["Search", "Engineering", "Acme"],
  ["Support", "Engineering", "Acme"],
  ["Support", "Sales", "Acme"],
  ["Sales", "Acme"],
  ["Acme"],
  ["Acme", "Acme"],
]

pub data Submission {
  contributor: Text,
  path: List<Text>,
  arrived: Int,
  own_wait: Int?,
  own_minimum: Quorum?,
}

// It's for whoever made the submission at `writer_of`.
pub data Correction { writer_of: Int, wrong: List<Text>, right: List<Text> }

// A position in `submissions`, a correction, a time to release and any limit, or saving and
// restoring the pool.
pub type Step = submit(Int) | correct(Correction) | release(Int, Int?) | restart

pub data History {
  needed: Int,
  interval: Int,
  wait: Int,
  terms: List<Terms>,
  shuffle_seed: u64,
  submissions: List<Submission>,
  steps: List<Step>,
}

pub data Draw { below: Int, answer: Int }

// All that could be seen of one call to `release`, and of the pool after it.
pub data Call {
  time: Int,
  max_gap: Int?,
  submitted_count: Int,
  // What each correction so far has returned.
  match_counts: List<Int>,
  draws: List<Draw>,
  batches: List<Batch<Int>>,
  refusal: GapTooLong?,
  held: Int,
  discarded: Int,
}

pub const minutes_per_day = 24 * 60

// The clock mostly creeps forward, but sometimes leaps ahead or steps back. Now and then there's
// an outage of about 90 days, or one call with a date that's decades ahead.
pub fn History.new(seed: Int) -> History {
  var rng = random.new(seed)
  (needed, interval, wait) = (rng.between(1, 4), rng.between(1, 6), rng.between(1, 12))
  asking = [0.0, 0.2, 0.8][rng.below(3)]
  var submissions = List<Submission>(), steps = List<Step>(), time = -40
  for _ in 0..80 {
    time += if rng.chance(0.1) { rng.between(-15, 40) } else { rng.below(3) }
    if rng.chance(0.03) { time += 90 * minutes_per_day + rng.between(-10, 5) }
    if rng.chance(0.5) {
      (contributor, path) = ("{rng.below(5)}", paths[rng.below(paths.size)])
      own_wait = if rng.chance(0.3) { some(rng.between(1, 25)) } else { none }
      own_minimum: Quorum? = if rng.chance(asking) { some(rng.between(1, 6)) } else { none }
      steps.push(:submit(submissions.size))
      submissions.push(Submission { contributor, path, arrived: time, own_wait, own_minimum })
    } else if rng.chance(0.03) {
      steps.push(:release(time + 20_000 * minutes_per_day, none))
    } else {
      limits = [none, none, some(rng.between(-2, 40)), some(1000 * minutes_per_day)]
      steps.push(:release(time, limits[rng.below(limits.size)]))
    }
  }

  terms = if rng.chance(0.7) { random_terms(needed, edit rng) } else { [] }
  if rng.chance(0.5) { steps = with_corrections(steps, submissions, edit rng) }
  History { needed, interval, wait, terms, shuffle_seed: rng.next(), submissions, steps }
}

// Most name the path of a recent submission, which is likely to be held still. The rest name any
// path, and so may miss, or correct a value for a second time.
fn with_corrections(steps: [Step], submissions: [Submission], edit rng: random.Rng) -> List<Step> {
  var mixed = List<Step>(), submitted_count = 0
  for step in steps {
    mixed.push(step)
    if step is :submit(_) { submitted_count += 1 }
    while submitted_count > 0 and rng.chance(0.4) {
      writer_of = rng.between(max(submitted_count - 10, 0), submitted_count - 1)
      wrong = if rng.chance(0.6) {
        submissions[writer_of].path
      } else {
        paths[rng.below(paths.size)]
      }

      mixed.push(:correct(Correction { writer_of, wrong, right: paths[rng.below(paths.size)] }))
    }
  }

  mixed
}

fn random_terms(needed: Int, edit rng: random.Rng) -> List<Terms> {
  var categories = List<List<Text>>()
  for path in paths {
    for level in 0..path.size { categories.push_unique(copy path[level..]) }
  }

  rng.shuffle(edit categories)
  categories[rng.below(categories.size)..].map(category => Terms {
    category,
    wait: if rng.chance(0.6) { rng.between(1, 25) * 1m } else { none },
    min_contributors: if rng.chance(0.6) { needed + rng.below(3) } else { none },
  })
}

fn History.terms_of(self, category: [Text]) -> read Terms? {
  @terms.first_where(entry => entry.category == category)
}

pub fn History.wait_of(self, id: Int, category: [Text]) -> Int {
  @submissions[id].own_wait
    else @terms_of(category)?.wait.map(wait => wait.seconds() / 60)
    else @wait
}

pub fn History.need_of(self, id: Int, category: [Text]) -> Int {
  max(@submissions[id].own_minimum else 0, @terms_of(category)?.min_contributors else @needed)
}

pub fn History.play(self) -> List<Call> {
  policy = Policy { min_contributors: @needed, wait: @wait * 1m, interval: @interval * 1m }
  var pool = if @terms.is_empty() {
    Pool<Int>.new(policy)
  } else {
    Pool<Int>.with_terms(policy, @terms)
  }

  var rng = random.new(@shuffle_seed), calls = List<Call>(), submitted_count = 0
  var match_counts = List<Int>()
  for step in @steps {
    match step {
      :submit(id) => {
        Submission { contributor, path, arrived, own_wait, own_minimum } = @submissions[id]
        pool.submit(
          id,
          contributor,
          path,
          at(arrived * 1m),
          own_wait.map(minutes => minutes * 1m),
          own_minimum,
        )
        submitted_count += 1
      }
      :correct(Correction { writer_of, wrong, right }) => {
        match_counts.push(pool.correct_path(@submissions[writer_of].contributor, wrong, right))
      }
      :release(time, max_gap) => {
        var draws = List<Draw>(), refusal: GapTooLong? = none
        batches = release_noting_draws(edit pool, time, max_gap, edit rng, edit draws) catch e {
          refusal = e
          []
        }

        (held, discarded) = (pool.held_count(), pool.discarded_count)
        calls.push(Call {
          time,
          max_gap,
          submitted_count,
          match_counts,
          draws,
          batches,
          refusal,
          held,
          discarded,
        })
      }
      :restart => pool = restarted(pool)
    }
  }

  calls
}

// Each call to `release`, with the steps that came between the last one and it.
pub fn History.play_with_steps(self) -> List<(List<Step>, Call)> {
  runs = @steps.split_where(step => step is :release(_, _)).list()
  calls = @play()
  List.filled_by(calls.size, index => (copy runs[index], calls[index]))
}

fn release_noting_draws(
  edit pool: Pool<Int>,
  time: Int,
  max_gap: Int?,
  edit rng: random.Rng,
  edit draws: List<Draw>,
) -> List<Batch<Int>> {
  now = at(time * 1m)
  limit = max_gap else return pool.release(now, below => draw(below, edit rng, edit draws))
  pool.release(now, below => draw(below, edit rng, edit draws), limit * 1m)
}

fn draw(below: Int, edit rng: random.Rng, edit draws: List<Draw>) -> Int {
  answer = rng.below(below)
  draws.push(Draw { below, answer })
  answer
}

test "the histories have refusals, both with a limit and with none" {
  calls = List.filled_by(20, seed => History(seed).play()).flat_map(played => played)
  refused = calls.filter(call => call.refusal is not none)
  expect refused.any(call => call.max_gap is none) and refused.any(call => call.max_gap is not none)
  expect refused.size < calls.size / 4
}

test "the histories reach every level of a path, and discards" {
  var moves = Set<Int>(), has_discards = false
  for seed in 0..20 {
    var history = History(seed)
    history.steps.retain(step => step is not :correct(_))  // Moves are measured on submitted paths.
    calls = history.play()
    if calls.any(call => call.discarded > 0) { has_discards = true }
    for batch in calls.flat_map(call => call.batches) {
      for id in batch.values {
        moves.add(history.submissions[id].path.size - batch.category.size)
      }
    }
  }

  expect moves == Set.of([0, 1, 2]) and has_discards
}

test "the histories have corrections that match no value, one and two" {
  counts = List
    .filled_by(20, seed => History(seed).play())
    .flat_map(calls => calls[calls.size - 1].match_counts)
  expect counts.has(0) and counts.has(1) and counts.has(2)
}
