// What's released doesn't say who wrote a value or when. Each test plays a history twice, with the
// same randomness, and changes only what should stay hidden.

import company { Batch, Policy, Pool }
import random
import ./helpers { Digits, at }
import ./histories { Call, History }

// These are all different people, though a careless comparison would take some for one.
const aliases: List<Text> = ["", "ann", "Ann", "ann ", "anne", "zoë", "0", "00"]

fn rename_contributors(edit history: History, edit rng: random.Rng) {
  var unused = copy aliases, alias_of = Map<Text, Text>()
  rng.shuffle(edit unused)
  for edit submission in history.submissions {
    submission.contributor =
      alias_of.get_or_insert_by(submission.contributor, () => unused.remove(0))
  }
}

fn move_arrivals_within_intervals(edit history: History, edit rng: random.Rng) {
  interval = history.interval
  for edit submission in history.submissions {
    submission.arrived = submission.arrived.floor_div(interval) * interval + rng.below(interval)
  }
}

// Shuffles the submissions that come between each two releases or corrections.
fn reorder_submissions(edit history: History, edit rng: random.Rng) {
  var start = 0
  for end in 0..history.steps.size {
    if history.steps[end] is :release(_, _) | :correct(_) {
      rng.shuffle(edit history.steps[start..end])
      start = end + 1
    }
  }
}

test "other names, and other times in the same intervals, change nothing" (seed: Int) {
  var other = History(seed), rng = random.stream(seed, 1)
  seen = other.play()
  rename_contributors(edit other, edit rng)
  expect other.play() == seen
  move_arrivals_within_intervals(edit other, edit rng)
  expect other.play() == seen
}

test "the order of the terms changes nothing" (seed: Int) {
  history = History(seed)
  expect History { ..history, terms: history.terms.reversed() }.play() == history.play()
}

fn with_values_sorted(take calls: List<Call>) -> List<Call> {
  for edit call in calls {
    for edit batch in call.batches { batch.values.sort() }
  }

  calls
}

test "if they also arrive in another order, only the order inside a batch can change" (seed: Int) {
  var other = History(seed), rng = random.stream(seed, 1)
  seen = other.play()
  rename_contributors(edit other, edit rng)
  move_arrivals_within_intervals(edit other, edit rng)
  reorder_submissions(edit other, edit rng)
  expect with_values_sorted(other.play()) == with_values_sorted(seen)
}

// So to someone who doesn't know the draws, a batch's order fits every order of arrival equally.
test "however four values arrive, each order comes from exactly one way to draw" {
  var pool = Pool<Text>.new(Policy { min_contributors: 3, wait: 1h, interval: 1h })
  var to_come: List<(Text, Text)> = [("a1", "ann"), ("a2", "ann"), ("b", "bob"), ("c", "cat")]
  for minute, pick in [each(0..4), each(0..3), each(0..2), 0] {
    (value, contributor) = to_come.remove(pick)
    pool.submit(value, contributor, ["team of {contributor}", "Acme"], at(minute * 1m))
  }

  for time in [1h, 2h] { expect pool.release(at(time), _ => 0) == [] }
  var orders = Set<List<Text>>()
  for way in 0..24 {
    var same_pool = copy pool, digits = Digits { way }
    batches = same_pool.release(at(3h), n => digits.below(n))
    expect digits.way_count == 24 and orders.add(batches[0].values)
  }
}

test "the changes to a history are real ones" {
  original = History(1)
  var other = copy original, rng = random.new(1)
  match each(0..3) {
    0 => rename_contributors(edit other, edit rng)
    1 => move_arrivals_within_intervals(edit other, edit rng)
    else => reorder_submissions(edit other, edit rng)
  }

  expect other != original
}
