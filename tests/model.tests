// Checks generated histories against the spec's promises, and against a plain model.

import company { Batch, GapTooLong }
import ./helpers { at }
import ./histories { Correction, Draw, History, Submission, minutes_per_day }

// These are the spec's promises, judged from what went in and what came out, with no model.
test "no history exposes anyone" (seed: Int) {
  history = History(seed)
  var released = Set<Int>(), corrected = List<Submission>()
  var last_round = never_run, first_rounds = Map<Int, Int>()
  for (steps, call) in history.play_with_steps() {
    for step in steps {
      if step is :submit(id) { corrected.push(history.submissions[id]) }
      :correct(Correction { writer_of, wrong, right }) = step else continue
      writer = history.submissions[writer_of].contributor
      for edit source in corrected {
        if source.contributor == writer and source.path == wrong { source.path = right }
      }
    }

    round = call.time.floor_div(history.interval) * history.interval
    if call.refusal is none and round > last_round {
      last_round = round
      for id, source in corrected {
        if source.arrived < round and not first_rounds.has(id) { first_rounds[id] = round }
      }
    }

    for batch in call.batches {
      sources = batch.values.map(id => history.submissions[id])
      people = Set.of(sources.map(source => source.contributor)).size
      expect people >= history.needed
      expect batch.released_at.micros() % (history.interval * 60_000_000) == 0
      expect batch.released_at <= at(call.time * 1m)
      for id in batch.values {
        source = corrected[id]
        moves = source.path.size - batch.category.size
        expect source.path[moves..] == batch.category
        expect people >= history.need_of(id, batch.category)
        waits = List.filled_by(moves, level => history.wait_of(id, source.path[level..]))
        expect batch.released_at > at((source.arrived + waits.sum()) * 1m)
        expect batch.released_at >= at((first_rounds[id] + waits.sum()) * 1m)
        expect released.add(id)
      }
    }

    expect released.size + call.held + call.discarded == call.submitted_count
  }
}

const never_run = -1_000_000

// `passed` is the part of its path that it has left, and `path` is the rest.
data Waiter {
  id: Int,
  contributor: Text,
  passed: List<Text> = [],
  path: List<Text>,
  from: Int,
  // When its wait ends, which isn't known until it has had a round.
  until: Int = 0,
  has_had_round: Bool = false,
}

test "the pool agrees with a plain model" (seed: Int) {
  history = History(seed)
  var waiters = List<Waiter>(), match_counts = List<Int>(), last_round = never_run
  for (steps, call) in history.play_with_steps() {
    for step in steps {
      if step is :correct(correction) {
        match_counts.push(model_correction(edit waiters, history, correction, last_round))
      }

      :submit(id) = step else continue
      Submission { contributor, path, arrived, .. } = history.submissions[id]
      var from = max(arrived, last_round) + 1
      while from % history.interval != 0 { from += 1 }
      waiters.push(Waiter { id, contributor, path, from })
    }

    expect call.match_counts == match_counts
    var round = call.time
    while round % history.interval != 0 { round -= 1 }
    limit = max(call.max_gap else (90 * minutes_per_day), 2 * history.interval)
    if last_round != never_run and round - last_round > limit {
      expect call.refusal
        == GapTooLong { last_round: at(last_round * 1m), due_round: at(round * 1m) }
      expect call.draws.is_empty() and call.held == waiters.size
      continue
    }

    expect call.refusal is none
    var expected = if round > last_round { model_round(edit waiters, history, round) } else { [] }

    last_round = max(round, last_round)

    var draws = call.draws.reversed()
    for edit batch in expected { batch.values = model_shuffle(batch.values, edit draws) }
    expect call.batches == expected and draws.is_empty()
    expect call.held == waiters.size
  }
}

// Starts each value again on the right path, and walks it up as far as it was, if it has had time.
fn model_correction(
  edit waiters: List<Waiter>,
  history: History,
  correction: Correction,
  last_round: Int,
) -> Int {
  writer = history.submissions[correction.writer_of].contributor
  var count = 0
  for edit waiter in waiters {
    if waiter.contributor != writer or waiter.passed + waiter.path != correction.wrong { continue }
    count += 1
    steps_up = min(waiter.passed.size, correction.right.size - 1)
    began = waiter.until - history.wait_of(waiter.id, waiter.path)

    waiter.passed = []
    waiter.path = correction.right
    if not waiter.has_had_round { continue }
    waiter.until = waiter.from + history.wait_of(waiter.id, waiter.path)
    while waiter.passed.size < steps_up and waiter.until <= last_round {
      waiter.passed.push(waiter.path.remove(0))
      waiter.until += history.wait_of(waiter.id, waiter.path)
    }

    if waiter.passed.size == steps_up {
      waiter.until = max(waiter.until, began + history.wait_of(waiter.id, waiter.path))
    }
  }

  count
}

fn model_round(edit waiters: List<Waiter>, history: History, round: Int) -> List<Batch<Int>> {
  for edit waiter in waiters {
    if waiter.has_had_round or waiter.from > round { continue }
    waiter.has_had_round = true
    waiter.from = round
    waiter.until = round + history.wait_of(waiter.id, waiter.path)
  }

  var batches = List<Batch<Int>>()
  for category in Set.of(waiters.map(waiter => waiter.path)).keys().sorted() {
    present = waiters.filter(waiter => waiter.path == category and waiter.from <= round)
    values = model_group(present, history).map(waiter => waiter.id)
    if values.is_empty() { continue }
    waiters.retain(waiter => not values.has(waiter.id))
    batches.push(Batch<Int> { category, released_at: at(round * 1m), values })
  }

  for edit waiter in waiters {
    if not waiter.has_had_round or waiter.until > round { continue }
    waiter.passed.push(waiter.path.remove(0))
    waiter.until = round + history.wait_of(waiter.id, waiter.path)
  }

  waiters.retain(waiter => not waiter.path.is_empty())
  batches
}

// Drops whatever needs more people than are left, until there's nothing to drop.
fn model_group(take group: List<Waiter>, history: History) -> List<Waiter> {
  loop {
    var people = List<Text>()
    for waiter in group { people.push_unique(waiter.contributor) }
    unmet = group.find_where(waiter => history.need_of(waiter.id, waiter.path) > people.size)
      else return group
    group.remove(unmet)
  }
}

// Deals from the back of the batch. Each draw takes a value, and the last one fills the gap.
fn model_shuffle(take values: List<Int>, edit draws: List<Draw>) -> List<Int> {
  var dealt = List<Int>()
  while values.size > 1 {
    draw = draws.pop() else panic("the pool drew too few numbers")
    expect draw.below == values.size
    dealt.insert(0, values.swap_remove(draw.answer))
  }

  values + dealt
}
