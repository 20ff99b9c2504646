// A wait can outlast a version of the user's program, so their type of value may change while a
// pool is saved.

import bytes { Bytes }
import company { Batch, Policy, Pool }
import ./helpers { acme, at }

// The first version was in dollars, and the second is in cents.
pub data PayV1 is Bytes { amount: u32 }
pub data Pay { amount: Int }

pub Pay is Bytes {
  version = 2
  fn upgrade(take old: PayV1) -> Pay { Pay { amount: Int(old.amount) * 100 } }
}

fn save<T: Owned + Copy + Bytes<bytes.Anywhere>>(values: [T]) -> List<u8> {
  var pool = Pool<T>.new(Policy { min_contributors: 1, wait: 1h, interval: 1h })
  for value in values { pool.submit(value, "ann", acme, at(0s)) }
  bytes.encode(pool)
}

// These draws leave the values in the order that they were submitted.
pub fn restore<T: Owned + Copy + Bytes<bytes.Anywhere>>(saved: [u8]) -> List<T>? {
  var pool = try bytes.try_decode<Pool<T>>(saved)
  pool.release(at(1h), n => n - 1).flat_map(batch => batch.values)
}

test "a value that was saved in dollars is released in cents" {
  expect restore<Pay>(save([PayV1 { amount: 3 }])) == [Pay { amount: 300 }]
}

data SurveyV1 is Bytes { pay: PayV1, bonuses: List<PayV1> }
data Survey is Bytes { pay: Pay, bonuses: List<Pay>, remark: Text = "" }

test "values mean the same, whichever version saved them" (earlier: List<SurveyV1>) {
  current = all_in_cents(earlier)
  expect restore<Survey>(save(earlier)) == current
  expect restore<Survey>(save(current)) == current
}

fn all_in_cents(surveys: [SurveyV1]) -> List<Survey> {
  surveys.map(survey => Survey {
    pay: in_cents(survey.pay),
    bonuses: survey.bonuses.map(bonus => in_cents(bonus)),
  })
}

fn in_cents(pay: PayV1) -> Pay { Pay { amount: Int(pay.amount) * 100 } }

// A pool and the batches that haven't been published yet, saved together as README.md says.
data State<T: Owned + Copy> { pool: Pool<T>, unpublished: List<Batch<T>> }

State<T: Owned + Copy + Bytes<For>> is Bytes { is_saved = true }

fn save_state<T: Owned + Copy + Bytes<bytes.Anywhere>>(batched: [T], held: [T]) -> List<u8> {
  var pool = Pool<T>.new(Policy { min_contributors: 1, wait: 1h, interval: 1h })
  for value in batched { pool.submit(value, "bob", acme, at(0s)) }
  unpublished = pool.release(at(1h), n => n - 1)
  for value in held { pool.submit(value, "ann", acme, at(1h)) }
  bytes.encode(State { pool, unpublished })
}

// Gives the values of the saved batches, and those that the pool then releases.
fn restore_state<T: Owned + Copy + Bytes<bytes.Anywhere>>(saved: [u8]) -> (List<T>, List<T>)? {
  var state = try bytes.try_decode<State<T>>(saved)
  released = state.pool.release(at(2h), n => n - 1)
  (state.unpublished.flat_map(batch => batch.values), released.flat_map(batch => batch.values))
}

test "a pool and a batch that were saved together in dollars are both read in cents" {
  saved = save_state(batched: [PayV1 { amount: 5 }], held: [PayV1 { amount: 3 }])
  (batched, held) = try restore_state<Pay>(saved)
  expect held == [Pay { amount: 300 }] and batched == [Pay { amount: 500 }]
}

test "a pool and its batches mean the same, whichever version saved them" (
  batched: List<SurveyV1>,
  held: List<SurveyV1>,
) {
  current = (all_in_cents(batched), all_in_cents(held))
  expect restore_state<Survey>(save_state(batched, held)) == current
  expect restore_state<Survey>(save_state(current.0, current.1)) == current
}
