// Holds each submitted value until enough different contributors share its category, so that a
// result can't be traced to a very small group. A value that waits too long moves to a broader
// category, and is discarded if none fills.

pub module

import ./core/batch as batching
import ./core/report { Report }

// The values of one category, in a shuffled order, and the round that released them.
pub type Batch<T: Owned + Copy> = batching.Batch<T>

pub type Quorum = Int where it >= 1
pub type Period = Duration where it > 0s

pub data Policy {
  // How many different contributors a category needs before it's released.
  min_contributors: Quorum,
  // How long a value waits in each category before it moves up, or after the last is discarded.
  wait: Period,
  // Rounds fall on the multiples of this, counted from the start of 1970 in UTC.
  interval: Period,
}

// A submission named no category, so its value could never be released.
pub data EmptyPath {}

EmptyPath is Shown {
  fn text(self) -> Text { "a path needs at least one category" }
}

// The values that are waiting for company.
pub type Pool<T: Owned + Copy> {
  pub readonly policy: Policy,
  held: List<Report<T>>,
  last_round: Moment?,
  // How many values never found company. Like `held_count`, this is for the operator alone.
  pub readonly discarded_count: Size,
}

pub fn Pool.new(policy: Policy) -> Pool<T> {
  Pool { policy, held: [], last_round: none, discarded_count: 0 }
}

// Holds a value, which takes part from the next round on. The path goes from the narrowest category
// to the broadest, as in ["Search", "Engineering", "Acme"]. `wait` replaces the policy's.
//
// Contributors are compared exactly, so give each person one id that they can't choose.
pub fn Pool.submit(
  edit self,
  take value: T,
  take contributor: Text,
  take path: List<Text>,
  now: Moment,
  wait: Period? = none,
) fails EmptyPath {
  if path.is_empty() { fail EmptyPath {} }
  joined = @next_round(now)
  @held.push(Report {
    value,
    contributor,
    path,
    wait: wait else @policy.wait,
    joined,
    level: 0,
    since: joined,
  })
}

// Runs the latest round that's due, unless it has been run, and returns a batch for each category
// that's full, sorted by category. Of the values that are left, those whose wait has passed move up
// or are discarded.
//
// `random_below(n)` has to return an unpredictable number from 0 to n - 1, as `Random.below` does.
pub fn Pool.release(edit self, now: Moment, random_below: fn(Int) -> Int) -> List<Batch<T>> {
  round = now.round_down(@policy.interval)
  if @last_round is some(last) and round <= last { return [] }

  batches = batching.full_batches(@held, round, @policy.min_contributors, random_below)
  released = Set.of(batches.map(batch => batch.category))
  @held.retain(report => not (report.takes_part(round) and released.has(report.category())))
  unreleased_count = @held.size
  @held = @held.filter_map(report => report.aged(round))
  @discarded_count += unreleased_count - @held.size
  @last_round = round
  batches
}

// The first round after `now` that hasn't been run, which is when to call `release` next.
pub fn Pool.next_round(self, now: Moment) -> Moment {
  latest = max(now, @last_round else now)
  (latest + 1us).round_up(@policy.interval)
}

// How many values are waiting. This is for the operator: watching it change shows when they arrive.
pub fn Pool.held_count(self) -> Size { @held.size }
