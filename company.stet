// Holds each submitted value until enough different contributors share its category, so that a
// result can't be traced to a very small group. A value that waits too long moves to a broader
// category, and is discarded if none fills.

pub module

import bytes { Bytes }
import ./core/batch as batching
import ./core/checksum
import ./core/moments { moment_limit }
import ./core/report { Report, aging_cuts_no_wait, all_aged, have_waited_in_full, is_corrected }
import ./core/round_spec {
  are_drawn_from_groups, are_sorted_by_category, cover_every_full_category, has_enough_company,
  has_served_its_waits, is_batch_of, is_dated_by_interval, is_too_long_after, left_by,
}
import ./core/rules { Rules }
import ./core/shuffle { drawn }
import ./core/terms as category_terms { are_faultless, are_sound, is_first_fault }

// `Policy` and `Quorum` have to stay in this file. A user's record of their saved types says where
// each is declared, and moving one would have them confirm a rename. That's why core/ imports this
// file back, and it should take nothing else from here.

pub data Policy {
  // How many different contributors every batch needs. Terms and writers can only ask for more.
  min_contributors: Quorum,
  // How long a value waits in each category before it moves up, or after the last is discarded.
  // A submission's own wait replaces this, or else a category's does.
  wait: Period,
  // Rounds fall on the multiples of this, counted from the start of 1970 in UTC.
  interval: Period,
}

pub type Quorum = Int where it >= 1

// A Duration that is more than 0.
pub type Period = report.Period

// Batch { category, released_at, values } has the values of one category, in a shuffled order, and
// the round that released them.
pub type Batch<T: Owned + Copy> = batching.Batch<T>

// Terms { category, wait, min_contributors } give one category a wait, a minimum or both, in place
// of the policy's. They name it as a batch does, and don't apply to those inside it or above it.
pub type Terms = category_terms.Terms

// BadTerms { category, reason } gives the first entry of a pool's terms that was refused. Its
// reason is :empty_category, :named_twice or :minimum_below_policy, whichever applies first.
pub type BadTerms = category_terms.BadTerms
pub type TermsFault = category_terms.TermsFault

// A submission or a correction named no category, so a value could never be released.
pub data EmptyPath {}

EmptyPath is Shown {
  fn text(self) -> Text { "a path needs at least one category" }
}

// A round was due too long after the last one that was run. Either the clock is wrong, or there was
// an outage, and a pool can't tell which.
pub data GapTooLong { last_round: Moment, due_round: Moment }

GapTooLong is Shown {
  fn text(self) -> Text {
    "the round of {@due_round} is more than max_gap after the last, of {@last_round}"
  }
}

// The values that are waiting for company.
pub type Pool<T: Owned + Copy> {
  pub readonly policy: Policy,
  // Sorted by category. A pool that was saved before there were terms has none.
  pub readonly terms: List<Terms> = [],
  held: List<Report<T>>,
  last_round: Moment?,
  // How many values never found company. Like `held_count`, this is for the operator alone.
  pub readonly discarded_count: Size,
  // This is never none. If it were a plain u32, a user's `stet check` would have them declare all
  // of their earlier saves lost.
  crc: u32?,
}
  // Restoring a pool tests this, and so refuses one that's damaged or has no checksum.
  claim @crc == @current_checksum()
  claim are_sound(@terms, @policy.min_contributors)
  claim have_waited_in_full(@held, Rules(@policy, @terms))
  claim every method { @policy == old @policy and @terms == old @terms }

// A wait can outlast a process, so a pool can be saved. Its bytes say who wrote each value.
// `is_saved` records the versions of the user's records, so that their upgrades are run.
pub Pool<T: Owned + Copy + Bytes<For>> is Bytes { is_saved = true }

pub fn Pool.new(policy: Policy) -> Pool<T> {
  claim result.policy == policy and result.terms.is_empty() and result.held.is_empty()
  claim result.last_round is none and result.discarded_count == 0

  Pool<T>.empty(policy, [])
}

// Makes a pool in which some categories have their own wait or minimum, for the whole of its life.
pub fn Pool.with_terms(policy: Policy, terms: [Terms]) -> Pool<T> fails BadTerms {
  claim succeeds == are_faultless(terms, terms.size, policy.min_contributors)
  claim if fails BadTerms(refusal) { is_first_fault(refusal, terms, policy.min_contributors) }
  claim if succeeds {
    result.policy == policy
      and is_permutation(result.terms, terms)
      and result.held.is_empty()
      and result.last_round is none
      and result.discarded_count == 0
  }

  Pool<T>.empty(policy, category_terms.checked(terms, policy.min_contributors))
}

fn Pool.empty(policy: Policy, take terms: List<Terms>) -> Pool<T> {
  proved require are_sound(terms, policy.min_contributors)

  crc = checksum.of_pool<T>(policy, terms, none, 0, [])
  Pool { policy, terms, held: [], last_round: none, discarded_count: 0, crc }
}

// Holds a value, which takes part from the next round on. The path goes from the narrowest category
// to the broadest, as in ["Search", "Engineering", "Acme"]. `wait` replaces the policy's and the
// categories'. `min_contributors` keeps this value out of any batch with fewer, counting its own.
//
// Its wait starts at the first round that's run with it taking part, however early `now` is.
//
// Contributors are compared exactly, so give each person one id that they can't choose.
pub fn Pool.submit(
  edit self,
  take value: T,
  take contributor: Text,
  take path: List<Text>,
  now: Moment,
  wait: Period? = none,
  min_contributors: Quorum? = none,
) fails EmptyPath {
  claim fails == path.is_empty()
  claim if fails { identical(self, old self) }

  // It adds just this report, and keeps nothing of `now` but the round that comes next.
  claim identical(self, Pool { ..old self, held: @held, crc: @crc })
  claim if succeeds {
    @held.size == old @held.size + 1
      and identical(@held[..@held.size - 1], old @held)
      and @held.last() is some(added)
      and identical(added.value, old value)
      and added.contributor == old contributor
      and added.path == old path
      and added.level == 0
      and added.wait == wait
      and added.min_contributors == min_contributors
      and added.joined == @next_round(now)
      and added.since == added.joined
  }

  if path.is_empty() { fail EmptyPath {} }
  arrival = Report.new(value, contributor, path, wait, min_contributors, @next_round(now))
  @crc = @crc.map(earlier => checksum.add_report(earlier, arrival))
  @held.push(arrival)
  proof checksum.last_report_is_added_last(@held)  // The proof is far slower without this.
}

// Gives `right_path` to each of a contributor's held values whose whole path is `wrong_path`, and
// returns how many those are. Like `held_count`, that's for the operator alone.
//
// A value stays as many steps up as it was, or goes to the last category of a path that's too
// short, and its wait there runs on. But if terms give the new categories below that step longer
// waits than it has had, it finishes those first.
//
// Correcting back isn't an undo, and may leave a value lower down its path. So confirm both paths
// before you call this.
pub fn Pool.correct_path(
  edit self,
  contributor: Str,
  wrong_path: [Text],
  right_path: [Text],
) -> Size fails EmptyPath {
  spec before = old @held

  claim fails == right_path.is_empty()
  claim if fails or result == 0 or wrong_path == right_path { identical(self, old self) }
  claim if succeeds {
    result
      == before.count(report => report.contributor == contributor and report.path == wrong_path)
  }

  // Each value keeps its position in the pool, and only those that match are changed.
  claim identical(self, Pool { ..old self, held: @held, crc: @crc }) and @held.size == before.size
  claim fails or every at, report in before {
    if report.contributor == contributor and report.path == wrong_path {
      is_corrected(@held[at], report, right_path, @last_round, @rules())
    } else {
      identical(@held[at], report)
    }
  }

  if right_path.is_empty() { fail EmptyPath {} }
  matched = @held.count(report => report.matches(contributor, wrong_path))
  if matched == 0 { return 0 }

  rules = Rules(@policy, @terms)
  for edit report in @held {
    if report.matches(contributor, wrong_path) { report.correct(right_path, @last_round, rules) }
  }

  @crc = checksum.of_pool(@policy, @terms, @last_round, @discarded_count, @held)
  matched
}

// Runs the latest round that's due, unless it has been run, and returns its batches, sorted by
// category. Each is the largest group of a category's values that has enough contributors for all
// of them. Of the values that are left, those whose wait has passed move up or are discarded.
//
// `now` has to be the real time, since a later one ends waits early. A round that's more than
// `max_gap` and more than two intervals after the last one is refused, and nothing changes. To go
// on after an outage, have someone check the clock, and pass a longer `max_gap` for that one call.
//
// `random_below(n)` has to return an unpredictable number from 0 to n - 1, as `Random.below` does.
pub fn Pool.release(
  edit self,
  now: Moment,
  random_below: fn(Int) -> Int,
  max_gap: Duration = 90 * 24h,
) -> List<Batch<T>> fails GapTooLong {
  spec before = old @held
  spec due = now.round_down((old @policy).interval)
  spec in_force = Rules(old @policy, old @terms)
  spec was_run_before = old @last_round is some(previous) and due <= previous
  spec unreleased = left_by(before, due, in_force)

  // It's refused just when the gap is over the limit, and then it changes and draws nothing.
  claim fails == is_too_long_after(due, old @last_round, max_gap, @policy.interval)
  claim if fails { identical(self, old self) and drawn().is_empty() }
  claim if fails GapTooLong(refusal) {
    refusal.last_round == old @last_round and refusal.due_round == due
  }

  // A round is only run once.
  claim if was_run_before { succeeds and result.is_empty() and identical(self, old self) }
  claim fails or was_run_before or @last_round == due

  // It releases the largest group of each full category. core/round_spec.stet spells these out.
  claim fails or every batch in result { is_batch_of(batch, before, due, in_force) }
  claim fails or every batch in result { has_enough_company(batch, before, due, in_force) }
  claim fails or every batch in result { has_served_its_waits(batch, before, due, in_force) }
  claim fails or every batch in result { is_dated_by_interval(batch, now, @policy.interval) }
  claim fails or are_drawn_from_groups(result, before, due, drawn())
  claim fails or are_sorted_by_category(result)
  claim fails or was_run_before or cover_every_full_category(result, before, due, in_force)

  // What it released is gone, the rest has only aged, and each discard is counted.
  claim fails
    or was_run_before
    or identical(@held, all_aged(unreleased, due, old @last_round, in_force))
  claim fails
    or was_run_before
    or @held.size + @discarded_count == unreleased.size + old @discarded_count
  claim identical(self, Pool {
    ..old self,
    held: @held,
    last_round: @last_round,
    discarded_count: @discarded_count,
    crc: @crc,
  })

  round = now.round_down(@policy.interval)
  if @last_round is some(last) {
    if round <= last { return [] }
    if round - last > max(max_gap, 2 * @policy.interval) {
      fail GapTooLong { last_round: last, due_round: round }
    }
  }

  rules = Rules(@policy, @terms)
  released = batching.full_batches(@held, round, rules, random_below)

  @held.retain(report => not released.includes(report, round))
  unreleased_count = @held.size
  proof aging_cuts_no_wait(@held, round, @last_round, rules)
  @held = @held.filter_map(report => report.aged(round, @last_round, rules))
  @discarded_count += unreleased_count - @held.size
  @last_round = round
  @crc = checksum.of_pool(@policy, @terms, @last_round, @discarded_count, @held)
  released.batches
}

// The first round after `now` that hasn't been run. This passes over a round that's already due, so
// call `release` with the same `now` first, and then wait until this time.
pub fn Pool.next_round(self, now: Moment) -> Moment {
  claim result >= now
  claim result.micros() == min(
    (max(now, @last_round else now).micros().floor_div(@policy.interval.micros()) + 1)
      * @policy.interval.micros(),
    moment_limit,
  )

  latest = max(now, @last_round else now)
  (latest + 1us).round_up(@policy.interval)
}

// How many values are waiting. This is for the operator: watching it change shows when they arrive.
pub fn Pool.held_count(self) -> Size {
  claim result == @held.size

  @held.size
}

// A method that has changed the pool can't call this, since a pool has to pass its checksum
// whenever it's handed to a function. So those pass the fields themselves.
spec fn Pool.current_checksum(self) -> u32 {
  checksum.of_pool(@policy, @terms, @last_round, @discarded_count, @held)
}

// These are for the laws in proved.stet, which can't see the pool's fields.

internal spec fn Pool.reports(self) -> [Report<T>] { @held }

internal spec fn Pool.rules(self) -> Rules { Rules(@policy, @terms) }

internal spec fn Pool.latest_round(self) -> Moment? { @last_round }

internal spec fn Pool.passes_checksum(self) -> Bool { @crc == @current_checksum() }
