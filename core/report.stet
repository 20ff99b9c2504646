// One value while it's held. Its two parts say how it moves up its path, and how it's corrected.

import bytes { Bytes }
import ../company { Quorum }
import ./rules { Rules }

part report/aging
part report/correction

// `Category`, `Period` and `Report` have to stay in this file. A user's record of their saved types
// says where each is declared, and moving one would make them accept the change.

// A category's name, followed by those of the categories that it's inside. It takes all of them to
// tell apart two departments' teams that have the same name.
pub type Category = List<Text>

pub type Period = Duration where it > 0s

pub type Report<T: Owned + Copy> {
  pub readonly value: T,
  pub readonly contributor: Text,
  pub readonly path: List<Text>,
  // The writer's own wait and minimum, if they stated them. A save from before there were terms
  // states the policy's wait in place of none, which comes to the same in a pool that has no terms.
  pub readonly wait: Period?,
  pub readonly min_contributors: Quorum?,
  // The first round that it took part in, or until it has had one, the first that it could. The
  // exact time of its arrival is never kept.
  pub readonly joined: Moment,
  // Where it is on its path, and when its wait there began.
  pub readonly level: Size,
  pub readonly since: Moment,
} where level < path.size

pub Report<T: Owned + Copy + Bytes<For>> is Bytes

pub fn Report.new(
  take value: T,
  take contributor: Text,
  take path: List<Text>,
  wait: Period?,
  min_contributors: Quorum?,
  joined: Moment,
) -> Report<T> {
  require not path.is_empty()

  Report { value, contributor, path, wait, min_contributors, joined, level: 0, since: joined }
}

pub fn Report.category(self) -> Category {
  claim result == @path[@level..]

  copy @path[@level..]
}

pub fn Report.takes_part(self, round: Moment) -> Bool { @since <= round }

// Whether its writer would have it released among this many different contributors.
pub fn Report.accepts(self, headcount: Int) -> Bool { (@min_contributors else 1) <= headcount }

// Whether each has had time for its whole wait in every category that it has left.
pub fn have_waited_in_full<T: Owned + Copy>(reports: [Report<T>], rules: Rules) -> Bool {
  claim result == every report in reports { report.spare_time(rules) >= 0 }

  reports.all(report => report.has_waited_in_full(rules))
}

fn Report.has_waited_in_full(self, rules: Rules) -> Bool {
  claim result == (@spare_time(rules) >= 0)

  var spare = @since.micros() - @joined.micros()
  for level in 0..@level {
    invariant spare == @since.micros() - @joined.micros() - rules.waits_along(@path, level, @wait)

    if spare < 0 { return false }
    spare -= rules.find_wait(@path[level..], @wait).micros()
  }

  spare >= 0
}

// How much longer it took to reach its category than its waits in the narrower ones add up to. The
// claims use this, which calls none of the code above.
pub spec fn Report.spare_time(self, rules: Rules) -> Int {
  @since.micros() - @joined.micros() - rules.waits_along(@path, @level, @wait)
}
