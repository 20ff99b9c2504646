// Says what each category's wait and minimum are: its own terms' if they give one, or the policy's.

import ./terms { Period, Quorum, Terms, are_sound }

// The policy's minimum and wait, and a view of the pool's terms.
pub type Rules {
  pub readonly min_contributors: Quorum,
  pub readonly wait: Period,
  pub readonly entries: [Terms],
}
  claim are_sound(@entries, @min_contributors)

pub fn Rules.new(min_contributors: Quorum, wait: Period, entries: [Terms]) -> Rules {
  proved require are_sound(entries, min_contributors)

  Rules { min_contributors, wait, entries }
}

pub fn Rules.find_minimum(self, category: [Text]) -> Quorum {
  claim result == @minimum_in(category)

  at = @position_of(category) else return @min_contributors
  @entries[at].min_contributors else @min_contributors
}

pub fn Rules.find_wait(self, category: [Text], own_wait: Period?) -> Period {
  claim result == @wait_in(category, own_wait)

  if own_wait is some(wait) { return wait }
  at = @position_of(category) else return @wait
  @entries[at].wait else @wait
}

fn Rules.position_of(self, category: [Text]) -> Int? {
  claim result == @entries.find_where(entry => entry.category == category)

  at = @entries.partition_point(entry => entry.category[..] < category)
  if at < @entries.size and @entries[at].category == category { at } else { none }
}

// The claims are written in these terms, which share nothing with the code above.

spec fn Rules.terms_of(self, category: [Text]) -> Terms? {
  @entries[try @entries.find_where(entry => entry.category == category)]
}

pub spec fn Rules.minimum_in(self, category: [Text]) -> Int {
  opaque

  claim result >= @min_contributors

  @terms_of(category)?.min_contributors else @min_contributors
}

pub spec fn Rules.wait_in(self, category: [Text], own_wait: Period?) -> Period {
  opaque

  own_wait else @terms_of(category)?.wait else @wait
}

// The total of a value's waits in the first `count` categories of its path, in microseconds.
pub spec fn Rules.waits_along(self, path: [Text], count: Int, own_wait: Period?) -> Int {
  if not (0 < count <= path.size) { return 0 }
  @waits_along(path, count - 1, own_wait) + @wait_in(path[count - 1..], own_wait).micros()
}
