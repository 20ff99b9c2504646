// Says what each category's wait and minimum are: its own terms' if they give one, or the policy's.

import ../company { Policy, Quorum }
import ./report { Period }
import ./terms as category_terms { Terms, are_sound }

pub type Rules { pub readonly policy: Policy, pub readonly terms: [Terms] }
  claim are_sound(@terms, @policy.min_contributors)

pub fn Rules.new(policy: Policy, terms: [Terms]) -> Rules {
  proved require are_sound(terms, policy.min_contributors)

  claim result.policy == policy and identical(result.terms, terms)

  Rules { policy, terms }
}

pub fn Rules.find_minimum(self, category: [Text]) -> Quorum {
  claim result == @minimum_in(category)

  at = @position_of(category) else return @policy.min_contributors
  @terms[at].min_contributors else @policy.min_contributors
}

pub fn Rules.find_wait(self, category: [Text], own_wait: Period?) -> Period {
  claim result == @wait_in(category, own_wait)

  if own_wait is some(wait) { return wait }
  at = @position_of(category) else return @policy.wait
  @terms[at].wait else @policy.wait
}

fn Rules.position_of(self, category: [Text]) -> Int? {
  claim result == @terms.find_where(entry => entry.category == category)

  at = @terms.partition_point(entry => entry.category[..] < category)
  if at < @terms.size and @terms[at].category == category { at } else { none }
}

// The claims use these spec functions, which call none of the code above.

spec fn Rules.terms_of(self, category: [Text]) -> Terms? {
  @terms[try @terms.find_where(entry => entry.category == category)]
}

pub spec fn Rules.minimum_in(self, category: [Text]) -> Int {
  opaque

  claim result >= @policy.min_contributors

  @terms_of(category)?.min_contributors else @policy.min_contributors
}

pub spec fn Rules.wait_in(self, category: [Text], own_wait: Period?) -> Period {
  opaque

  own_wait else @terms_of(category)?.wait else @policy.wait
}

// The total of a value's waits in the first `count` categories of its path, in microseconds.
pub spec fn Rules.waits_along(self, path: [Text], count: Int, own_wait: Period?) -> Int {
  if not (0 < count <= path.size) { return 0 }
  @waits_along(path, count - 1, own_wait) + @wait_in(path[count - 1..], own_wait).micros()
}
