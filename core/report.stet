// One value while it's held, and the rule for when a group of them is large enough.

// A category's name, followed by those of the categories that it's inside. It takes all of them to
// tell apart two departments' teams that have the same name.
pub type Category = List<Text>

pub data Report<T: Owned + Copy> {
  value: T,
  contributor: Text,
  path: List<Text>,
  wait: Duration,
  // The first round that it could take part in. The exact time of its arrival is never kept.
  joined: Moment,
  // Where it is on its path, and the round in which its wait there began.
  level: Size,
  since: Moment,
} where level < path.size

pub fn Report.category(self) -> Category { copy @path[@level..] }

pub fn Report.takes_part(self, round: Moment) -> Bool { @joined <= round }

// Moves a report that the round didn't release up by one category, if its wait has passed. Returns
// none if its path has run out. The wait starts again, so a late round never skips a category.
pub fn Report.aged(take self, round: Moment) -> Report<T>? {
  if round - @since < @wait { return self }
  if @level + 1 == @path.size { return none }
  Report { ..self, level: @level + 1, since: round }
}

// Whether the reports come from at least `needed` different contributors.
pub fn has_company<T: Owned + Copy>(reports: [Report<T>], needed: Int) -> Bool {
  var seen = Set<Text>()
  for report in reports { seen.add(report.contributor) }
  seen.size >= needed
}
