// One value while it's held, and the rule for when a group of them is large enough.

// A category's name, followed by those of the categories that it's inside. It takes all of them to
// tell apart two departments' teams that have the same name.
pub type Category = List<Text>

pub data Report<T: Owned + Copy> {
  value: T,
  contributor: Text,
  path: List<Text>,
  // The first round that it could take part in. The exact time of its arrival is never kept.
  joined: Moment,
}

pub fn Report.category(self) -> Category { copy @path }

pub fn Report.takes_part(self, round: Moment) -> Bool { @joined <= round }

// Whether the reports come from at least `needed` different contributors.
pub fn has_company<T: Owned + Copy>(reports: [Report<T>], needed: Int) -> Bool {
  var seen = Set<Text>()
  for report in reports { seen.add(report.contributor) }
  seen.size >= needed
}
