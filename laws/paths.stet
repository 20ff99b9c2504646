// A value is only released under a category on its path.

part of proved

// After a correction, no round finds its writer in a category that was only on the wrong path. A
// batch has only values that its round found in its category, so none of theirs is released there.
fn wrong_path_is_left_for_good<T: Owned + Copy>(
  edit pool: Pool<T>,
  correction: Correction,
  category: [Text],
  releases: [(Moment, Duration)],
) {
  proved require not is_on(category, correction.right)
  proved require every report in pool.reports() {
    if report.contributor == correction.contributor and is_on(category, report.path) {
      report.path == correction.wrong
    }
  }

  claim correction.right.is_empty() or every round: Moment {
    every report in waiting_in(pool.reports(), category, round) {
      report.contributor != correction.contributor
    }
  }

  _ = pool.correct_path(correction.contributor, correction.wrong, correction.right)
  for (now, max_gap) in releases {
    invariant every report in pool.reports() {
      report.contributor != correction.contributor or not is_on(category, report.path)
    }

    _ = pool.release(now, sides => Dice.roll(sides), max_gap) catch _ { continue }
  }
}

// The rest are helpers.

spec fn is_on(category: [Text], path: [Text]) -> Bool {
  category.size <= path.size and path[path.size - category.size..] == category
}
