// Finds the translations that a start is about to give learners, though nobody has checked them.
import ./course { Course }
import ./report
import ./sentence { Sentence }

// Returns the waiting sentences that one text of lessons.txt shows, and the one before it didn't.
pub fn newly_shown(course: Course, before: Str, after: Str) -> Set<Sentence> {
  added = report.read_entries(after).difference(report.read_entries(before))
  Set.of(course.waiting().filter(one => added.has((one.samoan, one.translation))))
}
