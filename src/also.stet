// Finds the translations that a start is about to give learners, though nobody has checked them.
import ./course { Course }
import ./sentence { Sentence }

// Returns the waiting sentences that one text of lessons.txt shows, and the one before it didn't.
pub fn newly_shown(course: Course, before: Str, after: Str) -> Set<Sentence> {
  added = shown(after).difference(shown(before))
  Set.of(course.waiting().filter(one => added.has((one.samoan, one.translation))))
}

// Reads back the entries that report writes, as pairs of a Samoan and a translation. A line is
// known by its place, since a sentence's own translation could begin with "Also: ".
fn shown(lessons: Str) -> Set<(Text, Text)> {
  var found = Set<(Text, Text)>()
  for entry in lessons.lines().split_where(line => line.is_blank()) {
    [samoan, own, ..] = entry else continue
    found.add((Text(samoan.trim()), Text(own.trim())))
    for line in entry[2..] {
      other = line.trim().strip_prefix("Also: ") else continue
      found.add((Text(samoan.trim()), Text(other)))
    }
  }

  found
}
