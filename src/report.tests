import ./samples { as_written, course_of, random_course, said, sheet_for, sheet_of }

fn lessons_of(course: Course) -> Text { lessons(course, sheet_for(course)) }

test "the lessons leave out flagged and rejected sentences, and end with respectful speech" {
  var course = course_of(["le tama", "sau le teine", "tama"], ["afio le tama aliʻi", "le fael"])
  course.set_status(said("afio le tama aliʻi"), :set_aside(:respectful))
  course.set_status(said("le fael"), :set_aside(:rejected))
  expect lessons_of(course) == """
    Draft: 1 flagged sentence is left out.

    Lesson 1
    ========

    le tama
        (le tama)
        New: tama

    tama
        (tama)
        Practice

    Respectful speech
    =================

    afio le tama aliʻi
        (afio le tama aliʻi)
        New: afio, aliʻi

    """
}

test "the ninth sentence begins the second lesson" {
  text = lessons_of(course_of(["a", "e", "i", "sau tama", "o", "u", "fa", "ga", "la", "mo"], []))
  expect text.ends_with("New: la\n\nLesson 2\n========\n\nmo\n    (mo)\n    New: mo\n")
}

test "the words that need examples are a table" {
  expect words_needed(course_of(["le tamā"], ["sau nei"])).lines()[2..] == [
    "Word  Usable  Stuck  As in",
    "nei        0      1  sau nei = (sau nei)",
    "sau        0      1  sau nei = (sau nei)",
    "tamā       1      0  le tamā = (le tamā)",
  ]
}

test "each row with earlier text is listed in the sheet's order, with the latest text" {
  var course = course_of(["le fael"], ["le tama", "le ava"])
  sheet = sheet_of(samples.all_said(["le ava", "le tama", "le fael", "le fale", "le ava"]))
  expect rows_to_fix(course, sheet) == "There are no rows to fix.\n"

  course.correct(said("le fael"), said("le fal"))
  course.correct(said("le fal"), said("le fale"))
  course.correct(said("le ava"), Sentence.new("le ʻava", "the kava"))
  expect rows_to_fix(course, sheet) == """
    These rows of sentences.csv have text that was corrected.

    Line 2 says
        le ava
        (le ava)
    and should say
        le ʻava
        the kava

    Line 4 says
        le fael
        (le fael)
    and should say
        le fale
        (le fale)

    Line 6 says
        le ava
        (le ava)
    and should say
        le ʻava
        the kava

    """
}

test "an empty course says so" {
  expect lessons_of(course_of([], [])) == "There are no lessons yet.\n"
  expect words_needed(course_of([], [])) == "Every word has enough example sentences.\n"
}

// Returns the heading, the Samoan and the note of each sentence that's printed.
fn printed_entries(course: Course) -> List<(Text, Text, Text)> {
  text = lessons_of(course)
  lines = text.lines()
  var entries = List<(Text, Text, Text)>(), heading = ""
  for at, line in lines {
    if line.starts_with("=") { heading = lines[at - 1] }
    if line.starts_with("    (") { entries.push((heading, lines[at - 1], lines[at + 1].trim())) }
  }

  entries
}

fn note_for(sentence: Sentence, known: Set<Word>) -> Text {
  unknown = Set.of(as_written(sentence)).difference(known).keys()
  if unknown.is_empty() { "Practice" } else { "New: {unknown.join(", ")}" }
}

test "every sentence that a learner can follow is printed, in order, with its new word" (
  seed: u64,
) {
  course = random_course(seed)
  var expected = List<(Text, Text, Text)>(), known = copy course.order.starting
  for sentence in course.order.sentences() {
    if Set.of(as_written(sentence)).difference(known).size > 1 { continue }
    expected.push(("Lesson {expected.size / 8 + 1}", sentence.samoan, note_for(sentence, known)))
    known.extend(as_written(sentence))
  }

  for sentence in course.pile(:respectful) {
    expected.push(("Respectful speech", sentence.samoan, note_for(sentence, known)))
  }

  expect printed_entries(course) == expected
}
