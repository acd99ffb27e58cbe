// What volunteers take away: the lessons, the words that need examples, and the rows to fix.
import unicode
import ./course { Course }
import ./order { Step }
import ./sentence { Sentence }
import ./sheet { Sheet }
import ./shortage
import ./spelling { Word }

pub const sentences_per_lesson = 8

pub fn lessons(course: Course) -> Text {
  var sections = List<Text>()
  taught = course.order.taught()
  for steps in taught.chunks(sentences_per_lesson) {
    sections.push(lesson(sections.size + 1, steps))
  }

  if sections.is_empty() { sections.push("There are no lessons yet.\n") }
  if not course.pile(:respectful).is_empty() { sections.push(respectful_unit(course)) }
  if course.order.flagged_count() > 0 { sections.insert(0, flag_warning(course)) }
  sections.join("\n")
}

fn lesson(number: Int, steps: [Step]) -> Text {
  section("Lesson {number}", steps.map(step => entry(step.sentence, step.new_words)))
}

fn respectful_unit(course: Course) -> Text {
  end = course.order.steps.size
  saved = course.pile(:respectful)
  entries = saved.map(sentence => entry(sentence, course.order.unfamiliar_words(sentence, end)))
  section("Respectful speech", entries)
}

fn flag_warning(course: Course) -> Text {
  count = course.order.flagged_count().with_noun("flagged sentence is", "flagged sentences are")
  "Draft: {count} left out.\n"
}

fn section(title: Str, entries: [Text]) -> Text {
  "{title}\n{"=".repeat(title.size)}\n\n{entries.join("\n")}"
}

fn entry(sentence: Sentence, new_words: [Word]) -> Text {
  note = if new_words.is_empty() { "Practice" } else { "New: {new_words.join(", ")}" }
  "{sentence.samoan}\n    {sentence.translation}\n    {note}\n"
}

pub const shortage_key = "These words have fewer than {shortage.examples_wanted} usable sentences. "
  + "A sentence is stuck if no order of lessons reaches it one new word at a time."

pub fn words_needed(course: Course) -> Text {
  shortages = shortage.shortages(course)
  if shortages.is_empty() { return "Every word has enough example sentences.\n" }

  var rows: List<List<Text>> = [["Word", "Usable", "Stuck", "As in"]]
  for short in shortages {
    example = "{short.example.samoan} = {short.example.translation}"
    rows.push([short.word, "{short.usable}", "{short.stuck}", example])
  }

  "{shortage_key}\n\n{unicode.format_table(rows, [:left, :right, :right, :left])}"
}

pub fn rows_to_fix(course: Course, sheet: Sheet) -> Text {
  entries = sheet.rows.filter_map(row => {
    latest = try course.corrections.get(row.sentence)
    "Line {row.line} says\n{cells(row.sentence)}and should say\n{cells(latest)}"
  })

  if entries.is_empty() { return "There are no rows to fix.\n" }
  "These rows of sentences.csv have text that was corrected.\n\n{entries.join("\n")}"
}

fn cells(sentence: Sentence) -> Text { "    {sentence.samoan}\n    {sentence.translation}\n" }
