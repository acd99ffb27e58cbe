// What volunteers take away: the lessons, the words that need examples, and the rows to fix.
import unicode
import ./course { Course }
import ./sentence { Sentence }
import ./sheet { Sheet }
import ./shortage
import ./spelling { Word }

pub const sentences_per_lesson = 8

const also_label = "Also: "

pub fn lessons(course: Course, sheet: Sheet) -> Text {
  var sections = List<Text>()
  for entries in taught_entries(course, sheet).chunks(sentences_per_lesson) {
    sections.push(section("Lesson {sections.size + 1}", entries))
  }

  if sections.is_empty() { sections.push("There are no lessons yet.\n") }
  if not course.pile(:respectful).is_empty() { sections.push(respectful_unit(course)) }
  if course.order.flagged_count() > 0 { sections.insert(0, flag_warning(course)) }
  sections.join("\n")
}

fn taught_entries(course: Course, sheet: Sheet) -> List<Text> {
  taught = course.order.taught()
  others = sheet.other_translations(course, taught.map(step => step.sentence))
  List.filled_by(taught.size, at => entry(taught[at].sentence, taught[at].new_words, others[at]))
}

fn respectful_unit(course: Course) -> Text {
  end = course.order.steps.size
  saved = course.pile(:respectful)
  entries = saved.map(sentence => entry(sentence, course.order.unfamiliar_words(sentence, end)))
  section("Respectful speech", entries)
}

fn flag_warning(course: Course) -> Text {
  count = course.order.flagged_count().with_noun("flagged sentence is", "flagged sentences are")
  "Draft: {count} left out.\n"
}

fn section(title: Str, entries: [Text]) -> Text {
  "{title}\n{"=".repeat(title.size)}\n\n{entries.join("\n")}"
}

// `read_entries` has to understand this layout, and any that an earlier version left in a folder.
fn entry(sentence: Sentence, new_words: [Word], other_translations: [Text] = []) -> Text {
  also = other_translations.map(translation => "    {also_label}{translation}\n").join("")
  note = if new_words.is_empty() { "Practice" } else { "New: {new_words.join(", ")}" }
  "{sentence.samoan}\n    {sentence.translation}\n{also}    {note}\n"
}

// Reads back what `entry` wrote, as pairs of a Samoan and a translation. A line is known by its
// place, since a sentence's own translation could begin with the label.
pub fn read_entries(lessons: Str) -> Set<(Text, Text)> {
  var found = Set<(Text, Text)>()
  for entry in lessons.lines().split_where(line => line.is_blank()) {
    [samoan, own, ..] = entry else continue
    found.add((Text(samoan.trim()), Text(own.trim())))
    for line in entry[2..] {
      other = line.trim().strip_prefix(also_label) else continue
      found.add((Text(samoan.trim()), Text(other)))
    }
  }

  found
}

const shortage_key = "These words have fewer than {shortage.examples_wanted} usable sentences. "
  + "A sentence is stuck if no order of lessons reaches it one new word at a time."

pub fn words_needed(course: Course) -> Text {
  shortages = shortage.shortages(course)
  if shortages.is_empty() { return "Every word has enough example sentences.\n" }

  var lines: List<List<Text>> = [["Word", "Usable", "Stuck", "As in"]]
  for short in shortages {
    example = "{short.example.samoan} = {short.example.translation}"
    lines.push([short.word, "{short.usable}", "{short.stuck}", example])
  }

  "{shortage_key}\n\n{unicode.format_table(lines, [:left, :right, :right, :left])}"
}

pub fn rows_to_fix(course: Course, sheet: Sheet) -> Text {
  entries = sheet.rows.filter_map(row => {
    latest = try course.corrections.get(row.sentence)
    "Line {row.line} says\n{cells(row.sentence)}and should say\n{cells(latest)}"
  })

  if entries.is_empty() { return "There are no rows to fix.\n" }
  "These rows of sentences.csv have text that was corrected.\n\n{entries.join("\n")}"
}

fn cells(sentence: Sentence) -> Text { "    {sentence.samoan}\n    {sentence.translation}\n" }
