// The rows of the spreadsheet as they were read, which corrections leave as they are.
import ./course { Course }
import ./sentence { Sentence }

// `line` is the line where the row starts.
pub data SheetRow { line: Int, sentence: Sentence }

// The fields are shared, since the interface's state is copied at every key.
pub type Sheet { pub readonly rows: Frozen<List<SheetRow>>, texts: Frozen<Set<Sentence>> }

pub fn Sheet.new(take rows: List<SheetRow>) -> Sheet {
  texts = Set.of(rows.map(row => row.sentence))
  Sheet { rows: Frozen.of(rows), texts: Frozen.of(texts) }
}

pub fn Sheet.sentences(self) -> List<Sentence> { @rows.map(row => row.sentence) }

// Returns the decided sentences that no row gives, by their latest text or an earlier one.
pub fn Sheet.missing(self, course: Course) -> Set<Sentence> {
  var found = Set<Sentence>()
  for step in course.order.steps {
    if not @texts.has(step.sentence) { found.add(step.sentence) }
  }

  for sentence, _ in course.piles {
    if not @texts.has(sentence) { found.add(sentence) }
  }

  for earlier, latest in course.corrections {
    if @texts.has(earlier) { found.swap_remove(latest) }
  }

  found
}

// Returns, for each sentence, the other translations that the rows give for exactly its Samoan, in
// the rows' order. A row is read as its latest text, and gives nothing if that's been set aside.
pub fn Sheet.other_translations(self, course: Course, sentences: [Sentence]) -> List<List<Text>> {
  var by_samoan = Map.of(sentences, one => (one.samoan, Set<Text>()))
  for row in @rows {
    given = course.corrections.get(row.sentence) else row.sentence
    if edit by_samoan.get(given.samoan) is some(translations) and not course.piles.has(given) {
      translations.add(given.translation)
    }
  }

  sentences.map(one => {
    translations = by_samoan.get(one.samoan) else panic("every sentence's Samoan is a key")
    translations.keys().filter(translation => translation != one.translation)
  })
}
