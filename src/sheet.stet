// The rows of the spreadsheet as they were read, which corrections leave as they are.
import ./course { Course }
import ./sentence { Sentence }

// `line` is the line where the row starts.
pub data SheetRow { line: Int, sentence: Sentence }

// The fields are shared, since the interface's state is copied at every key.
pub type Sheet { pub readonly rows: Frozen<List<SheetRow>>, texts: Frozen<Set<Sentence>> }

pub fn Sheet.new(take rows: List<SheetRow>) -> Sheet {
  texts = Set.of(rows.map(row => row.sentence))
  Sheet { rows: Frozen.of(rows), texts: Frozen.of(texts) }
}

pub fn Sheet.sentences(self) -> List<Sentence> { @rows.map(row => row.sentence) }

// Returns the decided sentences that no row gives, by their latest text or an earlier one.
pub fn Sheet.missing(self, course: Course) -> Set<Sentence> {
  var found = Set<Sentence>()
  for step in course.order.steps {
    if not @texts.has(step.sentence) { found.add(step.sentence) }
  }

  for sentence, _ in course.piles {
    if not @texts.has(sentence) { found.add(sentence) }
  }

  for earlier, latest in course.corrections {
    if @texts.has(earlier) { found.swap_remove(latest) }
  }

  found
}
