// The rows of the spreadsheet as they were read, which corrections leave as they are.
import ./course { Course, latest }
import ./sentence { Sentence }

// `line` is the line where the row starts.
pub data SheetRow { line: Int, sentence: Sentence }

// The fields are shared, since the interface's state is copied at every key.
pub type Sheet { pub readonly rows: Frozen<List<SheetRow>>, texts: Frozen<Set<Sentence>> }

pub fn Sheet.new(take rows: List<SheetRow>) -> Sheet {
  texts = Set.of(rows.map(row => row.sentence))
  Sheet { rows: Frozen.of(rows), texts: Frozen.of(texts) }
}

pub fn Sheet.sentences(self) -> List<Sentence> { @rows.map(row => row.sentence) }

// Returns the decided sentences that no row gives, by their latest text or an earlier one.
pub fn Sheet.missing(self, course: Course) -> Set<Sentence> {
  var found = Set<Sentence>()
  for step in course.order.steps {
    if not @texts.has(step.sentence) { found.add(step.sentence) }
  }

  for sentence, _ in course.piles {
    if not @texts.has(sentence) { found.add(sentence) }
  }

  for earlier, current in course.corrections {
    if @texts.has(earlier) { found.swap_remove(current) }
  }

  found
}

// Returns, for each sentence, the other translations that the rows give for exactly its Samoan, in
// the rows' order. A row is read as its latest text, and gives nothing if that's been set aside.
pub fn Sheet.other_translations(self, course: Course, sentences: [Sentence]) -> List<List<Text>> {
  claim result.size == sentences.size
  claim every at, one in sentences {
    every translation: Text {
      result[at].has(translation)
        == (translation != one.translation and gives(@rows, course, one.samoan, translation))
    }
  }

  // No translation is shown twice, counting the sentence's own.
  claim every at, one in sentences {
    result[at].all_distinct(translation => translation) and not result[at].has(one.translation)
  }

  // What the speaker set aside or corrected doesn't reach learners this way either.
  claim every at, one in sentences {
    every unwanted: Sentence {
      if course.piles.has(unwanted) or course.corrections.has(unwanted) {
        unwanted.samoan != one.samoan or not result[at].has(unwanted.translation)
      }
    }
  }

  by_samoan = @translations_by_samoan(course, sentences)
  sentences.map(one => {
    all_but(by_samoan.get(one.samoan) else panic("each Samoan is a key"), one.translation)
  })
}

// This leaves out all other Samoan, since the card asks about a single sentence at every key.
fn Sheet.translations_by_samoan(
  self,
  course: Course,
  sentences: [Sentence],
) -> Map<Text, Set<Text>> {
  claim every one in sentences { result.has(one.samoan) }
  claim every samoan, translations in result {
    every translation: Text {
      translations.has(translation) == gives(@rows, course, samoan, translation)
    }
  }

  var by_samoan = Map.of(sentences, one => (one.samoan, Set<Text>()))
  for at, row in @rows {
    invariant every samoan, translations in by_samoan {
      every translation: Text {
        translations.has(translation) == gives(@rows[..at], course, samoan, translation)
      }
    }

    given = course.corrections.get(row.sentence) else row.sentence
    if edit by_samoan.get(given.samoan) is some(translations) and not course.piles.has(given) {
      translations.add(given.translation)
    }
  }

  by_samoan
}

fn all_but(translations: Set<Text>, own: Text) -> List<Text> {
  claim every one: Text { result.has(one) == (translations.has(one) and one != own) }
  claim result.all_distinct(one => one)

  translations.keys().filter(one => one != own)
}

spec fn gives(rows: [SheetRow], course: Course, samoan: Str, translation: Str) -> Bool {
  any row in rows {
    given = latest(course.corrections, row.sentence)
    given.samoan == samoan and given.translation == translation and not course.piles.has(given)
  }
}
