// The saved form of the speaker's decisions. It holds each sentence whole, so that a later edit to
// the spreadsheet can't change what was approved. Words and flags are worked out again on loading.
import json { Json }
import ./course { Course, Pile, reserved_among }
import ./sentence { Sentence }
import ./spelling { Word }

data SavedSentence { samoan: Text, translation: Text }

data SavedCorrection { earlier: SavedSentence, latest: SavedSentence }

// `accepted` is in teaching order. `corrections` is left out of a course that has none.
data Decisions {
  accepted: List<SavedSentence>,
  respectful: List<SavedSentence>,
  rejected: List<SavedSentence>,
  corrections: List<SavedCorrection>? = none,
}

Decisions is Json { is_saved = true }

pub data Unreadable { message: Text }

// `taken_out` has the sentences that were saved as accepted, though their Samoan is respectful.
pub data Resumed { course: Course, taken_out: List<Sentence> = [] }

pub fn encode(course: Course) -> Text {
  corrections = course.corrections.map((earlier, latest) => {
    SavedCorrection { earlier: to_saved(earlier), latest: to_saved(latest) }
  })

  decisions = Decisions {
    accepted: course.order.sentences().map(to_saved),
    respectful: course.pile(:respectful).map(to_saved),
    rejected: course.pile(:rejected).map(to_saved),
    corrections: if corrections.is_empty() { none } else { corrections },
  }

  "{json.pretty(json.encode(decisions))}\n"
}

pub fn decode(saved: [u8], starting: Set<Word>, contributed: [Sentence]) -> Resumed {
  decisions = json.decode_saved<Decisions>(saved) catch e { fail Unreadable { message: "{e}" } }
  accepted = decisions.accepted.map(from_saved)
  respectful = decisions.respectful.map(from_saved)
  rejected = decisions.rejected.map(from_saved)
  decided = accepted + respectful + rejected
  refuse_repeats(decided)
  corrections = read_corrections(decisions.corrections else [], decided)

  var piles = Map<Sentence, Pile>()
  for one in respectful { piles[one] = :respectful }
  for one in rejected { piles[one] = :rejected }
  Resumed {
    course: Course.resume(starting, contributed, accepted, piles, corrections),
    taken_out: reserved_among(piles, accepted).keys(),
  }
}

fn read_corrections(saved: [SavedCorrection], decided: [Sentence]) -> Map<Sentence, Sentence> {
  refuse_repeats(saved.map(one => from_saved(one.earlier)))
  corrections = Map.of(saved, one => (from_saved(one.earlier), from_saved(one.latest)))
  for one in decided + corrections.values() {
    if corrections.has(one) {
      fail Unreadable { message: "\"{one.samoan}\" is still listed after it was corrected" }
    }
  }

  corrections
}

fn refuse_repeats(sentences: [Sentence]) {
  claim succeeds == sentences.all_distinct(one => one)

  var seen = Set<Sentence>()
  for at, one in sentences {
    invariant every other: Sentence { seen.has(other) == sentences[..at].has(other) }

    if seen.has(one) {
      fail Unreadable { message: "\"{one.samoan}\" is listed twice" }
    }

    seen.add(one)
  }
}

fn to_saved(sentence: Sentence) -> SavedSentence {
  SavedSentence { samoan: sentence.samoan, translation: sentence.translation }
}

fn from_saved(saved: SavedSentence) -> Sentence {
  Sentence.new(saved.samoan, saved.translation) catch fault {
    fail Unreadable { message: "\"{saved.samoan}\": {fault.message}" }
  }
}
