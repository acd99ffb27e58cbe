// The saved form of the speaker's decisions. It holds each sentence whole, so that a later edit to
// the spreadsheet can't change what was approved. Words and flags are worked out again on loading.
import json { Json }
import ./course { Course, Pile, reserved_among }
import ./sentence { Sentence }
import ./spelling { Word }

data SavedSentence { samoan: Text, translation: Text }

// `accepted` is in teaching order.
data Decisions {
  accepted: List<SavedSentence>,
  respectful: List<SavedSentence>,
  rejected: List<SavedSentence>,
}

Decisions is Json { is_saved = true }

pub data Unreadable { message: Text }

// `taken_out` has the sentences that were saved as accepted, though their Samoan is respectful.
pub data Resumed { course: Course, taken_out: List<Sentence> = [] }

pub fn encode(course: Course) -> Text {
  decisions = Decisions {
    accepted: to_saved(course.order.sentences()),
    respectful: to_saved(course.pile(:respectful)),
    rejected: to_saved(course.pile(:rejected)),
  }

  "{json.pretty(json.encode(decisions))}\n"
}

pub fn decode(saved: [u8], starting: Set<Word>, contributed: [Sentence]) -> Resumed {
  decisions = json.decode_saved<Decisions>(saved) catch e { fail Unreadable { message: "{e}" } }
  accepted = from_saved(decisions.accepted)
  respectful = from_saved(decisions.respectful)
  rejected = from_saved(decisions.rejected)

  refuse_repeats(accepted + respectful + rejected)

  var piles = Map<Sentence, Pile>()
  for one in respectful { piles[one] = :respectful }
  for one in rejected { piles[one] = :rejected }
  Resumed {
    course: Course.resume(starting, contributed, accepted, piles),
    taken_out: reserved_among(piles, accepted).keys(),
  }
}

fn refuse_repeats(sentences: [Sentence]) {
  claim succeeds == sentences.all_distinct(one => one)

  var seen = Set<Sentence>()
  for at, one in sentences {
    invariant every other: Sentence { seen.has(other) == sentences[..at].has(other) }

    if seen.has(one) {
      fail Unreadable { message: "\"{one.samoan}\" is listed twice" }
    }

    seen.add(one)
  }
}

fn to_saved(sentences: [Sentence]) -> List<SavedSentence> {
  sentences.map(one => SavedSentence { samoan: one.samoan, translation: one.translation })
}

fn from_saved(saved: [SavedSentence]) -> List<Sentence> {
  saved.map(one => Sentence.new(one.samoan, one.translation) catch fault {
    fail Unreadable { message: "\"{one.samoan}\": {fault.message}" }
  })
}
