// A correction that's being typed, and what it would do to the course.
import extra/tui
import ./contributions
import ./course { Course, Merge, reserves }
import ./order { Order }
import ./queue
import ./sentence { Sentence }
import ./spelling { Word }

// `refusal` says why Enter last refused it.
pub type Draft {
  pub readonly sentence: Sentence,
  pub samoan: tui.Editor,
  pub translation: tui.Editor,
  pub refusal: Text? = none,
}

pub fn Draft.new(sentence: Sentence) -> Draft {
  Draft {
    sentence,
    samoan: tui.Editor.with_text(sentence.samoan, []),
    translation: tui.Editor.with_text(sentence.translation, []),
  }
}

// Makes the plain vowel before the Samoan's cursor long, or returns false if there's none.
pub fn Draft.lengthen_vowel(edit self) -> Bool {
  before = @samoan.before_cursor
  at = "aeiouAEIOU".bytes.find(before.bytes.last() else return false) else return false
  _ = @samoan.replace(before.size - 1, before.size, "{"āēīōūĀĒĪŌŪ".char_list()[at]}")
  true
}

// Unlike the preview, this is none for any text that Enter would refuse.
pub fn Draft.merge(self, course: Course) -> Merge? {
  text = contributions.read_row(@samoan.text(), @translation.text()) catch _ { return none }
  course.merge_if_corrected(@sentence, text)
}

pub data Preview { new_words: List<Word>, flagged_count: Size }

// This goes on through what Enter would refuse, such as a glottal stop whose vowel is still to be
// typed. It's none only if there are no words.
pub fn Draft.preview(self, course: Course) -> Preview? {
  samoan = @samoan.text()
  text = Sentence.new(samoan, @translation.text()) catch _ {
    Sentence.new(samoan, @sentence.translation) catch _ { return none }
  }

  order = course.order_if_corrected(@sentence, text)
  place = course.order.place_of(@sentence)
    else order.place_of(text)
    else @place_if_accepted(course, order, text)
  Preview { new_words: order.unfamiliar_words(text, place), flagged_count: order.flagged_count() }
}

// A repair's new word is the one that it would teach ahead of the flag, as on its tab.
fn Draft.place_if_accepted(self, course: Course, order: Order, text: Sentence) -> Size {
  other_piles = course.piles.filter((other, _) => other != @sentence)
  if reserves(other_piles, text) { return order.steps.size }
  queue.repairs(order, [text]).first()?.place else order.steps.size
}
