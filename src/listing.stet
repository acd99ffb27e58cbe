// The tabs, and the items that each one lists.
import ./course { Course, Status, reserved_among }
import ./order { Order, Step }
import ./queue { Offer }
import ./report { sentences_per_lesson }
import ./sentence { Sentence }
import ./shortage { Shortage }
import ./spelling { Word }

const empty_queue = "No waiting sentence has just one unfamiliar word. "
  + "Press 3 to look for practice sentences, or 6 for the words that need more examples. "
  + "Samoan that's saved as respectful is never offered."

pub table Tab | key: Char | title: Str     | if_empty: Str {
  queue       | '1'       | "Queue"        | empty_queue
  lessons     | '2'       | "Lessons"      | "No sentence has been accepted yet."
  waiting     | '3'       | "Waiting"      | "No sentence is waiting."
  respectful  | '4'       | "Respectful"   | "Nothing has been saved for respectful speech."
  rejected    | '5'       | "Rejected"     | "Nothing has been rejected."
  words       | '6'       | "Words needed" | "Every word has enough example sentences."
}

pub table tab_of(status: Status) -> Tab {
  :waiting                => :waiting
  :accepted(_)            => :lessons
  :set_aside(:rejected)   => :rejected
  :set_aside(:respectful) => :respectful
}

// One line of a tab. A "row" is always one of the sheet's.
pub type Item =
  | offer(Offer)
  | taught(Step, lesson: Size)
  | flagged(Step)
  | unplaced(Sentence, new_words: List<Word>)
  | reserved(Sentence, new_words: List<Word>)
  | word(Shortage)

// Returns the sentence that a key acts on when this item is selected.
pub fn Item.sentence(self) -> Sentence? {
  if self is :word(_) { none } else { @shown_sentence() }
}

// A word's item shows an example, which can be corrected there, but not otherwise decided.
pub fn Item.shown_sentence(self) -> Sentence {
  match self {
    :offer(offer) => offer.sentence
    :taught(step, _) | :flagged(step) => step.sentence
    :unplaced(sentence, _) | :reserved(sentence, _) => sentence
    :word(short) => short.example
  }
}

pub fn items(course: Course, tab: Tab) -> List<Item> {
  match tab {
    :queue => queue.offers(course).map(offer => Item.offer(offer))
    :lessons => lesson_items(course.order)
    :waiting => unplaced_items(course, course.waiting())
    :respectful => unplaced_items(course, course.pile(:respectful))
    :rejected => unplaced_items(course, course.pile(:rejected))
    :words => shortage.shortages(course).map(short => Item.word(short))
  }
}

fn lesson_items(order: Order) -> List<Item> {
  var listed = List<Item>(), taught_count: Size = 0
  for step in order.steps {
    if step.is_flagged() {
      listed.push(:flagged(step))
    } else {
      listed.push(:taught(step, taught_count / sentences_per_lesson + 1))
      taught_count += 1
    }
  }

  listed
}

// Repairs come first, as offers, so that they go to the same place as from the queue. Of the rest,
// those with the fewest new words come first, so practice sentences are at the top.
fn unplaced_items(course: Course, sentences: [Sentence]) -> List<Item> {
  order = course.order
  reserved = reserved_among(course.piles, sentences)
  repairs = queue.repairs(order, sentences.filter(one => not reserved.has(one)))
  repairing = Set.of(repairs.map(offer => offer.sentence))
  others = sentences
    .filter(one => not repairing.has(one))
    .map(one => (one, order.unfamiliar_words(one, order.steps.size)))
    .sorted_by(((_, new_words)) => new_words.size)
    .map(((one, new_words)) => {
      if reserved.has(one) { Item.reserved(one, new_words) } else { Item.unplaced(one, new_words) }
    })

  repairs.map(offer => Item.offer(offer)) + others
}
