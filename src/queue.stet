// Chooses the sentences to offer next, and ranks them.
import ./course { Course }
import ./order { Order }
import ./sentence { Sentence }
import ./spelling { Word }

// A word is neglected once this many sentences in a row have gone without it.
const neglect_after = 8

const points_per_unlock = 2
const points_per_revisit = 1

// A sentence that would teach `word` if it were accepted at `place`.
pub data Offer {
  sentence: Sentence,
  place: Size,
  word: Word,
  // The flagged sentence that this would go ahead of, if it's a repair.
  repairs: Sentence? = none,
  unlocks: List<Word> = [],
  revisits: List<Word> = [],
}

fn Offer.score(self) -> Int {
  points_per_unlock * @unlocks.size + points_per_revisit * @revisits.size
}

spec fn adds_just_its_word(order: Order, offer: Offer) -> Bool {
  offer.place <= order.steps.size and every word: Word {
    (offer.sentence.words.has(word) and not order.is_familiar(word, offer.place))
      == (word == offer.word)
  }
}

// Returns the repairs, and then the other offers, best first.
pub fn offers(course: Course) -> List<Offer> {
  claim every offer in result { adds_just_its_word(course.order, offer) }
  claim every offer in result { not course.piles.has(offer.sentence) }

  waiting = course.waiting()
  first = repairs(course.order, waiting)
  repairing = Set.of(first.map(offer => offer.sentence))
  first + next_steps(course.order, waiting).filter(offer => not repairing.has(offer.sentence))
}

// A repair goes just ahead of a flagged sentence, and teaches one of the words that it's flagged
// for. The earliest comes first, since mending that often clears the later flags too.
fn repairs(order: Order, waiting: [Sentence]) -> List<Offer> {
  claim every offer in result {
    adds_just_its_word(order, offer) and waiting.has(offer.sentence)
  }

  var found = List<Offer>(), offered = Set<Sentence>()
  for place, step in order.steps {
    if not step.is_flagged() { continue }
    for sentence in waiting {
      if not step.new_words.any(missing => sentence.words.has(missing)) { continue }
      [word] = order.unfamiliar_words(sentence, place) else continue
      if offered.has(sentence) { continue }
      offered.add(sentence)
      found.push(Offer { sentence, place, word, repairs: step.sentence })
    }
  }

  found
}

// These go at the end. A tie goes to the shorter sentence, and then to the earlier one.
fn next_steps(order: Order, waiting: [Sentence]) -> List<Offer> {
  claim every offer in result {
    adds_just_its_word(order, offer) and waiting.has(offer.sentence)
  }

  end = order.steps.size
  unlocked = unlocked_by_each(order, waiting)
  neglected = neglected_words(order)
  var found = List<Offer>()
  for sentence in waiting {
    [word] = order.unfamiliar_words(sentence, end) else continue
    found.push(Offer {
      sentence,
      place: end,
      word,
      unlocks: if unlocked.get(word) is some(words) { words.keys() } else { [] },
      revisits: sentence.words.filter(other => neglected.has(other)),
    })
  }

  found.sort_by(offer => (-offer.score(), offer.sentence.words.size))
  found
}

// For each word that can be taught now, finds those that can't yet, but could straight after it.
fn unlocked_by_each(order: Order, waiting: [Sentence]) -> Map<Word, Set<Word>> {
  unfamiliar = waiting.map(sentence => order.unfamiliar_words(sentence, order.steps.size))
  var unlocked = Map<Word, Set<Word>>()
  for words in unfamiliar {
    if words is [word] { unlocked[word] = Set() }
  }

  for words in unfamiliar {
    [first, second] = words else continue
    if unlocked.has(first) and unlocked.has(second) { continue }
    if edit unlocked.get(first) is some(others) { others.add(second) }
    if edit unlocked.get(second) is some(others) { others.add(first) }
  }

  unlocked
}

fn neglected_words(order: Order) -> Set<Word> {
  taught = order.taught()
  if taught.size < neglect_after { return Set() }
  introduced = Set.of(taught.flat_map(step => step.new_words))
  recent = Set.of(taught.last_items(neglect_after).flat_map(step => step.sentence.words))
  order.starting.union(introduced).difference(recent)
}
