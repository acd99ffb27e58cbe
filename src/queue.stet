// Chooses the sentences to offer next, and ranks them.
import ./course { Course }
import ./order { Order, is_met }
import ./sentence { Sentence }
import ./spelling { Word }

// A word is neglected once this many sentences in a row have gone without it.
const neglect_after = 8

const points_per_unlock = 2
const points_per_revisit = 1

// A sentence that would teach `word` if it were accepted at `place`.
pub data Offer {
  sentence: Sentence,
  place: Size,
  word: Word,
  // The flagged sentence that this would go ahead of, if it's a repair.
  repairs: Sentence? = none,
  unlocks: List<Word> = [],
  revisits: List<Word> = [],
}

fn Offer.score(self) -> Int {
  points_per_unlock * @unlocks.size + points_per_revisit * @revisits.size
}

spec fn adds_just_its_word(order: Order, offer: Offer) -> Bool {
  offer.place <= order.steps.size and every word: Word {
    (offer.sentence.words.has(word) and not order.is_familiar(word, offer.place))
      == (word == offer.word)
  }
}

// Whether the sentence has exactly one word that a learner hasn't met before `place`.
spec fn fits(order: Order, sentence: Sentence, place: Int) -> Bool {
  sentence.words.count(word => not is_met(order.starting, order.steps, place, word)) == 1
}

// Whether the step at `place` is flagged, and the sentence could go ahead of it to supply a word.
spec fn helps(order: Order, sentence: Sentence, place: Int) -> Bool {
  0 <= place < order.steps.size
    and order.steps[place].new_words.size > 1
    and fits(order, sentence, place)
    and any missing in order.steps[place].new_words { sentence.words.has(missing) }
}

spec fn is_offered_by(offers: [Offer], sentence: Sentence, place: Int) -> Bool {
  any offer in offers { offer.sentence == sentence and offer.place <= place }
}

// Earlier places come first, and at one place, higher scores.
spec fn is_ranked(offers: [Offer]) -> Bool {
  every i, later in offers {
    every j in 0..i {
      offers[j].place < later.place
        or (offers[j].place == later.place and points(offers[j]) >= points(later))
    }
  }
}

spec fn points(offer: Offer) -> Int { 2 * offer.unlocks.size + offer.revisits.size }

// Returns the repairs, and then the other offers, best first.
pub fn offers(course: Course) -> List<Offer> {
  claim every offer in result { adds_just_its_word(course.order, offer) }
  claim every offer in result { course.is_candidate(offer.sentence) }
  claim result.all_distinct(offer => offer.sentence)

  // A repair helps the sentence that it goes ahead of, and any other offer goes at the end.
  spec end = course.order.steps.size
  claim every offer in result {
    if offer.repairs is none {
      offer.place == end
    } else {
      helps(course.order, offer.sentence, offer.place)
    }
  }

  // No sentence that fits at the end is passed over.
  claim every sentence: Sentence {
    if course.is_candidate(sentence) and fits(course.order, sentence, end) {
      any offer in result { offer.sentence == sentence }
    }
  }

  // Every repair is offered, no later than the first flagged sentence that it helps.
  claim every sentence: Sentence {
    every place in 0..end {
      if course.is_candidate(sentence) and helps(course.order, sentence, place) {
        is_offered_by(result, sentence, place)
      }
    }
  }

  claim is_ranked(result)

  waiting = course.candidates()
  first = repairs(course.order, waiting)
  repairing = Set.of(first.map(offer => offer.sentence))
  first + next_steps(course.order, waiting).filter(offer => not repairing.has(offer.sentence))
}

// A repair goes just ahead of a flagged sentence, and teaches one of the words that it's flagged
// for. The earliest comes first, since mending that often clears the later flags too.
pub fn repairs(order: Order, unplaced: [Sentence]) -> List<Offer> {
  claim every offer in result {
    adds_just_its_word(order, offer) and unplaced.has(offer.sentence)
  }

  claim every offer in result {
    offer.repairs is not none and helps(order, offer.sentence, offer.place)
  }

  claim result.all_distinct(offer => offer.sentence)
  claim is_ranked(result)
  claim every sentence in unplaced {
    every place in 0..order.steps.size {
      if helps(order, sentence, place) { is_offered_by(result, sentence, place) }
    }
  }

  var found = List<Offer>(), offered = Set<Sentence>()
  for place, step in order.steps {
    invariant every offer in found { offered.has(offer.sentence) and offer.place < place }
    invariant every one in offered { is_offered_by(found, one, place) }
    invariant every one in unplaced {
      every earlier in 0..place {
        if helps(order, one, earlier) { is_offered_by(found, one, earlier) }
      }
    }

    if not step.is_flagged() { continue }
    for at, sentence in unplaced {
      invariant every offer in found { offered.has(offer.sentence) and offer.place <= place }
      invariant every one in offered { is_offered_by(found, one, place) }
      invariant every one in unplaced {
        every earlier in 0..place {
          if helps(order, one, earlier) { is_offered_by(found, one, earlier) }
        }
      }

      invariant every one in unplaced[..at] {
        if helps(order, one, place) { offered.has(one) }
      }

      if not step.new_words.any(missing => sentence.words.has(missing)) { continue }
      [word] = order.unfamiliar_words(sentence, place) else continue
      if offered.has(sentence) { continue }
      offered.add(sentence)
      found.push(Offer { sentence, place, word, repairs: step.sentence })
    }
  }

  found
}

// These go at the end. A tie goes to the shorter sentence, and then to the earlier one.
fn next_steps(order: Order, waiting: [Sentence]) -> List<Offer> {
  claim every offer in result {
    adds_just_its_word(order, offer) and waiting.has(offer.sentence)
  }

  claim every offer in result { offer.repairs is none and offer.place == order.steps.size }
  claim if waiting.all_distinct(sentence => sentence) {
    result.all_distinct(offer => offer.sentence)
  }

  claim is_ranked(result)
  claim every sentence in waiting {
    if fits(order, sentence, order.steps.size) {
      any offer in result { offer.sentence == sentence }
    }
  }

  end = order.steps.size
  unlocked = unlocked_by_each(order, waiting)
  neglected = neglected_words(order)
  var found = List<Offer>()
  for sentence in waiting {
    [word] = order.unfamiliar_words(sentence, end) else continue
    found.push(Offer {
      sentence,
      place: end,
      word,
      unlocks: if unlocked.get(word) is some(words) { words.keys() } else { [] },
      revisits: sentence.words.filter(other => neglected.has(other)),
    })
  }

  found.sort_by(offer => (-offer.score(), offer.sentence.words.size))
  found
}

// For each word that can be taught now, finds those that can't yet, but could straight after it.
fn unlocked_by_each(order: Order, waiting: [Sentence]) -> Map<Word, Set<Word>> {
  unfamiliar = waiting.map(sentence => order.unfamiliar_words(sentence, order.steps.size))
  var unlocked = Map<Word, Set<Word>>()
  for words in unfamiliar {
    if words is [word] { unlocked[word] = Set() }
  }

  for words in unfamiliar {
    [first, second] = words else continue
    if unlocked.has(first) and unlocked.has(second) { continue }
    if edit unlocked.get(first) is some(others) { others.add(second) }
    if edit unlocked.get(second) is some(others) { others.add(first) }
  }

  unlocked
}

fn neglected_words(order: Order) -> Set<Word> {
  taught = order.taught()
  if taught.size < neglect_after { return Set() }
  introduced = Set.of(taught.flat_map(step => step.new_words))
  recent = Set.of(taught.last_items(neglect_after).flat_map(step => step.sentence.words))
  order.starting.union(introduced).difference(recent)
}
