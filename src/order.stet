// The teaching order: which words each sentence brings in, and which sentences bring in too many.
part proofs/order

import ./sentence { Sentence, words_in }
import ./spelling { Word }

// A sentence at its place in the order, with those of its words that are unfamiliar there.
pub data Step { sentence: Sentence, new_words: List<Word> }

// A flagged step is left out of the lessons, so it teaches nothing.
pub fn Step.is_flagged(self) -> Bool { @new_words.size > 1 }

// `taught_at` has the place of the step that introduces each word.
pub type Order {
  pub readonly starting: Set<Word>,
  pub readonly steps: List<Step> = [],
  taught_at: Map<Word, Size> = Map(),
}
  // A step's new words are just those that a learner hasn't met before it, once each.
  claim every place, step in @steps {
    every word: Word {
      step.new_words.has(word)
        == (step.sentence.words.has(word) and not is_met(@starting, @steps, place, word))
    }
  }
  claim every step in @steps { has_no_repeats(step.new_words) }

  claim every word, place in @taught_at { place < @steps.size and teaches(@steps[place], word) }
  claim every place, step in @steps {
    every word: Word {
      if teaches(step, word) and not @starting.has(word) {
        @taught_at.get(word) is some(first) and first <= place
      }
    }
  }

spec fn has_no_repeats(words: [Word]) -> Bool {
  every i in 0..words.size {
    every j in 0..i { words[i] != words[j] }
  }
}

spec fn teaches(step: Step, word: Word) -> Bool {
  step.new_words.size <= 1 and step.sentence.words.has(word)
}

// Whether a learner has met the word before reaching `place`.
pub spec fn is_met(starting: Set<Word>, steps: [Step], place: Int, word: Word) -> Bool {
  starting.has(word) or any earlier, step in steps { earlier < place and teaches(step, word) }
}

pub fn Order.new(take starting: Set<Word>, sentences: [Sentence]) -> Order {
  claim result.starting == old starting
  claim result.steps.size == sentences.size
  claim every place, step in result.steps { step.sentence == sentences[place] }

  var order = Order { starting }
  for sentence in sentences { order.push(sentence) }
  order
}

fn Order.push(edit self, sentence: Sentence) {
  claim @starting == old @starting
  claim @steps.size == old @steps.size + 1 and @steps[old @steps.size].sentence == sentence
  claim every place, step in old @steps { @steps[place] == step }

  step = Step { sentence, new_words: @unfamiliar_words(sentence, @steps.size) }
  if step.new_words is [word] { @taught_at[word] = @steps.size }
  @steps.push(step)
}

pub fn Order.is_familiar(self, word: Word, place: Size) -> Bool {
  claim result == is_met(@starting, @steps, place, word)

  @starting.has(word) or (@taught_at.get(word) is some(first) and first < place)
}

// Returns the words that the sentence would bring in if it stood at `place`.
pub fn Order.unfamiliar_words(self, sentence: Sentence, place: Size) -> List<Word> {
  claim every word: Word {
    result.has(word) == (sentence.words.has(word) and not is_met(@starting, @steps, place, word))
  }

  claim has_no_repeats(result)
  claim result.size == sentence.words.count(word => not is_met(@starting, @steps, place, word))

  sentence.words.filter(word => not @is_familiar(word, place))
}

pub fn Order.sentences(self) -> List<Sentence> {
  claim result.size == @steps.size
    and every place, step in @steps { result[place] == step.sentence }

  @steps.map(step => step.sentence)
}

pub fn Order.place_of(self, sentence: Sentence) -> Size? {
  claim if result is some(place) {
    place < @steps.size and @steps[place].sentence == sentence
  } else {
    every step in @steps { step.sentence != sentence }
  }

  @steps.find_where(step => step.sentence == sentence)
}

pub fn Order.flagged_count(self) -> Size { @steps.count(step => step.is_flagged()) }

// Returns the steps that learners see.
pub fn Order.taught(self) -> List<Step> {
  // An accepted sentence is taught if it has at most one new word, and otherwise it's flagged.
  claim every step in @steps {
    result.has(step) == (step.new_words.size <= 1) and result.has(step) != step.is_flagged()
  }

  // Nothing else is taught. They keep their order, and none is repeated.
  claim result == @steps.filter(step => step.new_words.size <= 1)

  claim every place in 0..result.size { adds_at_most_one_word(@starting, result, place) }

  proof taught_keeps_the_rule(self, @steps.size)
  @steps.filter(step => not step.is_flagged())
}

// Of any two words in the sentence, a learner started with one, or has read it in an earlier one.
spec fn adds_at_most_one_word(starting: Set<Word>, steps: [Step], place: Int) -> Bool {
  require 0 <= place < steps.size

  written = words_in(steps[place].sentence.samoan)
  every a in written {
    every b in written {
      a == b or is_read(starting, steps, place, a) or is_read(starting, steps, place, b)
    }
  }
}

// This goes by the sentences' Samoan alone, and relies on nothing that was worked out about them.
spec fn is_read(starting: Set<Word>, steps: [Step], place: Int, word: Word) -> Bool {
  starting.has(word)
    or any earlier, step in steps { earlier < place and words_in(step.sentence.samoan).has(word) }
}

// A change to the order flags nothing in the part that's ahead of it.
pub proof fn same_start_flags_nothing(before: Order, after: Order, count: Int) {
  require before.starting == after.starting
  require 0 <= count <= before.steps.size, count <= after.steps.size
  require before.sentences()[..count] == after.sentences()[..count]
  claim every at in 0..count {
    before.steps[at].is_flagged() or not after.steps[at].is_flagged()
  }

  knowing_more_flags_nothing(before, after, 0, 0, count)
}

pub proof fn inserting_flags_nothing(before: Order, after: Order, sentence: Sentence, place: Int) {
  require before.starting == after.starting, 0 <= place <= before.steps.size
  require after.sentences()
    == before.sentences()[..place] + [sentence] + before.sentences()[place..]
  claim every word in after.steps[place].new_words {
    sentence.words.has(word) and not is_met(before.starting, before.steps, place, word)
  }

  claim every at, step in before.steps {
    step.is_flagged() or not after.steps[if at < place { at } else { at + 1 }].is_flagged()
  }

  knowing_more_flags_nothing(before, after, 0, 0, place)
  knowing_more_flags_nothing(before, after, place, place + 1, before.steps.size - place)
}

// Flags don't depend on the translations.
pub proof fn same_samoan_has_same_flags(before: Order, after: Order) {
  require before.starting == after.starting, before.steps.size == after.steps.size
  require every at, step in before.steps { step.sentence.samoan == after.steps[at].sentence.samoan }
  claim every at, step in before.steps { step.is_flagged() == after.steps[at].is_flagged() }

  knowing_more_flags_nothing(before, after, 0, 0, before.steps.size)
  knowing_more_flags_nothing(after, before, 0, 0, before.steps.size)
}
