// All the contributed sentences, and what the speaker has decided about each.
part correction

import ./order {
  Order, inserting_flags_nothing, same_samoan_has_same_flags, same_start_flags_nothing,
}
import ./sentence { Sentence }
import ./spelling { Word }

// Where a sentence goes if it's kept out of the ordinary lessons.
pub type Pile = rejected | respectful

pub type Status = waiting | accepted(place: Size) | set_aside(Pile)

// `sentences` is in the order that they were contributed. `corrections` leads from each earlier
// text of a corrected sentence to its latest.
pub type Course {
  pub readonly sentences: Set<Sentence>,
  pub readonly order: Order,
  pub readonly piles: Map<Sentence, Pile>,
  pub readonly corrections: Map<Sentence, Sentence> = Map(),
}
  // A sentence that's rejected, or saved for respectful speech, is never in the lessons.
  claim every step in @order.steps { not @piles.has(step.sentence) }

  // Nor is the Samoan of a respectful one, whatever its capitals, punctuation or translation.
  claim every step in @order.steps {
    every saved, pile in @piles {
      if pile is :respectful { step.sentence.wording != saved.wording }
    }
  }

  // No sentence is accepted twice.
  claim @order.steps.all_distinct(step => step.sentence)

  // Every decided sentence is in `sentences`, which is what the piles are listed and saved from.
  claim every step in @order.steps { @sentences.has(step.sentence) }
  claim every sentence, _ in @piles { @sentences.has(sentence) }

  // Text that was corrected is no sentence of the course, and no row is read as it.
  claim every earlier, _ in @corrections { not @sentences.has(earlier) }
  claim every _, current in @corrections { not @corrections.has(current) }

pub type Refusal = already_accepted | reserved | too_many_new(List<Word>)

// A sentence is reserved while another with the same Samoan is saved as respectful.
pub spec fn is_reserved(piles: Map<Sentence, Pile>, sentence: Sentence) -> Bool {
  any saved, pile in piles {
    pile is :respectful and saved != sentence and saved.wording == sentence.wording
  }
}

pub fn reserved_among(piles: Map<Sentence, Pile>, sentences: [Sentence]) -> Set<Sentence> {
  claim every one: Sentence {
    result.has(one) == (sentences.has(one) and is_reserved(piles, one))
  }

  respectful = piles.keys().filter(saved => piles.get(saved) == :respectful)
  by_wording = respectful.group_by(saved => saved.wording)
  prove every wording, same in by_wording {
    every saved: Sentence {
      same.has(saved) == (respectful.has(saved) and saved.wording == wording)
    }
  }

  prove every one in sentences {
    (by_wording.get(one.wording) is some(same) and same.any(saved => saved != one))
      == is_reserved(piles, one)
  }

  Set.of(sentences.filter(one => {
    by_wording.get(one.wording) is some(same) and same.any(saved => saved != one)
  }))
}

pub fn reserves(piles: Map<Sentence, Pile>, sentence: Sentence) -> Bool {
  claim result == is_reserved(piles, sentence)

  reserved_among(piles, [sentence]).has(sentence)
}

pub fn Course.new(starting: Set<Word>, contributed: [Sentence]) -> Course {
  Course.resume(starting, contributed, [], Map(), Map())
}

// A sentence that's been decided stays in the course, even if it's no longer contributed. An
// accepted one that's reserved waits again. A contribution that was corrected has its latest text.
pub fn Course.resume(
  starting: Set<Word>,
  contributed: [Sentence],
  accepted: [Sentence],
  piles: Map<Sentence, Pile>,
  corrections: Map<Sentence, Sentence>,
) -> Course {
  require every sentence in accepted { not piles.has(sentence) and not corrections.has(sentence) }
  require every sentence, _ in piles { not corrections.has(sentence) }
  require every _, current in corrections { not corrections.has(current) }
  proved require accepted.all_distinct(sentence => sentence)
  claim result.order.starting == starting and result.piles == piles
  claim result.corrections == corrections
  claim result.order.sentences() == accepted.filter(sentence => not is_reserved(piles, sentence))
  claim every sentence in accepted { result.sentences.has(sentence) }
  claim every text in contributed { result.sentences.has(latest(corrections, text)) }

  sentences = Set.of(contributed.map(text => latest(corrections, text)) + accepted + piles.keys())
  reserved = reserved_among(piles, accepted)
  kept = accepted.filter(sentence => not reserved.has(sentence))
  Course { sentences, order: Order.new(copy starting, kept), piles: copy piles, corrections }
}

pub fn Course.status(self, sentence: Sentence) -> Status {
  if @order.place_of(sentence) is some(place) { return :accepted(place) }
  if @piles.get(sentence) is some(pile) { :set_aside(pile) } else { :waiting }
}

pub spec fn Course.is_waiting(self, sentence: Sentence) -> Bool {
  @sentences.has(sentence)
    and not @piles.has(sentence)
    and every step in @order.steps { step.sentence != sentence }
}

pub fn Course.waiting(self) -> List<Sentence> {
  claim every sentence: Sentence { result.has(sentence) == @is_waiting(sentence) }
  claim result.all_distinct(sentence => sentence)

  accepted = Set.of(@order.sentences())
  @sentences.keys().filter(sentence => not accepted.has(sentence) and not @piles.has(sentence))
}

pub spec fn Course.is_candidate(self, sentence: Sentence) -> Bool {
  @is_waiting(sentence) and not is_reserved(@piles, sentence)
}

// Returns the waiting sentences that may go in the lessons, once their words allow it.
pub fn Course.candidates(self) -> List<Sentence> {
  claim every sentence: Sentence { result.has(sentence) == @is_candidate(sentence) }
  claim result.all_distinct(sentence => sentence)

  var found = @waiting()
  reserved = reserved_among(@piles, found)
  found.retain(sentence => not reserved.has(sentence))
  found
}

pub fn Course.pile(self, pile: Pile) -> List<Sentence> {
  claim every sentence: Sentence { result.has(sentence) == (@piles.get(sentence) == pile) }

  @sentences.keys().filter(sentence => @piles.get(sentence) == pile)
}

// Puts the sentence in the lessons, ahead of the one that's now at `place`.
pub fn Course.accept(edit self, sentence: Sentence, place: Size) {
  require @sentences.has(sentence), place <= @order.steps.size
  claim succeeds
    == ((old @order).place_of(sentence) is none
      and not is_reserved(old @piles, sentence)
      and (old @order).unfamiliar_words(sentence, place).size <= 1)
  claim if succeeds { @order.steps[place].sentence == sentence } else { identical(self, old self) }

  // Nothing else that was decided changes.
  spec before = (old @order).sentences()
  claim if succeeds {
    @order.sentences() == before[..place] + [sentence] + before[place..]
  }

  claim @order.starting == old @order.starting and identical(@sentences, old @sentences)
  claim identical(@corrections, old @corrections)
  claim every other: Sentence {
    other == sentence or @piles.get(other) == (old @piles).get(other)
  }

  // The sentence is taught, and so is every one that was taught before.
  claim if succeeds { not @order.steps[place].is_flagged() }
  claim if succeeds {
    every at, step in old @order.steps {
      step.is_flagged() or not @order.steps[if at < place { at } else { at + 1 }].is_flagged()
    }
  }

  if @order.place_of(sentence) is not none { fail Refusal.already_accepted }
  if reserves(@piles, sentence) { fail Refusal.reserved }
  new_words = @order.unfamiliar_words(sentence, place)
  if new_words.size > 1 { fail Refusal.too_many_new(new_words) }
  @set_status(sentence, :accepted(place))
  proof inserting_flags_nothing(old @order, @order, sentence, place)
}

// Whether `accepted` leaves its place when `moved` is given this status.
pub fn is_displaced(accepted: Sentence, moved: Sentence, status: Status) -> Bool {
  accepted == moved or (status is :set_aside(:respectful) and accepted.wording == moved.wording)
}

// Moves a sentence from wherever it is, and works out every flag again. Unlike `accept`, this can
// put a sentence where it's flagged, as undoing its removal has to.
pub fn Course.set_status(edit self, sentence: Sentence, status: Status) {
  require @sentences.has(sentence)
  require status is not :accepted(_) or not reserves(@piles, sentence)

  // Saving it as respectful takes its Samoan out of the lessons. The other accepted sentences stay,
  // in the same order, with the same starting vocabulary.
  spec others = (old @order).sentences().filter(other => {
    if status is :set_aside(:respectful) {
      other.wording != sentence.wording
    } else {
      other != sentence
    }
  })

  claim @order.sentences()
    == if status is :accepted(place) {
      others[..place] + [sentence] + others[place..]
    } else {
      others
    }

  claim @order.starting == old @order.starting and identical(@sentences, old @sentences)
  claim identical(@corrections, old @corrections)
  claim if status is :set_aside(pile) {
    @piles.get(sentence) == pile
  } else {
    not @piles.has(sentence)
  }

  claim every other: Sentence {
    other == sentence or @piles.get(other) == (old @piles).get(other)
  }

  // Removing sentences flags none ahead of the first of them.
  spec ahead = (old @order).sentences().find_where(other => is_displaced(other, sentence, status))
    else others.size
  claim if status is not :accepted(_) {
    every at in 0..ahead {
      (old @order).steps[at].is_flagged() or not @order.steps[at].is_flagged()
    }
  }

  var accepted = @order.sentences().filter(other => not is_displaced(other, sentence, status))
  prove accepted.all_distinct(one => one)
  prove accepted[..ahead] == @order.sentences()[..ahead]
  _ = @piles.swap_remove(sentence)
  match status {
    :waiting => {}
    :accepted(place) => accepted.insert(place, sentence)
    :set_aside(pile) => @piles[sentence] = pile
  }

  // A save has displaced its own Samoan, and a sentence that's accepted isn't reserved.
  prove every one in accepted {
    every saved, pile in @piles {
      if pile is :respectful { one.wording != saved.wording }
    }
  }

  @order = Order.new(@order.starting, accepted)
  proof same_start_flags_nothing(old @order, @order, if status is :accepted(_) { 0 } else { ahead })
}
