// Gives a sentence new text, and leaves it where it stands in the course.
part of course

// Why a sentence can't have some text. `retired` holds the sentence that was corrected from it.
pub type Objection = retired(Sentence) | both_decided(other: Status) | respectful

pub fn Course.correct(edit self, sentence: Sentence, text: Sentence) {
  require @sentences.has(sentence), text != sentence
  claim fails
    == (((old @corrections).get(text) is some(owner) and owner != sentence)
      or ((old self).is_decided(sentence) and (old self).is_decided(text))
      or ((old self).is_accepted(sentence) and is_reserved(old @piles, text)))
  claim if fails { identical(self, old self) }

  // The new text takes the place of the old, and no other sentence comes or goes.
  claim if succeeds {
    every one: Sentence {
      @sentences.has(one) == (one == text or (one != sentence and (old @sentences).has(one)))
    }
  }

  // The lessons keep their order, and lose only Samoan that's now respectful.
  spec before = (old @order).sentences()
  spec pile = (old @piles).get(sentence)
  claim @order.starting == old @order.starting
  claim if succeeds {
    @order.sentences()
      == if pile == :respectful {
        before.filter(one => one.wording != text.wording)
      } else {
        before.map(one => if one == sentence { text } else { one })
      }
  }

  // Correcting only a translation takes nothing out, and changes no flag.
  claim if text.samoan == sentence.samoan {
    @order.steps.size == before.size
      and every at, step in old @order.steps { step.is_flagged() == @order.steps[at].is_flagged() }
  }

  claim if succeeds {
    @piles.get(text) == if pile is none { (old @piles).get(text) } else { pile }
  }

  claim every other: Sentence {
    other == sentence or other == text or @piles.get(other) == (old @piles).get(other)
  }

  // No text that was corrected is forgotten, except the one that this sentence goes back to.
  claim if succeeds {
    every one: Sentence {
      @corrections.has(one) == (one != text and (one == sentence or (old @corrections).has(one)))
    }
  }

  // All of its earlier texts are now read as the new one, and other text is read as it was.
  claim if succeeds {
    every one: Sentence {
      latest(@corrections, one)
        == if latest(old @corrections, one) == sentence {
          text
        } else {
          latest(old @corrections, one)
        }
    }
  }

  if @objection(sentence, text) is some(objection) { fail objection }
  prove not (@is_accepted(sentence) and @is_accepted(text))
  @order = @order_if_corrected(sentence, text)
  if @piles.swap_remove(sentence) is some(its_pile) { @piles[text] = its_pile }

  // If the text was there already, the set keeps the earlier of the two.
  @sentences = Set.of(@sentences.map(one => if one == sentence { text } else { one }))
  _ = @corrections.swap_remove(text)
  for _, edit current in @corrections {
    if current == sentence { current = text }
  }

  @corrections[sentence] = text
}

fn Course.objection(self, sentence: Sentence, text: Sentence) -> Objection? {
  if @corrections.get(text) is some(owner) and owner != sentence { return :retired(owner) }
  (own, other) = (@status(sentence), @status(text))
  if own is not :waiting and other is not :waiting { return :both_decided(other) }
  if own is :accepted(_) and reserves(@piles, text) { :respectful } else { none }
}

// Two sentences becoming one: where the other stands, and where the one will.
pub data Merge { other: Status, joined: Status }

// This is none if the correction would be refused, or if no other sentence has the text.
pub fn Course.merge_if_corrected(self, sentence: Sentence, text: Sentence) -> Merge? {
  if text == sentence or not @sentences.has(text) { return none }
  if @objection(sentence, text) is not none { return none }
  (own, other) = (@status(sentence), @status(text))
  Merge { other, joined: if own is :waiting { other } else { own } }
}

// No correction swallows a sentence unless that was foreseen, and no merge is foreseen in vain.
pub proof fn merges_are_foreseen(course: Course, sentence: Sentence, text: Sentence) {
  require course.sentences.has(sentence), text != sentence
  claim if course.merge_if_corrected(sentence, text) returns merge {
    if is_correctable(course, sentence, text) returns is_made {
      (merge is not none) == (is_made and course.sentences.has(text))
    }
  }
}

fn is_correctable(take course: Course, sentence: Sentence, text: Sentence) -> Bool {
  course.correct(sentence, text) catch _ { return false }
  true
}

pub fn Course.order_if_corrected(self, sentence: Sentence, text: Sentence) -> Order {
  claim result.starting == @order.starting
  claim result.sentences()
    == if @piles.get(sentence) == :respectful {
      @order.sentences().filter(one => one.wording != text.wording)
    } else {
      @order.sentences().map(one => if one == sentence { text } else { one })
    }

  claim if not (@is_accepted(sentence) and @is_accepted(text)) {
    result.steps.all_distinct(step => step.sentence)
  }

  claim if text.samoan == sentence.samoan {
    result.steps.size == @order.steps.size
      and every at, step in @order.steps { step.is_flagged() == result.steps[at].is_flagged() }
  }

  accepted = if @piles.get(sentence) == :respectful {
    @order.sentences().filter(one => one.wording != text.wording)
  } else {
    @order.sentences().map(one => if one == sentence { text } else { one })
  }

  corrected = Order.new(@order.starting, accepted)
  if text.samoan == sentence.samoan {
    prove text.wording == sentence.wording
    prove if @piles.get(sentence) == :respectful {
      every one in @order.sentences() { one.wording != text.wording }
    }

    prove if @piles.get(sentence) == :respectful { accepted == @order.sentences() }
    prove accepted.size == @order.steps.size
    prove every at, step in @order.steps { step.sentence.samoan == accepted[at].samoan }
    proof same_samoan_has_same_flags(@order, corrected)
  }

  corrected
}

// What's overwritten when `sentence` is corrected to `text`.
pub type Overwritten {
  sentence: Sentence,
  text: Sentence,
  status: Status,
  // Where the sentence was among the course's sentences, and any other that already had the text.
  positions: List<(Size, Sentence)>,
  // The texts that the sentence had been corrected from.
  earlier: List<Sentence>,
}

pub fn Course.overwritten_by(self, sentence: Sentence, text: Sentence) -> Overwritten {
  var positions = List<(Size, Sentence)>()
  for one in [sentence, text] {
    if @sentences.position(one) is some(at) { positions.push((at, one)) }
  }

  positions.sort_by(((at, _)) => at)
  earlier = @corrections.filter((_, current) => current == sentence).keys()
  Overwritten { sentence, text, status: @status(sentence), positions, earlier }
}

// Takes back the latest correction. Any sentences that it took out of the lessons still wait.
pub fn Course.undo_correction(edit self, overwritten: Overwritten) {
  // If the sentence was waiting, any decision is that of the one that it joined, which keeps it.
  if overwritten.status is not :waiting { @set_status(overwritten.text, :waiting) }

  var sentences = @sentences.keys().filter(one => one != overwritten.text)
  for (at, one) in overwritten.positions { sentences.insert(at, one) }

  var corrections = copy @corrections
  _ = corrections.swap_remove(overwritten.sentence)
  for text in overwritten.earlier { corrections[text] = overwritten.sentence }
  self = Course.resume(@order.starting, sentences, @order.sentences(), @piles, corrections)
  @set_status(overwritten.sentence, overwritten.status)
}

// Returns the sentence that a row with this text stands for.
pub fn latest(corrections: Map<Sentence, Sentence>, text: Sentence) -> Sentence {
  corrections.get(text) else text
}

spec fn Course.is_accepted(self, sentence: Sentence) -> Bool {
  any step in @order.steps { step.sentence == sentence }
}

spec fn Course.is_decided(self, sentence: Sentence) -> Bool {
  @is_accepted(sentence) or @piles.has(sentence)
}
