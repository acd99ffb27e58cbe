// Facts about the teaching order that take an induction over its steps.
part of order

spec fn taught_before(steps: [Step], end: Int) -> List<Step> {
  require 0 <= end <= steps.size

  steps[..end].filter(step => step.new_words.size <= 1)
}

proof fn taught_keeps_the_rule(order: Order, end: Int) {
  require 0 <= end <= order.steps.size

  spec taught = taught_before(order.steps, end)
  claim every word: Word {
    if is_met(order.starting, order.steps, end, word) {
      is_read(order.starting, taught, taught.size, word)
    }
  }

  claim every place in 0..taught.size { adds_at_most_one_word(order.starting, taught, place) }

  if end == 0 { return }
  taught_keeps_the_rule(order, end - 1)
  step = order.steps[end - 1]
  earlier = taught_before(order.steps, end - 1)
  if step.new_words.size > 1 {
    prove taught == earlier
  } else {
    prove taught == earlier + [step]
    prove every place in 0..=earlier.size {
      every word: Word {
        if is_read(order.starting, earlier, place, word) {
          is_read(order.starting, taught, place, word)
        }
      }
    }

    prove every word in words_in(step.sentence.samoan) {
      step.new_words.has(word) or is_read(order.starting, taught, earlier.size, word)
    }

    prove adds_at_most_one_word(order.starting, taught, earlier.size)
  }
}
