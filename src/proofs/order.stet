// Facts about the teaching order that take an induction over its steps.
part of order

spec fn taught_before(steps: [Step], end: Int) -> List<Step> {
  require 0 <= end <= steps.size

  steps[..end].filter(step => step.new_words.size <= 1)
}

proof fn taught_keeps_the_rule(order: Order, end: Int) {
  require 0 <= end <= order.steps.size

  spec taught = taught_before(order.steps, end)
  claim every word: Word {
    if is_met(order.starting, order.steps, end, word) {
      is_read(order.starting, taught, taught.size, word)
    }
  }

  claim every place in 0..taught.size { adds_at_most_one_word(order.starting, taught, place) }

  if end == 0 { return }
  taught_keeps_the_rule(order, end - 1)
  step = order.steps[end - 1]
  earlier = taught_before(order.steps, end - 1)
  if step.new_words.size > 1 {
    prove taught == earlier
  } else {
    prove taught == earlier + [step]
    prove every place in 0..=earlier.size {
      every word: Word {
        if is_read(order.starting, earlier, place, word) {
          is_read(order.starting, taught, place, word)
        }
      }
    }

    prove every word in words_in(step.sentence.samoan) {
      step.new_words.has(word) or is_read(order.starting, taught, earlier.size, word)
    }

    prove adds_at_most_one_word(order.starting, taught, earlier.size)
  }
}

proof fn knowing_more_at_one_step(before: Order, after: Order, from: Int, to: Int) {
  require 0 <= from < before.steps.size, 0 <= to < after.steps.size
  require before.steps[from].sentence.samoan == after.steps[to].sentence.samoan
  require knows_as_much(before, after, from, to)
  claim before.steps[from].is_flagged() or not after.steps[to].is_flagged()
  claim knows_as_much(before, after, from + 1, to + 1)

  still_new = after.steps[to].new_words
  prove every word in still_new { before.steps[from].new_words.has(word) }
  prove if still_new.size > 1 {
    still_new[0] != still_new[1] and before.steps[from].is_flagged()
  }
}

// Take `count` sentences in a row whose Samoan two orders share. If learners come to them in
// `after` knowing all that they knew in `before`, none of those sentences gains a flag, and no word
// is lost.
proof fn knowing_more_flags_nothing(before: Order, after: Order, from: Int, to: Int, count: Int) {
  require count >= 0, 0 <= from <= before.steps.size - count, 0 <= to <= after.steps.size - count
  require every at in from..from + count {
    before.steps[at].sentence.samoan == after.steps[at - from + to].sentence.samoan
  }

  require knows_as_much(before, after, from, to)
  decreases count
  claim knows_as_much(before, after, from + count, to + count)
  claim every at in from..from + count {
    before.steps[at].is_flagged() or not after.steps[at - from + to].is_flagged()
  }

  if count == 0 { return }
  knowing_more_flags_nothing(before, after, from, to, count - 1)
  knowing_more_at_one_step(before, after, from + count - 1, to + count - 1)
}

spec fn knows_as_much(before: Order, after: Order, from: Int, to: Int) -> Bool {
  every word: Word {
    if is_met(before.starting, before.steps, from, word) {
      is_met(after.starting, after.steps, to, word)
    }
  }
}
