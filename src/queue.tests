import ./samples {
  Drawn, as_written, course_of, has_respectful_twin, random_course, said, vocabulary,
}

fn offered(course: Course) -> List<Text> { offers(course).map(offer => offer.sentence.samoan) }

test "only waiting sentences with exactly one unfamiliar word are offered" {
  var course = course_of(["le tama"], ["tama", "sau le teine", "le fale", "le maota", "alu, alu"])
  course.set_status(said("le maota"), :set_aside(each(:rejected, :respectful)))
  expect offered(course) == ["alu, alu", "le fale"]
}

test "the word that unlocks the most others comes first" {
  course =
    course_of([], ["le fale", "le tama", "sau le tama", "alu le tama", "tama, alu", "fale tele"])
  expect offered(course) == ["le tama", "le fale"]
  expect offers(course).map(offer => offer.unlocks.join(" ")) == ["sau alu", "tele"]
}

test "a word isn't unlocked if it can be taught already, or would still be out of reach" {
  course = course_of([], ["le fale", "le tama", "fale tama", "tama sau nei"])
  expect offers(course).all(offer => offer.unlocks.is_empty())
  expect offered(course) == ["le fale", "le tama"]
}

test "a word is neglected after eight sentences without it, and revisiting it is favored" {
  var course = course_of(
    ["le tama", "le a", "le e", "le i", "le o", "le u", "le fa", "le ga"],
    ["le la", "sau le ga", "sau le tama"],
  )
  expect offered(course) == ["le la", "sau le ga", "sau le tama"]

  course.accept(said("le la"), 8)
  expect offered(course) == ["sau le tama", "sau le ga"]
  expect offers(course)[0].revisits == ["tama"]
}

test "a starting word can be neglected, and an unlock counts for more than a revisit" {
  course = course_of(["a", "e", "i", "o", "u", "fa", "ga", "la"], ["le tama", "a sau", "sau nei"])
  expect offered(course) == ["a sau", "le tama"]
  expect offers(course)[1].revisits == ["le"]
}

test "an unlock ties with two revisits, and the earlier row wins" {
  tied: List<Str> = each(["le a tama", "e i sau"], ["e i sau", "le a tama"])
  course = course_of(["a", "e", "i", "o", "u", "fa", "ga", "la", "mo"], tied + ["sau nei"])
  expect offered(course) == tied.map(text => Text(text))
}

test "respectful Samoan isn't offered, even as a repair, and has no part in an unlock" {
  var course = course_of(
    ["sau le maota"],
    ["le maota", "Le maota!", "le tama", "tama afio", "Tama, afio!", "maota tele"],
  )
  expect offers(course).map(offer => offer.unlocks.join(" ")) == ["", "", "afio"]
  for text in ["le maota", "tama afio"] { course.set_status(said(text), :set_aside(:respectful)) }
  expect offered(course) == ["le tama"] and offers(course)[0].unlocks.is_empty()
}

test "a save covers just the same words in the same order, and a rejection just its sentence" {
  sheet = [
    Sentence.new("ʻO le tama.", "The boy."),
    Sentence.new("ʻO le tamā.", "The father."),
    Sentence.new("Le tama.", "The boy."),
    Sentence.new("ʻO le fale.", "The hose."),
    Sentence.new("ʻO le fale.", "The house."),
  ]
  var course = Course.new(vocabulary("ʻo le"), sheet)
  course.set_status(sheet[0], :set_aside(:respectful))
  course.set_status(sheet[3], :set_aside(:rejected))
  expect offers(course).map(offer => offer.sentence) == [sheet[2], sheet[1], sheet[4]]
}

test "an empty course offers nothing" { expect offered(course_of([], [])).is_empty() }

test "a sentence that supplies a flagged one's word is offered first, once, and ahead of it" {
  var course =
    course_of(["le fale", "sau le tama", "alu le tama"], ["le teine", "teine lelei", "fale tama"])
  expect offers(course).map(offer => (offer.sentence, offer.place))
    == [(said("fale tama"), 1), (said("le teine"), 3)]

  course.accept(said("fale tama"), 1)
  expect course.order.flagged_count() == 0
}

test "a repair can't rely on a word that's taught after the flag" {
  course = course_of(["sau le tama", "le fale"], ["fale tama"])
  expect offers(course).map(offer => offer.place) == [2]
}

test "no sentence that fits is passed over, and accepting an offer flags nothing" (
  accepted: List<Drawn>,
  waiting: List<Drawn>,
) {
  var course = Course.new(vocabulary("le"), (accepted + waiting).map(one => one.sentence()))
  for one in accepted { course.set_status(one.sentence(), :accepted(0)) }
  queue = offers(course)
  for sentence in course.waiting() {
    if course.order.unfamiliar_words(sentence, course.order.steps.size).size == 1 {
      expect queue.count(offer => offer.sentence == sentence) == 1
    }
  }

  for offer in queue {
    var after = copy course
    after.accept(offer.sentence, offer.place)
    taught = Set.of(after.order.taught().map(step => step.sentence))
    expect taught.has(offer.sentence)
    expect course.order.taught().all(step => taught.has(step.sentence))
  }
}

// What a learner knows after these sentences, having skipped each with two unknown words.
fn known_after(starting: Set<Word>, sentences: [Sentence]) -> Set<Word> {
  var known = starting
  for sentence in sentences {
    if unknown(sentence, known) is [word] { known.add(word) }
  }

  known
}

fn unknown(sentence: Sentence, known: Set<Word>) -> List<Word> {
  Set.of(as_written(sentence)).difference(known).keys()
}

fn teachable(sentences: [Sentence], known: Set<Word>) -> Set<Word> {
  var found = Set<Word>()
  for sentence in sentences {
    if unknown(sentence, known) is [word] { found.add(word) }
  }

  found
}

// Follows NOTES.md in the slowest way. Of the course, it reads only the texts and the decisions.
fn offers_by_model(course: Course) -> List<Offer> {
  accepted = course.order.sentences()
  waiting = course.sentences.keys().filter(one => {
    not accepted.has(one) and not course.piles.has(one) and not has_respectful_twin(course, one)
  })

  var first = List<Offer>(), taught = List<Sentence>()
  for place, one in accepted {
    known_there = known_after(course.order.starting, accepted[..place])
    missing = unknown(one, known_there)
    if missing.size <= 1 {
      taught.push(one)
      continue
    }

    for sentence in waiting {
      [word] = unknown(sentence, known_there) else continue
      if missing.has(word) and first.all(offer => offer.sentence != sentence) {
        first.push(Offer { sentence, place, word, repairs: one })
      }
    }
  }

  known = known_after(course.order.starting, accepted)
  recent = taught.last_items(8).flat_map(one => as_written(one))
  var rest = List<(Offer, (Int, Int, Int))>()
  for row, sentence in waiting {
    [word] = unknown(sentence, known) else continue
    if first.any(offer => offer.sentence == sentence) { continue }
    afterward = teachable(waiting, known_after(known, [sentence]))
    unlocks = afterward.difference(teachable(waiting, known)).keys()
    words = Set.of(as_written(sentence)).keys()
    revisits = words.filter(one => taught.size >= 8 and known.has(one) and not recent.has(one))
    offer = Offer { sentence, place: accepted.size, word, unlocks, revisits }
    rest.push((offer, (-2 * unlocks.size - revisits.size, words.size, row)))
  }

  first + rest.sorted_by(((_, rank)) => rank).map(((offer, _)) => offer)
}

test "the repairs, the other offers and their ranking match a plain model" (seed: u64) {
  var course = random_course(seed)
  for _ in 0..4 {
    queue = offers(course)
    expect queue == offers_by_model(course)
    if queue.last() is some(offer) { course.accept(offer.sentence, offer.place) }
  }
}
