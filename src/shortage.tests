import ./course { Pile }
import ./queue
import ./samples {
  Drawn, as_written, course_of, has_respectful_twin, random_course, said, vocabulary,
}

fn listed(course: Course) -> List<Text> {
  shortages(course).map(short => "{short.word} {short.usable} {short.stuck}")
}

test "a word needs three examples, accepted or waiting, unless learners start with it" {
  expect listed(course_of(["le tama"], ["tama", "sau tama", "sau"])) == ["sau 2 0"]
}

test "words that no order reaches come first, however many sentences have them" {
  course = course_of(["le fale"], ["sau tama", "alu tama", "moe tama", "fale tama tele"])
  expect listed(course) == ["tama 0 4", "alu 0 1", "moe 0 1", "sau 0 1", "tele 0 1", "fale 1 1"]
}

test "a repeat, a rejected sentence and a respectful one aren't examples" {
  var course = course_of(["le tama"], ["Le tama!", "tama", "tama le", "maota"])
  expect listed(course) == ["maota 1 0"]
  pile = each(Pile.all)
  for text in ["tama", "maota"] { course.set_status(said(text), :set_aside(pile)) }
  expect listed(course) == ["tama 2 0"]
}

test "sentences that differ only by a repeated word are different examples" {
  texts: [Str] = ["ʻO le tama ma le teine.", "ʻO le tama ma teine.", "ʻO le teine."]
  starting = vocabulary("ʻo le ma tama")
  expect listed(Course.new(starting, samples.all_said(texts[..2]))) == ["teine 2 0"]
  expect listed(Course.new(starting, samples.all_said(texts))).is_empty()
}

test "a flagged sentence that nothing can repair asks for its words" {
  expect listed(course_of(["sau le tama"], [])) == ["sau 0 1", "tama 0 1"]
}

test "a word has no usable example just if accepting every offer never teaches it" (
  drawn: List<Drawn>,
) {
  var course = Course.new(vocabulary("le"), drawn.map(one => one.sentence()))
  unreachable = shortages(course).filter(short => short.usable == 0).map(short => short.word)
  while queue.offers(course).first() is some(offer) { course.accept(offer.sentence, offer.place) }
  end = course.order.steps.size
  untaught = course.waiting().flat_map(sentence => course.order.unfamiliar_words(sentence, end))
  expect Set.of(unreachable) == Set.of(untaught)
}

// Follows NOTES.md in the slowest way, and gives what `listed` should.
fn listed_by_model(course: Course) -> List<Text> {
  var examples = List<List<Word>>()
  for sentence in course.sentences {
    if course.piles.has(sentence) or has_respectful_twin(course, sentence) { continue }
    examples.push_unique(as_written(sentence))
  }

  // A round that reaches nothing more is the last that could, so this many are enough.
  var known = course.order.starting, reached = List<List<Word>>()
  for _ in examples {
    for example in examples {
      if Set.of(example).difference(known).size > 1 { continue }
      known.extend(example)
      reached.push_unique(example)
    }
  }

  var rows = List<(Int, Int, Word)>()
  for word in Set.of(examples.flat_map(example => example)).difference(course.order.starting) {
    usable = reached.count(example => example.has(word))
    stuck = examples.count(example => example.has(word)) - usable
    if usable < 3 { rows.push((usable, -stuck, word)) }
  }

  rows.sorted().map(((usable, minus_stuck, word)) => "{word} {usable} {-minus_stuck}")
}

test "the words needed, their counts and their order match a plain model" (seed: u64) {
  course = random_course(seed)
  expect listed(course) == listed_by_model(course)
  for short in shortages(course) {
    expect as_written(short.example).has(short.word) and not course.piles.has(short.example)
  }
}
