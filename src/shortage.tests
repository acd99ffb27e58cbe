import ./course { Pile }
import ./queue
import ./samples { Drawn, course_of, said, vocabulary }

fn listed(course: Course) -> List<Text> {
  shortages(course).map(short => "{short.word} {short.usable} {short.stuck}")
}

test "a word needs three examples, accepted or waiting, unless learners start with it" {
  expect listed(course_of(["le tama"], ["tama", "sau tama", "sau"])) == ["sau 2 0"]
}

test "words that no order reaches come first, however many sentences have them" {
  course = course_of(["le fale"], ["sau tama", "alu tama", "moe tama", "fale tama tele"])
  expect listed(course) == ["tama 0 4", "alu 0 1", "moe 0 1", "sau 0 1", "tele 0 1", "fale 1 1"]
}

test "a repeat, a rejected sentence and a respectful one aren't examples" {
  var course = course_of(["le tama"], ["Le tama!", "tama", "tama le", "maota"])
  expect listed(course) == ["maota 1 0"]
  pile = each(Pile.all)
  for text in ["tama", "maota"] { course.set_status(said(text), :set_aside(pile)) }
  expect listed(course) == ["tama 2 0"]
}

test "a flagged sentence that nothing can repair asks for its words" {
  expect listed(course_of(["sau le tama"], [])) == ["sau 0 1", "tama 0 1"]
}

test "a word has no usable example just if accepting every offer never teaches it" (
  drawn: List<Drawn>,
) {
  var course = Course.new(vocabulary("le"), drawn.map(one => one.sentence()))
  unreachable = shortages(course).filter(short => short.usable == 0).map(short => short.word)
  while queue.offers(course).first() is some(offer) { course.accept(offer.sentence, offer.place) }
  end = course.order.steps.size
  untaught = course.waiting().flat_map(sentence => course.order.unfamiliar_words(sentence, end))
  expect Set.of(unreachable) == Set.of(untaught)
}
