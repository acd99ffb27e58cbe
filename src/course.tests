import ./samples { all_said, course_of, said, vocabulary }

fn flagged(course: Course) -> List<Text> {
  course.order.steps.filter(step => step.is_flagged()).map(step => step.sentence.samoan)
}

test "a sentence is accepted only once, and only with at most one new word" {
  var course = course_of([], ["le tama", "sau le tama", "tama"])
  expect course.accept(said("sau le tama"), 0) fails :too_many_new(["sau", "tama"])
  course.accept(said("le tama"), 0)
  expect course.accept(said("le tama"), 1) fails :already_accepted
  expect course.accept(said("sau le tama"), 0) fails :too_many_new(_)
  course.accept(said("sau le tama"), 1)
  course.accept(said("tama"), 2)
  expect course.waiting().is_empty() and flagged(course).is_empty()
}

test "knowing a word doesn't make one with other marks familiar" {
  var course = course_of(["le tama", "sau le tama"], ["sa'u tamā"])
  expect course.accept(said("sa'u tamā"), 2) fails :too_many_new(["saʻu", "tamā"])
}

test "removing a sentence flags the later ones that break, and no others" {
  var course = course_of(["le tama", "sau le tama", "le fale", "sau le teine", "tama"], [])
  status: Status = each(:waiting, :set_aside(:rejected), :set_aside(:respectful))
  course.set_status(said("le tama"), status)
  expect course.status(said("le tama")) == status
  expect flagged(course) == ["sau le tama", "sau le teine"]

  course.accept(said("le tama"), 0)
  expect flagged(course).is_empty() and course.piles.is_empty()
}

test "a later sentence can take over a removed sentence's word" {
  var course = course_of(["le tama", "tama", "sau le tama"], [])
  course.set_status(said("le tama"), :waiting)
  expect flagged(course).is_empty() and course.order.steps[0].new_words == ["tama"]
}

test "a sentence that's set aside teaches nothing" {
  var course = course_of([], ["le maota", "le fael", "le fale"])
  course.set_status(said("le maota"), :set_aside(:respectful))
  course.set_status(said("le fael"), :set_aside(:rejected))
  expect course.pile(:respectful) == all_said(["le maota"])
  expect course.pile(:rejected) == all_said(["le fael"])
  expect course.waiting() == all_said(["le fale"])
  expect not course.order.is_familiar("maota", 0)
}

test "a sentence that's contributed twice waits once" {
  expect course_of([], ["le tama", "le tama"]).waiting().size == 1
}

test "a corrected sentence keeps its place, and the flags follow its new words" {
  var course = course_of(["le tama", "sau le tama", "le fale"], [])
  course.correct(said("le tama"), said("le tamā"))
  expect course.order.sentences() == all_said(["le tamā", "sau le tama", "le fale"])
  expect flagged(course) == ["sau le tama"]

  course.correct(said("le tamā"), said("alu le tama"))
  expect flagged(course) == ["alu le tama", "sau le tama"]
}

test "a corrected sentence keeps its pile, and its row's turn" {
  var course = course_of([], ["le tama", "le fael", "le ava"])
  status: Status = each(:waiting, :set_aside(:rejected), :set_aside(:respectful))
  course.set_status(said("le fael"), status)
  course.correct(said("le fael"), said("le fale"))
  expect course.sentences.keys() == all_said(["le tama", "le fale", "le ava"])
  expect course.status(said("le fale")) == status
}

test "two sentences with one text become one, with the earlier row and whichever decision" {
  var course = course_of([], ["le fael", "le tama", "le fale"])
  (from, to) = each(("le fael", "le fale"), ("le fale", "le fael"))
  status: Status = each(:waiting, :accepted(0), :set_aside(:rejected), :set_aside(:respectful))
  course.set_status(said(each(from, to)), status)
  course.correct(said(from), said(to))
  expect course.sentences.keys() == all_said([to, "le tama"])
  expect course.status(said(to)) == status
}

test "two decided sentences can't become one" {
  var course = course_of([], ["le fael", "le fale"])
  own: Status = each(:accepted(0), :set_aside(:rejected), :set_aside(:respectful))
  other: Status = each(:accepted(0), :set_aside(:rejected), :set_aside(:respectful))
  course.set_status(said("le fael"), own)
  course.set_status(said("le fale"), other)
  expect course.correct(said("le fael"), said("le fale")) fails Objection.both_decided(other)
}

test "respectful Samoan stays out of the lessons, whichever sentence is corrected" {
  var course = course_of(["le fale", "sau le fale"], ["le maota", "Le maota!"])
  course.set_status(said("le maota"), :set_aside(:respectful))
  expect course.correct(said("le fale"), said(each("LE MAOTA", "Le maota!"))) fails :respectful

  course.correct(said("le maota"), said("Le fale!"))
  expect course.waiting() == all_said(["le fale", "Le maota!"])
  expect course.candidates() == all_said(["Le maota!"]) and flagged(course) == ["sau le fale"]
}

test "earlier text is refused for any sentence but its own" {
  one = Sentence.new("le fale", "one")
  two = Sentence.new("le fale", "two")
  three = Sentence.new("le fale", "three")
  var course = Course.new(vocabulary("le"), [one, said("le tama")])
  course.correct(one, two)
  course.correct(two, three)
  expect course.correct(said("le tama"), each(one, two)) fails Objection.retired(three)

  course.correct(three, one)
  expect course.corrections == Map.of_pairs([(two, one), (three, one)])
}
