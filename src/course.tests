import ./samples { all_said, course_of, said }

fn flagged(course: Course) -> List<Text> {
  course.order.steps.filter(step => step.is_flagged()).map(step => step.sentence.samoan)
}

test "a sentence is accepted only once, and only with at most one new word" {
  var course = course_of([], ["le tama", "sau le tama", "tama"])
  expect course.accept(said("sau le tama"), 0) fails :too_many_new(["sau", "tama"])
  course.accept(said("le tama"), 0)
  expect course.accept(said("le tama"), 1) fails :already_accepted
  expect course.accept(said("sau le tama"), 0) fails :too_many_new(_)
  course.accept(said("sau le tama"), 1)
  course.accept(said("tama"), 2)
  expect course.waiting().is_empty() and flagged(course).is_empty()
}

test "knowing a word doesn't make one with other marks familiar" {
  var course = course_of(["le tama", "sau le tama"], ["sa'u tamā"])
  expect course.accept(said("sa'u tamā"), 2) fails :too_many_new(["saʻu", "tamā"])
}

test "removing a sentence flags the later ones that break, and no others" {
  var course = course_of(["le tama", "sau le tama", "le fale", "sau le teine", "tama"], [])
  status: Status = each(:waiting, :set_aside(:rejected), :set_aside(:respectful))
  course.set_status(said("le tama"), status)
  expect course.status(said("le tama")) == status
  expect flagged(course) == ["sau le tama", "sau le teine"]

  course.accept(said("le tama"), 0)
  expect flagged(course).is_empty() and course.piles.is_empty()
}

test "a later sentence can take over a removed sentence's word" {
  var course = course_of(["le tama", "tama", "sau le tama"], [])
  course.set_status(said("le tama"), :waiting)
  expect flagged(course).is_empty() and course.order.steps[0].new_words == ["tama"]
}

test "a sentence that's set aside teaches nothing" {
  var course = course_of([], ["le maota", "le fael", "le fale"])
  course.set_status(said("le maota"), :set_aside(:respectful))
  course.set_status(said("le fael"), :set_aside(:rejected))
  expect course.pile(:respectful) == all_said(["le maota"])
  expect course.pile(:rejected) == all_said(["le fael"])
  expect course.waiting() == all_said(["le fale"])
  expect not course.order.is_familiar("maota", 0)
}

test "a sentence that's contributed twice waits once" {
  expect course_of([], ["le tama", "le tama"]).waiting().size == 1
}
