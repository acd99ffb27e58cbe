import ./course { Status }
import ./samples { Drawn, all_said, course_of, said, vocabulary }

test "a course reads back as it was" (choices: List<(Drawn, Pile?)>) {
  contributed = choices.map(((drawn, _)) => drawn.sentence())
  var course = Course.new(vocabulary("le"), contributed)
  for (drawn, pile) in choices {
    status: Status = if pile is some(to) { :set_aside(to) } else { :accepted(0) }
    course.set_status(drawn.sentence(), status)
  }

  expect decode(encode(course), vocabulary("le"), contributed) == Resumed { course }
}

test "decisions outlast their rows in the spreadsheet, and new rows wait" {
  var before = course_of(["le tama"], ["le maota", "le fale"])
  before.set_status(said("le maota"), :set_aside(:respectful))
  after = decode(encode(before), vocabulary("le"), all_said(["le teine"])).course
  expect encode(after) == encode(before)
  expect after.waiting() == all_said(["le teine"])
}

test "a smaller starting vocabulary flags the sentences that relied on it" {
  saved = encode(course_of(["le tama"], []))
  expect decode(saved, vocabulary(""), []).course.order.flagged_count() == 1
}

test "damaged or contradictory decisions are refused" {
  boy = `{"samoan":"tama","translation":"boy"}`
  saved: Text = each(
    "",
    `{}`,
    "\{\"accepted\":[{boy}],\"respectful\":[],\"rejected\":[{boy}]}",
    "\{\"accepted\":[{boy},{boy}],\"respectful\":[],\"rejected\":[]}",
    `{"accepted":[{"samoan":"?","translation":"boy"}],"respectful":[],"rejected":[]}`,
  )
  expect decode(saved, vocabulary("le"), []) fails Unreadable { .. }
}
