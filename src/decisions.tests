import ./course { Status }
import ./samples { Drawn, all_said, course_of, said, vocabulary }

test "a course reads back as it was" (choices: List<(Drawn, Pile?)>) {
  contributed = choices.map(((drawn, _)) => drawn.sentence())
  var course = Course.new(vocabulary("le"), contributed)
  for (drawn, pile) in choices {
    status: Status = if pile is some(to) { :set_aside(to) } else { :accepted(0) }
    course.set_status(drawn.sentence(), status)
  }

  expect decode(encode(course), vocabulary("le"), contributed) == Resumed { course }
}

test "decisions outlast their rows in the spreadsheet, and new rows wait" {
  var before = course_of(["le tama"], ["le maota", "le fale"])
  before.set_status(said("le maota"), :set_aside(:respectful))
  after = decode(encode(before), vocabulary("le"), all_said(["le teine"])).course
  expect encode(after) == encode(before)
  expect after.waiting() == all_said(["le teine"])
}

test "a smaller starting vocabulary flags the sentences that relied on it" {
  saved = encode(course_of(["le tama"], []))
  expect decode(saved, vocabulary(""), []).course.order.flagged_count() == 1
}

test "damaged or contradictory decisions are refused" {
  boy = `{"samoan":"tama","translation":"boy"}`
  saved: Text = each(
    "",
    `{}`,
    "\{\"accepted\":[{boy}],\"respectful\":[],\"rejected\":[{boy}]}",
    "\{\"accepted\":[{boy},{boy}],\"respectful\":[],\"rejected\":[]}",
    `{"accepted":[{"samoan":"?","translation":"boy"}],"respectful":[],"rejected":[]}`,
  )
  expect decode(saved, vocabulary("le"), []) fails Unreadable { .. }
}

test "a corrected course reads back as it was, from the same rows" (
  choices: List<(Drawn, Pile?)>,
  corrections: List<(u8, Drawn)>,
) {
  contributed = choices.map(((drawn, _)) => drawn.sentence()) + [said("le")]
  var course = Course.new(vocabulary("le"), contributed)
  course.set_status(said("le"), :accepted(0))
  for (drawn, pile) in choices {
    if pile is some(to) { course.set_status(drawn.sentence(), :set_aside(to)) }
  }

  for (position, drawn) in corrections {
    sentence = course.sentences.keys()[position % course.sentences.size]
    if drawn.sentence() != sentence {
      course.correct(sentence, drawn.sentence()) catch _ {}
    }
  }

  resumed = decode(encode(course), vocabulary("le"), contributed)
  expect resumed == Resumed { course }
  expect resumed.course.sentences.keys() == course.sentences.keys()
}

test "a corrected sentence that only waits goes with its rows, and comes back corrected" {
  var before = course_of([], ["le fael"])
  before.correct(said("le fael"), said("le fale"))
  without_row = decode(encode(before), vocabulary("le"), []).course
  expect without_row.sentences.is_empty()
  expect decode(encode(without_row), vocabulary("le"), [said("le fael")]).course == before
}

fn saved_boy(translation: Str) -> Text {
  "\{\"samoan\":\"tama\",\"translation\":\"{translation}\"}"
}

test "corrections that contradict the decisions or each other are refused" {
  pairs: List<(Str, Str)> = each(
    [("boy", "lad")],
    [("by", "by")],
    [("by", "boy"), ("by", "lad")],
    [("by", "bo"), ("bo", "boy")],
    [("by", "")],
  )
  corrections = pairs
    .map(((from, to)) => "\{\"earlier\":{saved_boy(from)},\"latest\":{saved_boy(to)}}")
    .join(",")
  decided = "\"accepted\":[],\"respectful\":[],\"rejected\":[{saved_boy("boy")}]"
  expect decode("\{{decided},\"corrections\":[]}", vocabulary("le"), []).course.piles.size == 1
  expect decode(
    "\{{decided},\"corrections\":[{corrections}]}",
    vocabulary("le"),
    [],
  ) fails Unreadable { .. }
}
