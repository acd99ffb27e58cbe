// These type into the whole view, since its keys mustn't act while the editor is open.
import random
import ./keyboard { down, erase, escape, left, pasted }
import ./listing { Tab }
import ./samples { course_of, random_course, said, vocabulary }
import ./sentence { Sentence }
import ./speaker { Speaker }

fn Speaker.typed(self) -> (Text, Text) {
  draft = @app.draft else panic("the editor is closed")
  (draft.samoan.text(), draft.translation.text())
}

fn Speaker.new_words(self) -> List<Text> {
  @app.course.order.steps.map(step => step.new_words.join(" "))
}

// Learners start with "ʻo le", and the speaker is on the Lessons tab.
fn speaker_of(accepted: [Sentence], waiting: [Sentence] = []) -> Speaker {
  var course = Course.new(vocabulary("ʻo le"), accepted + waiting)
  for place, sentence in accepted {
    course.accept(sentence, place) catch _ { panic("it can't be taught") }
  }

  var speaker = Speaker(course)
  _ = speaker.press("2")
  speaker
}

test "a length mark is previewed, canceled, confirmed and undone" {
  father = Sentence.new("ʻO le tama.", "The father.")
  var speaker = speaker_of([father, Sentence.new("ʻO le tama lenei.", "This is the boy.")])
  start = copy speaker.app.course
  expect speaker.press("e").contains("0 sentences would be flagged")
  screen = speaker.press("{left}=")
  expect screen.contains("Samoan      ʻO le tamā.") and screen.contains("New word    tamā")
  expect screen.contains("1 sentence would be flagged")
  expect not speaker.press(escape).contains("tamā")
  expect speaker.app.course == start and speaker.app.revision == 0

  expect speaker.press("e{left}=\r").contains("Corrected: ʻO le tamā.")
  expect speaker.new_words() == ["tamā", "tama lenei"]
  _ = speaker.press("u")
  expect speaker.app.course == start
}

test "a refusal says why, changes nothing and keeps the typing" {
  var speaker = speaker_of([Sentence.new("ʻO le tama.", "The boy.")])
  (samoan, translation) = each(
    ("ʻO le va?a.", "The boy."),
    ("ʻO le ʻ ava.", "The boy."),
    ("ʻO le �ava.", "The boy."),
    ("12", "The boy."),
    ("ʻO le tama.", ""),
  )
  screen = speaker.press("e{erase}{samoan}\t{erase}{translation}\r")
  expect screen.contains("Not corrected: ")
  expect speaker.typed() == (Text(samoan), Text(translation)) and speaker.app.revision == 0

  _ = speaker.press("{erase}The new boat.\t{erase}'O le va'a fou.\r")
  expect speaker.press("").contains("! Flagged     ʻO le vaʻa fou.")
  expect speaker.new_words() == ["vaʻa fou"]
}

test "no letter is a command, and = is a length mark only in the Samoan" {
  var speaker = speaker_of([Sentence.new("ʻO le tama.", "The boy.")])
  _ = speaker.press("eqarsxu1?\x13fe\tqarsxu1?\x12fe a=b")
  expect speaker.typed() == (Text("ʻO le tama.qarsxu1?fe"), Text("The boy.qarsxu1?fe a=b"))
  expect speaker.app.revision == 0 and speaker.app.tab is :lessons
  expect not speaker.session.has_quit() and not speaker.app.is_showing_help
}

test "= lengthens just a plain vowel, and only if it's typed" {
  var speaker = speaker_of([said("tama")])
  (keys, expected) = each(
    (Text("a=e=i=o=u= A=E=I=O=U="), "āēīōū ĀĒĪŌŪ"),
    (Text("=t=a== ="), "=t=ā= ="),
    (Text("â=a\u{304}="), "â=a\u{304}="),
    (Text("tam{left}=ʻ"), "tāʻm"),
    (Text("a{pasted("=e=")}"), "a=e="),
  )
  _ = speaker.press("e{erase}{keys}")
  expect speaker.typed().0 == expected
}

test "the field shows tama= if that's pasted, and tamā if it's typed" {
  var speaker = Speaker(Course.new(vocabulary("ʻo le"), [Sentence.new("ʻO le fale.", "The hose.")]))
  expect speaker.press("e{erase}{pasted("tama=")}").contains("Samoan      tama= ")
  expect speaker.press("{erase}tama=").contains("Samoan      tamā ")
}

test "a paste is only text, whatever it holds" {
  var speaker = speaker_of([said("tama")])
  _ = speaker.press("e{erase}{pasted("le\r\nq\tfale\r\n")}")
  expect speaker.app.revision == 0
  expect speaker.press("\r").contains("Corrected: le q fale")
}

test "Enter on unchanged text just closes the editor, on every tab" {
  var course = course_of(["le tama"], ["le fale", "le maota", "le fael"])
  course.set_status(said("le maota"), :set_aside(:respectful))
  course.set_status(said("le fael"), :set_aside(:rejected))
  var speaker = Speaker(course)
  (key, samoan) = each(
    ("1", "le fale"),
    ("2", "le tama"),
    ("3", "le fale"),
    ("4", "le maota"),
    ("5", "le fael"),
    ("6", "le fale"),
  )
  _ = speaker.press("{key}e")
  expect speaker.typed() == (Text(samoan), Text("({samoan})"))
  _ = speaker.press("\r")
  expect speaker.app.draft is none and speaker.app.revision == 0
}

test "correcting a respectful sentence takes its new Samoan out, and one undo puts it back" {
  a = Sentence.new("ʻO le fale.", "The house.")
  b = Sentence.new("ʻO le fale lenei.", "This is the house.")
  var speaker = speaker_of([a, b], [Sentence.new("ʻO le maota.", "The residence.")])
  _ = speaker.press("1s2")
  start = copy speaker.app.course
  expect speaker.press("e{erase}ʻo le MAOTA!\r").contains("saved for respectful speech")
  _ = speaker.press(escape)
  expect speaker.app.course == start

  expect speaker.press("4e{erase}ʻO le fale!").contains("1 sentence would be flagged")
  expect speaker.press("\r").contains("1 sentence was taken out of the lessons")
  expect speaker.app.notice.taken_out == [a] and speaker.new_words() == ["fale lenei"]
  expect speaker.press("3").contains("reserved      ʻO le fale.")
  _ = speaker.press("u")
  expect speaker.app.course == start
}

test "the preview goes on through half-typed text" {
  var speaker = speaker_of([said("le tama"), said("sau le tama")])
  screen = speaker.press("e\t{erase}\t va'")
  expect screen.contains("New words   tama, vaʻ")
    and screen.contains("2 sentences would be flagged")
  expect speaker.press(erase).contains("The Samoan has no words.")
}

test "the arrows move through the list again once the editor has closed" {
  var speaker = speaker_of([said("le tama"), said("le fale")])
  _ = speaker.press("e{down}")
  expect speaker.press(each("\r", escape)).contains("Lessons: 1 of 2")
  expect speaker.press(down).contains("Lessons: 2 of 2")
}

test "the editor can be used on a tiny terminal" {
  var speaker = speaker_of([said("le tama")])
  speaker.session.resize((each(1, 20), each(1, 6)))
  _ = speaker.press("e=\r")
  expect speaker.new_words() == ["tamā"]
}

test "the editor says that two sentences will become one, and the screen that they did" {
  a = Sentence.new("ʻO le tama.", "The child.")
  b = Sentence.new("ʻO le tamaitiiti.", "The child.")
  var speaker = speaker_of([a], [b])
  warned = speaker.press("1e{erase}ʻO le tama.")
  expect warned.contains("It will become one with a sentence on the Lessons tab,")
  expect warned.contains("and will be on the Lessons tab.")
  expect not speaker.press("a").contains("become one")
  expect speaker.press("\x7f") == warned

  merged = speaker.press("\r")
  expect merged.contains("Two sentences became one, and u separates them.")
  expect not speaker.press("u").contains("became one")
  expect speaker.app.course.waiting() == [b]
}

test "the editor says that a waiting sentence will be rejected, unless Enter would be refused" {
  a = Sentence.new("ʻO le vaa.", "The boat.")
  b = Sentence.new("ʻO le vaʻa.", "The boat.")
  keys = "1r5e{erase}ʻO le vaʻa."
  var speaker = speaker_of([], [a, b])
  warned = speaker.press(keys)
  expect warned.contains("It will become one with a sentence on the Waiting tab,")
  expect warned.contains("and will be on the Rejected tab.")

  speaker = speaker_of([b], [a])
  expect not speaker.press(keys).contains("become one")
  refused = speaker.press("\r")
  expect refused.contains("already on the Lessons tab") and not refused.contains("became one")
}

// The title of the tab that lists the sentence, apart from the queue.
fn tab_with(course: Course, sentence: Sentence) -> Text {
  tab = Tab.all.first_where(one => {
    one is not :queue and listing.items(course, one).any(item => item.sentence() == sentence)
  }) else panic("it's on no tab")

  tab.title
}

test "the speaker is told, before and after, exactly when Enter leaves a sentence fewer" (
  seed: u64,
) {
  start = random_course(seed)
  sentences = start.sentences.keys()
  var rng = random.new(seed)
  for tab in Tab.all {
    var speaker = Speaker(start)
    _ = speaker.press("{tab.key}{down.repeat(rng.below(3))}e")
    edit draft = speaker.app.draft else continue
    other = sentences[rng.below(sentences.size)]
    typings = [
      other.samoan,
      " {other.samoan.replace("ʻ", "'")} ",
      "{other.samoan}.",
      draft.samoan.text(),
    ]
    draft.samoan.set_text(typings[rng.below(4)], "")
    if rng.below(4) > 0 { draft.translation.set_text(other.translation, "") }

    (before, after) = (speaker.press(""), speaker.press("\r"))
    is_one_fewer = speaker.app.course.sentences.size < sentences.size
    expect before.contains("will become one") == is_one_fewer
    expect after.contains("became one, and u separates them") == is_one_fewer
    if not is_one_fewer { continue }
    expect before.contains("a sentence on the {tab_with(start, other)} tab")
    expect before.contains("will be on the {tab_with(speaker.app.course, other)} tab")
    expect not speaker.press("u").contains("became one") and speaker.app.course == start
  }
}
