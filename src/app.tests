import random
import ./samples { app_of, course_of, said, vocabulary }

fn is_unchanged(app: App, before: App) -> Bool {
  (app.course, app.history, app.revision, app.notice)
    == (before.course, before.history, before.revision, before.notice)
}

fn refusal(edit app: App, sentence: Sentence, samoan: Str, translation: Str) -> Text {
  before = copy app
  app.correct(sentence, samoan, translation) catch refused {
    expect is_unchanged(app, before)
    return refused.reason
  }

  "none"
}

test "a correction is tidied and checked like a row, and a refusal says why" {
  var app = app_of(course_of(["le tama"], []))
  boy = said("le tama")
  expect refusal(edit app, boy, "le va?a", "boat").contains("the ? replaced")
  expect refusal(edit app, boy, "le ʻ ava", "kava").contains("directly before a vowel")
  expect refusal(edit app, boy, "le �ava", "kava").contains("the � replaced")
  expect refusal(edit app, boy, "12", "twelve") == "the sentence has no words"
  expect refusal(edit app, boy, "le tama", " ") == "the sentence has no translation"

  app.correct(boy, " le\nva'a ", "the  boat")
  expect app.course.order.sentences().map(one => "{one.samoan}={one.translation}")
    == ["le vaʻa=the boat"]
}

test "text that's unchanged, or is tidied back to what it was, decides nothing" {
  var app = app_of(course_of(["le va?a", "le ʻava"], []))
  before = copy app
  app.correct(said("le va?a"), "le va?a", "(le va?a)")
  app.correct(said("le ʻava"), "le 'ava ", "(le ʻava)")
  expect is_unchanged(app, before)
}

test "a refusal names the tab of the other decided sentence" {
  (status, title) = each(
    (Status.accepted(0), "Lessons"),
    (Status.set_aside(:rejected), "Rejected"),
    (Status.set_aside(:respectful), "Respectful"),
  )
  var course = course_of(["le fael"], ["le fale"])
  course.set_status(said("le fale"), status)
  var app = app_of(course)
  expect refusal(edit app, said("le fael"), "le fale", "(le fale)").contains("the {title} tab")
}

test "a corrected sentence stays selected, wherever it now ranks" {
  var app = app_of(course_of([], ["le tama", "le fael", "le ava"]))
  app.correct(said("le fael"), "le fale", "(le fale)")
  expect app.selected == 1 and app.selected_sentence() == said("le fale")

  app.open(:waiting)
  app.correct(said("le tama"), "sau le tama", "(sau le tama)")
  expect app.selected == 2 and app.selected_sentence() == said("sau le tama")
}

// There are so few of these that corrections often meet each other's texts.
fn random_text(edit rng: random.Rng) -> Sentence {
  samoan = ["le tama", "Le tama!", "le tamā", "sau le tama", "sau le tamā"][rng.below(5)]
  Sentence.new(samoan, ["one", "two"][rng.below(2)]) catch _ { panic("a sample is incomplete") }
}

fn decide_at_random(edit app: App, edit rng: random.Rng) {
  app.open(Tab.all[rng.below(Tab.all.size)])
  app.selected = rng.below(max(app.rows.size, 1))
  sentence = app.selected_sentence() else return
  text = random_text(edit rng)
  match rng.below(10) {
    0..=3 => app.accept()
    4 => app.reject()
    5 => app.save_as_respectful()
    6 => app.remove()
    else => app.correct(sentence, text.samoan, text.translation) catch _ {}
  }
}

test "each undo takes back all of a correction, among any other decisions" (seed: u64) {
  var rng = random.new(seed), earlier = List<Course>()
  var app = app_of(Course.new(vocabulary("le"), List.filled_by(8, _ => random_text(edit rng))))
  for _ in 0..60 {
    (before, revision) = (copy app.course, app.revision)
    decide_at_random(edit app, edit rng)
    if app.revision > revision { earlier.push(before) } else { expect app.course == before }
  }

  for before in reverse earlier {
    app.undo()
    expect app.course == before and app.course.sentences.keys() == before.sentences.keys()
  }

  expect not app.can_undo()
}
