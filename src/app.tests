import random
import unicode
import ./course { Pile }
import ./decisions
import ./report
import ./samples { app_of, course_of, said, select_on_any_tab, sheet_of, vocabulary }

fn is_unchanged(app: App, before: App) -> Bool {
  (app.course, app.history, app.revision, app.notice)
    == (before.course, before.history, before.revision, before.notice)
}

// Returns why the correction was refused, or "none" if it was made.
fn try_correcting(edit app: App, sentence: Sentence, samoan: Str, translation: Str) -> Text {
  before = copy app
  app.correct(sentence, samoan, translation) catch refused {
    expect is_unchanged(app, before)
    return refused.reason
  }

  "none"
}

test "a correction is tidied and checked like a row, and a refusal says why" {
  var app = app_of(course_of(["le tama"], []))
  boy = said("le tama")
  expect try_correcting(edit app, boy, "le va?a", "boat").contains("the ? replaced")
  expect try_correcting(edit app, boy, "le ʻ ava", "kava").contains("directly before a vowel")
  expect try_correcting(edit app, boy, "le �ava", "kava").contains("the � replaced")
  expect try_correcting(edit app, boy, "12", "twelve") == "the sentence has no words"
  expect try_correcting(edit app, boy, "le tama", " ") == "the sentence has no translation"

  app.correct(boy, " le\nva'a ", "the  boat")
  expect app.course.order.sentences().map(one => "{one.samoan}={one.translation}")
    == ["le vaʻa=the boat"]
}

test "text that's unchanged, or is tidied back to what it was, decides nothing" {
  var app = app_of(course_of(["le va?a", "le ʻava"], []))
  before = copy app
  app.correct(said("le va?a"), "le va?a", "(le va?a)")
  app.correct(said("le ʻava"), "le 'ava ", "(le ʻava)")
  expect is_unchanged(app, before)
}

test "a refusal names the tab of the other decided sentence" {
  (status, title) = each(
    (Status.accepted(0), "Lessons"),
    (Status.set_aside(:rejected), "Rejected"),
    (Status.set_aside(:respectful), "Respectful"),
  )
  var course = course_of(["le fael"], ["le fale"])
  course.set_status(said("le fale"), status)
  var app = app_of(course)
  expect try_correcting(edit app, said("le fael"), "le fale", "(le fale)")
    .contains("the {title} tab")
}

test "a corrected sentence stays selected, wherever it now ranks" {
  var app = app_of(course_of([], ["le tama", "le fael", "le ava"]))
  app.correct(said("le fael"), "le fale", "(le fale)")
  expect app.selected == 1 and app.selected_sentence() == said("le fale")

  app.open(:waiting)
  app.correct(said("le tama"), "sau le tama", "(sau le tama)")
  expect app.selected == 2 and app.selected_sentence() == said("sau le tama")
}

// There are so few of these that corrections often meet each other's texts.
fn random_text(edit rng: random.Rng, translation_count: Size = 2) -> Sentence {
  samoan = ["le tama", "Le tama!", "le tamā", "sau le tama", "sau le tamā"][rng.below(5)]
  translation = ["one", "two", "One", "three"][rng.below(translation_count)]
  Sentence.new(samoan, translation) catch _ { panic("a sample is incomplete") }
}

fn move_at_random(edit app: App, edit rng: random.Rng) {
  match rng.below(7) {
    0 => app.reject()
    1 => app.save_as_respectful()
    2 => app.remove()
    else => app.accept()
  }
}

fn decide_at_random(edit app: App, edit rng: random.Rng) {
  select_on_any_tab(edit app, edit rng)
  sentence = app.selected_sentence() else return
  if rng.below(10) < 7 { return move_at_random(edit app, edit rng) }
  text = random_text(edit rng)
  app.correct(sentence, text.samoan, text.translation) catch _ {}
}

test "each undo takes back all of a correction, among any other decisions" (seed: u64) {
  var rng = random.new(seed), earlier = List<Course>()
  var app = app_of(Course.new(vocabulary("le"), List.filled_by(8, _ => random_text(edit rng))))
  for _ in 0..60 {
    (before, revision) = (copy app.course, app.revision)
    decide_at_random(edit app, edit rng)
    if app.revision > revision { earlier.push(before) } else { expect app.course == before }
  }

  for before in reverse earlier {
    app.undo()
    expect app.course == before and app.course.sentences.keys() == before.sentences.keys()
  }

  expect not app.can_undo()
}

// A sentence as the speaker thinks of it: every text that it has had, with the latest last.
type Lineage { texts: List<Sentence>, pile: Pile? = none }

// Follows the rules for corrections in the slowest way. `accepted` has the latest texts.
type Model { rows: List<Sentence>, lineages: List<Lineage> = [], accepted: List<Sentence> = [] }

fn Lineage.latest(self) -> Sentence { @texts[@texts.size - 1] }

fn Model.lineage(self, text: Sentence) -> Lineage {
  @lineages.first_where(one => one.texts.has(text)) else Lineage { texts: [text] }
}

fn Model.put(edit self, lineage: Lineage) {
  @lineages.retain(other => not other.texts.any(text => lineage.texts.has(text)))
  @lineages.push(lineage)
}

fn Model.is_decided(self, text: Sentence) -> Bool {
  @accepted.has(text) or @lineage(text).pile is not none
}

fn bare_words(text: Sentence) -> Text { unicode.lower(text.samoan).replace("!", "") }

fn Model.is_respectful(self, text: Sentence) -> Bool {
  @lineages.any(one => one.pile == :respectful and bare_words(one.latest()) == bare_words(text))
}

// Returns false if the correction is refused.
fn Model.correct(edit self, from: Sentence, to: Sentence) -> Bool {
  if from == to { return true }
  (own, other) = (@lineage(from), @lineage(to))
  if not own.texts.has(to) {
    if other.latest() != to or (@is_decided(from) and @is_decided(to)) { return false }
  }

  if @accepted.has(from) and @is_respectful(to) { return false }
  @put(Lineage { texts: own.texts + other.texts + [to], pile: own.pile else other.pile })
  @accepted = @accepted.map(one => if one == from { to } else { one })
  @accepted = @accepted.filter(one => not @is_respectful(one))
  true
}

// Other decisions have tests of their own, so the model takes the course's word for them.
fn Model.follow(edit self, course: Course) {
  @accepted = course.order.sentences()
  for one in course.sentences {
    @put(Lineage { ..@lineage(one), pile: course.piles.get(one) })
  }
}

fn Model.other_translations(self, sentence: Sentence) -> List<Text> {
  var found = List<Text>()
  for row in @rows {
    lineage = @lineage(row)
    given = lineage.latest()
    if given.samoan == sentence.samoan and given != sentence and lineage.pile is none {
      found.push_unique(given.translation)
    }
  }

  found
}

fn Model.check_other_translations(self, app: App) {
  var expected = List<Text>()
  for at, step in app.course.order.taught() {
    if at % 8 == 0 { expected.push("Lesson {at / 8 + 1}") }
    expected.push(step.sentence.samoan)
    expected.push("    {step.sentence.translation}")
    expected.extend(@other_translations(step.sentence).map(other => "    Also: {other}"))
    expected.push(if step.new_words is [word] { "    New: {word}" } else { "    Practice" })
  }

  (lessons, respectful) = report.lessons(app.course, app.sheet).cut_text("Respectful speech")
  printed = lessons.lines().filter(line => {
    not line.is_empty() and not ["=", "Draft: ", "There are no"].any(mark => line.starts_with(mark))
  })

  expect printed.join("\n") == expected.join("\n")
  expect not (respectful else "").contains("Also")
  if app.tab is :queue | :lessons and app.selected_sentence() is some(sentence) {
    expect app.other_translations() == @other_translations(sentence)
  }
}

fn Model.check(self, app: App) {
  @check_other_translations(app)
  given = Set.of(@rows.map(row => @lineage(row).latest()))
  piled = @lineages.filter(one => one.pile is not none)
  expect app.course.order.sentences() == @accepted
  expect app.course.piles == Map.of(piled, one => (one.latest(), one.pile else panic("it's piled")))
  expect app.course.waiting().filter(one => given.has(one))
    == given.keys().filter(one => not @is_decided(one))
  expect app.not_in_sheet == Set.of(@accepted + piled.map(one => one.latest())).difference(given)

  to_fix = report.rows_to_fix(app.course, app.sheet)
  for at, row in @rows {
    expect to_fix.contains("Line {at + 2} says") == (@lineage(row).latest() != row)
  }

  // Text that was corrected is on no tab.
  for item in Tab.all.flat_map(tab => listing.items(app.course, tab)) {
    expect @lineage(item.shown_sentence()).latest() == item.shown_sentence()
  }
}

fn flags(course: Course) -> List<Bool> { course.order.steps.map(step => step.is_flagged()) }

test "corrections match a plain model, through other decisions, restarts and new sheets" (
  seed: u64,
) {
  // With two translations, corrections meet more often. With four, the others have an order.
  translation_count = each(2, 4)
  var rng = random.new(seed), model = Model { rows: [] }
  var app = app_of(course_of([], []))
  for _ in 0..5 {
    row_count = rng.below(4 * translation_count)
    model.rows = List.filled_by(row_count, _ => random_text(edit rng, translation_count))
    resumed = decisions.decode(decisions.encode(app.course), vocabulary("le"), model.rows)
    app = App.new(resumed.course, sheet_of(model.rows))
    model.check(app)
    expect app.course.waiting()
      .all(one => model.rows.any(row => model.lineage(row).latest() == one))

    for _ in 0..12 {
      select_on_any_tab(edit app, edit rng)
      from = app.selected_sentence() else continue
      if rng.below(3) > 0 {
        move_at_random(edit app, edit rng)
        model.follow(app.course)
      } else {
        (to, flags_before) = (random_text(edit rng, translation_count), flags(app.course))
        is_made = try_correcting(edit app, from, to.samoan, to.translation) == "none"
        expect is_made == model.correct(from, to)
        if to.samoan == from.samoan { expect flags(app.course) == flags_before }
      }

      model.check(app)
    }
  }
}
