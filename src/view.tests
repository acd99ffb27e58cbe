import random
import unicode
import ./course { Course }
import ./samples {
  Drawn, as_written, course_of, has_respectful_twin, random_course, said, select_drawn,
  select_on_any_tab, vocabulary,
}
import ./decisions
import ./keyboard { down }
import ./queue
import ./speaker { Speaker }

fn fresh_course() -> Course {
  course_of([], ["le fael", "le maota", "le tama", "sau le tama"])
}

test "the best offer is shown with its reasons" {
  var speaker = Speaker(fresh_course())
  screen = speaker.press("")
  expect screen.contains("New word    tama") and screen.contains("Unlocks     sau")
}

test "single keys accept, reject and save" {
  var speaker = Speaker(fresh_course())
  expect speaker.press("a").contains("Accepted: le tama")
  expect speaker.press("{down}s").contains("Saved for respectful speech: le maota")
  expect speaker.press("r").contains("Rejected: le fael")
  expect speaker.press("aars").contains("No waiting sentence")
  expect speaker.app.course.order.sentences() == [said("le tama"), said("sau le tama")]
  expect speaker.app.course.pile(:respectful) == [said("le maota")]
  expect speaker.app.course.pile(:rejected) == [said("le fael")]
}

test "only the new word is highlighted, and not one that differs by a mark" {
  runs = card.highlighted(said("Tamā, le tama!"), ["tamā"])
  expect runs.filter(run => run.style == card.new_word).map(run => run.text) == ["Tamā"]
}

fn begun_course() -> Course {
  course_of(["le tama", "sau le tama", "le fale", "sau le teine"], ["tama", "moe pepe"])
}

test "removing a sentence shows the flags, and the queue offers a repair" {
  var speaker = Speaker(begun_course())
  screen = speaker.press("2r")
  expect screen.contains("2 flagged") and screen.count("! Flagged") == 2
  expect screen.contains("New words   sau, tama") and screen.contains("1 word in 1 lesson")

  expect speaker.press("1").contains("Needed by   sau le tama")
  expect speaker.press("a2").count("Lesson 1") == 4
}

test "a removed sentence that's accepted again from its own tab repairs the lessons" {
  var speaker = Speaker(course_of(["le tama", "sau le tama", "sau le teine"], []))
  expect speaker.press(each("2r5", "2s4", "2x3")).contains("2 flagged")
  expect speaker.press("a").contains("3 words in 1 lesson")
  expect speaker.app.course.order.place_of(said("le tama")) == 0
}

test "a waiting sentence can be accepted for practice, but not with two new words" {
  var speaker = Speaker(begun_course())
  expect speaker.press("3a").contains("Accepted: tama")
  expect speaker.press("a").contains("Not accepted. It has 2 new words: moe, pepe")
  expect speaker.app.course.waiting() == [said("moe pepe")]
}

test "a sentence that was set aside can be brought back" {
  var speaker = Speaker(fresh_course())
  expect speaker.press(each("s4x", "r5x")).contains("Back to waiting: le tama")
  expect speaker.app.course == fresh_course()
}

test "saving a sentence takes its Samoan out of the lessons, and one undo puts it back" {
  a = Sentence.new("ʻO le maota.", "The residence.")
  b = Sentence.new("ʻo le MAOTA!", "The chief's house!")
  c = Sentence.new("ʻO le maota lenei.", "This is the residence.")
  var speaker = Speaker(Course.new(vocabulary("ʻo le"), [a, b, c]))
  screen = speaker.press("aa3s")
  expect screen.contains("1 sentence was taken out of the lessons")
  expect speaker.app.notice.taken_out == [a] and speaker.app.course.waiting() == [a]
  expect speaker.app.course.order.steps.map(step => step.new_words) == [["maota", "lenei"]]
  expect speaker.press("1").contains("No waiting sentence")

  expect not speaker.press("u").contains("taken out")
  expect speaker.app.course.order.taught().map(step => step.sentence) == [a, c]
  expect speaker.app.course.waiting() == [b]
}

test "one undo puts back several accepted sentences with the same Samoan, each in its place" {
  start = course_of(["le maota", "le tama", "Le maota!", "sau le maota", "LE MAOTA"], [])
  var speaker = Speaker(start)
  expect speaker.press("2{down.repeat(each(0, 2, 4))}s").contains("2 sentences were taken out")
  expect speaker.app.course.order.sentences() == [said("le tama"), said("sau le maota")]
  _ = speaker.press("u")
  expect speaker.app.course == start and not speaker.app.can_undo()
}

test "respectful Samoan is listed on its tab, where it's no repair and can't be accepted" {
  var course = course_of(["sau le maota"], ["Le maota!", "le maota"])
  course.set_status(said("le maota"), :set_aside(:respectful))
  var speaker = Speaker(course)
  screen = speaker.press(each("3", "3r5", "3s4"))
  expect screen.contains("reserved      Le maota!") and screen.contains("It can't be accepted")
  expect speaker.press("a").contains("Not accepted. The same Samoan is saved for respectful")
  expect speaker.app.course.order.sentences() == [said("sau le maota")]
}

test "the words that need examples are listed, and keys there decide nothing" {
  var speaker = Speaker(begun_course())
  screen = speaker.press("6arsx")
  expect screen.contains("0/3 pepe") and screen.contains("2/3 sau")
  expect speaker.app.course == begun_course()
}

test "the screen and the report number the lessons alike" {
  var speaker =
    Speaker(course_of(["a", "e", "i", "sau tama", "o", "u", "fa", "ga", "la", "mo"], []))
  screen = speaker.press("2")
  expect screen.count("Lesson 1") == 8 and screen.contains("Lesson 2      mo")
}

test "undo puts a removed sentence back in its place, even a flagged one" {
  var speaker = Speaker(begun_course())
  expect speaker.press("2xxu").contains("Undone: sau le tama")
  expect speaker.app.course.order.flagged_count() == 2
  expect not speaker.press("uu").contains("flagged")
  expect speaker.app.course == begun_course()
}

table Keystroke | keys: Str {
  accept_offer  | "1a"
  remove_first  | "2x"
  accept        | "a"
  reject        | "r"
  save          | "s"
  remove        | "x"
  undo          | "u"
  next          | down
  next_flag     | "f"
  lessons       | "2"
  waiting       | "3"
  respectful    | "4"
  rejected      | "5"
  words         | "6"
}

// Reads the printed lessons as a learner would, with none of the program's idea of a word.
fn read_as_learner(app: App) {
  (lessons, _) = report.lessons(app.course, app.sheet).cut_text("Respectful speech")
  lines = lessons.lines()
  var known = Set<Text>()
  known.add("le")
  for at, line in lines {
    if not line.starts_with("    (") { continue }
    samoan = lines[at - 1]
    known_before = known.size
    for word in samoan.split(' ') { known.add(word) }
    expect known.size <= known_before + 1
    expect not app.course.piles.has(said(samoan))
  }
}

test "no keys break the printed lessons, and all of them can be undone" (
  drawn: List<Drawn>,
  keystrokes: List<Keystroke>,
) {
  contributed =
    drawn.map(one => one.sentence()) + [said("le tama"), said("sau tama"), said("sau ava")]
  start = Course.new(vocabulary("le"), contributed)
  var speaker = Speaker(start)
  for keystroke in keystrokes {
    _ = speaker.press(keystroke.keys)
    read_as_learner(speaker.app)
  }

  while speaker.app.can_undo() { speaker.app.undo() }
  expect speaker.app.course == start
}

// The same words as three volunteers might contribute them.
fn versions(samoan: Str) -> List<Sentence> {
  [
    Sentence.new("{samoan}.", "One translation."),
    Sentence.new("{samoan}.", "Another translation."),
    Sentence.new("“{unicode.upper(samoan).replace(" ", ", ")}!”", "One translation."),
  ]
}

// Returns the Samoan of each printed sentence, in small letters and with no punctuation.
fn printed_samoan(printed: Str) -> List<Text> {
  unindented = printed.lines().filter(line => not line.starts_with(" "))
  unindented.filter(line => line.ends_with(".") or line.ends_with("”")).map(line => {
    Text.from_chars(unicode.lower(line).char_list().filter(char => not "“”,.!".contains("{char}")))
  })
}

test "no keys print the same Samoan in a lesson and as respectful, and all can be undone" (
  seed: u64,
) {
  contributed = ["le maota", "le tama", "sau le tama"].flat_map(samoan => versions(samoan))
  var speaker = Speaker(Course.new(vocabulary("le"), contributed)), rng = random.new(seed)
  var earlier = List<Course>()
  for _ in 0..20 {
    before = copy speaker.app.course
    select_on_any_tab(edit speaker.app, edit rng)
    _ = speaker.press(["a", "a", "a", "s", "r", "x"][rng.below(6)])
    if speaker.app.course != before { earlier.push(before) }

    printed = report.lessons(speaker.app.course, speaker.app.sheet)
    (lessons, respectful) = printed.cut_text("Respectful speech")
    saved = printed_samoan(respectful else "")
    expect saved.size == speaker.app.course.pile(:respectful).size
    expect printed_samoan(lessons).all(samoan => not saved.has(samoan))
  }

  for before in reverse earlier {
    speaker.app.undo()
    expect speaker.app.course == before
  }
}

test "a key decides only the selected sentence or its Samoan, and can be saved and undone" (
  seed: u64,
  tab: Tab,
  position: u8,
) {
  before = random_course(seed)
  for key in ["a", "r", "s", "x"] {
    var speaker = Speaker(before)
    select_drawn(edit speaker.app, tab, count => position % count)
    selected = speaker.app.selected_sentence()
    _ = speaker.press(key)
    others = before.order.sentences().filter(other => selected != other)
    taken_out = others.filter(other => {
      key == "s" and selected is some(saved) and as_written(saved) == as_written(other)
    })

    expect speaker.app.notice.taken_out == taken_out
    expect speaker.app.course.order.sentences().filter(other => selected != other)
      == others.filter(other => not taken_out.has(other))
    for other in before.sentences {
      expect selected == other or speaker.app.course.piles.get(other) == before.piles.get(other)
    }

    // main saves only when the revision has changed.
    is_changed = speaker.app.course != before
    expect (speaker.app.revision > 0) == is_changed
    saved = decisions.encode(speaker.app.course)
    expect decisions.decode(saved, before.order.starting, before.sentences.keys())
      == decisions.Resumed { course: speaker.app.course }

    revision = speaker.app.revision
    speaker.app.undo()
    expect speaker.app.course == before and (speaker.app.revision > revision) == is_changed
  }
}

// Returns where the queue would put the sentence if it were waiting, or else the end.
fn place_by_queue(course: Course, sentence: Sentence) -> Size {
  var with_it_waiting = copy course
  with_it_waiting.set_status(sentence, :waiting)
  offers = queue.offers(with_it_waiting)
  offers.first_where(offer => offer.sentence == sentence)?.place else course.order.steps.size
}

test "a sentence goes to the same place, whichever tab it's accepted from" (
  seed: u64,
  position: u8,
) {
  before = random_course(seed)
  for tab in Tab.all {
    var speaker = Speaker(before)
    select_drawn(edit speaker.app, tab, count => position % count)
    sentence = speaker.app.selected_sentence() else continue
    if before.status(sentence) is :accepted(_) { continue }

    place = place_by_queue(before, sentence)
    fits = before.order.unfamiliar_words(sentence, place).size <= 1
      and not has_respectful_twin(before, sentence)
    _ = speaker.press("a")
    expect speaker.app.course.order.place_of(sentence) == if fits { place } else { none }
  }
}

test "f goes round the flagged sentences" {
  var speaker = Speaker(begun_course())
  expect speaker.press("2x1f").contains("Lessons: 1 of 3")
  expect speaker.press("f").contains("Lessons: 3 of 3")
  screen = speaker.press("f")
  expect screen.contains("Lessons: 1 of 3") and screen.contains("q quit")
}

test "nothing is decided while the help is open" {
  var speaker = Speaker(fresh_course())
  expect speaker.press("?a").contains("words-needed.txt") and speaker.app.revision == 0
  expect speaker.press("?a").contains("Accepted")
}

test "every tab can be drawn on a tiny terminal" {
  var speaker = Speaker(begun_course())
  speaker.session.resize((each(1, 20), each(1, 6)))
  _ = speaker.press("2x{each(Tab.all).key}{down}q")
  expect speaker.session.has_quit()
}

test "the help explains the editor, and all of it fits on the screen" {
  var speaker = Speaker(fresh_course())
  screen = speaker.press("?")
  expect screen.contains("e    Edit it") and screen.contains("a= types ā")
  expect screen.contains("│ course's folder.")
}

test "a decided sentence with no row is marked on its tab and counted, but a waiting one isn't" {
  var course = course_of(["le tama", "le fale"], ["le maota", "le fael", "le ava"])
  course.set_status(said("le maota"), :set_aside(:respectful))
  course.set_status(said("le fael"), :set_aside(:rejected))
  var speaker = Speaker { app: App.new(course, samples.sheet_of([said("le fale")])) }
  (key, marked) = each(("2", "le tama"), ("4", "le maota"), ("5", "le fael"))
  screen = speaker.press(key)
  expect screen.contains("3 sentences are not in the sheet.")
  expect screen.lines().filter(line => line.ends_with("not in the sheet")) is [only]
    and only.contains(marked)

  after = speaker.press("x3")
  expect after.contains("2 sentences are not in the sheet.")
    and after.count("not in the sheet") == 1
  expect speaker.press("u").contains("3 sentences are not in the sheet.")
}

// Returns the lines inside the card's border.
fn card_lines(screen: Str) -> List<Text> {
  screen.lines().filter_map(line => Text((try line.strip_prefix("│")).trim_suffix("│").trim()))
}

test "other translations take one line of the card, which is cut short" {
  translations = [Text("the boy"), "the child", "the very ".repeat(9) + "young son"]
  var speaker =
    Speaker(Course.new(vocabulary("le"), translations.map(one => Sentence.new("le tama", one))))
  expect card_lines(speaker.press("")) == [
    "le tama",
    "the boy",
    "",
    "Also        the child / the very the very the very the very the very the ve…",
    "New word    tama",
    "Unlocks     –",
    "Revisits    –",
  ]
}

test "only the queue and the lessons show other translations, even of a flag or a repair" {
  var course = course_of(["sau le tama"], ["le tama", "le fale", "le maota"])
  course.set_status(said("le fale"), :set_aside(:rejected))
  course.set_status(said("le maota"), :set_aside(:respectful))
  rows = course.sentences.keys().flat_map(one => [one, Sentence.new(one.samoan, "another")])
  resumed = Course.resume(vocabulary("le"), rows, course.order.sentences(), course.piles, Map())
  var speaker = Speaker { app: App.new(resumed, samples.sheet_of(rows)) }
  tab = each(Tab.all)
  speaker.app.open(tab)
  expect not speaker.app.items.is_empty()
  for at in 0..speaker.app.items.size {
    speaker.app.selected = at
    lines = card_lines(speaker.press(""))

    // The one other row for "le fale" is rejected.
    is_shown = tab is :queue | :lessons and lines[0] != "le fale"
    expect lines.any(line => line.starts_with("Also")) == is_shown
  }
}

test "a card that's taller than the screen hides neither a new Also nor a merge" {
  story =
    ["one", "one!", "two"].map(translation => Sentence.new("le tama ".repeat(400), translation))
  var course = Course.new(vocabulary("le"), story)
  course.accept(story[0], 0)
  var speaker = Speaker {
    app: App.new(course, samples.sheet_of(story), new_alsos: Set.of(story[1..])),
  }

  screen = speaker.press("3e\t\x7f\r")
  expect screen.contains("1 new Also went") and screen.contains("Two sentences became one")
  expect screen.lines().any(line => line.contains("two") and line.contains("new Also"))
}
