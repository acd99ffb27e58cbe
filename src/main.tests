// Helpers that run the real main on a simulated machine, and then tests of its ordinary use. The
// tests of each other subject are in scenes/.
import json
import random
import extra/tui
import server/scenarios {
  HostProcess, becomes_true, read_file, remove_file, run_command, start_command, write_file,
}
import ./keyboard { down, escape, left, retranslate }

// Rows for the sheet.
pub const boy = "ʻO le tama.,The boy."
pub const child = "ʻO le tama.,The child."
pub const son = "ʻO le tama.,The son."
pub const father = "ʻO le tama.,The father."  // It lacks its length mark.
pub const this_boy = "ʻO le tama lenei.,This is the boy."
pub const house = "ʻO le fale.,The house."
pub const hose = "ʻO le fale.,The hose."
pub const this_house = "ʻO le fale lenei.,This is the house."
pub const boat = "ʻO le vaʻa.,The boat."
pub const residence = "ʻO le maota.,The residence."

// Runs the scene with a course that has these rows, and whose learners start with "ʻo le".
pub fn with_course(rows: [Str], scene: fn()) {
  sheet = sheet_text(rows)
  files = [("course/sentences.csv", sheet.bytes), ("course/starting-words.txt", "ʻo le".bytes)]
  scenarios.run(main, autostart: false, files: files, scene)
}

pub fn write_sheet(rows: [Str]) { write_file("course/sentences.csv", sheet_text(rows)) }

fn sheet_text(rows: [Str]) -> Text { "samoan,translation\n{rows.join("\n")}\n" }

pub fn file(name: Str) -> Text { read_file("course/{name}") else panic("there's no {name}") }

pub fn written_files() -> List<Text?> {
  ["decisions.json", "lessons.txt", "words-needed.txt", "rows-to-fix.txt"].map(
    name => read_file("course/{name}")
  )
}

// The text of a decisions.json with these sentences, each written as a row of the sheet.
pub fn saved_decisions(accepted: [Str], respectful: [Str] = [], rejected: [Str] = []) -> Text {
  lists = [("accepted", accepted), ("respectful", respectful), ("rejected", rejected)]
  fields = lists.map(((name, rows)) => "\"{name}\":[{rows.map(row => saved_row(row)).join(",")}]")
  "{json.pretty("\{{fields.join(",")}}")}\n"
}

fn saved_row(row: Str) -> Text {
  (samoan, translation) = row.cut(',')
  "\{\"samoan\":\"{samoan}\",\"translation\":\"{translation else ""}\"}"
}

// The text of a lessons.txt with one lesson, whose entries have these lines.
pub fn first_lesson(entries: [List<Text>]) -> Text {
  "Lesson 1\n========\n\n{entries.map(lines => lines.join("\n    ")).join("\n\n")}\n"
}

pub fn lines_to_fix() -> List<Int> {
  report = file("rows-to-fix.txt")
  lines = report.lines().filter_map(line => (try line.strip_prefix("Line ")).cut(' ').0.to_int())
  expect lines.is_empty() == (report == "There are no rows to fix.\n")
  lines
}

pub fn open_course() -> HostProcess {
  program = start_command("course", has_terminal: true)
  expect shows(program, "One New Word Each")
  program
}

pub fn screen_of(program: HostProcess) -> Text {
  var pane = tui.Pane.new(80, 24, 0)
  _ = pane.push(program.terminal_output().bytes)
  pane.frame(0).text()
}

pub fn shows(program: HostProcess, text: Str) -> Bool {
  becomes_true(5s, () => screen_of(program).contains(text))
}

pub fn press(program: HostProcess, keys: Str, expected: Str) {
  program.type_text(keys)
  expect shows(program, expected)
}

pub fn cancel(program: HostProcess) {
  program.type_text(escape)
  expect becomes_true(5s, () => not screen_of(program).contains("Esc cancel"))
}

pub fn wait_for_retries(count: Size) { scenarios.wait(count * save_retry_interval) }

pub type WayOut = quit_key | ctrl_c | terminated | hung_up | input_closed | killed

// Returns the exit code. The wait is too short for a failed save to be retried on its timer.
pub fn leave(program: HostProcess, way: WayOut = :quit_key) -> Int {
  match way {
    :quit_key => program.type_text("q")
    :ctrl_c => program.type_text("\x03")
    :terminated => program.signal(:term)
    :hung_up => program.signal(:hup)
    :input_closed => program.close_input()
    :killed => program.signal(:kill)
  }

  program.wait_for_exit(1s) else panic("it didn't end")
}

// Returns what the program printed once it had given the screen back.
pub fn printed_by(program: HostProcess) -> Text {
  output = program.terminal_output()
  after_screen = output.cut_text("\x1b[?1049l").1 else panic("it still has the screen")
  after_screen.replace("\r\n", "\n")
}

test "a course is reviewed from its folder" with scenarios {
  with_course([this_boy, boy, residence], () => {
    program = open_course()
    press(program, "a", "Accepted: ʻO le tama.")
    expect leave(program) == 0
  })
}

test "marks in the volunteers' two files reach the lessons, however they're typed" with scenarios {
  with_course([this_boy, boy, residence], () => {
    write_file("course/starting-words.txt", "\u{feff}'O, LE\r\ntama\u{304} ava")
    write_file(
      "course/sentences.csv",
      "samoan,translation\n‘O le tamā.,Father.\nʻO le tama.,Boy.\n'O le ’ava.,Kava.",
    )
    program = open_course()
    press(program, "aaa", "No waiting sentence")
    expect leave(program) == 0
    expect file("lessons.txt").lines()[3..] == [
      "ʻO le tama.", "    Boy.", "    New: tama", "", "ʻO le ʻava.", "    Kava.", "    New: ʻava",
    ]
  })
}

// Returns what follows the label on the card's Also line.
fn also_on_card(program: HostProcess) -> Text? {
  (_, rest) = screen_of(program).cut_text("│ Also ")
  Text((try rest).cut_text("│").0.trim())
}

test "a lesson and a card list the other translations, whether or not they're accepted"
    with scenarios {
  with_course([boy, child, son], () => {
    program = open_course()
    expect shows(program, "Queue: 1 of 3") and screen_of(program).contains("│ The boy.")
    expect also_on_card(program) == "The child. / The son."
    press(program, down, "│ The child.")
    expect also_on_card(program) == "The boy. / The son."
    press(program, "a3", "Waiting: 1 of 2")
    expect screen_of(program).count("practice      ʻO le tama.") == 2
    taught = """
      Lesson 1
      ========

      ʻO le tama.
          The child.
          Also: The boy.
          Also: The son.
          New: tama

      """
    expect file("lessons.txt") == taught

    press(program, "a", "Waiting: 1 of 1")
    practice = "ʻO le tama.\n    The boy.\n    Also: The child.\n    Also: The son.\n    Practice\n"
    expect file("lessons.txt") == "{taught}\n{practice}"
    press(program, "2{down}", "Lessons: 2 of 2")
    expect also_on_card(program) == "The child. / The son."
    expect leave(program) == 0
  })
}

test "a translation is listed once, however its Samoan's marks were typed" with scenarios {
  with_course([boat, "'O le va'a.,The canoe.", "ʻO le va’a.,The canoe.", boat], () => {
    program = open_course()
    press(program, "a", "Accepted")
    expect file("lessons.txt")
      == first_lesson([["ʻO le vaʻa.", "The boat.", "Also: The canoe.", "New: vaʻa"]])
    expect leave(program) == 0
  })
}

test "other capitals, punctuation or marks give no other translation" with scenarios {
  question = "ʻO le tama?,The boy?"
  with_course([boy, question, "ʻo le tama.,The lad.", "ʻO le tamā.,The father."], () => {
    program = open_course()
    for number in 1..=4 {
      expect shows(program, "Queue: {number} of 4") and also_on_card(program) is none
      program.type_text(down)
    }

    press(program, "1a2", "Lessons: 1 of 1")
    expect also_on_card(program) is none
    expect file("lessons.txt") == first_lesson([["ʻO le tama.", "The boy.", "New: tama"]])
    expect leave(program) == 0
  })
}

test "another translation comes and goes with its row, at the next start" with scenarios {
  with_course([house], () => {
    first = open_course()
    press(first, "a", "Accepted")
    expect leave(first) == 0
    before = written_files()

    write_sheet([house, "ʻO le fale.,The building."])
    second = open_course()
    expect file("lessons.txt")
      == first_lesson([["ʻO le fale.", "The house.", "Also: The building.", "New: fale"]])
    expect leave(second) == 0
    expect file("decisions.json") == before[0]

    write_sheet([house])
    expect leave(open_course()) == 0
    expect written_files() == before
  })
}

test "the unit on respectful speech lists no other translation" with scenarios {
  with_course([residence, "ʻO le maota.,The chief's house."], () => {
    program = open_course()
    press(program, "s", "Saved for respectful speech")
    expect file("lessons.txt") == """
      There are no lessons yet.

      Respectful speech
      =================

      ʻO le maota.
          The residence.
          New: maota

      """
    expect leave(program) == 0
  })
}

test "a translation that's rejected or corrected leaves the lesson, until that's undone"
    with scenarios {
  with_course([boy, "ʻO le tama.,The chlid.", son], () => {
    program = open_course()
    press(program, "a3", "│ The chlid.")
    before = file("lessons.txt")
    (keys, notice, in_its_place) = each(
      (Text("r"), "Rejected:", ""),
      (retranslate("The child."), "Corrected:", "    Also: The child.\n"),
      (retranslate("The boy."), "Corrected:", ""),
      (Text("e{left}=\r"), "Corrected: ʻO le tamā.", ""),
    )
    press(program, keys, notice)
    expect before.contains("chlid")
    expect file("lessons.txt") == before.replace("    Also: The chlid.\n", in_its_place)
    press(program, "u", "Undone")
    expect file("lessons.txt") == before
    expect leave(program) == 0
  })
}

// Returns each row on the screen that's marked as a new Also, with its spaces tidied.
fn marked_rows(program: HostProcess) -> List<Text> {
  screen = screen_of(program)
  screen.lines()
    .filter_map(line => (try line.trim().strip_suffix("new Also")).words().list().join(" "))
}

test "a translation that a start adds to the lessons is counted and marked, in that run"
    with scenarios {
  with_course([boy, child, house], () => {
    first = open_course()
    press(first, "a", "Accepted: ʻO le tama.")
    expect not screen_of(first).contains("new Also")
    expect leave(first) == 0
    saved = file("decisions.json")

    write_sheet([boy, child, house, father, "ʻO le fale.,The building."])
    second = open_course()
    expect shows(second, "1 new Also went into the lessons. Press 3 to check the Waiting tab.")
    press(second, "3{down}", "│ The father.")
    expect marked_rows(second) == ["practice ʻO le tama. The father."]
    expect file("decisions.json") == saved and file("lessons.txt").contains("Also: The father.")

    press(second, "r", "Rejected: ʻO le tama.")
    expect not screen_of(second).contains("new Also") and not file("lessons.txt").contains("father")
    press(second, "u", "1 new Also went")
    expect marked_rows(second) == ["practice ʻO le tama. The father."]
    expect file("lessons.txt").contains("Also: The father.")
    expect leave(second) == 0

    third = open_course()
    press(third, "3", "Waiting: 1 of 4")
    expect not screen_of(third).contains("new Also")
    expect leave(third) == 0

    remove_file("course/lessons.txt")
    fourth = open_course()
    press(fourth, "3", "Waiting: 1 of 4")
    expect screen_of(fourth).contains("2 new Alsos went")
    expect marked_rows(fourth)
      == ["practice ʻO le tama. The child.", "practice ʻO le tama. The father."]
    expect leave(fourth) == 0
  })
}

test "a rejected translation whose Samoan was mended in the sheet is a new Also" with scenarios {
  with_course([father, "ʻO le tama.,The mother."], () => {
    first = open_course()
    press(first, "a3r2e{left}=\r", "Corrected: ʻO le tamā.")
    expect leave(first) == 0

    write_sheet(["ʻO le tamā.,The father.", "ʻO le tamā.,The mother."])
    second = open_course()
    press(second, "3", "Waiting: 1 of 1")
    expect screen_of(second).contains("1 new Also went")
    expect screen_of(second).contains("1 sentence is not in the sheet.")
    expect marked_rows(second) == ["practice ʻO le tamā. The mother."]
    expect leave(second) == 0
  })
}

// The translations look like each other, and like the other lines of an entry.
fn random_rows(edit rng: random.Rng, count: Size) -> List<Text> {
  samoan = ["ʻO le tama.", "ʻO le tamā.", "ʻO le tama lenei."]
  translations = ["A boy", "A boy.", "Also: A boy", "New: tama", "Practice"]
  Set.of(List.filled_by(count, _ => "{samoan[rng.below(3)]},{translations[rng.below(5)]}")).keys()
}

// Whether an entry of the lessons gives the row's translation, as its own or as an Also.
fn is_printed(row: Str, lessons: Str) -> Bool {
  (samoan, some(translation)) = row.cut(',') else panic("it's no row")
  lessons.split_text("\n\n").any(entry => {
    lines = entry.lines()
    lines.first() == samoan
      and (lines[1] == "    {translation}" or lines[2..].has("    Also: {translation}"))
  })
}

test "each start tells of exactly the waiting translations that it adds to the lessons" (seed: u64)
    with scenarios {
  var rng = random.new(seed)
  with_course([], () => {
    for _ in 0..3 {
      (rows, decided) = (random_rows(edit rng, 9), random_rows(edit rng, 4))
      write_sheet([rows.join("\n")])
      listed = decided.map(row => row[..])
      write_file("course/decisions.json", saved_decisions(listed[1..], rejected: listed[..1]))
      before = read_file("course/lessons.txt") else ""

      program = open_course()
      press(program, "3", "╭ Waiting")
      after = file("lessons.txt")
      added = rows.filter(row => {
        not decided.has(row) and is_printed(row, after) and not is_printed(row, before)
      })

      // A row may be a repair, which has another tag and is listed first.
      untagged = marked_rows(program).map(row => Text(row.cut(' ').1 else panic("it has no tag")))
      expect untagged.sorted() == added.map(row => row.replace(",", " ")).sorted()
      expect screen_of(program).contains("\n {added.size} new Also") == (added.size > 0)
      expect leave(program) == 0
    }
  })
}

test "a start that ends without a screen still tells of a translation that it added"
    with scenarios {
  with_course([boy, father], () => {
    write_file("course/decisions.json", saved_decisions([boy]))
    is_report_blocked = each(false, true)
    if is_report_blocked { write_file("course/rows-to-fix.txt/in the way", "") }
    outcome = run_command("course")
    expect outcome.exit_code == 1 and file("lessons.txt").contains("Also: The father.")
    expect outcome.stderr.contains("can't use the terminal") != is_report_blocked
    expect outcome.stderr.contains("check this new Also: “ʻO le tama.” (The father.)")
  })
}

test "a lessons.txt that can't be read shows nothing, but other line endings change nothing"
    with scenarios {
  with_course([boy, father], () => {
    write_file("course/decisions.json", saved_decisions([boy]))
    expect leave(open_course()) == 0
    is_unreadable = each(false, true)
    var lessons = file("lessons.txt").replace("\n", "\r\n").into_bytes()
    if is_unreadable { lessons.push(0xff) }
    write_file("course/lessons.txt", lessons)
    program = open_course()
    press(program, "3", "Waiting: 1 of 1")
    expect screen_of(program).contains("1 new Also went") == is_unreadable
    expect leave(program) == 0
  })
}

test "a new Also is marked only while it waits unchanged" with scenarios {
  with_course([boy, father], () => {
    write_file("course/decisions.json", saved_decisions([boy]))
    program = open_course()
    for (keys, notice) in [("a", "Accepted:"), ("s", "Saved for"), ("e\t!\r", "Corrected:")] {
      press(program, "3{keys}", notice)
      expect not screen_of(program).contains("new Also")
      press(program, "u", "1 new Also went")
      expect marked_rows(program) == ["practice ʻO le tama. The father."]
    }

    press(program, "2x3", "Waiting: 1 of 2")
    expect marked_rows(program) == ["1 new ʻO le tama. The father."]
    expect leave(program) == 0
  })
}
