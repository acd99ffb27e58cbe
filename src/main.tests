// Helpers that run the real main on a simulated machine, and then tests of its ordinary use. The
// tests of each other subject are in scenes/.
import json
import extra/tui
import server/scenarios { HostProcess, becomes_true, read_file, start_command, write_file }
import ./keyboard { escape }

// Rows for the sheet.
pub const boy = "ʻO le tama.,The boy."
pub const child = "ʻO le tama.,The child."
pub const son = "ʻO le tama.,The son."
pub const father = "ʻO le tama.,The father."  // It lacks its length mark.
pub const this_boy = "ʻO le tama lenei.,This is the boy."
pub const house = "ʻO le fale.,The house."
pub const hose = "ʻO le fale.,The hose."
pub const this_house = "ʻO le fale lenei.,This is the house."
pub const boat = "ʻO le vaʻa.,The boat."
pub const residence = "ʻO le maota.,The residence."

// Runs the scene with a course that has these rows, and whose learners start with "ʻo le".
pub fn with_course(rows: [Str], scene: fn()) {
  sheet = sheet_text(rows)
  files = [("course/sentences.csv", sheet.bytes), ("course/starting-words.txt", "ʻo le".bytes)]
  scenarios.run(main, autostart: false, files: files, scene)
}

pub fn write_sheet(rows: [Str]) { write_file("course/sentences.csv", sheet_text(rows)) }

fn sheet_text(rows: [Str]) -> Text { "samoan,translation\n{rows.join("\n")}\n" }

pub fn file(name: Str) -> Text { read_file("course/{name}") else panic("there's no {name}") }

pub fn written_files() -> List<Text?> {
  ["decisions.json", "lessons.txt", "words-needed.txt", "rows-to-fix.txt"].map(
    name => read_file("course/{name}")
  )
}

// The text of a decisions.json with these sentences, each written as a row of the sheet.
pub fn saved_decisions(accepted: [Str], respectful: [Str] = [], rejected: [Str] = []) -> Text {
  lists = [("accepted", accepted), ("respectful", respectful), ("rejected", rejected)]
  fields = lists.map(((name, rows)) => "\"{name}\":[{rows.map(row => saved_row(row)).join(",")}]")
  "{json.pretty("\{{fields.join(",")}}")}\n"
}

fn saved_row(row: Str) -> Text {
  (samoan, translation) = row.cut(',')
  "\{\"samoan\":\"{samoan}\",\"translation\":\"{translation else ""}\"}"
}

// The text of a lessons.txt with one lesson, whose entries have these lines.
pub fn first_lesson(entries: [List<Text>]) -> Text {
  "Lesson 1\n========\n\n{entries.map(lines => lines.join("\n    ")).join("\n\n")}\n"
}

pub fn lines_to_fix() -> List<Int> {
  report = file("rows-to-fix.txt")
  lines = report.lines().filter_map(line => (try line.strip_prefix("Line ")).cut(' ').0.to_int())
  expect lines.is_empty() == (report == "There are no rows to fix.\n")
  lines
}

pub fn open_course() -> HostProcess {
  program = start_command("course", has_terminal: true)
  expect shows(program, "One New Word Each")
  program
}

pub fn screen_of(program: HostProcess) -> Text {
  var pane = tui.Pane.new(80, 24, 0)
  _ = pane.push(program.terminal_output().bytes)
  pane.frame(0).text()
}

pub fn shows(program: HostProcess, text: Str) -> Bool {
  becomes_true(5s, () => screen_of(program).contains(text))
}

pub fn press(program: HostProcess, keys: Str, expected: Str) {
  program.type_text(keys)
  expect shows(program, expected)
}

pub fn cancel(program: HostProcess) {
  program.type_text(escape)
  expect becomes_true(5s, () => not screen_of(program).contains("Esc cancel"))
}

pub fn wait_for_retries(count: Size) { scenarios.wait(count * save_retry_interval) }

pub type WayOut = quit_key | ctrl_c | terminated | hung_up | input_closed | killed

// Returns the exit code. The wait is too short for a failed save to be retried on its timer.
pub fn leave(program: HostProcess, way: WayOut = :quit_key) -> Int {
  match way {
    :quit_key => program.type_text("q")
    :ctrl_c => program.type_text("\x03")
    :terminated => program.signal(:term)
    :hung_up => program.signal(:hup)
    :input_closed => program.close_input()
    :killed => program.signal(:kill)
  }

  program.wait_for_exit(1s) else panic("it didn't end")
}

// Returns what the program printed once it had given the screen back.
pub fn printed_by(program: HostProcess) -> Text {
  output = program.terminal_output()
  after_screen = output.cut_text("\x1b[?1049l").1 else panic("it still has the screen")
  after_screen.replace("\r\n", "\n")
}

test "a course is reviewed from its folder" with scenarios {
  with_course([this_boy, boy, residence], () => {
    program = open_course()
    press(program, "a", "Accepted: ʻO le tama.")
    expect leave(program) == 0
  })
}

test "the first lesson comes out as README.md shows" with scenarios {
  with_course([this_boy, residence, "ʻO le fale.,The boat.", boy], () => {
    program = open_course()
    press(program, "a", "Accepted: ʻO le tama.")
    press(program, "s", "Saved for respectful speech: ʻO le maota.")
    press(program, "r", "Rejected: ʻO le fale.")
    press(program, "a", "Accepted: ʻO le tama lenei.")
    expect leave(program) == 0
    expect file("lessons.txt") == """
      Lesson 1
      ========

      ʻO le tama.
          The boy.
          New: tama

      ʻO le tama lenei.
          This is the boy.
          New: lenei

      Respectful speech
      =================

      ʻO le maota.
          The residence.
          New: maota

      """
  })
}

test "marks in the volunteers' two files reach the lessons, however they're typed" with scenarios {
  with_course([this_boy, boy, residence], () => {
    write_file("course/starting-words.txt", "\u{feff}'O, LE\r\ntama\u{304} ava")
    write_file(
      "course/sentences.csv",
      "samoan,translation\n‘O le tamā.,Father.\nʻO le tama.,Boy.\n'O le ’ava.,Kava.",
    )
    program = open_course()
    press(program, "aaa", "No waiting sentence")
    expect leave(program) == 0
    expect file("lessons.txt").lines()[3..] == [
      "ʻO le tama.", "    Boy.", "    New: tama", "", "ʻO le ʻava.", "    Kava.", "    New: ʻava",
    ]
  })
}
