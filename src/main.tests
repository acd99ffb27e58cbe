// These tests run the real main on a simulated machine.
import extra/tui
import server/scenarios {
  CommandResult, HostProcess, becomes_true, remove_file, run_command, start_command, write_file,
}

const sheet = """
  samoan,translation
  Sau le tama.,The boy comes.
  Le tama.,The boy.
  Le maota.,The residence.
  """

fn with_course(scene: fn()) {
  files = [("course/sentences.csv", sheet.bytes), ("course/starting-words.txt", "le".bytes)]
  scenarios.run(main, autostart: false, files: files, scene)
}

fn shows(program: HostProcess, text: Str) -> Bool {
  becomes_true(5s, () => {
    var pane = tui.Pane.new(80, 24, 0)
    _ = pane.push(program.terminal_output().bytes)
    pane.frame(0).text().contains(text)
  })
}

fn open_course() -> HostProcess {
  program = start_command("course", has_terminal: true)
  expect shows(program, "One New Word Each")
  program
}

fn press(program: HostProcess, keys: Str, expected: Str) {
  program.type_text(keys)
  expect shows(program, expected)
}

fn quit(program: HostProcess) {
  program.type_text("q")
  expect program.wait_for_exit(5s) == 0
}

fn refusal(message: Str) -> CommandResult {
  CommandResult { exit_code: 1, stderr: "one-new-word: {message}\n" }
}

test "a course is reviewed from its folder" with scenarios {
  with_course(() => {
    program = open_course()
    press(program, "a", "Accepted: Le tama.")
    quit(program)
  })
}

test "Ctrl-C isn't a success" with scenarios {
  with_course(() => {
    program = open_course()
    program.type_text("\x03")
    expect program.wait_for_exit(5s) == 130
  })
}

test "it says what keeps it from starting" with scenarios {
  with_course(() => {
    expect run_command("course").stderr.contains("can't use the terminal")
    remove_file("course/starting-words.txt")
    expect run_command("course") == refusal("course/starting-words.txt: no such file or folder")
    write_file("course/sentences.csv", "samoan,translation\nIoe.,")
    expect run_command("course")
      == refusal("sentences.csv: line 2: the sentence has no translation")
  })
}
