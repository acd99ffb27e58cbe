// The help, and the files that the program tells a volunteer to look for.
import random
import server/scenarios { HostProcess, becomes_true, main_host, read_file, run_command, write_file }
import /src/keyboard { escape, retranslate }
import /src/listing { Tab }
import /src/main {
  boy, file, hose, leave, open_course, press, printed_by, screen_of, this_boy, with_course,
  written_files,
}

// Opens the help, and returns the text inside its border as one line.
fn open_help(program: HostProcess) -> Text {
  press(program, "?", "Change tab")
  lines = screen_of(program).lines().map(line => line.char_list())

  // The help is 64 columns wide, in the middle of 80.
  framed = lines.filter(line => line.get(8) == '│' and line.get(71) == '│')
  inside = framed.map(line => line[9..71].map(char => "{char}").join(""))
  inside.join(" ").words().list().join(" ")
}

// Returns each word that has a dot inside it.
fn files_named(text: Str) -> List<Text> {
  punctuation = ascii_set(".,:\"")
  text.words().map(word => Text(word.trim_chars(punctuation))).filter(word => word.has('.'))
}

fn files_in_folder() -> List<Text> {
  paths = main_host().edit_disk(disk => disk.files.keys())
  paths.filter_map(path => Text(try path.strip_prefix("course/")))
}

test "the whole help fits on any tab, and ends with three files that are in the folder"
    with scenarios {
  with_course([hose], () => {
    program = open_course()
    tab = each(Tab.all)
    press(program, "{tab.key}", "╭ {tab.title}")
    help = open_help(program)
    expect help.starts_with("1-6 Change tab")
    expect help.ends_with(
      "Each decision is saved at once. The results are in lessons.txt, words-needed.txt and "
        + "rows-to-fix.txt, in the course's folder."
    )
    expect files_named(help).all(name => read_file("course/{name}") is not none)
    expect leave(program, :ctrl_c) == 0
  })
}

test "the last file that the help names lists a corrected row" with scenarios {
  with_course([hose], () => {
    program = open_course()
    press(program, retranslate("The house."), "Corrected")
    expect files_named(open_help(program)).last() == "rows-to-fix.txt"
    expect file("rows-to-fix.txt").ends_with(
      "Line 2 says\n    ʻO le fale.\n    The hose.\nand should say\n    ʻO le fale.\n    The house.\n"
    )
    expect read_file("course/items-to-fix.txt") is none
    expect leave(program, :ctrl_c) == 0
  })
}

test "closing the help with Esc leaves the screen and the files as they were" with scenarios {
  with_course([hose], () => {
    program = open_course()
    press(program, "a", "Accepted: ʻO le fale.")
    (screen, files) = (screen_of(program), written_files())
    _ = open_help(program)
    program.type_text(escape)
    expect becomes_true(5s, () => screen_of(program) == screen)
    expect written_files() == files
    expect leave(program) == 0
  })
}

test "the help names exactly the reports that were written, after any decisions" (seed: u64)
    with scenarios {
  var rng = random.new(seed)
  actions = [Text("a"), "r", "s", "x", "u", retranslate("0")]
  with_course([hose, boy, this_boy], () => {
    given = files_in_folder()
    program = open_course()
    for _ in 0..rng.below(6) {
      tab = Tab.all[rng.below(Tab.all.size)]
      program.type_text("{tab.key}{actions[rng.below(actions.size)]}")
    }

    named = files_named(open_help(program))
    expect leave(program, :ctrl_c) == 0
    reports = files_in_folder().filter(name => not given.has(name) and name != "decisions.json")
    expect named.sorted() == reports.sorted()
  })
}

test "any file that the usage, a report or a failed save names is in the folder" with scenarios {
  with_course([hose], () => {
    program = open_course()
    press(program, retranslate("The house."), "Corrected")
    contents = written_files().map(text => text else panic("one is missing")).join("\n")
    write_file("course/decisions.json", "someone else's")
    press(program, "a", "NOT SAVED")
    warning = screen_of(program)
    expect leave(program) == 1
    for text in [run_command("--help").stdout, contents, warning, printed_by(program)] {
      named = files_named(text)
      expect not named.is_empty()
      expect named.filter(name => not files_in_folder().has(name)) == []
    }
  })
}
