// The ways that the program ends, and what it saves or prints as it does.
import server/scenarios { power_loss, read_file, remove_file, set_disk_fault, write_file }
import /src/keyboard { erase }
import /src/main {
  WayOut, boat, boy, file, first_lesson, house, leave, open_course, press, printed_by, residence,
  saved_decisions, screen_of, shows, this_boy, with_course, written_files,
}

fn four_decisions() -> Text { saved_decisions([boy, house], [residence], [boat]) }

test "Ctrl-C quits as q does, even from the help or the editor" with scenarios {
  with_course([this_boy, boy, residence], () => {
    program = open_course()
    program.type_text(each("", "?", "e="))
    expect leave(program, :ctrl_c) == 0 and read_file("course/decisions.json") is none
  })
}

test "losing the terminal's input isn't a success" with scenarios {
  with_course([this_boy, boy, residence], () => {
    expect leave(open_course(), :input_closed) == 130
  })
}

test "a failed save is tried once more, however the program is stopped" with scenarios {
  with_course([this_boy, boy, residence], () => {
    program = open_course()
    set_disk_fault(:full)
    press(program, "a", "NOT SAVED")
    set_disk_fault(:ok)
    _ = leave(program, each(:terminated, :hung_up, :input_closed))
    expect file("decisions.json").contains("ʻO le tama.")
  })
}

test "decisions that can't be saved are printed at the end" with scenarios {
  with_course([this_boy, boy, residence], () => {
    program = open_course()
    set_disk_fault(:full)
    program.type_text("a")
    expect leave(program) == 1
    expect printed_by(program).contains(saved_decisions([boy]))
  })
}

test "a correction that can't be saved is printed, and the print opens with it" with scenarios {
  with_course(["ʻO le maota.,The chief's residence."], () => {
    write_file("course/decisions.json", saved_decisions([], ["?O le maota.,The residence."]))
    first = open_course()
    expect shows(first, "Queue: 1 of 1")
    write_file("course/decisions.json", saved_decisions([boy]))
    arrived = written_files()
    press(first, "4e{erase}ʻO le maota.\r1", "No waiting sentence")
    expect shows(first, "NOT SAVED")
    expect leave(first) == 1 and written_files() == arrived

    write_file("course/decisions.json", printed_by(first).cut_text("one-new-word: ").0)
    second = open_course()
    expect shows(second, "No waiting sentence")
    press(second, "4", "│ ʻO le maota.")
    expect screen_of(second).contains("Respectful: 1 of 1")
      and screen_of(second).contains("│ The residence.")
    expect leave(second) == 0
  })
}

test "quitting writes decisions.json again, if this run read or wrote it" with scenarios {
  with_course([boy, house, boat, residence], () => {
    expect leave(open_course()) == 0
    expect read_file("course/decisions.json") is none

    deciding = open_course()
    press(deciding, "aars", "Saved for respectful speech")
    remove_file("course/decisions.json")
    expect leave(deciding, each(:quit_key, :ctrl_c)) == 0 and printed_by(deciding) == ""
    expect read_file("course/decisions.json") == four_decisions()

    looking = open_course()
    remove_file("course/decisions.json")
    expect leave(looking) == 0
    expect read_file("course/decisions.json") == four_decisions()
  })
}

test "quitting puts back a missing decisions.json, but leaves the reports to the next start"
    with scenarios {
  with_course([boy], () => {
    program = open_course()
    press(program, "a", "Accepted: ʻO le tama.")
    saved = file("decisions.json")
    remove_file("course/decisions.json")
    remove_file("course/lessons.txt")
    expect leave(program) == 0 and printed_by(program) == ""
    expect file("decisions.json") == saved and read_file("course/lessons.txt") is none

    expect leave(open_course()) == 0
    expect file("lessons.txt") == first_lesson([["ʻO le tama.", "The boy.", "New: tama"]])
  })
}

test "however the program ends, a missing decisions.json is back as it was" with scenarios {
  way = each(WayOut.all.filter(one => one is not :killed))
  has_decided = each(false, true)
  with_course([boy, house], () => {
    // The program wouldn't write this blank line itself.
    write_file("course/decisions.json", saved_decisions([boy]) + "\n")
    program = open_course()
    if has_decided { press(program, "r", "Rejected: ʻO le fale.") }
    before = written_files()
    remove_file("course/decisions.json")
    _ = leave(program, way)
    expect written_files() == before
    power_loss()
    expect read_file("course/decisions.json") == before[0]
  })
}

test "decisions are printed if their missing file can't be written again" with scenarios {
  with_course([boy, house, boat, residence], () => {
    write_file("course/decisions.json", four_decisions())
    program = open_course()
    remove_file("course/decisions.json")
    set_disk_fault(:full)
    expect leave(program) == 1
    expect printed_by(program).contains(four_decisions())
  })
}

test "quitting prints the decisions if an older file came after the last of them" with scenarios {
  with_course([boy, house, boat, residence], () => {
    program = open_course()
    press(program, "a", "Accepted: ʻO le tama.")
    older = file("decisions.json")
    press(program, "ars", "Saved for respectful speech")
    write_file("course/decisions.json", older)
    arrived = written_files()
    expect leave(program, each(:quit_key, :ctrl_c)) == 1 and written_files() == arrived
    expect printed_by(program).contains(four_decisions())
    expect printed_by(program).contains("decisions.json was changed elsewhere")
  })
}

test "quitting prints the decisions if a folder has taken their file's place" with scenarios {
  with_course([boy], () => {
    program = open_course()
    press(program, "a", "Accepted: ʻO le tama.")
    remove_file("course/decisions.json")
    write_file("course/decisions.json/in the way", "")
    write_file("course/lessons.txt", "their lessons")
    before = written_files()
    expect leave(program) == 1 and printed_by(program).contains(saved_decisions([boy]))
    expect written_files() == before and file("decisions.json/in the way") == ""
  })
}

test "quitting is quiet after an exact copy arrives, or if nothing was decided" with scenarios {
  has_decided = each(false, true)
  with_course([boy, house, boat, residence], () => {
    write_file("course/decisions.json", saved_decisions([boy]))
    program = open_course()
    if has_decided { press(program, "ars", "Saved for respectful speech") }
    write_file("course/decisions.json", four_decisions())
    write_file("course/lessons.txt", "their lessons")
    arrived = written_files()
    expect leave(program) == 0
    expect printed_by(program) == "" and written_files() == arrived
  })
}
