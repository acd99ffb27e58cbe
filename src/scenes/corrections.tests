// Correcting a sentence, and how the course keeps up with a sheet whose rows change.
import server/scenarios { remove_file, write_file }
import /src/keyboard { down, erase, left, retranslate }
import /src/main {
  boy, cancel, child, father, file, hose, house, leave, lines_to_fix, open_course, press, residence,
  saved_decisions, screen_of, shows, this_boy, this_house, with_course, write_sheet, written_files,
}

// Returns the Samoan of each sentence in the unit on respectful speech.
fn respectful_unit() -> List<Text> {
  lessons = file("lessons.txt")
  unit = lessons.cut_text("Respectful speech").1 else panic("there's no such unit")
  unit.split_text("\n\n").list()[1..].map(entry => Text(entry.lines()[0]))
}

test "a corrected translation keeps its place, and its row is listed until it's fixed"
    with scenarios {
  with_course([boy, hose, this_house], () => {
    untouched = file("sentences.csv")
    first = open_course()
    press(first, "3aaa", "Accepted: ʻO le fale lenei.")
    expect file("decisions.json") == saved_decisions([boy, hose, this_house])
    corrected = file("lessons.txt").replace("hose", "house")
    press(first, "2{down}{retranslate("The house.")}", "Corrected: ʻO le fale.")
    expect file("lessons.txt") == corrected and not screen_of(first).contains("flag")
    expect lines_to_fix() == [3]
    expect leave(first) == 0

    second = open_course()
    press(second, "3", "No sentence is waiting.")
    expect not screen_of(second).contains("not in the sheet")
    expect leave(second) == 0
    expect file("sentences.csv") == untouched and lines_to_fix() == [3]
    expect file("rows-to-fix.txt")
      .contains("The hose.\nand should say\n    ʻO le fale.\n    The house.")

    write_sheet([boy, house, this_house])
    expect leave(open_course()) == 0
    expect file("lessons.txt") == corrected and lines_to_fix().is_empty()
  })
}

test "undoing a correction leaves the files as they were" with scenarios {
  with_course([father, this_boy], () => {
    program = open_course()
    press(program, "aa", "Accepted: ʻO le tama lenei.")
    before = written_files()
    press(program, "2e{left}=\r", "1 flagged")
    expect file("lessons.txt").contains("New: tamā") and lines_to_fix() == [2]
    press(program, "u", "Undone")
    expect written_files() == before and lines_to_fix().is_empty()
    expect leave(program) == 0
  })
}

test "a row with any earlier text is read as the latest" with scenarios {
  with_course(["ʻO le fale.,one", boy], () => {
    first = open_course()
    press(first, retranslate("two") + retranslate("three"), "three")
    expect leave(first) == 0

    write_sheet(["ʻO le fale.,one", boy, "ʻO le fale.,two"])
    second = open_course()
    expect shows(second, "Queue: 1 of 2") and screen_of(second).contains("│ three")
    expect lines_to_fix() == [2, 4]
    press(second, down, "│ The boy.")
    press(second, "e{erase}ʻO le fale.\t{erase}two\r", "another sentence was corrected from")
    cancel(second)
    press(second, "1{retranslate("one")}", "Corrected")
    expect lines_to_fix() == [4]
    expect leave(second) == 0
  })
}

test "a removed sentence with no row waits, unmarked, only until the program closes"
    with scenarios {
  with_course([boy, house], () => {
    first = open_course()
    press(first, "a", "Accepted: ʻO le tama.")
    expect leave(first) == 0

    write_sheet([house])
    second = open_course()

    // Any save would write this again.
    remove_file("course/lessons.txt")
    before = written_files()
    press(second, "u2", "The boy.   not in the sheet")
    expect not screen_of(second).contains("undo") and written_files() == before
    press(second, "x3", "Waiting: 1 of 2")
    expect screen_of(second).contains("u undo")
    expect not screen_of(second).contains("not in the sheet")
    expect leave(second) == 0

    third = open_course()
    press(third, "3", "Waiting: 1 of 1")
    expect screen_of(third).contains("│ ʻO le fale.")
    expect leave(third) == 0
  })
}

test "a sentence whose row was fixed is marked, until the same correction joins them"
    with scenarios {
  with_course([hose, this_house], () => {
    first = open_course()
    press(first, "aa", "Accepted: ʻO le fale lenei.")
    expect leave(first) == 0

    write_sheet([house, this_house])
    second = open_course()
    before = written_files()
    press(second, "3", "Waiting: 1 of 1")
    press(second, "2", "The hose.  not in the sheet")
    expect screen_of(second).contains("1 sentence is not in the sheet.")
    press(second, retranslate("The house."), "Corrected")
    expect not screen_of(second).contains("not in the sheet") and lines_to_fix().is_empty()
    expect file("lessons.txt").lines()[3..5] == ["ʻO le fale.", "    The house."]
    press(second, "3", "No sentence is waiting.")

    press(second, "u", "│ The house.")
    press(second, "2", "The hose.  not in the sheet")
    expect written_files() == before
    expect leave(second) == 0
  })
}

test "a waiting sentence can join a rejected one, but an accepted one can't" with scenarios {
  with_course([house, hose, "ʻO le fale.,The huose."], () => {
    program = open_course()
    press(program, "ra2{retranslate("The house.")}", "already on the Rejected tab")
    cancel(program)
    press(program, "3{retranslate("The house.")}", "No sentence is waiting.")
    press(program, "5", "Rejected: 1 of 1")
    expect lines_to_fix() == [4]
    expect leave(program) == 0
  })
}

test "deleting a correction from decisions.json separates the two sentences, as README.md says"
    with scenarios {
  with_course([child, "ʻO le tamaitiiti.,The child."], () => {
    first = open_course()
    press(first, "ae{erase}ʻO le tama.\r", "Two sentences became one")
    expect leave(first) == 0

    saved = file("decisions.json")
    write_file("course/decisions.json", saved.cut_text(`"corrections"`).0 + `"corrections": []}`)
    second = open_course()
    press(second, "3", "1 new         ʻO le tamaitiiti.")
    press(second, "2", "Lesson 1      ʻO le tama.")
    expect lines_to_fix().is_empty()
    expect leave(second) == 0
  })
}

test "all that's said of a correction stays until a refusal takes its place" with scenarios {
  misspelled = "ʻO le maoat.,The chief's house."
  chiefs_house = "ʻO le maota.,The chief's house."
  with_course([residence, misspelled, chiefs_house, "Sau le teine.,The girl comes."], () => {
    program = open_course()
    press(program, "as", "Saved for respectful speech: ʻO le maoat.")
    before = written_files()
    notices = ["Corrected", "Two sentences became one", "1 sentence was taken out of the lessons"]
    press(program, "4e{erase}ʻO le maota.\r", "Corrected: ʻO le maota.")
    expect notices.all(notice => screen_of(program).contains(notice))
    press(program, "3", "Waiting: 1 of 2")
    expect notices.all(notice => screen_of(program).contains(notice))

    press(program, "{down}a", "Not accepted. It has 2 new words: sau, teine")
    expect not notices.any(notice => screen_of(program).contains(notice))
    press(program, "u", "Undone: ʻO le maoat.")
    expect written_files() == before
    expect leave(program) == 0
  })
}

test "a respectful sentence that joins an earlier row moves up, until that's undone"
    with scenarios {
  with_course(["ʻO le maoat.,The residence.", "ʻO le afioga.,The chief.", residence], () => {
    program = open_course()
    press(program, "{down}s{down}s", "Saved for respectful speech: ʻO le maota.")
    expect respectful_unit() == ["ʻO le afioga.", "ʻO le maota."]
    press(program, "e{erase}ʻO le maota.\r", "Corrected: ʻO le maota.")
    expect respectful_unit() == ["ʻO le maota.", "ʻO le afioga."]
    press(program, "u", "Queue: 1 of 1")
    expect respectful_unit() == ["ʻO le afioga.", "ʻO le maota."]
    expect screen_of(program).contains("│ ʻO le maoat.")
    expect leave(program) == 0
  })
}

test "a row to fix is quoted as it was tidied, and a second heading is a sentence" with scenarios {
  with_course(["'O  le fale.,The  hose.", "samoan,translation"], () => {
    program = open_course()
    expect shows(program, "Queue: 1 of 2") and screen_of(program).contains("New word    samoan")
    press(program, "{down}{retranslate("The house.")}", "Corrected: ʻO le fale.")
    expect file("rows-to-fix.txt").contains("Line 2 says\n    ʻO le fale.\n    The hose.\nand")
    expect leave(program) == 0
  })
}
