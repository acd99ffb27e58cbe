// What keeps the program from starting, and what looks as if it might but doesn't.
import server/scenarios { CommandResult, read_file, remove_file, run_command, write_file }
import /src/keyboard { erase }
import /src/main {
  boy, cancel, file, leave, open_course, press, residence, saved_decisions, screen_of, shows,
  this_boy, with_course, write_sheet, written_files,
}

fn failed_start(message: Str) -> CommandResult {
  CommandResult { exit_code: 1, stderr: "one-new-word: {message}\n" }
}

// Starts the program, which has to refuse and write nothing, and returns the places that it names.
fn refused_lines() -> List<Text> {
  outcome = run_command("course")
  expect outcome.exit_code == 1 and written_files() == [none, none, none, none]
  outcome.stderr.lines().map(line => line.split(':').list()[1..3].join(":").trim())
}

test "it says what keeps it from starting" with scenarios {
  with_course([this_boy, boy, residence], () => {
    expect run_command("course").stderr.contains("can't use the terminal")
    remove_file("course/starting-words.txt")
    expect run_command("course")
      == failed_start("course/starting-words.txt: no such file or folder")
    write_file("course/sentences.csv", "samoan,translation\nIoe.,")
    expect run_command("course")
      == failed_start("sentences.csv: line 2: the sentence has no translation")
  })
}

test "a second speaker is kept out until the first has finished" with scenarios {
  with_course([this_boy, boy, residence], () => {
    first = open_course()
    expect run_command("course") == failed_start("this course is already open somewhere else")
    expect leave(first) == 0
    expect leave(open_course()) == 0
  })
}

test "damaged decisions are left alone" with scenarios {
  with_course([this_boy, boy, residence], () => {
    write_file("course/decisions.json", "shopping list")
    expect run_command("course").stderr.starts_with("one-new-word: decisions.json: ")
    expect file("decisions.json") == "shopping list"
  })
}

test "decisions that list a sentence twice are refused, however its marks were typed"
    with scenarios {
  with_course([boy], () => {
    write_file("course/decisions.json", saved_decisions([boy], rejected: ["'O le tama.,The boy."]))
    before = written_files()
    expect run_command("course") == failed_start(`decisions.json: "ʻO le tama." is listed twice`)
    expect written_files() == before
  })
}

test "a new course doesn't overwrite lessons that are already there" with scenarios {
  with_course([this_boy, boy, residence], () => {
    write_file("course/lessons.txt", "our first draft")
    expect run_command("course")
      == failed_start("there's no decisions.json, so move lessons.txt away to start anew")
    expect file("lessons.txt") == "our first draft"
  })
}

test "every line with a damaged mark is named, and nothing is written" with scenarios {
  damaged: [Str] = ["?O le va?a.,The boat.", "ʻO le ʻ ava.,The kava.", "'Sau le tama',He comes."]
  with_course([boy] + damaged, () => {
    in_sheet = [3, 4, 5].map(line => "sentences.csv: line {line}")
    expect refused_lines() == in_sheet
    write_file("course/starting-words.txt", "ʻo le va?a")
    expect refused_lines() == in_sheet + ["starting-words.txt: line 1"]
    write_sheet([boy])
    expect refused_lines() == ["starting-words.txt: line 1"]
  })
}

test "a damaged row is refused, even as the earlier text of a corrected sentence" with scenarios {
  damaged = "ʻO le va?a.,The boat."
  with_course([boy], () => {
    write_file("course/decisions.json", saved_decisions([damaged]))
    program = open_course()
    press(program, "2e{erase}ʻO le vaʻa.\r", "Corrected: ʻO le vaʻa.")
    expect leave(program) == 0

    write_sheet([boy, damaged])
    before = written_files()
    outcome = run_command("course")
    expect outcome.stderr.starts_with("one-new-word: sentences.csv: line 3: in “va?a.”, type the")
    expect outcome.exit_code == 1 and written_files() == before
  })
}

test "a replacement character is refused in Samoan, but not in a translation" with scenarios {
  with_course(["ʻO le �ava.,The kava.", "ʻO le tama.,The boy�s."], () => {
    expect refused_lines() == ["sentences.csv: line 2"]
    write_file("course/starting-words.txt", "ʻo le\ntam�")
    expect refused_lines() == ["sentences.csv: line 2", "starting-words.txt: line 2"]
  })
}

test "questions, translations and saved decisions aren't refused as damaged" with scenarios {
  question = "'O ai? ‘O le tama.,Who?It's the boys' friend."
  with_course([question, "ʻO le ʻĀiga: ʻo le tamā.,The family: the father."], () => {
    write_file("course/decisions.json", saved_decisions(["ʻO le ʻ ava.,The kava."]))
    expect leave(open_course()) == 0
    expect file("lessons.txt")
      == "Lesson 1\n========\n\nʻO le ʻ ava.\n    The kava.\n    New: ava\n"
  })
}

test "text that was read as Windows-1252 is refused, in the sheet and the editor" with scenarios {
  samoan = [
    "ʻO le lā.", "'O le lÄ“.", "Ê»O le fale.", "â€˜O le fale.", "ʻO le tÅ«.", "ʻO le tamaÌ„.",
  ]
  with_course([samoan.map(one => "{one},The sun.").join("\n")], () => {
    expect refused_lines() == [3, 4, 5, 6, 7].map(line => "sentences.csv: line {line}")
    expect run_command("course").stderr.count("seems to have been read in the wrong encoding") == 5

    write_sheet(["ʻO le lā.,The sun."])
    program = open_course()
    press(program, "e{erase}ʻO le lÄ“.\r", "Not corrected: ")
    expect screen_of(program).contains("wrong encoding")
    cancel(program)
    expect leave(program) == 0
    expect read_file("course/decisions.json") is none
  })
}

test "a control character from Latin-1 is refused, and named by its code" with scenarios {
  with_course(["\u{91}O le ava.,The reef passage.", "\u{91}O le \u{91}ava.,The kava."], () => {
    write_file("course/starting-words.txt", "\u{91}o le")
    expect refused_lines()
      == ["sentences.csv: line 2", "sentences.csv: line 3", "starting-words.txt: line 1"]
    message = run_command("course").stderr
    expect message.lines().all(line => line.contains("U+0091") and not line.contains("\u{91}"))
  })
}

test "a small ä, a translation and a saved decision aren't refused as garbled" with scenarios {
  with_course(["ʻO le tamä.,The fatherâ€™s Ä."], () => {
    if each(false, true) {
      write_file("course/decisions.json", saved_decisions(["ʻO le lÄ“.,The sun."]))
    }

    program = open_course()
    expect shows(program, "New word    tamä")
    expect leave(program) == 0
  })
}
