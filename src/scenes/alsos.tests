// The Also lines that give a sentence's other translations, and the new ones that a start adds.
import random
import server/scenarios { HostProcess, read_file, remove_file, run_command, write_file }
import /src/keyboard { down, left, retranslate }
import /src/main {
  boat, boy, child, father, file, first_lesson, house, leave, open_course, press, residence,
  saved_decisions, screen_of, shows, son, with_course, write_sheet, written_files,
}

// Returns what follows the label on the card's Also line.
fn also_on_card(program: HostProcess) -> Text? {
  (_, rest) = screen_of(program).cut_text("│ Also ")
  Text((try rest).cut_text("│").0.trim())
}

// Returns each item on the screen that's marked as a new Also, with its spaces tidied.
fn marked_items(program: HostProcess) -> List<Text> {
  screen = screen_of(program)
  screen.lines()
    .filter_map(line => (try line.trim().strip_suffix("new Also")).words().list().join(" "))
}

// The translations look like each other, and like the other lines of an entry.
fn random_rows(edit rng: random.Rng, count: Size) -> List<Text> {
  samoan = ["ʻO le tama.", "ʻO le tamā.", "ʻO le tama lenei."]
  translations = ["A boy", "A boy.", "Also: A boy", "New: tama", "Practice"]
  Set.of(List.filled_by(count, _ => "{samoan[rng.below(3)]},{translations[rng.below(5)]}")).keys()
}

// Whether an entry of the lessons gives the row's translation, as its own or as an Also.
fn is_printed(row: Str, lessons: Str) -> Bool {
  (samoan, some(translation)) = row.cut(',') else panic("it's no row")
  lessons.split_text("\n\n").any(entry => {
    lines = entry.lines()
    lines.first() == samoan
      and (lines[1] == "    {translation}" or lines[2..].has("    Also: {translation}"))
  })
}

test "a lesson and a card list the other translations, whether or not they're accepted"
    with scenarios {
  with_course([boy, child, son], () => {
    program = open_course()
    expect shows(program, "Queue: 1 of 3") and screen_of(program).contains("│ The boy.")
    expect also_on_card(program) == "The child. / The son."
    press(program, down, "│ The child.")
    expect also_on_card(program) == "The boy. / The son."
    press(program, "a3", "Waiting: 1 of 2")
    expect screen_of(program).count("practice      ʻO le tama.") == 2
    taught = """
      Lesson 1
      ========

      ʻO le tama.
          The child.
          Also: The boy.
          Also: The son.
          New: tama

      """
    expect file("lessons.txt") == taught

    press(program, "a", "Waiting: 1 of 1")
    practice = "ʻO le tama.\n    The boy.\n    Also: The child.\n    Also: The son.\n    Practice\n"
    expect file("lessons.txt") == "{taught}\n{practice}"
    press(program, "2{down}", "Lessons: 2 of 2")
    expect also_on_card(program) == "The child. / The son."
    expect leave(program) == 0
  })
}

test "a translation is listed once, however its Samoan's marks were typed" with scenarios {
  with_course([boat, "'O le va'a.,The canoe.", "ʻO le va’a.,The canoe.", boat], () => {
    program = open_course()
    press(program, "a", "Accepted")
    expect file("lessons.txt")
      == first_lesson([["ʻO le vaʻa.", "The boat.", "Also: The canoe.", "New: vaʻa"]])
    expect leave(program) == 0
  })
}

test "other capitals, punctuation or marks give no other translation" with scenarios {
  question = "ʻO le tama?,The boy?"
  with_course([boy, question, "ʻo le tama.,The lad.", "ʻO le tamā.,The father."], () => {
    program = open_course()
    for number in 1..=4 {
      expect shows(program, "Queue: {number} of 4") and also_on_card(program) is none
      program.type_text(down)
    }

    press(program, "1a2", "Lessons: 1 of 1")
    expect also_on_card(program) is none
    expect file("lessons.txt") == first_lesson([["ʻO le tama.", "The boy.", "New: tama"]])
    expect leave(program) == 0
  })
}

test "another translation comes and goes with its row, at the next start" with scenarios {
  with_course([house], () => {
    first = open_course()
    press(first, "a", "Accepted")
    expect leave(first) == 0
    before = written_files()

    write_sheet([house, "ʻO le fale.,The building."])
    second = open_course()
    expect file("lessons.txt")
      == first_lesson([["ʻO le fale.", "The house.", "Also: The building.", "New: fale"]])
    expect leave(second) == 0
    expect file("decisions.json") == before[0]

    write_sheet([house])
    expect leave(open_course()) == 0
    expect written_files() == before
  })
}

test "the unit on respectful speech lists no other translation" with scenarios {
  with_course([residence, "ʻO le maota.,The chief's house."], () => {
    program = open_course()
    press(program, "s", "Saved for respectful speech")
    expect file("lessons.txt") == """
      There are no lessons yet.

      Respectful speech
      =================

      ʻO le maota.
          The residence.
          New: maota

      """
    expect leave(program) == 0
  })
}

test "a translation that's rejected or corrected leaves the lesson, until that's undone"
    with scenarios {
  with_course([boy, "ʻO le tama.,The chlid.", son], () => {
    program = open_course()
    press(program, "a3", "│ The chlid.")
    before = file("lessons.txt")
    (keys, notice, in_its_place) = each(
      (Text("r"), "Rejected:", ""),
      (retranslate("The child."), "Corrected:", "    Also: The child.\n"),
      (retranslate("The boy."), "Corrected:", ""),
      (Text("e{left}=\r"), "Corrected: ʻO le tamā.", ""),
    )
    press(program, keys, notice)
    expect before.contains("chlid")
    expect file("lessons.txt") == before.replace("    Also: The chlid.\n", in_its_place)
    press(program, "u", "Undone")
    expect file("lessons.txt") == before
    expect leave(program) == 0
  })
}

test "a translation that a start adds to the lessons is counted and marked, in that run"
    with scenarios {
  with_course([boy, child, house], () => {
    first = open_course()
    press(first, "a", "Accepted: ʻO le tama.")
    expect not screen_of(first).contains("new Also")
    expect leave(first) == 0
    saved = file("decisions.json")

    write_sheet([boy, child, house, father, "ʻO le fale.,The building."])
    second = open_course()
    expect shows(second, "1 new Also went into the lessons. Press 3 to check the Waiting tab.")
    press(second, "3{down}", "│ The father.")
    expect marked_items(second) == ["practice ʻO le tama. The father."]
    expect file("decisions.json") == saved and file("lessons.txt").contains("Also: The father.")

    press(second, "r", "Rejected: ʻO le tama.")
    expect not screen_of(second).contains("new Also") and not file("lessons.txt").contains("father")
    press(second, "u", "1 new Also went")
    expect marked_items(second) == ["practice ʻO le tama. The father."]
    expect file("lessons.txt").contains("Also: The father.")
    expect leave(second) == 0

    third = open_course()
    press(third, "3", "Waiting: 1 of 4")
    expect not screen_of(third).contains("new Also")
    expect leave(third) == 0

    remove_file("course/lessons.txt")
    fourth = open_course()
    press(fourth, "3", "Waiting: 1 of 4")
    expect screen_of(fourth).contains("2 new Alsos went")
    expect marked_items(fourth)
      == ["practice ʻO le tama. The child.", "practice ʻO le tama. The father."]
    expect leave(fourth) == 0
  })
}

test "a rejected translation whose Samoan was mended in the sheet is a new Also" with scenarios {
  with_course([father, "ʻO le tama.,The mother."], () => {
    first = open_course()
    press(first, "a3r2e{left}=\r", "Corrected: ʻO le tamā.")
    expect leave(first) == 0

    write_sheet(["ʻO le tamā.,The father.", "ʻO le tamā.,The mother."])
    second = open_course()
    press(second, "3", "Waiting: 1 of 1")
    expect screen_of(second).contains("1 new Also went")
    expect screen_of(second).contains("1 sentence is not in the sheet.")
    expect marked_items(second) == ["practice ʻO le tamā. The mother."]
    expect leave(second) == 0
  })
}

test "each start tells of exactly the waiting translations that it adds to the lessons" (seed: u64)
    with scenarios {
  var rng = random.new(seed)
  with_course([], () => {
    for _ in 0..3 {
      (rows, decided) = (random_rows(edit rng, 9), random_rows(edit rng, 4))
      write_sheet([rows.join("\n")])
      listed = decided.map(row => row[..])
      write_file("course/decisions.json", saved_decisions(listed[1..], rejected: listed[..1]))
      before = read_file("course/lessons.txt") else ""

      program = open_course()
      press(program, "3", "╭ Waiting")
      after = file("lessons.txt")
      added = rows.filter(row => {
        not decided.has(row) and is_printed(row, after) and not is_printed(row, before)
      })

      // An item may be a repair, which has another tag and is listed first.
      untagged =
        marked_items(program).map(item => Text(item.cut(' ').1 else panic("it has no tag")))
      expect untagged.sorted() == added.map(row => row.replace(",", " ")).sorted()
      expect screen_of(program).contains("\n {added.size} new Also") == (added.size > 0)
      expect leave(program) == 0
    }
  })
}

test "a start that ends without a screen still tells of a translation that it added"
    with scenarios {
  with_course([boy, father], () => {
    write_file("course/decisions.json", saved_decisions([boy]))
    is_report_blocked = each(false, true)
    if is_report_blocked { write_file("course/rows-to-fix.txt/in the way", "") }
    outcome = run_command("course")
    expect outcome.exit_code == 1 and file("lessons.txt").contains("Also: The father.")
    expect outcome.stderr.contains("can't use the terminal") != is_report_blocked
    expect outcome.stderr.contains("check this new Also: “ʻO le tama.” (The father.)")
  })
}

test "a lessons.txt that can't be read shows nothing, but other line endings change nothing"
    with scenarios {
  with_course([boy, father], () => {
    write_file("course/decisions.json", saved_decisions([boy]))
    expect leave(open_course()) == 0
    is_unreadable = each(false, true)
    var lessons = file("lessons.txt").replace("\n", "\r\n").into_bytes()
    if is_unreadable { lessons.push(0xff) }
    write_file("course/lessons.txt", lessons)
    program = open_course()
    press(program, "3", "Waiting: 1 of 1")
    expect screen_of(program).contains("1 new Also went") == is_unreadable
    expect leave(program) == 0
  })
}

test "a new Also is marked only while it waits unchanged" with scenarios {
  with_course([boy, father], () => {
    write_file("course/decisions.json", saved_decisions([boy]))
    program = open_course()
    for (keys, notice) in [("a", "Accepted:"), ("s", "Saved for"), ("e\t!\r", "Corrected:")] {
      press(program, "3{keys}", notice)
      expect not screen_of(program).contains("new Also")
      press(program, "u", "1 new Also went")
      expect marked_items(program) == ["practice ʻO le tama. The father."]
    }

    press(program, "2x3", "Waiting: 1 of 2")
    expect marked_items(program) == ["1 new ʻO le tama. The father."]
    expect leave(program) == 0
  })
}
