// Samoan that's saved for respectful speech stays out of the lessons, from one run to the next.
import server/scenarios { write_file }
import /src/main {
  file, leave, open_course, press, residence, saved_decisions, screen_of, shows, with_course,
  write_sheet,
}

test "respectful Samoan stays out of the lessons when its translation is corrected" with scenarios {
  with_course(["ʻO le maota.,The residnce."], () => {
    first = open_course()
    press(first, "s", "Saved for respectful speech")
    expect leave(first) == 0

    write_sheet(["ʻO le maota.,The residence."])
    second = open_course()
    expect shows(second, "No waiting sentence")
    expect not file("words-needed.txt").contains("maota")
    press(second, "3", "The residence.")
    press(second, "a", "Not accepted. The same Samoan is saved for respectful speech.")
    press(second, "s", "Saved for respectful speech")
    expect leave(second) == 0
    expect file("lessons.txt").starts_with("There are no lessons yet.")
    expect file("lessons.txt").contains("The residence.")
  })
}

test "saved decisions that teach respectful Samoan open with it taken out" with scenarios {
  chiefs_house = "ʻo le MAOTA!,The chief's house!"
  this_residence = "ʻO le maota lenei.,This is the residence."
  with_course([residence, chiefs_house, this_residence], () => {
    write_file("course/decisions.json", saved_decisions([residence, this_residence], respectful: [
      chiefs_house,
    ]))
    program = open_course()
    expect shows(program, "1 sentence was taken out of the lessons")
    expect screen_of(program).contains("ʻO le maota.") and screen_of(program).contains("1 flagged")
    expect not file("lessons.txt").contains("Lesson 1")
    press(program, "3", "reserved      ʻO le maota.")

    press(program, "4x1", "Queue: 1 of 2")
    expect screen_of(program).contains("Needed by   ʻO le maota lenei.")
    press(program, "\x1b[B", "Queue: 2 of 2")
    expect screen_of(program).contains("Needed by   ʻO le maota lenei.")
    expect leave(program) == 0
    expect file("decisions.json") == saved_decisions([this_residence])
  })
}
