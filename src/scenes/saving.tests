// Saving while the course is open, through failures and in a synced folder.
import server/scenarios {
  becomes_true, power_loss, read_file, remove_file, set_disk_fault, write_file,
}
import /src/keyboard { erase }
import /src/main {
  boy, file, hose, house, leave, lines_to_fix, open_course, press, printed_by, residence,
  saved_decisions, screen_of, shows, this_boy, this_house, wait_for_retries, with_course,
  written_files,
}

// What can happen while a course is open in a synced folder.
type SyncEvent =
  | decide
  | theirs_arrives
  | empty_arrives
  | earlier_returns
  | latest_returns
  | deleted

fn sync_decisions(contents: Text?) {
  if contents is some(text) {
    write_file("course/decisions.json", text)
  } else if read_file("course/decisions.json") is not none {
    remove_file("course/decisions.json")
  }
}

test "the reports are written at the start, and follow each decision" with scenarios {
  with_course([this_boy, boy, residence], () => {
    untouched = file("sentences.csv")
    program = open_course()
    expect file("lessons.txt") == "There are no lessons yet.\n"
    expect file("words-needed.txt").contains("maota")
    press(program, "as", "Saved for respectful speech: ʻO le maota.")
    expect file("lessons.txt").contains("New: tama\n\nRespectful speech")
    expect not file("words-needed.txt").contains("maota")
    expect leave(program) == 0
    expect file("sentences.csv") == untouched
  })
}

test "a decision on the screen survives a signal and a power cut" with scenarios {
  with_course([this_boy, boy, residence], () => {
    first = open_course()
    press(first, "a", "Accepted: ʻO le tama.")
    _ = leave(first, each(:terminated, :killed))
    power_loss()

    second = open_course()
    expect shows(second, "ʻO le tama lenei.") and file("lessons.txt").contains("New: tama")
    expect leave(second) == 0
  })
}

test "whatever fails in a save, the course opens with every confirmed decision" with scenarios {
  with_course([this_boy, boy, residence], () => {
    program = open_course()
    press(program, "a", "Accepted: ʻO le tama.")
    var is_confirmed = false
    simulate(() => {
      program.type_text("a")
      is_confirmed = shows(program, "Accepted: ʻO le maota.")
        and not program.terminal_output().contains("NOT SAVED")
    })

    program.signal(:kill)
    power_loss()
    expect leave(open_course()) == 0
    expect file("lessons.txt").contains("New: tama")
    if is_confirmed { expect file("lessons.txt").contains("New: maota") }
  })
}

test "whatever fails in saving a correction, the course opens with all of it or none"
    with scenarios {
  with_course([hose, this_house], () => {
    program = open_course()
    press(program, "aa2e\t{erase}The house.", "Translation The house.")
    var is_confirmed = false
    simulate(() => {
      program.type_text("\r")
      is_confirmed =
        shows(program, "Corrected") and not program.terminal_output().contains("NOT SAVED")
    })

    program.signal(:kill)
    power_loss()
    reopened = open_course()
    press(reopened, "3", "No sentence is waiting.")
    expect leave(reopened) == 0
    is_corrected = file("lessons.txt").contains("The house.")
    expect is_corrected or not is_confirmed
    expect file("lessons.txt").contains("The hose.") != is_corrected
    expect lines_to_fix().has(2) == is_corrected
  })
}

test "a failed save is shown, and is tried again" with scenarios {
  with_course([this_boy, boy, residence], () => {
    program = open_course()
    set_disk_fault(:full)
    press(program, "a", "NOT SAVED")
    set_disk_fault(:ok)
    expect becomes_true(5s, () => file("lessons.txt").contains("New: tama"))
    expect becomes_true(5s, () => not screen_of(program).contains("NOT SAVED"))
    expect leave(program) == 0
  })
}

test "a save that failed partway isn't taken for someone else's" with scenarios {
  with_course([boy, house], () => {
    program = open_course()
    for (keys, expected) in [("a", "Accepted"), ("r", "Rejected")] {
      set_disk_fault(:error_after(each(0, 1)))
      press(program, keys, expected)
      wait_for_retries(1)
      expect shows(program, "NOT SAVED") and not screen_of(program).contains("elsewhere")
    }

    set_disk_fault(:ok)
    expect becomes_true(5s, () => not screen_of(program).contains("NOT SAVED"))
    expect file("decisions.json") == saved_decisions([boy], rejected: [house])
    expect leave(program) == 0
  })
}

test "decisions that arrive while the course is open aren't overwritten" with scenarios {
  is_before_first_save = each(false, true)
  with_course([boy, house], () => {
    program = open_course()
    if not is_before_first_save { press(program, "a", "Accepted: ʻO le tama.") }
    write_file("course/decisions.json", saved_decisions([boy, house]))
    arrived = written_files()

    press(program, if is_before_first_save { "ar" } else { "r" }, "Rejected: ʻO le fale.")
    expect written_files() == arrived
    expect shows(program, "NOT SAVED: decisions.json was changed elsewhere")

    expect leave(program) == 1
    expect written_files() == arrived
    expect printed_by(program).contains(saved_decisions([boy], rejected: [house]))
  })
}

test "decisions.json can be replaced by a copy of itself, or deleted" with scenarios {
  is_deleted = each(false, true)
  with_course([boy, house], () => {
    program = open_course()
    press(program, "a", "Accepted: ʻO le tama.")
    sync_decisions(if is_deleted { none } else { file("decisions.json") })
    press(program, "r", "Rejected: ʻO le fale.")
    expect not screen_of(program).contains("NOT SAVED")
    expect file("decisions.json") == saved_decisions([boy], rejected: [house])
    expect leave(program) == 0
  })
}

test "a save replaces just what this run last read or wrote, or a missing file" (
  begins_with_decisions: Bool,
  events: [SyncEvent; 6],
) with scenarios {
  with_course([boy, house], () => {
    // `own` has each decisions.json that the program has read or written, with the latest last.
    var own = List<Text>(), is_boy_accepted = false, is_unsaved = false
    if begins_with_decisions {
      own.push(saved_decisions([]) + "\n")
      write_file("course/decisions.json", own[0])
    }

    program = open_course()
    for event in events {
      var expected = written_files()
      if event is :decide {
        program.type_text(if is_boy_accepted { "u" } else { "a" })
        (is_boy_accepted, is_unsaved) = (not is_boy_accepted, true)
      } else {
        expected[0] = match event {
          :theirs_arrives => saved_decisions([house])
          :empty_arrives => ""
          :earlier_returns => own.get(own.size - 2)
          :latest_returns => own.last()
          else => none
        }

        sync_decisions(expected[0])
      }

      wait_for_retries(2)
      if is_unsaved and (expected[0] is none or expected[0] == own.last()) {
        own.push(saved_decisions(if is_boy_accepted { [boy] } else { [] }))
        is_unsaved = false
        expect file("decisions.json") == own.last()
        expect file("lessons.txt").contains("New: tama") == is_boy_accepted
      } else {
        expect written_files() == expected
      }

      expect screen_of(program).contains("NOT SAVED") == is_unsaved
    }

    var at_the_end = written_files()
    if at_the_end[0] is none { at_the_end[0] = own.last() }
    mine = saved_decisions(if is_boy_accepted { [boy] } else { [] })
    is_lost = is_unsaved or (events.has(:decide) and at_the_end[0] != mine)
    expect leave(program) == if is_lost { 1 } else { 0 }
    expect if is_lost { printed_by(program).contains(mine) } else { printed_by(program) == "" }
    expect written_files() == at_the_end
  })
}
