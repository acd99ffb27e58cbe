// Builds a course of a thousand sentences with the built program, PROGRAM, on a terminal of its
// own. Each sentence relies on the one before it, so removing the first flags all the others.
import exec
import io
import net
import settings
import tasks
import extra/tui

const sentence_count = 1000
const syllables = ["ta", "tā", "ʻa", "le", "lē", "mo", "fi", "su", "gā", "ʻo"]

fn word(number: Size) -> Text {
  digits = number.zero_pad(4)
  digits.bytes.map(digit => syllables[digit - '0']).join("")
}

fn write_course(translations: [Str]) {
  var sheet = "samoan,translation\n"
  for translation in translations {
    for number in reverse 1..=sentence_count {
      sheet.add("'O le {word(number - 1)} ma le {word(number)}.,{translation} {number}.\n")
    }
  }

  io.make_folders("course")
  io.save("course/sentences.csv", sheet)
  io.save("course/starting-words.txt", "ʻo le ma {word(0)}")
}

// Plays the program's output on `screen`, which is a terminal emulator, until that shows `text`.
fn wait_for(terminal: net.Conn, edit screen: tui.Pane, text: Str) {
  while not screen.frame(0).text().contains(text) {
    output = tasks.limit_waits(30s, () => terminal.next()) catch _ { none }
    _ = screen.push(output else panic("it didn't show {text}, but {screen.frame(0).text()}"))
  }
}

// Starts the program, types each group of keys and waits for the text that it should show, and
// quits.
fn review(steps: [(Text, Text)]) {
  program = settings.program("PROGRAM") else panic("PROGRAM isn't set")
  options = exec.Start {
    input: :terminal,
    output: :terminal,
    rows: 24,
    columns: 80,
    input_permit: exec.any_input(),
  }

  :started(child) = exec.start("{program} course", options) else panic("it didn't start")
  terminal = Exec.stream(child, :input) else panic("it has no terminal")
  var screen = tui.Pane.new(80, 24, 0)
  wait_for(terminal, edit screen, "One New Word Each")
  for (keys, expected) in steps {
    terminal.add(keys.bytes)
    wait_for(terminal, edit screen, expected)
  }

  terminal.add("q".bytes)

  // Read to the end, since it can't end while the terminal's buffer is full.
  while tasks.limit_waits(30s, () => terminal.next()) is not none {}
  if not exec.wait_for_end(child) is :exited(0) { panic("it didn't end cleanly") }
}

fn check_words_taught(expected: Size) {
  taught = io.read_text("course/lessons.txt").count("New: ")
  if taught != expected {
    panic("the lessons teach {taught} words, and not {expected}")
  }
}

fn check_other_translations() {
  lessons = io.read_text("course/lessons.txt")
  for number in 1..=sentence_count {
    lines = "Sentence {number}.\n    Also: Second {number}.\n    Also: Third {number}.\n    New: "
    if not lessons.contains(lines) { panic("the lessons don't have {lines}") }
  }
}

fn main() {
  write_course(["Sentence"])
  review(List.filled_by(sentence_count, at => (Text("a"), "Accepted: ʻO le {word(at)} ma")))
  check_words_taught(sentence_count)
  review([("2x", "999 flagged")])
  check_words_taught(0)
  review([("a", "1,000 words in 125 lessons")])
  check_words_taught(sentence_count)

  // A length mark makes the first sentence teach a word that no other has, until it's mended.
  to_vowel = "2e{"\x1b[D".repeat(7)}"
  review([("{to_vowel}=", "999 sentences would be flagged"), ("\r", "999 flagged")])
  check_words_taught(1)
  review([("{to_vowel}\x7fa\r", "1,000 words in 125 lessons")])
  check_words_taught(sentence_count)

  write_course(["Second", "Sentence", "Third", "Second"])
  review([("2", "Second 1. / Third 1."), ("3r", "1,999 new Alsos"), ("u", "2,000 new Alsos")])
  check_words_taught(sentence_count)
  check_other_translations()
}
