// Reads the spreadsheet in which volunteers collect sentences, and their starting words.
import csv
import ./damage
import ./sentence { Sentence }
import ./spelling { Word }

// Each message names a line and says what's wrong with it.
pub data BadLines { messages: List<Text> }

// One bad row refuses the whole sheet, so that nobody's sentence goes missing unnoticed.
pub fn parse(sheet: Str) -> List<Sentence> {
  var messages = List<Text>()
  sentences = read_rows(sheet, edit messages) catch csv.ParseError(e) {
    fail BadLines { messages: messages + ["line {e.line}: {e.kind.message()}"] }
  }

  if not messages.is_empty() { fail BadLines { messages } }
  sentences
}

fn read_rows(sheet: Str, edit messages: List<Text>) -> List<Sentence> {
  var reader = csv.named_reader(sheet, csv.guess_separator(sheet))
  reader.rename_columns(name => name.trim().lower_ascii())
  samoan = column(reader.names, "samoan")
  translation = column(reader.names, "translation")

  var sentences = List<Sentence>()
  while reader.next() {
    if reader.row.all(cell => cell.is_blank()) { continue }
    check_marks(reader.row[samoan], reader.line, edit messages)
    contributed = Sentence.new(reader.row[samoan], reader.row[translation]) catch fault {
      messages.push("line {reader.line}: {fault.message}")
      continue
    }

    sentences.push(contributed)
  }

  sentences
}

fn column(names: [Text], name: Str) -> Size {
  names.find(name) else fail BadLines { messages: ["the first row has no \"{name}\" heading"] }
}

pub fn starting_words(text: Str) -> Set<Word> {
  var messages = List<Text>()
  for at, line in text.lines() { check_marks(line, at + 1, edit messages) }
  if not messages.is_empty() { fail BadLines { messages } }
  Set.of(spelling.words(text))
}

fn check_marks(samoan: Str, line: Int, edit messages: List<Text>) {
  if damage.what_to_fix(samoan) is some(fix) { messages.push("line {line}: {fix}") }
}
