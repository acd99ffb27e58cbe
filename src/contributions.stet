// Reads the spreadsheet in which volunteers collect sentences, and their starting words.
import csv
import ./damage
import ./sentence { Sentence }
import ./sheet { Sheet, SheetRow }
import ./spelling { Word }

// Each message names a line and says what's wrong with it.
pub data BadLines { messages: List<Text> }

pub data BadRow { faults: List<Text> }

// One bad row refuses the whole sheet, so that nobody's sentence goes missing unnoticed.
pub fn parse(text: Str) -> Sheet {
  var messages = List<Text>()
  rows = read_rows(text, edit messages) catch csv.ParseError(e) {
    fail BadLines { messages: messages + ["line {e.line}: {e.kind.message()}"] }
  }

  if not messages.is_empty() { fail BadLines { messages } }
  Sheet.new(rows)
}

fn read_rows(text: Str, edit messages: List<Text>) -> List<SheetRow> {
  var reader = csv.named_reader(text, csv.guess_separator(text))
  reader.rename_columns(name => name.trim().lower_ascii())
  samoan = column(reader.names, "samoan")
  translation = column(reader.names, "translation")

  var rows = List<SheetRow>()
  while reader.next() {
    // U+0085 counts as a space, but it's a damaged mark too.
    is_blank = reader.row.all(cell => cell.is_blank())
    if is_blank and not damage.is_damaged(reader.row[samoan]) { continue }
    sentence = read_row(reader.row[samoan], reader.row[translation]) catch bad {
      messages.extend(bad.faults.map(fault => "line {reader.line}: {fault}"))
      continue
    }

    rows.push(SheetRow { line: reader.line, sentence })
  }

  rows
}

// Tidies and checks the two cells of a row, or what a speaker typed in their place.
pub fn read_row(samoan: Str, translation: Str) -> Sentence {
  var faults = List<Text>()
  if damage.what_to_fix(samoan) is some(fix) { faults.push(fix) }
  sentence = Sentence.new(samoan, translation) catch fault {
    fail BadRow { faults: faults + [Text(fault.message)] }
  }

  if not faults.is_empty() { fail BadRow { faults } }
  sentence
}

fn column(names: [Text], name: Str) -> Size {
  names.find(name) else fail BadLines { messages: ["the first row has no \"{name}\" heading"] }
}

pub fn starting_words(text: Str) -> Set<Word> {
  var messages = List<Text>()
  for at, line in text.lines() {
    if damage.what_to_fix(line) is some(fix) { messages.push("line {at + 1}: {fix}") }
  }

  if not messages.is_empty() { fail BadLines { messages } }
  Set.of(spelling.words(text))
}
