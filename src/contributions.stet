// Reads the spreadsheet in which volunteers collect sentences.
import csv
import ./sentence { Sentence }

pub data Unreadable { message: Text }

// One bad row refuses the whole sheet, so that nobody's sentence goes missing unnoticed.
pub fn parse(sheet: Str) -> List<Sentence> {
  read_rows(sheet) catch csv.ParseError(e) {
    fail Unreadable { message: "line {e.line}: {e.kind.message()}" }
  }
}

fn read_rows(sheet: Str) -> List<Sentence> {
  var reader = csv.named_reader(sheet, csv.guess_separator(sheet))
  reader.rename_columns(name => name.trim().lower_ascii())
  samoan = column(reader.names, "samoan")
  translation = column(reader.names, "translation")

  var sentences = List<Sentence>()
  while reader.next() {
    if reader.row.all(cell => cell.is_blank()) { continue }
    contributed = Sentence.new(reader.row[samoan], reader.row[translation]) catch fault {
      fail Unreadable { message: "line {reader.line}: {fault.message}" }
    }

    sentences.push(contributed)
  }

  sentences
}

fn column(names: [Text], name: Str) -> Size {
  names.find(name) else fail Unreadable { message: "the first row has no \"{name}\" heading" }
}
