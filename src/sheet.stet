// The rows of the spreadsheet as they were read, which corrections leave as they are.
import ./sentence { Sentence }

// `line` is the line where the row starts.
pub data SheetRow { line: Int, sentence: Sentence }

// The rows are shared, since the interface's state is copied at every key.
pub type Sheet { pub readonly rows: Frozen<List<SheetRow>> }

pub fn Sheet.new(take rows: List<SheetRow>) -> Sheet { Sheet { rows: Frozen.of(rows) } }

pub fn Sheet.sentences(self) -> List<Sentence> { @rows.map(row => row.sentence) }
