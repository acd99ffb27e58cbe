// What a terminal sends for the keys that tests press.
pub const left = "\x1b[D"
pub const down = "\x1b[B"
pub const escape = "\x1b"

// Enough backspaces to empty any field in the tests.
pub const erase = "\x7f".repeat(30)

pub fn pasted(text: Str) -> Text { "\x1b[200~{text}\x1b[201~" }

// The keys that give the selected sentence this translation.
pub fn retranslate(translation: Str) -> Text { "e\t{erase}{translation}\r" }
