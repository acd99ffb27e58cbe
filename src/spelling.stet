// Decides what counts as a word of Samoan, and when two spellings are the same word.
import unicode

// A word in its standard spelling, in lower case.
pub type Word = Text

const glottal_stop: Char = '\u{2bb}'
const length_mark: Char = '\u{304}'
const zero_width_space: Char = '\u{200b}'

// Few keyboards have the proper marks, so people type whatever looks like them.
fn standard_char(char: Char) -> Char {
  match char {
    '\'' | '‘' | '’' | '‛' | '`' | '´' | '′' | '＇' | 'ʼ' | 'ʽ' | 'ʾ' | 'ʿ' => glottal_stop
    '\u{2035}' | '\u{ff40}' | '❛' | '❜' | '΄' | '᾽' | '᾿' | '῾' | '՚' | '\u{5f3}' => glottal_stop
    'ꞌ' | 'Ꞌ' | 'ʹ' | 'ˈ' | 'ˊ' | '\u{2cb}' => glottal_stop
    '¯' | 'ˉ' | '‾' | '￣' | '﹉'..='﹌' => length_mark
    _ if char == zero_width_space => ' '
    else => char
  }
}

// Writes every glottal stop and length mark in one way, and drops invisible characters.
pub fn standardize(text: Str) -> Text {
  var standard = ""
  for typed in unicode.nfc(text).chars {
    char = standard_char(typed)
    if not unicode.is_default_ignorable(char) { standard.push_char(char) }
  }

  unicode.nfc(standard)
}

// Unicode classes the glottal stop as a letter.
fn is_part_of_word(char: Char) -> Bool {
  unicode.is_letter(char) or unicode.category(char).label.starts_with("M")
}

fn has_more_than_marks(part: Str) -> Bool {
  part.chars.any(char => unicode.is_letter(char) and char != glottal_stop)
}

// Returns the words in the order that they're written, with any repeats.
pub fn words(text: Str) -> List<Word> {
  lower = standardize(unicode.lower(text))
  var found = List<Word>()
  for part in unicode.split_where(lower, char => not is_part_of_word(char)) {
    if has_more_than_marks(part) { found.push(part) }
  }

  found
}

// Cuts standardized text into its words and what lies between them, and drops nothing.
pub fn pieces(text: Str) -> List<Text> {
  var found = List<Text>(), rest = text
  while not rest.is_empty() {
    (word, after_word) = unicode.split_prefix_where(rest, is_part_of_word)
    (gap, after_gap) = unicode.split_prefix_where(after_word, char => not is_part_of_word(char))
    found.push(word)
    found.push(gap)
    rest = after_gap
  }

  found
}
