// Decides what counts as a word of Samoan, and when two spellings are the same word.
part proofs/spelling

import unicode

// A word in its standard spelling, in lower case.
pub type Word = Text

pub const glottal_stop: Char = '\u{2bb}'
const length_mark: Char = '\u{304}'
const zero_width_space: Char = '\u{200b}'

// Few keyboards have the proper marks, so people type whatever looks like them.
fn standard_char(char: Char) -> Char {
  match char {
    '\'' | '‘' | '’' | '‛' | '`' | '´' | '′' | '＇' | 'ʼ' | 'ʽ' | 'ʾ' | 'ʿ' => glottal_stop
    '\u{2035}' | '\u{ff40}' | '❛' | '❜' | '΄' | '᾽' | '᾿' | '῾' | '՚' | '\u{5f3}' => glottal_stop
    'ꞌ' | 'Ꞌ' | 'ʹ' | 'ˈ' | 'ˊ' | '\u{2cb}' => glottal_stop
    '¯' | 'ˉ' | '‾' | '\u{305}' | '￣' | '﹉'..='﹌' => length_mark
    _ if char == zero_width_space => ' '
    else => char
  }
}

// Writes every glottal stop and length mark in one way, and drops invisible characters.
pub fn standardize(text: Str) -> Text {
  claim if is_ordinary(chars_of(text)) { chars_of(result) == chars_of(text).map(standard_char) }

  // A person reads the same letters and marks as before, in capitals too.
  claim if is_ordinary(chars_of(text)) {
    chars_of(result).map(as_read) == chars_of(text).map(as_read)
  }

  standard = composed(text).char_list().map(standard_char)
  visible = standard.filter(char => not unicode.is_default_ignorable(char))
  prove if is_ordinary(chars_of(text)) { standard == chars_of(text).map(standard_char) }
  prove if is_ordinary(chars_of(text)) { is_ordinary(standard) }
  prove if is_ordinary(standard) { visible == standard }
  composed(text_of(visible))
}

fn text_of(chars: [Char]) -> Text {
  claim chars_of(result) == chars

  text = Text.from_chars(chars)
  prove text.char_list().map(char => Int(u32(char))) == chars.map(char => Int(u32(char)))
  text
}

// Joins each letter and its accents into one character, where there is one.
fn composed(text: Str) -> Text {
  claim if is_ordinary(chars_of(text)) { result == text } by { ordinary_is_composed(text) }

  unicode.nfc(text)
}

// Unicode classes the glottal stop as a letter.
fn is_part_of_word(char: Char) -> Bool {
  unicode.is_letter(char) or unicode.category(char).label.starts_with("M")
}

fn has_more_than_marks(part: [Char]) -> Bool {
  part.any(char => unicode.is_letter(char) and char != glottal_stop)
}

// Returns the words in the order that they're written, with any repeats.
pub fn words(text: Str) -> List<Word> {
  claim if is_ordinary(chars_of(text)) {
    result.map(word => chars_of(word)) == runs_of_letters(chars_of(text).map(as_read))
  }

  lower = text_of(text.char_list().map(unicode.lower_char))
  prove chars_of(lower) == chars_of(text).map(unicode.lower_char)
  prove if is_ordinary(chars_of(text)) {
    every char in chars_of(text) {
      is_ordinary_char(unicode.lower_char(char))
        and standard_char(unicode.lower_char(char)) == as_read(char)
    }
  }

  split(standardize(lower).char_list())
}

fn split(chars: [Char]) -> List<Word> {
  claim if every char in chars { is_ordinary_char(char) and as_read(char) == char } {
    result.map(word => chars_of(word)) == runs_of_letters(chars)
  }

  parts = chars.split_where(char => not is_part_of_word(char))
  runs = parts.filter(has_more_than_marks)
  prove if every char in chars { is_ordinary_char(char) and as_read(char) == char } {
    runs == runs_of_letters(chars)
  } by {
    prove chars.map(char => not is_part_of_word(char))
      == chars.map(char => not is_small_letter(char) and char != 'ʻ')
    prove parts == chars.split_where(char => not is_small_letter(char) and char != 'ʻ')

    prove every part in parts { has_more_than_marks(part) == part.any(is_small_letter) }
  }

  runs.map(text_of)
}

// Cuts standardized text into its words and what lies between them, and drops nothing.
pub fn pieces(text: Str) -> List<Text> {
  var found = List<Text>(), rest = text
  while not rest.is_empty() {
    (word, after_word) = unicode.split_prefix_where(rest, is_part_of_word)
    (gap, after_gap) = unicode.split_prefix_where(after_word, char => not is_part_of_word(char))
    found.push(word)
    found.push(gap)
    rest = after_gap
  }

  found
}

// No two spellings in small letters are the same word, even if only a mark sets them apart.
pub proof fn marks_distinguish_words(first: Str, second: Str) {
  require is_one_word(chars_of(first)), is_one_word(chars_of(second))
  claim words(first) == [first]
  claim (words(first) == words(second)) == (first == second)

  word_reads_as_itself(first)
  word_reads_as_itself(second)  // Each is kept whole, so the two can't be merged.
}

spec fn is_one_word(chars: [Char]) -> Bool {
  chars.any(is_small_letter) and every char in chars { is_small_letter(char) or char == 'ʻ' }
}

// The rest of these terms say how a person reads Samoan, without Unicode's tables.
spec fn chars_of(text: Str) -> List<Char> { text.chars.remaining() }

spec fn is_small_letter(char: Char) -> Bool { char is 'a'..='z' | 'ā' | 'ē' | 'ī' | 'ō' | 'ū' }

spec fn as_read(char: Char) -> Char {
  match char {
    'Ā' => 'ā'
    'Ē' => 'ē'
    'Ī' => 'ī'
    'Ō' => 'ō'
    'Ū' => 'ū'
    '\'' | '`' => 'ʻ'
    else => char.lower_ascii()
  }
}

// The proofs cover text that's made of these characters. Any other text is only tested.
spec fn is_ordinary_char(char: Char) -> Bool {
  Int(char) < 128 or char == 'ʻ' or is_small_letter(as_read(char))
}

spec fn is_ordinary(chars: [Char]) -> Bool {
  every char in chars { is_ordinary_char(char) }
}

spec fn runs_of_letters(chars: [Char]) -> List<List<Char>> {
  runs = chars.split_where(char => not is_small_letter(char) and char != 'ʻ')
  runs.filter(run => run.any(is_small_letter))
}
