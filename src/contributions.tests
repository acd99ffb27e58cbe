fn complaint(sheet: Str) -> Text {
  _ = parse(sheet) catch e { return e.messages.join("\n") }
  "none"
}

test "columns are found by name, and empty rows are skipped" {
  sheet = "\u{feff}Who,Translation, Samoan\r\nSina,\"Yes, come.\",\"Ioe, sau.\"\r\n,,\r\n\r\n"
  expect parse(sheet).sentences() == [Sentence.new("Ioe, sau.", "Yes, come.")]
}

test "cells can be separated by tabs or semicolons" {
  sheet = "samoan#translation\nIoe, sau.#Yes, come.\n".replace("#", each("\t", ";"))
  expect parse(sheet).sentences() == [Sentence.new("Ioe, sau.", "Yes, come.")]
}

test "each row has the line where it starts, even a repeated one" {
  sheet = "samoan,translation\nIoe.,Yes.\n\n\"Le\ntama.\",The boy.\n,\nIoe.,Yes.\n"
  expect parse(sheet).rows.map(row => row.line) == [2, 4, 7]
}

test "a bad sheet is refused, with the place to look" {
  expect complaint("Ioe.,Yes.\n") == `the first row has no "samoan" heading`
  expect complaint("") == `the first row has no "samoan" heading`
  expect complaint("samoan,translation\nIoe.,Yes.\nLeai.,\n")
    == "line 3: the sentence has no translation"
  expect complaint("samoan,translation\n?,Yes.\n") == "line 2: the sentence has no words"
  expect complaint("samoan,translation\nIoe, sau.,Yes.\n").starts_with("line 2: ")
}

fn named_lines(bad: BadLines) -> List<Text> {
  bad.messages.map(message => Text(message.cut(':').0))
}

test "another bad row doesn't hide a damaged mark" {
  sheet =
    "samoan,translation\nva?a,Boat.\nIoe.,\n\n\"le\nʻ ava\",Kava.\ntama',Boy.\nIoe, sau.,Yes.\n"
  expect parse(sheet) fails BadLines { .. }
  _ = parse(sheet) catch bad {
    expect named_lines(bad) == ["line 2", "line 3", "line 5", "line 7", "line 8"]
  }
}

test "each damaged line of the starting words is named" {
  expect starting_words("'O\r\nle ai?") == Set.of(spelling.words("ʻo le ai"))
  text = "ʻo le\r\nva?a t?ma\n\nʻ\nava"
  expect starting_words(text) fails BadLines { .. }
  _ = starting_words(text) catch bad { expect named_lines(bad) == ["line 2", "line 4"] }
}

// A syllable as a volunteer might type it, and what it stands for.
table Syllable    | keys: Str   | meant: Str {
  plain           | "ta"        | "ta"
  long            | "mā"        | "mā"
  capital         | "Ē"         | "ē"
  combining_mark  | "o\u{304}"  | "ō"
  glottal         | "ʻa"        | "ʻa"
  glottal_capital | "ʻŌ"        | "ʻō"
  apostrophe      | "'I"        | "ʻi"
  curly           | "‘u\u{304}" | "ʻū"
  backtick        | "`e¯"       | "ʻē"
  other_accent    | "’â"        | "ʻâ"
  soft_hyphen     | "ʻ\u{ad}o"  | "ʻo"
  end_of_word     | "le "       | "le "
  end_of_question | "fea? "     | "fea "
  end_of_speech   | "ai?” "     | "ai "
}

type Mishap = unharmed | saved_as_ascii | space_after_glottal | single_quotes(Bool)

fn after_mishap(typed: Str, mishap: Mishap) -> Text {
  match mishap {
    :unharmed => typed
    :saved_as_ascii => {
      Text.from_chars(typed.char_list().map(char => if Int(char) < 128 { char } else { '?' }))
    }
    :space_after_glottal => {
      typed.char_list()
        .map(char => if "ʻ'‘`’".contains("{char}") { "{char} " } else { "{char}" })
        .join("")
    }
    :single_quotes(is_curly) => if is_curly { "‘{typed}’" } else { "'{typed}'" }
  }
}

test "Samoan is read as it was meant, or else it was damaged and is refused" (
  drawn: List<Syllable>,
  mishap: Mishap,
) {
  // It ends in a plain letter, since a mark that's lost from the end of a word can't be noticed.
  syllables = drawn + [Syllable.plain]
  typed = syllables.map(one => one.keys).join("")
  cell = after_mishap(typed, mishap)
  parsed = parse("samoan,translation\n{cell},Who?It's the boys' friend.\n") catch _ {
    expect cell != typed
    return
  }

  expect parsed.sentences().map(one => one.wording) == [syllables.map(one => one.meant).join("")]
}

// What Windows-1252 has for the bytes from 0x80 to 0x9f. Otherwise it's the same as Latin-1.
const windows_chars = "€\u{81}‚ƒ„…†‡ˆ‰Š‹Œ\u{8d}Ž\u{8f}\u{90}‘’“”•–—˜™š›œ\u{9d}žŸ".char_list()

type Misreading = utf8_as_windows | utf8_as_latin1 | windows_as_latin1

fn misread(typed: Str, misreading: Misreading) -> Text {
  Text.from_chars(match misreading {
    :utf8_as_windows => typed.bytes.map(byte => windows_chars.get(Int(byte) - 0x80) else Char(byte))
    :utf8_as_latin1 => typed.bytes.map(byte => Char(byte))
    :windows_as_latin1 => typed.char_list().map(char => {
      if windows_chars.find(char) is some(at) { Char(u8(0x80 + at)) } else { char }
    })
  })
}

test "words are read as they were meant, or else their encoding was wrong and they're refused" (
  drawn: List<Syllable>,
  misreading: Misreading,
) {
  // A ¯ on its own is garbled to Â¯, which is beyond the limit that README.md gives.
  syllables = drawn.filter(one => not one.keys.contains("¯")) + [Syllable.plain]
  typed = syllables.map(one => one.keys).join("")
  text = misread(typed, misreading)
  is_in_sheet = each(false, true)
  found = (if is_in_sheet {
    parse("samoan,translation\n{text},Yes.\n").sentences()[0].words
  } else {
    starting_words(text).keys()
  }) catch bad {
    expect text != typed and bad.messages[0].contains("wrong encoding")
    return
  }

  meant = syllables.map(one => one.meant).join("")
  expect found == Set.of(meant.words().map(word => Text(word))).keys()
}

test "each control character from U+0080 to U+009F is refused, even on its own" {
  for code in 0x80..=0x9f {
    for text in ["{Char(u8(code))}", "le tama{Char(u8(code))}"] {
      expect complaint("samoan,translation\n{text},\n").contains("wrong encoding")
      expect starting_words(text) fails BadLines { .. }
    }
  }
}
