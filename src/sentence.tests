test "a sentence is tidied, and a repeated word counts once" {
  made = Sentence.new(" 'O le tama\nma  le teine. ", "The boy\x1b and\tthe girl.")
  expect made.samoan == "ʻO le tama ma le teine."
  expect made.translation == "The boy and the girl."
  expect made.words == ["ʻo", "le", "tama", "ma", "teine"]
}

test "a sentence needs words and a translation" {
  expect Sentence.new("?!", "What?") fails :no_words
  expect Sentence.new("Ioe.", " ") fails :no_translation
}

test "tidying a sentence again changes nothing" (samoan: Text, translation: Text) {
  made = Sentence.new("a{samoan}", "a{translation}")
  expect Sentence.new(made.samoan, made.translation) == made
}

// What a volunteer might type, and what it stands for. Most of these are beyond the proofs.
table Typed        | keys: Str        | meant: Str {
  letter           | "t"              | "t"
  vowel            | "A"              | "a"
  long             | "Ā"              | "ā"
  combining_mark   | "a\u{304}"       | "ā"
  spacing_mark     | "O¯"             | "ō"
  interrupted_mark | "e\u{ad}\u{304}" | "ē"
  apostrophe       | "'i"             | "ʻi"
  curly_before     | "‘u"             | "ʻu"
  curly_after      | "u’"             | "uʻ"
  space            | " "              | " "
  line_break       | "\r\n"           | " "
  no_break_space   | "\u{a0}"         | " "
  zero_width_space | "\u{200b}"       | " "
  quotation_mark   | "”"              | " "
  dash             | "—"              | " "
}

test "a sentence and the starting words are read as they were meant" (rest: List<Typed>) {
  typed = [Typed.letter] + rest
  keys = typed.map(one => one.keys).join("")
  meant = typed.map(one => one.meant).join("").words().map(word => Text(word))
  expect spelling.words(keys) == meant

  made = Sentence.new(keys, "Anything.")
  expect made.words == Set.of(meant).keys() and made.wording == meant.join(" ")
}
