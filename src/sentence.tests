test "a sentence is tidied, and a repeated word counts once" {
  made = Sentence.new(" 'O le tama\nma  le teine. ", "The boy\x1b and\tthe girl.")
  expect made.samoan == "ʻO le tama ma le teine."
  expect made.translation == "The boy and the girl."
  expect made.words == ["ʻo", "le", "tama", "ma", "teine"]
}

test "a sentence needs words and a translation" {
  expect Sentence.new("?!", "What?") fails :no_words
  expect Sentence.new("Ioe.", " ") fails :no_translation
}

test "tidying a sentence again changes nothing" (samoan: Text, translation: Text) {
  made = Sentence.new("a{samoan}", "a{translation}")
  expect Sentence.new(made.samoan, made.translation) == made
}
