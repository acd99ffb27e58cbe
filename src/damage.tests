test "each damaged word is quoted as it was typed, with what to fix" {
  expect what_to_fix("?O le va?a.")
    == "in “?O” and “va?a.”, type the letter or mark that the ? replaced, or put a space after the ?"
  expect what_to_fix("'Sau le tama'")
    == "in “'Sau” and “tama'”, put each glottal stop directly before a vowel, and speech in double quotes"
  expect (what_to_fix("t?ma’") else "").count("“t?ma’”") == 2
}

test "a question mark can't be directly before a letter or a glottal stop" {
  expect what_to_fix("ai?{each("a", "T", "ā", "ʻo", "'o", "‘o", "?a", "\u{ad}a")}") is not none
  expect what_to_fix("ai?{each("", " a", "\na", "\u{a0}ʻo", "?", "!", "”", "2")}") is none
}

test "a replacement character is damage wherever it is" {
  part = each("�ava", "va�a", "tam�", "�", "“�”", "1�2")
  expect what_to_fix("le {part} fou") == "in “{part}”, type the letter or mark that the � replaced"
}

test "a glottal stop, however it's typed, has to be directly before a vowel" {
  mark = each("ʻ", "'", "‘", "’", "`", "´", "ʼ", "＇", "Ꞌ")
  for vowel in "aeiouAEIOUāēīōūĀĒĪŌŪâÉ".chars { expect what_to_fix("{mark}{vowel}") is none }
  for rest in ["", " a", "\na", "\u{200b}a", "ta", "ya", ".", "-a", "ʻa", "\u{304}a"] {
    expect what_to_fix("a{mark}{rest}") is not none
  }
}

test "a mark that's lost from the end of a word can't be noticed" {
  expect what_to_fix("tam? tama: tama^") is none
}

test "just the signs of a wrong encoding are refused, even if an accent joins them" {
  for sign in ["Ä", "Å", "Ê", "Ì", "â€", "A\u{308}", "Ä¯", "Ê\u{301}"] {
    expect what_to_fix("le ta{sign}ma")
      == "in “ta{sign}ma”, the text seems to have been read in the wrong encoding, so type it again"
  }

  expect what_to_fix("ä å ê ì â € Â€ Ã Â¯ \u{7f} \u{a0}") is none
}

test "a control character is named by its code, whatever else is wrong with its word" {
  fix = what_to_fix("\u{9b}va?a") else ""
  expect fix.count("“<U+009B>va?a”") == 2 and not fix.has_controls()
}

test "any kind of damage makes text damaged, and ordinary spaces don't" {
  for text in ["le va?a", "le �ava", "le ʻ ava", " \u{85} "] { expect is_damaged(text) }
  for text in ["", " \t\u{a0}", "ʻO le vaʻa?"] { expect not is_damaged(text) }
}
