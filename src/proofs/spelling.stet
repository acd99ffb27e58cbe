// What Unicode's tables say of the characters of ordinary Samoan text.
part of spelling

proof fn ordinary_char_facts(char: Char) {
  about is_ordinary_char

  require is_ordinary_char(char)

  claim is_ordinary_char(unicode.lower_char(char)) and is_ordinary_char(standard_char(char))
  claim standard_char(unicode.lower_char(char)) == as_read(char)
  claim as_read(standard_char(char)) == as_read(char)
  claim not unicode.is_default_ignorable(char)
  claim unicode.is_letter(char) == (is_small_letter(as_read(char)) or char == 'ʻ')
  claim is_part_of_word(char) == unicode.is_letter(char)
}

proof fn ordinary_is_composed(text: Str) {
  require is_ordinary(chars_of(text))
  claim unicode.nfc_spec(text) == text.bytes

  prove chars_of(text) == text.char_list()

  unicode.utf8_round_trips_text(text)
  low_codes_have_low_bytes(utf8_chars(text))
}

proof fn low_codes_have_low_bytes(codes: [Int]) {
  require every code in codes { 0 <= code < 0x300 }
  claim every byte in unicode.utf8_of_chars(codes) { byte < 0xcc }
}

proof fn word_reads_as_itself(word: Str) {
  require is_one_word(chars_of(word))
  claim words(word) == [word]

  chars = chars_of(word)
  prove is_ordinary(chars) and chars.map(as_read) == chars
  same_chars_are_same_text(words(word)[0], word)
}

proof fn same_chars_are_same_text(first: Str, second: Str) {
  require chars_of(first) == chars_of(second)
  claim first == second

  prove first.char_list() == second.char_list()

  unicode.utf8_round_trips_text(first)
  unicode.utf8_round_trips_text(second)
}
