test "length marks and glottal stops distinguish words" {
  expect words("tama tamā tāma") == ["tama", "tamā", "tāma"]
  expect words("ava 'ava āvā") == ["ava", "ʻava", "āvā"]
  expect words("sau sa'u sau'") == ["sau", "saʻu", "sauʻ"]
}

test "a glottal stop is the same however it's typed" {
  mark = each("ʻ", "'", "‘", "’", "‛", "`", "´", "′", "＇", "ʼ", "ʽ", "ʾ", "ʿ")
  expect words("{mark}O le va{mark}a") == ["ʻo", "le", "vaʻa"]
}

test "a length mark is the same however it's typed" {
  expect words(each("tamā", "tama\u{304}", "tama¯", "tamaˉ", "TAMĀ", "TAMA\u{304}")) == ["tamā"]
}

test "a rarer look-alike of a mark is neither dropped nor taken for another letter" {
  for mark in "\u{2035}\u{ff40}❛❜΄᾽᾿῾՚\u{5f3}ꞌꞋʹˈˊ\u{02cb}".chars {
    expect words("{mark}ava sa{mark}u") == ["ʻava", "saʻu"]
  }

  for mark in "‾￣".chars { expect words("tama{mark} ta{mark}ma") == ["tamā", "tāma"] }
}

test "an overline that's drawn over its vowel is a length mark" {
  expect words("tama\u{305} A\u{305}va\u{305}") == ["tamā", "āvā"]
}

// The cases come from Unicode's tables, so this finds marks that the program's list lacks.
test "whatever Unicode calls another form of a mark distinguishes words" {
  marks = ["'", "`", "′", "\u{2035}", "\u{301}", "\u{304}", "\u{305}", "\u{313}", "\u{314}"]
  for code in 0..=0xffff {
    char = Char.of(u32(code)) else continue
    if marks.has(unicode.nfkd("{char}").trim()) { expect words("tama{char}") != ["tama"] }
  }
}

test "every form of a macron, an overline or an apostrophe is read as the mark it stands for" {
  for code in 0..=0xffff {
    char = Char.of(u32(code)) else continue
    form = unicode.nfkd("{char}")
    if form.trim() is "\u{304}" | "\u{305}" { expect words("tama{char}") == ["tamā"] }
    if form is "'" | "`" | "′" | "\u{2035}" { expect words("{char}ava") == ["ʻava"] }
  }
}

test "other accents are kept, even with no composed form" {
  expect words("tamâ tama\u{310}") == ["tamâ", "tama\u{310}"]
}

test "punctuation, numerals and stray marks aren't words" {
  expect words(`"Tālofa, Sina!" — 12 ' (ioe)`) == ["tālofa", "sina", "ioe"]
  expect words("faʻa-Sāmoa") == ["faʻa", "sāmoa"]
  expect words("").is_empty()
}

test "invisible characters don't make a new word" {
  expect words("\u{feff}fa\u{ad}le\u{a0}tele\u{200b}lava") == ["fale", "tele", "lava"]
}

table Onset | letter: Str {
  bare      | ""
  glottal   | "ʻ"
  t         | "t"
}

table Vowel | long: Str {
  a         | "ā"
  e         | "ē"
  i         | "ī"
  o         | "ō"
  u         | "ū"
}

data Syllable { onset: Onset, vowel: Vowel, is_long: Bool }

fn spelled(syllables: [Syllable]) -> Text {
  var word = ""
  for syllable in syllables {
    word.add(syllable.onset.letter)
    word.add(if syllable.is_long { syllable.vowel.long } else { syllable.vowel.name })
  }

  word
}

test "a word keeps every one of its marks" (first: Syllable, rest: List<Syllable>) {
  word = spelled([first]) + spelled(rest)
  typed = unicode.nfd(unicode.upper(word)).replace("ʻ", "'")
  expect words("{word}, {typed}.") == [word, word]
}

test "a word reads back as itself" (text: Text) {
  for word in words(text) { expect words(word) == [word] }
}

test "the pieces of a text make up the whole" (text: Text) { expect pieces(text).join("") == text }
