// A contributed sentence and its translation.
import unicode
import ./spelling { Word }

// `words` has each of the sentence's words once. `wording` has them as they're written, with any
// repeats, and a space between them. Two sentences with one `wording` have the same Samoan.
pub type Sentence {
  pub readonly samoan: Text,
  pub readonly translation: Text,
  pub readonly words: List<Word>,
  pub readonly wording: Text,
}
  claim every i in 0..@words.size {
    every j in 0..i { @words[i] != @words[j] }
  }

  // The words are those of the text that a learner reads.
  claim every word: Word { @words.has(word) == words_in(@samoan).has(word) }
  claim @wording == words_in(@samoan).join(" ")
  claim not @words.is_empty()

  // The words' order follows from the text too, so two sentences with one text are equal.
  claim @words == Set.of(words_in(@samoan)).keys()

pub spec fn words_in(samoan: Str) -> List<Word> { words_if_returned(samoan) else [] }

// A proof takes this to be none if the call runs out of memory, so it needn't rule that out.
fn words_if_returned(samoan: Str) -> List<Word>? { spelling.words(samoan) }

pub table Fault  | message: Str {
  no_words       | "the sentence has no words"
  no_translation | "the sentence has no translation"
}

pub fn Sentence.new(samoan: Str, translation: Str) -> Sentence {
  standard = on_one_line(spelling.standardize(samoan))
  written = spelling.words(standard)
  prove written == words_in(standard)
  words = Set.of(written).keys()
  if words.is_empty() { fail Fault.no_words }

  meaning = on_one_line(translation)
  if meaning.is_empty() { fail Fault.no_translation }
  Sentence { samoan: standard, translation: meaning, words, wording: written.join(" ") }
}

// A spreadsheet's cell may hold line breaks, or codes that a terminal would obey.
fn on_one_line(text: Str) -> Text {
  parts = unicode.split_where(text, char => char.is_space() or char.is_unsafe_to_print())
  parts.filter(part => not part.is_empty()).join(" ")
}
