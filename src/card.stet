// The card at the top of the screen, which shows the selected item in full.
import extra/term_ui as ui
import extra/tui { Run, Style }
import ./listing { Item }
import ./queue { Offer }
import ./sentence { Sentence }
import ./shortage { Shortage, examples_wanted }
import ./spelling { Word }

pub const muted = Style { dim: true }
pub const flag = Style { color: :red, bold: true }

// This isn't underlined or in italics, which would make the marks harder to see.
pub const new_word = Style { color: :yellow, bold: true }

pub fn show(item: Item, other_translations: [Text]) {
  match item {
    :offer(offer) => show_offer(offer, other_translations)
    :taught(step, lesson) => {
      show_standing(step.sentence, step.new_words, "In lesson {lesson}.", other_translations)
    }
    :flagged(step) => {
      show_standing(
        step.sentence,
        step.new_words,
        "Flagged, and left out of the lessons until it has just one new word.",
        other_translations,
      )
    }
    :unplaced(sentence, new_words) => show_standing(sentence, new_words, prospect(new_words.size))
    :reserved(sentence, new_words) => {
      show_standing(
        sentence,
        new_words,
        "It can't be accepted while the same Samoan is saved as respectful.",
      )
    }
    :word(short) => show_shortage(short)
  }
}

table prospect(new_word_count: Size) -> Str {
  0    => "It can be accepted for practice."
  1    => "It can be accepted now."
  else => "It has too many new words to be accepted yet."
}

fn show_offer(offer: Offer, other_translations: [Text]) {
  show_sentence(offer.sentence, [offer.word], other_translations)
  show_words("New word", [offer.word])
  if offer.repairs is some(flagged) {
    show_fact("Needed by", flagged.samoan)
    ui.text("It would go just ahead of that flagged sentence.")
  } else {
    show_words("Unlocks", offer.unlocks)
    show_words("Revisits", offer.revisits)
  }
}

fn show_standing(
  sentence: Sentence,
  new_words: [Word],
  standing: Str,
  other_translations: [Text] = [],
) {
  show_sentence(sentence, new_words, other_translations)
  show_new_words(new_words)
  ui.label("")
  ui.text(standing)
}

fn show_shortage(short: Shortage) {
  show_sentence(short.example, [short.word])
  show_fact("Word", short.word)
  show_fact("Usable", "{short.usable} of the {examples_wanted} sentences that it needs")
  show_fact("Stuck", "{short.stuck} that no order reaches one new word at a time")
}

fn show_sentence(sentence: Sentence, new_words: [Word], other_translations: [Text] = []) {
  ui.styled_text(highlighted(sentence, new_words))
  ui.text(sentence.translation)
  ui.label("")
  if not other_translations.is_empty() { show_fact("Also", other_translations.join(" / ")) }
}

pub fn highlighted(sentence: Sentence, new_words: [Word]) -> List<Run> {
  spelling.pieces(sentence.samoan).map(text => {
    is_new = spelling.words(text).any(word => new_words.has(word))
    Run { text, style: if is_new { new_word } else { Style {} } }
  })
}

pub fn show_new_words(words: [Word]) {
  show_words(if words.size > 1 { "New words" } else { "New word" }, words)
}

fn show_words(name: Str, words: [Word]) {
  show_fact(name, if words.is_empty() { "–" } else { words.join(", ") })
}

fn show_fact(name: Str, value: Str) {
  ui.row(() => {
    ui.label(name, style: muted, width: :fixed(12))
    ui.label(value, width: :fill)
  })
}
