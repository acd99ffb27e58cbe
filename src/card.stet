// The card at the top of the screen, which shows the selected row in full.
import extra/term_ui as ui
import extra/tui { Run, Style }
import ./queue { Offer }
import ./sentence { Sentence }
import ./spelling { Word }

pub const muted = Style { dim: true }

// This isn't underlined or in italics, which would make the marks harder to see.
pub const new_word = Style { color: :yellow, bold: true }

pub fn show_offer(offer: Offer) {
  show_sentence(offer.sentence, [offer.word])
  show_words("New word", [offer.word])
  show_words("Unlocks", offer.unlocks)
  show_words("Revisits", offer.revisits)
}

fn show_sentence(sentence: Sentence, new_words: [Word]) {
  ui.styled_text(highlighted(sentence, new_words))
  ui.text(sentence.translation)
  ui.label("")
}

pub fn highlighted(sentence: Sentence, new_words: [Word]) -> List<Run> {
  spelling.pieces(sentence.samoan).map(text => {
    is_new = spelling.words(text).any(word => new_words.has(word))
    Run { text, style: if is_new { new_word } else { Style {} } }
  })
}

fn show_words(name: Str, words: [Word]) {
  show_fact(name, if words.is_empty() { "–" } else { words.join(", ") })
}

fn show_fact(name: Str, value: Str) {
  ui.row(() => {
    ui.label(name, style: muted, width: :fixed(12))
    ui.label(value, width: :fill)
  })
}
