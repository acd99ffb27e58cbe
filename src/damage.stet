// Finds marks that were damaged on their way to the program. It never guesses what was meant.
import unicode
import ./spelling { glottal_stop }

table Damage         | remedy: Str {
  lost_mark          | "type the letter or mark that the ? replaced, or put a space after the ?"
  unreadable_mark    | "type the letter or mark that the \u{fffd} replaced"
  stray_glottal_stop | "put each glottal stop directly before a vowel, and speech in double quotes"
  wrong_encoding     | "the text seems to have been read in the wrong encoding, so type it again"
}

pub fn is_damaged(samoan: Str) -> Bool {
  samoan.words().any(part => Damage.all.any(damage => has_damage(part, damage)))
}

// Says what to fix in the text, or returns none if its marks look sound.
pub fn what_to_fix(samoan: Str) -> Text? {
  fixes = Damage.all.filter_map(damage => {
    parts = samoan.words().filter(part => has_damage(part, damage))
    if parts.is_empty() {
      none
    } else {
      "in {parts.map(part => quoted(part)).join(" and ")}, {damage.remedy}"
    }
  })

  if fixes.is_empty() { none } else { fixes.join("; ") }
}

fn quoted(text: Str) -> Text {
  shown = text.char_list().map(char => {
    if is_c1_control(char) { "<U+{Int(char).hex(4).upper_ascii()}>" } else { "{char}" }
  })

  "“{shown.join("")}”"
}

fn has_damage(part: Str, damage: Damage) -> Bool {
  standard = spelling.standardize(part)
  match damage {
    // Unicode classes the glottal stop as a letter.
    :lost_mark => has_pair(standard, (char, next) => char == '?' and unicode.is_letter(next))
    :unreadable_mark => standard.contains("\u{fffd}")
    :stray_glottal_stop =>
      has_pair(standard, (char, next) => char == glottal_stop and not is_vowel(next))
    // Joining a letter to its accents can hide one of the signs, or make one.
    :wrong_encoding => is_misread(part) or is_misread(standard)
  }
}

// Whether any character and the next one pass the test. A space stands in after the last.
fn has_pair(text: Str, is_match: fn(Char, Char) -> Bool) -> Bool {
  chars = text.char_list()
  for at, char in chars {
    if is_match(char, chars.get(at + 1) else ' ') { return true }
  }

  false
}

// These are what length marks and glottal stops turn into as Windows-1252 or Latin-1.
fn is_misread(text: Str) -> Bool {
  text.contains("â€")
    or text.chars.any(char => char is 'Ä' | 'Å' | 'Ê' | 'Ì' or is_c1_control(char))
}

fn is_c1_control(char: Char) -> Bool { char is '\u{80}'..='\u{9f}' }

fn is_vowel(char: Char) -> Bool { "aeiouAEIOU".bytes.has(unicode.nfd("{char}")[0]) }
