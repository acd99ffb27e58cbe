// Finds marks that were damaged on their way to the program. It never guesses what was meant.
import unicode
import ./spelling { glottal_stop }

table Damage         | remedy: Str {
  lost_mark          | "type the letter or mark that the ? replaced, or put a space after the ?"
  unreadable_mark    | "type the letter or mark that the \u{fffd} replaced"
  stray_glottal_stop | "put each glottal stop directly before a vowel, and speech in double quotes"
}

// Says what to fix in the text, or returns none if its marks look sound.
pub fn what_to_fix(samoan: Str) -> Text? {
  fixes = Damage.all.filter_map(damage => {
    parts = samoan.words().filter(part => has_damage(part, damage))
    if parts.is_empty() {
      none
    } else {
      "in {parts.map(part => "“{part}”").join(" and ")}, {damage.remedy}"
    }
  })

  if fixes.is_empty() { none } else { fixes.join("; ") }
}

fn has_damage(text: Str, damage: Damage) -> Bool {
  chars = spelling.standardize(text).char_list()
  for at, char in chars {
    if damage_at(char, chars.get(at + 1) else ' ') == damage { return true }
  }

  false
}

// Unicode classes the glottal stop as a letter.
fn damage_at(char: Char, next: Char) -> Damage? {
  if char == '?' and unicode.is_letter(next) { return :lost_mark }
  if char == '\u{fffd}' { return :unreadable_mark }
  if char == glottal_stop and not is_vowel(next) { :stray_glottal_stop } else { none }
}

fn is_vowel(char: Char) -> Bool { "aeiouAEIOU".bytes.has(unicode.nfd("{char}")[0]) }
