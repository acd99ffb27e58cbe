// Short ways for tests to make sentences and courses.
import ./course { Course }
import ./sentence { Sentence }
import ./spelling { Word }

pub fn said(samoan: Str) -> Sentence {
  Sentence.new(samoan, "({samoan})") catch _ { panic("a sample has no words") }
}

pub fn all_said(texts: [Str]) -> List<Sentence> { texts.map(text => said(text)) }

pub fn vocabulary(text: Str) -> Set<Word> { Set.of(spelling.words(text)) }

// A course whose learners start with "le".
pub fn course_of(accepted: [Str], waiting: [Str]) -> Course {
  var made = Course.new(vocabulary("le"), all_said(accepted) + all_said(waiting))
  for place, text in accepted { made.set_status(said(text), :accepted(place)) }
  made
}

// Generated sentences use few words, so that they overlap. Most differ only by a mark.
pub table DrawnWord | spelling: Str {
  the               | "le"
  boy               | "tama"
  father            | "tamā"
  passage           | "ava"
  kava              | "ʻava"
  wife              | "āvā"
  come              | "sau"
  my                | "saʻu"
}

pub data Drawn { first: DrawnWord, second: DrawnWord?, third: DrawnWord? }

pub fn Drawn.words(self) -> List<DrawnWord> {
  var words: List<DrawnWord> = [@first]
  if @second is some(word) { words.push(word) }
  if @third is some(word) { words.push(word) }
  words
}

pub fn Drawn.sentence(self) -> Sentence { said(@words().map(word => word.spelling).join(" ")) }
