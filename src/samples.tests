// Short ways for tests to make sentences, courses and apps.
import random
import ./app { App }
import ./course { Course }
import ./listing { Tab }
import ./sentence { Sentence }
import ./sheet { Sheet, SheetRow }
import ./spelling { Word }

pub fn said(samoan: Str) -> Sentence {
  Sentence.new(samoan, "({samoan})") catch _ { panic("a sample has no words") }
}

pub fn all_said(texts: [Str]) -> List<Sentence> { texts.map(text => said(text)) }

pub fn vocabulary(text: Str) -> Set<Word> { Set.of(spelling.words(text)) }

// A course whose learners start with "le".
pub fn course_of(accepted: [Str], waiting: [Str]) -> Course {
  var made = Course.new(vocabulary("le"), all_said(accepted) + all_said(waiting))
  for place, text in accepted { made.set_status(said(text), :accepted(place)) }
  made
}

// The rows begin on line 2, below the headings.
pub fn sheet_of(sentences: [Sentence]) -> Sheet {
  Sheet.new(List.filled_by(sentences.size, at => SheetRow {
    line: at + 2,
    sentence: sentences[at],
  }))
}

// A sheet with a row for each of the course's sentences.
pub fn sheet_for(made: Course) -> Sheet { sheet_of(made.sentences.keys()) }

pub fn app_of(made: Course) -> App { App.new(made, sheet_for(made)) }

// Opens the tab, and selects the position that `draw` gives, which is below its argument.
pub fn select_drawn(edit app: App, tab: Tab, draw: fn(Size) -> Size) {
  app.open(tab)
  app.selected = draw(max(app.items.size, 1))
}

pub fn select_on_any_tab(edit app: App, edit rng: random.Rng) {
  tab = Tab.all[rng.below(Tab.all.size)]
  select_drawn(edit app, tab, count => rng.below(count))
}

// Generated sentences use few words, so that they overlap. Most differ only by a mark.
pub table DrawnWord | spelling: Str {
  the               | "le"
  boy               | "tama"
  father            | "tamā"
  passage           | "ava"
  kava              | "ʻava"
  wife              | "āvā"
  come              | "sau"
  my                | "saʻu"
}

pub data Drawn { first: DrawnWord, second: DrawnWord?, third: DrawnWord? }

pub fn Drawn.words(self) -> List<DrawnWord> {
  var words: List<DrawnWord> = [@first]
  if @second is some(word) { words.push(word) }
  if @third is some(word) { words.push(word) }
  words
}

pub fn Drawn.sentence(self) -> Sentence { said(@words().map(word => word.spelling).join(" ")) }

// A course that's partway done, with sentences of every status. It can have enough sentences and
// words for some to be neglected, which generated lists seldom do.
pub fn random_course(seed: u64) -> Course {
  var rng = random.new(seed)
  spellings = spelling.words("le tama tamā ava ʻava āvā sau saʻu a e i o u ā ē ī ō ū ʻa ʻe ʻi ʻo")
  words = spellings.first_items(3 + rng.below(spellings.size - 2))
  var contributed = List<Sentence>()
  for _ in 0..rng.below(60) {
    drawn = List.filled_by(1 + rng.below(4), _ => words[rng.below(words.size)])
    contributed.push(said(drawn.join(" ") + if rng.below(2) == 0 { "." } else { "!" }))
  }

  var made = Course.new(Set.of(words.first_items(rng.below(3))), contributed)
  for sentence in made.sentences.keys() {
    match rng.below(10) {
      0 => made.set_status(sentence, :set_aside(:rejected))
      1 => made.set_status(sentence, :set_aside(:respectful))
      2..=5 if not has_respectful_twin(made, sentence) => {
        made.set_status(sentence, :accepted(rng.below(made.order.steps.size + 1)))
      }
      else => {}
    }
  }

  made
}

// Reads the words of a random course's sentence, with none of the program's idea of a word.
pub fn as_written(sentence: Sentence) -> List<Word> {
  sentence.samoan.trim_suffix(".").trim_suffix("!").split(' ').map(word => Text(word))
}

// Whether another sentence of a random course has the same words, and is saved as respectful.
pub fn has_respectful_twin(made: Course, sentence: Sentence) -> Bool {
  made.pile(:respectful)
    .any(saved => saved != sentence and as_written(saved) == as_written(sentence))
}
