// Finds the words that need more example sentences.
import ./course { Course }
import ./sentence { Sentence }
import ./spelling { Word }

pub const examples_wanted = 3

// Of the sentences with this word, `usable` can be reached one new word at a time, and `stuck`
// can't, in any order. `example` is one of either kind, to show volunteers what the word means.
pub data Shortage { word: Word, usable: Size = 0, stuck: Size = 0, example: Sentence }

// The words with the fewest usable examples come first, and of those, the ones in most stuck ones.
pub fn shortages(course: Course) -> List<Shortage> {
  examples = distinct_examples(course)
  reachable = reachable_words(course.order.starting, examples)
  var tallies = Map<Word, Shortage>()
  for example in examples {
    is_usable = example.words.all(word => reachable.has(word))
    for word in example.words {
      if course.order.starting.has(word) { continue }
      edit tally = tallies.get_or_insert_by(word, () => Shortage { word, example })
      if is_usable { tally.usable += 1 } else { tally.stuck += 1 }
    }
  }

  var short = tallies.values().filter(tally => tally.usable < examples_wanted)
  short.sort_by(tally => (tally.usable, -tally.stuck, tally.word[..]))
  short
}

// The same words with another translation or other punctuation aren't another example.
fn distinct_examples(course: Course) -> List<Sentence> {
  candidates = course.order.sentences() + course.waiting()
  Map.of(candidates, sentence => (sentence.words, sentence)).values()
}

fn reachable_words(starting: Set<Word>, sentences: [Sentence]) -> Set<Word> {
  var known = starting
  loop {
    size_before = known.size
    for sentence in sentences {
      if sentence.words.filter(word => not known.has(word)) is [word] { known.add(word) }
    }

    if known.size == size_before { return known }
  }
}
