// Finds the words that need more example sentences.
import ./course { Course }
import ./sentence { Sentence }
import ./spelling { Word }

pub const examples_wanted = 3

// Of the sentences with this word, `usable` can be reached one new word at a time, and `stuck`
// can't, in any order. `example` is one of either kind, to show volunteers what the word means.
pub data Shortage { word: Word, usable: Size = 0, stuck: Size = 0, example: Sentence }

// The words with the fewest usable examples come first, and of those, the ones in most stuck ones.
pub fn shortages(course: Course) -> List<Shortage> {
  examples = distinct_examples(course)
  reachable = reachable_words(course.order.starting, examples)
  var tallies = Map<Word, Shortage>()
  for example in examples {
    is_usable = example.words.all(word => reachable.has(word))
    for word in example.words {
      if course.order.starting.has(word) { continue }
      edit tally = tallies.get_or_insert_by(word, () => Shortage { word, example })
      if is_usable { tally.usable += 1 } else { tally.stuck += 1 }
    }
  }

  var short = tallies.values().filter(tally => tally.usable < examples_wanted)
  short.sort_by(tally => (tally.usable, -tally.stuck, tally.word[..]))
  short
}

// The same words with another translation or other punctuation aren't another example.
fn distinct_examples(course: Course) -> List<Sentence> {
  examples = course.order.sentences() + course.candidates()
  Map.of(examples, sentence => (sentence.wording, sentence)).values()
}

// A sentence is looked at again only when one of its words is learned, since this runs at each key.
fn reachable_words(starting: Set<Word>, sentences: [Sentence]) -> Set<Word> {
  var used_in = Map<Word, List<Size>>(), to_check = List<Size>()
  for at, sentence in sentences {
    to_check.push(at)
    for word in sentence.words { used_in.get_or_insert(word, []).push(at) }
  }

  var known = starting
  while to_check.pop() is some(at) {
    [word] = sentences[at].words.filter(other => not known.has(other)) else continue
    known.add(word)
    to_check.extend(used_in.get(word) else panic("every word was indexed"))
  }

  known
}
