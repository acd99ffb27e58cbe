import random
import ./listing { Item, Tab }
import ./samples { app_of, random_course, select_drawn }

fn new_words_of(item: Item) -> List<Word> {
  match item {
    :offer(offer) => [offer.word]
    :taught(step, _) | :flagged(step) => step.new_words
    :unplaced(_, words) | :reserved(_, words) => words
    :word(_) => panic("that's no sentence's item")
  }
}

test "the preview has the words and flags that the tabs show after Enter" (seed: u64) {
  start = random_course(seed)
  sentences = start.sentences.keys()
  var rng = random.new(seed)
  for tab in Tab.all {
    var app = app_of(start)
    select_drawn(edit app, tab, count => rng.below(count))
    app.start_draft()
    edit draft = app.draft else continue
    other = sentences[rng.below(sentences.size)]
    if rng.below(4) > 0 { draft.samoan.set_text(other.samoan, "") }
    if rng.below(2) > 0 { draft.translation.set_text(other.translation, "") }
    text = Sentence.new(draft.samoan.text(), draft.translation.text())
    preview = draft.preview(start)

    app.confirm_draft()
    if app.draft is not none { continue }
    items = Tab.all.flat_map(one => listing.items(app.course, one))
    shown = items.filter(item => item.sentence() == text)
    flagged_count = items.count(item => item is :flagged(_))
    expect not shown.is_empty()
    for item in shown {
      expect preview == Preview { new_words: new_words_of(item), flagged_count }
    }
  }
}
