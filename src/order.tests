import ./samples { Drawn, DrawnWord, all_said, said, vocabulary }

fn order_of(texts: [Str]) -> Order { Order.new(vocabulary("le"), all_said(texts)) }

fn new_words(order: Order) -> List<Text> { order.steps.map(step => step.new_words.join(" ")) }

test "each sentence brings in the words that nothing before it has" {
  order = order_of(["le tama", "sau le tama", "tama, tama", "le tamā"])
  expect new_words(order) == ["tama", "sau", "", "tamā"]
  expect order.flagged_count() == 0
}

test "a flagged sentence teaches nothing, so those that relied on it are flagged too" {
  order = order_of(["sau le tama", "sau le tamā", "le tama", "sau le tama"])
  expect new_words(order) == ["sau tama", "sau tamā", "tama", "sau"]
  expect order.taught().map(step => step.sentence) == all_said(["le tama", "sau le tama"])
}

test "a word is familiar only after the place that teaches it" {
  order = order_of(["le tama", "sau le tama"])
  expect order.unfamiliar_words(said("sau tama"), 0) == ["sau", "tama"]
  expect order.unfamiliar_words(said("sau tama"), 1) == ["sau"]
  expect order.unfamiliar_words(said("sau tama"), 2).is_empty()
}

test "the flags match a learner who skips each sentence with two unknown words" (
  drawn: List<Drawn>,
) {
  order = Order.new(vocabulary("le"), drawn.map(one => one.sentence()))
  var known = Set.of([DrawnWord.the])
  for place, one in drawn {
    unknown = Set.of(one.words()).difference(known)
    expect order.steps[place].is_flagged() == (unknown.size >= 2)
    if unknown.size == 1 { known.add_all(unknown) }
  }
}
