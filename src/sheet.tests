import ./samples { sheet_of, vocabulary }

fn boy_as(translation: Str) -> Sentence {
  Sentence.new("le tama", translation) catch _ { panic("a sample is incomplete") }
}

test "translations are compared exactly, once their spaces are tidied" {
  sheet = sheet_of(["the boy", "The boy", " the  boy", "the boy.", "The\nboy"].map(boy_as))
  course = Course.new(vocabulary("le"), sheet.sentences())
  expect sheet.other_translations(course, [boy_as("the boy"), boy_as("the boy.")])
    == [["The boy", "the boy."], ["the boy", "The boy"]]
}

test "an accepted sentence with no row lists the sheet's translations, but gives none" {
  (deleted, kept) = (boy_as("the bouy"), boy_as("the boy"))
  course = Course.resume(vocabulary("le"), [kept], [deleted, kept], Map(), Map())
  expect sheet_of([kept]).other_translations(course, [deleted, kept]) == [["the boy"], []]
}
