fn complaint(sheet: Str) -> Text {
  _ = parse(sheet) catch e { return e.message }
  "none"
}

test "columns are found by name, and empty rows are skipped" {
  sheet = "\u{feff}Who,Translation, Samoan\r\nSina,\"Yes, come.\",\"Ioe, sau.\"\r\n,,\r\n\r\n"
  expect parse(sheet) == [Sentence.new("Ioe, sau.", "Yes, come.")]
}

test "cells can be separated by tabs or semicolons" {
  sheet = "samoan#translation\nIoe, sau.#Yes, come.\n".replace("#", each("\t", ";"))
  expect parse(sheet) == [Sentence.new("Ioe, sau.", "Yes, come.")]
}

test "a bad sheet is refused, with the place to look" {
  expect complaint("Ioe.,Yes.\n") == `the first row has no "samoan" heading`
  expect complaint("") == `the first row has no "samoan" heading`
  expect complaint("samoan,translation\nIoe.,Yes.\nLeai.,\n")
    == "line 3: the sentence has no translation"
  expect complaint("samoan,translation\n?,Yes.\n") == "line 2: the sentence has no words"
  expect complaint("samoan,translation\nIoe, sau.,Yes.\n").starts_with("line 2: ")
}
