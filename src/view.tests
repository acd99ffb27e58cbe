// A Session runs the view with no terminal.
import ./samples { course_of, said }

const down = "\x1b[B"

// Types the keys, and returns the text on the screen.
fn press(edit app: App, keys: Str) -> Text {
  var session = ui.Session.new((80, 24))
  session.send_keys(keys)
  session.render((edit provider) => with ui.View = edit provider { show(edit app) }).text()
}

fn fresh_app() -> App {
  App.new(course_of([], ["le fael", "le maota", "le tama", "sau le tama"]))
}

test "the best offer is shown with its reasons" {
  var app = fresh_app()
  screen = press(edit app, "")
  expect screen.contains("New word    tama") and screen.contains("Unlocks     sau")
}

test "single keys accept, reject and save" {
  var app = fresh_app()
  expect press(edit app, "a").contains("Accepted: le tama")
  expect press(edit app, "{down}s").contains("Saved for respectful speech: le maota")
  expect press(edit app, "r").contains("Rejected: le fael")
  expect press(edit app, "aars").contains("No waiting sentence")
  expect app.course.order.sentences() == [said("le tama"), said("sau le tama")]
  expect app.course.pile(:respectful) == [said("le maota")]
  expect app.course.pile(:rejected) == [said("le fael")]
}

test "only the new word is highlighted, and not one that differs by a mark" {
  runs = card.highlighted(said("Tamā, le tama!"), ["tamā"])
  expect runs.filter(run => run.style == card.new_word).map(run => run.text) == ["Tamā"]
}
