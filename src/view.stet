// What the screen shows, and what each key does.
import extra/term_ui as ui
import extra/tui { Style }
import ./app { App }
import ./card { muted }
import ./sentence { Sentence }
import ./spelling { Word }

// This runs again after every key, so it changes the state only inside a handler.
pub fn show(edit app: App) {
  ui.label(" One New Word Each", style: Style { bold: true })
  show_rows(edit app)
  ui.column(padding: (1, 0), () => {
    ui.label(app.notice)
    ui.key_help()
  })

  if not app.rows.is_empty() {
    if ui.is_pressed(:char('a'), help: "accept") { app.accept() }
    if ui.is_pressed(:char('r'), help: "reject") { app.reject() }
    if ui.is_pressed(:char('s'), help: "save as respectful") { app.save_as_respectful() }
  }

  if ui.is_pressed(:char('q'), help: "quit") { ui.quit() }
}

fn show_rows(edit app: App) {
  selected = app.rows.get(app.selected)
    else return ui.panel("", height: :fill, padding: (1, 0), () => {
      ui.text("No waiting sentence has just one unfamiliar word.")
    })

  ui.panel(
    "{app.selected + 1} of {app.rows.size}",
    padding: (1, 0),
    () => card.show_offer(selected),
  )
  app.selected = ui.list("rows", app.rows.size, app.selected, at => {
    offer = app.rows[at]
    show_line(offer.word, muted, offer.sentence, [offer.word])
  })
}

fn show_line(tag: Str, tag_style: Style, sentence: Sentence, new_words: [Word]) {
  ui.row(gap: 1, padding: (2, 0), () => {
    ui.label(tag, style: tag_style, width: :fixed(11))
    ui.styled_text(card.highlighted(sentence, new_words), wraps: false, width: :fill)
    ui.label(sentence.translation, style: muted, width: :percent(38))
  })
}
