// What the screen shows, and what each key does.
import extra/term_ui as ui
import extra/tui { Style }
import ./app { App, Notice }
import ./card { flag, muted }
import ./editor
import ./folder { lessons_file, rows_file, words_file }
import ./listing { Item, Tab }
import ./order { Order }
import ./report { sentences_per_lesson }
import ./sentence { Sentence }
import ./shortage { examples_wanted }
import ./spelling { Word }

const help = """
  1-6  Change tab         ↑ ↓  Choose a sentence

  a    Accept it, if it has at most one new word
  r    Reject it
  s    Save it for the unit on respectful speech
  x    Remove it from this tab, so that it waits again
  e    Edit it: Tab changes field, Enter confirms and
       Esc cancels. In the Samoan, a= types ā.
  f    Go to the next flagged sentence
  u    Undo the last decision
  q    Quit

  A sentence is flagged when it's left with two or more new words. The queue then offers any repairs first.

  Each decision is saved at once. The results are in {lessons_file}, {words_file} and {rows_file}, in the course's folder.
  """

const missing = Style { color: :magenta }
const unchecked = Style { color: :cyan }

// This runs again after every key, so it changes the state only inside a handler.
pub fn show(edit app: App) {
  ui.intercept_keys(event => quit_at_ctrl_c(event))
  show_progress(app.course.order)
  show_tabs(edit app)

  // This gets the room that's left, so that a tall card can't squeeze out the notices.
  ui.column(height: :fill, () => show_items(edit app))
  ui.column(padding: (1, 0), () => {
    if not app.not_in_sheet.is_empty() { show_missing_count(app.not_in_sheet.size) }
    if not app.new_alsos.is_empty() { show_new_also_count(app.new_alsos.size) }
    show_notice(app.notice)
    ui.key_help()
  })

  handle_keys(edit app)
  if app.draft is not none { editor.show(edit app) }
  if app.is_showing_help { show_help(edit app) }
}

// Unlike q, this works in a dialog too.
fn quit_at_ctrl_c(event: tui.Event) -> Bool {
  if event is not :key(:char('c'), :ctrl) { return false }
  ui.quit()
  true
}

fn show_missing_count(count: Size) {
  ui.label("{count.with_noun("sentence is", "sentences are")} not in the sheet.", style: missing)
}

fn show_new_also_count(count: Size) {
  counted = count.with_noun("new Also", "new Alsos")
  ui.text("{counted} went into the lessons. Press 3 to check the Waiting tab.", style: unchecked)
}

fn show_notice(notice: Notice) {
  ui.label(notice.message)
  if notice.has_merged {
    ui.text("Two sentences became one, and u separates them.", style: flag)
  }

  if not notice.taken_out.is_empty() { show_taken_out(notice.taken_out) }
}

fn show_taken_out(sentences: [Sentence]) {
  count = sentences.size.with_noun("sentence was", "sentences were")
  ui.text("{count} taken out of the lessons, as the Samoan is respectful:", style: flag)
  ui.label(sentences.map(sentence => sentence.samoan).join("  "))
}

fn show_help(edit app: App) {
  ui.dialog("help", "Help", width: :fixed(64), () => {
    ui.text(help)
    if ui.is_pressed(:escape, help: "close")
        or ui.is_pressed(:char('?'))
        or ui.is_pressed(:char('q')) {
      app.is_showing_help = false
    }
  })
}

fn handle_keys(edit app: App) {
  if app.selected_sentence() is not none {
    tab = app.tab
    if tab is not :lessons and ui.is_pressed(:char('a'), help: "accept") { app.accept() }
    if tab is not :rejected and ui.is_pressed(:char('r'), help: "reject") { app.reject() }
    if tab is not :respectful and ui.is_pressed(:char('s'), help: "save as respectful") {
      app.save_as_respectful()
    }

    is_decided = tab is :lessons | :respectful | :rejected
    if is_decided and ui.is_pressed(:char('x'), help: "remove") { app.remove() }
  }

  if not app.items.is_empty() and ui.is_pressed(:char('e'), help: "edit") { app.start_draft() }
  has_flags = app.course.order.flagged_count() > 0
  if has_flags and ui.is_pressed(:char('f'), help: "next flag") { app.select_next_flag() }
  if app.can_undo() and ui.is_pressed(:char('u'), help: "undo") { app.undo() }
  if ui.is_pressed(:char('?'), help: "help") { app.is_showing_help = true }
  if ui.is_pressed(:char('q'), help: "quit") { ui.quit() }
}

fn show_progress(order: Order) {
  flagged = order.flagged_count()
  lessons = (order.steps.size - flagged).ceil_div(sentences_per_lesson)
  words = order.steps.count(step => step.new_words.size == 1)
  ui.row(gap: 2, padding: (1, 0), () => {
    ui.label("One New Word Each", style: Style { bold: true })
    ui.spacer()
    if flagged > 0 { ui.label("{flagged} flagged", style: flag) }
    ui.label("{words.with_noun("word", "words")} in {lessons.with_noun("lesson", "lessons")}")
  })
}

fn show_tabs(edit app: App) {
  ui.row(() => {
    for tab in Tab.all {
      ui.label(" {tab.key} {tab.title} ", style: Style { reverse: tab == app.tab })
      if ui.is_pressed(:char(tab.key)) { app.open(tab) }
    }
  })
}

fn show_items(edit app: App) {
  if app.items.is_empty() {
    return ui.panel(app.tab.title, height: :fill, padding: (1, 0), () => ui.text(app.tab.if_empty))
  }

  title = "{app.tab.title}: {app.selected + 1} of {app.items.size}"
  other_translations = app.other_translations()
  ui.panel(title, padding: (1, 0), () => card.show(app.items[app.selected], other_translations))
  app.selected = ui.list(app.tab.name, app.items.size, app.selected, at => {
    item = app.items[at]
    is_missing = item.sentence() is some(sentence) and app.not_in_sheet.has(sentence)
    is_new_also = app.tab is :waiting and app.new_alsos.has(item.shown_sentence())
    show_item(item, is_missing, is_new_also)
  })
}

fn show_item(item: Item, is_missing: Bool, is_new_also: Bool) {
  ui.row(gap: 1, padding: (2, 0), () => {
    show_samoan(item)
    ui.row(width: :percent(38), gap: 1, () => {
      ui.label(item.shown_sentence().translation, style: muted, width: :fill)
      if is_missing { ui.label("not in the sheet", style: missing) }
      if is_new_also { ui.label("new Also", style: unchecked) }
    })
  })
}

fn show_samoan(item: Item) {
  match item {
    :offer(offer) => show_tagged(offer.word, muted, offer.sentence, [offer.word])
    :taught(step, lesson) => show_tagged("Lesson {lesson}", muted, step.sentence, step.new_words)
    :flagged(step) => show_tagged("! Flagged", flag, step.sentence, step.new_words)
    :unplaced(sentence, []) => show_tagged("practice", muted, sentence, [])
    :unplaced(sentence, words) => show_tagged("{words.size} new", muted, sentence, words)
    :reserved(sentence, words) => show_tagged("reserved", muted, sentence, words)
    :word(short) => {
      tag = "{short.usable}/{examples_wanted} {short.word}"
      show_tagged(tag, Style {}, short.example, [short.word])
    }
  }
}

fn show_tagged(tag: Str, tag_style: Style, sentence: Sentence, new_words: [Word]) {
  ui.label(tag, style: tag_style, width: :fixed(13))
  ui.styled_text(card.highlighted(sentence, new_words), wraps: false, width: :fill)
}
