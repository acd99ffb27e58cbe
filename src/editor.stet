// The dialog in which a sentence is corrected. While it's open, no letter is a command.
import extra/term_ui as ui
import extra/tui
import ./app { App }
import ./card { flag, muted }
import ./course { Course, Merge }
import ./draft { Draft }
import ./listing { tab_of }

const key_help = "Tab other field   Enter confirm   Esc cancel   a= types ā"

pub fn show(edit app: App) {
  ui.dialog("editor", "Correct the sentence", width: :percent(90), () => {
    edit draft = app.draft else return
    ui.intercept_keys(event => intercept(edit draft, event))
    is_samoan_entered = show_field("Samoan", edit draft.samoan)
    is_translation_entered = show_field("Translation", edit draft.translation)
    ui.label("")
    show_preview(draft, app.course)
    if draft.merge(app.course) is some(merge) { show_merge(merge) }
    if draft.refusal is some(reason) { ui.text("Not corrected: {reason}", style: flag) }
    ui.label("")
    ui.text(key_help, style: muted)

    if is_samoan_entered or is_translation_entered { app.confirm_draft() }
    if ui.is_pressed(:escape) { app.draft = none }
  })
}

fn intercept(edit draft: Draft, event: tui.Event) -> Bool {
  match event {
    :key(:char('='), :plain) => ui.has_focus("Samoan") and draft.lengthen_vowel()
    // These would start a search of the field's history, and it has none.
    :key(:char('r' | 's'), :ctrl) => true
    else => false
  }
}

// Returns true at Enter.
fn show_field(name: Str, edit field: tui.Editor) -> Bool {
  var is_entered = false
  ui.row(() => {
    ui.label(name, style: muted, width: :fixed(12))
    is_entered = ui.command_input(name, edit field, max_rows: 4)
  })

  is_entered
}

fn show_preview(draft: Draft, course: Course) {
  preview = draft.preview(course) else return ui.label("The Samoan has no words.")
  card.show_new_words(preview.new_words)
  count = preview.flagged_count.with_noun("sentence", "sentences")
  ui.label(
    "{count} would be flagged in all.",
    style: if preview.flagged_count > 0 { flag } else { tui.Style {} },
  )
}

fn show_merge(merge: Merge) {
  ui.text("It will become one with a sentence on the {tab_of(merge.other).title} tab,", style: flag)
  ui.text("and will be on the {tab_of(merge.joined).title} tab.", style: flag)
}
