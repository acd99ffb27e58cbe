// one-new-word FOLDER
//
// Puts the sentences in a course's folder in teaching order, as a fluent speaker reviews them.
import cli
import io
import screen_io { ScreenIo }
import system
import terminal
import extra/term_ui as ui
import extra/tui { Style }
import ./app { App }
import ./contributions { BadLines }
import ./decisions
import ./folder { Failure, OwnDecisions }
import ./view

// Builds a course from the sentences.csv and starting-words.txt in FOLDER.
data Options { folder: cli.File }

Options is cli.Cli { folder as "FOLDER" }

// How long the program has to finish after a signal such as SIGTERM.
const time_to_stop = 5s

const save_retry_interval = 2s

// `saved_revision` is the app's revision that the folder holds.
type State {
  app: App,
  own_decisions: OwnDecisions,
  saved_revision: Size = 0,
  save_failure: Failure? = none,
}
  // Once this run has saved a decision, it knows what the file should hold.
  claim if @saved_revision > 0 { @own_decisions.latest is not none }

fn State.has_unsaved_changes(self) -> Bool { @saved_revision != @app.revision }

fn save_changes(path: Path, edit state: State) {
  folder.save(path, state.app.course, state.app.sheet, edit state.own_decisions)
  state.saved_revision = state.app.revision
  state.save_failure = none
}

// This saves a decision before the screen confirms it, or else warns until it can.
fn autosave(path: Path, edit state: State) {
  if not state.has_unsaved_changes() { return }
  if state.save_failure is none or ui.every("save again", save_retry_interval) {
    save_changes(path, edit state) catch failure { state.save_failure = failure }
  }

  if state.save_failure is some(failure) {
    ui.text("NOT SAVED: {failure.message}", style: Style { color: :red, bold: true })
  }
}

// On leaving, this sees that the decisions are in their file, or else prints them and fails.
fn save_or_print(path: Path, edit state: State) {
  claim if succeeds {
    old state.saved_revision == state.app.revision or folder.save returned _
  } else {
    Console.print called
  }

  // Having saved a decision earlier isn't enough. Leaving writes the file, or finds it unchanged.
  spec own = old state.own_decisions
  spec has_decided = old state.app.revision > 0
  claim if succeeds and has_decided {
    io.save returned _
      or any io.read(_, _) returned contents { own.latest == contents or own.attempted == contents }
  }

  (if state.has_unsaved_changes() {
    save_changes(path, edit state)
  } else {
    folder.keep_decisions(path, state.own_decisions, state.app.has_decided_in_this_run())
  }) catch failure {
    Console.print(decisions.encode(state.app.course))
    fail Failure { message: "can't save, so decisions.json is printed above: {failure.message}" }
  }
}

// Takes over the terminal, runs the view until it ends, and then puts the terminal back.
fn run_on_screen(path: Path, edit state: State) -> ui.Ending {
  (ending, received) = terminal.full_screen(time_to_stop, screen => with ScreenIo = screen.io() {
    ui.run(edit state, (edit draft, edit provider) => with ui.View = edit provider {
      view.show(edit draft.app)
      autosave(path, edit draft)
    })
  })

  // If a signal stopped the program, it exits by that signal once main has returned.
  if received is some(signal) { Signals.exit_with_signal(signal) }
  ending
}

fn run(path: Path) -> ui.Ending {
  // Unsaved decisions are saved or printed, even if the terminal fails.
  claim after run_on_screen returned _ { save_or_print called }
  claim after run_on_screen failed _ { save_or_print called }

  // The old lessons are compared before they're replaced, and a failure doesn't hide the result.
  claim before io.save(_, _, _) { folder.new_alsos returned _ }
  claim after folder.new_alsos returned _ { run_on_screen returned _ or list_new_alsos called }

  _lock = folder.lock(path)
  (resumed, sheet, own_decisions) = folder.load(path)
  new_alsos = folder.new_alsos(path, resumed.course, sheet)
  var state = State {
    app: App.new(resumed.course, sheet, resumed.taken_out, new_alsos),
    own_decisions,
  }

  // The volunteers' files may have changed since the last run.
  folder.write_reports(path, state.app.course, state.app.sheet, state.own_decisions) catch e {
    list_new_alsos(state.app)
    fail e
  }

  ending = run_on_screen(path, edit state) catch e {
    list_new_alsos(state.app)
    save_or_print(path, edit state)
    fail Failure { message: "can't use the terminal: {e}" }
  }

  save_or_print(path, edit state)
  ending
}

// With no screen to count them, the speaker has to be told here, as the next start won't know.
fn list_new_alsos(app: App) {
  for one in app.new_alsos.keys() {
    complain("check this new Also: “{one.samoan}” ({one.translation})")
  }
}

fn complain(message: Str) { Log.line("one-new-word: {system.unquoted_line(message)}") }

fn main() -> u8 {
  options = cli.read<Options>("one-new-word") catch e { return cli.report(e) }
  ending = run(options.folder.path()) catch failure {
    match failure {
      Failure(one) => complain(one.message)
      BadLines(bad) => for message in bad.messages { complain(message) }
    }

    return 1
  }

  match ending {
    :quit => 0
    :interrupted => 130  // as a shell reports an interruption
  }
}
