// one-new-word FOLDER
//
// Puts the sentences in a course's folder in teaching order, as a fluent speaker reviews them.
import cli
import io
import screen_io { ScreenIo }
import system
import terminal
import extra/term_ui as ui
import ./app { App }
import ./contributions { Unreadable }
import ./folder
import ./view

// Builds a course from the sentences.csv and starting-words.txt in FOLDER.
data Options { folder: cli.File }

Options is cli.Cli { folder as "FOLDER" }

// How long the program has to finish after a signal such as SIGTERM.
const time_to_stop = 5s

type Failure { message: Text }

// Takes over the terminal, runs the view until it ends, and then puts the terminal back.
fn run_on_screen(edit app: App) -> ui.Ending {
  (ending, received) = terminal.full_screen(time_to_stop, screen => with ScreenIo = screen.io() {
    ui.run(edit app, (edit draft, edit provider) => with ui.View = edit provider {
      view.show(edit draft)
    })
  }) catch e {
    fail Failure { message: "can't use the terminal: {e}" }
  }

  // If a signal stopped the program, it exits by that signal once main has returned.
  if received is some(signal) { Signals.exit_with_signal(signal) }
  ending
}

fn run(path: Path) -> ui.Ending {
  course = folder.load(path) catch e {
    match e {
      Unreadable(problem) => fail Failure { message: problem.message }
      io.Error(problem) => fail Failure { message: "{problem.unquoted()}" }
    }
  }

  var app = App.new(course)
  run_on_screen(edit app)
}

fn main() -> u8 {
  options = cli.read<Options>("one-new-word") catch e { return cli.report(e) }
  ending = run(options.folder.path()) catch failure {
    return io.report(1, "one-new-word: {system.unquoted_line(failure.message)}")
  }

  match ending {
    :quit => 0
    :interrupted => 130  // as a shell reports Ctrl-C
  }
}
