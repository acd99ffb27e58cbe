// Lets a test press keys and read the screen, with no terminal and no files.
import extra/term_ui as ui
import ./app { App }
import ./course { Course }
import ./samples { app_of }
import ./view

// The session lasts from key to key, as it holds the focus.
pub data Speaker { app: App, session: ui.Session = ui.Session.new((80, 24)) }

pub fn Speaker.new(course: Course) -> Speaker { Speaker { app: app_of(course) } }

// Types the keys, and returns the text on the screen.
pub fn Speaker.press(edit self, keys: Str) -> Text {
  @session.send_keys(keys)
  edit app = @app
  @session.render((edit provider) => with ui.View = edit provider { view.show(edit app) }).text()
}
