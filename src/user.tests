// Plays the user, at a screen with no terminal behind it.
import extra/term_ui as ui
import extra/tui { Frame }
import ./app { App }
import ./design { Design }
import ./plan { Plan }
import ./view

pub const escape = "\x1b"

// Enters the four figures that a 16' by 12' deck uses, all the same as the samples.
pub const own_figures = "t↓→11'6→→2↓↓↓↓7'3→→→→→→1'6\r"

// Enters 9' for a 2x8 at 24", and 3' for a 2-2x10 under "more".
pub const unused_figures = "t↓→→9↓↓↓↓→→→→→→3\r"

pub data User { app: App, session: ui.Session }

pub fn User.new(design: Design) -> User {
  User { app: App.new(design), session: ui.Session.new((80, 24)) }
}

pub fn User.look(edit self) -> Frame {
  @session.render((edit provider) => with ui.View = edit provider { view.show(edit @app) })
}

// The arrow keys are written as arrows.
pub fn terminal_codes(keys: Str) -> Text {
  keys.replace("↑", "\x1b[A").replace("↓", "\x1b[B").replace("→", "\x1b[C").replace("←", "\x1b[D")
}

// Returns the text on the screen afterward.
pub fn User.press(edit self, keys: Str) -> Text {
  @session.send_keys(terminal_codes(keys), uses_alt: false)
  @look().text()
}

pub fn design_after(design: Design, keys: Str) -> Design {
  var user = User.new(design)
  _ = user.press(keys)
  user.app.editor.design
}

pub fn screen_after(design: Design, keys: Str) -> Text {
  var user = User.new(design)
  user.press(keys)
}

// Returns what the user is told is wrong with a design. It takes what a change to a post returns.
pub fn problems(design: Design?) -> Text {
  Plan.new(design else panic("it was refused")).findings().map(finding => finding.text).join("; ")
}
