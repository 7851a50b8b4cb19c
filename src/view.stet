// The frame around each screen, and the keys that work on all of them.
import extra/term_ui as ui
import extra/tui { Key, Style }
import ./app { App }
import ./inches
import ./plan_keys
import ./plan_view

pub fn show(edit app: App) {
  ui.intercept_keys(event => {
    :key(key, mods) = event else return false
    if mods is not :plain | :shift { return false }
    app.notice.clear()
    app.button = :up  // A release outside the terminal may never be reported.
    press(edit app, key, mods.has_shift) catch refusal { app.notice = refusal.reason }
    true
  })

  ui.label(" Deck Framer   u undo  r redo  q quit", style: Style { reverse: true })
  plan_view.show(edit app)
  status_line(app)
  ui.label(plan_keys.hint(app), style: Style { dim: true })
}

fn press(edit app: App, key: Key, has_shift: Bool) {
  match key {
    :char(char) if inches.is_length_char(char) => app.typed.push_char(char)
    :backspace => _ = app.typed.pop()
    :escape if not app.typed.is_empty() => app.typed.clear()
    :char('u') => app.editor.undo()
    :char('r') => app.editor.redo()
    :char('q') => ui.quit()
    else => {
      plan_keys.press(edit app, key, has_shift)
      app.typed.clear()
    }
  }
}

fn status_line(app: App) {
  if not app.notice.is_empty() {
    ui.label(app.notice, style: Style { color: :yellow, bold: true })
  } else if not app.typed.is_empty() {
    ui.label("Length: {app.typed}_", style: Style { bold: true })
  } else {
    ui.label(plan_view.status(app))
  }
}
