// The frame around each screen, and the keys that work on all of them.
import extra/term_ui as ui
import extra/tui { Key, Style }
import ./app { App }
import ./design { Design }
import ./plan_keys
import ./plan_view
import ./report
import ./table_view

const help_text: Str = embed "help.txt"
const scroll_hint = "Arrows scroll   Esc back to the plan"

pub fn show(edit app: App) {
  ui.intercept_keys(event => {
    :key(key, mods) = event else return false
    if mods is not :plain | :shift { return false }
    if app.screen is :lumber_list | :help and is_scroll_key(key) { return false }
    app.notice.clear()
    app.button = :up  // A release outside the terminal may never be reported.
    press(edit app, key, mods.has_shift) catch refusal { app.notice = refusal.reason }
    true
  })

  ui.label(
    " Deck Framer   ? help  t spans  c cut list  e export  u undo  r redo  q quit",
    style: Style { reverse: true },
  )

  match app.screen {
    :plan => {
      plan_view.show(edit app)
      footer(app, plan_view.status(app), plan_keys.hint(app))
    }
    :span_table => {
      table_view.show(app)
      footer(app, app.editor.design.materials.summary(), table_view.hint)
    }
    :lumber_list => {
      lines = report.lines(app.editor.plan.value)
      ui.scroll_list("lumber", lines.size, i => ui.text(lines[i]))
      footer(app, "", scroll_hint)
    }
    :help => {
      ui.scroll("help", () => ui.text(help_text))
      footer(app, "", scroll_hint)
    }
  }
}

fn is_scroll_key(key: Key) -> Bool { key is :up | :down | :page_up | :page_down | :home | :end }

spec fn differ_only_in_table(before: Design, after: Design) -> Bool {
  after == Design { ..before, spans: after.spans, materials: after.materials }
}

fn press(edit app: App, key: Key, has_shift: Bool) {
  // While the drawing is out of sight, no key changes anything but the figures and the lumber.
  claim if (old app).screen is not :plan {
    differ_only_in_table((old app).editor.design, app.editor.design)
  }

  match key {
    // Once a length is begun it takes every character, so that 12.5 is refused and not read as 5.
    :char(char) if char is '0'..='9' | '.' or not app.typed.is_empty() => app.typed.push_char(char)
    :backspace => _ = app.typed.pop()
    :escape if not app.typed.is_empty() => app.typed.clear()
    else => {
      command(edit app, key, has_shift)
      app.typed.clear()
    }
  }
}

fn command(edit app: App, key: Key, has_shift: Bool) {
  match key {
    :char('t') => app.switch_to(:span_table)
    :char('c') => app.switch_to(:lumber_list)
    :char('?') => app.switch_to(:help)
    :escape if app.screen is not :plan => app.screen = :plan
    :char('e') => {
      app.editor.check_idle()
      app.wants_export = true
    }
    :char('u') => app.undo()
    :char('r') => app.redo()
    :char('q') => {
      app.editor.check_idle()
      ui.quit()
    }
    else => match app.screen {
      :plan => plan_keys.press(edit app, key, has_shift)
      :span_table => table_view.press(edit app, key)
      :lumber_list | :help => {}
    }
  }
}

fn footer(app: App, status: Str, hint: Str) {
  if not app.notice.is_empty() {
    ui.label(app.notice, style: Style { color: :yellow, bold: true })
  } else if not app.typed.is_empty() {
    ui.label("Length: {app.typed}_", style: Style { bold: true })
  } else {
    ui.label(status)
  }

  if app.save_failure is some(reason) {
    ui.label("NOT SAVED: {reason}", style: Style { color: :yellow, reverse: true })
  } else {
    ui.label(hint, style: Style { dim: true })
  }
}
