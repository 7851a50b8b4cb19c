// What each key does on the plan.
import extra/tui { Key }
import ./app { App }
import ./geometry { Point }
import ./layers { Layer }
import ./posts
import ./viewport { Viewport }

pub table heading_of(key: Key) -> Point? {
  :left  => Point { x: -1, y: 0 }
  :right => Point { x: 1, y: 0 }
  :up    => Point { x: 0, y: -1 }
  :down  => Point { x: 0, y: 1 }
  else   => none
}

pub table layer_key(layer: Layer) -> Char {
  :deck       => 'D'
  :joists     => 'J'
  :beams      => 'B'
  :posts      => 'P'
  :dimensions => 'M'
}

pub fn press(edit app: App, key: Key, has_shift: Bool) {
  if heading_of(key) is some(heading) { return move_cursor(edit app, heading, has_shift) }
  if Layer.all.first_where(layer => key == :char(layer_key(layer))) is some(layer) {
    return app.toggle(layer)
  }

  match key {
    :char('h') => press(edit app, :left, true)
    :char('j') => press(edit app, :down, true)
    :char('k') => press(edit app, :up, true)
    :char('l') => press(edit app, :right, true)
    :char('+' | '=') => app.viewport.zoom_in(app.editor.cursor)
    :char('-') => app.viewport.zoom_out(app.editor.cursor)
    :char('f') => app.viewport = Viewport.new()
    :char('b') => app.editor.toggle_mark()
    :escape => app.editor.cancel()
    _ if app.editor.tool is :idle => start_tool(edit app, key, has_shift)
    :enter | :char(' ') => app.editor.finish()
    else => {}
  }
}

fn move_cursor(edit app: App, heading: Point, is_fine: Bool) {
  if not app.typed.is_empty() {
    length = app.take_typed_length()
    app.editor.move_by(heading, length)
  } else if is_fine {
    app.editor.move_by(heading, 1)
  } else {
    app.editor.step(heading)
  }
}

fn start_tool(edit app: App, key: Key, has_shift: Bool) {
  reach = app.reach()
  match key {
    :char('o') => app.editor.start_outline()
    :char('n') => app.editor.start_area(:notch)
    :char('s') => app.editor.start_area(:stairs)
    :char('d') => app.editor.start_area(:drain)
    :char('p') => app.editor.add_post(reach)
    :char('x') | :delete => app.editor.delete(reach)
    :char(' ') | :enter => app.editor.grab(reach)
    :tab => app.editor.visit_post(is_backward: has_shift)
    :char('m') => {
      app.editor.commit(posts.by_hand(app.editor.design))
      app.notice = "The posts are now yours to place. Press a to have them laid afresh."
    }
    :char('a') => app.editor.commit(posts.laid_afresh(app.editor.design))
    else => {}
  }
}

pub fn hint(app: App) -> Str {
  match app.editor.tool {
    :idle if app.editor.design.outline is none =>
      "Press o to draw the deck's outline, starting at the wall."
    :idle => "o outline  n notch  b box  s stairs  d drain  Tab post  Space drag  x delete"
    :sizing(_, _) => "Arrows go to the opposite corner   Enter done   Esc cancel"
    :dragging(_) => "Arrows drag by the foot, h j k l by the inch   Space drop   Esc put back"
    :tracing(_) => "Arrows draw, or type 12'6 and an arrow   Enter back to the wall   Esc cancel"
  }
}
