// The mouse does what the arrows and Space would: a click moves the cursor, and a drag drags.
import extra/tui { MouseEvent }
import ./app { App }
import ./geometry { Point }

pub fn handle(edit app: App, event: MouseEvent) {
  match event.act {
    :press(:left) => {
      app.notice.clear()
      app.button = :up
      app.editor.move_to(pointed_at(app, event))
      app.button = :pressed
    }
    :drag(:left) if app.button is not :up => {
      is_starting = replace(edit app.button, :dragging) is :pressed
      if is_starting and app.editor.tool is :idle { app.editor.grab(app.reach()) }
      app.editor.move_to(pointed_at(app, event))
      app.notice.clear()
    }
    :release(_) => {
      was_dragging = replace(edit app.button, :up) is :dragging
      if was_dragging and app.editor.tool is :dragging(_) | :sizing(_, _) { app.editor.finish() }
    }
    :scroll_up => app.viewport.zoom_in(app.editor.cursor)
    :scroll_down => app.viewport.zoom_out(app.editor.cursor)
    else => {}
  }
}

// A cell covers several inches, so this picks the point in it that the user most likely means.
fn pointed_at(app: App, event: MouseEvent) -> Point {
  (cursor, middle) = (app.editor.cursor, app.viewport.point(event.column, event.row))
  (cursor_column, cursor_row) = app.viewport.cell(cursor)
  point = Point {
    x: if event.column == cursor_column { cursor.x } else { middle.x },
    y: if event.row == cursor_row { cursor.y } else { max(middle.y, 0) },
  }

  match app.editor.tool {
    :idle => {
      posts = app.editor.plan.framing.posts()
      posts.first_where(post => app.viewport.cell(post) == (event.column, event.row)) else point
    }
    :tracing(_) if (point.x - cursor.x).abs() > (point.y - cursor.y).abs() => Point {
      ..cursor,
      x: point.x,
    }
    :tracing(_) => Point { ..cursor, y: point.y }
    :sizing(_, _) | :dragging(_) => point
  }
}
