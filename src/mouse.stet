// The mouse does what the arrows and Space would: a click moves the cursor, and a drag drags.
import extra/tui { MouseEvent }
import ./app { App }
import ./geometry { Point }
import ./viewport { Viewport }

pub fn handle(edit app: App, event: MouseEvent) {
  match event.act {
    :press(:left) => {
      app.notice.clear()
      app.button = :up
      follow(edit app, event)
      app.button = :pressed(app.viewport.point(event.column, event.row))
    }
    :drag(:left) if app.button is not :up => {
      if app.button is :pressed(start) { start_moving(edit app, start) }
      follow(edit app, event)
      app.notice.clear()
    }
    :release(_) => {
      has_moved = replace(edit app.button, :up) is :moved(_)
      if has_moved and app.editor.tool is :dragging(_) | :sizing(_, _) { app.editor.finish() }
    }
    :scroll_up => app.viewport.zoom_in(app.editor.cursor)
    :scroll_down => app.viewport.zoom_out(app.editor.cursor)
    else => {}
  }
}

fn start_moving(edit app: App, start: Point) {
  app.button = :moved(none)
  if app.editor.tool is not :idle { return }
  app.editor.grab(app.reach())
  app.button = :moved(start)
}

// A cell covers several inches, so this goes to the point in it that the user most likely means.
fn follow(edit app: App, event: MouseEvent) {
  cursor = app.editor.cursor
  point = lined_up(app.viewport, event, [cursor])
  to = match app.editor.tool {
    :idle => {
      posts = app.editor.plan.framing.posts()
      posts.first_where(post => app.viewport.cell(post) == (event.column, event.row)) else point
    }
    :tracing(_) if (point.x - cursor.x).abs() > (point.y - cursor.y).abs() => Point {
      ..cursor,
      x: point.x,
    }
    :tracing(_) => Point { ..cursor, y: point.y }
    :sizing(_, _) => point
    :dragging(held) => return drag(edit app, event, held.at)
  }

  app.editor.move_to(to)
}

// Whatever cells it has crossed, a drag that's back on its first row is level with where it began.
fn drag(edit app: App, event: MouseEvent, from: Point) {
  point = lined_up(app.viewport, event, [app.editor.cursor, from])

  // It may have been picked up from a cell beside its own, and then that row counts too.
  first_cell = if app.button is :moved(some(start)) { app.viewport.cell(start) } else { none }
  is_on_first_row = point.y == from.y or first_cell?.1 == event.row
  if not is_on_first_row { return app.editor.move_to(point) }

  // It has to leave the other row, even if its new place is refused.
  if app.editor.cursor.y != from.y { app.editor.move_to(from) }
  x = if first_cell == (event.column, event.row) { from.x } else { point.x }
  app.editor.move_to(Point { ..from, x })
}

// Returns the middle of the mouse's cell, but in line with the first of these places that's in its
// column, and with the first that's in its row.
fn lined_up(view: Viewport, event: MouseEvent, places: [Point]) -> Point {
  middle = view.point(event.column, event.row)
  Point {
    x: places.first_where(place => view.cell(place).0 == event.column)?.x else middle.x,
    y: places.first_where(place => view.cell(place).1 == event.row)?.y else max(middle.y, 0),
  }
}
