// The mouse does what the arrows and Space would: a click moves the cursor, and a drag drags.
import extra/tui { MouseEvent }
import ./app { App }
import ./geometry { Point }
import ./viewport { Viewport }

pub fn handle(edit app: App, event: MouseEvent) {
  match event.act {
    :press(:left) => {
      app.notice.clear()
      app.button = :up
      follow(edit app, event)
      app.button = :pressed(app.viewport.point(event.column, event.row))
    }
    :drag(:left) if app.button is not :up => {
      if app.button is :pressed(start) { start_drag(edit app, start) }
      follow(edit app, event)
      app.notice.clear()
    }
    :release(_) => {
      was_dragging = replace(edit app.button, :up) is :dragging | :carrying(_)
      if was_dragging and app.editor.tool is :dragging(_) | :sizing(_, _) { app.editor.finish() }
    }
    :scroll_up => app.viewport.zoom_in(app.editor.cursor)
    :scroll_down => app.viewport.zoom_out(app.editor.cursor)
    else => {}
  }
}

fn start_drag(edit app: App, start: Point) {
  app.button = :dragging
  if app.editor.tool is not :idle { return }
  app.editor.grab(app.reach())
  app.button = :carrying(start)
}

fn follow(edit app: App, event: MouseEvent) {
  to = pointed_at(app, event)

  // What comes back to its own row has to leave the other, even if this place is refused.
  if app.editor.tool is :dragging(held) and to.y == held.at.y and app.editor.cursor.y != to.y {
    app.editor.move_to(held.at)
  }

  app.editor.move_to(to)
}

// A cell covers several inches, so this picks the point in it that the user most likely means.
fn pointed_at(app: App, event: MouseEvent) -> Point {
  cursor = app.editor.cursor
  point = lined_up(app.viewport, event, [cursor])
  match app.editor.tool {
    :idle => {
      posts = app.editor.plan.framing.posts()
      posts.first_where(post => app.viewport.cell(post) == (event.column, event.row)) else point
    }
    :tracing(_) if (point.x - cursor.x).abs() > (point.y - cursor.y).abs() => Point {
      ..cursor,
      x: point.x,
    }
    :tracing(_) => Point { ..cursor, y: point.y }
    :sizing(_, _) => point
    :dragging(held) => dragged_to(app, event, held.at)
  }
}

// Whatever cells it has crossed, a drag that's back on its first row is level with where it began.
fn dragged_to(app: App, event: MouseEvent, from: Point) -> Point {
  point = lined_up(app.viewport, event, [app.editor.cursor, from])

  // It may have been picked up from a cell beside its own.
  :carrying(start) = app.button else return point
  (column, row) = app.viewport.cell(start)
  if event.row != row { return point }
  if event.column == column { from } else { Point { ..from, x: point.x } }
}

// Returns the middle of the mouse's cell, but in line with the first of these places that's in its
// column, and with the first that's in its row.
fn lined_up(view: Viewport, event: MouseEvent, places: [Point]) -> Point {
  middle = view.point(event.column, event.row)
  Point {
    x: places.first_where(place => view.cell(place).0 == event.column)?.x else middle.x,
    y: places.first_where(place => view.cell(place).1 == event.row)?.y else max(middle.y, 0),
  }
}
