import extra/tui { MouseAction }
import ./design { Design }
import ./samples { at, plain_deck }
import ./user { User }

// A column and a row of the terminal, counting from 1.
type Cell = (Int, Int)

fn cell_of(edit user: User, place: Point) -> Cell {
  _ = user.look()
  (column, row) = user.app.viewport.cell(place)
  below_title = row + 1
  (column + 1, below_title + 1)
}

fn send(edit user: User, act: MouseAction, cell: Cell) {
  event = MouseEvent { act, column: cell.0 - 1, row: cell.1 - 1, mods: :plain }
  user.session.send_event(:mouse(event))
  _ = user.look()
}

fn use_mouse(edit user: User, act: MouseAction, place: Point) {
  cell = cell_of(edit user, place)
  send(edit user, act, cell)
}

// Presses on the first cell, drags through the others and lets go on the last.
fn drag_through(edit user: User, cells: [Cell]) {
  send(edit user, :press(:left), cells[0])
  for cell in cells[1..] { send(edit user, :drag(:left), cell) }
  send(edit user, :release(:left), cells[cells.size - 1])
}

test "a post that's dragged along its row of cells leaves its beam where it was" {
  var user = User.new(plain_deck(192, 141))
  post = user.app.editor.plan.framing.posts()[1]
  use_mouse(edit user, :press(:left), post)
  use_mouse(edit user, :drag(:left), at(120, post.y))
  use_mouse(edit user, :release(:left), at(120, post.y))
  expect user.app.editor.tool is :idle and user.app.editor.plan.held_posts() == [at(120, post.y)]
}

test "clicks draw an outline with square corners" {
  var user = User.new(Design {})
  _ = user.press("o")
  for place in [at(12, 120), at(180, 96), at(168, 0)] {
    use_mouse(edit user, :press(:left), place)
    use_mouse(edit user, :release(:left), place)
  }

  expect user.app.editor.design == plain_deck(180, 120)
}

fn after_drag_on_30_by_12(cells: [Cell]) -> User {
  var user = User.new(Design {})
  _ = user.press("o12↓30→\r")
  drag_through(edit user, cells)
  user
}

test "a post that strays and is dropped on the cell that it came from changes nothing" {
  editor = after_drag_on_30_by_12([(20, 9), each((20, 8), (21, 9)), (20, 9)]).app.editor
  expect editor.plan.framing.posts() == [9, 94, 179, 265, 351].map(x => at(x, 132))
  expect editor.design == plain_deck(360, 144)
}

test "a post that strays and is dropped on the row that it came from is slid" {
  editor = after_drag_on_30_by_12([(20, 9), (20, 8), (21, 9)]).app.editor
  expect editor.plan.framing.posts() == [9, 58, 108, 189, 270, 351].map(x => at(x, 132))
}
