import random { Rng }
import extra/tui { MouseAction }
import ./decks { marked_deck }
import ./design { Design }
import ./inspection
import ./posts
import ./samples { at, plain_deck, rect }
import ./user { User }

// A column and a row of the terminal, counting from 1.
type Cell = (Int, Int)

fn cell_of(edit user: User, place: Point) -> Cell {
  _ = user.look()
  (column, row) = user.app.viewport.cell(place)
  below_title = row + 1
  (column + 1, below_title + 1)
}

fn send(edit user: User, act: MouseAction, cell: Cell) {
  event = MouseEvent { act, column: cell.0 - 1, row: cell.1 - 1, mods: :plain }
  user.session.send_event(:mouse(event))
  _ = user.look()
}

fn use_mouse(edit user: User, act: MouseAction, place: Point) {
  cell = cell_of(edit user, place)
  send(edit user, act, cell)
}

// Presses on the first cell, drags through the others and lets go on the last.
fn drag_through(edit user: User, cells: [Cell]) {
  send(edit user, :press(:left), cells[0])
  for cell in cells[1..] { send(edit user, :drag(:left), cell) }
  send(edit user, :release(:left), cells[cells.size - 1])
}

test "a post that's dragged along its row of cells leaves its beam where it was" {
  var user = User.new(plain_deck(192, 141))
  post = user.app.editor.plan.framing.posts()[1]
  use_mouse(edit user, :press(:left), post)
  use_mouse(edit user, :drag(:left), at(120, post.y))
  use_mouse(edit user, :release(:left), at(120, post.y))
  expect user.app.editor.tool is :idle and user.app.editor.plan.held_posts() == [at(120, post.y)]
}

test "clicks draw an outline with square corners" {
  var user = User.new(Design {})
  _ = user.press("o")
  for place in [at(12, 120), at(180, 96), at(168, 0)] {
    use_mouse(edit user, :press(:left), place)
    use_mouse(edit user, :release(:left), place)
  }

  expect user.app.editor.design == plain_deck(180, 120)
}

test "a boxed notch that's dragged along its row is still boxed, and no post moves" {
  var user = User.new(Design {})
  _ = user.press("o12↓16→\r10←8↑n3→3↓\rb")
  drag_through(edit user, [(26, 8), (29, 8)])
  framing = user.app.editor.plan.framing
  expect framing.openings.map(opening => opening.notch) == [rect(87, 48, 123, 84)]
  expect framing.posts() == [9, 96, 183].map(x => at(x, 132))
}

test "letting go of a drag finishes a notch, with no Enter" {
  var user = User.new(Design {})
  _ = user.press("o12↓16→\rn")
  drag_through(edit user, [(20, 5), (26, 7)])
  expect user.app.editor.tool is :idle
  expect user.app.editor.design.rects_of(:notch) == [rect(90, 40, 192, 144)]
}

test "the wheel zooms as + and - do, and f fits the deck again" {
  (turn, key) = each((MouseAction.scroll_up, "+"), (MouseAction.scroll_down, "-"))
  var user = User.new(Design {}), typist = User.new(Design {})
  first = user.press("o12↓16→\r")
  _ = typist.press("o12↓16→\r")
  send(edit user, turn, (26, 8))
  expect user.look().text() == typist.press(key) and user.look().text() != first
  expect user.press("f") == first and typist.press("f") == first
}

fn after_drag_on_30_by_12(cells: [Cell]) -> User {
  var user = User.new(Design {})
  _ = user.press("o12↓30→\r")
  drag_through(edit user, cells)
  user
}

test "a post that strays and is dropped on the cell that it came from changes nothing" {
  editor = after_drag_on_30_by_12([(20, 9), each((20, 8), (21, 9)), (20, 9)]).app.editor
  expect editor.plan.framing.posts() == [9, 94, 179, 265, 351].map(x => at(x, 132))
  expect editor.design == plain_deck(360, 144)
}

test "a post that strays and is dropped on the row that it came from is slid" {
  editor = after_drag_on_30_by_12([(20, 9), (20, 8), (21, 9)]).app.editor
  expect editor.plan.framing.posts() == [9, 58, 108, 189, 270, 351].map(x => at(x, 132))
}

test "a post that strays and comes back to its row off the deck is put back" {
  editor = after_drag_on_30_by_12([(20, 9), (20, 8), (each(3, 70), 9)]).app.editor
  expect editor.design == plain_deck(360, 144) and editor.tool is :idle
}

test "a post that's dropped on another row takes its beam straight there, however it strayed" {
  editor = after_drag_on_30_by_12([(20, 9), each((20, 8), (22, 7)), (20, 8)]).app.editor
  expect editor.plan.held_posts() == [at(94, 120)]
}

fn near(cell: Cell, edit rng: Rng) -> Cell {
  most = [0, 1, 1, 4][rng.below(4)]
  (max(cell.0 + rng.between(-most, most), 1), max(cell.1 + rng.between(-most, most), 1))
}

// Presses on or near this place, and wanders about with the button down. Returns where it began.
fn stray_from(edit user: User, place: Point, edit rng: Rng) -> Cell {
  start = near(cell_of(edit user, place), edit rng)
  send(edit user, :press(:left), start)
  for _ in 0..rng.between(1, 4) { send(edit user, :drag(:left), near(start, edit rng)) }
  start
}

fn drop_on(edit user: User, cell: Cell) {
  send(edit user, :drag(:left), cell)
  send(edit user, :release(:left), cell)
}

test "whatever is dragged, and by whatever way, dropping it where it began changes nothing" (
  seed: u32,
) {
  var rng = random.new(seed), user = User.new(marked_deck(seed))
  design = copy user.app.editor.design
  places = each(user.app.editor.plan.framing.posts(), inspection.landmarks(design))
  start = stray_from(edit user, rng.choice(places) else return, edit rng)
  drop_on(edit user, start)
  expect user.app.editor.design == design and user.app.editor.tool is :idle
}

test "by whatever way, a post that's dropped on the row where it began is only slid" (seed: u32) {
  var rng = random.new(seed), user = User.new(marked_deck(seed))
  design = copy user.app.editor.design
  place = rng.choice(user.app.editor.plan.framing.posts()) else return
  start = stray_from(edit user, place, edit rng)
  :dragging(grip) = copy user.app.editor.tool else return
  :post(post) = grip.target else return

  // That may be past the edge of the deck.
  drop_on(edit user, (near(start, edit rng).0, start.1))
  dropped = at(user.app.editor.cursor.x, post.y)
  slid = if dropped == post { design } else { posts.moved(design, post, dropped) }
  expect user.app.editor.design == slid
}
