import extra/tui { MouseAction }
import ./design { Design }
import ./samples { at, plain_deck }
import ./user { User }

fn use_mouse(edit user: User, act: MouseAction, place: Point) {
  _ = user.look()
  (column, row) = user.app.viewport.cell(place)
  below_title = row + 1
  user.session.send_event(:mouse(MouseEvent { act, column, row: below_title, mods: :plain }))
  _ = user.look()
}

test "a post that's dragged along its row of cells leaves its beam where it was" {
  var user = User.new(plain_deck(192, 141))
  post = user.app.editor.plan.framing.posts()[1]
  use_mouse(edit user, :press(:left), post)
  use_mouse(edit user, :drag(:left), at(120, post.y))
  use_mouse(edit user, :release(:left), at(120, post.y))
  expect user.app.editor.tool is :idle and user.app.editor.plan.held_posts() == [at(120, post.y)]
}

test "clicks draw an outline with square corners" {
  var user = User.new(Design {})
  _ = user.press("o")
  for place in [at(12, 120), at(180, 96), at(168, 0)] {
    use_mouse(edit user, :press(:left), place)
    use_mouse(edit user, :release(:left), place)
  }

  expect user.app.editor.design == plain_deck(180, 120)
}
