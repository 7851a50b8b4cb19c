import ./design { Design }
import ./samples { path, plain_deck }
import ./user { User, design_after, escape, screen_after }

const blank = Design {}
const deck = plain_deck(192, 144)

test "an outline is finished by Enter, or by reaching the wall" {
  expect design_after(blank, each("o12↓16→\r", "o12↓16→12↑", "o11↓↓15'11→l\r")) == deck
}

test "the framing and the lumber fill in while the outline is being drawn" {
  var user = User.new(blank)
  screen = user.press("o12↓16→")
  expect screen.contains("┿")
    and screen.contains("13  2x8 x 12'")
    and screen.contains("this side 16'")
  expect user.app.editor.design == blank
  expect not user.press(escape).contains("┿")
}

test "the pen slides along the wall, and going back rubs out" {
  drawn = design_after(blank, "o→→4↓→←↓3→\r").outline
  expect drawn?.corners == path([(24, 0), (24, 60), (60, 60), (60, 0)])
}

test "a move that can't be made says why" {
  (keys, reason) = each(
    ("↑", "The house is in the way"),
    ("201→", "The site ends 200'"),
    ("768614336404564650←", "The site ends 200'"),
    ("1''→", "1'' isn't a length"),
    ("o4↓4→2↑6←", "can't cross itself"),
    ("o4↓\r", "wouldn't make a deck"),
  )
  expect screen_after(blank, keys).contains(reason)
}

test "a capital letter turns a layer off and on" {
  expect not screen_after(deck, "P").contains("■") and screen_after(deck, "PP").contains("■")
}

test "a screen of any size can be drawn" (columns: u8, rows: u8) {
  var user = User.new(deck)
  user.session.resize((Int(columns) / 2, Int(rows) / 8))
  expect user.look().rows == Int(rows) / 8
}
