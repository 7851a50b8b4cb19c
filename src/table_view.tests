import ./materials { Materials }
import ./run { Limits }
import ./samples { plain_deck }
import ./user { design_after, escape, screen_after }

const deck = plain_deck(192, 144)
const to_posts = "t" + "↓".repeat(10)

test "the whole table fits on 80 by 24" {
  screen = screen_after(deck, "t")
  expect screen.contains("Stock") and screen.contains("more overhang") and not screen.contains("…")
}

test "a figure is entered by Enter or by moving on, and the deck is framed to it" {
  design = design_after(deck, "t↓→7'6→→10\"\r")
  expect design.spans.joist_limits(design.materials) == Limits { span: 90, overhang: 10 }
  expect screen_after(design, "").contains("4  2x10 x 16'")
}

test "Space chooses the lumber" {
  expect design_after(deck, "t↓↓→→ ↓↓ ↓↓↓↓↓↓8\r←← ↓ ").materials == Materials {
    joist: :two_by_ten,
    spacing: :twenty_four,
    beam: :double_eight,
    post: :four_by_four,
    post_length: 96,
    stock: [120, 144, 168, 192],
  }
}

test "a figure that's out of range is refused" {
  keys = each("t23\"\r", "t201\r", "t→→→201\r", "{to_posts}→→0\r", "{to_posts}→→25\r")
  expect screen_after(deck, keys).contains("That has to be from")
    and design_after(deck, keys) == deck
}

test "the plan says that it's on sample figures until both rows in use are the user's" {
  expect screen_after(deck, "t↓→12\r{escape}").contains("Sample spans")
  expect not screen_after(deck, "t↓→12↓↓↓↓8\r{escape}").contains("Sample spans")
}
