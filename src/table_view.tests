import ./design { Design }
import ./materials { Materials }
import ./plan { Plan }
import ./report
import ./run { Limits }
import ./samples { plain_deck }
import ./svg_plan
import ./user { User, design_after, escape, screen_after }

const deck = plain_deck(192, 144)
const to_posts = "t" + "↓".repeat(10)

const row_titles: List<Text> = [
  "2x6", "2x8", "2x10", "2x12", "2-2x8", "2-2x10", "2-2x12", "3-2x8", "3-2x10", "3-2x12",
]

test "the whole table fits on 80 by 24" {
  screen = screen_after(deck, "t")
  expect screen.contains("Stock") and screen.contains("more overhang") and not screen.contains("…")
}

test "a figure is entered by Enter or by moving on, and the deck is framed to it" {
  design = design_after(deck, "t↓→7'6→→10\"\r")
  expect design.spans.joist_limits(design.materials) == Limits { span: 90, overhang: 10 }
  expect screen_after(design, "").contains("4  2x10 x 16'")
}

test "Space chooses the lumber" {
  expect design_after(deck, "t↓↓→→ ↓↓ ↓↓↓↓↓↓8\r←← ↓ ").materials == Materials {
    joist: :two_by_ten,
    spacing: :twenty_four,
    beam: :double_eight,
    post: :four_by_four,
    post_length: 96,
    stock: [120, 144, 168, 192],
  }
}

test "a figure that's out of range is refused" {
  keys = each("t23\"\r", "t201\r", "t→→→201\r", "{to_posts}→→0\r", "{to_posts}→→25\r")
  expect screen_after(deck, keys).contains("That has to be from")
    and design_after(deck, keys) == deck
}

test "the plan says that it's on sample figures until both rows in use are the user's" {
  expect screen_after(deck, "t↓→12\r{escape}").contains("Sample spans")
  expect not screen_after(deck, "t↓→12↓↓↓↓8\r{escape}").contains("Sample spans")
}

test "each figure goes into its own place in the table, and is shown there" {
  for row in 0..10 {
    columns = if row < 4 { 3 } else { 9 }
    for column in 0..=columns {
      var spans = copy deck.spans
      match (row < 4, column < columns) {
        (true, true) => spans.joists[row].spans[column] = 307
        (true, false) => spans.joists[row].overhang = 307
        (false, true) => spans.beams[row - 4].spans[column] = 307
        (false, false) => spans.beams[row - 4].overhang = 307
      }

      var user = User.new(Design {})
      screen = user.press("t{"↓".repeat(row)}{"→".repeat(column)}25'7\r")
      expect user.app.editor.design == Design { spans }
      expect screen.lines().filter(line => line.contains("25'7")) is [line]
        and line.words().first() == row_titles[row]
        and line.words().get(column + 1) == `25'7"`
    }
  }
}

test "the columns are headed by the spacings and the loads that they're used for" {
  headings = screen_after(deck, "t").lines().filter(line => line.contains("overhang"))
  expect headings.map(line => line.words().list().join(" "))
    == [`12" 16" 24" overhang`, "6' 8' 10' 12' 14' 16' 18' 24' more overhang"]
}

test "a figure at the very end of its range is taken" {
  keys = each("t2\r", "t200\r", "t→→→0\r", "t→→→200\r", "{to_posts}→→1\"\r", "{to_posts}→→24\r")
  expect design_after(deck, keys) != deck
}

// Whether there's a warning on the screen, in plan.svg and in lumber.txt.
fn sample_warnings(design: Design) -> List<Bool> {
  plan = Plan.new(design)
  [
    screen_after(design, "").contains("Sample spans"),
    svg_plan.draw(plan).contains("sample spans"),
    report.lines(plan).any(line => line.contains("sample spans")),
  ]
}

// Enters 9' for a 2x8 at 24", and 3' for a 2-2x10 under "more".
const unused_figures = "t↓→→9↓↓↓↓→→→→→→3\r"

test "entering figures that the deck doesn't use leaves the warning about samples" {
  expect sample_warnings(design_after(deck, unused_figures)) == [true, true, true]
}
