import json
import random
import ./decks { marked_deck, worked_deck }
import ./design { Design }
import ./framing { frame }
import ./inches
import ./inspection
import ./job
import ./materials { Materials }
import ./plan { Plan }
import ./report
import ./run { Limits }
import ./samples { deck, plain_deck, rect, with_area, with_marked }
import ./span_table { JoistRow }
import ./svg_plan
import ./user { User, design_after, escape, own_figures, screen_after, unused_figures }

const to_posts = "t" + "↓".repeat(10)

const row_titles: List<Text> = [
  "2x6", "2x8", "2x10", "2x12", "2-2x8", "2-2x10", "2-2x12", "3-2x8", "3-2x10", "3-2x12",
]

test "the whole table fits on 80 by 24" {
  screen = screen_after(deck, "t")
  expect screen.contains("Stock") and screen.contains("more overhang") and not screen.contains("…")
  expect screen.contains("* marks a sample") and screen.contains(hint)
}

test "a figure is entered by Enter or by moving on, and the deck is framed to it" {
  design = design_after(deck, "t↓→7'6→→10\"\r")
  expect design.spans.joist_limits(design.materials) == Limits { span: 90, overhang: 10 }
  expect screen_after(design, "").contains("4  2x10 x 16'")
}

test "Space chooses the lumber" {
  expect design_after(deck, "t↓↓→→ ↓↓ ↓↓↓↓↓↓8\r←← ↓ ").materials == Materials {
    joist: :two_by_ten,
    spacing: :twenty_four,
    beam: :double_eight,
    post: :four_by_four,
    post_length: 96,
    stock: [120, 144, 168, 192],
  }
}

test "a figure that's out of range is refused" {
  keys = each("t23\"\r", "t201\r", "t→→→201\r", "{to_posts}→→0\r", "{to_posts}→→25\r")
  expect screen_after(deck, keys).contains("That has to be from")
    and design_after(deck, keys) == deck
}

test "each figure goes into its own place in the table, and is shown there" {
  for row in 0..10 {
    for column in 0..if row < 4 { 6 } else { 10 } {
      var spans = copy deck.spans
      match (row < 4, column) {
        (true, 3) => spans.joists[row].overhang = 307
        (true, 4) => spans.boxes[row].header = 307
        (true, 5) => spans.boxes[row].trimmer = 307
        (true, _) => spans.joists[row].spans[column] = 307
        (false, 9) => spans.beams[row - 4].overhang = 307
        (false, _) => spans.beams[row - 4].spans[column] = 307
      }

      var user = User.new(Design {})
      screen = user.press("t{"↓".repeat(row)}{"→".repeat(column)}25'7\r")
      expect user.app.editor.design == Design { spans }
      expect screen.lines().filter(line => line.contains("25'7")) is [line]
        and line.words().first() == row_titles[row]
        and line.words().get(column + 1) == `25'7"`
    }
  }
}

test "the columns are headed by the spacings and the loads that they're used for" {
  headings = screen_after(deck, "t").lines().filter(line => line.contains("overhang"))
  expect headings.map(line => line.words().list().join(" "))
    == [`12" 16" 24" overhang header trimmer`, "6' 8' 10' 12' 14' 16' 18' 24' more overhang"]
}

test "a figure at the very end of its range is taken" {
  keys = each("t2\r", "t200\r", "t→→→0\r", "t→→→200\r", "{to_posts}→→1\"\r", "{to_posts}→→24\r")
  expect design_after(deck, keys) != deck
}

// Whether there's a warning on the screen, in plan.svg and in lumber.txt.
fn sample_warnings(design: Design) -> List<Bool> {
  plan = Plan.new(design)
  [
    screen_after(design, "").contains("Sample spans"),
    svg_plan.draw(plan).contains("sample spans"),
    report.lines(plan).any(line => line.contains("sample spans")),
  ]
}

test "entering figures that the deck doesn't use leaves the warning about samples" {
  expect sample_warnings(design_after(deck, unused_figures)) == [true, true, true]
}

test "the warning goes with the last figure in use, even if they all equal the samples" {
  var user = User.new(deck)
  expect user.press("t↓→11'6→→2↓↓↓↓7'3\r{escape}").contains("Sample spans")
  expect not user.press("t→→→→→→1'6\r{escape}").contains("Sample spans")
  expect user.press("u").contains("Sample spans")
  expect not user.press("r").contains("Sample spans")

  reopened = json.decode_saved<Design>(job.encode(user.app.editor.design))
  expect sample_warnings(reopened) == [false, false, false]
  expect Plan.new(reopened).members == Plan.new(deck).members
}

test "the warning comes back if the deck comes to use another sample" {
  own = design_after(deck, own_figures)
  expect sample_warnings(own) == [false, false, false]

  shallower = design_after(own, "o10↓16→\r")
  expect frame(shallower).beams.map(beam => beam.y) == [110]
  expect sample_warnings(shallower) == [true, true, true]
  expect sample_warnings(design_after(shallower, "t↓↓↓↓↓→→8\r")) == [false, false, false]
}

test "boxing a notch brings the warning back, until both the header and the trimmer are entered" {
  boxed = with_marked(design_after(deck, own_figures), rect(72, 48, 108, 84))
  (header, trimmer) = ("t↓→→→→4\r", "t↓→→→→→11\r")
  expect sample_warnings(design_after(boxed, each("", header, trimmer))) == [true, true, true]
  expect sample_warnings(design_after(boxed, "{header}→11\r")) == [false, false, false]
  expect sample_warnings(design_after(boxed, "{header}→11\ru")) == [true, true, true]
}

test "in a job with no record of what was entered, a figure that isn't the sample is the user's" {
  (overhang, warns) = each((12, false), (18, true))
  var design = copy deck
  design.spans.joists[1] = JoistRow { spans: [156, 132, 114], overhang: 18 }
  design.spans.beams[1].spans[3] = 84
  design.spans.beams[1].overhang = overhang

  older = json.encode(design).replace(`,"confirmed":[]`, "")
  expect not older.contains("confirmed")
  expect sample_warnings(json.decode_saved<Design>(older)) == [warns, warns, warns]
}

// Reads the design back from what was saved for it before notches could be boxed.
fn from_older_job(design: Design) -> Design {
  saved = json.encode(design).replace(`,"is_marked":false`, "")
  (before, some(rest)) = saved.cut_text(`"boxes":`) else panic("they're saved")
  json.decode_saved<Design>(before + (rest.cut_text("],").1 else panic("they end")))
}

test "an older job with a notch has its members, and warns just if it did before" {
  (keys, warns) = each(("", true), ("{own_figures}←←←←←←←←←10→9→8\r", false))
  design = design_after(with_area(deck, :notch, rect(72, 48, 108, 84)), keys)
  expect from_older_job(design) == design and frame(design).posts().size == 7
  expect sample_warnings(from_older_job(design)) == [warns, warns, warns]
}

test "a job that was saved with no header or trimmer figures gets them as samples" {
  older = from_older_job(deck)
  rows = screen_after(older, "t").lines().filter(line => line.starts_with("2x")).first_items(4)
  expect rows.map(line => line.words().list().last_items(2).join(" "))
    == ["*3' *8'", "*4' *11'", "*5' *13'", "*6' *15'"]
  expect older == deck and not older.spans.has_own_figure()
}

test "Space on a header or a trimmer chooses that size of joist" {
  chosen = design_after(deck, "t↓↓→→→→{each("", "→")} ")
  expect chosen == Design { ..deck, materials: Materials { joist: :two_by_ten } }
}

// A figure's row and column on the screen.
type Place = (Int, Int)

fn length_at(design: Design, place: Place) -> Int {
  match place {
    (0..=3, 3) => design.spans.joists[place.0].overhang
    (0..=3, 4) => design.spans.boxes[place.0].header
    (0..=3, 5) => design.spans.boxes[place.0].trimmer
    (0..=3, column) => design.spans.joists[place.0].spans[column]
    (row, 9) => design.spans.beams[row - 4].overhang
    (row, column) => design.spans.beams[row - 4].spans[column]
  }
}

fn all_places() -> List<Place> {
  List.filled_by(100, i => (i / 10, i % 10)).filter(((row, column)) => row >= 4 or column <= 5)
}

fn used_places(design: Design) -> List<Place> {
  (chosen, framing) = (design.materials, frame(design))
  (joist, beam) = (Int(chosen.joist), 4 + Int(chosen.beam))
  whole = inspection.without_boxed(design, framing)
  read = framing.beams.map(laid => (beam, inspection.column_of(whole, laid)))
  var boxes = List<Place>()
  if not framing.openings.is_empty() { boxes = [(joist, 4), (joist, 5)] }
  Set.of(read + boxes + [(joist, Int(chosen.spacing)), (joist, 3), (beam, 9)]).keys()
}

// Returns the figures whose text and style on the table's screen pass the check.
fn places_shown(edit user: User, is_wanted: fn(Str, Style) -> Bool) -> List<Place> {
  lines = user.look()
    .runs()
    .map(runs => runs.flat_map(run => run.text.words().map(word => ("{word}", run.style))))
  all_places().filter(((row, column)) => {
    words = lines.first_where(line => line.size > 0 and line[0].0 == row_titles[row])
      else panic("the row isn't shown")
    is_wanted(words[column + 1].0, words[column + 1].1)
  })
}

fn marked(edit user: User) -> List<Place> {
  places_shown(edit user, (text, _) => text.starts_with("*"))
}

fn highlighted(edit user: User) -> List<Place> {
  places_shown(edit user, (_, style) => style.bold and style.color is :green)
}

test "the samples are marked, and just the figures that the deck uses are highlighted" {
  var user = User.new(deck)
  _ = user.press(unused_figures)
  expect marked(edit user) == all_places().filter(place => place != (1, 2) and place != (5, 8))
  expect highlighted(edit user) == [(1, 1), (1, 3), (5, 3), (5, 9)]
}

test "the header and the trimmer are in use only while a notch is boxed" {
  (tree, on_the_beam) = (rect(72, 48, 108, 84), rect(72, 100, 108, 136))
  (design, is_used) = each(
    (with_marked(deck, tree), true),
    (with_area(deck, :notch, tree), false),
    (with_marked(deck, on_the_beam), false),
  )
  var user = User.new(design)
  _ = user.press("t")
  expect highlighted(edit user).filter(((row, column)) => row < 4 and column > 3).size
    == if is_used { 2 } else { 0 }
  expect highlighted(edit user).has((1, each(4, 5))) == is_used
}

test "until there's a deck, the beam's whole row is highlighted" {
  var user = User.new(Design {})
  _ = user.press("t")
  expect highlighted(edit user) == [(1, 1), (1, 3)] + List.filled_by(10, column => (5, column))
}

fn press_at(edit user: User, place: Place, keys: Str) {
  user.app.field = table_form.rows[place.0].fields[place.1]
  _ = user.press(keys)
}

test "whatever is entered, chosen or undone, a deck warns just if it uses a figure that wasn't" (
  seed: u32,
) {
  var rng = random.new(seed)
  var user =
    User.new(Design { ..each(worked_deck(seed), marked_deck(seed)), spans: span_table.sample })
  if user.app.editor.plan.members.is_empty() { return }
  _ = user.press("t")

  // What has been entered as of each step that can be undone or redone.
  var history: List<List<Place>> = [[]], now = 0
  for _ in 0..14 {
    (before, action) = (copy user.app.editor.design, rng.below(12))
    var entered = copy history[now]
    anywhere = rng.choice(all_places()) else panic("there are figures")
    wanted = rng.choice(used_places(before).filter(place => not entered.has(place))) else anywhere
    match action {
      0 => {
        _ = user.press("u")
        now = max(now - 1, 0)
      }
      1 => {
        _ = user.press("r")
        now = min(now + 1, history.size - 1)
      }
      2 => press_at(edit user, anywhere, " ")
      else => {
        place = if action == 3 { anywhere } else { wanted }
        length = length_at(Design {}, place) + [0, 0, 1][rng.below(3)]
        press_at(edit user, place, "{inches.show(length)}\r")
        entered.push_unique(place)
      }
    }

    design = user.app.editor.design
    if action > 1 and (design != before or entered != history[now]) {
      history = history[..now + 1] + [entered]
      now += 1
    }

    reopened = json.decode_saved<Design>(job.encode(design))
    uses_sample = used_places(design).any(place => not history[now].has(place))
    expect sample_warnings(reopened) == [uses_sample, uses_sample, uses_sample]
    expect marked(edit user) == all_places().filter(place => not history[now].has(place))
    expect highlighted(edit user) == used_places(design).sorted()
  }
}
