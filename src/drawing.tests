import ./decks { Sketch, aligned_deck, crowded_deck, marked_deck, worked_deck }
import ./design { Design }
import ./inspection
import ./outline
import ./posts
import ./samples { at, deck, plain_deck, rect, with_area, with_marked }

fn drawn(plan: Plan, size: (Int, Int), shown: [Layer]) -> (Frame, Viewport) {
  var frame = Frame.new(size), view = Viewport.new()
  view.follow(size, plan.design.bounds(), at(0, 0))
  draw(edit frame, view, plan, shown, [])
  (frame, view)
}

fn picture(design: Design, shown: [Layer]) -> Text {
  drawn(Plan.new(design), (52, 16), shown).0.text()
}

const tree_and_stairs = with_area(
  with_area(plain_deck(288, 144), :notch, rect(224, 80, 288, 144)),
  :stairs,
  rect(16, 144, 64, 176),
)

test "a deck with a tree and stairs" {
  expect picture(tree_and_stairs, Layer.all).trim_end() == """
    ▒▒▒▒▒▒▒▒▒▒▒▒▒▒▒▒▒▒▒▒▒▒▒ HOUSE ▒▒▒▒▒▒▒▒▒▒▒▒▒▒▒▒▒▒▒▒▒▒
            ┌─┬─┬─┬─┬─┬─┬─┬─┬─┬─┬─┬─┬─┬─┬─┬─┬─┬─┐
            │ │ │ │ │ │ │ │ │ │ │ │ │ │ │ │ │ │ │
            │ │ │ │ │ │ │ │ │ │ │ │ │ │ │ │ │ │ │
            │ │ │ │ │ │ │ │ │ │ │ │ │ │ │ │ │ │ │
            │ │ │ │ │ │ │ │ │ │ │ │ │ │ │ │ │ │ │
        12' │ │ │ │ │ │ │ │ │ │ │ │ │ │ ┿■┿━┿━┿■┿ 12'
            │ │ │ │ │ │ │ │ │ │ │ │ │ │ │
            │ │ │ │ │ │ │ │ │ │ │ │ │ │ │   ♣
            ┿■┿━┿━┿━┿━◆━┿━┿━┿━◆━┿━┿━┿━┿■┿
            └─═══════─┴─┴─┴─┴─┴─┴─┴─┴─┴─┘
              ≡≡≡≡≡≡≡        24'
              ≡≡≡≡≡≡≡
    """
}

test "a boxed notch has double lines around it, on the joists layer" {
  boxed = with_marked(deck, rect(72, 48, 108, 84))
  expect picture(boxed, Layer.all).trim_end() == """
    ▒▒▒▒▒▒▒▒▒▒▒▒▒▒▒▒▒▒▒▒▒▒▒ HOUSE ▒▒▒▒▒▒▒▒▒▒▒▒▒▒▒▒▒▒▒▒▒▒
              ┌──┬─┬──┬──┬║┬──┬─║┬─┬──┬──┬─┬──┐
              │  │ │  │  │║│  │ ║│ │  │  │ │  │
              │  │ │  │  │║│  │ ║│ │  │  │ │  │
              │  │ │  │  │║│  │ ║│ │  │  │ │  │
              │  │ │  │  │║═════║│ │  │  │ │  │
              │  │ │  │  │║     ║│ │  │  │ │  │
          12' │  │ │  │  │║  ♣  ║│ │  │  │ │  │ 12'
              │  │ │  │  │║═════║│ │  │  │ │  │
              │  │ │  │  │║│  │ ║│ │  │  │ │  │
              │  │ │  │  │║│  │ ║│ │  │  │ │  │
              │  │ │  │  │║│  │ ║│ │  │  │ │  │
              ┿━■┿━┿━━┿━━┿┿┿━━■━┿┿━┿━━┿━━┿━┿━■┿
              └──┴─┴──┴──┴┴┴──┴─┴┴─┴──┴──┴─┴──┘
                             16'
    """
  expect picture(boxed, [:joists]).contains("║═════║")
}

test "a dimension keeps clear of the stairs" {
  text = picture(with_area(plain_deck(288, 144), :stairs, rect(120, 144, 168, 176)), Layer.all)
  expect text.contains("≡≡≡≡≡≡≡    24'")
}

test "a layer can be shown alone" {
  text = picture(tree_and_stairs, [:posts])
  expect text.contains("■") and not text.contains("│") and not text.contains("━")
}

const red = Color.numbered(196)
const purple = Color.numbered(171)

fn cells_in(wanted: Color, frame: Frame) -> Set<(Int, Int)> {
  var cells = Set<(Int, Int)>()
  for row, runs in frame.runs() {
    colors = runs.flat_map(run => List.filled(run.text.char_count(), run.style.color))
    for column, color in colors {
      if color == wanted { cells.add((column, row)) }
    }
  }

  cells
}

fn cells_under(lines: [Segment], view: Viewport) -> Set<(Int, Int)> {
  var cells = Set<(Int, Int)>()
  for line in lines {
    for x in line.from.x..=line.to.x {
      for y in line.from.y..=line.to.y { cells.add(view.cell(at(x, y))) }
    }
  }

  cells
}

fn expect_red_just_beyond_table(design: Design, shown: [Layer]) {
  plan = Plan.new(design)
  (frame, view) = drawn(plan, (70, 24), shown)
  expect cells_in(red, frame)
    == cells_under(inspection.lines_beyond_table(design, plan.framing), view)
}

test "just what's beyond the table is red, whichever layers are shown" (
  sketch: Sketch,
  joist_cut: u8,
  beam_cut: u8,
  shown: List<Layer>,
) {
  (joist_span, joist_overhang) = (160 - Int(joist_cut) / 2, Int(joist_cut) % 25)
  (beam_span, beam_overhang) = (110 - Int(beam_cut) / 3, Int(beam_cut) % 20)
  var design = posts.by_hand(sketch.design())
  for edit row in design.spans.joists {
    (row.spans, row.overhang) = ([joist_span; 3], joist_overhang)
  }

  for edit row in design.spans.beams { (row.spans, row.overhang) = ([beam_span; 9], beam_overhang) }
  expect_red_just_beyond_table(design, shown)
}

test "on the screen too, red goes by the row and the column of any table" (
  seed: u32,
  shown: List<Layer>,
) {
  expect_red_just_beyond_table(each(worked_deck(seed), marked_deck(seed)), shown)
}

fn faulty_cells(plan: Plan, view: Viewport) -> Set<(Int, Int)> {
  cells_under(inspection.marked_lines(plan.faults), view)
}

test "every other fault is purple, whichever layers are shown" (seed: u32, shown: List<Layer>) {
  plan = Plan.new(each(worked_deck(seed), marked_deck(seed), crowded_deck(seed)))
  (frame, view) = drawn(plan, (70, 24), shown)
  expect cells_in(purple, frame) == faulty_cells(plan, view).difference(cells_in(red, frame))
}

test "each layer shows its members where they lie, and each splice is marked" (seed: u32) {
  plan = Plan.new(each(worked_deck(seed), marked_deck(seed)))
  for layer in [Layer.joists, Layer.beams, Layer.posts] {
    (frame, view) = drawn(plan, (70, 24), [layer])
    lines = plan.members.filter(member => layer_of(member.role) == layer).map(member => member.line)
    var inked = Set<(Int, Int)>(), marked = Set<(Int, Int)>()
    for row, text in frame.text().lines() {
      for column, glyph in text.char_list() {
        if glyph != ' ' and not text.contains("HOUSE") { inked.add((column, row)) }
        if glyph == '◆' { marked.add((column, row)) }
      }
    }

    spliced = lines.filter(line => layer is :beams and lines.any(next => next.from == line.to))
    beyond = inspection.lines_beyond_table(plan.design, plan.framing)
    expect inked == cells_under(lines + beyond, view).union(faulty_cells(plan, view))
    expect marked == Set.of(spliced.map(line => view.cell(line.to)))
  }
}

test "both of two posts that collide are purple" {
  design = posts.added(posts.by_hand(deck), at(91, 132)) else panic("it's refused")
  (frame, view) = drawn(Plan.new(design), (70, 24), Layer.all)
  expect cells_in(purple, frame) == Set.of([view.cell(at(91, 132)), view.cell(at(96, 132))])
}

test "a marked notch that can't be boxed is purple, in its middle and all around" {
  notch = rect(156, 108, 192, 144)
  (frame, view) = drawn(Plan.new(with_marked(deck, notch)), (70, 24), Layer.all)
  corners = [at(156, 108), at(192, 108), at(192, 144), at(156, 144), at(156, 108)]
  around = cells_under(outline.path_sides(corners), view)
  expect cells_in(purple, frame) == around.union(Set.of([view.cell(at(174, 126))]))
}

test "a purple fault can be seen with every layer hidden" {
  design = with_area(deck, :drain, rect(90, 126, 102, 138))
  below_house = picture(design, []).lines().filter(line => not line.contains("HOUSE"))
  expect below_house.any(line => not line.is_blank())
}

test "whatever can't be built is seen in purple or red, whichever layers are shown" (
  seed: u32,
  shown: List<Layer>,
) {
  plan = Plan.new(crowded_deck(seed))
  (frame, view) = drawn(plan, (70, 24), shown)
  (colored, lines) = (cells_in(purple, frame).union(cells_in(red, frame)), frame.text().lines())
  for place in inspection.collisions(plan.design, plan.framing)
      .flat_map(collision => collision.places) {
    (column, row) = view.cell(place)
    expect colored.has((column, row))
    expect lines.get(row)?.char_list().get(column) is some(glyph) and glyph != ' '
  }
}

test "joists and trimmers that clash are purple or red, whichever layers are shown" (
  seed: u32,
  shown: List<Layer>,
) {
  plan = Plan.new(aligned_deck(seed))
  (frame, view) = drawn(plan, (70, 24), shown)
  colored = cells_in(purple, frame).union(cells_in(red, frame))
  expect colored.has_all(cells_under(inspection.joist_clashes(plan.framing), view))
}
