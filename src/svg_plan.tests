import ./decks { Sketch, aligned_deck, crowded_deck, marked_deck, worked_deck }
import ./design { Design }
import ./inspection
import ./materials { BeamSize }
import ./posts
import ./samples { at, deck, plain_deck, rect, with_area, with_marked }
import ./user { design_after }

fn layer_text(svg: Str, name: Str) -> Text {
  rest = svg.cut_text("<g id='{name}'").1 else panic("there's no such layer")
  rest.cut_text("</g>").0
}

test "each member is drawn and marked once, on its own layer" (sketch: Sketch) {
  plan = Plan.new(sketch.design())
  svg = draw(plan)
  for layer in [Layer.joists, Layer.beams, Layer.posts] {
    text = layer_text(svg, layer.name)
    members = plan.members.filter(member => layer_of(member.role) == layer)
    expect text.count("<rect") == members.size
    expect members.all(member => text.count(">{member.mark()}<") == 1)
  }
}

test "a span beyond the table is red from post to post" {
  by_hand = posts.by_hand(deck)
  expect not draw(Plan.new(by_hand)).contains(beyond_table_color)

  svg = draw(Plan.new(posts.released(by_hand, at(96, 132))))
  expect svg.count(beyond_table_color) == 1
  expect svg.contains("<rect x='36' y='522' width='696' height='12' fill='{beyond_table_color}'")
}

test "posts are measured from the deck's left edge" {
  design = with_area(plain_deck(216, 144), :notch, rect(0, 0, 24, 144))
  expect layer_text(draw(Plan.new(design)), "dimensions")
    .replace("&#39;", "'")
    .contains(">8', 11'<")
}

// A rectangle's left, top, width and height, in quarter inches.
type Bounds = (Int, Int, Int, Int)

data Shape { place: Bounds, fill: Text }

const red = "#e00000"
const purple = "#a020c0"

fn attribute(tag: Str, name: Str) -> Text {
  rest = tag.cut_text(" {name}='").1 else panic("there's no such attribute")
  rest.cut('\'').0
}

fn number(tag: Str, name: Str) -> Int {
  attribute(tag, name).to_int() else panic("it isn't a number")
}

fn shapes_in(svg: Str) -> List<Shape> {
  svg.lines().filter(tag => tag.starts_with("<rect")).map(tag => Shape {
    place: (number(tag, "x"), number(tag, "y"), number(tag, "width"), number(tag, "height")),
    fill: attribute(tag, "fill"),
  })
}

fn red_places(design: Design) -> List<Bounds> {
  shapes_in(draw(Plan.new(design))).filter(shape => shape.fill == red).map(shape => shape.place)
}

// Where a board of this breadth lies, if it's centered on the line.
fn along(line: Segment, breadth: Int) -> Bounds {
  (x, y, length) = (4 * line.from.x, 4 * line.from.y, 4 * line.length())
  if length == 0 { return (x - breadth / 2, y - breadth / 2, breadth, breadth) }
  if line.from.x == line.to.x { return (x - breadth / 2, y, breadth, length) }
  (x, y - breadth / 2, length, breadth)
}

test "a header's plies lie side by side, and a trimmer beside its joist, in a color of their own" {
  plan = Plan.new(with_marked(deck, rect(72, 48, 108, 84)))
  text = layer_text(draw(plan), "joists")
  doubled = shapes_in(text).filter(shape => shape.fill == color_of(:trimmer))
  expect doubled.map(shape => shape.place)
    == [186, 192, 330, 336].map(y => (288, y, 144, 6)) + [(279, 0, 6, 528), (435, 0, 6, 528)]
  for mark in ["N1", "N2", "N3", "N4", "T1", "T2"] { expect text.count(">{mark}<") == 1 }
}

test "a notch against the wall, with its one header, doesn't upset the plies of the next" {
  plan = Plan.new(design_after(Design {}, "o12↓16→\r14←12↑n3→2↓\rb4→2↓n3→3↓\rb"))
  expect report.lines(plan)
    .has("36 pieces: 2 ledgers, 18 joists, 1 rim, 6 notch headers, 4 trimmers, 2 beams, 3 posts")

  text = layer_text(draw(plan), "joists")
  (shapes, marks) = (shapes_in(text), marks_in(text).map(mark => mark.0))
  places = Map.of_pairs(List.filled_by(marks.size, i => (marks[i], shapes[i].place)))
  expect [1, 2, 3, 4, 5, 6].map(n => places.get("N{n}")?.1 else -1) == [90, 96, 186, 192, 330, 336]
  expect [1, 2, 3, 4].map(n => places.get("T{n}")?.0 else -1) == [87, 243, 423, 579]
}

// Returns each mark on the layer, with the middle of its baseline.
fn marks_in(layer: Str) -> List<(Text, Int, Int)> {
  layer.lines().filter(tag => tag.starts_with("<text")).map(tag => {
    rest = tag.cut('>').1 else panic("it's a whole tag")
    ("{rest.cut('<').0}", number(tag, "x"), number(tag, "y"))
  })
}

fn brackets_in(layer: Str) -> List<Text> {
  layer.lines().filter(tag => tag.starts_with("<polyline")).map(tag => attribute(tag, "points"))
}

test "lapped plies lie side by side, and each has a row of marks that shows its splices" {
  text = layer_text(draw(Plan.new(plain_deck(240, 144))), "beams")
  expect shapes_in(text).map(shape => shape.place)
    == [(0, 522, 628, 6), (0, 528, 332, 6), (332, 528, 628, 6), (628, 522, 332, 6)]
  expect marks_in(text) == [("B1", 312, 498), ("B2", 164, 511), ("B3", 644, 511), ("B4", 792, 498)]
  expect brackets_in(text) == [
    "2,493 2,500 626,500 626,493",
    "2,506 2,513 330,513 330,506",
    "334,506 334,513 958,513 958,506",
    "630,493 630,500 958,500 958,493",
  ]
}

test "a second ply is drawn between the first and the third" {
  var design = plain_deck(288, 144)
  design.materials.beam = :triple_ten
  places = shapes_in(layer_text(draw(Plan.new(design)), "beams")).map(shape => shape.place)
  expect [519, 525, 531].map(y => places.filter(place => place.1 == y).map(place => place.2 / 4))
    == [[188, 100], [99, 189], [188, 100]]
}

test "a beam in one piece has its marks in one row" {
  text = layer_text(draw(Plan.new(deck)), "beams")
  expect shapes_in(text).map(shape => shape.place) == [(0, 522, 768, 6), (0, 528, 768, 6)]
  expect marks_in(text) == [("B1", 369, 511), ("B2", 399, 511)] and brackets_in(text) == []
}

test "the marks of a plain deck's beam are clear of each other, however it's lapped" (
  width: u8,
  beam: BeamSize,
) {
  var design = plain_deck(2 * Int(width) + 96, 144)
  (design.materials.beam, design.materials.stock) = (beam, [each(96, 144, 192, 288)])
  marks = marks_in(layer_text(draw(Plan.new(design)), "beams"))
  for i, (mark, x, y) in marks {
    for (_, other_x, other_y) in marks[..i] {
      expect (x - other_x).abs() >= 8 * mark.size or (y - other_y).abs() >= 11
    }
  }
}

test "a joist's span, and each kind of overhang, is red from one inch past the table" {
  // Its joists span 132 and overhang 12, and its beam overhangs 9.
  var design = posts.by_hand(deck)
  design.spans.joists[1].spans[1] = 132
  design.spans.joists[1].overhang = 12
  design.spans.beams[1].overhang = 9
  expect red_places(design) == []

  design.spans.joists[1].spans[1] = 131
  expect red_places(design) == List.filled_by(13, i => (64 * i - 3, 0, 6, 528))

  design.spans.joists[1].spans[1] = 132
  design.spans.joists[1].overhang = 11
  expect red_places(design) == List.filled_by(13, i => (64 * i - 3, 528, 6, 48))

  design.spans.joists[1].overhang = 12
  design.spans.beams[1].overhang = 8
  expect red_places(design) == [(0, 522, 36, 12), (732, 522, 36, 12)]
}

test "on any deck, just what's beyond the table is red, and nothing covers it" (seed: u32) {
  plan = Plan.new(each(worked_deck(seed), marked_deck(seed)))
  expected = inspection.lines_beyond_table(plan.design, plan.framing)
    .map(line => along(line, if line.from.x == line.to.x { 6 } else { 12 }))
  shapes = shapes_in(draw(plan))
  painted = shapes.filter(shape => shape.fill == red)
  expect painted.map(shape => shape.place).sorted() == expected.sorted()
  expect shapes.last_items(painted.size) == painted
}

test "every other fault is purple, on a layer apart from the members" (seed: u32) {
  plan = Plan.new(each(worked_deck(seed), marked_deck(seed), crowded_deck(seed)))
  warnings = plan.faults.filter(fault => not fault.is_beyond_table())
  expected = warnings.flat_map(fault => fault.places).map(place => match place {
    :line(line) => along(line, if line.from.y == line.to.y { 12 } else { 6 })
    :timber(timber) => {
      (x, y, width, height) = along(timber.line, 6)
      (x + timber.offset, y, width, height)
    }
    :area(Rect { x, y }) => (4 * x.from, 4 * y.from, 4 * x.length(), 4 * y.length())
  })

  painted = shapes_in(layer_text(draw(plan), "faults")).filter(shape => shape.fill == purple)
  expect painted.map(shape => shape.place) == expected
}

test "whatever can't be built is purple, and named in both files" (seed: u32) {
  plan = Plan.new(crowded_deck(seed))
  (svg, list) = (draw(plan), report.lines(plan))
  painted = shapes_in(layer_text(svg, "faults")).filter(shape => shape.fill == purple)
  for collision in inspection.collisions(plan.design, plan.framing) {
    expect layer_text(svg, "notes").contains(collision.name)
    expect list.any(line => line.contains(collision.name))
    for place in collision.places {
      expect painted.any(shape => {
        (x, y, width, height) = shape.place
        x <= 4 * place.x <= x + width and y <= 4 * place.y <= y + height
      })
    }
  }
}

fn area_of(shape: Shape) -> Rect {
  (x, y, width, height) = shape.place
  rect(x, y, x + width, y + height)
}

test "wherever two joists or trimmers are drawn in each other's space, that's purple" (seed: u32) {
  plan = Plan.new(aligned_deck(seed))
  svg = draw(plan)
  painted = shapes_in(svg).filter(shape => shape.fill == purple).map(shape => area_of(shape))
  shapes = shapes_in(layer_text(svg, "joists"))
  var boards = List<Rect>()
  for i, member in plan.members.filter(member => layer_of(member.role) is :joists) {
    if member.role is not :joist | :trimmer { continue }
    for shared in boards.filter_map(other => other.shared(area_of(shapes[i]))) {
      expect painted.any(paint => paint.x.covers(shared.x) and paint.y.covers(shared.y))
      expect layer_text(svg, "notes").contains(" clash")
    }

    boards.push(area_of(shapes[i]))
  }
}

test "each member is drawn to scale where it lies, and inside the page" (seed: u32) {
  plan = Plan.new(each(worked_deck(seed), marked_deck(seed)))
  (svg, chosen) = (draw(plan), plan.design.materials)
  var expected = List<Bounds>(), plies_drawn = Map<Segment, Int>()
  for member in plan.members {
    var place = along(member.line, if member.role is :post { 4 * chosen.post.width } else { 6 })
    if member.role is :beam { place.1 += member.offset }
    if member.role is :notch_header {
      place.1 += 6 * (plies_drawn.get(member.line) else 0) - 3
      plies_drawn.increment(member.line)
    }

    if member.role is :trimmer {
      Segment { from, to } = member.line
      has_notch_on_right = plan.framing.openings.any(
        opening => opening.notch.x.from == from.x and from.y <= opening.notch.y.from < to.y
      )
      place.0 += if has_notch_on_right { -6 } else { 6 }
    }

    expected.push(place)
  }

  drawn = ["joists", "beams", "posts"].flat_map(name => shapes_in(layer_text(svg, name)))
  expect drawn.map(shape => shape.place) == expected

  (left, top, width, height) = shapes_in(layer_text(svg, "house"))[0].place
  expect svg.contains("viewBox=\"{left} {top} {width} {height}\"")
  for (x, y, breadth, depth) in expected {
    expect left <= x and x + breadth <= left + width and top <= y and y + depth <= top + height
  }
}

test "each post of any deck says where to dig it" (seed: u32) {
  plan = Plan.new(worked_deck(seed))
  left = plan.framing.joists.first()?.x else return
  text = layer_text(draw(plan), "dimensions").replace("&#39;", "'").replace("&quot;", `"`)
  expect text.count(", ") == plan.framing.posts().size
  for post in plan.framing.posts() {
    measures = ">{inches.show(post.x - left)}, {inches.show(post.y)}<"
    (before, some(_)) = text.cut_text(measures) else panic("a post has no measures")
    tag = before.cut_last('<').1 else panic("it's in a tag")
    expect (number(tag, "x"), number(tag, "y")) == (4 * post.x, 4 * post.y + 35)
  }
}
