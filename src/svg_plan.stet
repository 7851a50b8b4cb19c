// Draws a plan to scale as an SVG file, with a layer for each Layer and a mark on each member.
import markup
import ./design { Area }
import ./faults { Fault, Place }
import ./geometry { Point, Rect, Segment }
import ./layers { Dimension, Layer, layer_of }
import ./members { Member, Role }
import ./plan { Plan }
import ./report
import ./inches
import ./timber { ply_offset, quarters_per_inch, thickness }

// The file's units are those of a piece's thickness and offset.
const unit = quarters_per_inch
const margin = 120
const line_height = 24
const least_width = 760

pub const beyond_table_color = "#e00000"
const warning_color = "#a020c0"
const ink_color = "#222222"

table color_of(role: Role) -> Str {
  :joist                    => "#d9b57c"
  :ledger or :rim           => "#b98a48"
  :stair_header             => "#e0c020"
  :notch_header or :trimmer => "#e8892c"
  :beam                     => "#6f9fd8"
  :post                     => "#333333"
}

// A rectangle in the file's units.
type Patch { corner: Point, width: Int, height: Int }

pub fn draw(plan: Plan) -> Text {
  bounds = scaled_rect(plan.design.bounds())
  notes = caption(plan)
  (left, top) = (bounds.corner.x - margin, -margin / 2)
  notes_top = bounds.height + margin / 2 + line_height
  width = max(bounds.width + 2 * margin, least_width)
  height = notes_top + notes.size * line_height - top

  house = Patch { corner: Point { x: left, y: top }, width, height: -top }
  shapes = [
    patch(Patch { ..house, height }, "#ffffff"),
    patch(house, "#dddddd"),
    label(scaled(Point { x: plan.design.bounds().middle().x, y: -6 }), "HOUSE", 18),
  ]
  groups = Layer.all.map(layer => group(layer.name, layer_shapes(plan, layer)))
  faults =
    plan.faults.sorted_by(fault => fault.is_beyond_table()).flat_map(fault => fault_shapes(fault))
  note_lines = List.filled_by(notes.size, i => {
    label(
      Point { x: left + line_height, y: notes_top + i * line_height },
      notes[i],
      16,
      anchor: "start",
    )
  })

  file: Html = """
    <svg xmlns="http://www.w3.org/2000/svg" xmlns:inkscape="http://www.inkscape.org/namespaces/inkscape"
      viewBox="{left} {top} {width} {height}" font-family="sans-serif">
    {group("house", shapes)}{groups}{group("faults", faults)}{group("notes", note_lines)}</svg>
    """
  "{file.text()}\n"
}

fn caption(plan: Plan) -> List<Text> {
  var notes: List<Text> = [
    plan.design.materials.summary(),
    "Each post is measured from the deck's left edge, and then from the wall.",
  ]
  if plan.uses_sample() { notes.push(report.sample_warning) }
  notes + plan.findings().map(finding => finding.text)
}

fn layer_shapes(plan: Plan, layer: Layer) -> List<Html> {
  match layer {
    :deck => plan.framing.bays.map(bay => patch(scaled_rect(bay), "#faf3e3"))
      + plan.design.areas.flat_map(area => area_shapes(area))
    :joists | :beams | :posts => {
      lapped = lapped_lines(plan)
      plan.members
        .filter(member => layer_of(member.role) == layer)
        .flat_map(member => member_shapes(plan, member, lapped))
    }
    :dimensions => layers.dimensions(plan.design).map(dimension => dimension_label(dimension))
      + post_labels(plan)
  }
}

fn area_shapes(area: Area) -> List<Html> {
  color = match area.kind {
    :notch => "#e2f0d9"
    :stairs => "#f3e9b5"
    :drain => "#bfe6ea"
  }

  [patch(scaled_rect(area.rect), color), label(scaled(area.rect.middle()), area.kind.name, 14)]
}

// Returns the lines of the pieces of beam whose ends aren't those of the piece beside them.
fn lapped_lines(plan: Plan) -> Set<Segment> {
  pieces = plan.members.filter(member => member.role is :beam)
  var lines = Set<Segment>()
  for line, alike in pieces.group_by(piece => piece.line) {
    if alike.size < plan.design.materials.beam.plies { lines.add(line) }
  }

  lines
}

fn member_shapes(plan: Plan, member: Member, lapped: Set<Segment>) -> List<Html> {
  chosen = plan.design.materials
  breadth = if member.role is :post { chosen.post.width * unit } else { thickness }
  shape = board(member.line, breadth, member.offset)
  var mark_at = scaled(member.line.middle()), brackets = List<Html>()
  match member.role {
    :post => mark_at.y += shape.height / 2 + 11
    :beam if lapped.has(member.line) => {
      // Each ply has a row of marks, and a bracket shows the ends that the posts hide.
      outermost = ply_offset(chosen.beam.plies - 1, chosen.beam.plies)
      mark_at.y -= 17 + (outermost - member.offset) / thickness * 13
      brackets.push(bracket(shape, mark_at.y + 2))
    }
    :beam => mark_at = mark_at.plus(Point { x: member.offset * 5, y: -17 })
    :notch_header => mark_at.y += member.offset.sign() * 13 + 4
    :trimmer =>
      mark_at = scaled(member.line.from).plus(Point { x: member.offset.sign() * 22, y: 40 })
    :stair_header if member.line.is_along_wall() => mark_at.y += 16
    :stair_header => mark_at.x -= 18
    // Staggered, since a joist on an edge may be right beside the next one.
    :joist => mark_at = mark_at.plus(Point { x: 16, y: member.number % 2 * 14 })
    :ledger => mark_at.y -= 7
    // Off center, where there's often a post with labels of its own.
    :rim => mark_at = mark_at.minus(Point { x: member.length * unit / 12, y: 7 })
  }

  [patch(shape, color_of(member.role), outline: ink_color), label(mark_at, member.mark(), 11)]
    + brackets
}

fn dimension_label(dimension: Dimension) -> Html {
  clearance = Point { x: dimension.outward.x * 68, y: dimension.outward.y * 32 + 7 }
  label(scaled(dimension.at).plus(clearance), dimension.text, 20)
}

// Says where to dig, from the deck's left edge and from the wall.
fn post_labels(plan: Plan) -> List<Html> {
  left = plan.framing.bays.map(bay => bay.x.from).min() else return []
  plan.framing.posts().map(post => {
    below_mark = scaled(post).plus(Point { x: 0, y: 35 })
    label(below_mark, "{inches.show(post.x - left)}, {inches.show(post.y)}", 10)
  })
}

fn fault_shapes(fault: Fault) -> List<Html> {
  color = if fault.is_beyond_table() { beyond_table_color } else { warning_color }
  fault.places.map(place => patch(place_shape(place), color))
}

fn place_shape(place: Place) -> Patch {
  match place {
    :line(line) => board(line, if line.is_along_wall() { 2 * thickness } else { thickness })
    :timber(timber) => board(timber.line, thickness, timber.offset)
    :area(rect) => scaled_rect(rect)
  }
}

fn scaled(point: Point) -> Point { Point { x: point.x * unit, y: point.y * unit } }

fn scaled_rect(rect: Rect) -> Patch {
  Patch {
    corner: scaled(rect.near_corner()),
    width: rect.x.length() * unit,
    height: rect.y.length() * unit,
  }
}

// Gives a line some breadth, and moves it sideways by `offset`. A single point becomes a square.
fn board(line: Segment, breadth: Int, offset: Int = 0) -> Patch {
  (from, to) = (scaled(line.from), scaled(line.to))
  var shape = Patch { corner: from, width: to.x - from.x, height: to.y - from.y }
  if shape.width == 0 {
    (shape.corner.x, shape.width) = (from.x + offset - breadth / 2, breadth)
  }

  if shape.height == 0 {
    (shape.corner.y, shape.height) = (from.y + offset - breadth / 2, breadth)
  }

  shape
}

fn patch(shape: Patch, color: Str, outline: Str = "none") -> Html {
  Patch { corner, width, height } = shape
  "<rect x='{corner.x}' y='{corner.y}' width='{width}' height='{height}' fill='{color}' stroke='{outline}'/>\n"
}

// Draws a thin line at `y`, as wide as the shape, with its ends turned up.
fn bracket(shape: Patch, y: Int) -> Html {
  (left, right) = (shape.corner.x + 2, shape.corner.x + shape.width - 2)
  "<polyline points='{left},{y - 7} {left},{y} {right},{y} {right},{y - 7}' fill='none' stroke='{color_of(:beam)}'/>\n"
}

fn label(at: Point, text: Str, size: Int, anchor: Str = "middle") -> Html {
  "<text x='{at.x}' y='{at.y}' font-size='{size}' text-anchor='{anchor}'>{text}</text>\n"
}

fn group(name: Str, shapes: [Html]) -> Html {
  "<g id='{name}' inkscape:groupmode='layer' inkscape:label='{markup.attribute_text(name)}'>\n{shapes}</g>\n"
}
