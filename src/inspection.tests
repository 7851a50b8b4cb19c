// Inspects a framing by where its members lie, and takes nothing that it says of itself on trust.
import ./design { Design }
import ./faults { Fault }
import ./framing { Beam, Framing, Joist, frame }
import ./geometry { Interval, Point, Rect, Segment }
import ./opening { Opening }

// Whether there's deck at the middle of the square inch that starts at (x, y).
pub fn is_decked(design: Design, x: Int, y: Int) -> Bool {
  corners = design.outline?.corners else return false
  var is_inside = false
  for i in 1..corners.size {
    (a, b) = (corners[i - 1], corners[i])
    if a.x <= x and min(a.y, b.y) <= y < max(a.y, b.y) { is_inside = not is_inside }
  }

  is_inside
    and not design.areas.any(
      area => area.kind is not :drain
        and area.rect.x.from <= x < area.rect.x.to
        and area.rect.y.from <= y < area.rect.y.to
    )
}

// Every edge of the deck is in line with one of these.
pub fn landmarks(design: Design) -> List<Point> {
  corners = design.outline?.corners else return []
  corners + design.areas.flat_map(area => [area.rect.near_corner(), area.rect.far_corner()])
}

// The ledger and beams that really cross under this joist, and the headers that it hangs from.
pub fn supports_under(framing: Framing, joist: Joist) -> List<Int> {
  ledgers = framing.ledgers.filter(ledger => ledger.along.has(joist.x)).map(_ => 0)
  beams = framing.beams.filter(beam => beam.run.extent.has(joist.x)).map(beam => beam.y)
  headers = framing.openings
    .filter(opening => opening.notch.x.from < joist.x < opening.notch.x.to)
    .flat_map(opening => [opening.notch.y.from, opening.notch.y.to])
  (ledgers + beams + headers).filter(y => joist.run.extent.has(y)).sorted()
}

pub fn expect_sound(design: Design, framing: Framing) {
  for joist in framing.joists {
    expect supports_under(framing, joist) == joist.run.supports and joist.run.supports.size >= 2
    for y in joist.run.extent.from..joist.run.extent.to {
      expect is_decked(design, joist.x - 1, y) or is_decked(design, joist.x, y)
    }
  }

  for beam in framing.beams {
    for x in beam.run.extent.from..beam.run.extent.to {
      expect is_decked(design, x, beam.y - 1) or is_decked(design, x, beam.y)
    }
  }
}

// Wherever there's deck, there's a joist on each side, and they're within the spacing.
pub fn expect_covered(design: Design, framing: Framing) {
  corners = landmarks(design)
  for y in corners.flat_map(corner => [corner.y - 1, corner.y]) {
    lines = framing.joists
      .filter(joist => joist.run.extent.from <= y < joist.run.extent.to)
      .map(joist => joist.x)
    for x in corners.flat_map(corner => [corner.x - 1, corner.x]) + lines {
      if not is_decked(design, x, y) { continue }
      expect lines.last_where(line => line <= x) is some(left)
        and lines.first_where(line => line > x) is some(right)
        and right - left <= design.materials.spacing.inches
    }
  }
}

// Two beams that are in line have more than 4 feet between them, or somewhere with no deck.
pub fn expect_unbroken(design: Design, framing: Framing) {
  for left in framing.beams {
    for right in framing.beams {
      (y, from, to) = (left.y, left.run.extent.to, right.run.extent.from)
      if right.y != y or to < from { continue }
      gap = List.filled_by(to - from, i => from + i)
      expect gap.size > 48
        or gap.any(x => not is_decked(design, x, y - 1) and not is_decked(design, x, y))
    }
  }
}

// Each beam that crosses this side goes on both ways until there's no deck for it to be under.
pub fn expect_run_through(design: Design, framing: Framing, side: Interval) {
  for beam in framing.beams.filter(beam => beam.run.extent.covers(side)) {
    for beyond in [beam.run.extent.from - 1, beam.run.extent.to] {
      expect not is_decked(design, beyond, beam.y - 1) and not is_decked(design, beyond, beam.y)
    }
  }
}

// The joists of a narrow bay end on a beam that carries through whenever they may, and only then.
pub fn expect_right_end(design: Design, framing: Framing, bay: Rect, end: Int) {
  limits = design.spans.joist_limits(design.materials)
  stock = design.materials.longest_stock()
  rows = (framing.ledgers + framing.beams.map(beam => beam.row()))
    .filter(row => row.along.covers(bay.x) and bay.y.has(row.y))
    .sorted_by(row => (row.y - end).abs())
  from_end = rows.map(row => (row.y - end).abs())
  carries = rows.map(row => row.along.from < bay.x.from and bay.x.to < row.along.to)

  // Whether each would do, if those beyond it were taken away.
  would_do = List.filled_by(rows.size - 1, i => {
    (overhang, behind) = (from_end[i], from_end[i + 1] - from_end[i])
    end_piece = if i + 2 == rows.size { bay.y.length() } else { overhang + behind }
    carries[i]
      and overhang <= limits.overhang
      and 4 * overhang <= limits.span
      and 2 * overhang <= behind
      and end_piece <= stock
  })

  if carries[0] {
    expect would_do[0]
  } else {
    expect 6 * from_end[0] <= min(bay.y.length(), stock)
    expect rows.size == 2 or not would_do[1]
  }
}

// Frames the deck with these notches deleted, and no other marked.
pub fn framed_without(design: Design, notches: [Rect]) -> Framing {
  var areas = design.areas.filter(area => not area.is_marked or not notches.has(area.rect))
  for edit area in areas { area.is_marked = false }
  frame(Design { ..design, areas })
}

// Beams go by the joists of this framing.
pub fn without_boxed(design: Design, framing: Framing) -> Framing {
  if framing.openings.is_empty() { return framing }
  framed_without(design, framing.openings.map(opening => opening.notch))
}

// Returns the span in which the notch can be boxed, on a deck that was framed without it.
pub fn span_to_box(design: Design, notch: Rect, whole: Framing) -> Interval? {
  inches = List.filled_by(notch.x.length(), i => notch.x.from + i)
  rows = (whole.ledgers + whole.beams.map(beam => beam.row())).filter(
    row => inches.any(x => row.along.from <= x < row.along.to)
  )
  near = try rows.filter(row => row.y <= notch.y.from).map(row => row.y).max()
  far = try rows.filter(row => row.y > notch.y.from).map(row => row.y).min()
  for y in [near, far] {
    if not rows.any(row => row.y == y and row.along.covers(notch.x)) { return none }
  }

  if (near > 0 and notch.y.from - near < 6) or far - notch.y.to < 6 { return none }

  var others = copy design
  others.areas.remove(try design.areas.find_where(area => area.is_marked and area.rect == notch))
  for x in notch.x.from - 1..=notch.x.to {
    for y in near..far {
      if not is_decked(others, x, y) { return none }
    }
  }

  Interval { from: near, to: far }
}

// The most joist that bears on the beam anywhere.
pub fn load_on(framing: Framing, beam: Beam) -> Int {
  var most = 0
  for joist in framing.joists {
    if not beam.run.extent.has(joist.x) or not joist.run.extent.has(beam.y) { continue }
    supports = supports_under(framing, joist)
    near = supports.last_where(y => y < beam.y) else joist.run.extent.from
    far = supports.first_where(y => y > beam.y) else joist.run.extent.to
    most = max(most, far - near)
  }

  most
}

// The column of the table that the beam is read from.
pub fn column_of(framing: Framing, beam: Beam) -> Int {
  load = load_on(framing, beam)
  [6, 8, 10, 12, 14, 16, 18, 24].find_where(feet => load <= 12 * feet) else 8
}

fn stretches_beyond(
  extent: Interval,
  supports: [Int],
  span: Int,
  overhang: Int,
) -> List<(Int, Int)> {
  stops = [extent.from] + supports + [extent.to]
  var beyond = List<(Int, Int)>()
  for i in 1..stops.size {
    allowed = if i == 1 or i == stops.size - 1 { overhang } else { span }
    if stops[i] - stops[i - 1] > allowed { beyond.push((stops[i - 1], stops[i])) }
  }

  beyond
}

// Returns each span, overhang, header and trimmer that ought to be red.
pub fn lines_beyond_table(design: Design, framing: Framing) -> List<Segment> {
  var lines = List<Segment>()
  for Opening { notch, span } in framing.openings {
    row = design.spans.boxes[Int(design.materials.joist)]
    for y in [notch.y.from, notch.y.to] {
      if y > 0 and notch.x.length() > row.header {
        lines.push(Segment.at_y(y, notch.x.from, notch.x.to))
      }
    }

    for x in [notch.x.from, notch.x.to] {
      if span.length() > row.trimmer { lines.push(Segment.at_x(x, span.from, span.to)) }
    }
  }

  for joist in framing.joists {
    row = design.spans.joists[Int(design.materials.joist)]
    (supports, span) = (supports_under(framing, joist), row.spans[Int(design.materials.spacing)])
    for (from, to) in stretches_beyond(joist.run.extent, supports, span, row.overhang) {
      lines.push(Segment.at_x(joist.x, from, to))
    }
  }

  whole = without_boxed(design, framing)
  for beam in framing.beams {
    row = design.spans.beams[Int(design.materials.beam)]
    span = row.spans[column_of(whole, beam)]
    for (from, to) in stretches_beyond(beam.run.extent, beam.run.supports, span, row.overhang) {
      lines.push(Segment.at_y(beam.y, from, to))
    }
  }

  lines
}

// Returns the inches at which the deck touches each side of the stairs: near, far, left and right.
pub fn contacts(design: Design, flight: Rect) -> List<List<(Int, Int)>> {
  Rect { x: across, y: out } = flight
  xs = List.filled_by(across.length(), i => across.from + i)
  ys = List.filled_by(out.length(), i => out.from + i)
  [
    xs.filter(x => is_decked(design, x, out.from - 1)).map(x => (x, out.from)),
    xs.filter(x => is_decked(design, x, out.to)).map(x => (x, out.to)),
    ys.filter(y => is_decked(design, across.from - 1, y)).map(y => (across.from, y)),
    ys.filter(y => is_decked(design, across.to, y)).map(y => (across.to, y)),
  ]
}

// Beams, posts or stairs that can't be built, and the places that have to show it. Joists and
// trimmers are said to clash, and `joist_clashes` finds those.
pub data Collision { name: Text, places: List<Point> }

// The ground under a member, in quarter inches. `half` is how far it reaches from its center line.
fn ground(near: Point, far: Point, half: Point) -> Rect {
  Rect {
    x: Interval { from: 4 * near.x - half.x, to: 4 * far.x + half.x },
    y: Interval { from: 4 * near.y - half.y, to: 4 * far.y + half.y },
  }
}

// Returns the corners and the middle of what two rectangles share, if that has any area.
fn shared_places(a: Rect, b: Rect) -> List<Point> {
  (left, right) = (max(a.x.from, b.x.from), min(a.x.to, b.x.to))
  (near, far) = (max(a.y.from, b.y.from), min(a.y.to, b.y.to))
  if left >= right or near >= far { return [] }
  [
    (left, near),
    (right, near),
    (left, far),
    (right, far),
    ((left + right) / 2, (near + far) / 2),
  ].map(((x, y)) => Point { x, y })
}

pub fn collisions(design: Design, framing: Framing) -> List<Collision> {
  var found = List<Collision>()
  half_beam = Point { x: 0, y: 3 * design.materials.beam.plies }
  beams = framing.beams.map(
    beam => ground(
      Point { x: beam.run.extent.from, y: beam.y },
      Point { x: beam.run.extent.to, y: beam.y },
      half_beam,
    )
  )
  for i, beam in framing.beams {
    for j, other in beams {
      places = shared_places(beams[i], other).map(place => Point { x: place.x / 4, y: beam.y })
      if i != j and not places.is_empty() {
        found.push(Collision { name: "beams overlap", places })
      }
    }
  }

  half_post = Point { x: 2 * design.materials.post.width, y: 2 * design.materials.post.width }
  posts = framing.posts().map(post => ground(post, post, half_post))
  for i, post in framing.posts() {
    if posts[i].y.from < 0 {
      found.push(Collision { name: "post in the wall", places: [post] })
    }

    if posts.count(other => other.x.overlaps(posts[i].x) and other.y.overlaps(posts[i].y)) > 1 {
      found.push(Collision { name: "posts collide", places: [post] })
    }
  }

  flights = design.rects_of(:stairs)
  for i, flight in flights {
    for other in flights[..i] {
      places = shared_places(flight, other)
      if not places.is_empty() { found.push(Collision { name: "stairs overlap", places }) }
    }
  }

  found
}

// A joist or a trimmer: its line on the screen, and its two faces in quarter inches.
pub data Lying { x: Int, extent: Interval, faces: Interval }

pub fn joist_at(x: Int, extent: Interval) -> Lying {
  Lying { x, extent, faces: Interval { from: 4 * x - 3, to: 4 * x + 3 } }
}

pub fn trimmers(framing: Framing) -> List<Lying> {
  framing.openings.flat_map(opening => {
    (left, right, extent) = (opening.notch.x.from, opening.notch.x.to, opening.span)
    [
      Lying { x: left, extent, faces: Interval { from: 4 * left - 9, to: 4 * left - 3 } },
      Lying { x: right, extent, faces: Interval { from: 4 * right + 3, to: 4 * right + 9 } },
    ]
  })
}

pub fn Lying.is_in(self, other: Lying) -> Bool {
  @faces.overlaps(other.faces) and @extent.overlaps(other.extent)
}

// Returns each stretch of a joist or a trimmer that's in another's space.
pub fn joist_clashes(framing: Framing) -> List<Segment> {
  all = framing.joists.map(joist => joist_at(joist.x, joist.run.extent)) + trimmers(framing)
  var lines = List<Segment>()
  for i, one in all {
    for j, other in all {
      if i != j and one.is_in(other) and one.extent.shared(other.extent) is some(both) {
        lines.push(Segment.at_x(one.x, both.from, both.to))
      }
    }
  }

  lines
}

pub fn decked_sides(design: Design, x: Int, y: Int) -> Int {
  [x - 1, x].count(side => is_decked(design, side, y))
}

// Returns each place along the wall where the deck has an edge that runs out from it.
pub fn edges(design: Design) -> List<Int> {
  corners = landmarks(design)
  depths = Set.of(corners.map(corner => corner.y)).keys()
  corners.map(corner => corner.x).filter(x => depths.any(y => decked_sides(design, x, y) == 1))
}

// Returns the joists as they'd be if each were on an edge or on the nearest of the centers.
pub fn unmoved_joists(design: Design, framing: Framing) -> List<Lying> {
  (sides, spacing) = (edges(design), design.materials.spacing.inches)
  left = sides.min() else return []
  framing.joists.map(joist => {
    center = left + (joist.x - left + spacing / 2) / spacing * spacing
    joist_at(if sides.has(joist.x) { joist.x } else { center }, joist.run.extent)
  })
}

// Returns the lines that the faults are on. An area has one for each inch of its depth.
pub fn marked_lines(faults: [Fault]) -> List<Segment> {
  faults.flat_map(fault => fault.places).flat_map(place => match place {
    :line(line) => List.filled(1, line)
    :timber(timber) => List.filled(1, timber.line)
    :area(Rect { x, y }) =>
      List.filled_by(y.length() + 1, i => Segment.at_y(y.from + i, x.from, x.to))
  })
}
