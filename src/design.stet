// Everything that the user has decided. The framing and the lumber list are worked out from this.
import json { Json }
import ./geometry { Interval, Rect, Row }
import ./inches { foot }
import ./materials { Materials }
import ./outline { Outline }
import ./span_table { SpanTable }

pub table AreaKind | cuts_deck: Bool {
  notch            | true
  stairs           | true
  drain            | false
}

// A notch that's marked is boxed with headers and trimmers, whenever it can be.
pub data Area { kind: AreaKind, rect: Rect, is_marked: Bool = false }
  where rect.is_on_site() and (kind is :notch or not is_marked),
    "must be on the site, and only a notch can be marked"

// A beam that the user has placed, with those of its posts that he has placed too. It goes right
// across each bay that its row enters.
pub data HeldBeam { row: Row, posts: List<Int> }
  where row.is_on_site() and row.y > 0 and posts.all(x => row.along.has(x)),
    "must be on the site, clear of the wall and over its posts"

pub fn HeldBeam.enters(self, bay: Rect) -> Bool { @row.along.overlaps(bay.x) and bay.y.has(@row.y) }

pub data Design {
  outline: Outline? = none,
  areas: List<Area> = [],
  // The oldest comes first.
  held: List<HeldBeam> = [],
  // If so, supports are added only where a joist or a beam would have fewer than two.
  is_by_hand: Bool = false,
  materials: Materials = Materials {},
  spans: SpanTable = span_table.sample,
}

pub Design is Json { is_saved = true }

// The drawing is all that's done on the plan, as against the figures and the lumber.
pub fn Design.has_drawing_of(self, other: Design) -> Bool {
  @outline == other.outline
    and @areas == other.areas
    and @held == other.held
    and @is_by_hand == other.is_by_hand
}

pub fn Design.rects_of(self, kind: AreaKind) -> List<Rect> {
  @areas.filter(area => area.kind == kind).map(area => area.rect)
}

pub fn Design.marked_notches(self) -> List<Rect> {
  @areas.filter(area => area.is_marked).map(area => area.rect)
}

// Returns the design with these marked notches deleted.
pub fn Design.without_marked(self, notches: [Rect]) -> Design {
  Design { ..self, areas: @areas.filter(area => not (area.is_marked and notches.has(area.rect))) }
}

pub fn Design.cutouts(self) -> List<Rect> {
  @areas.filter(area => area.kind.cuts_deck).map(area => area.rect)
}

pub fn Design.bays(self) -> List<Rect> {
  drawn = @outline else return []
  drawn.bays(@cutouts())
}

// Returns the distance from the wall of each held beam that crosses the bay.
pub fn Design.held_beams(self, bay: Rect) -> List<Int> {
  @held.filter(beam => beam.enters(bay)).map(beam => beam.row.y)
}

pub fn Design.held_posts(self, row: Row) -> List<Int> {
  @held
    .filter(beam => beam.row.y == row.y)
    .flat_map(beam => beam.posts)
    .filter(x => row.along.has(x))
}

// Returns a rectangle around all that's drawn. Until there's an outline, it has room for one.
pub fn Design.bounds(self) -> Rect {
  var bounds = Rect {
    x: Interval { from: 0, to: 16 * foot },
    y: Interval { from: 0, to: 12 * foot },
  }

  if @outline is some(drawn) { bounds = drawn.bounds() }
  for area in @areas {
    bounds = bounds.including(area.rect.near_corner()).including(area.rect.far_corner())
  }

  bounds
}
