// Everything that the user has decided. The framing and the lumber list are worked out from this.
import ./geometry { Rect, Row }
import ./materials { Materials }
import ./outline { Outline }
import ./span_table { SpanTable }

pub table AreaKind | cuts_deck: Bool {
  notch            | true
  stairs           | true
  drain            | false
}

pub data Area { kind: AreaKind, rect: Rect } where rect.is_on_site(), "must be on the site"

// A beam that the user has placed, with those of its posts that he has placed too. It goes right
// across each bay that its row enters.
pub data HeldBeam { row: Row, posts: List<Int> }
  where row.is_on_site() and row.y > 0 and posts.all(x => row.along.has(x)),
    "must be on the site, clear of the wall and over its posts"

pub fn HeldBeam.enters(self, bay: Rect) -> Bool { @row.along.overlaps(bay.x) and bay.y.has(@row.y) }

pub data Design {
  outline: Outline? = none,
  areas: List<Area> = [],
  held: List<HeldBeam> = [],
  // If so, supports are added only where a joist or a beam would have fewer than two.
  is_by_hand: Bool = false,
  materials: Materials = Materials {},
  spans: SpanTable = span_table.sample,
}

pub fn Design.rects_of(self, kind: AreaKind) -> List<Rect> {
  @areas.filter(area => area.kind == kind).map(area => area.rect)
}

pub fn Design.bays(self) -> List<Rect> {
  drawn = @outline else return []
  drawn.bays(@areas.filter(area => area.kind.cuts_deck).map(area => area.rect))
}

pub fn Design.held_posts(self, row: Row) -> List<Int> {
  @held
    .filter(beam => beam.row.y == row.y)
    .flat_map(beam => beam.posts)
    .filter(x => row.along.has(x))
}
