// Everything that the user has decided. The framing and the lumber list are worked out from this.
import ./geometry { Point, Rect }
import ./materials { Materials }
import ./outline { Outline }
import ./span_table { SpanTable }

pub table AreaKind | cuts_deck: Bool {
  notch            | true
  stairs           | true
  drain            | false
}

pub data Area { kind: AreaKind, rect: Rect } where rect.is_on_site(), "must be on the site"

pub data Design {
  outline: Outline? = none,
  areas: List<Area> = [],
  materials: Materials = Materials {},
  spans: SpanTable = span_table.sample,
}

pub fn Design.rects_of(self, kind: AreaKind) -> List<Rect> {
  @areas.filter(area => area.kind == kind).map(area => area.rect)
}

pub fn Design.bays(self) -> List<Rect> {
  drawn = @outline else return []
  drawn.bays(@areas.filter(area => area.kind.cuts_deck).map(area => area.rect))
}
