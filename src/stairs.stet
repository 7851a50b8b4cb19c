// Finds the edge of the deck that a flight of stairs hangs from.
import ./geometry { Interval, Rect, Row, Segment }

// Returns where the stairs need a header, which is nowhere if they don't touch the deck. Stairs
// go down to open ground, so a side with no deck opposite it comes first, and then the longest.
pub fn header_lines(stairs: Rect, bays: [Rect]) -> List<Segment> {
  near = contact_at_y(stairs.y.from, stairs.x, bays.filter(bay => bay.y.to == stairs.y.from))
  far = contact_at_y(stairs.y.to, stairs.x, bays.filter(bay => bay.y.from == stairs.y.to))
  left = contact_at_x(stairs.x.from, stairs.y, bays.filter(bay => bay.x.to == stairs.x.from))
  right = contact_at_x(stairs.x.to, stairs.y, bays.filter(bay => bay.x.from == stairs.x.to))
  sides = [(near, far), (far, near), (left, right), (right, left)].filter(
    ((side, _)) => not side.is_empty()
  )
  best =
    sides.min_by(((side, opposite)) => (not opposite.is_empty(), -side.sum(line => line.length())))
  if best is some((side, _)) { side } else { [] }
}

// Several bays may share one edge that's parallel to the wall.
fn contact_at_y(y: Int, side: Interval, bays: [Rect]) -> List<Segment> {
  rows = bays.filter_map(bay => bay.x.shared(side)).map(along => Row { y, along })
  geometry.merged_rows(rows).map(row => Segment.at_y(y, row.along.from, row.along.to))
}

fn contact_at_x(x: Int, side: Interval, bays: [Rect]) -> List<Segment> {
  bays.filter_map(bay => bay.y.shared(side)).map(part => Segment.at_x(x, part.from, part.to))
}
