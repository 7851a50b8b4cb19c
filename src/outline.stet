// The edge of the deck, and the rectangles that it divides into.
import ./geometry { Interval, Point, Rect, Segment }

// A path that leaves the wall, turns square corners and comes back to the wall.
pub data Outline { corners: List<Point> }
  where is_outline(corners),
    "must go from the wall to the wall by square corners, and not cross itself"

fn is_outline(corners: [Point]) -> Bool {
  if corners.size < 4 { return false }
  for i, corner in corners {
    is_end = i == 0 or i == corners.size - 1
    if not corner.is_on_site() or (corner.y == 0) != is_end { return false }
  }

  sides = path_sides(corners)
  for i, side in sides {
    goes_out = i % 2 == 0
    if (side.from.x == side.to.x) != goes_out or side.is_along_wall() == goes_out { return false }
    if i > 0 and sides[..i - 1].any(earlier => earlier.touches(side)) { return false }
  }

  true
}

pub fn path_sides(corners: [Point]) -> List<Segment> {
  var sides = List<Segment>()
  for i in 1..corners.size { sides.push(Segment.between(corners[i - 1], corners[i])) }
  sides
}

pub fn Outline.through(corners: [Point]) -> Outline? {
  if is_outline(corners) { Outline { corners } } else { none }
}

// The wall isn't one of these.
pub fn Outline.sides(self) -> List<Segment> { path_sides(@corners) }

// Slides a side until it's in line with the point. Returns none if that would spoil the outline.
pub fn Outline.with_side_through(self, side: Size, point: Point) -> Outline? {
  var corners = copy @corners
  for end in side..=side + 1 {
    if side % 2 == 0 { corners[end].x = point.x } else { corners[end].y = point.y }
  }

  Outline.through(corners)
}

pub fn Outline.bounds(self) -> Rect {
  var bounds = Rect.between(@corners[0], @corners[2]) else panic("an outline turns a corner")
  for corner in @corners { bounds = bounds.including(corner) }
  bounds
}

// Divides the deck, less its cutouts, into bays. A bay is as wide a rectangle as there is in which
// every joist would start and end at the same distances from the wall.
pub fn Outline.bays(self, cutouts: [Rect]) -> List<Rect> {
  var breaks = @corners.map(corner => corner.x)
  for cutout in cutouts { breaks.extend([cutout.x.from, cutout.x.to]) }
  breaks.sort()
  breaks.dedup()

  sides = @sides()
  var bays = List<Rect>()
  for i in 1..breaks.size {
    strip = Interval { from: breaks[i - 1], to: breaks[i] }
    for depth in decked_depths(sides, cutouts, strip) {
      if bays.find_last_where(bay => bay.x.to == strip.from and bay.y == depth) is some(at) {
        bays[at].x = bays[at].x.hull(strip)
      } else {
        bays.push(Rect { x: strip, y: depth })
      }
    }
  }

  bays
}

// Returns where there's deck in a strip that has no corner inside it.
fn decked_depths(sides: [Segment], cutouts: [Rect], strip: Interval) -> List<Interval> {
  crossing = sides.filter(side => side.from.x <= strip.from and strip.to <= side.to.x)
  var edges = crossing.map(side => side.from.y).sorted()
  if edges.size % 2 == 1 { edges.insert(0, 0) }  // The wall closes the outline here.

  var depths = List<Interval>()
  for i in 1..edges.size by 2 { depths.push(Interval { from: edges[i - 1], to: edges[i] }) }
  for cutout in cutouts {
    if cutout.x.overlaps(strip) { depths = geometry.without(depths, cutout.y) }
  }

  depths
}
