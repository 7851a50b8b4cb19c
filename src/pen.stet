// An outline that's being drawn. The pen starts at the wall and leaves a corner wherever it turns.
import ./geometry { Point, Segment }
import ./outline { Outline }

// The last point is the tip.
pub type Pen { path: List<Point> } where path.size > 0

pub fn Pen.new(x: Int) -> Pen { Pen { path: [Point { x, y: 0 }] } }

pub fn Pen.tip(self) -> Point { @path[@path.size - 1] }

pub fn Pen.sides(self) -> List<Segment> { outline.path_sides(@path) }

// Draws a line to a point that's level or square with the tip. Going back along the last side rubs
// it out. Returns false, and changes nothing, if the line would run into an earlier one.
pub fn Pen.draw_to(edit self, to: Point) -> Bool {
  require to.x == @tip().x or to.y == @tip().y

  var path = @path
  if path.get(path.size - 2) is some(corner) and (corner.x == to.x or corner.y == to.y) {
    _ = path.pop()
  }

  if path.size == 1 and to.y == 0 { path.clear() }  // It hasn't left the wall yet.
  if path.last() != to { path.push(to) }

  sides = outline.path_sides(path)
  if sides.size > 2 and sides[..sides.size - 2].any(side => side.touches(sides[sides.size - 1])) {
    return false
  }

  @path = path
  true
}

pub fn Pen.is_back_at_wall(self) -> Bool { @path.size > 1 and @tip().y == 0 }

// Returns the outline that going straight to the wall from here would make.
pub fn Pen.closed(self) -> Outline? {
  var finished = copy self
  if finished.draw_to(Point { x: @tip().x, y: 0 }) { Outline.through(finished.path) } else { none }
}
