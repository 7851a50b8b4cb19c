// Shorthand and sample decks that the tests share.
import ./geometry { Interval, Point, Rect }
import ./outline { Outline }

pub fn at(x: Int, y: Int) -> Point { Point { x, y } }

pub fn rect(left: Int, near: Int, right: Int, far: Int) -> Rect {
  Rect { x: Interval { from: left, to: right }, y: Interval { from: near, to: far } }
}

pub fn path(corners: [(Int, Int)]) -> List<Point> { corners.map(((x, y)) => at(x, y)) }

pub fn rectangle(width: Int, depth: Int) -> Outline {
  Outline { corners: path([(0, 0), (0, depth), (width, depth), (width, 0)]) }
}
