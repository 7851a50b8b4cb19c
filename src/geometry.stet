// Places on the plan, in inches. The house wall is the line y = 0, with x running along it and y
// out into the yard.
import ./inches { foot }

// How far the site goes from its origin, each way along the wall and out from it.
pub const site_reach = 200 * foot

pub data Point { x: Int, y: Int }

pub fn Point.is_on_site(self) -> Bool { -site_reach <= @x <= site_reach and 0 <= @y <= site_reach }

pub fn Point.plus(self, other: Point) -> Point { Point { x: @x + other.x, y: @y + other.y } }

pub fn Point.minus(self, other: Point) -> Point { Point { x: @x - other.x, y: @y - other.y } }

// The distance when going only along the wall and square to it.
pub fn Point.distance(self, other: Point) -> Int { (@x - other.x).abs() + (@y - other.y).abs() }

// A stretch of one axis, which includes both of its ends.
pub data Interval { from: Int, to: Int } where from < to

pub fn Interval.between(a: Int, b: Int) -> Interval? {
  if a == b { none } else { Interval { from: min(a, b), to: max(a, b) } }
}

pub fn Interval.length(self) -> Int { @to - @from }

pub fn Interval.has(self, at: Int) -> Bool { @from <= at <= @to }

pub fn Interval.covers(self, other: Interval) -> Bool { @from <= other.from and other.to <= @to }

pub fn Interval.touches(self, other: Interval) -> Bool { @from <= other.to and other.from <= @to }

// Unlike `touches`, this is false for two that share only an end.
pub fn Interval.overlaps(self, other: Interval) -> Bool { @from < other.to and other.from < @to }

pub fn Interval.shared(self, other: Interval) -> Interval? {
  if not @overlaps(other) { return none }
  Interval { from: max(@from, other.from), to: min(@to, other.to) }
}

pub fn Interval.hull(self, other: Interval) -> Interval {
  Interval { from: min(@from, other.from), to: max(@to, other.to) }
}

// Returns what's left of the intervals once `gap` is taken out.
pub fn without(intervals: [Interval], gap: Interval) -> List<Interval> {
  var left = List<Interval>()
  for whole in intervals {
    if whole.from < gap.from { left.push(Interval { ..whole, to: min(whole.to, gap.from) }) }
    if gap.to < whole.to {
      left.push(Interval { ..whole, from: max(whole.from, gap.to) })
    }
  }

  left
}

// A line that's parallel to the wall.
pub data Row { y: Int, along: Interval }

pub fn Row.is_on_site(self) -> Bool {
  [@along.from, @along.to].all(x => Point { x, y: @y }.is_on_site())
}

pub fn Row.line(self) -> Segment { Segment.at_y(@y, @along.from, @along.to) }

pub fn Row.has(self, point: Point) -> Bool { point.y == @y and @along.has(point.x) }

pub fn Row.touches(self, other: Row) -> Bool { @y == other.y and @along.touches(other.along) }

pub spec fn is_on_a_row(rows: [Row], x: Int, y: Int) -> Bool {
  any row in rows { row.y == y and row.along.from <= x <= row.along.to }
}

// They're in order from the wall outward, with a gap between any two that are in line.
pub spec fn are_apart(rows: [Row]) -> Bool {
  every j in 0..rows.size {
    every i in 0..j {
      rows[i].y < rows[j].y or (rows[i].y == rows[j].y and rows[i].along.to < rows[j].along.from)
    }
  }
}

// Joins the rows that are in line and touch, and orders them from the wall outward.
pub fn merged_rows(rows: [Row]) -> List<Row> {
  claim every x: Int {
    every y: Int { is_on_a_row(result, x, y) == is_on_a_row(rows, x, y) }
  }

  claim are_apart(result)

  queue = rows.sorted_by(row => (row.y, row.along.from))
  var joined = List<Row>()
  for at, next in queue {
    invariant every x: Int {
      every y: Int { is_on_a_row(joined, x, y) == is_on_a_row(queue[..at], x, y) }
    }

    invariant every row in joined {
      every later in queue[at..] {
        row.y < later.y or (row.y == later.y and row.along.from <= later.along.from)
      }
    }

    if joined.last() is some(last) and last.y == next.y and last.along.touches(next.along) {
      joined[joined.size - 1].along = last.along.hull(next.along)
    } else {
      joined.push(next)
    }
  }

  joined
}

pub data Rect { x: Interval, y: Interval }

// Returns none if the rectangle with these opposite corners has no area.
pub fn Rect.between(a: Point, b: Point) -> Rect? {
  Rect { x: try Interval.between(a.x, b.x), y: try Interval.between(a.y, b.y) }
}

pub fn Rect.has(self, point: Point) -> Bool { @x.has(point.x) and @y.has(point.y) }

// Returns none for two that only touch.
pub fn Rect.shared(self, other: Rect) -> Rect? {
  Rect { x: try @x.shared(other.x), y: try @y.shared(other.y) }
}

pub fn Rect.near_corner(self) -> Point { Point { x: @x.from, y: @y.from } }

pub fn Rect.far_corner(self) -> Point { Point { x: @x.to, y: @y.to } }

pub fn Rect.middle(self) -> Point { Segment { from: @near_corner(), to: @far_corner() }.middle() }

pub fn Rect.sides(self) -> List<Segment> {
  [@y.from, @y.to].map(y => Segment.at_y(y, @x.from, @x.to))
    + [@x.from, @x.to].map(x => Segment.at_x(x, @y.from, @y.to))
}

pub fn Rect.distance(self, point: Point) -> Int {
  point.distance(Point { x: point.x.clamp(@x.from, @x.to), y: point.y.clamp(@y.from, @y.to) })
}

pub fn Rect.shifted(self, by: Point) -> Rect {
  Rect {
    x: Interval { from: @x.from + by.x, to: @x.to + by.x },
    y: Interval { from: @y.from + by.y, to: @y.to + by.y },
  }
}

pub fn Rect.including(self, point: Point) -> Rect {
  Rect {
    x: Interval { from: min(@x.from, point.x), to: max(@x.to, point.x) },
    y: Interval { from: min(@y.from, point.y), to: max(@y.to, point.y) },
  }
}

pub fn Rect.is_on_site(self) -> Bool { @near_corner().is_on_site() and @far_corner().is_on_site() }

// A straight line that's parallel or square to the wall. It may be a single point, as a post is.
pub data Segment { from: Point, to: Point }

// Puts the lesser end first, as the other methods expect.
pub fn Segment.between(a: Point, b: Point) -> Segment {
  if (a.x, a.y) <= (b.x, b.y) { Segment { from: a, to: b } } else { Segment { from: b, to: a } }
}

pub fn Segment.at_y(y: Int, from: Int, to: Int) -> Segment {
  Segment { from: Point { x: from, y }, to: Point { x: to, y } }
}

pub fn Segment.at_x(x: Int, from: Int, to: Int) -> Segment {
  Segment { from: Point { x, y: from }, to: Point { x, y: to } }
}

pub fn Segment.is_along_wall(self) -> Bool { @from.y == @to.y }

pub fn Segment.length(self) -> Int { @from.distance(@to) }

pub fn Segment.middle(self) -> Point {
  Point { x: (@from.x + @to.x) / 2, y: (@from.y + @to.y) / 2 }
}

pub fn Segment.nearest(self, point: Point) -> Point {
  Point { x: point.x.clamp(@from.x, @to.x), y: point.y.clamp(@from.y, @to.y) }
}

pub fn Segment.touches(self, other: Segment) -> Bool {
  @from.x <= other.to.x
    and other.from.x <= @to.x
    and @from.y <= other.to.y
    and other.from.y <= @to.y
}

test "a gap is cut out of intervals" {
  parts = [Interval { from: 0, to: 5 }, Interval { from: 8, to: 9 }]
  left = without(parts, Interval { from: 1, to: 2 })
  expect left.map(part => (part.from, part.to)) == [(0, 1), (2, 5), (8, 9)]
  expect without(parts, Interval { from: 0, to: 9 }).is_empty()
}

test "rows are joined only if they're in line and touch" {
  rows = [(2, 5, 8), (1, 8, 9), (1, 3, 5), (1, 0, 3)].map(((y, from, to)) => Row {
    y,
    along: Interval { from, to },
  })

  expect merged_rows(rows).map(row => (row.y, row.along.from, row.along.to))
    == [(1, 0, 5), (1, 8, 9), (2, 5, 8)]
}
