// Shorthand and fixed decks that the tests share. The generated ones are in decks.tests.
import ./design { Area, AreaKind, Design }
import ./geometry { Interval, Point, Rect }
import ./outline { Outline }
import ./run { Run }

pub fn at(x: Int, y: Int) -> Point { Point { x, y } }

pub fn rect(left: Int, near: Int, right: Int, far: Int) -> Rect {
  Rect { x: Interval { from: left, to: right }, y: Interval { from: near, to: far } }
}

pub fn path(corners: [(Int, Int)]) -> List<Point> { corners.map(((x, y)) => at(x, y)) }

pub fn rectangle(width: Int, depth: Int) -> Outline {
  Outline { corners: path([(0, 0), (0, depth), (width, depth), (width, 0)]) }
}

pub fn plain_deck(width: Int, depth: Int) -> Design { Design { outline: rectangle(width, depth) } }

// It's 16 feet by 12, and its posts are at (9, 132), (96, 132) and (183, 132).
pub const deck = plain_deck(192, 144)

// Its beams are at 108 and 216.
pub const deep_deck = plain_deck(168, 228)

pub fn with_area(take design: Design, kind: AreaKind, rect: Rect) -> Design {
  design.areas.push(Area { kind, rect })
  design
}

pub fn with_marked(take design: Design, rect: Rect) -> Design {
  design.areas.push(Area { kind: :notch, rect, is_marked: true })
  design
}

// Slides the outline and the areas along the wall.
pub fn shifted(take design: Design, by: Int) -> Design {
  if design.outline is some(drawn) {
    design.outline = Outline { corners: drawn.corners.map(corner => corner.plus(at(by, 0))) }
  }

  for edit area in design.areas { area.rect = area.rect.shifted(at(by, 0)) }
  design
}

pub fn run_of(length: Int, supports: [Int]) -> Run {
  require supports.size >= 2 and 0 <= supports[0] < supports[1] <= length

  var run = Run.new(Interval { from: 0, to: length }, supports[0], supports[1])
  for support in supports { run.add_support(support) }
  run
}
