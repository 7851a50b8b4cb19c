// Shorthand and sample decks that the tests share.
import random { Rng }
import ./design { Area, AreaKind, Design }
import ./geometry { Interval, Point, Rect }
import ./materials { BeamSize, JoistSize, Materials, Spacing }
import ./outline { Outline }
import ./span_table { JoistRow }

pub fn at(x: Int, y: Int) -> Point { Point { x, y } }

pub fn rect(left: Int, near: Int, right: Int, far: Int) -> Rect {
  Rect { x: Interval { from: left, to: right }, y: Interval { from: near, to: far } }
}

pub fn path(corners: [(Int, Int)]) -> List<Point> { corners.map(((x, y)) => at(x, y)) }

pub fn rectangle(width: Int, depth: Int) -> Outline {
  Outline { corners: path([(0, 0), (0, depth), (width, depth), (width, 0)]) }
}

pub fn plain_deck(width: Int, depth: Int) -> Design { Design { outline: rectangle(width, depth) } }

pub fn with_area(take design: Design, kind: AreaKind, rect: Rect) -> Design {
  design.areas.push(Area { kind, rect })
  design
}

// Draws an ordinary deck with one to four trees, whose notches are mostly under 4 feet wide.
pub fn wooded_deck(edit rng: Rng) -> Design {
  (width, depth) = (rng.between(96, 288), rng.between(96, 360))
  var design = plain_deck(width, depth)
  for _ in 0..rng.between(1, 4) {
    (x, y) = (rng.below(width), rng.below(depth))
    design = with_area(design, :notch, rect(x, y, x + rng.between(6, 54), y + rng.between(6, 54)))
  }

  design.materials.stock = [96 + 24 * rng.below(5)]
  design.spans.joists[Int(design.materials.joist)] = JoistRow {
    spans: [rng.between(72, 216); 3],
    overhang: rng.between(0, 48),
  }

  design
}

// The makings of a generated deck: a skyline of (width, depth) steps, and areas at (x, y, width,
// depth). A coarse one is rounded to 2 feet, so that its edges often coincide.
pub data Sketch {
  first_step: (u8, u8),
  steps: List<(u8, u8)>,
  areas: List<(AreaKind, u8, u8, u8, u8)>,
  is_coarse: Bool,
  joist: JoistSize,
  spacing: Spacing,
  beam: BeamSize,
}

fn Sketch.scaled(self, length: Int) -> Int {
  if @is_coarse { length.round_up(24) } else { length }
}

pub fn Sketch.design(self) -> Design {
  var corners: List<Point> = [at(0, 0)], x = 0
  for (width, depth) in [@first_step] + @steps.first_items(3) {
    y = @scaled(Int(depth) * 2 + 1)
    if corners[corners.size - 1].y == y { _ = corners.pop() } else { corners.push(at(x, y)) }
    x += @scaled(Int(width) + 1)
    corners.push(at(x, y))
  }

  areas = @areas.first_items(4).map(((kind, left, near, width, depth)) => {
    corner = at(@scaled(left), @scaled(near))
    opposite = corner.plus(at(@scaled(Int(width) / 2 + 1), @scaled(Int(depth) / 2 + 1)))
    Area { kind, rect: rect(corner.x, corner.y, opposite.x, opposite.y) }
  })

  Design {
    outline: Outline { corners: corners + [at(x, 0)] },
    areas,
    materials: Materials { joist: @joist, spacing: @spacing, beam: @beam },
  }
}
