// Shorthand and sample decks that the tests share.
import random { Rng }
import ./design { Area, AreaKind, Design }
import ./geometry { Interval, Point, Rect }
import ./materials { BeamSize, JoistSize, Materials, PostLength, PostSize, Spacing, stock_choices }
import ./outline { Outline }
import ./run { Run }
import ./span_table { JoistRow, SpanTable }

pub fn at(x: Int, y: Int) -> Point { Point { x, y } }

pub fn rect(left: Int, near: Int, right: Int, far: Int) -> Rect {
  Rect { x: Interval { from: left, to: right }, y: Interval { from: near, to: far } }
}

pub fn path(corners: [(Int, Int)]) -> List<Point> { corners.map(((x, y)) => at(x, y)) }

pub fn rectangle(width: Int, depth: Int) -> Outline {
  Outline { corners: path([(0, 0), (0, depth), (width, depth), (width, 0)]) }
}

pub fn plain_deck(width: Int, depth: Int) -> Design { Design { outline: rectangle(width, depth) } }

// It's 16 feet by 12, and its posts are at (9, 132), (96, 132) and (183, 132).
pub const deck = plain_deck(192, 144)

// Its beams are at 108 and 216.
pub const deep_deck = plain_deck(168, 228)

pub fn with_area(take design: Design, kind: AreaKind, rect: Rect) -> Design {
  design.areas.push(Area { kind, rect })
  design
}

pub fn with_marked(take design: Design, rect: Rect) -> Design {
  design.areas.push(Area { kind: :notch, rect, is_marked: true })
  design
}

// Slides the outline and the areas along the wall.
pub fn shifted(take design: Design, by: Int) -> Design {
  if design.outline is some(drawn) {
    design.outline = Outline { corners: drawn.corners.map(corner => corner.plus(at(by, 0))) }
  }

  for edit area in design.areas { area.rect = area.rect.shifted(at(by, 0)) }
  design
}

pub fn run_of(length: Int, supports: [Int]) -> Run {
  require supports.size >= 2 and 0 <= supports[0] < supports[1] <= length

  var run = Run.new(Interval { from: 0, to: length }, supports[0], supports[1])
  for support in supports { run.add_support(support) }
  run
}

// Each figure is drawn separately, so that reading the wrong row or column shows.
pub fn any_table(edit rng: Rng) -> SpanTable {
  var spans = copy span_table.sample
  for edit row in spans.joists {
    for edit span in row.spans { span = rng.between(24, 240) }
    row.overhang = max(rng.between(-6, 48), 0)
  }

  for edit row in spans.beams {
    for edit span in row.spans { span = rng.between(24, 200) }
    row.overhang = max(rng.between(-6, 48), 0)
  }

  spans
}

pub fn any_stock(edit rng: Rng) -> List<Int> { rng.sample(stock_choices, rng.between(1, 3)) }

// Draws an ordinary deck with one to four trees, whose notches are mostly under 4 feet wide.
pub fn wooded_deck(edit rng: Rng) -> Design {
  (width, depth) = (rng.between(96, 288), rng.between(96, 360))
  var design = plain_deck(width, depth)
  for _ in 0..rng.between(1, 4) {
    (x, y) = (rng.below(width), rng.below(depth))
    design = with_area(design, :notch, rect(x, y, x + rng.between(6, 54), y + rng.between(6, 54)))
  }

  if rng.chance(0.75) { design.spans = any_table(edit rng) }
  design.materials.stock = [96 + 24 * rng.below(5)]
  design.spans.joists[Int(design.materials.joist)] = JoistRow {
    spans: [rng.between(72, 216); 3],
    overhang: rng.between(0, 48),
  }

  design.materials.spacing = Spacing.all[rng.below(Spacing.all.size)]
  design.materials.beam = BeamSize.all[rng.below(BeamSize.all.size)]
  shifted(design, rng.between(-400, 100))
}

// The widest sketch is still on the site if it starts here.
type Start = Int where -1000 <= it <= 1000

// An area may lie over the edge that the outline starts with, or outside it.
type AreaStart = Int where -128 <= it <= 400

// The makings of a generated deck: a skyline of (width, depth) steps, and areas at (x, y, width,
// depth). A coarse one is rounded to 2 feet, so that its edges often coincide.
pub data Sketch {
  start: Start,
  runs_leftward: Bool,
  first_step: (u8, u8),
  steps: List<(u8, u8)>,
  // A wing of the last step that's clear of the wall: its width, and how far out it begins.
  hook: (u8, u8)?,
  areas: List<(AreaKind, AreaStart, u8, u8, u8)>,
  is_coarse: Bool,
  joist: JoistSize,
  spacing: Spacing,
  beam: BeamSize,
  post: PostSize,
  post_length: PostLength,
  // Without these it has the sample table and the starting stock.
  table_seed: u32?,
  stock_seed: u32?,
}

fn Sketch.scaled(self, length: Int) -> Int {
  if @is_coarse { length.ceil_div(24) * 24 } else { length }
}

// Returns the place on the site that's this far along the deck from its start, and this far out.
pub fn Sketch.place(self, along: Int, out: Int) -> Point {
  at(if @runs_leftward { @start - along } else { @start + along }, out)
}

fn Sketch.outline(self) -> Outline {
  var corners: List<Point> = [at(0, 0)], x = 0, y = 0
  for (width, depth) in [@first_step] + @steps.first_items(3) {
    y = @scaled(Int(depth) * 2 + 1)
    if corners[corners.size - 1].y == y { _ = corners.pop() } else { corners.push(at(x, y)) }
    x += @scaled(Int(width) + 1)
    corners.push(at(x, y))
  }

  if @hook is some((width, gap)) and @scaled(Int(gap) + 1) < y {
    (tip, near) = (x + @scaled(Int(width) / 2 + 1), @scaled(Int(gap) + 1))
    _ = corners.pop()
    corners.extend([at(tip, y), at(tip, near), at(x, near)])
  }

  Outline { corners: (corners + [at(x, 0)]).map(corner => @place(corner.x, corner.y)) }
}

pub fn Sketch.design(self) -> Design {
  areas = @areas.first_items(4).map(((kind, along, out, width, depth)) => {
    (x, y) = (@scaled(along), @scaled(out))
    opposite = @place(x + @scaled(Int(width) / 2 + 1), y + @scaled(Int(depth) / 2 + 1))
    Area { kind, rect: Rect.between(@place(x, y), opposite) else panic("it has a size") }
  })

  var design = Design {
    outline: @outline(),
    areas,
    materials: Materials {
      joist: @joist,
      spacing: @spacing,
      beam: @beam,
      post: @post,
      post_length: @post_length,
    },
  }

  if @table_seed is some(seed) {
    var rng = random.new(seed)
    design.spans = any_table(edit rng)
  }

  if @stock_seed is some(seed) {
    var rng = random.new(seed)
    design.materials.stock = any_stock(edit rng)
  }

  design
}

fn any_byte(edit rng: Rng) -> u8 { u8(rng.below(256)) }

// The sketches that a test is given lean toward tiny decks, so this draws each part evenly.
fn even_sketch(edit rng: Rng) -> Sketch {
  Sketch {
    start: rng.between(-300, 300),
    runs_leftward: rng.chance(0.5),
    first_step: (any_byte(edit rng), any_byte(edit rng)),
    steps: List.filled_by(rng.below(3), _ => (any_byte(edit rng) / 2, any_byte(edit rng) / 2)),
    hook: if rng.chance(0.3) { (any_byte(edit rng), any_byte(edit rng) / 2) } else { none },
    areas: List.filled_by(rng.below(5), _ => {
      (kind, bytes) = (AreaKind.all[rng.below(3)], rng.bytes(3))
      (kind, AreaStart(rng.between(-48, 256)), bytes[0], bytes[1] / 2, bytes[2])
    }),
    is_coarse: rng.chance(0.4),
    joist: JoistSize.all[rng.below(JoistSize.all.size)],
    spacing: Spacing.all[rng.below(Spacing.all.size)],
    beam: BeamSize.all[rng.below(BeamSize.all.size)],
    post: PostSize.all[rng.below(PostSize.all.size)],
    post_length: rng.between(1, 120),
    table_seed: if rng.chance(0.7) { u32.wrap(rng.next()) } else { none },
    stock_seed: if rng.chance(0.7) { u32.wrap(rng.next()) } else { none },
  }
}

pub fn any_deck(edit rng: Rng) -> Design {
  if rng.chance(0.3) { wooded_deck(edit rng) } else { even_sketch(edit rng).design() }
}
