// Generates decks: first as they're drawn, and then after a user has worked on them.
import random { Rng }
import ./changes { any_change, any_offset, one_of }
import ./design { Area, AreaKind, Design }
import ./framing { frame }
import ./geometry { Interval, Point, Rect }
import ./materials { BeamSize, JoistSize, Materials, PostLength, PostSize, Spacing, stock_choices }
import ./opening { notches_of }
import ./outline { Outline }
import ./posts
import ./samples { at, plain_deck, rect, rectangle, shifted, with_area, with_marked }
import ./span_table { JoistRow, SpanTable }

// Each figure is drawn separately, so that reading the wrong row or column shows.
pub fn any_table(edit rng: Rng) -> SpanTable {
  var spans = copy span_table.sample
  for edit row in spans.joists {
    for edit span in row.spans { span = rng.between(24, 240) }
    row.overhang = max(rng.between(-6, 48), 0)
  }

  for edit row in spans.beams {
    for edit span in row.spans { span = rng.between(24, 200) }
    row.overhang = max(rng.between(-6, 48), 0)
  }

  spans
}

pub fn any_stock(edit rng: Rng) -> List<Int> { rng.sample(stock_choices, rng.between(1, 3)) }

// Draws an ordinary deck with one to four trees, whose notches are mostly under 4 feet wide.
pub fn wooded_deck(edit rng: Rng) -> Design {
  (width, depth) = (rng.between(96, 288), rng.between(96, 360))
  var design = plain_deck(width, depth)
  for _ in 0..rng.between(1, 4) {
    (x, y) = (rng.below(width), rng.below(depth))
    design = with_area(design, :notch, rect(x, y, x + rng.between(6, 54), y + rng.between(6, 54)))
  }

  if rng.chance(0.75) { design.spans = any_table(edit rng) }
  design.materials.stock = [96 + 24 * rng.below(5)]
  design.spans.joists[Int(design.materials.joist)] = JoistRow {
    spans: [rng.between(72, 216); 3],
    overhang: rng.between(0, 48),
  }

  design.materials.spacing = Spacing.all[rng.below(Spacing.all.size)]
  design.materials.beam = BeamSize.all[rng.below(BeamSize.all.size)]
  shifted(design, rng.between(-400, 100))
}

// The widest sketch is still on the site if it starts here.
type Start = Int where -1000 <= it <= 1000

// An area may lie over the edge that the outline starts with, or outside it.
type AreaStart = Int where -128 <= it <= 400

// The makings of a generated deck: a skyline of (width, depth) steps, and areas at (x, y, width,
// depth). A coarse one is rounded to 2 feet, so that its edges often coincide.
pub data Sketch {
  start: Start,
  runs_leftward: Bool,
  first_step: (u8, u8),
  steps: List<(u8, u8)>,
  // A wing of the last step that's clear of the wall: its width, and how far out it begins.
  hook: (u8, u8)?,
  areas: List<(AreaKind, AreaStart, u8, u8, u8)>,
  is_coarse: Bool,
  joist: JoistSize,
  spacing: Spacing,
  beam: BeamSize,
  post: PostSize,
  post_length: PostLength,
  // Without these it has the sample table and the starting stock.
  table_seed: u32?,
  stock_seed: u32?,
}

fn Sketch.scaled(self, length: Int) -> Int {
  if @is_coarse { length.ceil_div(24) * 24 } else { length }
}

// Returns the place on the site that's this far along the deck from its start, and this far out.
pub fn Sketch.place(self, along: Int, out: Int) -> Point {
  at(if @runs_leftward { @start - along } else { @start + along }, out)
}

fn Sketch.outline(self) -> Outline {
  var corners: List<Point> = [at(0, 0)], x = 0, y = 0
  for (width, depth) in [@first_step] + @steps.first_items(3) {
    y = @scaled(Int(depth) * 2 + 1)
    if corners[corners.size - 1].y == y { _ = corners.pop() } else { corners.push(at(x, y)) }
    x += @scaled(Int(width) + 1)
    corners.push(at(x, y))
  }

  if @hook is some((width, gap)) and @scaled(Int(gap) + 1) < y {
    (tip, near) = (x + @scaled(Int(width) / 2 + 1), @scaled(Int(gap) + 1))
    _ = corners.pop()
    corners.extend([at(tip, y), at(tip, near), at(x, near)])
  }

  Outline { corners: (corners + [at(x, 0)]).map(corner => @place(corner.x, corner.y)) }
}

pub fn Sketch.design(self) -> Design {
  areas = @areas.first_items(4).map(((kind, along, out, width, depth)) => {
    (x, y) = (@scaled(along), @scaled(out))
    opposite = @place(x + @scaled(Int(width) / 2 + 1), y + @scaled(Int(depth) / 2 + 1))
    Area { kind, rect: Rect.between(@place(x, y), opposite) else panic("it has a size") }
  })

  var design = Design {
    outline: @outline(),
    areas,
    materials: Materials {
      joist: @joist,
      spacing: @spacing,
      beam: @beam,
      post: @post,
      post_length: @post_length,
    },
  }

  if @table_seed is some(seed) {
    var rng = random.new(seed)
    design.spans = any_table(edit rng)
  }

  if @stock_seed is some(seed) {
    var rng = random.new(seed)
    design.materials.stock = any_stock(edit rng)
  }

  design
}

fn any_byte(edit rng: Rng) -> u8 { u8(rng.below(256)) }

// The sketches that a test is given lean toward tiny decks, so this draws each part evenly.
fn even_sketch(edit rng: Rng) -> Sketch {
  Sketch {
    start: rng.between(-300, 300),
    runs_leftward: rng.chance(0.5),
    first_step: (any_byte(edit rng), any_byte(edit rng)),
    steps: List.filled_by(rng.below(3), _ => (any_byte(edit rng) / 2, any_byte(edit rng) / 2)),
    hook: if rng.chance(0.3) { (any_byte(edit rng), any_byte(edit rng) / 2) } else { none },
    areas: List.filled_by(rng.below(5), _ => {
      (kind, bytes) = (AreaKind.all[rng.below(3)], rng.bytes(3))
      (kind, AreaStart(rng.between(-48, 256)), bytes[0], bytes[1] / 2, bytes[2])
    }),
    is_coarse: rng.chance(0.4),
    joist: JoistSize.all[rng.below(JoistSize.all.size)],
    spacing: Spacing.all[rng.below(Spacing.all.size)],
    beam: BeamSize.all[rng.below(BeamSize.all.size)],
    post: PostSize.all[rng.below(PostSize.all.size)],
    post_length: rng.between(1, 120),
    table_seed: if rng.chance(0.7) { u32.wrap(rng.next()) } else { none },
    stock_seed: if rng.chance(0.7) { u32.wrap(rng.next()) } else { none },
  }
}

pub fn any_deck(edit rng: Rng) -> Design {
  if rng.chance(0.3) { wooded_deck(edit rng) } else { even_sketch(edit rng).design() }
}

// Draws a rectangle with sides of these widths, and between each two a tree up to 4 feet wide. Also
// returns where the widest side is.
pub fn deck_with_sides(widths: [Int], edit rng: Rng) -> (Design, Interval) {
  depth = rng.between(24, 360)
  var notches = List<Rect>(), sides = List<Interval>(), x = 0
  for width in widths {
    if not sides.is_empty() {
      (strip, near) = (rng.between(1, 48), max(rng.between(-12, depth - 1), 0))
      notches.push(rect(x, near, x + strip, near + rng.between(1, 60)))
      x += strip
    }

    sides.push(Interval { from: x, to: x + width })
    x += width
  }

  var design = Design { ..any_deck(edit rng), outline: rectangle(x, depth), areas: [] }
  for notch in notches { design = with_area(design, :notch, notch) }
  (design, sides.max_by(side => side.length()) else panic("there are two or more"))
}

// Notches cut its placed beams into parts, which other beams have had to make way for.
pub fn dragged_wooded_deck(edit rng: Rng) -> Design {
  var design = wooded_deck(edit rng)
  for _ in 0..rng.between(1, 3) {
    post = rng.choice(frame(design).posts()) else break
    design = posts.moved(design, post, post.plus(at(0, rng.between(-24, 24)))) else continue
  }

  if rng.chance(0.7) { return design }
  post = rng.choice(frame(design).posts()) else return design
  with_area(
    posts.by_hand(design),
    :notch,
    rect(0, 0, 30, 30).shifted(at(post.x - 24, max(post.y - 9, 0))),
  )
}

// Many of these are hand work that was laid to another table, so they have plenty that's red.
pub fn worked_deck(seed: u32) -> Design {
  var rng = random.new(seed)
  var design = any_deck(edit rng)
  if rng.chance(0.4) {
    design = Design { ..posts.by_hand(design), spans: any_table(edit rng) }
  }

  for _ in 0..rng.below(7) {
    design = any_change(design, edit rng).made_to(design) else continue
  }

  design
}

// Has posts within inches of the wall and of other beams, and stairs that meet or just fail to.
pub fn crowded_deck(seed: u32) -> Design {
  var rng = random.new(seed), design = worked_deck(seed)
  for _ in 0..rng.below(4) {
    post = one_of(frame(design).posts(), edit rng)
    y = if rng.chance(0.3) { rng.between(1, 3) } else { post.y + rng.between(-5, 5) }
    design = posts.added(design, at(post.x + any_offset(edit rng), y)) else continue
  }

  corner = design.bounds().far_corner()
  for _ in 0..rng.below(4) {
    offset = at([0, 20, 35, 36][rng.below(4)], [0, 0, 35, 36][rng.below(4)])
    design = with_area(design, :stairs, rect(-72, 0, -36, 36).shifted(corner.plus(offset)))
  }

  design
}

// Returns a notch in one of the deck's spans, which is often only just clear of a beam, or not.
fn notch_in_a_span(design: Design, edit rng: Rng) -> Rect? {
  joist = try rng.choice(frame(design).joists)
  (supports, index) = (joist.run.supports, rng.between(1, joist.run.supports.size - 1))
  gaps =
    List.filled_by(2, _ => [0, 5, 6, 6, 7, rng.between(6, 48), rng.between(6, 48)][rng.below(7)])
  (from, to) = (supports[index - 1] + gaps[0], supports[index] - gaps[1])
  left = joist.x + any_offset(edit rng)
  if from >= to { return none }
  rect(left, from, left + rng.between(1, 60), to)
}

// Has marked notches, and about half of these decks have one that's boxed.
pub fn marked_deck(seed: u32) -> Design {
  var rng = random.new(seed), design = worked_deck(seed)
  for edit row in design.spans.boxes {
    (row.header, row.trimmer) = (rng.between(0, 60), rng.between(0, 200))
  }

  for edit area in design.areas { area.is_marked = area.kind is :notch and rng.chance(0.5) }
  for _ in 0..rng.between(1, 5) {
    design = with_marked(design, notch_in_a_span(design, edit rng) else continue)
  }

  for _ in 0..rng.below(3) {
    design = any_change(design, edit rng).made_to(design) else continue
  }

  design
}

// Has marked notches whose sides are in line with other edges of the deck, or within inches of
// that.
pub fn aligned_deck(seed: u32) -> Design {
  var rng = random.new(seed), design = marked_deck(seed)
  for _ in 0..rng.between(1, 3) {
    boxed = notches_of(frame(design).openings)
    notch = rng.choice(if boxed.is_empty() { design.cutouts() } else { boxed }) else break
    (outward, gap) = ([-1, 1][rng.below(2)], max(rng.between(-4, 5), 0))
    x = if outward < 0 { notch.x.from - gap } else { notch.x.to + gap }
    far_edge = design.bounds().y.to
    (near, far) = match rng.below(3) {
      0 => (notch.y.from, notch.y.to)
      1 => (far_edge - rng.between(1, min(far_edge, 24)), far_edge)
      else => (rng.below(far_edge), rng.below(far_edge))
    }

    width = rng.between(1, 60) * [outward, outward, -outward][rng.below(3)]
    other = Rect.between(at(x, near), at(x + width, far)) else continue
    design = if rng.chance(0.5) {
      with_marked(design, other)
    } else {
      with_area(design, :notch, other)
    }
  }

  design
}
