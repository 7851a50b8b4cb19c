// Generates the changes that a user makes to a deck once it's drawn.
import random { Rng }
import ./design { AreaKind, Design }
import ./framing { frame }
import ./geometry { Point, Rect }
import ./materials { Materials }
import ./opening { notches_of }
import ./posts
import ./samples { any_deck, any_table, at, rect, with_area, with_marked }
import ./span_table { SpanTable }

pub type Change =
  | drag(from: Point, to: Point)
  | add(Point)
  | release(Point)
  | hold_all
  | add_area(AreaKind, Rect)
  | delete_area(Size)
  | drag_side(Size, Point)
  | new_table(SpanTable)
  | new_lumber(Materials)

// Returns none if the program refuses the change.
pub fn Change.made_to(self, take design: Design) -> Design? {
  match self {
    :drag(from, to) => posts.moved(design, from, to)
    :add(post) => posts.added(design, post)
    :release(post) => posts.released(design, post)
    :hold_all => posts.by_hand(design)
    :add_area(kind, place) => with_area(design, kind, place)
    :delete_area(index) => {
      design.areas.remove(index)
      design
    }
    :drag_side(side, to) => {
      design.outline = try (try design.outline).with_side_through(side, to)
      design
    }
    :new_table(spans) => Design { ..design, spans }
    :new_lumber(materials) => Design { ..design, materials }
  }
}

// Faults hide where things line up or just fail to, so most distances are none or a few inches.
fn any_offset(edit rng: Rng) -> Int {
  most = [0, 0, 3, 24, 96][rng.below(5)]
  rng.between(-most, most)
}

fn near(place: Point, edit rng: Rng) -> Point {
  at(place.x + any_offset(edit rng), max(place.y + any_offset(edit rng), 0))
}

fn one_of(places: [Point], edit rng: Rng) -> Point { rng.choice(places) else at(0, 0) }

pub fn any_change(design: Design, edit rng: Rng) -> Change {
  framing = frame(design)
  post = one_of(framing.posts(), edit rng)
  landmarks = framing.bays.flat_map(bay => [bay.near_corner(), bay.far_corner(), post])
  place = near(at(one_of(landmarks, edit rng).x, one_of(landmarks, edit rng).y), edit rng)
  match rng.below(15) {
    0 | 1 => :add(place)
    2 | 3 => :release(post)
    4 => :hold_all
    5 | 6 => {
      size = rect(0, 0, any_offset(edit rng).abs() + 6, any_offset(edit rng).abs() + 6)
      :add_area(AreaKind.all[rng.below(4) % 3], size.shifted(place))
    }
    7 if design.areas.size > 0 => :delete_area(rng.below(design.areas.size))
    8 if design.outline is some(drawn) => {
      side = rng.below(drawn.corners.size - 1)
      :drag_side(side, near(drawn.corners[side], edit rng))
    }
    9 => :new_table(any_table(edit rng))
    10 => :new_lumber(any_deck(edit rng).materials)
    11 => :drag(post, place)
    else => :drag(post, near(post, edit rng))
  }
}

// Many of these are hand work that was laid to another table, so they have plenty that's red.
pub fn worked_deck(seed: u32) -> Design {
  var rng = random.new(seed)
  var design = any_deck(edit rng)
  if rng.chance(0.4) {
    design = Design { ..posts.by_hand(design), spans: any_table(edit rng) }
  }

  for _ in 0..rng.below(7) {
    design = any_change(design, edit rng).made_to(design) else continue
  }

  design
}

// Has posts within inches of the wall and of other beams, and stairs that meet or just fail to.
pub fn crowded_deck(seed: u32) -> Design {
  var rng = random.new(seed), design = worked_deck(seed)
  for _ in 0..rng.below(4) {
    post = one_of(frame(design).posts(), edit rng)
    y = if rng.chance(0.3) { rng.between(1, 3) } else { post.y + rng.between(-5, 5) }
    design = posts.added(design, at(post.x + any_offset(edit rng), y)) else continue
  }

  corner = design.bounds().far_corner()
  for _ in 0..rng.below(4) {
    offset = at([0, 20, 35, 36][rng.below(4)], [0, 0, 35, 36][rng.below(4)])
    design = with_area(design, :stairs, rect(-72, 0, -36, 36).shifted(corner.plus(offset)))
  }

  design
}

// Returns a notch in one of the deck's spans, which is often only just clear of a beam, or not.
fn notch_in_a_span(design: Design, edit rng: Rng) -> Rect? {
  joist = try rng.choice(frame(design).joists)
  (supports, index) = (joist.run.supports, rng.between(1, joist.run.supports.size - 1))
  gaps =
    List.filled_by(2, _ => [0, 5, 6, 6, 7, rng.between(6, 48), rng.between(6, 48)][rng.below(7)])
  (from, to) = (supports[index - 1] + gaps[0], supports[index] - gaps[1])
  left = joist.x + any_offset(edit rng)
  if from >= to { return none }
  rect(left, from, left + rng.between(1, 60), to)
}

// Has marked notches, and about half of these decks have one that's boxed.
pub fn marked_deck(seed: u32) -> Design {
  var rng = random.new(seed), design = worked_deck(seed)
  for edit row in design.spans.boxes {
    (row.header, row.trimmer) = (rng.between(0, 60), rng.between(0, 200))
  }

  for edit area in design.areas { area.is_marked = area.kind is :notch and rng.chance(0.5) }
  for _ in 0..rng.between(1, 5) {
    design = with_marked(design, notch_in_a_span(design, edit rng) else continue)
  }

  for _ in 0..rng.below(3) {
    design = any_change(design, edit rng).made_to(design) else continue
  }

  design
}

// Has marked notches whose sides are in line with other edges of the deck, or within inches of
// that.
pub fn aligned_deck(seed: u32) -> Design {
  var rng = random.new(seed), design = marked_deck(seed)
  for _ in 0..rng.between(1, 3) {
    boxed = notches_of(frame(design).openings)
    notch = rng.choice(if boxed.is_empty() { design.cutouts() } else { boxed }) else break
    (outward, gap) = ([-1, 1][rng.below(2)], max(rng.between(-4, 5), 0))
    x = if outward < 0 { notch.x.from - gap } else { notch.x.to + gap }
    far_edge = design.bounds().y.to
    (near, far) = match rng.below(3) {
      0 => (notch.y.from, notch.y.to)
      1 => (far_edge - rng.between(1, min(far_edge, 24)), far_edge)
      else => (rng.below(far_edge), rng.below(far_edge))
    }

    width = rng.between(1, 60) * [outward, outward, -outward][rng.below(3)]
    other = Rect.between(at(x, near), at(x + width, far)) else continue
    design = if rng.chance(0.5) {
      with_marked(design, other)
    } else {
      with_area(design, :notch, other)
    }
  }

  design
}
