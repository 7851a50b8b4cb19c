// Generates the changes that a user makes to a deck once it's drawn.
import random { Rng }
import ./decks { any_deck, any_table }
import ./design { AreaKind, Design }
import ./framing { frame }
import ./geometry { Point, Rect }
import ./materials { Materials }
import ./posts
import ./samples { at, rect, with_area }
import ./span_table { SpanTable }

pub type Change =
  | drag(from: Point, to: Point)
  | add(Point)
  | release(Point)
  | hold_all
  | add_area(AreaKind, Rect)
  | delete_area(Size)
  | drag_side(Size, Point)
  | new_table(SpanTable)
  | new_lumber(Materials)

// Returns none if the program refuses the change.
pub fn Change.made_to(self, take design: Design) -> Design? {
  match self {
    :drag(from, to) => posts.moved(design, from, to)
    :add(post) => posts.added(design, post)
    :release(post) => posts.released(design, post)
    :hold_all => posts.by_hand(design)
    :add_area(_, place) if not place.is_on_site() => none
    :add_area(kind, place) => with_area(design, kind, place)
    :delete_area(index) => {
      design.areas.remove(index)
      design
    }
    :drag_side(side, to) => {
      design.outline = try (try design.outline).with_side_through(side, to)
      design
    }
    :new_table(spans) => Design { ..design, spans }
    :new_lumber(materials) => Design { ..design, materials }
  }
}

// Faults hide where things line up or just fail to, so most distances are none or a few inches.
pub fn any_offset(edit rng: Rng, farthest: Int = 96) -> Int {
  most = [0, 0, 3, 24, farthest][rng.below(5)]
  rng.between(-most, most)
}

fn near(place: Point, edit rng: Rng, farthest: Int) -> Point {
  at(place.x + any_offset(edit rng, farthest), max(place.y + any_offset(edit rng, farthest), 0))
}

pub fn one_of(places: [Point], edit rng: Rng) -> Point { rng.choice(places) else at(0, 0) }

pub fn any_change(design: Design, edit rng: Rng, farthest: Int = 96) -> Change {
  framing = frame(design)
  post = one_of(framing.posts(), edit rng)
  landmarks = framing.bays.flat_map(bay => [bay.near_corner(), bay.far_corner(), post])
  place = near(at(one_of(landmarks, edit rng).x, one_of(landmarks, edit rng).y), edit rng, farthest)
  match rng.below(15) {
    0 | 1 => :add(place)
    2 | 3 => :release(post)
    4 => :hold_all
    5 | 6 => {
      size = rect(
        0,
        0,
        any_offset(edit rng, farthest).abs() + 6,
        any_offset(edit rng, farthest).abs() + 6,
      )
      :add_area(AreaKind.all[rng.below(4) % 3], size.shifted(place))
    }
    7 if design.areas.size > 0 => :delete_area(rng.below(design.areas.size))
    8 if design.outline is some(drawn) => {
      side = rng.below(drawn.corners.size - 1)
      :drag_side(side, near(drawn.corners[side], edit rng, farthest))
    }
    9 => :new_table(any_table(edit rng))
    10 => :new_lumber(any_deck(edit rng).materials)
    11 => :drag(post, place)
    else => :drag(post, near(post, edit rng, farthest))
  }
}
