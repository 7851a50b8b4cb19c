// What the user can do to the posts. Each function returns a new design, which is framed afresh
// around the posts that it holds.
import ./design { Design, HeldBeam }
import ./framing { Beam, Framing, frame }
import ./geometry { Point, Rect, Row }
import ./opening { notches_of }

pub fn is_held(design: Design, post: Point) -> Bool {
  design.held.any(beam => beam.row.y == post.y and beam.posts.has(post.x))
}

// A beam that's held at any other distance from the wall is held just as it was, with its posts.
spec fn keeps_other_holds(before: Design, after: Design, from: Int, to: Int) -> Bool {
  every hold in before.held {
    if hold.row.y != from and hold.row.y != to { after.held.has(hold) }
  }
}

// A post that moves toward or away from the wall takes its whole beam with it. Returns none if `to`
// isn't under the deck, or there's no post at `from`.
pub fn moved(design: Design, from: Point, to: Point) -> Design? {
  claim if result is some(changed) { is_held(changed, to) }
  claim if result is some(changed) { keeps_other_holds(design, changed, from.y, to.y) }

  framing = frame(design)
  carried =
    try framing.beams.first_where(beam => beam.y == from.y and beam.run.supports.has(from.x))
  along = carried.run.extent
  bay = try bays_over(design, framing, to).min_by(bay => not bay.x.overlaps(along))
  row = Row { y: to.y, along: along.hull(bay.x) }
  if to.y == from.y { return with_post(without_post(design, from), row, to.x) }

  var changed = without_beam(design, carried.row(), framing.beams)
  changed.held.push(HeldBeam {
    row,
    posts: design.held_posts(carried.row()).filter(x => x != from.x and x != to.x) + [to.x],
  })

  changed
}

// A post that isn't under a beam gets a new one. Returns none if it isn't under the deck.
pub fn added(design: Design, post: Point) -> Design? {
  claim if result is some(changed) { is_held(changed, post) }
  claim if result is some(changed) { keeps_other_holds(design, changed, post.y, post.y) }

  framing = frame(design)
  bay = try bays_over(design, framing, post).max_by(bay => bay.x.length())
  over = framing.beams.first_where(beam => beam.row().has(post))
  with_post(design, Row { y: post.y, along: over?.run.extent else bay.x }, post.x)
}

// Lets go of a held post, and of its beam if that was the last.
pub fn released(design: Design, post: Point) -> Design {
  claim keeps_other_holds(design, result, post.y, post.y)

  (changed, beams) = (without_post(design, post), frame(design).beams)
  over = beams.first_where(beam => beam.row().has(post)) else return changed
  if not changed.held_posts(over.row()).is_empty() { return changed }
  without_beam(changed, over.row(), beams)
}

// Holds every post where it is, and stops adding more to suit the table.
pub fn by_hand(design: Design) -> Design {
  held = frame(design).beams.map(beam => HeldBeam { row: beam.row(), posts: beam.run.supports })
  Design { ..design, held, is_by_hand: true }
}

pub fn laid_afresh(design: Design) -> Design { Design { ..design, held: [], is_by_hand: false } }

// The ledger is at the wall, so no post can be. Nor can one be in a boxed notch, but beams are laid
// without those, so they don't divide the bays that this returns. Each of them has real deck at the
// post, and not just a notch, since a beam that's put across a notch unboxes it and is cut there.
fn bays_over(design: Design, framing: Framing, post: Point) -> List<Rect> {
  if post.y <= 0 { return [] }
  decked = framing.bays.filter(bay => bay.has(post))
  whole = design.without_marked(notches_of(framing.openings)).bays()
  whole.filter(bay => bay.has(post) and decked.any(real => real.x.overlaps(bay.x)))
}

// Holds a post, and the beam on this row unless that's held already.
fn with_post(take design: Design, row: Row, x: Int) -> Design {
  claim is_held(result, Point { x, y: row.y })
  claim keeps_other_holds(old design, result, row.y, row.y)

  if design.held.find_where(hold => hold.row.y == row.y and hold.row.along.covers(row.along))
      is some(at) {
    design.held[at].posts.push_unique(x)
  } else {
    design.held.push(HeldBeam { row, posts: [x] })
  }

  design
}

// The post's beam is still held.
fn without_post(take design: Design, post: Point) -> Design {
  claim keeps_other_holds(old design, result, post.y, post.y)

  for edit hold in design.held {
    if hold.row.y == post.y { hold.posts.retain(x => x != post.x) }
  }

  design
}

// Lets go of the beam on this row, which is one of `beams`.
fn without_beam(design: Design, row: Row, beams: [Beam]) -> Design {
  claim keeps_other_holds(design, result, row.y, row.y)

  others = beams.map(beam => beam.row()).filter(other => other != row)
  held = design.held.flat_map(hold => if hold.row.touches(row) {
    parts_of(hold, others, design.is_by_hand)
  } else {
    [hold]
  })

  Design { ..design, held }
}

// Notches may have cut a held beam into several. One with no held post is kept only in hand work.
fn parts_of(hold: HeldBeam, rows: [Row], is_by_hand: Bool) -> List<HeldBeam> {
  rows
    .filter(row => row.touches(hold.row))
    .map(row => HeldBeam { row, posts: hold.posts.filter(x => row.along.has(x)) })
    .filter(part => is_by_hand or not part.posts.is_empty())
}
