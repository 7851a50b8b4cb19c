// What the user can do to the posts. Each function returns a new design, which is framed afresh
// around the posts that it holds.
import ./design { Design, HeldBeam }
import ./framing { Beam, frame }
import ./geometry { Point, Rect, Row }

pub fn is_held(design: Design, post: Point) -> Bool {
  design.held.any(beam => beam.row.y == post.y and beam.posts.has(post.x))
}

// A beam that's held at any other distance from the wall is held just as it was, with its posts.
spec fn keeps_other_holds(before: Design, after: Design, from: Int, to: Int) -> Bool {
  every hold in before.held {
    if hold.row.y != from and hold.row.y != to { after.held.has(hold) }
  }
}

// A post that moves toward or away from the wall takes its whole beam with it. Returns none if `to`
// isn't under the deck, or there's no post at `from`.
pub fn moved(design: Design, from: Point, to: Point) -> Design? {
  claim if result is some(changed) { is_held(changed, to) }
  claim if result is some(changed) { keeps_other_holds(design, changed, from.y, to.y) }

  framing = frame(design)
  carried =
    try framing.beams.first_where(beam => beam.y == from.y and beam.run.supports.has(from.x))
  along = carried.run.extent
  bay = try bays_over(framing.bays, to).min_by(bay => not bay.x.overlaps(along))

  var held = still_held(design, framing.beams.filter(beam => beam.row() != carried.row()))
  held.push(HeldBeam {
    row: Row { y: to.y, along: along.hull(bay.x) },
    posts: design.held_posts(carried.row()).filter(x => x != from.x and x != to.x) + [to.x],
  })

  Design { ..design, held }
}

// A post that isn't under a beam gets a new one. Returns none if it isn't under the deck.
pub fn added(design: Design, post: Point) -> Design? {
  claim if result is some(changed) { is_held(changed, post) }
  claim if result is some(changed) { keeps_other_holds(design, changed, post.y, post.y) }

  framing = frame(design)
  bay = try bays_over(framing.bays, post).max_by(bay => bay.x.length())
  over = framing.beams.first_where(beam => beam.row().has(post))
  row = Row { y: post.y, along: over?.run.extent else bay.x }

  var held = still_held(design, framing.beams.filter(beam => beam.row() != row))
  held.push(HeldBeam { row, posts: design.held_posts(row).filter(x => x != post.x) + [post.x] })
  Design { ..design, held }
}

// Lets go of a held post, and of its beam if that was the last.
pub fn released(take design: Design, post: Point) -> Design {
  claim keeps_other_holds(old design, result, post.y, post.y)

  for edit beam in design.held {
    if beam.row.y == post.y { beam.posts.retain(x => x != post.x) }
  }

  design.held.retain(beam => not beam.posts.is_empty())
  design
}

// Holds every post where it is, and stops adding more to suit the table.
pub fn by_hand(design: Design) -> Design {
  held = frame(design).beams.map(beam => HeldBeam { row: beam.row(), posts: beam.run.supports })
  Design { ..design, held, is_by_hand: true }
}

pub fn laid_afresh(design: Design) -> Design { Design { ..design, held: [], is_by_hand: false } }

// The ledger is at the wall, so no post can be.
fn bays_over(bays: [Rect], post: Point) -> List<Rect> {
  bays.filter(bay => post.y > 0 and bay.has(post))
}

// Restates the holds by the beams as they now lie, since a later notch may have cut one in two.
fn still_held(design: Design, beams: [Beam]) -> List<HeldBeam> {
  holds = beams.map(beam => HeldBeam { row: beam.row(), posts: design.held_posts(beam.row()) })
  holds.filter(hold => not hold.posts.is_empty())
}
