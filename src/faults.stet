// What's wrong with a framing.
import ./design { Design }
import ./framing { Beam, Framing, Joist }
import ./geometry { Point, Rect, Segment }
import ./inches
import ./members { Member, Role }
import ./run { Limits, Reach }
import ./stairs

pub type Problem =
  | beyond_table(Role, Reach)
  | post_on_drain
  | posts_collide
  | stairs_adrift
  | longer_than_stock(Member)

pub data Fault { line: Segment, problem: Problem }

// Red is kept for these, and the rest are warnings.
pub fn Fault.is_beyond_table(self) -> Bool { @problem is :beyond_table(_, _) }

pub fn Fault.message(self) -> Text {
  match @problem {
    :beyond_table(role, reach) => "{role.name} {reach.kind.name} {inches.show(reach.to - reach.from)} > {inches.show(reach.allowed)}"
    :post_on_drain => "post on a drain"
    :posts_collide => "posts collide"
    :stairs_adrift => "stairs miss the deck"
    :longer_than_stock(member) => "no stock for {inches.show(member.length)} {member.role.name}"
  }
}

spec fn marks_red(faults: [Fault], line: Segment) -> Bool {
  any fault in faults { fault.line == line and fault.is_beyond_table() }
}

pub fn beyond_table(framing: Framing, joist_limits: Limits) -> List<Fault> {
  // No joist or beam is passed over.
  claim every joist in framing.joists {
    every reach in joist.run.overreaches(joist_limits) {
      marks_red(result, Segment.at_x(joist.x, reach.from, reach.to))
    }
  }

  claim every beam in framing.beams {
    every reach in beam.run.overreaches(beam.limits) {
      marks_red(result, Segment.at_y(beam.y, reach.from, reach.to))
    }
  }

  framing.beams.flat_map(beam => beam_faults(beam))
    + framing.joists.flat_map(joist => joist_faults(joist, joist_limits))
}

fn joist_faults(joist: Joist, limits: Limits) -> List<Fault> {
  joist.run.overreaches(limits).map(reach => Fault {
    line: Segment.at_x(joist.x, reach.from, reach.to),
    problem: :beyond_table(:joist, reach),
  })
}

fn beam_faults(beam: Beam) -> List<Fault> {
  beam.run.overreaches(beam.limits).map(reach => Fault {
    line: Segment.at_y(beam.y, reach.from, reach.to),
    problem: :beyond_table(:beam, reach),
  })
}

pub fn warnings(design: Design, framing: Framing, special_orders: [Member]) -> List<Fault> {
  (width, drains) = (design.materials.post.width, design.rects_of(:drain))
  posts = framing.posts()
  on_drains = posts.filter(post => drains.any(drain => stands_on(post, width, drain)))
  adrift =
    design.rects_of(:stairs).filter(rect => stairs.header_lines(rect, framing.bays).is_empty())
  on_drains.map(post => fault_at(post, :post_on_drain))
    + colliding(posts, width).map(post => fault_at(post, :posts_collide))
    + adrift.map(rect => fault_at(rect.near_corner(), :stairs_adrift))
    + special_orders.map(member => Fault { line: member.line, problem: :longer_than_stock(member) })
}

fn fault_at(place: Point, problem: Problem) -> Fault {
  Fault { line: Segment { from: place, to: place }, problem }
}

fn stands_on(post: Point, width: Int, drain: Rect) -> Bool {
  half = width / 2
  drain.x.from - half < post.x < drain.x.to + half
    and drain.y.from - half < post.y < drain.y.to + half
}

// Returns each post that overlaps an earlier one. They're filed in squares of a post's width, so
// only the nine squares around one have to be searched.
fn colliding(posts: [Point], width: Int) -> List<Point> {
  var squares = Map<(Int, Int), List<Point>>(), found = List<Point>()
  for post in posts {
    (column, row) = (post.x.floor_div(width), post.y.floor_div(width))
    for near in 0..9 {
      others = squares.get((column - 1 + near % 3, row - 1 + near / 3)) else continue
      if others.any(other => max((other.x - post.x).abs(), (other.y - post.y).abs()) < width) {
        found.push(post)
        break
      }
    }

    squares.get_or_insert((column, row), []).push(post)
  }

  found
}
