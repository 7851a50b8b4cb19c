// What's wrong with a framing.
part fault_rules

import ./design { Design }
import ./framing { Beam, Framing, Joist, Misfit }
import ./geometry { Interval, Point, Rect, Segment }
import ./inches
import ./members { Member, Role, is_header_of, is_trimmer_of }
import ./opening { Obstacle, Opening }
import ./run { Reach }
import ./span_table { column_for }
import ./stairs
import ./timber { Timber, joists_and_trimmers, quarters_per_inch, thickness }

pub type Problem =
  | beyond_table(Role, Reach)
  | post_on_drain
  | post_in_wall
  | posts_collide
  | beams_overlap
  // Each is a joist or a trimmer.
  | joists_clash(Role, Role)
  | stairs_overlap
  | stairs_adrift
  | longer_than_stock(Member)
  | not_boxed(Obstacle)

// Somewhere to show a fault. A post's line is a single point.
pub type Place = line(Segment) | timber(Timber) | area(Rect)

// Returns the two corners, of which the first is nearer the wall and further left.
pub fn Place.corners(self) -> (Point, Point) {
  match self {
    :line(line) => (line.from, line.to)
    :timber(timber) => (timber.line.from, timber.line.to)
    :area(rect) => (rect.near_corner(), rect.far_corner())
  }
}

fn point_at(point: Point) -> Place { :line(Segment { from: point, to: point }) }

pub data Fault { problem: Problem, places: List<Place> }

// Red is kept for these, and the rest are warnings.
pub fn Fault.is_beyond_table(self) -> Bool { @problem is :beyond_table(_, _) }

pub fn Fault.message(self) -> Text {
  match @problem {
    :beyond_table(role, reach) => {
      what = if role is :joist | :beam { "{role.label} {reach.kind.name}" } else { "{role.label}" }
      "{what} {inches.show(reach.to - reach.from)} > {inches.show(reach.allowed)}"
    }
    :post_on_drain => "post on a drain"
    :post_in_wall => "post in the wall"
    :posts_collide => "posts collide"
    :beams_overlap => "beams overlap"
    :joists_clash(:joist, :joist) => "joists clash"
    :joists_clash(:trimmer, :trimmer) => "trimmers clash"
    :joists_clash(_, _) => "joist and trimmer clash"
    :stairs_overlap => "stairs overlap"
    :stairs_adrift => "stairs miss the deck"
    :longer_than_stock(member) => "no stock for {inches.show(member.length)} {member.role.label}"
    :not_boxed(obstacle) => "marked notch isn't boxed: {obstacle.reason}"
  }
}

pub fn beyond_table(design: Design, framing: Framing) -> List<Fault> {
  claim every line: Segment {
    marks_red(result, line) == exceeds_table(line, design, framing)
  }

  claim is_red_only_on_lines(result)

  framing.beams.flat_map(beam => beam_faults(beam, design))
    + framing.joists.flat_map(joist => joist_faults(joist, design))
    + framing.openings.flat_map(opening => opening_faults(opening, design))
}

fn opening_faults(opening: Opening, design: Design) -> List<Fault> {
  claim every line: Segment {
    marks_red(result, line) == is_long_in_box(opening, line, design)
  }

  row = design.spans.boxes[Int(design.materials.joist)]
  headers = opening.headers().map(header => header.line())
  trimmers = opening.trimmers().map(trimmer => trimmer.line)
  too_long(:notch_header, headers, opening.notch.x, row.header)
    + too_long(:trimmer, trimmers, opening.span, row.trimmer)
}

// Each of the lines is as long as `extent`.
fn too_long(role: Role, lines: [Segment], extent: Interval, allowed: Int) -> List<Fault> {
  if extent.length() <= allowed { return [] }
  reach = Reach { kind: :span, from: extent.from, to: extent.to, allowed }
  lines.map(line => overreach(role, reach, line))
}

fn overreach(role: Role, reach: Reach, line: Segment) -> Fault {
  Fault { problem: :beyond_table(role, reach), places: [:line(line)] }
}

fn joist_faults(joist: Joist, design: Design) -> List<Fault> {
  claim every line: Segment {
    marks_red(result, line) == is_long_joist(joist, line, design)
  }

  joist.run.overreaches(design.spans.joist_limits(design.materials))
    .map(reach => overreach(:joist, reach, Segment.at_x(joist.x, reach.from, reach.to)))
}

fn beam_faults(beam: Beam, design: Design) -> List<Fault> {
  claim every line: Segment { marks_red(result, line) == is_long_beam(beam, line, design) }

  beam.run.overreaches(design.spans.beam_limits(design.materials, beam.load))
    .map(reach => overreach(:beam, reach, Segment.at_y(beam.y, reach.from, reach.to)))
}

pub fn warnings(design: Design, framing: Framing, special_orders: [Member]) -> List<Fault> {
  claim every fault in result { not fault.is_beyond_table() }
  claim marks_posts_in_wall(result, framing.beams, design.materials.post.width)
  claim marks_overlapping_beams(result, framing.beams, design.materials.beam.plies)
  claim marks_clashing_joists(result, framing)

  (width, drains) = (design.materials.post.width, design.rects_of(:drain))
  posts = framing.posts()
  on_drains = posts.filter(post => drains.any(drain => stands_on(post, width, drain)))
  adrift =
    design.rects_of(:stairs).filter(rect => stairs.header_lines(rect, framing.bays).is_empty())
  rest = on_drains.map(post => fault_at(post, :post_on_drain))
    + colliding(posts, width)
    + overlapping_stairs(design.rects_of(:stairs))
    + framing.misfits.map(misfit => not_boxed(misfit))
    + adrift.map(rect => fault_at(rect.near_corner(), :stairs_adrift))
    + special_orders.map(member => Fault {
      problem: :longer_than_stock(member),
      places: [:line(member.line)],
    })

  posts_in_wall(framing, width)
    + overlapping_beams(framing.beams, design.materials.beam.plies)
    + clashing_joists(framing)
    + rest
}

fn fault_at(point: Point, problem: Problem) -> Fault {
  Fault { problem, places: [point_at(point)] }
}

fn not_boxed(misfit: Misfit) -> Fault {
  sides = misfit.notch.sides().map(side => Place.line(side))
  Fault { problem: :not_boxed(misfit.obstacle), places: [point_at(misfit.notch.middle())] + sides }
}

fn stands_on(post: Point, width: Int, drain: Rect) -> Bool {
  half = width / 2
  drain.x.from - half < post.x < drain.x.to + half
    and drain.y.from - half < post.y < drain.y.to + half
}

fn posts_in_wall(framing: Framing, width: Int) -> List<Fault> {
  claim every fault in result { fault.problem is :post_in_wall }
  claim marks_posts_in_wall(result, framing.beams, width)

  framing.posts().filter(post => 2 * post.y < width).map(post => fault_at(post, :post_in_wall))
}

// Each fault is on the length that the two beams share.
fn overlapping_beams(beams: [Beam], plies: Int) -> List<Fault> {
  claim every fault in result { fault.problem is :beams_overlap }
  claim marks_overlapping_beams(result, beams, plies)

  var found = List<Fault>()
  for at, beam in beams {
    for done, earlier in beams[..at] {
      invariant marks_overlapping_beams(found, beams[..at], plies)
      invariant every i in 0..done { marks_overlap(found, beam, beams[i], plies) }

      if quarters_per_inch * (beam.y - earlier.y).abs() >= plies * thickness { continue }
      shared = beam.run.extent.shared(earlier.run.extent) else continue
      found.push(Fault {
        problem: :beams_overlap,
        places: [
          :line(Segment.at_y(beam.y, shared.from, shared.to)),
          :line(Segment.at_y(earlier.y, shared.from, shared.to)),
        ],
      })
    }
  }

  found
}

fn clashing_joists(framing: Framing) -> List<Fault> {
  claim every fault in result { fault.problem is :joists_clash(_, _) }
  claim marks_clashing_joists(result, framing)

  all = joists_and_trimmers(framing)
  var found = List<Fault>()
  for at, timber in all {
    for done, earlier in all[..at] {
      invariant every j in 0..at {
        every i in 0..j { marks_clash(found, all[j], all[i]) }
      }

      invariant every i in 0..done { marks_clash(found, timber, all[i]) }

      if timber.clashes(earlier) { found.push(clash(timber, earlier)) }
    }
  }

  found
}

fn clash(a: Timber, b: Timber) -> Fault {
  shared = a.depth().shared(b.depth()) else panic("two that clash share some length")
  Fault {
    problem: :joists_clash(role_of(a), role_of(b)),
    places: [:timber(a.cut_to(shared)), :timber(b.cut_to(shared))],
  }
}

fn role_of(timber: Timber) -> Role {
  if timber.offset == 0 { :joist } else { :trimmer }
}

fn overlapping_stairs(flights: [Rect]) -> List<Fault> {
  claim every fault in result { fault.problem is :stairs_overlap }

  var found = List<Fault>()
  for at, flight in flights {
    for earlier in flights[..at] {
      shared = flight.shared(earlier) else continue
      found.push(Fault {
        problem: :stairs_overlap,
        places: [point_at(shared.middle()), :area(shared)],
      })
    }
  }

  found
}

// Returns a fault for each post that overlaps earlier ones. They're filed in squares of a post's
// width, so only the nine squares around one have to be searched.
fn colliding(posts: [Point], width: Int) -> List<Fault> {
  claim every fault in result { fault.problem is :posts_collide }

  var squares = Map<(Int, Int), List<Point>>(), found = List<Fault>()
  for post in posts {
    (column, row) = (post.x.floor_div(width), post.y.floor_div(width))
    var others = List<Place>()
    for near in 0..9 {
      filed = squares.get((column - 1 + near % 3, row - 1 + near / 3)) else continue
      for other in filed {
        if max((other.x - post.x).abs(), (other.y - post.y).abs()) < width {
          others.push(point_at(other))
        }
      }
    }

    if not others.is_empty() {
      found.push(Fault { problem: :posts_collide, places: [point_at(post)] + others })
    }

    squares.get_or_insert((column, row), []).push(post)
  }

  found
}
