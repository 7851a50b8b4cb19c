// Lays the joists, beams and posts of a design. Joists run out from the wall, and beams cross
// beneath them.
part boxing, boxed_joists, clearance

import ./design { Design, HeldBeam }
import ./geometry { Interval, Point, Rect, Row, Segment }
import ./inches { foot }
import ./opening { CutDeck, Obstacle, Opening, hangs_at, notches_of }
import ./run { Limits, Run }
import ./spacing { Request }
import ./timber { Timber, joists_and_trimmers }

const widest_crossing = 4 * foot
const rounds_to_settle = 8

// Its supports are distances from the wall. The one at 0, if it has that, is the ledger.
pub data Joist { x: Int, run: Run }

pub fn Joist.timber(self) -> Timber {
  Timber { line: Segment.at_x(@x, @run.extent.from, @run.extent.to) }
}

// Its supports are its posts, and its load is the most joist that it carries anywhere.
pub data Beam { y: Int, run: Run, load: Int }

spec fn Beam.carries(self, joist: Joist, load: Int) -> Bool {
  @run.extent.from <= joist.x <= @run.extent.to and joist.run.bears_with(@y, load)
}

spec fn Beam.has_load_of(self, joists: [Joist]) -> Bool {
  (any joist in joists { @carries(joist, @load) }) and every joist in joists {
    every load: Int {
      if @carries(joist, load) { load <= @load }
    }
  }
}

pub fn Beam.row(self) -> Row { Row { y: @y, along: @run.extent } }

pub type Framing {
  pub readonly bays: List<Rect>,
  pub readonly ledgers: List<Row>,
  pub readonly joists: List<Joist>,
  pub readonly beams: List<Beam>,
  pub readonly openings: List<Opening> = [],
  pub readonly misfits: List<Misfit> = [],
}
  // A run has two supports or more, and each of a joist's is a ledger, a beam or a header that's
  // really there.
  claim every joist in @joists {
    every y in joist.run.supports {
      bears_at(@ledgers, @beams, joist.x, y) or hangs_at(@openings, joist.x, y)
    }
  }
  // None of those crosses a joist without counting as its support, or else spans would
  // be misjudged and loads left out.
  claim every joist in @joists {
    every y in joist.run.extent.from..=joist.run.extent.to {
      if bears_at(@ledgers, @beams, joist.x, y) or hangs_at(@openings, joist.x, y) {
        joist.run.supports.has(y)
      }
    }
  }
  // Two beams never meet, as that would be a splice with no post under it.
  claim every j in 0..@beams.size {
    every i in 0..j {
      @beams[i].y != @beams[j].y or @beams[i].run.extent.to < @beams[j].run.extent.from
    }
  }
  // Each beam's load is the greatest that any joist puts on it. Boxing a notch changes no beam.
  claim if @openings.is_empty() {
    every beam in @beams { beam.has_load_of(@joists) }
  }
  claim every ledger in @ledgers { ledger.y == 0 }
  // A boxed notch has a joist along each side, from a ledger or a beam before it to one beyond it.
  claim every opening in @openings {
    opening.span.covers(opening.notch.y)
      and opening.rests_on(@ledgers, @beams)
      and runs_along(@joists, opening.notch.x.from, opening.span)
      and runs_along(@joists, opening.notch.x.to, opening.span)
  }
  // Those sides are edges of the deck.
  claim every opening in @openings {
    (any bay in @bays { bay.x.to == opening.notch.x.from })
      and any bay in @bays { bay.x.from == opening.notch.x.to }
  }

pub fn Framing.posts(self) -> List<Point> {
  @beams.flat_map(beam => beam.run.supports.map(x => Point { x, y: beam.y }))
}

pub fn Framing.notch_headers(self) -> List<Row> { @openings.flat_map(opening => opening.headers()) }

// A bay, the run that each joist in it makes, and the beams that it was laid to let through and to
// line up with.
data FramedBay { width: Interval, run: Run, passing: List<Int>, leading: List<Int> }

fn FramedBay.rect(self) -> Rect { Rect { x: @width, y: @run.extent } }

// If it follows long beams, any others that pass through it are the short ones of strips.
fn FramedBay.own_beams(self) -> List<Int> {
  @run.supports.filter(
    y => y > 0 and (@leading.is_empty() or @leading.has(y) or not @passing.has(y))
  )
}

pub spec fn bears_at(ledgers: [Row], beams: [Beam], x: Int, y: Int) -> Bool {
  (any ledger in ledgers { y == 0 and ledger.along.from <= x <= ledger.along.to })
    or any beam in beams {
      beam.y == y and beam.run.extent.from <= x <= beam.run.extent.to
    }
}

pub spec fn runs_along(joists: [Joist], x: Int, span: Interval) -> Bool {
  any joist in joists { joist.x == x and joist.run.extent.covers(span) }
}

spec fn Framing.has_post(self, x: Int, y: Int) -> Bool {
  any beam in @beams { beam.y == y and beam.run.supports.has(x) }
}

// A held post stands wherever there's a beam over it.
spec fn Framing.has_posts_of(self, holds: [HeldBeam]) -> Bool {
  every held in holds {
    every x in held.posts {
      if bears_at(@ledgers, @beams, x, held.row.y) { @has_post(x, held.row.y) }
    }
  }
}

// Frames the deck with no notch boxed, whatever is marked.
fn frame_around(design: Design) -> Framing {
  claim result.openings.is_empty()
  claim result.has_posts_of(design.held)

  // A held beam goes right across each bay that it enters.
  // - For a bay that lies between two joists, that's only tested.
  claim every held in design.held {
    every bay in result.bays {
      if held.enters(bay) and any joist in result.joists { bay.x.from < joist.x < bay.x.to } {
        every x: Int {
          if bay.x.has(x) { bears_at(result.ledgers, result.beams, x, held.row.y) }
        }
      }
    }
  }

  bays = design.bays()
  lines = joist_lines(bays, design.materials.spacing.inches)
  slim_bays = bays.filter(bay => not needs_beams(bay, bays, lines, design.held))
  framed = frame_bays(design, bays.filter(bay => not slim_bays.has(bay)), slim_bays)
  joists = lines.flat_map(x => joists_at(x, framed))
  rows = bearing_rows(framed, slim_bays)
  prove every joist in joists {
    every y in joist.run.supports { geometry.is_on_a_row(rows, joist.x, y) }
  }

  prove every x in lines {
    every bay in slim_bays { not bay.x.from < x < bay.x.to }
  }

  prove every joist in joists { lines.has(joist.x) }
  prove every joist in joists {
    every y in joist.run.extent.from..=joist.run.extent.to {
      if geometry.is_on_a_row(rows, joist.x, y) { joist.run.supports.has(y) }
    }
  }

  prove every bay in bays {
    if any joist in joists { bay.x.from < joist.x < bay.x.to } {
      not slim_bays.has(bay) and any laid in framed { laid.is_laid_for(bay, design.held) }
    }
  }

  ledgers = rows.filter(row => row.y == 0)
  beam_rows = rows.filter(row => row.y != 0)
  beams = beam_rows.map(row => lay_beam(design, row, joists))
  prove geometry.are_apart(beam_rows)
  prove every i, beam in beams {
    beam.y == beam_rows[i].y and beam.run.extent == beam_rows[i].along
  }

  prove every x: Int {
    every y: Int {
      bears_at(ledgers, beams, x, y) == geometry.is_on_a_row(rows, x, y)
    }
  }

  Framing { bays, ledgers, beams, joists }
}

// Joists go on centers from the deck's left edge, and along every edge that runs their way.
fn joist_lines(bays: [Rect], spacing: Int) -> List<Int> {
  claim every bay in bays { result.has(bay.x.from) and result.has(bay.x.to) }

  var lines = bays.flat_map(bay => [bay.x.from, bay.x.to])
  (some(left), some(right)) = (lines.min(), lines.max()) else return []
  for x in left..right by spacing { lines.push(x) }
  lines.sort()
  lines.dedup()
  lines
}

// A notch that fits between two joists cuts none, so the bays that it makes need nothing of their
// own, unless the user has put a beam there that doesn't pass through.
fn needs_beams(bay: Rect, bays: [Rect], lines: [Int], held: [HeldBeam]) -> Bool {
  lines.any(x => bay.x.from < x < bay.x.to)
    or held.any(
      beam => beam.enters(bay) and (bay.x.has(beam.row.along.from) or bay.x.has(beam.row.along.to))
    )
    or not bays.any(left => left.x.to == bay.x.from and left.y.covers(bay.y))
    or not bays.any(right => right.x.from == bay.x.to and right.y.covers(bay.y))
}

spec fn FramedBay.is_laid_for(self, bay: Rect, held: [HeldBeam]) -> Bool {
  @width == bay.x and @run.extent == bay.y and every beam in held {
    if beam.enters(bay) { @run.supports.has(beam.row.y) }
  }
}

// Each bay is framed, with a support on each held beam that enters it.
spec fn are_laid_for(framed: [FramedBay], bays: [Rect], held: [HeldBeam]) -> Bool {
  every bay in bays {
    any laid in framed { laid.is_laid_for(bay, held) }
  }
}

// Holding a beam where it already lies mustn't disturb the others. So the bays are laid to as few
// of the holds, from the oldest on, as will put every held beam in its place.
fn frame_bays(design: Design, bays: [Rect], slim_bays: [Rect]) -> List<FramedBay> {
  claim are_laid_for(result, bays, design.held)

  var earlier = copy design
  if not design.is_by_hand { earlier.held.clear() }
  loop {
    framed = lay_bays(earlier, bays, slim_bays)
    if framed.all(bay => design.held_beams(bay.rect()).all(y => bay.run.supports.has(y))) {
      return framed
    }

    earlier.held.push(design.held[earlier.held.size])
  }
}

// The widest bay goes first, and the others line their beams up with those before them.
fn lay_bays(design: Design, bays: [Rect], slim_bays: [Rect]) -> List<FramedBay> {
  claim are_laid_for(result, bays, design.held)

  (queue, deck) = (bays.sorted_by(bay => -bay.x.length()), bays + slim_bays)
  var framed = List<FramedBay>()
  for at, bay in queue {
    invariant are_laid_for(framed, queue[..at], design.held)

    leading = if design.is_by_hand { [] } else { long_beams(bay, framed, deck) }

    // The strips on each side may give up their own beams once they see the long ones come through.
    passing = if leading.is_empty() { passing_beams(bay, framed, []) } else { [] }
    framed.push(lay_bay(design, bay, framed, passing, leading))
  }

  if not design.is_by_hand { carry_through(design, edit framed, slim_bays, deck) }
  framed
}

spec fn are_laid_again(now: [FramedBay], before: [FramedBay], held: [HeldBeam]) -> Bool {
  now.size == before.size and every i in 0..now.size {
    every bay: Rect {
      if before[i].is_laid_for(bay, held) { now[i].is_laid_for(bay, held) }
    }
  }
}

// A bay can't know of the beams that are laid after it, or that come by way of a slim bay. So each
// is laid again whenever the beams that pass it or lead it turn out to be others.
fn carry_through(design: Design, edit framed: List<FramedBay>, slim_bays: [Rect], deck: [Rect]) {
  claim are_laid_again(framed, old framed, design.held)

  var rounds = 0, is_settled = false
  while not is_settled {
    is_settled = true
    for i in 0..framed.size {
      bay = framed[i]
      var passing = passing_beams(bay.rect(), framed, slim_bays)

      // Bays can undo each other forever, so in the end they only gain beams, which has to stop.
      if rounds >= rounds_to_settle { passing = Set.of(passing + bay.passing).keys().sorted() }
      leading = if bay.leading.is_empty() { [] } else { long_beams(bay.rect(), framed[..i], deck) }
      if passing == bay.passing and leading == bay.leading { continue }
      is_settled = false

      // The strips on each side get a round in which to take up the long beams that it has.
      if rounds == 0 and not leading.is_empty() { continue }

      // A bay that gains no beam keeps to the places that it has.
      gains = passing.any(y => not bay.run.supports.has(y))
      framed[i] = lay_bay(
        design,
        bay.rect(),
        if gains { framed[..] } else { framed[i..i + 1] },
        passing,
        leading,
      )
    }

    rounds += 1
  }
}

fn lay_bay(
  design: Design,
  bay: Rect,
  framed: [FramedBay],
  take passing: List<Int>,
  take leading: List<Int>,
) -> FramedBay {
  claim result.is_laid_for(bay, design.held)

  beside = framed.filter(other => other.width.touches(bay.x) and other.run.extent.overlaps(bay.y))
  leaders = if beside.is_empty() { framed } else { beside }
  request = Request {
    extent: bay.y,
    limits: design.spans.joist_limits(design.materials),
    longest_stock: design.materials.longest_stock(),
    has_ledger: bay.y.from == 0,
    held: design.held_beams(bay),
    passing,
    preferred: leaders.flat_map(other => other.run.supports),
    is_by_hand: design.is_by_hand,
  }

  var run = request.lay()
  if leading.any(y => not run.supports.has(y)) {
    // A sliver takes the long beams even if it needs fewer, but that would be waste in a wide bay.
    lined_up = Request { ..request, leading: leading.filter(y => not request.held.has(y)) }.lay()
    if bay.x.length() <= widest_crossing or lined_up.supports.size <= run.supports.size {
      run = lined_up
    }
  }

  FramedBay { width: bay.x, run, passing, leading }
}

// Returns the beams that could come to the bay from beyond a tree, those of the wider side first. A
// narrow bay of another depth isn't such a side, as it may be a strip with short beams of its own.
fn long_beams(bay: Rect, wider: [FramedBay], deck: [Rect]) -> List<Int> {
  sides = wider.filter(
    side => side.run.extent == bay.y
      or (side.width.length() > widest_crossing and side.run.extent.overlaps(bay.y))
  )
  left = sides.filter(side => side.width.to <= bay.x.from).max_by(side => side.width.to)?.width
  right = sides.filter(side => bay.x.to <= side.width.from).min_by(side => side.width.from)?.width
  sides
    .filter(side => side.width == left or side.width == right)
    .flat_map(side => beams_past_trees(side, bay, deck))
}

// Returns the side's beams that have deck all the way to the bay. There are none unless the two are
// parted by narrow strips alone, or by a row of those with more of that side between them.
fn beams_past_trees(side: FramedBay, bay: Rect, deck: [Rect]) -> List<Int> {
  gap = Interval.between(min(side.width.to, bay.x.to), max(side.width.from, bay.x.from))
    else return []
  depth = side.run.extent.shared(bay.y) else return []
  between = deck.filter(other => other.x.overlaps(gap) and other.y.touches(depth))

  var strips: List<Interval> = [gap]
  for other in between.filter(other => other.y.covers(depth)) {
    if other.y != side.run.extent or other.x.touches(bay.x) { return [] }
    strips = geometry.without(strips, other.x)
  }

  if strips.any(strip => strip.length() > widest_crossing) { return [] }
  side.own_beams().filter(y => depth.has(y) and is_under(between, Row { y, along: gap }))
}

// A beam that comes to both sides of a narrow strip of deck goes on through it, needed or not,
// which is simpler to build than two more beam ends with a post under each. The strip may be this
// bay alone, or take in others beside it. Returns such beams from the wall outward.
fn passing_beams(bay: Rect, framed: [FramedBay], slim_bays: [Rect]) -> List<Int> {
  if bay.x.length() > widest_crossing { return [] }
  reach = Interval { from: bay.x.from - widest_crossing, to: bay.x.to + widest_crossing }
  nearby = framed.filter(other => other.width.touches(reach) and other.run.extent.touches(bay.y))
  slim = slim_bays.filter(other => other.x.touches(reach) and other.y.touches(bay.y))
  deck = nearby.map(other => other.rect()) + slim + [bay]
  beams = bearing_rows(nearby, slim).filter(row => row.y > 0 and bay.y.has(row.y))

  var passing = List<Int>()
  for left in beams.filter(row => row.along.from < bay.x.from) {
    right = beams.first_where(row => row.y == left.y and bay.x.to < row.along.to) else continue
    strip = Interval { from: min(left.along.to, bay.x.from), to: max(right.along.from, bay.x.to) }
    if strip.length() <= widest_crossing and is_under(deck, Row { y: left.y, along: strip }) {
      passing.push_unique(left.y)
    }
  }

  passing
}

fn is_under(deck: [Rect], row: Row) -> Bool {
  decked = deck.filter(bay => bay.y.has(row.y)).map(bay => Row { ..row, along: bay.x })
  geometry.merged_rows(decked).any(stretch => stretch.along.covers(row.along))
}

spec fn needs_bearing(framed: [FramedBay], x: Int, y: Int) -> Bool {
  any bay in framed {
    bay.width.from <= x <= bay.width.to and bay.run.supports.has(y)
  }
}

// A joist on the line between two bays runs the depth of both, and rests on the beams of both.
fn joists_at(x: Int, framed: [FramedBay]) -> List<Joist> {
  claim every joist in result {
    every y in joist.run.supports { needs_bearing(framed, joist.x, y) }
  }

  claim every joist in result {
    joist.x == x and every y in joist.run.extent.from..=joist.run.extent.to {
      if needs_bearing(framed, x, y) { joist.run.supports.has(y) }
    }
  }

  crossed = framed.filter(bay => bay.width.has(x)).sorted_by(bay => bay.run.extent.from)
  var joists = List<Joist>()
  for at, bay in crossed {
    invariant every j in 0..joists.size {
      every i in 0..j { joists[i].run.extent.to < joists[j].run.extent.from }
    }

    invariant every joist in joists {
      every later in crossed[at..] { joist.run.extent.from <= later.run.extent.from }
    }

    invariant every done in crossed[..at] {
      every y in done.run.supports {
        any joist in joists { joist.run.supports.has(y) }
      }
    }

    invariant every joist in joists {
      joist.x == x and every y in joist.run.supports { needs_bearing(framed, x, y) }
    }

    if joists.last() is some(last) and last.run.extent.touches(bay.run.extent) {
      joists[joists.size - 1].run.join(bay.run)
    } else {
      joists.push(Joist { x, run: bay.run })
    }
  }

  prove every y: Int {
    if needs_bearing(framed, x, y) {
      any joist in joists { joist.run.supports.has(y) }
    }
  }

  joists
}

// Returns the lines of the ledgers and beams. One that reaches a slim bay from both sides carries
// on through it.
fn bearing_rows(framed: [FramedBay], slim_bays: [Rect]) -> List<Row> {
  claim every x: Int {
    every y: Int {
      if needs_bearing(framed, x, y) { geometry.is_on_a_row(result, x, y) }
    }
  }

  claim every x: Int {
    every y: Int {
      if geometry.is_on_a_row(result, x, y) {
        needs_bearing(framed, x, y) or any bay in slim_bays { bay.x.from < x < bay.x.to }
      }
    }
  }

  claim geometry.are_apart(result)

  needed = needed_rows(framed)
  geometry.merged_rows(needed + slim_bays.flat_map(bay => bridges(bay, needed)))
}

fn needed_rows(framed: [FramedBay]) -> List<Row> {
  claim every x: Int {
    every y: Int {
      geometry.is_on_a_row(result, x, y) == needs_bearing(framed, x, y)
    }
  }

  framed.flat_map(bay => bay.run.supports.map(y => Row { y, along: bay.width }))
}

fn bridges(bay: Rect, rows: [Row]) -> List<Row> {
  claim every bridge in result {
    bridge.along == bay.x
      and geometry.is_on_a_row(rows, bay.x.from, bridge.y)
      and geometry.is_on_a_row(rows, bay.x.to, bridge.y)
  }

  rows
    .filter(left => left.along.to == bay.x.from and bay.y.has(left.y))
    .filter(left => rows.any(right => right.y == left.y and right.along.from == bay.x.to))
    .map(left => Row { y: left.y, along: bay.x })
}

fn lay_beam(design: Design, row: Row, joists: [Joist]) -> Beam {
  claim result.y == row.y and result.run.extent == row.along
  claim result.has_load_of(joists)
  claim every held in design.held {
    every x in held.posts {
      if held.row.y == row.y and row.along.has(x) { result.run.supports.has(x) }
    }
  }

  loads =
    joists.filter_map(joist => if row.along.has(joist.x) { joist.run.load_on(row.y) } else { none })
  load = loads.max() else panic("a beam is only laid under a joist")
  request = Request {
    extent: row.along,
    limits: design.spans.beam_limits(design.materials, load),
    longest_stock: design.materials.longest_stock(),
    held: design.held_posts(row),
    is_by_hand: design.is_by_hand,
  }

  Beam { y: row.y, run: request.lay(), load }
}
