// Finds the long beams, which go on from one bay into another. A bay meets two kinds:
// - A *passing* beam comes to both sides of a narrow strip. The strip has to let it through, and
//   may rest its joists on it in place of an end beam.
// - A *leading* beam comes from a wider bay beyond a tree. The bay lines up with it if it's a
//   sliver, or if that costs it no more beams.
//
// A bay's *own* beams are those that it offers as leading beams to the next bay. That's all that it
// rests on, except that a bay which is itself led doesn't hand on those that only pass through it.
part of framing

const widest_crossing = 4 * foot

data LongBeams { passing: List<Int>, leading: List<Int> }

// Returns those that come to one of the bays as they're framed now. Only the bays before it, which
// are wider, can lead it, and only if it was led when it was last laid.
fn long_beams_to(framed: [FramedBay], index: Int, slim_bays: [Rect], deck: [Rect]) -> LongBeams {
  (bay, is_led) = (framed[index].rect(), not framed[index].long_beams.leading.is_empty())
  LongBeams {
    passing: passing_beams(bay, framed, slim_bays),
    leading: if is_led { leading_beams(bay, framed[..index], deck) } else { [] },
  }
}

fn FramedBay.own_beams(self) -> List<Int> {
  LongBeams { passing, leading } = @long_beams
  @run.supports.filter(y => y > 0 and (leading.is_empty() or leading.has(y) or not passing.has(y)))
}

// Returns the beams that could come to the bay from beyond a tree, those of the wider side first. A
// narrow bay of another depth isn't such a side, as it may be a strip with short beams of its own.
fn leading_beams(bay: Rect, wider: [FramedBay], deck: [Rect]) -> List<Int> {
  sides = wider.filter(
    side => side.run.extent == bay.y
      or (side.width.length() > widest_crossing and side.run.extent.overlaps(bay.y))
  )
  left = sides.filter(side => side.width.to <= bay.x.from).max_by(side => side.width.to)?.width
  right = sides.filter(side => bay.x.to <= side.width.from).min_by(side => side.width.from)?.width
  sides
    .filter(side => side.width == left or side.width == right)
    .flat_map(side => beams_past_trees(side, bay, deck))
}

// Returns the side's beams that have deck all the way to the bay. There are none unless the two are
// parted by narrow strips alone, or by a row of those with more of that side between them.
fn beams_past_trees(side: FramedBay, bay: Rect, deck: [Rect]) -> List<Int> {
  gap = Interval.between(min(side.width.to, bay.x.to), max(side.width.from, bay.x.from))
    else return []
  depth = side.run.extent.shared(bay.y) else return []
  between = deck.filter(other => other.x.overlaps(gap) and other.y.touches(depth))

  var strips: List<Interval> = [gap]
  for other in between.filter(other => other.y.covers(depth)) {
    if other.y != side.run.extent or other.x.touches(bay.x) { return [] }
    strips = geometry.without(strips, other.x)
  }

  if strips.any(strip => strip.length() > widest_crossing) { return [] }
  side.own_beams().filter(y => depth.has(y) and is_under(between, Row { y, along: gap }))
}

// A beam that comes to both sides of a narrow strip of deck goes on through it, needed or not,
// which is simpler to build than two more beam ends with a post under each. The strip may be this
// bay alone, or take in others beside it. Returns such beams from the wall outward.
fn passing_beams(bay: Rect, framed: [FramedBay], slim_bays: [Rect]) -> List<Int> {
  if bay.x.length() > widest_crossing { return [] }
  reach = Interval { from: bay.x.from - widest_crossing, to: bay.x.to + widest_crossing }
  nearby = framed.filter(other => other.width.touches(reach) and other.run.extent.touches(bay.y))
  slim = slim_bays.filter(other => other.x.touches(reach) and other.y.touches(bay.y))
  deck = nearby.map(other => other.rect()) + slim + [bay]
  beams = bearing_rows(nearby, slim).filter(row => row.y > 0 and bay.y.has(row.y))

  var passing = List<Int>()
  for left in beams.filter(row => row.along.from < bay.x.from) {
    right = beams.first_where(row => row.y == left.y and bay.x.to < row.along.to) else continue
    strip = Interval { from: min(left.along.to, bay.x.from), to: max(right.along.from, bay.x.to) }
    if strip.length() <= widest_crossing and is_under(deck, Row { y: left.y, along: strip }) {
      passing.push_unique(left.y)
    }
  }

  passing
}

fn is_under(deck: [Rect], row: Row) -> Bool {
  decked = deck.filter(bay => bay.y.has(row.y)).map(bay => Row { ..row, along: bay.x })
  geometry.merged_rows(decked).any(stretch => stretch.along.covers(row.along))
}
