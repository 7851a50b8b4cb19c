// Decides whether one notch can be boxed, and says where its headers and trimmers go.
import ./framing { Beam, Framing, bears_at }
import ./geometry { Interval, Rect, Row, Segment }
import ./timber { Timber, thickness }

// How far a notch has to be from a beam's center line.
const beam_clearance = 6

// A notch that's boxed. `span` goes from the ledger or beam before it to the beam beyond it.
pub data Opening { notch: Rect, span: Interval }

pub fn notches_of(openings: [Opening]) -> List<Rect> { openings.map(opening => opening.notch) }

pub spec fn Opening.has_header_at(self, y: Int) -> Bool {
  y == @notch.y.to or (y == @notch.y.from and y != 0)
}

// Whether a header passes through this place. Its ends don't count, as those hang from the joists.
pub spec fn hangs_at(openings: [Opening], x: Int, y: Int) -> Bool {
  any opening in openings {
    opening.notch.x.from < x < opening.notch.x.to and opening.has_header_at(y)
  }
}

// Whether it cuts the joists on this line. Those along its sides aren't cut.
pub fn Opening.cuts(self, x: Int) -> Bool { @notch.x.from < x < @notch.x.to }

// Against the wall there's only the far one.
pub fn Opening.headers(self) -> List<Row> {
  claim every row: Row {
    result.has(row) == (row.along == @notch.x and @has_header_at(row.y))
  }

  (near, far) = (Row { y: @notch.y.from, along: @notch.x }, Row { y: @notch.y.to, along: @notch.x })
  if near.y == 0 { [far] } else { [near, far] }
}

// A trimmer lies against its joist, on the side away from the notch.
pub fn Opening.trimmers(self) -> List<Timber> { [@left_trimmer(), @right_trimmer()] }

pub fn Opening.left_trimmer(self) -> Timber {
  Timber { line: Segment.at_x(@notch.x.from, @span.from, @span.to), offset: -thickness }
}

pub fn Opening.right_trimmer(self) -> Timber {
  Timber { line: Segment.at_x(@notch.x.to, @span.from, @span.to), offset: thickness }
}

// Why a notch can't be boxed.
pub table Obstacle | reason: Str {
  beam_in_the_way  | "a beam is in the way"
  no_span          | "it isn't in a joist span"
  no_deck_beside   | "a side of it lacks deck"
  other_cutout     | "its span has another cutout"
  undoes_another   | "it would unbox another"
}

// The deck as it really is, with all of its notches and stairs cut out.
pub data CutDeck { bays: List<Rect>, cutouts: List<Rect> }

// Whether there's deck just outside both sides of the notch, all along this depth.
pub fn CutDeck.flanks(self, notch: Rect, depth: Interval) -> Bool {
  @bays.any(left => left.x.to == notch.x.from and left.y.covers(depth))
    and @bays.any(right => right.x.from == notch.x.to and right.y.covers(depth))
}

// The span takes in the notch, with a ledger or a beam at each end and deck along each side.
pub spec fn Opening.fits(self, deck: CutDeck, framed: Framing) -> Bool {
  (left, right) = (@notch.x.from, @notch.x.to)
  @span.covers(@notch.y)
    and (any bay in deck.bays { bay.x.to == left and bay.y.covers(@span) })
    and (any bay in deck.bays { bay.x.from == right and bay.y.covers(@span) })
    and @rests_on(framed.ledgers, framed.beams)
}

pub spec fn Opening.rests_on(self, ledgers: [Row], beams: [Beam]) -> Bool {
  bears_at(ledgers, beams, @notch.x.from, @span.from)
    and bears_at(ledgers, beams, @notch.x.to, @span.from)
    and bears_at(ledgers, beams, @notch.x.from, @span.to)
    and bears_at(ledgers, beams, @notch.x.to, @span.to)
}

// The notch is one of the deck's cutouts, and `framed` was laid without it.
pub fn Opening.around(notch: Rect, deck: CutDeck, framed: Framing) -> Opening {
  claim if succeeds { result.notch == notch and result.fits(deck, framed) }

  if not deck.flanks(notch, notch.y) { fail Obstacle.no_deck_beside }

  beams = framed.beams.map(beam => beam.row()).filter(row => row.along.overlaps(notch.x))
  if beams.any(row => notch.y.from - beam_clearance < row.y < notch.y.to + beam_clearance) {
    fail Obstacle.beam_in_the_way
  }

  across = (framed.ledgers + beams).filter(row => row.along.covers(notch.x)).map(row => row.y)
  near = across.filter(y => y <= notch.y.from).max() else fail Obstacle.no_span
  far = across.filter(y => y >= notch.y.to).min() else fail Obstacle.no_span
  span = Interval { from: near, to: far }
  prove every y in across {
    bears_at(framed.ledgers, framed.beams, notch.x.from, y)
      and bears_at(framed.ledgers, framed.beams, notch.x.to, y)
  }

  if deck.cutouts.count(cutout => cutout.x.overlaps(notch.x) and cutout.y.overlaps(span)) > 1 {
    fail Obstacle.other_cutout
  }

  if not deck.flanks(notch, span) { fail Obstacle.no_deck_beside }
  if beams.any(row => near < row.y < far) { fail Obstacle.beam_in_the_way }
  Opening { notch, span }
}
