// Decides whether one notch can be boxed, and says where its headers and trimmers go.
import ./framing { Framing }
import ./geometry { Interval, Rect, Row, Segment }

// How far a notch has to be from a beam's center line.
const beam_clearance = 6

// A notch that's boxed. `span` goes from the ledger or beam before it to the beam beyond it.
pub data Opening { notch: Rect, span: Interval }

pub fn notches_of(openings: [Opening]) -> List<Rect> { openings.map(opening => opening.notch) }

// Against the wall there's only the far one.
pub fn Opening.headers(self) -> List<Row> {
  (near, far) = (Row { y: @notch.y.from, along: @notch.x }, Row { y: @notch.y.to, along: @notch.x })
  if near.y == 0 { [far] } else { [near, far] }
}

pub fn Opening.trimmers(self) -> List<Segment> {
  [@notch.x.from, @notch.x.to].map(x => Segment.at_x(x, @span.from, @span.to))
}

// Why a notch can't be boxed.
pub table Obstacle | reason: Str {
  beam_in_the_way  | "a beam is in the way"
  no_span          | "it isn't in a joist span"
  no_deck_beside   | "a side of it lacks deck"
  other_cutout     | "its span has another cutout"
  undoes_another   | "it would unbox another"
}

// The deck as it really is, with all of its notches and stairs cut out.
pub data CutDeck { bays: List<Rect>, cutouts: List<Rect> }

// Whether there's deck just outside both sides of the notch, all along this depth.
pub fn CutDeck.flanks(self, notch: Rect, depth: Interval) -> Bool {
  @bays.any(left => left.x.to == notch.x.from and left.y.covers(depth))
    and @bays.any(right => right.x.from == notch.x.to and right.y.covers(depth))
}

// The notch is one of the deck's cutouts, and `framed` was laid without it.
pub fn Opening.around(notch: Rect, deck: CutDeck, framed: Framing) -> Opening {
  if not deck.flanks(notch, notch.y) { fail Obstacle.no_deck_beside }

  beams = framed.beams.map(beam => beam.row()).filter(row => row.along.overlaps(notch.x))
  if beams.any(row => notch.y.from - beam_clearance < row.y < notch.y.to + beam_clearance) {
    fail Obstacle.beam_in_the_way
  }

  across = (framed.ledgers + beams).filter(row => row.along.covers(notch.x)).map(row => row.y)
  near = across.filter(y => y <= notch.y.from).max() else fail Obstacle.no_span
  far = across.filter(y => y >= notch.y.to).min() else fail Obstacle.no_span
  span = Interval { from: near, to: far }

  if deck.cutouts.count(cutout => cutout.x.overlaps(notch.x) and cutout.y.overlaps(span)) > 1 {
    fail Obstacle.other_cutout
  }

  if not deck.flanks(notch, span) { fail Obstacle.no_deck_beside }
  if beams.any(row => near < row.y < far) { fail Obstacle.beam_in_the_way }
  Opening { notch, span }
}
