import ./design { AreaKind, Design, HeldBeam }
import ./framing { frame }
import ./posts
import ./samples { deep_deck, plain_deck, rect, with_area }

fn span_around(notch: Rect, design: Design) -> (Int, Int) {
  cut = with_area(design, :notch, notch)
  found = Opening.around(notch, CutDeck { bays: cut.bays(), cutouts: cut.cutouts() }, frame(design))
  (found.span.from, found.span.to)
}

test "a notch may touch the wall, and be 6 inches from a beam" {
  expect span_around(rect(48, each(0, 1), 84, 102), deep_deck) == (0, 108)
  expect span_around(rect(48, 114, 84, 210), deep_deck) == (108, 216)
}

test "a beam that's any nearer is in the way" {
  (near, far) = each((60, 103), (96, 120), (108, 150), (113, 150), (150, 211))
  expect span_around(rect(48, near, 84, far), deep_deck) fails :beam_in_the_way
}

// It's 6 feet deep as far as 60 along, and 12 feet deep from there on.
const stepped = with_area(plain_deck(240, 144), :notch, rect(0, 72, 60, 144))

test "both beams of the span have to cross the notch's whole width" {
  expect frame(stepped).beams.map(beam => (beam.y, beam.run.extent.to)) == [(66, 60), (132, 240)]
  expect span_around(rect(40, 12, 80, 24), stepped) fails :no_span
}

test "a beam that crosses some of its width is in the way anywhere in the span" {
  // A beam that's held in the narrow bay at the left goes no further than 60 along.
  short = HeldBeam { row: Row { y: 30, along: Interval { from: 0, to: 60 } }, posts: [] }
  var design = posts.by_hand(deep_deck)
  design =
    with_area(Design { ..design, held: design.held + [short] }, :notch, rect(0, 222, 60, 228))
  expect span_around(rect(59, 60, 90, 80), design) fails :beam_in_the_way
  expect span_around(rect(60, 20, 90, 80), design) == (0, 108)
}

test "a notch in an overhang is in no span" {
  expect span_around(rect(48, 222, 84, 226), deep_deck) fails :no_span
}

test "an inch of deck on each side will do, if it goes all along the span" {
  expect span_around(rect(1, 36, 167, 72), deep_deck) == (0, 108)
  at_an_edge = each(rect(0, 36, 36, 72), rect(132, 36, 168, 72), rect(200, 36, 236, 72))
  expect span_around(at_an_edge, deep_deck) fails :no_deck_beside

  beside = with_area(deep_deck, :notch, each(rect(34, 80, 48, 90), rect(64, 80, 70, 90)))
  expect span_around(rect(48, 36, 64, 72), beside) fails :no_deck_beside
}

test "nothing else may be cut out between its sides in that span, but a drain isn't cut out" {
  (notch, place) = (rect(48, 36, 84, 72), each(rect(66, 80, 70, 90), rect(66, 40, 70, 50)))
  kind = each(AreaKind.notch, AreaKind.stairs)
  expect span_around(notch, with_area(deep_deck, kind, place)) fails :other_cutout
  expect span_around(notch, with_area(deep_deck, :drain, place)) == (0, 108)
  expect span_around(notch, with_area(deep_deck, kind, rect(66, 108, 70, 120))) == (0, 108)
}

test "against the wall there's only the far header" {
  span = Interval { from: 0, to: 108 }
  expect Opening { notch: rect(48, 0, 84, 24), span }.headers().map(row => row.y) == [24]
  expect Opening { notch: rect(48, 1, 84, 24), span }.headers().map(row => row.y) == [1, 24]
}
