fn beam(length: Int, take held: List<Int> = []) -> Request {
  Request {
    extent: Interval { from: 0, to: length },
    limits: Limits { span: 96, overhang: 24 },
    longest_stock: 192,
    held,
  }
}

test "supports are evenly spaced" { expect beam(192).lay().supports == [12, 96, 180] }

test "the overhangs grow to their limit before another support is added" {
  expect beam(240).lay().supports == [24, 120, 216]
  expect beam(241).lay().supports == [12, 84, 156, 229]
}

test "the others make way for a held support" {
  expect beam(192, [104]).lay().supports == [12, 104, 180]
  expect beam(192, [120]).lay().supports == [12, 66, 120, 180]
}

test "an end support that's dragged a short way in isn't replaced" {
  expect beam(192, [44]).lay().supports == [44, 112, 180]
  expect beam(192, [45]).lay().supports == [12, 45, 112, 180]
}

test "an inner support that's held near an end doesn't stand in for the end one" {
  request = Request { ..beam(150, [each(108, 107)]), preferred: [108] }
  expect request.lay().supports == [12, request.held[0], 138]
}

test "a preferred place is used only if it's within the table" {
  expect Request { ..beam(192), preferred: [20, 100, 160] }.lay().supports == [20, 100, 180]
}

test "a run that's laid by hand gets only the two supports that it must have" {
  expect Request { ..beam(400, [10, 200]), is_by_hand: true }.lay().supports == [10, 200]
  expect Request { ..beam(400, [300]), is_by_hand: true }.lay().supports == [12, 300]
}

test "a passing beam is the end support until the overhang is beyond the table" {
  request = Request { ..beam(96), limits: Limits { span: 96, overhang: 20 } }
  expect Request { ..request, passing: [76] }.lay().supports == [8, 76]
  expect Request { ..request, passing: [75] }.lay().supports == [8, 75, 88]
  expect Request { ..request, passing: [20] }.lay().supports == [20, 88]
  expect Request { ..request, passing: [21] }.lay().supports == [8, 21, 88]
}

test "a passing beam is the end support up to a quarter of the allowed span" {
  request = Request { ..beam(96), limits: Limits { span: 96, overhang: 36 } }
  expect Request { ..request, passing: [72] }.lay().supports == [8, 72]
  expect Request { ..request, passing: [71] }.lay().supports == [8, 71, 88]
}

test "a passing beam is the end support up to half of the span behind it" {
  expect Request { ..beam(96), passing: [48, 80] }.lay().supports == [8, 48, 80]
  expect Request { ..beam(96), passing: [49, 80] }.lay().supports == [8, 49, 80, 88]
}

test "a passing beam is the end support only if the run can still be cut from stock" {
  request = Request { ..beam(96), limits: Limits { span: 138, overhang: 24 }, passing: [72] }
  expect Request { ..request, longest_stock: 96 }.lay().supports == [16, 72]
  expect Request { ..request, longest_stock: 95 }.lay().supports == [7, 72, 89]
}

test "a run's own end support is always beyond the passing beams" {
  expect Request { ..beam(96), passing: [80, 90] }.lay().supports == [8, 80, 90, 96]
  expect Request { ..beam(96), passing: [6, 16] }.lay().supports == [0, 6, 16, 88]
}

test "a passing beam doesn't take the ledger's place" {
  expect Request { ..beam(96), has_ledger: true, passing: [10] }.lay().supports == [0, 10, 88]
}

test "a leading beam is the end support if its overhang is short enough, and else an inner one" {
  expect Request { ..beam(192), leading: [168] }.lay().supports == [12, 90, 168]
  expect Request { ..beam(192), leading: [167] }.lay().supports == [12, 89, 167, 180]
}

test "a leading beam is left out if its posts could run into those of another" {
  expect Request { ..beam(192, [96]), leading: [90] }.lay().supports == [12, 90, 96, 180]
  expect Request { ..beam(192, [96]), leading: [91] }.lay().supports == [12, 96, 180]
  expect Request { ..beam(192), leading: [100, 95] }.lay().supports == [12, 100, 180]
}

type Length = Int where 1 <= it <= 600

test "left to itself, a run is within the table and can be cut from stock" (
  length: Length,
  span: Length,
  overhang: u8,
  longest_stock: Length,
  has_ledger: Bool,
  preferred: List<Length>,
  leading: List<Length>,
) {
  limits = Limits { span, overhang }
  run = Request {
    extent: Interval { from: 0, to: length },
    limits,
    longest_stock,
    has_ledger,
    leading: leading.map(at => Int(at)),
    preferred: preferred.map(at => Int(at)),
  }.lay()

  expect run.overreaches(limits).is_empty()
  expect run.pieces(longest_stock).all(piece => piece.length() <= longest_stock)
}

test "a support takes the end one's place within a third of a span, unless an inner one is nearer" (
  length: Length,
  span: Length,
  overhang: u8,
) {
  free = Request { ..beam(length), limits: Limits { span, overhang }, longest_stock: 1200 }
  places = free.lay().supports
  (first, inner, last) = (places[0], places[1..places.size - 1], places[places.size - 1])
  for at in first + 1..last {
    supports = Request { ..free, held: [at] }.lay().supports
    (end, other_end) = if at - first <= last - at { (first, last) } else { (last, first) }
    distance = (at - end).abs()
    takes_over = 3 * distance <= span and inner.all(place => distance < (at - place).abs())
    expect supports.has(other_end) and supports.has(end) != takes_over
  }
}

test "wherever supports are held, others are added until every span is within the table" (
  span: Length,
  overhang: u8,
  held: List<Length>,
  passing: List<Length>,
  has_ledger: Bool,
) {
  supports = Request {
    ..beam(600, held.map(at => Int(at))),
    limits: Limits { span, overhang },
    passing: passing.map(at => Int(at)),
    has_ledger,
  }.lay().supports

  for i in 1..supports.size { expect supports[i] - supports[i - 1] <= span }
}
