import random
import ./decks { Sketch, any_deck, marked_deck, worked_deck }
import ./inspection
import ./posts
import ./samples { at, deck, plain_deck, rect, shifted, with_area, with_marked }

fn members_of(design: Design, role: Role) -> List<Member> {
  list(design, framing.frame(design)).filter(member => member.role == role)
}

fn lengths(design: Design, role: Role) -> List<Int> {
  members_of(design, role).map(member => member.length)
}

test "a small deck with stairs" {
  design = with_area(deck, :stairs, rect(24, 144, 72, 180))
  expect lengths(design, :ledger) == [192] and lengths(design, :rim) == [192]
  expect lengths(design, :joist) == List.filled(13, 144)
  expect lengths(design, :stair_header) == [48]
  expect lengths(design, :beam) == [192, 192] and lengths(design, :post) == [36, 36, 36]
  boxed = with_marked(design, rect(72, 48, 108, 84))
  expect Role.all.map(role => members_of(boxed, role)[0].section.label).join(" ")
    == "2x8 2x8 2x8 2x8 2x8 2x8 2x10 6x6"
}

fn lines(design: Design, role: Role) -> List<Segment> {
  members_of(design, role).map(member => member.line)
}

test "a boxed notch has two-ply headers in place of its rims, and a trimmer on each side" {
  design = with_marked(deck, rect(72, 48, 108, 84))
  expect list(design, framing.frame(design)).size == 30
  expect lengths(design, :ledger) == [192] and lengths(design, :rim) == [192]
  expect lengths(design, :joist).sorted() == [48, 48, 60, 60] + List.filled(13, 144)
  expect lines(design, :notch_header) == [48, 48, 84, 84].map(y => Segment.at_y(y, 72, 108))
  expect lines(design, :trimmer) == [72, 108].map(x => Segment.at_x(x, 0, 132))
  expect lengths(design, :beam) == [192, 192] and lengths(design, :post).size == 3
}

test "a boxed notch against the wall has one header, and the ledger stops at it" {
  design = with_marked(deck, rect(72, 0, 120, 24))
  expect lengths(design, :ledger) == [72, 72] and lengths(design, :rim) == [192]
  expect lines(design, :notch_header) == List.filled(2, Segment.at_y(24, 72, 120))
  expect lengths(design, :joist).filter(length => length < 144) == [120, 120, 120]
  expect lengths(design, :trimmer) == [132, 132]
  expect lines(design, :post) == lines(deck, :post)
}

test "each boxed notch has trimmers of its own, across its own span" {
  one = with_marked(plain_deck(168, 228), rect(48, 144, 84, 180))
  expect lines(one, :trimmer) == [48, 84].map(x => Segment.at_x(x, 108, 216))

  two = with_marked(one, rect(48, 36, 84, 72))
  expect lengths(two, :trimmer) == List.filled(4, 108) and lengths(two, :notch_header).size == 8
  expect lines(two, :joist).filter(line => line.from.x == 64)
    == [(0, 36), (72, 144), (180, 228)].map(((from, to)) => Segment.at_x(64, from, to))
}

test "a header or a trimmer isn't spliced, even if no stock is long enough" {
  var design = posts.by_hand(with_marked(deck, rect(12, 48, 180, 84)))
  design.materials.stock = [96]
  expect lengths(design, :notch_header) == List.filled(4, 168)
  expect lengths(design, :trimmer) == [132, 132]
}

test "a deck that's wider than the stock is spliced" {
  design = plain_deck(288, 144)
  expect lengths(design, :ledger) == [152, 136] and lengths(design, :rim) == [144, 144]
  expect lengths(design, :beam) == [187, 100, 188, 101]
}

test "a piece of beam ends only on a post or at the beam's end" (sketch: Sketch) {
  design = sketch.design()
  posts = members_of(design, :post).map(post => post.line.from)
  all_pieces = members_of(design, :beam)
  for beam in framing.frame(design).beams {
    whole = Segment.at_y(beam.y, beam.run.extent.from, beam.run.extent.to)
    pieces = all_pieces.filter(piece => piece.line.touches(whole))
    expect pieces.sum(piece => piece.length) == whole.length() * design.materials.beam.plies
    for end in pieces.flat_map(piece => [piece.line.from, piece.line.to]) {
      expect end == whole.from or end == whole.to or posts.has(end)
    }
  }
}

test "each piece of a joist has two supports drawn under it" (sketch: Sketch) {
  design = sketch.design()
  supports = members_of(design, :ledger) + members_of(design, :beam)
  for piece in members_of(design, :joist) {
    beneath = supports.filter(support => support.line.touches(piece.line))
    expect Set.of(beneath.map(support => support.line.from.y)).size >= 2
  }
}

test "a rim has deck on just one side" (sketch: Sketch) {
  design = sketch.design()
  for rim in members_of(design, :rim) {
    y = rim.line.from.y
    for x in rim.line.from.x..rim.line.to.x {
      expect inspection.is_decked(design, x, y - 1) != inspection.is_decked(design, x, y)
    }
  }
}

// Returns where each inch of these lines starts, once for each line that has it.
fn inches_of(members: [Member]) -> List<(Int, Int)> {
  members
    .flat_map(member => {
      Segment { from, to } = member.line
      List.filled_by(member.length, i => if from.y == to.y {
        (from.x + i, from.y)
      } else {
        (from.x, from.y + i)
      })
    })
    .sorted()
}

test "each edge that's parallel to the wall has one ledger, one rim or one notch header" (
  seed: u32,
) {
  design = each(worked_deck(seed), marked_deck(seed))
  bounds = design.bounds()
  var edges = List<(Int, Int)>()
  for y in Set.of(inspection.landmarks(design).map(corner => corner.y)) {
    for x in bounds.x.from..bounds.x.to {
      if inspection.is_decked(design, x, y - 1) != inspection.is_decked(design, x, y) {
        edges.push((x, y))
      }
    }
  }

  expect inches_of(members_of(design, :ledger)) == edges.filter(((_, y)) => y == 0).sorted()
  first_plies = members_of(design, :notch_header).filter(ply => ply.offset < 0)
  expect inches_of(members_of(design, :rim) + first_plies)
    == edges.filter(((_, y)) => y > 0).sorted()
}

test "a joist is drawn once, and a beam once for each ply" (seed: u32) {
  design = each(worked_deck(seed), marked_deck(seed))
  (framed, plies) = (framing.frame(design), design.materials.beam.plies)
  expect lengths(design, :joist).sum() == framed.joists.sum(joist => joist.run.extent.length())
  expect lengths(design, :post).size == framed.beams.sum(beam => beam.run.supports.size)

  pieces = members_of(design, :beam)
  expect pieces.sum(piece => piece.length)
    == plies * framed.beams.sum(beam => beam.run.extent.length())
}

test "each ply runs the length of its beam, and only the second is spliced apart" (seed: u32) {
  design = each(worked_deck(seed), marked_deck(seed))
  (drawn, longest) = (members_of(design, :beam), design.materials.longest_stock())
  for beam in framing.frame(design).beams {
    first = beam.run.pieces(longest)
    for ply in 0..design.materials.beam.plies {
      offset = 6 * ply - 3 * (design.materials.beam.plies - 1)
      pieces = drawn
        .filter(piece => piece.offset == offset and piece.line.touches(beam.row().line()))
        .map(piece => Interval { from: piece.line.from.x, to: piece.line.to.x })
      expect [beam.run.extent.from] + pieces.map(piece => piece.to)
        == pieces.map(piece => piece.from) + [beam.run.extent.to]
      expect pieces == if ply == 1 { stagger.second_ply(beam.run, first, longest) } else { first }
    }
  }
}

// For each joint between members of this role, whether a joist meets it there.
fn joints_at_joists(design: Design, role: Role) -> List<Bool> {
  (pieces, joists) = (members_of(design, role), members_of(design, :joist))
  pieces
    .map(piece => piece.line.to)
    .filter(end => pieces.any(next => next.line.from == end))
    .map(joint => joists.any(joist => joist.line.nearest(joint) == joint))
}

test "a rim is jointed at a joist, and a ledger between two" (seed: u32) {
  design = each(worked_deck(seed), marked_deck(seed))
  expect not joints_at_joists(design, :rim).has(false)
  expect not joints_at_joists(design, :ledger).has(true)
}

test "a ledger isn't jointed at either of two joists that are an inch apart" {
  design = with_area(plain_deck(288, 144), :notch, rect(145, 100, 288, 144))
  expect joints_at_joists(shifted(design, each(0, -400)), :ledger) == [false]
}

test "a deck has the same members wherever it is along the wall" (sketch: Sketch, by: i8) {
  design = Sketch { ..sketch, start: 0 }.design()
  offset = at(8 * Int(by) + 1, 0)
  moved = shifted(design, offset.x)
  expect list(moved, framing.frame(moved))
    == list(design, framing.frame(design)).map(member => Member {
      ..member,
      line: Segment { from: member.line.from.plus(offset), to: member.line.to.plus(offset) },
    })
}

test "a header doubles the longest edge that the stairs touch with no deck opposite" (seed: u32) {
  var rng = random.new(seed), design = any_deck(edit rng)
  design.areas.retain(area => area.kind is not :stairs)
  corner = rng.choice(inspection.landmarks(design)) else panic("it has an outline")
  (x, y) = (corner.x - 12 * rng.below(5), max(corner.y - 12 * rng.below(5), 0))
  flight = rect(x, y, x + 12 * rng.between(1, 10), y + 12 * rng.between(1, 10))
  design = with_area(design, :stairs, flight)

  sides = inspection.contacts(design, flight)
  open = [(0, 1), (1, 0), (2, 3), (3, 2)]
    .filter(((side, opposite)) => not sides[side].is_empty() and sides[opposite].is_empty())
    .map(((side, _)) => sides[side])
  choices = if open.is_empty() { sides } else { open }
  header = inches_of(members_of(design, :stair_header))
  expect choices.has(header) and choices.all(side => side.size <= header.size)
}

test "a ledger is jointed at the same place to the left of the site's origin" {
  design = with_area(plain_deck(288, 144), :notch, rect(147, 100, 288, 144))
  expect lengths(shifted(design, each(0, -400)), :ledger) == [145, 143]
}
