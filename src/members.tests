import random
import ./changes { worked_deck }
import ./inspection
import ./samples { Sketch, any_deck, at, plain_deck, rect, shifted, with_area }

fn members_of(design: Design, role: Role) -> List<Member> {
  list(design, framing.frame(design)).filter(member => member.role == role)
}

fn lengths(design: Design, role: Role) -> List<Int> {
  members_of(design, role).map(member => member.length)
}

test "a small deck with stairs" {
  design = with_area(plain_deck(192, 144), :stairs, rect(24, 144, 72, 180))
  expect lengths(design, :ledger) == [192] and lengths(design, :rim) == [192]
  expect lengths(design, :joist) == List.filled(13, 144)
  expect lengths(design, :header) == [48]
  expect lengths(design, :beam) == [192, 192] and lengths(design, :post) == [36, 36, 36]
  expect Role.all.map(role => members_of(design, role)[0].section.label).join(" ")
    == "2x8 2x8 2x8 2x8 2x10 6x6"
}

test "a deck that's wider than the stock is spliced" {
  design = plain_deck(288, 144)
  expect lengths(design, :ledger) == [152, 136] and lengths(design, :rim) == [144, 144]
  expect lengths(design, :beam) == [187, 187, 101, 101]
}

test "a piece of beam ends only on a post or at the beam's end" (sketch: Sketch) {
  design = sketch.design()
  posts = members_of(design, :post).map(post => post.line.from)
  all_pieces = members_of(design, :beam)
  for beam in framing.frame(design).beams {
    whole = Segment.at_y(beam.y, beam.run.extent.from, beam.run.extent.to)
    pieces = all_pieces.filter(piece => piece.line.touches(whole))
    expect pieces.sum(piece => piece.length) == whole.length() * design.materials.beam.plies
    for end in pieces.flat_map(piece => [piece.line.from, piece.line.to]) {
      expect end == whole.from or end == whole.to or posts.has(end)
    }
  }
}

test "each piece of a joist has two supports drawn under it" (sketch: Sketch) {
  design = sketch.design()
  supports = members_of(design, :ledger) + members_of(design, :beam)
  for piece in members_of(design, :joist) {
    beneath = supports.filter(support => support.line.touches(piece.line))
    expect Set.of(beneath.map(support => support.line.from.y)).size >= 2
  }
}

test "a rim has deck on just one side" (sketch: Sketch) {
  design = sketch.design()
  for rim in members_of(design, :rim) {
    y = rim.line.from.y
    for x in rim.line.from.x..rim.line.to.x {
      expect inspection.is_decked(design, x, y - 1) != inspection.is_decked(design, x, y)
    }
  }
}

// Returns where each inch of these lines starts, once for each line that has it.
fn inches_of(members: [Member]) -> List<(Int, Int)> {
  members
    .flat_map(member => {
      Segment { from, to } = member.line
      List.filled_by(member.length, i => if from.y == to.y {
        (from.x + i, from.y)
      } else {
        (from.x, from.y + i)
      })
    })
    .sorted()
}

test "each edge that's parallel to the wall has one ledger or one rim" (seed: u32) {
  design = worked_deck(seed)
  bounds = design.bounds()
  var edges = List<(Int, Int)>()
  for y in Set.of(inspection.landmarks(design).map(corner => corner.y)) {
    for x in bounds.x.from..bounds.x.to {
      if inspection.is_decked(design, x, y - 1) != inspection.is_decked(design, x, y) {
        edges.push((x, y))
      }
    }
  }

  expect inches_of(members_of(design, :ledger)) == edges.filter(((_, y)) => y == 0).sorted()
  expect inches_of(members_of(design, :rim)) == edges.filter(((_, y)) => y > 0).sorted()
}

test "a joist is drawn once, and a beam once for each ply, with the same splices" (seed: u32) {
  design = worked_deck(seed)
  (framed, plies) = (framing.frame(design), design.materials.beam.plies)
  expect lengths(design, :joist).sum() == framed.joists.sum(joist => joist.run.extent.length())
  expect lengths(design, :post).size == framed.beams.sum(beam => beam.run.supports.size)

  pieces = members_of(design, :beam)
  expect pieces.sum(piece => piece.length)
    == plies * framed.beams.sum(beam => beam.run.extent.length())
  for _, side_by_side in pieces.group_by(piece => piece.line) { expect side_by_side.size == plies }
}

// For each joint between members of this role, whether a joist meets it there.
fn joints_at_joists(design: Design, role: Role) -> List<Bool> {
  (pieces, joists) = (members_of(design, role), members_of(design, :joist))
  pieces
    .map(piece => piece.line.to)
    .filter(end => pieces.any(next => next.line.from == end))
    .map(joint => joists.any(joist => joist.line.nearest(joint) == joint))
}

test "a rim is jointed at a joist, and a ledger between two" (seed: u32) {
  design = worked_deck(seed)
  expect not joints_at_joists(design, :rim).has(false)
  expect not joints_at_joists(design, :ledger).has(true)
}

test "a ledger isn't jointed at either of two joists that are an inch apart" {
  design = with_area(plain_deck(288, 144), :notch, rect(145, 100, 288, 144))
  expect joints_at_joists(shifted(design, each(0, -400)), :ledger) == [false]
}

test "a deck has the same members wherever it is along the wall" (sketch: Sketch, by: i8) {
  design = Sketch { ..sketch, start: 0 }.design()
  offset = at(8 * Int(by) + 1, 0)
  moved = shifted(design, offset.x)
  expect list(moved, framing.frame(moved))
    == list(design, framing.frame(design)).map(member => Member {
      ..member,
      line: Segment { from: member.line.from.plus(offset), to: member.line.to.plus(offset) },
    })
}

test "a header doubles the longest edge that the stairs touch with no deck opposite" (seed: u32) {
  var rng = random.new(seed), design = any_deck(edit rng)
  design.areas.retain(area => area.kind is not :stairs)
  corner = rng.choice(inspection.landmarks(design)) else panic("it has an outline")
  (x, y) = (corner.x - 12 * rng.below(5), max(corner.y - 12 * rng.below(5), 0))
  flight = rect(x, y, x + 12 * rng.between(1, 10), y + 12 * rng.between(1, 10))
  design = with_area(design, :stairs, flight)

  sides = inspection.contacts(design, flight)
  open = [(0, 1), (1, 0), (2, 3), (3, 2)]
    .filter(((side, opposite)) => not sides[side].is_empty() and sides[opposite].is_empty())
    .map(((side, _)) => sides[side])
  choices = if open.is_empty() { sides } else { open }
  header = inches_of(members_of(design, :header))
  expect choices.has(header) and choices.all(side => side.size <= header.size)
}

test "a ledger is jointed at the same place to the left of the site's origin" {
  design = with_area(plain_deck(288, 144), :notch, rect(147, 100, 288, 144))
  expect lengths(shifted(design, each(0, -400)), :ledger) == [145, 143]
}
