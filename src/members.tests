import ./inspection
import ./samples { Sketch, plain_deck, rect, with_area }

fn members_of(design: Design, role: Role) -> List<Member> {
  list(design, framing.frame(design)).filter(member => member.role == role)
}

fn lengths(design: Design, role: Role) -> List<Int> {
  members_of(design, role).map(member => member.length)
}

test "a small deck with stairs" {
  design = with_area(plain_deck(192, 144), :stairs, rect(24, 144, 72, 180))
  expect lengths(design, :ledger) == [192] and lengths(design, :rim) == [192]
  expect lengths(design, :joist) == List.filled(13, 144)
  expect lengths(design, :header) == [48]
  expect lengths(design, :beam) == [192, 192] and lengths(design, :post) == [36, 36, 36]
  expect Role.all.map(role => members_of(design, role)[0].section.label).join(" ")
    == "2x8 2x8 2x8 2x8 2x10 6x6"
}

test "a deck that's wider than the stock is spliced" {
  design = plain_deck(288, 144)
  expect lengths(design, :ledger) == [152, 136] and lengths(design, :rim) == [144, 144]
  expect lengths(design, :beam) == [187, 187, 101, 101]
}

test "a piece of beam ends only on a post or at the beam's end" (sketch: Sketch) {
  design = sketch.design()
  posts = members_of(design, :post).map(post => post.line.from)
  all_pieces = members_of(design, :beam)
  for beam in framing.frame(design).beams {
    whole = Segment.at_y(beam.y, beam.run.extent.from, beam.run.extent.to)
    pieces = all_pieces.filter(piece => piece.line.touches(whole))
    expect pieces.sum(piece => piece.length) == whole.length() * design.materials.beam.plies
    for end in pieces.flat_map(piece => [piece.line.from, piece.line.to]) {
      expect end == whole.from or end == whole.to or posts.has(end)
    }
  }
}

test "each piece of a joist has two supports drawn under it" (sketch: Sketch) {
  design = sketch.design()
  supports = members_of(design, :ledger) + members_of(design, :beam)
  for piece in members_of(design, :joist) {
    beneath = supports.filter(support => support.line.touches(piece.line))
    expect Set.of(beneath.map(support => support.line.from.y)).size >= 2
  }
}

test "a rim has deck on just one side" (sketch: Sketch) {
  design = sketch.design()
  for rim in members_of(design, :rim) {
    y = rim.line.from.y
    for x in rim.line.from.x..rim.line.to.x {
      expect inspection.is_decked(design, x, y - 1) != inspection.is_decked(design, x, y)
    }
  }
}
