import random
import ./decks { Sketch, any_deck, deck_with_sides, wooded_deck, worked_deck }
import ./faults
import ./inspection { decked_sides }
import ./outline { Outline }
import ./plan { Plan }
import ./samples { at, deck, path, plain_deck, rect, rectangle, with_area }
import ./user { design_after }

// Each beam's distance from the wall, and its two ends.
fn beam_lines(design: Design) -> List<(Int, Int, Int)> {
  frame(design).beams.map(beam => (beam.y, beam.run.extent.from, beam.run.extent.to))
}

fn is_faultless(design: Design) -> Bool { Plan.new(design).faults.is_empty() }

test "a 16 by 12 foot deck has a ledger, one beam and three posts" {
  framing = frame(deck)
  expect framing.joists.map(joist => joist.x) == List.filled_by(13, i => i * 16)
  expect framing.joists.all(joist => joist.run.supports == [0, 132])
  expect framing.posts() == [at(9, 132), at(96, 132), at(183, 132)]
}

test "a deeper deck gets another beam, with closer posts since it carries both sides" {
  framing = frame(plain_deck(192, 240))
  expect framing.beams.map(beam => (beam.y, beam.run.supports.size)) == [(114, 4), (228, 3)]
}

test "the joists that a tree cuts get beams beside it" {
  design = with_area(plain_deck(240, 144), :notch, rect(96, 36, 144, 72))
  expect beam_lines(design) == [(33, 96, 144), (78, 96, 144), (132, 0, 240)]
}

test "a beam isn't broken where it passes a tree" {
  design = with_area(plain_deck(240, 372), :notch, rect(96, 180, 132, 216))
  expect beam_lines(design).has((240, 0, 240))
}

test "a beam that passes a tree is the end support of the joists behind the tree" {
  design = design_after(Design {}, "o12↓16→\r10←8↑n3→3↓\r")
  expect design.rects_of(:notch) == [rect(72, 48, 108, 84)]
  expect beam_lines(design) == [(44, 72, 108), (89, 72, 108), (132, 0, 192)]
  expect frame(design).beams[2].run.supports == [9, 96, 183]
  expect frame(design).posts().size == 7 and is_faultless(design)
}

test "a beam carries through a strip that's exactly 4 feet wide" {
  design = with_area(deck, :notch, rect(72, 48, 120, 96))
  expect beam_lines(design) == [(44, 72, 120), (100, 72, 120), (132, 0, 192)]
  expect frame(design).posts().size == 7 and is_faultless(design)
}

test "a strip that's wider than 4 feet has beams of its own" {
  right = each(121, 132)
  design = with_area(deck, :notch, rect(72, 48, right, 84))
  expect beam_lines(design)
    == [(44, 72, right), (89, 72, right), (132, 0, 72), (132, right, 192), (139, 72, right)]
  expect frame(design).posts().size == 10 and is_faultless(design)
}

test "a tree stops the beam that it's in the way of, and no other" {
  design = with_area(plain_deck(240, 168), :notch, rect(96, 72, 132, 108))
  expect beam_lines(design)
    == [(66, 96, 132), (78, 0, 96), (78, 132, 240), (113, 96, 132), (156, 0, 240)]
  posts = frame(design).posts()
  expect Plan.new(design).beam_splices() is [splice] and splice.y == 156 and posts.has(splice)
  expect posts.size == 11 and is_faultless(design)
}

test "a beam carries through beyond the place for the strip's own end beam" {
  design = with_area(plain_deck(168, 228), :notch, rect(24, 36, 48, 60))
  expect beam_lines(design) == [(33, 24, 48), (75, 24, 48), (108, 0, 168), (216, 0, 168)]
  expect is_faultless(design)
}

test "joists that would overhang a passing beam too far keep their own end beams" {
  design = with_area(deck, :notch, rect(72, 84, 108, 120))
  expect beam_lines(design) == [(77, 72, 108), (122, 72, 108), (132, 0, 192), (142, 72, 108)]
  expect is_faultless(design)
}

test "a beam carries through along the very edge of a notch" {
  design = with_area(deck, :notch, rect(72, 84, 108, 132))
  expect beam_lines(design) == [(77, 72, 108), (132, 0, 192), (143, 72, 108)]
}

test "a beam carries through a strip that's wider than the deck beside it" {
  left = each(12, 144)
  design = with_area(deck, :notch, rect(left, 48, left + 36, 84))
  expect beam_lines(design) == [(44, left, left + 36), (89, left, left + 36), (132, 0, 192)]
}

test "the long beams carry on across a sliver of deck beyond a tree" {
  deep = with_area(plain_deck(168, 228), :notch, rect(12, 36, 48, 60))
  expect beam_lines(deep).filter(line => line.0 > 96) == [(108, 0, 168), (216, 0, 168)]

  shallow = with_area(plain_deck(156, 132), :notch, rect(60, 48, 108, 72))
  expect beam_lines(shallow).filter(line => line.0 > 96) == [(121, 0, 156)]
  expect is_faultless(deep) and is_faultless(shallow)
}

test "the short beams between two trees in a row don't go on into the sliver beyond them" {
  var design = with_area(plain_deck(216, 144), :notch, rect(12, 48, 48, 84))
  design = with_area(design, :notch, rect(72, 48, 108, 84))
  expect beam_lines(design) == [(44, 12, 108), (89, 12, 108), (132, 0, 216)]
}

test "a sliver lines up with the strip where the tree stops the long beam, or is over 4 feet wide" {
  in_the_way = with_area(plain_deck(168, 228), :notch, rect(12, 96, 48, 120))
  expect beam_lines(in_the_way).filter(line => line.1 == 0) == [(88, 0, 48), (216, 0, 168)]

  too_wide = with_area(plain_deck(168, 228), :notch, rect(12, 36, 61, 60))
  expect beam_lines(too_wide).filter(line => line.1 == 0) == [(75, 0, 61), (213, 0, 61)]
}

// It's 19 feet deep as far as the tree, and has a wing of this size beyond it.
fn winged_deck(width: Int, depth: Int) -> Design {
  end = 156 + width
  corners = path([(0, 0), (0, 228), (156, 228), (156, depth), (end, depth), (end, 0)])
  with_area(Design { outline: Outline { corners } }, :notch, rect(120, 36, 156, 60))
}

test "a sliver of another depth takes the long beams, needed or not, and a wide wing only if needed" {
  expect beam_lines(winged_deck(12, 232)).filter(line => line.2 == 168)
    == [(108, 0, 168), (216, 0, 168)]
  expect beam_lines(winged_deck(48, 144)).filter(line => line.2 == 204)
    == [(108, 0, 204), (132, 156, 204)]
  expect beam_lines(winged_deck(49, 144)).filter(line => line.2 == 205) == [(132, 156, 205)]
}

test "a beam carries through a strip whose joists have two lengths" {
  var design = with_area(deck, :notch, rect(72, 48, 108, 72))
  design = with_area(design, :notch, rect(90, 48, 108, 96))
  expect beam_lines(design) == [(44, 72, 108), (78, 72, 90), (100, 90, 108), (132, 0, 192)]
}

test "bays that keep undoing each other's beams are still framed, with none broken" {
  var design = plain_deck(130, 350)
  design.materials.joist = :two_by_ten
  design.materials.spacing = :twelve
  trees = [
    rect(25, 63, 76, 71),
    rect(92, 136, 130, 178),
    rect(70, 131, 90, 169),
    rect(2, 294, 43, 341),
    rect(31, 141, 77, 178),
  ]
  for tree in trees { design = with_area(design, :notch, tree) }
  inspection.expect_unbroken(design, frame(design))
  inspection.expect_sound(design, frame(design))
  expect not Plan.new(design).faults.any(fault => fault.is_beyond_table())
}

test "a notch that fits between two joists adds no beam, and breaks none" {
  design = with_area(plain_deck(240, 144), :notch, rect(98, 36, 110, 48))
  expect beam_lines(design) == [(132, 0, 240)] and frame(design).ledgers.size == 1
}

test "a deck that's cut off from the wall stands on two beams" {
  design = with_area(plain_deck(120, 144), :notch, rect(0, 0, 120, 24))
  expect frame(design).ledgers.is_empty() and beam_lines(design).size == 2
}

test "there's no framing without a deck" { expect frame(Design {}).joists.is_empty() }

test "any deck is covered by joists that rest on two supports" (sketch: Sketch) {
  design = sketch.design()
  inspection.expect_sound(design, frame(design))
  inspection.expect_covered(design, frame(design))
}

test "no beam of any deck stops at both sides of a narrow strip" (sketch: Sketch) {
  inspection.expect_unbroken(sketch.design(), frame(sketch.design()))
}

test "wherever the trees are, beams carry through and the deck is within the table" (seed: u32) {
  var rng = random.new(seed)
  for _ in 0..10 {
    design = wooded_deck(edit rng)
    framing = frame(design)
    inspection.expect_unbroken(design, framing)
    expect faults.beyond_table(design, framing).is_empty()

    longest = design.materials.longest_stock()
    for joist in framing.joists {
      expect inspection.supports_under(framing, joist) == joist.run.supports
      expect joist.run.pieces(longest).all(piece => piece.length() <= longest)
      if joist.run.extent.from == 0 { expect joist.run.supports.has(0) }
    }
  }
}

test "wherever the trees are, a strip has an end beam of its own just if it needs one" (seed: u32) {
  var rng = random.new(seed)
  for _ in 0..10 {
    design = wooded_deck(edit rng)
    framing = frame(design)
    for bay in framing.bays {
      has_joist = framing.joists.any(joist => bay.x.from < joist.x < bay.x.to)
      if bay.x.length() > 48 or not has_joist { continue }
      inspection.expect_right_end(design, framing, bay, bay.y.to)
      if bay.y.from > 0 {
        inspection.expect_right_end(design, framing, bay, bay.y.from)
      }
    }
  }
}

fn any_width(edit rng: random.Rng) -> Int { rng.between(1, [12, 48, 200][rng.below(3)]) }

// A side that's between two trees and under 4 feet wide is a strip, and has a test of its own.
test "each beam of the widest side runs on until a tree is in its way" (seed: u32) {
  var rng = random.new(seed)
  for trees in [1, 1, 1, 1, 1, 1, 2, 2, 3, 4] {
    between = List.filled_by(trees - 1, _ => 48 + any_width(edit rng))
    widths = [any_width(edit rng)] + between + [any_width(edit rng)]
    (design, widest) = deck_with_sides(widths, edit rng)
    inspection.expect_run_through(design, frame(design), widest)
  }
}

test "however close the trees, a long beam that's clear of them all runs the whole width" (
  seed: u32,
) {
  var rng = random.new(seed)
  for trees in [2, 2, 2, 3, 3, 4] {
    var widths = List.filled_by(trees + 1, _ => any_width(edit rng))
    widths[rng.below(widths.size)] += 48
    (design, widest) = deck_with_sides(widths, edit rng)
    for beam in frame(design).beams.filter(beam => beam.run.extent.covers(widest)) {
      if design.rects_of(:notch).any(notch => notch.y.has(beam.y)) { continue }
      expect beam.run.extent == Interval { from: 0, to: design.outline?.bounds().x.to else 0 }
    }
  }
}

test "a beam's load is the most joist that it carries" (sketch: Sketch) {
  design = sketch.design()
  framing = frame(design)
  for beam in framing.beams { expect beam.load == inspection.load_on(framing, beam) }
}

// How far one moves to clear an edge is tested in clearance.tests.
test "there's a joist for each center from the left edge and for each edge, and no other" (
  seed: u32,
) {
  design = worked_deck(seed)
  (joists, corners) =
    (inspection.unmoved_joists(design, frame(design)), inspection.landmarks(design))
  depths = Set.of(corners.map(corner => corner.y)).keys()
  edges = inspection.edges(design)
  (some(left), some(right)) = (edges.min(), edges.max()) else return
  lines = List
    .filled_by(right - left + 1, i => left + i)
    .filter(x => (x - left) % design.materials.spacing.inches == 0 or edges.has(x))
  for y in depths {
    crossing = joists.filter(joist => joist.extent.from <= y < joist.extent.to)
    expect crossing.map(joist => joist.x) == lines.filter(x => decked_sides(design, x, y) > 0)
  }
}

fn expect_short_overhangs(run: Run, limits: Limits, stock: Int) {
  ends = [run.supports[0] - run.extent.from, run.extent.to - run.supports[run.supports.size - 1]]
  for overhang in ends {
    expect 4 * overhang <= limits.span and 6 * overhang <= min(run.extent.length(), stock)
  }
}

test "the program's own framing has short overhangs, nothing red and no special order" (seed: u32) {
  var rng = random.new(seed)
  plan = Plan.new(any_deck(edit rng))
  (design, chosen) = (plan.design, plan.design.materials)
  expect inspection.lines_beyond_table(design, plan.framing) == []
  expect plan.lumber.special_orders.all(member => member.role is :post)

  for beam in plan.framing.beams {
    limits = design.spans.beam_limits(chosen, beam.load)
    expect_short_overhangs(beam.run, limits, chosen.longest_stock())
  }

  // Those in a strip may end on a beam that carries through, which has tests of its own.
  strips = plan.framing.bays.filter(bay => bay.x.length() <= 48)
  for joist in plan.framing.joists.filter(joist => not strips.any(bay => bay.x.has(joist.x))) {
    expect_short_overhangs(joist.run, design.spans.joist_limits(chosen), chosen.longest_stock())
  }
}

test "wherever a notch fits between two joists, it only stops the beams that it's in the way of" (
  seed: u32,
) {
  var rng = random.new(seed)
  (other, depth) = (any_deck(edit rng), rng.between(48, 360))
  apart = other.materials.spacing.inches
  design = Design { ..other, outline: rectangle(10 * apart, depth), areas: [] }
  (joist, near) = (apart * rng.between(2, 7), rng.between(1, depth - 1))
  (left, far) = (joist + rng.below(apart), near + rng.between(1, 48))
  right = rng.between(left + 1, joist + apart)

  expected = beam_lines(design).flat_map(((y, from, to)) => {
    // A notch that reaches the deck's far edge leaves no deck for a beam on that edge to be under.
    is_in_the_way = near < y and (y < far or far == depth)
    pieces: List<(Int, Int, Int)> = if is_in_the_way {
      [(y, from, left), (y, right, to)]
    } else {
      [(y, from, to)]
    }

    pieces
  })

  expect beam_lines(with_area(design, :notch, rect(left, near, right, far))) == expected
}
