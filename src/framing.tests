import ./inspection
import ./samples { Sketch, at, plain_deck, rect, with_area }

// Each beam's distance from the wall, and its two ends.
fn beam_lines(design: Design) -> List<(Int, Int, Int)> {
  frame(design).beams.map(beam => (beam.y, beam.run.extent.from, beam.run.extent.to))
}

test "a 16 by 12 foot deck has a ledger, one beam and three posts" {
  framing = frame(plain_deck(192, 144))
  expect framing.joists.map(joist => joist.x) == List.filled_by(13, i => i * 16)
  expect framing.joists.all(joist => joist.run.supports == [0, 132])
  expect framing.posts() == [at(9, 132), at(96, 132), at(183, 132)]
}

test "a deeper deck gets another beam, with closer posts since it carries both sides" {
  framing = frame(plain_deck(192, 240))
  expect framing.beams.map(beam => (beam.y, beam.run.supports.size)) == [(114, 4), (228, 3)]
}

test "the joists that a tree cuts get beams beside it" {
  design = with_area(plain_deck(240, 144), :notch, rect(96, 36, 144, 72))
  expect beam_lines(design) == [(33, 96, 144), (78, 96, 144), (132, 0, 240)]
}

test "a beam isn't broken where it passes a tree" {
  design = with_area(plain_deck(240, 372), :notch, rect(96, 180, 132, 216))
  expect beam_lines(design).has((240, 0, 240))
}

test "a notch that fits between two joists adds no beam, and breaks none" {
  design = with_area(plain_deck(240, 144), :notch, rect(98, 36, 110, 48))
  expect beam_lines(design) == [(132, 0, 240)] and frame(design).ledgers.size == 1
}

test "a deck that's cut off from the wall stands on two beams" {
  design = with_area(plain_deck(120, 144), :notch, rect(0, 0, 120, 24))
  expect frame(design).ledgers.is_empty() and beam_lines(design).size == 2
}

test "there's no framing without a deck" { expect frame(Design {}).joists.is_empty() }

test "any deck is covered by joists that rest on two supports" (sketch: Sketch) {
  design = sketch.design()
  inspection.expect_sound(design, frame(design))
  inspection.expect_covered(design, frame(design))
}

test "a beam is held to the table's column for the most joist that it carries" (sketch: Sketch) {
  design = sketch.design()
  framing = frame(design)
  for beam in framing.beams {
    var most = 0
    for joist in framing.joists {
      if not beam.run.extent.has(joist.x) or not joist.run.extent.has(beam.y) { continue }
      supports = inspection.supports_under(framing, joist)
      near = supports.last_where(y => y < beam.y) else joist.run.extent.from
      far = supports.first_where(y => y > beam.y) else joist.run.extent.to
      most = max(most, far - near)
    }

    expect beam.limits == design.spans.beam_limits(design.materials, most)
  }
}
