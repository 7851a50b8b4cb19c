import ./decks { aligned_deck, worked_deck }
import ./design { Design }
import ./framing { frame }
import ./geometry { Segment }
import ./inspection { Lying, joist_at }
import ./plan { Plan }
import ./report
import ./samples { at, deck, plain_deck, rect, with_area, with_marked }
import ./user { design_after, problems, screen_after }

// Where the joists are in this stretch along the wall, with one entry for each part of a cut one.
fn joists_between(from: Int, to: Int, design: Design) -> List<Int> {
  frame(design).joists.map(joist => joist.x).filter(x => from <= x <= to)
}

test "a joist makes way for a trimmer, and goes back when the notch is unmarked" {
  design = design_after(Design {}, "o12↓16→\r9'2←8↑n3→3↓\rb")
  expect design == with_marked(deck, rect(82, 48, 118, 84))
  expect joists_between(64, 96, design) == [64, 79, 82, 96, 96]

  plan = Plan.new(design)
  expect plan.faults == [] and plan.framing.posts() == [9, 96, 183].map(x => at(x, 132))
  expect report.lines(plan).any(line => line.contains("17 joists") and line.contains("2 trimmers"))
  expect joists_between(64, 82, design_after(design, "7→5↓b")) == [64, 80, 82]
}

test "both parts of a cut joist make way for the notch's side" {
  design = with_marked(deck, rect(79, 48, 115, 84))
  expect joists_between(64, 128, design) == [64, 79, 81, 81, 96, 96, 112, 112, 115, 128]
  expect Plan.new(design).faults == []
}

test "a joist makes way for the deck's own edge" {
  design = plain_deck(193, 144)
  expect joists_between(0, 193, design) == List.filled_by(12, i => 16 * i) + [191, 193]
  expect Plan.new(design).faults == []
}

test "a joist moves two inches if it's an inch from a boxed notch's side" {
  expect joists_between(64, 82, with_marked(deck, rect(81, 48, 118, 84))) == [64, 78, 81]
  expect joists_between(112, 128, with_marked(deck, rect(72, 48, 111, 84))) == [114, 128]
}

test "only the part of a cut joist that's beside the trimmer moves" {
  design = with_area(plain_deck(168, 228), :notch, rect(36, 144, 66, 180))
  expect joists_between(62, 66, with_marked(design, rect(66, 24, 90, 60))) == [63, 64, 66]
}

test "a joist that would only clash with another edge stays, and is purple" {
  design = with_area(plain_deck(194, 144), :notch, rect(150, 120, 191, 144))
  expect joists_between(190, 194, design) == [191, 192, 194]
  expect Plan.new(design).faults.any(fault => fault.message() == "joists clash")
}

test "the joists of two edges stay, and are purple where both run" {
  design = with_area(with_area(deck, :notch, rect(72, 24, 108, 48)), :notch, rect(73, 84, 109, 108))
  expect joists_between(65, 79, design) == [72, 73, 73]
  expect joists_between(97, 111, design) == [108, 108, 109]

  plan = Plan.new(design)
  expect inspection.marked_lines(plan.faults)
    == [(73, 72, 0, 24), (73, 72, 48, 144), (109, 108, 0, 84), (109, 108, 108, 144)].flat_map(
      ((x, other, from, to)) => [Segment.at_x(x, from, to), Segment.at_x(other, from, to)]
    )
  expect report.lines(plan).has("  joists clash (x4)")
  expect screen_after(design, "").contains("joists clash (x4)")
}

// Returns where a joist on centers belongs. `others` are the rest of the joists, and the trimmers.
fn place_among(others: [Lying], joist: Lying) -> Int {
  in_the_way = others.filter(other => other.is_in(joist))
  edge = in_the_way.first() else return joist.x
  away = if edge.x < joist.x { 1 } else { -1 }
  behind = in_the_way.filter(other => (other.x < joist.x) == (edge.x < joist.x))
  var moved = joist
  while behind.any(other => other.is_in(moved)) { moved = joist_at(moved.x + away, joist.extent) }
  if others.any(other => other.is_in(moved)) { joist.x } else { moved.x }
}

test "a joist on centers moves just far enough to clear an edge, if it can, and no other moves" (
  seed: u32,
) {
  design = each(worked_deck(seed), aligned_deck(seed))
  (framing, edges) = (frame(design), inspection.edges(design))
  unmoved = inspection.unmoved_joists(design, framing)
  for i, joist in unmoved {
    others = unmoved[..i] + unmoved[i + 1..] + inspection.trimmers(framing)
    expect framing.joists[i].x
      == if edges.has(joist.x) { joist.x } else { place_among(others, joist) }
  }

  inspection.expect_sound(design, framing)
  inspection.expect_covered(design, framing)
}
