import json
import ./decks { marked_deck }
import ./design { Design }
import ./geometry { Interval, Point, Rect, Segment }
import ./inspection
import ./job
import ./members { Member, Role }
import ./framing { frame }
import ./plan { Plan }
import ./posts
import ./report
import ./svg_plan
import ./user { User, design_after, problems, screen_after }
import ./samples { at, deck, deep_deck, plain_deck, rect, with_area, with_marked }
import ./opening { Obstacle, notches_of }

const tree = rect(72, 48, 108, 84)

// Each joist on this line: its two ends, and its supports.
fn joists_on(x: Int, design: Design) -> List<(Int, Int, List<Int>)> {
  frame(design).joists
    .filter(joist => joist.x == x)
    .map(joist => (joist.run.extent.from, joist.run.extent.to, joist.run.supports))
}

fn obstacles(design: Design) -> List<Obstacle> {
  frame(design).misfits.map(misfit => misfit.obstacle)
}

fn unmarked(take design: Design) -> Design {
  for edit area in design.areas { area.is_marked = false }
  design
}

fn expect_as_if_unmarked(design: Design) {
  (marked, plain) = (frame(design), frame(unmarked(design)))
  expect marked.joists == plain.joists and marked.ledgers == plain.ledgers
  expect marked.beams == plain.beams and marked.openings == []
}

test "a boxed notch costs no posts, and its cut joists hang from the headers" {
  design = with_marked(deck, tree)
  expect frame(unmarked(design)).posts().size == 7
  expect frame(design).posts() == [at(9, 132), at(96, 132), at(183, 132)]
  expect joists_on(each(80, 96), design) == [(0, 48, [0, 48]), (84, 144, [84, 132])]
  expect joists_on(each(72, 108), design) == [(0, 144, [0, 132])]
}

test "two notches in line are boxed in their own spans" {
  design = with_marked(with_marked(deep_deck, rect(48, 144, 84, 180)), rect(48, 36, 84, 72))
  expect frame(design).beams == frame(deep_deck).beams and frame(design).posts().size == 6
  expect joists_on(each(64, 80), design)
    == [(0, 36, [0, 36]), (72, 144, [72, 108, 144]), (180, 228, [180, 216])]
}

test "a notch that can't be boxed is framed as if unmarked" {
  (design, obstacle, posts) = each(
    (with_marked(deep_deck, rect(48, 96, 84, 120)), Obstacle.beam_in_the_way, 11),
    (with_marked(deck, rect(156, 108, 192, 144)), Obstacle.no_deck_beside, 5),
  )
  expect obstacles(design) == [obstacle] and frame(design).posts().size == posts
  expect_as_if_unmarked(design)
}

test "two notches in one span are boxed only if there's deck between their sides" {
  first = with_marked(deck, rect(72, 24, 108, 48))
  staggered = with_marked(first, rect(84, 72, 120, 96))
  expect obstacles(staggered) == [:other_cutout, :other_cutout]
  expect frame(staggered).posts().size == 11
  expect_as_if_unmarked(staggered)

  expect obstacles(with_marked(first, rect(108, 72, 156, 96))) == [:no_deck_beside, :no_deck_beside]

  apart = with_marked(first, rect(each(109, 132), 72, 156, 96))
  expect frame(apart).openings.size == 2 and frame(apart).beams == frame(deck).beams
}

test "two notches are both boxed if only the beams for each were in the other's way" {
  (plain, near, far) = (plain_deck(180, 168), rect(72, 24, 132, 36), rect(24, 96, 84, 120))
  expect_as_if_unmarked(with_area(with_marked(plain, near), :notch, far))
  expect_as_if_unmarked(with_area(with_marked(plain, far), :notch, near))
  expect frame(with_marked(with_marked(plain, near), far)).openings.size == 2
}

test "a notch is judged with the beams for another that can't be boxed" {
  notch = rect(24, 60, 72, 84)
  alone = with_marked(plain_deck(144, 168), notch)
  expect obstacles(alone) == [:beam_in_the_way]
  expect frame(with_marked(alone, rect(24, 132, 84, 168))).openings.map(it => it.notch) == [notch]
}

test "a notch isn't boxed if that would unbox another" {
  trees = [rect(69, 207, 87, 227), rect(59, 132, 119, 166), rect(95, 41, 136, 64)]
  var design = plain_deck(139, 270)
  for notch in trees { design = with_marked(design, notch) }
  expect frame(design).openings.map(opening => opening.notch) == [trees[2]]
  expect obstacles(design) == [:undoes_another, :beam_in_the_way]
}

test "a notch that's drawn twice isn't boxed" {
  once = with_marked(deck, tree)
  expect_as_if_unmarked(each(with_marked(once, tree), with_area(once, :notch, tree)))
}

test "in line with a notch between two joists, a side joist goes only as far as it's held up" {
  (small_tree, end) = each((132, 132), (133, 108))
  design = with_area(deep_deck, :notch, rect(50, small_tree, 60, 170))
  expect joists_on(55, with_marked(design, rect(55, 36, 90, 72))) == [(0, end, [0, 108])]

  behind = with_area(deep_deck, :notch, rect(50, 40, 60, 60))
  expect joists_on(55, with_marked(behind, rect(55, 144, 90, 180))) == [(108, 228, [108, 216])]
}

// Whether it's said on the screen, in plan.svg and in lumber.txt.
fn is_said_everywhere(design: Design, words: Str) -> Bool {
  plan = Plan.new(design)
  svg = svg_plan.draw(plan).replace("&#39;", "'").replace("&quot;", `"`).replace("&gt;", ">")
  [screen_after(design, ""), svg, report.lines(plan).join("\n")].all(text => text.contains(words))
}

test "b boxes a notch with nothing red or purple, b brings the posts back, and u takes them away" {
  var user = User.new(Design {})
  for (keys, posts) in [("o12↓16→\r10←8↑n3→3↓\r", 7), ("b", 3), ("b", 7), ("u", 3)] {
    _ = user.press(keys)
    expect user.app.editor.plan.framing.posts().size == posts and user.app.editor.plan.faults == []
  }
}

test "a header is red from one inch past the table, and stays boxed" {
  expect problems(with_marked(deck, rect(72, 48, 120, 84))) == ""

  wide = with_marked(deck, rect(72, 48, 121, 84))
  expect problems(wide) == `notch header 4'1" > 4' (x2)` and frame(wide).posts().size == 3
  expect is_said_everywhere(wide, `notch header 4'1" > 4'`)
  expect problems(design_after(wide, "t↓→→→→4'1\r")) == ""
}

test "a trimmer that's too long is red until the beam is dragged in" {
  design = with_marked(plain_deck(192, 150), tree)
  expect problems(design) == `trimmer 11'6" > 11' (x2)`
  expect is_said_everywhere(design, `trimmer 11'6" > 11'`)

  dragged = design_after(design, "\t 6\"↑ ")
  expect problems(dragged) == "" and frame(dragged).openings[0].span.length() == 132
}

test "a cut joist goes by the joist's figures, from its header" {
  var design = posts.by_hand(with_marked(deck, rect(72, 12, 108, 24)))
  design.spans.joists[1].spans[1] = 107
  expect problems(design) == `joist span 11' > 8'11" (x13); joist span 9' > 8'11" (x2)`
}

test "a notch on a beam says so, until it's dragged 6 inches clear" {
  design = with_marked(deep_deck, rect(48, 96, 84, 120))
  expect problems(design) == "marked notch isn't boxed: a beam is in the way"
  expect is_said_everywhere(design, "a beam is in the way")

  grab = "5'6→9↓ "
  expect problems(design_after(design, "{grab}1'5↓ ")).contains("a beam is in the way")
  clear = design_after(design, "{grab}1'6↓ ")
  expect problems(clear) == "" and frame(clear).posts().size == 6
}

test "a notch is boxed as soon as the beam is dragged clear of it" {
  design = with_marked(deep_deck, rect(48, 96, 84, 120))
  post = frame(design).posts().first_where(post => post.y == 108) else panic("there's such a beam")
  for (y, is_boxed) in [(125, false), (126, true), (91, false), (90, true)] {
    dragged = posts.moved(design, post, at(post.x, y)) else panic("it was refused")
    expect frame(dragged).misfits.is_empty() == is_boxed
  }
}

// The notch's left side is in line with a step in the deck, at 6 feet along.
const stepped_deck_keys = "o14↓6→2↑14→\r14←9↑n3→3↓\rb"

test "a post that's added on a boxed notch's side stands there, under a beam" {
  var user = User.new(Design {})
  _ = user.press(stepped_deck_keys)
  boxed = copy user.app.editor.plan.framing
  expect boxed.openings.size == 1 and boxed.posts().size == 6

  expect user.press("3←1'6↑p").contains(`6' along, 4'6" out   post`)
  reopened = Plan.new(json.decode_saved<Design>(job.encode(user.app.editor.design)))
  expect reopened.held_posts() == [at(72, 54)]
  expect meets(lines_of(reopened.members, [:beam]), at(72, 54))
  expect svg_plan.draw(reopened).contains("<rect x='276' y='204' width='24' height='24'")

  _ = user.press("u")
  expect user.app.editor.plan.framing == boxed
}

test "any deck has the beams and posts that it would without its boxed notches, and is sound" (
  seed: u32,
) {
  design = marked_deck(seed)
  framing = frame(design)
  expect framing.beams == inspection.framed_without(design, notches_of(framing.openings)).beams
  inspection.expect_sound(design, framing)
  inspection.expect_covered(design, framing)
  if framing.openings.is_empty() { expect_as_if_unmarked(design) }
}

// The span in which each can be boxed, if they all are.
fn spans_together(design: Design, notches: [Rect]) -> List<Interval?> {
  whole = inspection.framed_without(design, notches)
  notches.map(notch => inspection.span_to_box(design, notch, whole))
}

test "each marked notch is boxed, unless it can't be or that would unbox another" (seed: u32) {
  design = marked_deck(seed)
  (framing, marked) = (frame(design), design.marked_notches())
  boxed = notches_of(framing.openings)
  for i, span in spans_together(design, boxed) { expect span == framing.openings[i].span }

  expect framing.misfits.map(misfit => misfit.notch) == marked.filter(notch => not boxed.has(notch))
  for misfit in framing.misfits {
    spans = spans_together(design, [misfit.notch] + boxed)
    expect spans.has(none) and (misfit.obstacle is :undoes_another) == (spans[0] is not none)
  }

  if not spans_together(design, marked).has(none) { expect framing.misfits == [] }
}

fn lines_of(members: [Member], roles: [Role]) -> List<Segment> {
  members.filter(member => roles.has(member.role)).map(member => member.line)
}

fn meets(lines: [Segment], place: Point) -> Bool { lines.any(line => line.nearest(place) == place) }

test "going by the members alone, each header, trimmer and piece of joist is held up" (seed: u32) {
  plan = Plan.new(marked_deck(seed))
  (headers, trimmers) =
    (lines_of(plan.members, [:notch_header]), lines_of(plan.members, [:trimmer]))
  (joists, bearers) = (lines_of(plan.members, [:joist]), lines_of(plan.members, [:ledger, :beam]))
  for header in headers {
    expect headers.count(other => other == header) == 2
    expect meets(trimmers, header.from) and meets(trimmers, header.to)
  }

  expect trimmers.size == 2 * plan.framing.openings.size
  for trimmer in trimmers {
    expect meets(bearers, trimmer.from) and meets(bearers, trimmer.to)
    beside = joists.filter(joist => joist.from.x == trimmer.from.x)
    for y in trimmer.from.y..=trimmer.to.y { expect meets(beside, at(trimmer.from.x, y)) }
  }

  for joist in joists {
    hung_from = headers.filter(header => header.from.x < joist.from.x < header.to.x)
    beneath = (bearers + hung_from).filter(support => support.touches(joist))
    expect Set.of(beneath.map(support => support.from.y)).size >= 2
  }
}
