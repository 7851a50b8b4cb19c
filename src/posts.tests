import random
import ./changes { Change, any_change }
import ./decks { Sketch, aligned_deck, any_deck, dragged_wooded_deck, wooded_deck, worked_deck }
import ./geometry { Interval }
import ./inspection
import ./plan { Plan }
import ./samples { at, deck, path, plain_deck, rect, with_area, with_marked }

fn posts_of(design: Design?) -> List<Point> { frame(design else panic("it was refused")).posts() }

fn beam_rows(design: Design) -> List<Row> { frame(design).beams.map(beam => beam.row()) }

test "a post slides along its beam, and another fills the gap that it leaves" {
  expect posts_of(moved(deck, at(96, 132), at(120, 132)))
    == path([(9, 132), (64, 132), (120, 132), (183, 132)])
}

test "a post takes its beam toward the wall" {
  expect posts_of(moved(deck, at(96, 132), at(96, 120))) == path([(9, 120), (96, 120), (183, 120)])
}

test "a beam that's dragged far from the edge is replaced there" {
  design = moved(deck, at(96, 132), at(96, 60)) else panic("it was refused")
  expect frame(design).beams.map(beam => beam.y) == [60, 132]
}

test "a post can't leave the deck, stand at the wall or stand in a notch" {
  notched = with_area(deck, :notch, rect(98, 36, 110, 48))
  place = each(at(193, 132), at(96, 145), at(96, 0), at(100, 40))
  expect moved(notched, at(96, 132), place) is none and added(notched, place) is none
}

test "a post can't stand in a boxed notch, but is otherwise placed as if that weren't there" {
  boxed = with_marked(deck, rect(72, 48, 108, 84))
  expect moved(boxed, at(96, 132), at(96, 60)) is none and added(boxed, at(96, 60)) is none

  place = each(at(30, 24), at(96, 24), at(96, 100))
  expect added(boxed, place)?.held == added(deck, place)?.held
  expect moved(boxed, at(96, 132), place)?.held == moved(deck, at(96, 132), place)?.held
}

test "a post that's let go returns to its place" {
  design = moved(deck, at(96, 132), at(100, 120)) else panic("it was refused")
  expect is_held(design, at(100, 120)) and released(design, at(100, 120)) == deck
}

test "by hand, a post can be taken out, but a beam keeps two" {
  fewer = released(by_hand(deck), at(96, 132))
  expect posts_of(fewer) == path([(9, 132), (183, 132)])
  expect posts_of(released(fewer, at(9, 132))) == posts_of(fewer)
  expect laid_afresh(fewer) == deck
}

test "a post that slides along its beam doesn't take the beam away from a notch nearby" {
  design = with_area(plain_deck(312, 300), :notch, rect(60, 192, 96, 228))
  post = posts_of(design)[0]
  slid = moved(design, post, post.plus(at(1, 0))) else panic("it was refused")
  expect beam_rows(slid) == beam_rows(design)
}

test "a post that slides along a beam through a strip moves no beam" {
  var design = with_area(plain_deck(97, 302), :notch, rect(32, 269, 79, 302))
  design.materials.joist = :two_by_ten
  design.materials.spacing = :twenty_four
  design.materials.stock = [168]
  for post in posts_of(design) {
    slid = moved(design, post, post.plus(at(1, 0))) else panic("it was refused")
    expect beam_rows(slid) == beam_rows(design)
  }
}

fn after_drag(design: Design, from: Point, to: Point) -> Design {
  moved(design, from, to) else panic("it was refused")
}

test "a post that slides doesn't put back the far part of a beam that was dragged across a notch" {
  notched = with_area(plain_deck(216, 132), :notch, rect(168, 96, 204, 120))
  design = after_drag(notched, at(75, 121), at(75, 109))
  expect beam_rows(after_drag(design, at(171, 88), at(172, 88))) == beam_rows(design)
}

test "by hand, a part of a beam that has no placed post stays when another post is worked on" {
  two_posts = released(by_hand(after_drag(deck, at(96, 132), at(96, 120))), at(183, 120))
  design = with_area(two_posts, :notch, rect(108, 108, 132, 144))
  changed = each(
    after_drag(design, at(9, 120), at(10, 120)),
    after_drag(design, at(9, 120), at(9, 121)),
    released(released(design, at(9, 120)), at(96, 120)),
  )
  expect beam_rows(changed).has(hold(120, 132, 192, []).row)
}

test "a post that slides along a beam that was dragged through two strips moves no other beam" {
  var notched = with_area(plain_deck(312, 108), :notch, rect(264, 36, 288, 84))
  notched = with_area(notched, :notch, rect(216, 36, 252, 60))
  design = after_drag(notched, at(204, 99), at(204, 87))
  expect beam_rows(after_drag(design, at(204, 87), at(205, 87))) == beam_rows(design)
}

test "a post that slides along its beam moves no beam" (sketch: Sketch, choice: u8) {
  design = sketch.design()
  if posts_of(design).is_empty() { return }
  post = posts_of(design)[Int(choice) % posts_of(design).size]
  row = beam_rows(design).first_where(row => row.has(post)) else panic("it has a beam")
  slid = moved(design, post, at(row.along.from, post.y)) else panic("it was refused")
  expect beam_rows(slid) == beam_rows(design)
}

fn other_beams(design: Design, row: Row) -> List<Beam> {
  frame(design).beams.filter(beam => beam.row() != row)
}

test "whatever was done before, a post that's slid or added changes only its own beam" (seed: u32) {
  var rng = random.new(seed)
  for design in [worked_deck(seed), dragged_wooded_deck(edit rng)] {
    for beam in rng.sample(frame(design).beams, min(frame(design).beams.size, 6)) {
      (row, from) = (beam.row(), at(beam.run.supports[0], beam.y))
      to = at(rng.between(row.along.from, row.along.to), row.y)
      for changed in [after_drag(design, from, to), added(design, to) else panic("it has a beam")] {
        expect beam_rows(changed).has(row) and other_beams(changed, row) == other_beams(design, row)
      }
    }
  }
}

test "by hand, dragging or deleting a post takes no other placed beam away" (seed: u32, by: i8) {
  var rng = random.new(seed)
  design = Design { ..dragged_wooded_deck(edit rng), is_by_hand: true }
  post = rng.choice(posts_of(design)) else return
  placed = beam_rows(design).filter(
    row => not row.has(post)
      and design.held.any(other => other.row.y == row.y and other.row.along.covers(row.along))
  )

  for changed in [moved(design, post, post.plus(at(0, by))) else design, released(design, post)] {
    rows = beam_rows(changed)
    expect placed.all(row => rows.any(now => now.y == row.y and now.along.covers(row.along)))
  }
}

fn hold(y: Int, from: Int, to: Int, take posts: List<Int>) -> HeldBeam {
  HeldBeam { row: Row { y, along: Interval { from, to } }, posts }
}

test "a post that's been placed behind a tree keeps its beam, and the long one carries through" {
  notch = each(rect(72, 48, 108, 84), rect(72, 84, 108, 120))
  short = hold(136, 72, 108, [80])
  design = Design { ..with_area(deck, :notch, notch), held: [short] }
  expect beam_rows(design).filter(row => row.y >= 132) == beam_rows(deck) + [short.row]
  expect posts_of(design).has(at(80, 136))
}

test "a post that was placed on either part of a stepped beam stays, with its beam" {
  notched = with_area(plain_deck(168, 228), :notch, rect(12, 36, 48, 60))
  placed = each(hold(213, 0, 48, [10]), hold(216, 48, 168, [60]), hold(75, 0, 48, [5]))
  design = Design { ..notched, held: [placed] }
  expect posts_of(design).has(at(placed.posts[0], placed.row.y))
  expect beam_rows(design).any(row => row.y == placed.row.y and row.along.covers(placed.row.along))
  expect Plan.new(design).faults == []
}

test "a sliver beyond a tree keeps just the long beams, wherever one is dragged" {
  design = with_area(plain_deck(168, 228), :notch, rect(12, 36, 48, 60))
  post = posts_of(design).last() else panic("it has posts")
  for y in 61..=228 {
    rows = beam_rows(after_drag(design, post, at(post.x, y)))
    expect rows.filter(row => row.along.from == 0) == rows.filter(row => row.along.to == 168)
  }
}

test "a beam that's dragged carries through, and the strip gets an end beam once it needs one" {
  design = with_area(deck, :notch, rect(72, 48, 108, 84))
  dragged = moved(design, at(96, 132), at(96, 126)) else panic("it was refused")
  expect beam_rows(dragged).map(row => row.y) == [44, 89, 126]
  further = moved(dragged, at(96, 126), at(96, 125)) else panic("it was refused")
  expect beam_rows(further).map(row => row.y) == [44, 89, 125, 139]
}

test "by hand, a beam that stops at a strip is left so" {
  held: List<HeldBeam> = [
    hold(44, 72, 108, [75, 105]),
    hold(89, 72, 108, [75, 105]),
    hold(132, 0, 72, [6, 66]),
    hold(132, 108, 192, [115, 185]),
    hold(139, 72, 108, [75, 105]),
  ]

  design = Design { ..with_area(deck, :notch, rect(72, 48, 108, 84)), held, is_by_hand: true }
  expect beam_rows(design) == held.map(beam => beam.row) and posts_of(design).size == 10
}

// Whether there's deck over each quarter of the post.
fn deck_above(design: Design, post: Point) -> List<Bool> {
  List.filled_by(4, i => inspection.is_decked(design, post.x - i % 2, post.y - i / 2))
}

test "wherever there's deck above it, a post that's added or dragged stands under a beam" (
  seed: u32,
) {
  var rng = random.new(seed)
  design = aligned_deck(seed)
  from = rng.choice(posts_of(design)) else return
  for notch in design.marked_notches() {
    for side in notch.sides() {
      to = at(rng.between(side.from.x, side.to.x), rng.between(side.from.y, side.to.y))
      for changed in [added(design, to), moved(design, from, to)] {
        expect (changed is not none) == (to.y > 0 and deck_above(design, to).has(true))
        framing = frame(changed else continue)
        expect framing.posts().has(to) and framing.beams.any(beam => beam.row().has(to))
      }
    }
  }
}

// Returns the posts that the user has a right to find after a change, given those that he had.
fn still_placed(placed: [Point], change: Change, before: Design, after: Design) -> List<Point> {
  match change {
    :drag(from, to) => {
      carried = beam_rows(before).first_where(row => row.has(from)) else panic("it has a beam")
      others = placed.filter(post => post != from)
      taken_along = others.filter(post => carried.has(post)).map(post => at(post.x, to.y))
      others.filter(post => to.y == from.y or not carried.has(post))
        + taken_along.filter(post => not deck_above(after, post).has(false))
        + [to]
    }
    :add(post) => placed + [post]
    :release(post) => placed.filter(other => other != post)
    :hold_all => posts_of(before)
    :add_area(_, _) | :drag_side(_, _) => placed.filter(post => {
      (had, has) = (deck_above(before, post), deck_above(after, post))
      is_decked_beyond = has[0] and has[1]
      is_decked_beyond or [0, 1, 2, 3].all(quarter => has[quarter] or not had[quarter])
    })
    :delete_area(_) | :new_table(_) | :new_lumber(_) => placed
  }
}

// A post whose own beam has lost its deck may still stand by chance, under one of the program's.
fn is_held_under_deck(design: Design, post: Point) -> Bool {
  above = deck_above(design, post)
  (has_right, has_left) = (above[0] or above[2], above[1] or above[3])
  design.held.any(
    beam => beam.row.y == post.y
      and beam.posts.has(post.x)
      and ((has_left and beam.row.along.from < post.x)
        or (has_right and post.x < beam.row.along.to))
  )
}

fn expect_placed_posts_stay(take design: Design, edit rng: random.Rng, farthest: Int) {
  var placed = List<Point>()
  for _ in 0..12 {
    change = any_change(design, edit rng, farthest)
    changed = change.made_to(design) else continue
    for post in posts_of(design).filter(post => is_held_under_deck(design, post)) {
      placed.push_unique(post)
    }

    placed = still_placed(placed, change, design, changed)
    standing = posts_of(changed)
    expect placed.filter(post => not standing.has(post)) == []
    if change is :drag(from, to) { expect is_held(changed, from) == (from == to) }
    if change is :release(post) { expect not is_held(changed, post) }
    design = changed
  }

  inspection.expect_sound(design, frame(design))
  inspection.expect_covered(design, frame(design))
  if not design.is_by_hand { inspection.expect_unbroken(design, frame(design)) }
}

test "a placed post stays through any changes to the deck, the table and the lumber" (seed: u32) {
  var rng = random.new(seed)
  design = each(any_deck(edit rng), aligned_deck(seed))
  expect_placed_posts_stay(design, edit rng, farthest: 96)
}

test "on the oddest decks too, it stays through long drags and large notches" (
  sketch: Sketch,
  seed: u32,
) {
  var rng = random.new(seed)
  expect_placed_posts_stay(sketch.design(), edit rng, farthest: each(96, 255))
}

test "a post that's dragged in or out takes its whole beam along" (seed: u32, by: i8) {
  var rng = random.new(seed)
  design = worked_deck(seed)
  beam = rng.choice(frame(design).beams) else return
  (x, y, along) = (beam.run.supports[0], beam.y + by, beam.run.extent)
  dragged = moved(design, at(x, beam.y), at(x, y))
  expect (dragged is not none) == (y > 0 and deck_above(design, at(x, y)).has(true))

  rows = beam_rows(dragged else return)
  for inch in along.from..along.to {
    if inspection.is_decked(design, inch, y - 1) or inspection.is_decked(design, inch, y) {
      expect rows.any(row => row.has(at(inch, y)) and row.has(at(inch + 1, y)))
    }
  }
}

test "by hand, a support is added only to give a joist or a beam two" (seed: u32) {
  design = Design { ..worked_deck(seed), is_by_hand: true }
  framing = frame(design)
  for beam in framing.beams {
    expect beam.run.supports.size == 2 or beam.run.supports.all(x => is_held(design, at(x, beam.y)))
  }

  for bay in framing.bays {
    joist = framing.joists.first_where(
      joist => bay.x.from < joist.x < bay.x.to and joist.run.extent == bay.y
    ) else continue
    placed = design.held.filter(beam => beam.row.along.overlaps(bay.x)).map(beam => beam.row.y)
    expect joist.run.supports.size == 2 or joist.run.supports.all(y => y == 0 or placed.has(y))
  }
}

test "going over to hand work moves nothing, whatever was done before" (sketch: Sketch, seed: u32) {
  design = each(sketch.design(), worked_deck(seed))
  expect beam_rows(by_hand(design)) == beam_rows(design)
  expect posts_of(by_hand(design)) == posts_of(design)
}
