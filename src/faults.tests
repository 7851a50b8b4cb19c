import ./decks { Sketch, aligned_deck, crowded_deck, marked_deck, worked_deck }
import ./inspection
import ./materials { BeamSize, PostSize }
import ./plan { Plan }
import ./posts
import ./report
import ./samples { at, deck, plain_deck, rect, with_area, with_marked }
import ./user { problems }

test "an overhang is a fault from one inch past the table" {
  expect problems(posts.moved(deck, at(9, 132), at(18, 120))) == ""
  expect problems(posts.moved(deck, at(9, 132), at(19, 119)))
    == `beam overhang 1'7" > 1'6"; joist overhang 2'1" > 2' (x13)`
}

test "by hand, a missing post or a lighter joist leaves a span beyond the table" {
  var design = posts.by_hand(deck)
  expect problems(posts.released(design, at(96, 132))) == `beam span 14'6" > 7'3"`
  design.materials.joist = :two_by_six
  expect problems(design) == "joist span 11' > 9' (x13)"
}

test "a post is on a drain until all of it is clear" {
  design = with_area(deck, :drain, rect(90, 126, 102, 138))
  expect problems(design) == "post on a drain"
  expect problems(posts.moved(design, at(96, 132), at(104, 132))) == "post on a drain"
  expect problems(posts.moved(design, at(96, 132), at(105, 132))) == ""
}

test "posts collide if they're closer than their width" {
  design = posts.by_hand(deck)
  expect problems(posts.added(design, at(91, 132))) == "posts collide"
  expect problems(posts.added(design, at(90, 132))) == ""
}

test "a strip's own beam that overlaps the long one is pointed out" {
  var design = with_area(plain_deck(234, 308), :notch, rect(147, 110, 164, 119))
  (design.materials.spacing, design.materials.beam) = (:twelve, :triple_eight)
  expect Set.of(framing.frame(design).beams.map(beam => beam.y)).has_all(Set.of([142, 144]))
  expect problems(design).contains("beams overlap")
}

test "beams overlap if they're nearer than one is thick" {
  (beam, apart, overlaps) = each(
    (BeamSize.double_ten, 2, true),
    (BeamSize.double_ten, 3, false),
    (BeamSize.triple_eight, 4, true),
    (BeamSize.triple_eight, 5, false),
  )
  var design = posts.by_hand(deck)
  design.materials.beam = beam
  expect problems(posts.added(design, at(50, 132 - apart))).contains("beams overlap") == overlaps
}

test "two boxed notches side by side clash until there's room for both trimmers" {
  (apart, expected) = each(
    (1, "joists clash; joist and trimmer clash (x2)"),
    (2, "joist and trimmer clash (x2); trimmers clash"),
    (3, "trimmers clash"),
    (4, "trimmers clash"),
    (5, ""),
  )
  design = with_marked(with_marked(deck, rect(36, 48, 68, 84)), rect(68 + apart, 48, 104, 84))
  expect problems(design) == expected
}

test "a post is in the wall if its center is less than half its width out" {
  (post, out, expected) = each(
    (PostSize.six_by_six, 2, "post in the wall (x2)"),
    (PostSize.six_by_six, 3, ""),
    (PostSize.four_by_four, 1, "post in the wall (x2)"),
    (PostSize.four_by_four, 2, ""),
  )
  var design = with_area(deck, :notch, rect(72, out, 108, 36))
  design.materials.post = post
  expect problems(design) == expected
}

test "stairs overlap if they share some area, and not if they only touch" {
  design = with_area(deck, :stairs, rect(48, 144, 96, 180))
  expect problems(with_area(design, :stairs, rect(72, 144, 120, 180))) == "stairs overlap"
  expect problems(with_area(design, :stairs, rect(96, 144, 144, 180))) == ""
}

test "stairs that miss the deck, and members that no stock covers, are pointed out" {
  expect problems(with_area(deck, :stairs, rect(0, 150, 48, 190))) == "stairs miss the deck"

  var design = posts.by_hand(deck)
  design.materials.stock = [120]
  expect problems(design) == "no stock for 12' joist (x13)"
}

test "the program's own framing of any deck is within the table" (sketch: Sketch) {
  expect not Plan.new(sketch.design()).faults.any(fault => fault.is_beyond_table())
}

fn places_of(problem: Problem, plan: Plan) -> List<Point> {
  plan.faults.filter(fault => fault.problem == problem).map(fault => fault.places[0].corners().0)
}

// The square inches of ground that a post stands on.
fn footprint(post: Point, width: Int) -> List<Point> {
  List.filled_by(width * width, i => post.plus(at(i % width - width / 2, i / width - width / 2)))
}

test "a post is pointed out just if it shares ground with a drain or an earlier post" (seed: u32) {
  plan = Plan.new(worked_deck(seed))
  drains = plan.design.rects_of(:drain)
  var on_drains = List<Point>(), colliding = List<Point>(), taken = Set<Point>()
  for post in plan.framing.posts() {
    ground = footprint(post, plan.design.materials.post.width)
    if drains.any(drain => ground.any(inch => drain.has(inch) and drain.has(inch.plus(at(1, 1))))) {
      on_drains.push(post)
    }

    if ground.any(inch => taken.has(inch)) { colliding.push(post) }
    taken.extend(ground)
  }

  expect places_of(:post_on_drain, plan) == on_drains
  expect places_of(:posts_collide, plan) == colliding
}

test "all stairs that miss the deck are pointed out, and all members that no stock covers" (
  seed: u32,
) {
  plan = Plan.new(each(worked_deck(seed), marked_deck(seed)))
  adrift = plan.design.rects_of(:stairs)
    .filter(flight => inspection.contacts(plan.design, flight).all(side => side.is_empty()))
  expect places_of(:stairs_adrift, plan) == adrift.map(flight => flight.near_corner())

  for member in plan.members {
    is_too_long = plan.design.materials.stock.all(length => length < member.length)
    expect plan.faults.has(Fault {
      problem: :longer_than_stock(member),
      places: [:line(member.line)],
    }) == is_too_long
  }
}

test "each kind of collision is named just if the deck has one" (seed: u32) {
  plan = Plan.new(crowded_deck(seed))
  collisions = inspection.collisions(plan.design, plan.framing)
  for name in ["beams overlap", "post in the wall", "posts collide", "stairs overlap"] {
    expect plan.findings().any(finding => finding.text.starts_with(name))
      == collisions.any(collision => collision.name == name)
  }
}

test "a clash is marked and listed just where the deck has one" (seed: u32) {
  plan = Plan.new(aligned_deck(seed))
  crowded = inspection.joist_clashes(plan.framing)
  marked = plan.faults.filter(fault => fault.problem is :joists_clash(_, _))
  expect Set.of(inspection.marked_lines(marked)) == Set.of(crowded)
  expect report.lines(plan).any(line => line.contains(" clash")) == not crowded.is_empty()
}
