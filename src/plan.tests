import ./posts
import ./samples { Sketch, at, plain_deck, rect, with_area }

// Its posts are at (9, 132), (96, 132) and (183, 132).
const deck = plain_deck(192, 144)

fn found(design: Design?) -> Text {
  Plan.new(design else panic("it was refused")).findings().map(finding => finding.text).join("; ")
}

test "an overhang is a fault from one inch past the table" {
  expect found(posts.moved(deck, at(9, 132), at(18, 120))) == ""
  expect found(posts.moved(deck, at(9, 132), at(19, 119)))
    == `beam overhang 1'7" > 1'6"; joist overhang 2'1" > 2' (x13)`
}

test "by hand, a missing post or a lighter joist leaves a span beyond the table" {
  var design = posts.by_hand(deck)
  expect found(posts.released(design, at(96, 132))) == `beam span 14'6" > 7'3"`
  design.materials.joist = :two_by_six
  expect found(design) == "joist span 11' > 9' (x13)"
}

test "a post is on a drain until all of it is clear" {
  design = with_area(deck, :drain, rect(90, 126, 102, 138))
  expect found(design) == "post on a drain"
  expect found(posts.moved(design, at(96, 132), at(104, 132))) == "post on a drain"
  expect found(posts.moved(design, at(96, 132), at(105, 132))) == ""
}

test "posts collide if they're closer than their width" {
  design = posts.by_hand(deck)
  expect found(posts.added(design, at(91, 132))) == "posts collide"
  expect found(posts.added(design, at(90, 132))) == ""
}

test "stairs that miss the deck, and members that no stock covers, are pointed out" {
  expect found(with_area(deck, :stairs, rect(0, 150, 48, 190))) == "stairs miss the deck"

  var design = posts.by_hand(deck)
  design.materials.stock = [120]
  expect found(design) == "no stock for 12' joist (x13)"
}

test "the program's own framing of any deck is within the table" (sketch: Sketch) {
  expect not Plan.new(sketch.design()).faults.any(fault => fault.is_beyond_table())
}
