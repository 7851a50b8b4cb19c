import random
import ./decks { Sketch }
import ./framing
import ./geometry { Segment }
import ./materials { stock_choices }
import ./samples { plain_deck }

fn joists(lengths: [Int]) -> List<Member> {
  List.filled_by(lengths.size, i => {
    length = lengths[i]
    Member {
      role: :joist,
      number: i + 1,
      section: :two_by_eight,
      line: Segment.at_x(i, 0, length),
      length,
    }
  })
}

fn order(list: LumberList) -> Text {
  list.purchases().map(line => "{line.count} {line.section.label}x{line.length / 12}").join(", ")
}

test "the order for a 16 by 12 foot deck" {
  design = plain_deck(192, 144)
  list = take_off(members.list(design, framing.frame(design)), design.materials.stock)
  expect order(list) == "13 2x8x12, 2 2x8x16, 2 2x10x16, 1 6x6x10"
}

test "stocking a longer board doesn't lengthen the order for a 16 by 8 foot deck" {
  var design = plain_deck(192, 96)
  design.materials.stock.push(each(240, 288))
  list = take_off(members.list(design, framing.frame(design)), design.materials.stock)
  expect order(list) == "13 2x8x8, 2 2x8x16, 2 2x10x16, 1 6x6x10"
}

test "the saw takes an eighth of an inch between pieces, and nothing from a whole board" {
  expect order(take_off(joists([96]), [96, 120])) == "1 2x8x8"
  expect order(take_off(joists([48, 47]), [120, 96])) == "1 2x8x8"
  expect order(take_off(joists([48, 48]), [96, 120])) == "1 2x8x10"
  expect order(take_off(joists([48, 48]), [96])) == "2 2x8x8"
}

test "short pieces come from the offcuts of long ones" {
  expect order(take_off(joists([20, 70, 20, 70]), [96])) == "2 2x8x8"
}

test "a board gives way to two only if they're shorter together" {
  expect order(take_off(joists([96, 96]), [96, 216])) == "2 2x8x8"
  expect order(take_off(joists([96, 100]), [96, 120, 216])) == "1 2x8x18"
  expect order(take_off(joists([60, 50, 45, 35, 10]), [96, 120, 288])) == "1 2x8x8, 1 2x8x10"
  expect order(take_off(joists(List.filled(170, 1)), [96, 288])) == "2 2x8x8"
}

test "a member that's longer than any stock is a special order" {
  list = take_off(joists([97, 96]), [96])
  expect list.special_orders.map(member => member.number) == [1] and order(list) == "1 2x8x8"
}

test "no members need no boards" { expect order(take_off([], [96])) == "" }

test "each mark of any deck is on the list once" (sketch: Sketch) {
  design = sketch.design()
  drawn = members.list(design, framing.frame(design))
  list = take_off(drawn, design.materials.stock)
  listed = (list.boards.flat_map(board => board.cuts) + list.special_orders).map(cut => cut.mark())
  expect listed.sorted() == drawn.map(member => member.mark()).sorted()
  expect Set.of(listed).size == listed.size
}

// Many of the pieces are a whole stock length, or half of one.
fn any_order(seed: u32) -> (List<Int>, List<Int>) {
  var rng = random.new(seed)
  stock = rng.sample(stock_choices, rng.between(1, stock_choices.size))
  lengths = List.filled_by(rng.below(14), _ => {
    [12 * rng.between(2, 12), rng.between(20, 150), rng.between(1, 300)][rng.below(3)]
  })

  (lengths, stock)
}

fn shortest_for(lengths: [Int], stock: [Int]) -> Int? {
  if lengths.is_empty() { return 0 }
  stock.filter(length => 8 * lengths.sum() + lengths.size - 1 <= 8 * length).min()
}

test "no way of sawing a board's pieces from one or two boards takes fewer feet" (seed: u32) {
  (lengths, stock) = any_order(seed)
  for board in take_off(joists(lengths), stock).boards {
    for choice in 0..1 << board.cuts.size {
      var parts = [List<Int>(), List<Int>()]
      for i, cut in board.cuts { parts[(choice >> i) & 1].push(cut.length) }
      (some(one), some(other)) = (shortest_for(parts[0], stock), shortest_for(parts[1], stock))
        else panic("the board itself would hold them")
      expect board.length <= one + other
    }
  }
}

test "no order is longer than if each piece went on the first board with room" (seed: u32) {
  (lengths, stock) = any_order(seed)
  var boards = List<List<Int>>()
  for length in lengths.sorted().reversed() {
    if boards.find_where(cuts => shortest_for(cuts + [length], stock) is not none) is some(at) {
      boards[at].push(length)
    } else {
      boards.push([length])
    }
  }

  expect take_off(joists(lengths), stock).boards.sum(board => board.length)
    <= boards.filter_map(cuts => shortest_for(cuts, stock)).sum()
}
