import ./framing
import ./geometry { Segment }
import ./samples { Sketch, plain_deck }

fn joists(lengths: [Int]) -> List<Member> {
  List.filled_by(lengths.size, i => {
    length = lengths[i]
    Member {
      role: :joist,
      number: i + 1,
      section: :two_by_eight,
      line: Segment.at_x(i, 0, length),
      length,
    }
  })
}

fn order(list: LumberList) -> Text {
  list.purchases().map(line => "{line.count} {line.section.label}x{line.length / 12}").join(", ")
}

test "the order for a 16 by 12 foot deck" {
  design = plain_deck(192, 144)
  list = take_off(members.list(design, framing.frame(design)), design.materials.stock)
  expect order(list) == "13 2x8x12, 2 2x8x16, 2 2x10x16, 1 6x6x10"
}

test "stocking a longer board doesn't lengthen the order for a 16 by 8 foot deck" {
  var design = plain_deck(192, 96)
  design.materials.stock.push(each(240, 288))
  list = take_off(members.list(design, framing.frame(design)), design.materials.stock)
  expect order(list) == "13 2x8x8, 2 2x8x16, 2 2x10x16, 1 6x6x10"
}

test "the saw takes an eighth of an inch between pieces, and nothing from a whole board" {
  expect order(take_off(joists([96]), [96, 120])) == "1 2x8x8"
  expect order(take_off(joists([48, 47]), [120, 96])) == "1 2x8x8"
  expect order(take_off(joists([48, 48]), [96, 120])) == "1 2x8x10"
  expect order(take_off(joists([48, 48]), [96])) == "2 2x8x8"
}

test "short pieces come from the offcuts of long ones" {
  expect order(take_off(joists([20, 70, 20, 70]), [96])) == "2 2x8x8"
}

test "a member that's longer than any stock is a special order" {
  list = take_off(joists([97, 96]), [96])
  expect list.special_orders.map(member => member.number) == [1] and order(list) == "1 2x8x8"
}

test "no members need no boards" { expect order(take_off([], [96])) == "" }

test "each mark of any deck is on the list once" (sketch: Sketch) {
  design = sketch.design()
  drawn = members.list(design, framing.frame(design))
  list = take_off(drawn, design.materials.stock)
  listed = (list.boards.flat_map(board => board.cuts) + list.special_orders).map(cut => cut.mark())
  expect listed.sorted() == drawn.map(member => member.mark()).sorted()
  expect Set.of(listed).size == listed.size
}
