import ./posts
import ./samples { Sketch, plain_deck }

test "the list for a small deck" {
  expect lines(Plan.new(plain_deck(48, 60))).join("\n") == """
    LUMBER LIST
    2x8 joists at 16", 2-2x10 beams, 6x6 posts
    10 pieces: 1 ledger, 4 joists, 1 rim, 2 beams, 2 posts
    {sample_warning}

    BUY
       1  2x8 x 14'
       1  2x8 x 16'
       1  2x10 x 10'
       1  6x6 x 8'

    CUT
      2x8 x 16'    J1 5', J2 5', J3 5'
      2x8 x 14'    J4 5', L1 4', R1 4'
      2x10 x 10'   B1 4', B2 4'
      6x6 x 8'     P1 3', P2 3'
    """
}

test "each member's mark is printed once, even if no stock is long enough" (sketch: Sketch) {
  var design = posts.by_hand(sketch.design())
  design.materials.stock = [96]
  plan = Plan.new(design)
  var words = Map<Text, Int>()
  for word in lines(plan).join(" ").words() { words.increment(word) }
  for member in plan.members { expect words.get(member.mark()) == 1 }
}
