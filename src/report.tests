import ./decks { Sketch, marked_deck, worked_deck }
import ./design { Design }
import ./posts
import ./samples { plain_deck }
import ./user { design_after, screen_after }

test "the list for a small deck" {
  expect lines(Plan.new(plain_deck(48, 60))).join("\n") == """
    LUMBER LIST
    2x8 joists at 16", 2-2x10 beams, 6x6 posts
    10 pieces: 1 ledger, 4 joists, 1 rim, 2 beams, 2 posts
    {sample_warning}

    BUY
       1  2x8 x 14'
       1  2x8 x 16'
       1  2x10 x 10'
       1  6x6 x 8'

    CUT
      2x8 x 16'    J1 5', J2 5', J3 5'
      2x8 x 14'    J4 5', L1 4', R1 4'
      2x10 x 10'   B1 4', B2 4'
      6x6 x 8'     P1 3', P2 3'
    """
}

test "each member's mark is printed once, even if no stock is long enough" (sketch: Sketch) {
  var design = posts.by_hand(sketch.design())
  design.materials.stock = [96]
  plan = Plan.new(design)
  var words = Map<Text, Int>()
  for word in lines(plan).join(" ").words() { words.increment(word) }
  for member in plan.members { expect words.get(member.mark()) == 1 }
}

// Returns the words on each line under a heading.
fn rows_under(heading: Str, printed: [Text]) -> List<List<Text>> {
  start = printed.find_where(line => line == heading) else return []
  rest = printed[start + 1..]
  rest[..rest.find_where(line => line.is_empty()) else rest.size].map(
    line => line.replace(",", "").words().map(word => "{word}")
  )
}

fn length_in(word: Str) -> Int { inches.parse(word) else panic("it isn't a length") }

test "posts that are longer than any stock are special orders, and aren't bought" {
  design = design_after(Design {}, "o12↓16→\rt{"↓".repeat(10)}→→17\r")
  printed = lines(Plan.new(design))
  expect screen_after(design, "").contains("no stock for 17' post (x3)")
  expect printed.has("  no stock for 17' post (x3)")
  expect rows_under("BUY", printed).map(row => row[1]).join(" ") == "2x8 2x8 2x10"
  expect printed.join("\n")
    .contains("\nSPECIAL ORDER\n  6x6 x 17'  P1\n  6x6 x 17'  P2\n  6x6 x 17'  P3\n\n")
}

test "going by the printed list alone, every member can be sawn from what's bought" (seed: u32) {
  plan = Plan.new(each(worked_deck(seed), marked_deck(seed)))
  printed = lines(plan)

  var bought = List<(Text, Int)>()
  for row in rows_under("BUY", printed) {
    [count, size, _, length] = row else panic("it isn't a purchase")
    expect plan.design.materials.stock.has(length_in(length))
    bought.grow_by(count.to_int() else panic("it isn't a count"), (size, length_in(length)))
  }

  var sawn = List<(Text, Int)>(), pieces = List<(Text, Text, Int)>()
  for row in rows_under("CUT", printed) {
    (size, length) = (row[0], length_in(row[2]))
    cuts = row[3..].chunks(2).map(cut => ("{cut[0]}", "{size}", length_in(cut[1])))
    expect 8 * cuts.sum(cut => cut.2) + cuts.size - 1 <= 8 * length
    sawn.push((size, length))
    pieces.append(cuts)
  }

  for row in rows_under("SPECIAL ORDER", printed) {
    [size, _, length, mark] = row else panic("it isn't a special order")
    pieces.push((mark, size, length_in(length)))
  }

  drawn = plan.members.map(member => (member.mark(), "{member.section.label}", member.length))
  expect sawn.sorted() == bought.sorted()
  expect pieces.sorted() == drawn.sorted()
}
