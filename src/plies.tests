// Draws decks at the keyboard, and checks how the plies of their beams are lapped.
import ./design { Design }
import ./inches
import ./plan { Plan }
import ./report
import ./samples { at, rect }
import ./user { design_after, screen_after }

fn plan_after(keys: Str) -> Plan { Plan.new(design_after(Design {}, keys)) }

// Returns the lengths in each ply of the beam that's this many feet out, from left to right.
fn plies_of(plan: Plan, feet: Int) -> List<Text> {
  pieces = plan.members.filter(member => member.role is :beam and member.line.from.y == 12 * feet)
  offsets = Set.of(pieces.map(piece => piece.offset)).keys().sorted()
  offsets.map(offset => {
    pieces.filter(piece => piece.offset == offset).map(piece => inches.show(piece.length)).join(" ")
  })
}

fn beam_stock(plan: Plan) -> List<Text> {
  plan.lumber.purchases()
    .filter(line => line.section is :two_by_ten)
    .map(line => "{line.label().trim()}")
}

fn diamonds(plan: Plan) -> Int { screen_after(plan.design, "").count("◆") }

const twenty_by_twelve = "o12↓20→\r"
const lapped_twenty: List<Text> = [`13'1" 6'11"`, `6'11" 13'1"`]

test "a 20 foot beam is lapped, with the same lumber" {
  plan = plan_after(twenty_by_twelve)
  expect plies_of(plan, 11) == lapped_twenty
  expect plan.beam_splices().sorted_by(splice => splice.x) == [at(83, 132), at(157, 132)]
  expect diamonds(plan) == 2
  expect plan.members.size == 28 and plan.framing.posts().size == 4
  expect beam_stock(plan) == ["3  2x10 x 14'"]
}

test "a 32 foot beam takes another piece" {
  plan = plan_after("o12↓32→\r")
  expect plies_of(plan, 11) == ["16' 16'", `8'9" 14'6" 8'9"`]
  expect diamonds(plan) == 3
  expect report.lines(plan).any(line => line.contains(" 5 beams,"))
  expect beam_stock(plan) == ["2  2x10 x 10'", "3  2x10 x 16'"]
}

test "a 36 foot beam has two splices in each ply" {
  expect plies_of(plan_after("o12↓36→\r"), 11) == [`14'6" 13'10" 7'8"`, `7'7" 13'10" 14'7"`]
}

test "a third ply is spliced with the first" {
  plan = plan_after("o12↓24→\rt↓↓↓↓↓↓↓↓ ")
  expect plan.design.materials.beam is :triple_ten
  expect plies_of(plan, 11) == [`15'8" 8'4"`, `8'3" 15'9"`, `15'8" 8'4"`]
}

test "the splices follow a post that's slid, and undo" {
  slid = twenty_by_twelve + "13'1←1↑ l "
  expect plies_of(plan_after(slid), 11) == ["7' 13'", `13'1" 6'11"`]
  expect plies_of(plan_after(slid + "u"), 11) == lapped_twenty
}

test "each beam of a deep deck is lapped over its own posts" {
  plan = plan_after("o19↓20→\r")
  expect plies_of(plan, 9) == ["13' 7'", "7' 13'"]
  expect plies_of(plan, 18) == lapped_twenty
}

test "a boxed notch leaves the laps alone, and its own members are whole" {
  plan = plan_after(twenty_by_twelve + "11←8↑n3→3↓\rb")
  expect plan.framing.openings.map(opening => opening.notch) == [rect(108, 48, 144, 84)]
  expect plies_of(plan, 11) == lapped_twenty
  doubled = plan.members.filter(member => member.role is :notch_header | :trimmer)
  expect doubled.map(member => "{member.mark()} {inches.show(member.length)}").join(", ")
    == "N1 3', N2 3', N3 3', N4 3', T1 11', T2 11'"
}

test "stock that's long enough needs no splice" {
  plan = plan_after(twenty_by_twelve + "t↓↓↓↓↓↓↓↓↓↓↓→→→→→→ ")
  expect plies_of(plan, 11) == ["20'", "20'"] and diamonds(plan) == 0
}

test "hand work is lapped too" {
  expect plies_of(plan_after(twenty_by_twelve + "m"), 11) == lapped_twenty
}

test "a beam with one inner post has both plies spliced over it" {
  plan = plan_after("o12↓17→\r")
  expect plies_of(plan, 11) == [`8'6" 8'6"`, `8'6" 8'6"`]
  expect plan.framing.posts().size == 3 and plan.faults.is_empty() and diamonds(plan) == 1
}

test "the status line names the piece in the ply nearest the wall" {
  expect screen_after(Design {}, twenty_by_twelve + "3←1↑").contains(`beam B4, 2x10 x 6'11"`)
}
