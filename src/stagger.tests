import random
import ./design { Design }
import ./plan { Plan }
import ./report
import ./samples { at, rect, run_of }
import ./user { design_after, screen_after }

// Returns the splices of the first ply, and those of the second.
fn splices_of(run: Run, longest: Int) -> (List<Int>, List<Int>) {
  first = run.pieces(longest)
  second = second_ply(run, first, longest)
  (first[1..].map(piece => piece.from), second[1..].map(piece => piece.from))
}

test "a lap of 2 feet will do, and an inch less won't" {
  expect splices_of(run_of(200, [10, 100, 124, 190]), 192) == ([100], [124])
  expect splices_of(run_of(200, [10, 76, 100, 190]), 192) == ([100], [76])
  expect splices_of(run_of(200, [10, 77, 100, 123, 190]), 192) == ([100], [100])
}

test "a piece may be as long as the stock, and no longer" {
  expect splices_of(run_of(240, [10, 120, 192, 230]), 192) == ([120], [192])
  expect splices_of(run_of(240, [10, 120, 193, 230]), 192) == ([120], [120])
}

test "the second ply takes another piece sooner than share a splice" {
  expect splices_of(run_of(384, [18, 105, 192, 279, 366]), 192) == ([192], [105, 279])
}

test "in a tie, the splices go as far left as they can" {
  expect splices_of(run_of(240, [10, 60, 90, 120, 180, 230]), 192) == ([120], [60])
}

test "a beam in one piece stays so, even if no stock is that long" {
  expect splices_of(run_of(192, [10, 60, 120, 182]), 192) == ([], [])
  expect splices_of(run_of(300, [100, 200]), 192) == ([], [])
}

test "an overhang isn't cut off at its post to stagger a splice" {
  expect splices_of(run_of(200, [18, 100, 182]), 192) == ([100], [100])
}

test "a span that's longer than the stock is the same piece in both plies, and the rest is lapped" {
  expect splices_of(run_of(460, [10, 220, 300, 380, 450]), 192) == ([220, 380], [220, 300])
}

// Tries every set of posts to splice over. Each is scored by the splices that it shares with the
// first ply, and then by its size.
fn best_splices(run: Run, longest: Int) -> List<List<Int>> {
  (first, posts) = (run.pieces(longest), run.supports)
  taken = first[1..].map(piece => piece.from)
  var choices: List<List<Int>> = [[]]
  for post in posts.filter(post => run.extent.from < post < run.extent.to) {
    if taken.has(post) or not taken.any(splice => splice - 24 < post < splice + 24) {
      choices.append(choices.map(choice => choice + [post]))
    }
  }

  var scored = List<((Int, Int), List<Int>)>()
  for choice in choices {
    ends = [run.extent.from] + choice + [run.extent.to]
    pieces = List.filled_by(ends.size - 1, i => Interval { from: ends[i], to: ends[i + 1] })
    if pieces.all(piece => posts.count(post => piece.has(post)) >= 2)
        and pieces.all(piece => piece.length() <= longest or first.has(piece)) {
      scored.push(((choice.count(splice => taken.has(splice)), choice.size), choice))
    }
  }

  best = scored.map(((score, _)) => score).min()
  scored.filter(((score, _)) => score == best).map(((_, choice)) => choice)
}

test "no choice of posts is better, and none that ties has a splice farther left" (seed: u32) {
  var rng = random.new(seed), posts: List<Int> = [max(rng.between(-6, 24), 0)]
  for _ in 0..rng.between(1, 10) {
    gap = [1, 23, 24, 48, 48, 96, rng.between(1, 100), rng.between(1, 200)][rng.below(8)]
    posts.push(posts[posts.size - 1] + gap)
  }

  run = run_of(posts[posts.size - 1] + max(rng.between(-6, 24), 0), posts)
  longest = each(96, 144, 192, 288)
  (found, ties) = (splices_of(run, longest).1, best_splices(run, longest))
  expect ties.has(found)
  for tie in ties {
    for i, splice in tie { expect found[i] <= splice }
  }
}

// The rest draw decks at the keyboard, and look at the plies of their beams.

fn plan_after(keys: Str) -> Plan { Plan.new(design_after(Design {}, keys)) }

// Returns the lengths in each ply of the beam that's this many feet out, from left to right.
fn plies_of(plan: Plan, feet: Int) -> List<Text> {
  pieces = plan.members.filter(member => member.role is :beam and member.line.from.y == 12 * feet)
  offsets = Set.of(pieces.map(piece => piece.offset)).keys().sorted()
  offsets.map(offset => {
    pieces.filter(piece => piece.offset == offset).map(piece => inches.show(piece.length)).join(" ")
  })
}

fn beam_stock(plan: Plan) -> List<Text> {
  plan.lumber.purchases()
    .filter(line => line.section is :two_by_ten)
    .map(line => "{line.label().trim()}")
}

fn diamonds(plan: Plan) -> Int { screen_after(plan.design, "").count("◆") }

const twenty_by_twelve = "o12↓20→\r"
const lapped_twenty: List<Text> = [`13'1" 6'11"`, `6'11" 13'1"`]

test "a 20 foot beam is lapped, with the same lumber" {
  plan = plan_after(twenty_by_twelve)
  expect plies_of(plan, 11) == lapped_twenty
  expect plan.beam_splices().sorted_by(splice => splice.x) == [at(83, 132), at(157, 132)]
  expect diamonds(plan) == 2
  expect plan.members.size == 28 and plan.framing.posts().size == 4
  expect beam_stock(plan) == ["3  2x10 x 14'"]
}

test "a 32 foot beam takes another piece" {
  plan = plan_after("o12↓32→\r")
  expect plies_of(plan, 11) == ["16' 16'", `8'9" 14'6" 8'9"`]
  expect diamonds(plan) == 3
  expect report.lines(plan).any(line => line.contains(" 5 beams,"))
  expect beam_stock(plan) == ["2  2x10 x 10'", "3  2x10 x 16'"]
}

test "a 36 foot beam has two splices in each ply" {
  expect plies_of(plan_after("o12↓36→\r"), 11) == [`14'6" 13'10" 7'8"`, `7'7" 13'10" 14'7"`]
}

test "a third ply is spliced with the first" {
  plan = plan_after("o12↓24→\rt↓↓↓↓↓↓↓↓ ")
  expect plan.design.materials.beam is :triple_ten
  expect plies_of(plan, 11) == [`15'8" 8'4"`, `8'3" 15'9"`, `15'8" 8'4"`]
}

test "the splices follow a post that's slid, and undo" {
  slid = twenty_by_twelve + "13'1←1↑ l "
  expect plies_of(plan_after(slid), 11) == ["7' 13'", `13'1" 6'11"`]
  expect plies_of(plan_after(slid + "u"), 11) == lapped_twenty
}

test "each beam of a deep deck is lapped over its own posts" {
  plan = plan_after("o19↓20→\r")
  expect plies_of(plan, 9) == ["13' 7'", "7' 13'"]
  expect plies_of(plan, 18) == lapped_twenty
}

test "a boxed notch leaves the laps alone, and its own members are whole" {
  plan = plan_after(twenty_by_twelve + "11←8↑n3→3↓\rb")
  expect plan.framing.openings.map(opening => opening.notch) == [rect(108, 48, 144, 84)]
  expect plies_of(plan, 11) == lapped_twenty
  doubled = plan.members.filter(member => member.role is :notch_header | :trimmer)
  expect doubled.map(member => "{member.mark()} {inches.show(member.length)}").join(", ")
    == "N1 3', N2 3', N3 3', N4 3', T1 11', T2 11'"
}

test "stock that's long enough needs no splice" {
  plan = plan_after(twenty_by_twelve + "t↓↓↓↓↓↓↓↓↓↓↓→→→→→→ ")
  expect plies_of(plan, 11) == ["20'", "20'"] and diamonds(plan) == 0
}

test "hand work is lapped too" {
  expect plies_of(plan_after(twenty_by_twelve + "m"), 11) == lapped_twenty
}

test "a beam with one inner post has both plies spliced over it" {
  plan = plan_after("o12↓17→\r")
  expect plies_of(plan, 11) == [`8'6" 8'6"`, `8'6" 8'6"`]
  expect plan.framing.posts().size == 3 and plan.faults.is_empty() and diamonds(plan) == 1
}

test "the status line names the piece in the ply nearest the wall" {
  expect screen_after(Design {}, twenty_by_twelve + "3←1↑").contains(`beam B4, 2x10 x 6'11"`)
}
