import random
import ./decks { marked_deck, worked_deck }
import ./design { AreaKind, Design }
import ./inspection
import ./samples { at, deck, path, plain_deck, rect, with_area, with_marked }
import ./user { User, design_after, escape, screen_after }

const blank = Design {}

test "an outline is finished by Enter, or by reaching the wall" {
  expect design_after(blank, each("o12↓16→\r", "o12↓16→12↑", "o11↓↓15'11→l\r")) == deck
}

test "the framing and the lumber fill in while the outline is being drawn" {
  var user = User.new(blank)
  screen = user.press("o12↓16→")
  expect screen.contains("┿")
    and screen.contains("13  2x8 x 12'")
    and screen.contains("this side 16'")
  expect user.app.editor.design == blank
  expect not user.press(escape).contains("┿")
}

test "the pen slides along the wall, and going back rubs out" {
  drawn = design_after(blank, "o→→4↓→←↓3→\r").outline
  expect drawn?.corners == path([(24, 0), (24, 60), (60, 60), (60, 0)])
}

test "Backspace takes back one digit, and Esc drops a typed length but not the outline" {
  var user = User.new(blank)
  _ = user.press("o13\x7f2↓9{escape}")
  _ = user.press("16→\r")
  expect user.app.editor.design == deck
}

test "a move that can't be made says why" {
  (keys, reason) = each(
    ("↑", "The house is in the way"),
    ("201→", "The site ends 200'"),
    ("768614336404564650←", "The site ends 200'"),
    ("1''→", "1'' isn't a length"),
    ("12.5→", "12.5 isn't a length"),
    (".5→", ".5 isn't a length"),
    ("o4↓4→2↑6←", "can't cross itself"),
    ("o4↓\r", "wouldn't make a deck"),
  )
  expect screen_after(blank, keys).contains(reason)
}

test "a capital letter turns a layer off and on" {
  expect not screen_after(deck, "P").contains("■") and screen_after(deck, "PP").contains("■")
}

test "c shows the cut list, which scrolls" {
  var user = User.new(deck)
  expect user.press("c").contains("LUMBER LIST")
  expect user.press("\x1b[F").contains("P1 3', P2 3', P3 3'")
  expect user.press(escape).contains("HOUSE")
}

test "? shows all of the help at once" {
  screen = screen_after(blank, "?")
  expect help_text.lines().all(line => screen.contains(line))
}

test "a screen of any size can be drawn" (columns: u8, rows: u8) {
  var user = User.new(deck)
  user.session.resize((Int(columns) / 2, Int(rows) / 8))
  expect user.look().rows == Int(rows) / 8
}

test "a notch, stairs or a drain is drawn from corner to corner, and can be dragged and deleted" {
  (key, kind) = each(("n", AreaKind.notch), ("s", AreaKind.stairs), ("d", AreaKind.drain))
  drawn = "3↓3→{key}↑2←\r"
  expect design_after(deck, drawn) == with_area(deck, kind, rect(12, 24, 36, 36))
  expect design_after(deck, "{drawn} →j ") == with_area(deck, kind, rect(24, 25, 48, 37))
  expect design_after(deck, "{drawn}x") == deck
}

test "b marks a notch and unmarks it, and the mark follows undo, redo and a drag" {
  (drawn, notch) = ("6→4↓n3→3↓\r", rect(72, 48, 108, 84))
  expect design_after(deck, drawn + each("b", "←↑b", "bbu", "bur")) == with_marked(deck, notch)
  expect design_after(deck, drawn + each("", "bb", "bu")) == with_area(deck, :notch, notch)
  expect design_after(deck, "{drawn}b←↑ → ") == with_marked(deck, rect(84, 48, 120, 84))
}

test "b goes to the newest notch under the cursor, past any post or drain" {
  var design = with_area(deck, :notch, rect(0, 120, 24, 144))
  design = with_area(design, :notch, rect(0, 120, 36, 144))
  design = with_area(design, :drain, rect(0, 120, 36, 144))
  expect design_after(design, "→11↓b").areas.map(area => area.is_marked) == [false, true, false]

  at_a_post = with_area(deck, :notch, rect(72, 84, 108, 132))
  expect design_after(at_a_post, "8→11↓b").areas[0].is_marked
}

test "anywhere but on a notch, b says why it does nothing" {
  (keys, reason) = each(
    ("", "Only a notch can be boxed"),
    ("n→↓\rl", "Only a notch can be boxed"),
    ("s→↓\r", "Only a notch can be boxed"),
    ("d→↓\r", "Only a notch can be boxed"),
    ("n→↓", "Finish this first"),
    ("n→↓\r →", "Finish this first"),
  )
  expect screen_after(deck, "{keys}b").contains(reason)
  expect design_after(deck, "{keys}b") == design_after(deck, keys)
}

test "the status line tells the stairs' header from a notch's, and names a trimmer" {
  var user = User.new(blank)
  _ = user.press("o12↓16→\r10←8↑n3→3↓\rb7←5↓s4→3↓\r")
  expect user.press("2←3↑").contains("out   header H1, 2x8 x 4'")
  expect user.press("3→8↑").contains("out   notch header N1, 2x8 x 3'")
  expect user.press("1←2↑").contains("out   trimmer T1, 2x8 x 11'")
  expect report.lines(user.app.editor.plan.value)
    .any(line => line.contains("1 header, 4 notch headers, 2 trimmers"))
}

test "midway between two trimmers, the status line names the one with the lower number" {
  design = with_marked(with_marked(deck, rect(36, 48, 68, 84)), rect(74, 48, 104, 84))
  expect screen_after(design, "5'11→2↓").contains("trimmer T2")
}

test "Tab and Shift-Tab go round the posts" {
  var user = User.new(blank)
  expect user.press("\t").contains("There are no posts yet.")
  _ = user.press("o12↓16→\r")
  for mark in ["P3", "P2", "P1", "P3"] { expect user.press("\x1b[Z").contains("post {mark},") }
  expect user.press("\t").contains("post P1,")
}

test "a post is dragged off a drain, and the framing adjusts" {
  var user = User.new(deck)
  expect user.press("7'6→10'6↓d1→1↓\r").contains("post on a drain")
  expect user.press("\t\t").contains("8' along, 11' out   post P2, 6x6 x 3'")
  screen = user.press(" →→ ")
  expect not screen.contains("post on a drain") and screen.contains("1  6x6 x 14'")
  expect user.app.editor.plan.framing.posts().map(post => post.x) == [9, 64, 120, 183]
}

test "README.md's first deck looks like its picture" {
  var user = User.new(blank)
  for keys in ["o12↓16→\r", "n3←3↑\r", "11←3↓s4→3↓\r"] { _ = user.press(keys) }
  expect user.press("5↑→d←↓\r").contains("post on a drain")
  expect user.press("\t →→ ").lines()[1..21].join("\n") == """
    ▒▒▒▒▒▒▒▒▒▒▒▒▒▒▒▒▒▒▒▒▒▒▒ HOUSE ▒▒▒▒▒▒▒▒▒▒▒▒▒▒▒▒▒▒▒▒▒▒▒ ● D deck
           ┌──┬──┬───┬──┬──┬──┬──┬───┬──┬─┬┬──┬──┐        ● J joists
           │  │  │   │  │  │  │  │   │  │ ││  │  │        ● B beams
           │  │  │   │  │  │  │  │   │  │ ││  │  │        ● P posts
           │  │  │   │  │  │  │  │   │  │ ││  │  │        ● M dimensions
           │  │  │   │  │  │  │  │   │  │ ││  │  │        ──────────────────────────
           │  │  │   │  │  │  │  │   │  │ ││  │  │        Sample spans: t for yours
           │  │  │   │  │  │  │  │   │  │ ││  │  │        Within the table
       12' │  │  │   │  │  │  │  │   │  │ ││  │  │ 12'    ──────────────────────────
           │  │  │   │  │  │  │  │   │  │ ││  │  │           2  2x8 x 10'
           │  │  │   │  │  │  │  │   │  │ ││  │  │          10  2x8 x 12'
           │  │  │   │  │  │  │  │   │  │ ┿■━━┿━━■           2  2x8 x 14'
           │  │  │   │  │  │  │  │   │  │ ├┴──┴──┘           2  2x8 x 16'
           │  │  │   │  │░░│░ │  │   │  │ │                  1  2x10 x 8'
           ┿━■┿━━┿━━━┿━━┿━━┿━━■━━┿━━━┿━━■━┿   ♣              2  2x10 x 14'
           └──┴─══════════─┴──┴──┴───┴──┴─┘                  1  6x6 x 16'
                ≡≡≡≡≡≡≡≡≡≡             16'
                ≡≡≡≡≡≡≡≡≡≡
                ≡≡≡≡≡≡≡≡≡≡
                ≡≡≡≡≡≡≡≡≡≡
    """
}

test "an overhang shows as soon as a drag makes it, and Esc puts the post back" {
  var user = User.new(deck)
  screen = user.press("\t →→")
  expect screen.contains(`beam overhang 2' > 1'6"`) and screen.contains("╍■")
  expect user.press(escape).contains("Within the table") and user.app.editor.design == deck
}

test "the screen says that a deck is within the table just when it is" (seed: u32) {
  var user = User.new(each(worked_deck(seed), marked_deck(seed)))
  screen = user.look().text()
  beyond = inspection.lines_beyond_table(user.app.editor.design, user.app.editor.plan.framing)
  expect screen.contains("Within the table")
    == (beyond.is_empty() and not user.app.editor.design.bays().is_empty())
}

test "a post that's picked up and put down isn't held" {
  expect design_after(deck, "\t lh ") == deck
}

test "dragging a side resizes the deck" {
  expect design_after(deck, "16→3↓ 4→↓ ") == plain_deck(240, 144)
}

test "posts are added and deleted by hand, and laid afresh" {
  var user = User.new(deck)
  expect user.press("\t\tx").contains("Press m")
  expect user.press("mx").contains("beam span 14'6")
  expect user.press("jjp").contains("Within the table") and user.app.editor.cursor == at(96, 132)
  _ = user.press("a")
  expect user.app.editor.design == deck
}

test "a new outline lets go of every post, and ends hand work" {
  placing = each("\t l ", "m")
  expect design_after(design_after(deck, placing), "o12↓20→\r") == plain_deck(240, 144)
  expect design_after(deck, "{placing}o→{escape}") == design_after(deck, placing)
}

test "a tool that can't be used says why" {
  (keys, reason) = each(
    ("4↓4→ ", "There's nothing here"),
    ("\t 2↓", "A post has to be under the deck"),
    ("p", "clear of the wall"),
    ("n→\r", "opposite corner first"),
    ("3↓ 16→", "That side can't go there"),
    ("3↓x", "A side can't be deleted"),
    ("n→↓\r ↑", "in the house"),
  )
  expect screen_after(deck, keys).contains(reason)
}

test "a whole drag is undone at once, and a new change ends what can be redone" {
  expect design_after(deck, "\t lll u") == deck
  expect design_after(deck, "\t lll ur") == design_after(deck, "\t lll ")
  expect screen_after(deck, "\t l umr").contains("nothing to redo")
}

const plan_keys_to_try = "↑↓←→↓→↓→hjkl 345\r\t\tonbsdpxmaur+-f\x1b".char_list()

test "whatever is typed, the plan is sound, and undo leads back to the start" (choices: List<u8>) {
  var user = User.new(deck)
  for choice in choices.first_items(40) {
    _ = user.press("{plan_keys_to_try[choice % plan_keys_to_try.size]}")
  }

  inspection.expect_sound(user.app.editor.plan.design, user.app.editor.plan.framing)
  loop {
    user.app.editor.undo() catch _ { break }
  }

  expect user.app.editor.design == deck and user.app.editor.plan.design == deck
}

test "an outline that's framed on the screen but not finished isn't dropped or left out" {
  var user = User.new(blank)
  screen = user.press("d↓→\ru↑←o12↓16→{each("q", "e", "r")}")
  expect not user.session.has_quit() and not user.app.wants_export
  expect screen.contains("Finish this first") and screen.contains("┿")
}

// Every key but Esc and u, which are for giving up a change.
fn other_keys() -> List<Text> {
  typed = List.filled_by(95, i => "{Char(u8(32 + i))}").filter(key => key != "u")
  typed + ["↑", "↓", "←", "→", "\r", "\t", "\x7f", "\x1b[3~", "\x1b[Z"]
}

test "a change that's under way is kept or goes on, and nothing is written without it" (seed: u32) {
  var rng = random.new(seed), start = User.new(deck)
  leaves_a_redo = "mu"
  _ = start.press(leaves_a_redo + ["o", "n", "s", "d", "\t ", "3↓ "][rng.below(6)])
  for _ in 0..rng.below(6) {
    _ = start.press(["↓", "→", "3↓", "3→", "←", "k"][rng.below(6)])
  }

  if start.app.editor.tool is :idle { return }

  for key in other_keys() {
    var user = User.new(deck)
    user.app = start.app
    user.session.resize((8, 4))  // Nobody looks at it, and a small one is quick to draw.
    _ = user.press(key)
    is_kept = user.app.editor.tool is :idle
    if is_kept {
      expect user.app.editor.design == start.app.editor.plan.design
    }

    expect is_kept or not (user.session.has_quit() or user.app.wants_export)
  }
}

const back_to_plan = "go back to the plan"

test "away from the plan, u and r leave the drawing alone and say why" {
  var user = User.new(blank)
  screen = each("t", "c", "?")
  expect user.press("o12↓16→\r{screen}u").contains(back_to_plan) and user.app.editor.design == deck
  expect not user.press("{screen}u").contains(back_to_plan) and user.app.editor.design == blank
  expect user.press("{screen}r").contains(back_to_plan) and user.app.editor.design == blank
  expect not user.press("{screen}r").contains(back_to_plan) and user.app.editor.design == deck
}

test "in the table, u takes back a figure and stops at a post that was slid" {
  var user = User.new(blank)
  _ = user.press("o12↓16→\r\t\t → ")
  slid = copy user.app.editor.design
  expect user.press("t↓→12\ru").contains(`*11'6"`) and user.app.editor.design == slid
  expect user.press("u").contains(back_to_plan) and user.app.editor.design == slid
  _ = user.press("12\r")
  expect user.app.editor.design.spans.joists[1].spans[1] == 144
  expect user.app.editor.plan.held_posts() == [at(108, 132)]
}

test "away from the plan, lumber is still undone and redone" {
  (chosen, screen) = (design_after(deck, "t "), each("", "c", "?"))
  expect chosen != deck and design_after(deck, "t {screen}u") == deck
  expect design_after(deck, "t {screen}ur") == chosen
}
