# Backyard Deck Framer

This is a terminal program for a contractor who is planning a deck against a house wall. You draw the deck's outline, with notches for trees and a spot for the stairs. From your own table of allowed spans, the program lays the joists, the beams that carry them and the posts that carry the beams. If you drag a post off a drain, the framing adjusts. It then writes a layered plan and a list of the lumber to buy.

**The spans that it starts with are only samples.** Press `t` and enter your own before you build. There, `*` marks each sample, and the figures that your deck uses are highlighted. The screen, the plan and the list all warn you until you've entered those. The program checks a deck against that table, and knows no building code.

## Framing a first deck

Build the program, and open a new job in the folder `smith`. It needs a terminal of 80 by 24 or more.

    stet build
    tmp/main smith

Then type these keys. A number before an arrow is a length in feet, and `?` lists all of the keys.

| Type | What it does |
|-|-|
| `o` `12↓` `16→` Enter | This draws an outline 12 feet out and 16 along. |
| `n` `3←` `3↑` Enter | This notches its corner for a tree. |
| `11←` `3↓` `s` `4→` `3↓` Enter | This adds stairs. |
| `5↑` `→` `d` `←` `↓` Enter | This marks a drain, which turns out to be under a post. |
| Tab Space `→` `→` Space | This drags that post clear. |

The screen now shows the deck from above, with the boards to buy beside it. The joists (`│`) run out from the house, over the beams (`━`) and their posts (`■`). The tree is `♣`, the stairs are `≡` and the drain is `░`.

    ▒▒▒▒▒▒▒▒▒▒▒▒▒▒▒▒▒▒▒▒▒▒▒ HOUSE ▒▒▒▒▒▒▒▒▒▒▒▒▒▒▒▒▒▒▒▒▒▒▒ ● D deck
           ┌──┬──┬───┬──┬──┬──┬──┬───┬──┬─┬┬──┬──┐        ● J joists
           │  │  │   │  │  │  │  │   │  │ ││  │  │        ● B beams
           │  │  │   │  │  │  │  │   │  │ ││  │  │        ● P posts
           │  │  │   │  │  │  │  │   │  │ ││  │  │        ● M dimensions
           │  │  │   │  │  │  │  │   │  │ ││  │  │        ──────────────────────────
           │  │  │   │  │  │  │  │   │  │ ││  │  │        Sample spans: t for yours
           │  │  │   │  │  │  │  │   │  │ ││  │  │        Within the table
       12' │  │  │   │  │  │  │  │   │  │ ││  │  │ 12'    ──────────────────────────
           │  │  │   │  │  │  │  │   │  │ ││  │  │           2  2x8 x 10'
           │  │  │   │  │  │  │  │   │  │ ││  │  │          10  2x8 x 12'
           │  │  │   │  │  │  │  │   │  │ ┿■━━┿━━■           2  2x8 x 14'
           │  │  │   │  │  │  │  │   │  │ ├┴──┴──┘           2  2x8 x 16'
           │  │  │   │  │░░│░ │  │   │  │ │                  1  2x10 x 8'
           ┿━■┿━━┿━━━┿━━┿━━┿━━■━━┿━━━┿━━■━┿   ♣              2  2x10 x 14'
           └──┴─══════════─┴──┴──┴───┴──┴─┘                  1  6x6 x 16'
                ≡≡≡≡≡≡≡≡≡≡             16'
                ≡≡≡≡≡≡≡≡≡≡
                ≡≡≡≡≡≡≡≡≡≡
                ≡≡≡≡≡≡≡≡≡≡

Press `c` to see what to cut from each board, and `q` to quit.

The deck is saved in smith/deck.json as you go. Quitting, or `e`, writes the lumber list to smith/lumber.txt and the plan to smith/plan.svg, which has a layer each for the deck, joists, beams, posts and dimensions. A piece has the same mark, such as J4, in both.

The first of these commands writes those two files without opening the screen. The second starts a job with another's table and lumber. It refuses a job whose table already has any figure of yours, and then changes no file.

    tmp/main smith --export
    tmp/main jones --table-from smith

## How it frames a deck

This is what you're likeliest to notice. NOTES.md has the finer rules.

### Splices in a beam

A beam that's too long for one board is spliced over posts, with its plies lapped like bricks. The ply nearest the wall is cut into nearly even pieces, and a third ply is cut the same. Each splice in the second ply is at least 2 feet from every splice in the first, and it has as few pieces as that allows. **If several ways tie, its splices go as far left as they can.**

**Some splices can't be staggered,** as when a beam has just one post between its end ones, or your stock is too short to reach past the next post. No post is added for it, and no overhang is cut off at its post. The second ply then shares as few of the first's splices as it can, and the beam is cut clean through at those, with no warning. Another post, or longer stock, usually lets it lap.

The screen has a `◆` wherever any ply is spliced. In plan.svg, lapped pieces have a row of marks for each ply, in the plies' order, and a bracket under each mark shows where that piece ends.

### Boxing a notch

Press `b` on a notch, and its cut joists hang from two-ply headers (`═`, marked N) between joists that are doubled by trimmers (`║`, marked T). The deck then has just the beams and posts that it would without that notch. Your table gives the longest header and trimmer. `b` again unmarks it.

It has to lie in one span of the joists, at least 6 inches from that span's beams, with deck along both sides and nothing else cut out between them. A marked notch that can't be boxed is purple, says why, and is framed as if unmarked until a change allows it.

**If marked notches would undo each other,** one rule decides, afresh after each change. They're all tried together, and those that fail are left out until the rest pass. Each one that was left out is then tried again, oldest first, and is boxed if that unboxes no other.

### What you buy

Each piece, longest first, goes on the first board that has room for it. A board then gives way to one or two stocked boards, if those hold its pieces in fewer feet. Pieces aren't traded between boards after that, so **the list may not be the cheapest possible.**

**Longer stock can mean longer pieces, and so more feet,** since beams, joists, ledgers and rims are then spliced less often, and supports may be further apart.

### Red and purple

Red marks what's beyond your table, and purple marks any other problem, such as beams, posts or stairs that overlap, joists that clash, or a post in the wall.

Joists and trimmers are 1 1/2 inches thick. A joist on centers that would clash with an edge's joist, or with its trimmer, moves an inch or two away from that edge. **It stays if that would make another clash, or a gap wider than your spacing, and an edge's joist or a trimmer never moves.** What any two still share is purple. Move one of the edges.

The program moves no other member out of the way, so **its own posts may collide in a very shallow strip of deck,** such as the few inches between a notch and the deck's edge. They do where two come closer than a post is wide, 6 inches for a 6x6 or 4 for a 4x4, which can also happen under a very short beam. That's always purple. Move the notch, or the posts.

## Other limits

- In plan.svg, a beam, a post or another mark can cover a mark.
- Tab drops a figure that's being typed into the table. A length that's typed before a refused Enter is joined to the next one.
- `m`, which hands you all of the posts, forgets a placed post that's under a notch. It can also box a marked notch, and stretch a beam into red.
- A post that's slid past a short beam's end stretches that beam, and can cut back the main one.
- Stairs that are set into the deck beside the wall can get a header that faces the house.

## What's proved

The program works out the pieces, the red and purple faults and the boards to buy, and then draws and prints them. These proofs are about what it works out, and hold for any deck and any table. Some cover only part of a rule, and the next section has the rest.

**Framing**
- Each piece of joist is held up in at least two places, by a ledger, a beam or a notch header. Each piece of beam stands on at least two posts.
- Beams are spliced only over posts, and each ply runs the whole length of its beam, with no gap and no overlap.
- The cut for a second ply never makes a lap under 2 feet: each splice is that far from the first ply's, or right on one. Each of its pieces is within the length limit that it's given, or the same as a piece of the first ply.
- Staggering the splices adds or moves no post or beam, and changes nothing that's red. Moving a joist clear of an edge changes no beam or post.
- A boxed notch has all of its headers and trimmers, each in one piece, and there are none elsewhere. Each header has a trimmer at both ends. Each trimmer has a joist all along it, and a ledger or a beam under both ends.
- With notches boxed, the beams and posts are those of a copy of the deck that's framed with nothing boxed.
- When you add or move a post, its place is recorded, and it stands there whenever a beam is over it. Adding, moving or deleting a post doesn't touch the record of a beam at any other distance from the wall. A recorded beam goes right across each rectangle of deck that it enters, unless that fits between two joists.

**Red and purple**
- Red is just the spans, overhangs, notch headers and trimmers that are beyond your table. A joist goes by its size and spacing, and a header or a trimmer by its size. A beam goes by its size and the most joist that it would carry without the boxed notches. Every ledger and beam under a joist counts as its support, and so does a notch header that cuts it.
- A post that's partly in the wall is purple. So are two beams that overlap, and any two joists or trimmers that clash, along all that they share.

**Lumber**
- Every post, and every inch of joist, ledger and beam, that the program lays out is among the pieces. Each piece is of the size that you chose, and is as long as its line on the plan, or for a post as long as you said. No two of a kind have the same number.
- The boards and special orders hold each piece exactly once, and nothing else. Each board is a length that you stock, of its pieces' size, and long enough for them and the saw cuts. The counts to buy match the boards.
- No board that you buy could be replaced by one or two stocked boards that hold its pieces in fewer feet.

**Your table and your drawing**
- A deck needs the warning about samples just when a figure that it's checked against is a sample. Those are its joist span, both overhangs, each beam's span and, with a boxed notch, the header and the trimmer. Entering a figure makes it yours and changes no other, and choosing lumber leaves the table alone.
- When a job is opened, each figure of yours that's read from it is still there and still yours, even with `--table-from`.
- On any screen but the plan, no key changes your drawing, not even `u` or `r`.
- When you leave the screen, the program tries to save the deck, and always goes to the disk to do so. If that fails, it prints the deck and doesn't write the plan or the list. It prints a message if a change was unfinished.

## What's only tested

Everything here is tested and isn't proved. Most of it is tried on generated decks: anywhere along the wall, with any table and stock, and after posts have been dragged or placed by hand.

**The whole program**
- It doesn't crash. An outline, and everything in a saved file, is checked as it comes in.
- Each piece is drawn once and in its place, with the red and the purple, on the screen and in plan.svg. The figures in lumber.txt are printed rightly.

**Framing**
- Joists cover the whole deck with no gap wider than your spacing, and keep out of notches. The right ones move to clear an edge, and by the right amount.
- No joist or post is made twice. Ledgers, rims and stair headers go where they should, and so do the joints of ledgers and rims.
- The program's own framing, with no notch boxed, is within the table, has short overhangs and can be cut from stock. It makes way for a post that you place.
- A beam carries on through a strip of deck up to 4 feet wide, and the strip gets an end beam of its own only where its joists need one.
- The long beams carry on beyond a tree. That's tried with one notch or a row of them on a rectangle, and in a few examples of other outlines.
- Splices are really staggered, which the proof doesn't show, since two plies that are cut alike would meet it. The second ply has the fewest pieces, follows the rule for ties and is limited by your longest stock, and each ply gets the right cut.
- A marked notch is boxed whenever the rules allow, and only then, and the right reason is given if it isn't. Its headers have two plies. The copy that gives the beams and posts is your deck less its boxed notches.
- The right moves of a post are accepted. A post that you place gets a beam over it, even on a boxed notch's side, and its record lasts through your other changes.
- Sliding a post along its beam, or adding one under it, changes no other beam, on a deck with no marked notch.

**Red and purple**
- The other purple faults are found, including posts that collide and stairs that overlap. No purple is a false alarm.

**Your table and your drawing**
- Each figure that you type goes into its own place in the table, and the right figures are marked and highlighted there. One that you haven't entered counts as a sample, even after saving or undo.
- A refusal of `--table-from` changes no file, and other jobs take the table.
- The keys, the mouse and undo do what they should. Away from the plan, `u` and `r` say why they leave the drawing alone, and still undo and redo figures and lumber.
- A mouse drag that ends on the row where it began only slides a post, and one that ends on the same cell changes nothing.
- No key but Esc, `u` or Ctrl-C drops a change that's under way, or quits or exports without it.
- A save reads and writes the right things. That's tried with a failing disk, two copies on one job, and a deck.json that's made, replaced or deleted while you work.
