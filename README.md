# Backyard Deck Framer

Draw a deck against a house wall in your terminal, and watch its joists, beams and posts fill in from your own table of spans. Drag a post off a drain, and the framing adjusts. Out come a layered plan and a list of stock lengths.

    ▒▒▒▒▒▒▒▒▒▒▒▒▒▒▒▒▒▒▒▒▒▒▒ HOUSE ▒▒▒▒▒▒▒▒▒▒▒▒▒▒▒▒▒▒▒▒▒▒
            ┌─┬─┬─┬─┬─┬─┬─┬─┬─┬─┬─┬─┬─┬─┬─┬─┬─┬─┐
            │ │ │ │ │ │ │ │ │ │ │ │ │ │ │ │ │ │ │
            │ │ │ │ │ │ │ │ │ │ │ │ │ │ │ │ │ │ │
        12' │ │ │ │ │ │ │ │ │ │ │ │ │ │ ┿■┿━┿━┿■┿ 12'
            │ │ │ │ │ │ │ │ │ │ │ │ │ │ │   ♣
            ┿■┿━┿━┿━┿━◆━┿━┿━┿━◆━┿━┿━┿━┿■┿
            └─═══════─┴─┴─┴─┴─┴─┴─┴─┴─┴─┘
              ≡≡≡≡≡≡≡        24'

**The spans that it starts with are only samples.** Press `t` and enter your own before you build. There, `*` marks each sample, and the figures that your deck uses are highlighted. The screen and both files warn you until you've entered all of those. It checks a deck against that table, and knows no building code.

## Running it

    stet build
    tmp/main smith

That opens the job in the folder `smith`, on a terminal of 80 by 24 or more. `?` lists the keys. For a first deck:

| Type | To |
|-|-|
| `o` `12↓` `16→` Enter | draw an outline 12 feet out and 16 along |
| `n` `3←` `3↑` Enter | notch its corner for a tree |
| `11←` `3↓` `s` `4→` `3↓` Enter | add stairs |
| `5↑` `→` `d` `←` `↓` Enter | mark a drain, which turns out to be under a post |
| Tab Space `→` `→` Space | drag that post clear |
| `c` | see what to buy and cut |
| `q` | quit |

The deck is saved in smith/deck.json as you go. Quitting, or `e`, writes smith/plan.svg, which has a layer each for the deck, joists, beams, posts and dimensions, and smith/lumber.txt. A piece has the same mark, such as J4, in both.

    tmp/main jones --table-from smith    # start a job with another's table and lumber
    tmp/main smith --export              # write the two files, without the screen

`--table-from` refuses a job whose table has any figure of yours, and changes no file.

### Splices in a beam

A beam that's too long for one board is spliced over posts, with its plies lapped like bricks. The ply nearest the wall is cut into nearly even pieces, and a third ply is cut the same. Each splice in the second ply is at least 2 feet from every splice in the first, and it has as few pieces as that allows. **If several ways tie, its splices go as far left as they can.**

**Some splices can't be staggered,** as when a beam has just one post between its end ones, or your stock is too short to reach past the next post. No post is added for it, and no overhang is cut off at its post. The second ply then shares as few of the first's splices as it can, and the beam is cut clean through at those, with no warning. Another post, or longer stock, usually lets it lap.

The screen has a `◆` wherever any ply is spliced. In plan.svg, lapped pieces have a row of marks for each ply, in the plies' order, and a bracket under each mark shows where that piece ends.

### Boxing a notch

Press `b` on a notch, and its cut joists hang from two-ply headers (`═`, marked N) between joists that are doubled by trimmers (`║`, marked T). The deck then has just the beams and posts that it would without that notch. Your table gives the longest header and trimmer. `b` again unmarks it.

It has to lie in one span of the joists, at least 6 inches from that span's beams, with deck along both sides and nothing else cut out between them. A marked notch that can't be boxed is purple, says why, and is framed as if unmarked until a change allows it.

**If marked notches would undo each other,** one rule decides, afresh after each change. They're all tried together, and those that fail are left out until the rest pass. Each one that was left out is then tried again, oldest first, and is boxed if that unboxes no other.

### What you buy

Each piece, longest first, goes on the first board that has room for it. A board then gives way to one or two stocked boards, if those hold its pieces in fewer feet. Pieces aren't traded between boards after that, so **the list may not be the cheapest possible.**

**Longer stock can mean longer pieces, and so more feet,** since beams, joists, ledgers and rims are then spliced less often, and supports may be further apart.

### Red and purple

Red is beyond your table, and purple is any other problem, such as beams, posts or stairs that overlap, joists that clash, or a post in the wall.

Joists and trimmers are 1 1/2 inches thick. A joist on centers that would clash with an edge's joist, or with its trimmer, moves an inch or two away from that edge. **It stays if that would make another clash, or a gap wider than your spacing, and an edge's joist or a trimmer never moves.** What any two still share is purple. Move one of the edges.

The program moves no other member out of the way, so **its own posts may collide in a very shallow strip of deck,** such as the few inches between a notch and the deck's edge. They do where two come closer than a post is wide, 6 inches for a 6x6 or 4 for a 4x4, which can also happen under a very short beam. That's always purple. Move the notch, or the posts.

## What's proved

The program works out the pieces, the red and purple faults and the boards to buy, and then draws and prints them. The proofs are about what it works out, for any deck and any table. That it's drawn and printed rightly, and that the program doesn't crash, are only tested.

- Each piece of joist is held up in at least two places, by a ledger, a beam or a notch header. Each piece of beam stands on at least two posts.
- Beams are spliced only over posts.
- Each ply runs the whole length of its beam, with no gap and no overlap.
- On any screen but the plan, no key changes your drawing, not even `u` or `r`. That those say why, and still undo and redo figures and lumber there, is only tested.
- Staggering adds or moves no post or beam, and changes nothing that's red.
- Moving a joist clear of an edge changes no beam or post.
- Red is just the spans, overhangs, notch headers and trimmers that are beyond your table. A joist goes by its size and spacing, and a header or a trimmer by its size. A beam goes by its size and the most joist that it would carry without the boxed notches. Every ledger and beam under a joist counts as its support, and so does a notch header that cuts it.
- A post that's partly in the wall is purple, and so are two beams that overlap, and any two joists or trimmers that clash, along all that they share. That there's no false alarm is only tested.
- Every post, and every inch of joist, ledger and beam, that the program lays out is among the pieces. Each piece is of the size that you chose, and is as long as its line on the plan, or for a post as long as you said. No two of a kind have the same number.
- The boards and special orders hold each piece exactly once, and nothing else. Each board is a length that you stock, of its pieces' size, and long enough for them and the saw cuts. The counts to buy match the boards.
- No board that you buy could be replaced by one or two stocked boards that hold its pieces in fewer feet.

These rules are proved only in part:

- **A beam's plies are lapped.** It's proved that the cut for a second ply never makes a lap under 2 feet: each splice is that far from the first ply's, or right on one. Each of its pieces is within the length limit, or the same as a piece of the first ply. Two plies that are cut alike would meet that, so **that any splice is staggered at all is only tested.** So are the fewest pieces, the tie rule, that the limit is your longest stock, and which ply gets which cut.
- **A boxed notch has its headers and trimmers.** It's proved that it has them all, each in one piece, and that there are none elsewhere. Each header has a trimmer at both ends. Each trimmer has a joist all along it, and a ledger or a beam under both ends. Which notches are boxed, and that a header has two plies, are only tested.
- **A boxed notch changes no beam or post.** It's proved that they're those of a copy of the deck that's framed with nothing boxed. That this copy is your deck less its boxed notches is only tested.
- **You're warned of samples.** It's proved that a deck needs the warning just when a figure that it's checked against is a sample. Those are its joist span, both overhangs, each beam's span and, with a boxed notch, the header and the trimmer. Entering a figure makes it yours and changes no other, and choosing lumber leaves the table alone. That a figure you haven't entered counts as a sample, even after saving or undo, is only tested.
- **Opening a job keeps your figures.** It's proved that each figure of yours that's read from the job is still there and still yours, even with `--table-from`. That a refusal changes no file, and that other jobs take the table, are only tested.
- **A post stays where you put it.** It's proved that its place is recorded when you add or move it, and that it stands there whenever a beam is over it. Adding, moving or deleting a post doesn't touch the record of a beam at any other distance from the wall. A recorded beam goes right across each rectangle of deck that it enters, unless that fits between two joists. That your post does get a beam over it, even on a boxed notch's side, is only tested. Which moves are accepted, and that the record lasts through your other changes, are only tested too.
- **You don't lose a drawing without being told.** It's proved that when you leave the screen, the program tries to save the deck, and always goes to the disk to do so. If that fails, it prints the deck and doesn't write the plan or the list. It prints a message if a change was unfinished. What a save reads and writes is only tested.

## What's only tested

Most of these are tried on generated decks: anywhere along the wall, with any table and stock, and after posts have been dragged or placed by hand.

- Drawing and printing: each piece once and in its place, the red and the purple, on the screen and in plan.svg, and the figures in lumber.txt.
- That joists cover the whole deck with no gap wider than your spacing, and keep out of notches. Which ones move to clear an edge, and how far.
- That a marked notch is boxed whenever the rules allow, and only then, and the reason that's given if it isn't.
- That no joist or post is made twice. Where ledgers, rims and stair headers go, and the joints of ledgers and rims.
- That a beam carries on through a strip of deck up to 4 feet wide, and that the strip gets an end beam of its own only where its joists need one.
- That the long beams carry on beyond a tree: with one notch or a row of them on a rectangle, and in a few examples of other outlines.
- That the program's own framing, with no notch boxed, is within the table, has short overhangs and can be cut from stock, and how it makes way for a post that you place.
- That sliding a post along its beam, or adding one under it, changes no other beam, on a deck with no marked notch.
- Finding the other purple faults, including posts that collide and stairs that overlap.
- That each figure that you type goes into its own place in the table, and which figures are marked and highlighted there.
- The keys, the mouse, undo and saving, including a failing disk, two copies on one job, and a deck.json that's made, replaced or deleted while you work.
- That a mouse drag that ends on the row where it began only slides a post, and that one that ends on the same cell changes nothing.
- That no key but Esc, `u` or Ctrl-C drops a change that's under way, or quits or exports without it.

An outline, and everything in a saved file, is checked as it comes in.
