# Backyard Deck Framer

Draw a deck against a house wall in your terminal, and watch its joists, beams and posts fill in from your own table of spans. Drag a post off a drain, and the framing adjusts. Out come a layered plan and a list of stock lengths.

    ▒▒▒▒▒▒▒▒▒▒▒▒▒▒▒▒▒▒▒▒▒▒▒ HOUSE ▒▒▒▒▒▒▒▒▒▒▒▒▒▒▒▒▒▒▒▒▒▒
            ┌─┬─┬─┬─┬─┬─┬─┬─┬─┬─┬─┬─┬─┬─┬─┬─┬─┬─┐
            │ │ │ │ │ │ │ │ │ │ │ │ │ │ │ │ │ │ │
            │ │ │ │ │ │ │ │ │ │ │ │ │ │ │ │ │ │ │
        12' │ │ │ │ │ │ │ │ │ │ │ │ │ │ ┿■┿━┿━┿■┿ 12'
            │ │ │ │ │ │ │ │ │ │ │ │ │ │ │   ♣
            ┿■┿━┿━┿━┿━◆━┿━┿━┿━◆━┿━┿━┿━┿■┿
            └─═══════─┴─┴─┴─┴─┴─┴─┴─┴─┴─┘
              ≡≡≡≡≡≡≡        24'

**The spans that it starts with are only samples.** Press `t` and enter your own before you build. There, `*` marks each sample, and the figures that your deck uses are highlighted. The screen and both files warn you until you've entered all of those. It checks a deck against that table, and knows no building code.

## Running it

    stet build
    tmp/main smith

That opens the job in the folder `smith`, on a terminal of 80 by 24 or more. `?` lists the keys. For a first deck:

| Type | To |
|-|-|
| `o` `12↓` `16→` Enter | draw an outline 12 feet out and 16 along |
| `n` `3←` `3↑` Enter | notch its corner for a tree |
| `11←` `3↓` `s` `4→` `3↓` Enter | add stairs |
| `5↑` `→` `d` `←` `↓` Enter | mark a drain, which turns out to be under a post |
| Tab Space `→` `→` Space | drag that post clear |
| `c` | see what to buy and cut |
| `q` | quit |

The deck is saved in smith/deck.json as you go. Quitting, or `e`, writes smith/plan.svg, which has a layer each for the deck, joists, beams, posts and dimensions, and smith/lumber.txt. A piece has the same mark, such as J4, in both.

    tmp/main jones --table-from smith    # start a job with another's table and lumber
    tmp/main smith --export              # write the two files, without the screen

`--table-from` refuses a job whose table has any figure of yours, and changes no file.

### Splices in a beam

A beam that's too long for one board is spliced over posts, with its plies lapped like bricks. The ply nearest the wall is cut into nearly even pieces, and a third ply is cut the same. Each splice in the second ply is at least 2 feet from every splice in the first, and it has as few pieces as that allows. **If several ways tie, its splices go as far left as they can.**

**Some splices can't be staggered,** as when a beam has just one post between its end ones, or your stock is too short to reach past the next post. No post is added for it, and no overhang is cut off at its post. The second ply then shares as few of the first's splices as it can, and the beam is cut clean through at those, with no warning. Another post, or longer stock, usually lets it lap.

The screen has a `◆` wherever any ply is spliced. In plan.svg, lapped pieces have a row of marks for each ply, in the plies' order, and a bracket under each mark shows where that piece ends.

### Boxing a notch

Press `b` on a notch, and its cut joists hang from two-ply headers (`═`, marked N) between joists that are doubled by trimmers (`║`, marked T). The deck then has just the beams and posts that it would without that notch. Your table gives the longest header and trimmer. `b` again unmarks it.

It has to lie in one span of the joists, at least 6 inches from that span's beams, with deck along both sides and nothing else cut out between them. A marked notch that can't be boxed is purple, says why, and is framed as if unmarked until a change allows it.

**If marked notches would undo each other,** one rule decides, afresh after each change. They're all tried together, and those that fail are left out until the rest pass. Each one that was left out is then tried again, oldest first, and is boxed if that unboxes no other.

### Red and purple

Red is beyond your table, and purple is any other problem, such as beams, posts or stairs that overlap, or a post in the wall. The program doesn't move members out of each other's way, so **its own posts may collide in a very shallow strip of deck,** such as the few inches between a notch and the deck's edge. They do where two come closer than a post is wide, 6 inches for a 6x6 or 4 for a 4x4, which can also happen under a very short beam. That's always purple. Move the notch, or the posts.

## What's proved

The screen and both files are made from one list of members, one of faults and one of boards. For any deck and any table, these hold of those lists:

- Each piece of joist is held up in at least two places, by a piece of ledger or beam or by a notch header, and each piece of beam stands on at least two posts.
- The beams and their posts are those of the deck with its boxed notches deleted, and any purple ones unmarked.
- Each boxed notch has its headers and both trimmers, each in one piece, and there are no others. Each header has a trimmer at both ends. Each trimmer has a joist all along it, and a piece of ledger or beam under both ends. Which notches are boxed, and that a header has two plies, are only tested.
- Wherever one piece of beam ends and another starts, there's a post.
- Each ply runs the whole length of its beam, with no gap and no overlap. There's no piece of beam or post but where the deck was framed to have one, and what's red goes by that framing, so staggering moves none and changes nothing that's red.
- The faults that are to be red are just the spans, overhangs, notch headers and trimmers that are beyond your table. A joist goes by its size and spacing, a header or a trimmer by its size, and a beam by its size and the column for the most joist that it carries with the boxed notches deleted. Every ledger and beam that crosses under a joist counts as its support, and so does a notch header that cuts it.
- Each post that's partly in the wall has a purple fault, and so do any two beams that overlap, along all that they share. That there's no false alarm is only tested.
- No post that was framed is missing from the members, and no inch of a joist, a ledger or a beam. Each member is of the size that you chose, and is as long as its line on the plan, or for a post as long as you said. No two of a kind have the same number.
- The boards and special orders hold each member exactly once, and nothing else. Each board is a length that you stock, of its pieces' size, and long enough for them and the saw cuts. The counts to buy match the boards.

Five more rules are proved in part:

- When a second ply is cut to lie beside a first, each of its splices is at least 2 feet from all of the first's or is one of them, and each of its pieces fits your longest stock or is the same as one of the first's. That there's always such a cut, that it shares as few splices and has as few pieces as it can, the tie rule, and which ply gets which cut, are only tested.
- A deck counts as using a sample just if its joist span, either overhang, or the span in a column that one of its beams is read from is a sample, or if it has a boxed notch and the header or the trimmer is one. Entering a figure makes it yours and changes no other, and choosing lumber leaves the table alone. Printing the warning, and which figures are yours after saving or undo, are only tested.
- When a job opens, with or without `--table-from`, each figure of yours that was read from it is still there and still yours. That a refusal changes no file, and that other jobs take the table, are only tested.
- When a post's move or addition is accepted, the post is recorded at its new place. Moving, adding or deleting a post leaves the record of every beam at another distance from the wall as it was, with its posts. A recorded post stands there whenever there's a beam over it, and a recorded beam crosses each rectangle of deck that it enters, unless that lies between two joists. Those are the rectangles of the deck with its boxed notches deleted. Which moves are accepted, and that the record lasts through your other changes, are only tested.
- When you leave the screen, the program tries to save the deck. If that fails, it prints the deck and doesn't write the plan or the list. It prints a message if a change was unfinished, and a save never succeeds without going to the disk. What a save reads and writes there is only tested.

## What's only tested

Most of these are tried on generated decks: anywhere along the wall, with any table and stock, and after posts have been dragged or placed by hand.

- Drawing and printing the three lists: each member once and in its place, the red and the purple, on the screen and in plan.svg, and the figures in lumber.txt.
- That joists cover the whole deck at your spacing, and keep out of notches.
- That a marked notch is boxed whenever the rules allow, and only then, and the reason that's given if it isn't.
- That no joist or post is made twice. Where ledgers, rims and stair headers go, and the joints of ledgers and rims.
- That a beam carries on through a strip of deck up to 4 feet wide, and that the strip gets an end beam of its own only where its joists need one.
- That the long beams carry on beyond a tree: with one notch or a row of them on a rectangle, and in a few examples of other outlines.
- That the program's own framing, with no notch boxed, is within the table, has short overhangs and can be cut from stock, and how it makes way for a post that you place.
- That sliding a post along its beam, or adding one under it, changes no other beam, on a deck with no marked notch.
- Finding the other purple faults, including posts that collide and stairs that overlap.
- That each figure that you type goes into its own place in the table, and which figures are marked and highlighted there.
- The keys, the mouse, undo and saving, including a failing disk, two copies on one job, and a deck.json that's made, replaced or deleted while you work.
- That no key but Esc, `u` or Ctrl-C drops a change that's under way, or quits or exports without it.

An outline, and everything in a saved file, is checked as it comes in. The lumber list is thrifty, but it may not be the cheapest possible.
