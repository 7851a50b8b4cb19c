# Reviews

## 2027-01-08, after staggered splices (c83fe13)

Tried, on the built program:
- README.md's first deck, sliding a post and undoing it, and hand work, in a terminal. 400 sessions of random keys and mouse drags had no panic, and each saved deck opened again.
- 4,000 random decks with steps, stairs and marked notches, checking plan.svg against lumber.txt: each mark once and at its length, and each board long enough. 3,300 plain decks, for shared splices and hidden marks.
- A deck.json that's empty, cut short, foreign or a link, two copies on one job, closing the terminal just after a change, `--table-from` on the job itself, and the largest deck. No drawing was lost without a message.
- In tests that aren't committed, 6,000 runs of changes to decks with marked notches, which found bug 1, and slides of posts on 30,000 decks.

The staggering gave no wrong answer. Each example below starts from a new job.

### Bugs

1. **A post that's added on a boxed notch's side can vanish, and a beam appears elsewhere.**
   - Input: `o` `14↓` `6→` `2↑` `14→` Enter, `14←` `9↑` `n` `3→` `3↓` Enter `b`, then `3←` `1'6↑` `p`. That's a deck with a step at 6' along, a boxed notch from 6' to 9' along and 3' to 6' out, and a post at 6' along and 4'6" out.
   - Right: a post stands there with a beam over it (NOTES.md, rule 6), as it does without the `b`, or else `p` is refused and changes nothing.
   - Seen: `p` is accepted and deck.json records the post, but it isn't on the screen or in plan.svg, and no beam reaches that place. A beam with three posts is added on the notch's other side, from 9' to 20' along. The notch turns purple and is unboxed, and nothing says that the post is missing.
2. **`m` forgets a placed post that's under a notch.**
   - Input: `o` `12↓` `16→` Enter, `11←` `1↑` `p` to place a post at 5' along and 11' out, `1←` `1↑` `n` `2→` `2↓` Enter to put a notch over it, `m`, and `1←` `1↑` `x` to delete the notch.
   - Right: the post is back, as it is without the `m`. NOTES.md says that it "comes back if the deck does, unless I've since moved or let go of its beam", and neither was done.
   - Seen: the beam at 11' out has posts at 4", 3'8", 7'5" and 14'7", and none at 5'.
3. **plan.svg hides some marks.** There's no SVG renderer here, so this is read from the file's coordinates.
   - Input: `o` `16↓` `16→` Enter, Tab Tab Space `↓` Space, which moves the inner beam to 8' out, and `q`.
   - Right: each mark can be read, since that's how a piece in lumber.txt is found on the plan.
   - Seen: J2, J4, J6, J8, J10 and J12 have their baselines at y = 384, and the beam is painted over them, from 378 to 390. Only their very tops show unless the beams layer is hidden. About one in eight of the random decks had a joist's mark under a beam, with nothing dragged. On a plain 20' by 16' deck, P2 at (332, 383) is printed on J6 at (336, 384).

### For the owner to decide

- **Beams that are still cut clean through, with no warning, are common.** This is the open question in NOTES.md. Of the 600 plain decks from 17' to 40' wide and 6' to 30' deep, in whole feet, 210 have such a splice with the starting table and lumber. With 3-2x10 beams it's 524, and with no stock over 12' it's all of them. A 25' by 12' deck with 3-2x10 beams has all three plies cut at both inner posts. The screen has the same `◆` as for a lapped splice, and lumber.txt lists no problem. Should it be purple?
- **Joists and trimmers that overlap aren't purple,** though README.md calls purple "any other problem". A 16'1" by 12' deck has J13 and J14 an inch apart, and each is 1 1/2 inches thick. On a 16' by 12' deck, box a notch from 6'10" to 9'10" along and 4' to 7' out, and trimmer T1 is drawn almost wholly inside joist J6.
- **Tab drops a figure that's being typed into the table, with no message.** After `t` `↓` `→` `12` Enter `10` Tab, the joist span is still 12', and the deck is framed to that. Enter and the arrows do keep it.

## 2027-01-08, a second look at the same code (1b16e5b)

Tried, on the built program, where the review above didn't look:
- Where a mouse drag lands, and letting go over the sidebar. Typed lengths that meet other keys, undo from the table, a full sidebar, the end of a long cut list, and tiny terminals.
- 20,000 random decks with steps, notches, stairs and other lumber, read back from plan.svg. Joists covered each deck at its spacing, no beam or post was off the deck, and nothing was a special order.
- 9,000 runs of up to six changes by the keys, with the job reopened for each: moving, adding and deleting posts, notches, sides and hand work. Also 6,000 slides of a post within its beam, with no notch marked, which changed no other beam.
- Longer stock on 345 plain decks, odd job paths, a linked job, and a lumber.txt that can't be written. Ten steps of a drag among 60 marked notches took under 2 seconds.

There was no panic. Each example starts from a new job, on a terminal of 80 by 24.

### Bugs

1. **A mouse drag that strays by a row and comes back moves the whole beam, and can double the beams and posts.**
   - Input: `o` `12↓` `30→` Enter. Press the mouse on the second post, at column 20 and row 9, counting from 1. Drag up one row, back down to the same cell, and let go.
   - Right: the post is dropped where it was picked up, so the deck keeps its one beam at 11' out and its 5 posts. Likewise a drag that ends on the beam's own row is a slide, which "moves no beam" (NOTES.md), as it is when the mouse never leaves that row.
   - Seen: the beam is held at 12' out, which is drawn on the same row as 11'. A second 30' beam appears at 6' out, and lumber.txt has 10 posts and 48 pieces where it had 5 and 38. The same happens if the drag ends a column to the right. `u` takes it back.
2. **A length that's followed by a refused Enter is kept out of sight, and joined to the next one.** This one is small.
   - Input: `o` `12↓` `16→` Enter, `10←` `6↑` `n`, and `3` Enter, which says "Move to the opposite corner first." Then `3→` `3↓` Enter.
   - Right: a 3' by 3' notch. The first 3 is no longer on the screen, and an Enter that isn't refused does drop a typed length.
   - Seen: a notch 33' wide, which cuts through the deck's right side. The only sign beforehand is "Length: 33_" while the second 3 is typed.

### For the owner to decide

- **Stocking a longer board can make the list buy much more.** README.md says that it's thrifty, though not always the cheapest. `o` `8↓` `16→` Enter buys thirteen 8' 2x8s for its joists. Add 24' to the stock, and twelve of those become six 24' boards, each with nearly 8' of waste, although 8' is still stocked. The order goes from 178 feet to 226, or to 202 if 20' is added instead. With all nine lengths stocked, the worst of the 345 plain decks was 10% more.
- **Nudging a post past the end of a short beam cuts back the main beam.** After `o` `12↓` `16→` Enter, `10←` `6↑` `n` `3→` `3↓` Enter, press `3"←` `3"↓` Space `→` `→` Space. The 3' beam at 9'3" out grows to 10', the 16' beam at 11' out shrinks to 6', and six joists turn red. NOTES.md has no rule for a post that's slid off its beam's end. Should it stop there?
- **`m` alone can turn a deck red.** NOTES.md allows that hand work may box a marked notch, but it also stretches a beam without adding a post. After `o` `14↓` `12→` Enter, `11←` `8↑` `n` `3→` `2↓` Enter `b`, and `3→` `n` `3→` `2↓` Enter, nothing is red. `m` makes the 3' beam at 8'6" out 7' long, with a red 3'3" overhang. It was rare, and I saw it only on decks with a step or a second cutout.
- **Stairs that are set into the deck beside the wall can get a header that faces the house.** After `o` `12↓` `16→` Enter, `12↑` `s` `4←` `3↓` Enter, the header is on the 4' edge at 3' out, so the flight would go down into the wall. It can only leave by the open side, from the 3' edge. That follows NOTES.md, where the house isn't "deck opposite", and nothing is purple.
- **`u` on the table's screen undoes the drawing, unseen.** After `o` `12↓` `16→` Enter, `t` `u` takes away the outline with no message. Enter a figure next, as in `12` Enter, and there's nothing to redo, so the job is saved with no deck. Is that losing a drawing without being told (rule 7)?
