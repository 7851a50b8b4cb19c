# Reviews

## 2027-01-08, after staggered splices (c83fe13)

Tried, on the built program:
- README.md's first deck, sliding a post and undoing it, and hand work, in a terminal. 400 sessions of random keys and mouse drags had no panic, and each saved deck opened again.
- 4,000 random decks with steps, stairs and marked notches, checking plan.svg against lumber.txt: each mark once and at its length, and each board long enough. 3,300 plain decks, for shared splices and hidden marks.
- A deck.json that's empty, cut short, foreign or a link, two copies on one job, closing the terminal just after a change, `--table-from` on the job itself, and the largest deck. No drawing was lost without a message.
- In tests that aren't committed, 6,000 runs of changes to decks with marked notches, which found bug 1, and slides of posts on 30,000 decks.

The staggering gave no wrong answer. Each example below starts from a new job.

### Bugs

1. **A post that's added on a boxed notch's side can vanish, and a beam appears elsewhere.**
   - Input: `o` `14↓` `6→` `2↑` `14→` Enter, `14←` `9↑` `n` `3→` `3↓` Enter `b`, then `3←` `1'6↑` `p`. That's a deck with a step at 6' along, a boxed notch from 6' to 9' along and 3' to 6' out, and a post at 6' along and 4'6" out.
   - Right: a post stands there with a beam over it (NOTES.md, rule 6), as it does without the `b`, or else `p` is refused and changes nothing.
   - Seen: `p` is accepted and deck.json records the post, but it isn't on the screen or in plan.svg, and no beam reaches that place. A beam with three posts is added on the notch's other side, from 9' to 20' along. The notch turns purple and is unboxed, and nothing says that the post is missing.
2. **`m` forgets a placed post that's under a notch.**
   - Input: `o` `12↓` `16→` Enter, `11←` `1↑` `p` to place a post at 5' along and 11' out, `1←` `1↑` `n` `2→` `2↓` Enter to put a notch over it, `m`, and `1←` `1↑` `x` to delete the notch.
   - Right: the post is back, as it is without the `m`. NOTES.md says that it "comes back if the deck does, unless I've since moved or let go of its beam", and neither was done.
   - Seen: the beam at 11' out has posts at 4", 3'8", 7'5" and 14'7", and none at 5'.
3. **plan.svg hides some marks.** There's no SVG renderer here, so this is read from the file's coordinates.
   - Input: `o` `16↓` `16→` Enter, Tab Tab Space `↓` Space, which moves the inner beam to 8' out, and `q`.
   - Right: each mark can be read, since that's how a piece in lumber.txt is found on the plan.
   - Seen: J2, J4, J6, J8, J10 and J12 have their baselines at y = 384, and the beam is painted over them, from 378 to 390. Only their very tops show unless the beams layer is hidden. About one in eight of the random decks had a joist's mark under a beam, with nothing dragged. On a plain 20' by 16' deck, P2 at (332, 383) is printed on J6 at (336, 384).

### For the owner to decide

- **Beams that are still cut clean through, with no warning, are common.** This is the open question in NOTES.md. Of the 600 plain decks from 17' to 40' wide and 6' to 30' deep, in whole feet, 210 have such a splice with the starting table and lumber. With 3-2x10 beams it's 524, and with no stock over 12' it's all of them. A 25' by 12' deck with 3-2x10 beams has all three plies cut at both inner posts. The screen has the same `◆` as for a lapped splice, and lumber.txt lists no problem. Should it be purple?
- **Joists and trimmers that overlap aren't purple,** though README.md calls purple "any other problem". A 16'1" by 12' deck has J13 and J14 an inch apart, and each is 1 1/2 inches thick. On a 16' by 12' deck, box a notch from 6'10" to 9'10" along and 4' to 7' out, and trimmer T1 is drawn almost wholly inside joist J6.
- **Tab drops a figure that's being typed into the table, with no message.** After `t` `↓` `→` `12` Enter `10` Tab, the joist span is still 12', and the deck is framed to that. Enter and the arrows do keep it.
