# Notes

## Rules that must always hold
1. Every joist rests on at least two supports, and no gap between joists is wider than my spacing.
2. Any span, overhang, notch header or trimmer beyond my table is shown in red, and none that's within it is.
3. Beams, posts or stairs that overlap, joists or trimmers that clash, and a post in the wall are always purple unless red covers them.
4. Beams are spliced only over posts, and each ply runs the whole length of its beam, with no gap and no overlap.
5. Staggering moves no post or beam, and changes nothing that's red.
6. A boxed notch leaves every beam and post as if it weren't there.
7. Every notch header hangs between two doubled joists, and every trimmer rests on a ledger or a beam at both ends.
8. A post that I'm allowed to place stands where I put it, with a beam over it, until I move that beam or take away the deck above it.
9. The lumber list accounts for each drawn member exactly once.
10. I can really saw the listed pieces out of the boards that I'm told to buy.
11. No board that I buy could be replaced by one or two stocked boards that hold its pieces in fewer feet.
12. A deck that's framed to any figure that I didn't enter says so, on the screen and in both files.
13. `--table-from` never costs me a figure that I entered.
14. I never lose a drawing without being told.

## Other rules
These are the ones that neither SPEC.md nor README.md gives.

### Measures and lumber
- Lengths are whole inches. The site reaches 200 feet each way along the wall and out from it, a joist's or a beam's span in the table is at least 2 feet, and stock and posts are at most 24 feet.
- The house wall is straight, and every edge of the deck is parallel or square to it.
- Members are measured on their center lines, with nothing taken off for the thickness of what they meet. All posts have the one length that I enter.
- A deck has one size of joist, which its ledger, rims, headers and trimmers share, one of beam and one of post.
- A saw cut between two pieces takes 1/8 inch, so two 4 foot pieces need a 10 foot board. Decking, railings, stair stringers and treads, footings and hardware are neither drawn nor listed.

### The table
- A beam's column goes by the most joist that it carries anywhere: the span or overhang on each side, added up, and rounded up to a column.
- A deck uses the beam span in each column that one of its beams is read from. With no deck yet, that's every column.
- A figure is mine once I enter it, even if it equals the sample, and so is any that differs from the sample. The length of the posts is lumber, and not a figure. Which are mine is saved, follows undo and redo, and goes along with `--table-from`.

### Joists, ledgers, rims and stairs
- Joists run out from the wall, on centers from the deck's left edge, with one more on each edge that runs their way, which goes on through all the deck that's in line with it. That one is the edge's, even if it's also on centers.
- A joist on centers that makes way for an edge moves by the fewest whole inches that clear it. Each part of a cut joist moves or stays by itself, so the parts can end up an inch or two out of line.
- Neither a rim nor a stair header counts as a support.
- A rim is jointed at a joist, and a ledger between two that are at least 2 inches apart.
- Stairs that overlap the deck are cut out of it. Their header doubles the longest edge that they touch which has no deck opposite it.

### Where the program puts beams
- Its own overhangs are at most a quarter of the allowed span. They're also at most a sixth of the member or of the longest stock, except past a beam that carries through a strip. Short stock brings supports closer, so that there's one to splice on.
- Joists that a notch cuts short get beams and posts, unless it's boxed. A notch that fits between two joists adds no beam.
- A beam that comes to both sides of a strip of deck up to 4 feet wide carries on through it, however near to either end of the strip's joists it passes. It stops at a notch that's in its way, but runs along a notch's very edge. Where strips side by side would undo each other's beams forever, a beam that was carried through stays, and counts as carrying through even if it no longer comes to both sides.
- A beam that carries through, even one that I've moved, is the end support of the strip's joists if their overhang past it is within my table, at most a quarter of the allowed span and at most half of the span behind it, and they can still be cut from stock. Otherwise the strip gets its own end beam as well, which goes under the very ends of its joists if its usual place isn't beyond the long beam.
- The deck beyond a notch up to 4 feet wide lines up with each beam of the wider side that passes clear of the notch, and so on along a row of notches. A sliver up to 4 feet wide takes those beams even if it needs fewer, and a wider part only if that costs it no more beams. One is left out if it would be within 6 inches of another, or beyond the end support of a strip between two trees. A side of another depth is followed only if it's over 4 feet wide.

### Splices
- Each piece of each ply of a beam is a member, so no ply is spliced over a beam's end post. A beam's pieces are numbered by their left ends, and then from the wall outward, and the status line names the one in the ply nearest the wall.
- No piece of the second ply is longer than my longest stock, unless the first ply has that very piece. Any piece of the first ply that's too long, or that's the whole beam, is the same in every ply.

### Boxed notches
- `b` takes the newest notch under the cursor. The mark is saved, follows undo and redo, and goes with a dragged notch.
- The headers take the place of the rims on a notch's near and far edges, and are as long as it's wide. Against the wall it has only the far one, and the ledger stops at it. Each trimmer lies against its joist, on the side away from the notch, from the ledger or beam before the notch to the beam beyond it. A notch stays boxed even if these are beyond my table.
- A notch's span is judged on the deck framed without it. The ledger or beam at each end has to cross its whole width, and no other beam may cross any of its width between them, though one may end beside it. The notch may touch the wall, and its 6 inches from a beam are measured to the center line. The deck along its sides has to run the whole span, and another boxed notch counts as cut out.
- Even sliding a post, or going over to hand work, can box a marked notch or unbox it, since a placed beam goes right across the deck that's framed without the notch.
- A boxed notch's side joist may run in line with a notch that fits between two joists, where there are no beams for it. There it stops at its last beam if its overhang would be beyond my table, and is left out if it would have fewer than two supports.
- A post can't be put in a boxed notch. One that's put on its edge stands there, with a beam under the deck beside it. If that beam is then in the notch's way, the notch isn't boxed.

### Placing posts
- A post that's dragged toward or away from the wall takes its whole beam along. Other posts and beams are then respaced, and added where a span needs them. One that's slid along its beam, or added under one, moves no beam and no other beam's posts.
- A post that's added within a row of the screen, or 6 inches, of a beam goes under that beam.
- A post or a beam that's placed within a third of a span of the end one takes that one's place, even if the overhang turns red, unless it's nearer to an inner one's place. A beam that's only passing through, within a foot of the end one, isn't an inner one.
- A placed post that lost the deck above it comes back if the deck does, unless I've since moved or let go of its beam, or pressed `m`.
- A beam that I've placed stays where it is on both sides of a notch that cuts it, even where it has no placed post. Moving a part of it, or deleting that part's last placed post, also lets go of any other part that has none, except by hand.
- By hand (`m`), supports are added only to give a joist or a beam two, so no beam is carried through a strip, and spans can turn red too. A new outline lets go of every post, and ends hand work.
- A mouse drag that ends on the row where it began, or on the row of what it picked up, moves that no nearer to the wall and no further, whatever rows it crossed. So a post is only slid. If it comes back to that row at a place that's refused, it's put back. A drag that ends on the cell where it began changes nothing, and places no post.

### Faults
- A post on a drain, stairs that miss the deck and a member that's longer than any stock are purple. Posts don't avoid drains by themselves, and that member is listed as a special order.
- Two beams overlap, and two joists or trimmers clash, if they share some length and their center lines are nearer than one is thick, at 1 1/2 inches a ply. Two flights of stairs overlap if they share some area. What they share is purple. A post is in the wall if its center is less than half its width out.
- Faults show whichever layers are hidden, and red covers purple.

### Undo and saving
- An outline, an area or a drag isn't saved until it's finished. Until then, quitting, exporting, redo and the other screens are refused. Esc or undo gives it up, and Ctrl-C or a signal drops it and says so.
- On any screen but the plan, `u` and `r` undo and redo only figures and lumber. If the next step would change the outline, an area, a mark, a post or hand work, nothing changes, and the screen says to go back to the plan.
- A deck.json that's damaged, or that something else has changed, is never overwritten. Exporting and quitting look at it again, even if nothing was drawn, and save it again if it's gone. If a deck can't be saved, the screen says so, it's printed on quitting, and plan.svg and lumber.txt are left alone.
