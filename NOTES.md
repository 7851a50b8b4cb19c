# Notes

## Open questions
- Should a joist that's cut in parts move as one? A trimmer may lie beside just one part. For now only a part that clashes moves, so the parts can end up an inch or two out of line.

## Rules that must always hold
1. Every joist rests on at least two supports.
2. Any span, overhang, notch header or trimmer beyond my table is shown in red, and none that's within it is.
3. Beams are spliced only over posts.
4. The lumber list accounts for each drawn member exactly once.
5. I can really saw the listed pieces out of the boards that I'm told to buy.
6. A post that I'm allowed to place stands where I put it, with a beam over it, until I move that beam or take away the deck above it.
7. I never lose a drawing without being told.
8. A deck that's framed to any figure that I didn't enter says so, on the screen and in both files.
9. `--table-from` never costs me a figure that I entered.
10. Overlapping beams, posts or stairs, and a post in the wall, are always purple unless red covers them.
11. A boxed notch leaves every beam and post as if it weren't there.
12. Every notch header hangs between two doubled joists, and every trimmer rests on a ledger or a beam at both ends.
13. Each ply runs the whole length of its beam, with no gap and no overlap.
14. Staggering moves no post or beam, and changes nothing that's red.
15. No board that I buy could be replaced by one or two stocked boards that hold its pieces in fewer feet.
16. Joists or trimmers that clash are always purple unless red covers them, and no gap between joists is wider than my spacing.

## Other rules
- Lengths are whole inches. The site reaches 200 feet each way along the wall and out from it, a joist's or a beam's span in the table is at least 2 feet, and stock and posts are at most 24 feet.
- The house wall is straight, and every edge of the deck is parallel or square to it.
- Members are measured on their center lines, with nothing taken off for the thickness of what they meet. All posts have the one length that the user enters.
- Joists run out from the wall, on centers from the deck's left edge, with one more on each edge that runs their way, which goes on through all the deck that's in line with it. The ledger counts as a support, and so does a notch's header for the joists that it cuts. A rim or a stair header doesn't.
- A joist on centers that clashes with an edge's joist, or with its trimmer, moves away from that edge by the fewest whole inches that clear it. It stays if that would leave it in another clash, or make a gap wider than my spacing. No other joist moves, and no beam or post changes.
- Each part of a cut joist moves or stays by itself. A joist that's in line with an edge is that edge's, and never moves, even if it's also on centers.
- A deck has one size of joist, which its ledger, rims, headers and trimmers share, one of beam and one of post.
- A beam's column in the table goes by the most joist that it carries anywhere: the span or overhang on each side, added up, and rounded up to a column. That's reckoned with the boxed notches deleted.
- A deck uses the joist span for its size and spacing, the joist overhang, the beam overhang, and the beam span in each column that one of its beams is read from. With no deck yet, that's every column. While a notch is boxed, it also uses the longest header and the longest trimmer for its joist size.
- A figure of the table is mine once I enter it, even if it equals the sample, and so is any that differs from the sample. Choosing lumber enters none, and the length of the posts is lumber. Which are mine is saved, follows undo and redo, and goes along with `--table-from`.
- The program's own overhangs are at most a quarter of the allowed span. They're also at most a sixth of the member or of the longest stock, except past a beam that carries through a strip. Short stock brings supports closer, so that there's one to splice on.
- Joists that a notch cuts short get beams and posts, unless it's boxed. A notch that fits between two joists adds no beam.
- `b` marks the notch under the cursor to be boxed, or unmarks it. Of several there, it takes the newest. The mark is saved, follows undo and redo, and goes with a dragged notch. A new notch has none. `b` lets go of no post.
- A boxed notch has a two-ply header in place of the rim on its near and far edges, as long as the notch is wide. Against the wall it has only the far one, and the ledger stops at it. The joist on each side gets a trimmer, from the ledger or beam before the notch to the beam beyond it. Neither is ever spliced, and one that's beyond my table stays boxed, with no beam moved or added.
- A marked notch is boxed if, on the deck framed without it, it lies between the ledger or a beam and the next beam, both cross its whole width, and no other beam crosses any of its width between them. It may touch the wall, but is at least 6 inches from those beams' center lines. A beam that only ends beside it doesn't count. All along that span there's deck just outside both of its sides, and nothing else is cut out between them. Another boxed notch counts as cut out.
- A marked notch that can't be boxed is framed as if unmarked, and is purple and named with the reason. It's boxed as soon as any change allows. Even sliding a post, or going over to hand work, can do that or undo it, since a placed beam goes right across the deck that's framed without the notch.
- A boxed notch's side joist may run in line with a notch that fits between two joists, where there are no beams for it. There it stops at its last beam if its overhang would be beyond my table, and is left out if it would have fewer than two supports.
- A post can't be put in a boxed notch. One that's put on its edge stands there, with a beam under the deck beside it. If that beam is then in the notch's way, the notch isn't boxed.
- A beam that comes to both sides of a strip of deck up to 4 feet wide carries on through it, however near to either end of the strip's joists it passes. It stops at a notch that's in its way, but runs along a notch's very edge. Hand work is left as it is.
- The deck beyond a notch up to 4 feet wide lines up with each beam of the wider side that passes clear of the notch, and so on along a row of notches. A sliver up to 4 feet wide takes those beams even if it needs fewer, and a wider part only if that costs it no more beams. One is left out if it would be within 6 inches of another, or beyond the end support of a strip between two trees. A side of another depth is followed only if it's over 4 feet wide.
- A beam that carries through is the end support of the strip's joists if their overhang past it is within my table, at most a quarter of the allowed span and at most half of the span behind it, and they can still be cut from stock. The strip then gets no other beam at that end. Otherwise it gets its own end beam as well, and the long beam still carries through. That goes for a long beam that I've moved, too.
- A strip's own end beam goes under the very ends of its joists if its usual place isn't beyond the long beam.
- Where strips side by side would undo each other's beams forever, a beam that was carried through stays, and counts as carrying through even if it no longer comes to both sides.
- Stairs that overlap the deck are cut out of it. Their header doubles the longest edge that they touch which has no deck opposite it. Stringers and treads are neither drawn nor listed.
- A post that's dragged toward or away from the wall takes its whole beam along. Other posts and beams are then respaced, and added where a span needs them.
- A mouse drag that ends on the row where it began, or on the row of what it picked up, moves that no nearer to the wall and no further, whatever rows it crossed. So a post is only slid. If it comes back to that row at a place that's refused, it's put back. A drag that ends on the cell where it began changes nothing, and places no post.
- A post that's added within a row of the screen, or 6 inches, of a beam goes under that beam.
- A placed post that lost the deck above it comes back if the deck does, unless I've since moved or let go of its beam.
- A post that's slid along its beam, or added under one, moves no beam and no other beam's posts.
- A beam that I've placed stays where it is on both sides of a notch that cuts it, even where it has no placed post. Moving a part of it, or deleting that part's last placed post, also lets go of any other part that has none, except by hand.
- A post or a beam that's placed within a third of a span of the end one takes that one's place, even if the overhang turns red, unless it's nearer to an inner one's place. A beam that's only passing through, within a foot of the end one, isn't an inner one.
- By hand (`m`), supports are added only to give a joist or a beam two, so spans can turn red too. A new outline lets go of every post, and ends hand work.
- Posts don't avoid drains by themselves. A post on a drain, posts that overlap, stairs that miss the deck and a member that's longer than any stock are shown in purple. That member is listed as a special order.
- Two beams overlap if they share some length along the wall and their center lines are nearer than a beam is thick, at 1 1/2 inches a ply. Two flights of stairs overlap if they share some area. What they share is purple. A post is in the wall if its center is less than half its width out. None of these moves, adds or removes a member.
- Joists and trimmers are 1 1/2 inches thick, and a trimmer lies against its joist, on the side away from the notch. Two clash if they share some length and their center lines are nearer than that. Both are purple along what they share.
- Faults show whichever layers are hidden, and red covers purple.
- Each piece of each ply of a beam is a member, and stands on at least two posts, so no ply is spliced over a beam's end post. The ply nearest the wall is cut into nearly even pieces, and a third ply is cut the same.
- Each splice in the second ply is at least 2 feet from every splice in the first, and it has as few pieces as that allows. Where the posts don't allow that, it shares as few of the first ply's splices as it can, and never has a shorter lap. A splice that's shared isn't purple. That goes for placed beams and hand work too.
- Staggering leaves a one-piece beam whole, and makes no piece longer than my longest stock. A piece of the first ply that's already longer is the same in every ply.
- The screen has a `◆` wherever any ply is spliced, and its status line names the piece in the ply nearest the wall. plan.svg draws each piece in its own ply, with its own ends and mark. A beam's pieces are numbered by their left ends, and then from the wall outward.
- A rim is jointed at a joist, and a ledger between two that are at least 2 inches apart.
- A saw cut between two pieces takes 1/8 inch, so two 4 foot pieces need a 10 foot board. Decking, railings, footings and hardware aren't listed.
- An outline, an area or a drag isn't saved until it's finished. Until then, quitting, exporting, redo and the other screens are refused. Esc or undo gives it up, and Ctrl-C or a signal drops it and says so.
- On any screen but the plan, `u` and `r` undo and redo only figures and lumber. If the next step would change the outline, an area, a mark, a post or hand work, nothing changes, and the screen says to go back to the plan.
- A deck.json that's damaged, or that something else has changed, is never overwritten. If a deck can't be saved, the screen says so, and it's printed on quitting.
- Exporting and quitting look at deck.json again, even if nothing was drawn. If it's gone, it's saved again. If something else has changed it, that's a deck that can't be saved, and plan.svg and lumber.txt are left alone.
