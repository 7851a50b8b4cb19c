# Notes

## Open questions
- Do decks need slanted or curved edges, or a house wall that turns a corner? For now the wall is straight, and every edge is square to it.
- Should the stairs themselves be framed? The spec asks for "a spot", so the deck gets a header there, and stringers and treads are neither drawn nor listed.
- May joists that a notch cuts short hang from headers? A span table doesn't say what a header can carry, so for now they get beams and posts of their own.

## Rules that must always hold
1. Every joist rests on at least two supports.
2. Any span or overhang beyond my table is shown in red, and none that's within it is.
3. Beams are spliced only over posts.
4. The lumber list accounts for each drawn member exactly once.
5. I can really saw the listed pieces out of the boards that I'm told to buy.
6. A post stays where I put it, with a beam over it.
7. I never lose a drawing without being told.
