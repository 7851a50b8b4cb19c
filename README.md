# Backyard Deck Framer

Draw a deck against a house wall in your terminal, and watch its joists, beams and posts fill in from your own table of spans. Drag a post off a drain, and the framing adjusts. Out come a layered plan and a list of stock lengths.

    ▒▒▒▒▒▒▒▒▒▒▒▒▒▒▒▒▒▒▒▒▒▒▒ HOUSE ▒▒▒▒▒▒▒▒▒▒▒▒▒▒▒▒▒▒▒▒▒▒
            ┌─┬─┬─┬─┬─┬─┬─┬─┬─┬─┬─┬─┬─┬─┬─┬─┬─┬─┐
            │ │ │ │ │ │ │ │ │ │ │ │ │ │ │ │ │ │ │
            │ │ │ │ │ │ │ │ │ │ │ │ │ │ │ │ │ │ │
        12' │ │ │ │ │ │ │ │ │ │ │ │ │ │ ┿■┿━┿━┿■┿ 12'
            │ │ │ │ │ │ │ │ │ │ │ │ │ │ │   ♣
            ┿■┿━┿━┿━┿━■━┿━┿━┿━◆━┿━┿━┿━┿■┿
            └─═══════─┴─┴─┴─┴─┴─┴─┴─┴─┴─┘
              ≡≡≡≡≡≡≡        24'

**The spans that it starts with are only samples.** Press `t` and enter your own before you build. It checks a deck against that table, and knows no building code.

## Running it

    stet build
    tmp/main smith

That opens the job in the folder `smith`, on a terminal of 80 by 24 or more. `?` lists the keys. For a first deck:

| Type | To |
|-|-|
| `o` `12↓` `16→` Enter | draw an outline 12 feet out and 16 along |
| `n` `3←` `3↑` Enter | notch its corner for a tree |
| `11←` `3↓` `s` `4→` `3↓` Enter | add stairs |
| `5↑` `→` `d` `←` `↓` Enter | mark a drain, which turns out to be under a post |
| Tab Space `→` `→` Space | drag that post clear |
| `c` | see what to buy and cut |
| `q` | quit |

The deck is saved in smith/deck.json as you go. Quitting, or `e`, writes smith/plan.svg, which has a layer each for the deck, joists, beams, posts and dimensions, and smith/lumber.txt. A piece has the same mark, such as J4, in both.

    tmp/main jones --table-from smith    # start a job with another's table and lumber
    tmp/main smith --export              # write the two files, without the screen

## What's proved

- Every joist rests on at least two supports, and each of them is a ledger or a beam that crosses under it. Every beam stands on at least two posts.
- A beam is divided into pieces only over its posts, and a joist only over its supports. The pieces make up its whole length, and each has two supports.
- Given a joist's or a beam's limits, every span and overhang beyond them is found, and none within them is.
- The boards and special orders hold each member of the plan exactly once, and nothing else. Each board is a length that you stock, of its pieces' size, and long enough for them and the saw cuts. The counts to buy match the boards.

## What's only tested

- Reading the right limits from your table, and painting what was found in red.
- Turning those pieces into marked members, and then drawing and printing each one once.
- That joists cover the whole deck at your spacing, and keep out of notches.
- That a beam carries on through a strip of deck up to 4 feet wide, and that the strip gets an end beam of its own only where its joists need one.
- That the program's own framing is within the table, and that a post stays where you put it.
- The keys, the mouse, undo and saving, including a failing disk and two copies on one job.

An outline, and everything in a saved file, is checked as it comes in. The lumber list is thrifty, but it may not be the cheapest possible.
