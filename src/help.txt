MOVING   arrows   to the next foot       h j k l, or Shift-arrows   by an inch
         Type a length, such as 12, 12'6 or 8", and an arrow to go that far.
         Tab, Shift-Tab   to the next post, or the one before
DRAWING  o   the outline, from the wall and back to it
         n   a notch for a tree      s   the stairs      d   a drain
         Enter finishes, and Esc cancels.
         b   box the notch under the cursor, to spare its posts, or unbox it
CHANGING Space   pick up or drop a post, a side, a notch, stairs or a drain
         x   delete, or let go of a post that you placed      p   add a post
         m   place all posts by hand      a   have them all laid afresh
         u   undo      r   redo           The mouse can point and drag too.
LOOKING  + -   zoom      f   fit the whole deck
         D J B P M   show or hide the deck, joists, beams, posts, dimensions
         t   your span table and lumber      c   what to buy and cut
FILES    The deck is saved as you go. e or q writes plan.svg and lumber.txt.

LEGEND   │ joist      ─ ledger or rim      ═ stair header      ━ beam
         At a boxed notch, cut joists hang from ═ headers, held by ║ trimmers
         ■ post, green if you placed it    ◆ beam spliced over a post
         ♣ notch      ≡ stairs             ░ drain
         ╏ ╍ in red: beyond your table     × in purple: some other problem
