// Chooses which of the marked notches to box.
part of framing

// A marked notch that isn't boxed.
pub data Misfit { notch: Rect, obstacle: Obstacle }

// The deck as it's framed without some notches, and whether each of them can be boxed in it.
data Trial { whole: Framing, openings: List<Opening>, misfits: List<Misfit> }

spec fn Trial.is_sound(self, design: Design, deck: CutDeck) -> Bool {
  @whole.openings.is_empty()
    and @whole.has_posts_of(design.held)
    and every opening in @openings { opening.fits(deck, @whole) }
}

fn Trial.new(design: Design, deck: CutDeck, notches: [Rect]) -> Trial {
  claim result.whole == frame_around(design.without_marked(notches))
  claim if result.misfits.is_empty() { notches_of(result.openings) == notches }
  claim result.is_sound(design, deck)

  whole = frame_around(design.without_marked(notches))
  var openings = List<Opening>(), misfits = List<Misfit>()
  for notch in notches {
    found = Opening.around(notch, deck, whole) catch obstacle {
      misfits.push(Misfit { notch, obstacle })
      continue
    }

    openings.push(found)
  }

  Trial { whole, openings, misfits }
}

fn frame_and_box(design: Design) -> Framing {
  claim result.beams == frame_around(design.without_marked(notches_of(result.openings))).beams
  claim result.has_posts_of(design.held)

  marked = design.marked_notches()
  if marked.is_empty() { return frame_around(design) }

  // They're tried together first, since the beams for one may be all that's in another's way. One
  // at the deck's edge can never be boxed, so it has no say in that.
  deck = CutDeck { bays: design.bays(), cutouts: design.cutouts() }
  var chosen = Trial(design, deck, marked.filter(notch => deck.flanks(notch, notch.y)))
  while not chosen.misfits.is_empty() {
    invariant if chosen.misfits.is_empty() {
      chosen.whole == frame_around(design.without_marked(notches_of(chosen.openings)))
    }

    invariant chosen.is_sound(design, deck)

    chosen = Trial(design, deck, notches_of(chosen.openings))
  }

  // Each that was left out moved some beams, so the others are tried again until none is gained.
  loop {
    invariant chosen.whole == frame_around(design.without_marked(notches_of(chosen.openings)))
    invariant chosen.is_sound(design, deck)

    var misfits = List<Misfit>(), has_gained = false
    for notch in marked {
      invariant chosen.whole == frame_around(design.without_marked(notches_of(chosen.openings)))
      invariant chosen.is_sound(design, deck)

      if notches_of(chosen.openings).has(notch) { continue }
      trial = Trial(design, deck, notches_of(chosen.openings) + [notch])
      if trial.misfits.is_empty() {
        (chosen, has_gained) = (trial, true)
      } else {
        own = trial.misfits.first_where(misfit => misfit.notch == notch)
        misfits.push(own else Misfit { notch, obstacle: :undoes_another })
      }
    }

    if not has_gained { return boxed_in(design, deck, chosen, misfits) }
  }
}
