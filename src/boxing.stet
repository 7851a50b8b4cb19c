// Chooses which of the marked notches to box, and fits the joists around them.
part of framing

// A marked notch that isn't boxed.
pub data Misfit { notch: Rect, obstacle: Obstacle }

// The deck as it's framed without some notches, and whether each of them can be boxed in it.
data Trial { whole: Framing, openings: List<Opening>, misfits: List<Misfit> }

fn Trial.new(design: Design, deck: CutDeck, notches: [Rect]) -> Trial {
  whole = frame_around(design.without_marked(notches))
  var openings = List<Opening>(), misfits = List<Misfit>()
  for notch in notches {
    found = Opening.around(notch, deck, whole) catch obstacle {
      misfits.push(Misfit { notch, obstacle })
      continue
    }

    openings.push(found)
  }

  Trial { whole, openings, misfits }
}

pub fn frame(design: Design) -> Framing {
  marked = design.marked_notches()
  if marked.is_empty() { return frame_around(design) }

  // They're tried together first, since the beams for one may be all that's in another's way. One
  // at the deck's edge can never be boxed, so it has no say in that.
  deck = CutDeck { bays: design.bays(), cutouts: design.cutouts() }
  var chosen = Trial(design, deck, marked.filter(notch => deck.flanks(notch, notch.y)))
  while not chosen.misfits.is_empty() { chosen = Trial(design, deck, notches_of(chosen.openings)) }

  // Each that was left out moved some beams, so the others are tried again until none is gained.
  loop {
    var misfits = List<Misfit>(), has_gained = false
    for notch in marked {
      if notches_of(chosen.openings).has(notch) { continue }
      trial = Trial(design, deck, notches_of(chosen.openings) + [notch])
      if trial.misfits.is_empty() {
        (chosen, has_gained) = (trial, true)
      } else {
        own = trial.misfits.first_where(misfit => misfit.notch == notch)
        misfits.push(own else Misfit { notch, obstacle: :undoes_another })
      }
    }

    if not has_gained { return boxed_in(design, deck, chosen, misfits) }
  }
}

// The beams stay as they are, and the ledgers and joists are laid again on the real deck.
fn boxed_in(design: Design, deck: CutDeck, chosen: Trial, take misfits: List<Misfit>) -> Framing {
  Trial { whole, openings, .. } = chosen
  at_wall = deck.bays.filter(bay => bay.y.has(0)).map(bay => Row { y: 0, along: bay.x })
  ledgers = geometry.merged_rows(at_wall)
  bearers = ledgers + whole.beams.map(beam => beam.row())
  headers = openings.flat_map(opening => opening.headers())
  (spacing, limits) = (design.materials.spacing.inches, design.spans.joist_limits(design.materials))
  lines = joist_lines(whole.bays, spacing)
  slim_bays = whole.bays.filter(bay => not needs_beams(bay, whole.bays, lines, design.held))
  joists = joist_lines(deck.bays, spacing).flat_map(x => {
    supports = supports_at(x, bearers, headers)
    depths_at(x, deck.bays).filter_map(depth => joist_over(x, depth, supports, slim_bays, limits))
  })

  Framing { bays: deck.bays, ledgers, joists, beams: whole.beams, openings, misfits }
}

// A header holds up the joists that it cuts, and not the two that it hangs from.
fn supports_at(x: Int, bearers: [Row], headers: [Row]) -> List<Int> {
  bearers.filter(row => row.along.has(x)).map(row => row.y)
    + headers.filter(row => row.along.from < x < row.along.to).map(row => row.y)
}

// The line of a boxed notch's side may go on through a slim bay, which has no beams of its own and
// needs no joist. There it stops at a beam rather than overhang too far, and is left out if it
// would have fewer than two supports.
fn joist_over(
  x: Int,
  depth: Interval,
  supports: [Int],
  slim_bays: [Rect],
  limits: Limits,
) -> Joist? {
  under = supports.filter(y => depth.has(y))
  (first, last) = (try under.min(), try under.max())
  if first == last { return none }

  is_spare = slim_bays.any(bay => bay.x.from < x < bay.x.to and bay.y.covers(depth))
  extent = Interval {
    from: if is_spare and first - depth.from > limits.overhang { first } else { depth.from },
    to: if is_spare and depth.to - last > limits.overhang { last } else { depth.to },
  }

  var run = Run.new(extent, first, last)
  for y in under { run.add_support(y) }
  Joist { x, run }
}

// Returns where this line has deck on either side of it.
fn depths_at(x: Int, bays: [Rect]) -> List<Interval> {
  var depths = List<Interval>()
  for bay in bays.filter(bay => bay.x.has(x)).sorted_by(bay => bay.y.from) {
    if depths.last() is some(last) and last.touches(bay.y) {
      depths[depths.size - 1] = last.hull(bay.y)
    } else {
      depths.push(bay.y)
    }
  }

  depths
}
