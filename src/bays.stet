// Decides how far from the wall each bay's beams go. A bay is a rectangle of deck in which all the
// joists are alike.
part of framing

const rounds_to_settle = 8

// A bay, the run that each joist in it makes, and the beams that it was laid to let through and to
// line up with.
data FramedBay { width: Interval, run: Run, passing: List<Int>, leading: List<Int> }

fn FramedBay.rect(self) -> Rect { Rect { x: @width, y: @run.extent } }

// A notch that fits between two joists cuts none, so the bays that it makes need nothing of their
// own, unless the user has put a beam there that doesn't pass through.
fn needs_beams(bay: Rect, bays: [Rect], lines: [Int], held: [HeldBeam]) -> Bool {
  lines.any(x => bay.x.from < x < bay.x.to)
    or held.any(
      beam => beam.enters(bay) and (bay.x.has(beam.row.along.from) or bay.x.has(beam.row.along.to))
    )
    or not bays.any(left => left.x.to == bay.x.from and left.y.covers(bay.y))
    or not bays.any(right => right.x.from == bay.x.to and right.y.covers(bay.y))
}

// Holding a beam where it already lies mustn't disturb the others. So the bays are laid to as few
// of the holds, from the oldest on, as will put every held beam in its place.
fn frame_bays(design: Design, bays: [Rect], slim_bays: [Rect]) -> List<FramedBay> {
  claim are_laid_for(result, bays, design.held)

  var earlier = copy design
  if not design.is_by_hand { earlier.held.clear() }
  loop {
    framed = lay_bays(earlier, bays, slim_bays)
    if framed.all(bay => design.held_beams(bay.rect()).all(y => bay.run.supports.has(y))) {
      return framed
    }

    earlier.held.push(design.held[earlier.held.size])
  }
}

// The widest bay goes first, and the others line their beams up with those before them.
fn lay_bays(design: Design, bays: [Rect], slim_bays: [Rect]) -> List<FramedBay> {
  claim are_laid_for(result, bays, design.held)

  (queue, deck) = (bays.sorted_by(bay => -bay.x.length()), bays + slim_bays)
  var framed = List<FramedBay>()
  for at, bay in queue {
    invariant are_laid_for(framed, queue[..at], design.held)

    leading = if design.is_by_hand { [] } else { long_beams(bay, framed, deck) }

    // The strips on each side may give up their own beams once they see the long ones come through.
    passing = if leading.is_empty() { passing_beams(bay, framed, []) } else { [] }
    framed.push(lay_bay(design, bay, framed, passing, leading))
  }

  if not design.is_by_hand { carry_through(design, edit framed, slim_bays, deck) }
  framed
}

// A bay can't know of the beams that are laid after it, or that come by way of a slim bay. So each
// is laid again whenever the beams that pass it or lead it turn out to be others.
fn carry_through(design: Design, edit framed: List<FramedBay>, slim_bays: [Rect], deck: [Rect]) {
  claim are_laid_again(framed, old framed, design.held)

  var rounds = 0, is_settled = false
  while not is_settled {
    is_settled = true
    for i in 0..framed.size {
      bay = framed[i]
      var passing = passing_beams(bay.rect(), framed, slim_bays)

      // Bays can undo each other forever, so in the end they only gain beams, which has to stop.
      if rounds >= rounds_to_settle { passing = Set.of(passing + bay.passing).keys().sorted() }
      leading = if bay.leading.is_empty() { [] } else { long_beams(bay.rect(), framed[..i], deck) }
      if passing == bay.passing and leading == bay.leading { continue }
      is_settled = false

      // The strips on each side get a round in which to take up the long beams that it has.
      if rounds == 0 and not leading.is_empty() { continue }

      // A bay that gains no beam keeps to the places that it has.
      gains = passing.any(y => not bay.run.supports.has(y))
      framed[i] = lay_bay(
        design,
        bay.rect(),
        if gains { framed[..] } else { framed[i..i + 1] },
        passing,
        leading,
      )
    }

    rounds += 1
  }
}

fn lay_bay(
  design: Design,
  bay: Rect,
  framed: [FramedBay],
  take passing: List<Int>,
  take leading: List<Int>,
) -> FramedBay {
  claim result.is_laid_for(bay, design.held)

  beside = framed.filter(other => other.width.touches(bay.x) and other.run.extent.overlaps(bay.y))
  leaders = if beside.is_empty() { framed } else { beside }
  request = Request {
    extent: bay.y,
    limits: design.spans.joist_limits(design.materials),
    longest_stock: design.materials.longest_stock(),
    has_ledger: bay.y.from == 0,
    held: design.held_beams(bay),
    passing,
    preferred: leaders.flat_map(other => other.run.supports),
    is_by_hand: design.is_by_hand,
  }

  var run = request.lay()
  if leading.any(y => not run.supports.has(y)) {
    // A sliver takes the long beams even if it needs fewer, but that would be waste in a wide bay.
    lined_up = Request { ..request, leading: leading.filter(y => not request.held.has(y)) }.lay()
    if bay.x.length() <= widest_crossing or lined_up.supports.size <= run.supports.size {
      run = lined_up
    }
  }

  FramedBay { width: bay.x, run, passing, leading }
}
