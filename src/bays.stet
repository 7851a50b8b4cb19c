// Decides how far from the wall each bay's beams go. A bay is a rectangle of deck in which all the
// joists are alike.
part of framing

const rounds_to_settle = 8

// A bay, the run that each joist in it makes, and the long beams that it was laid to.
data FramedBay { width: Interval, run: Run, long_beams: LongBeams }

fn FramedBay.rect(self) -> Rect { Rect { x: @width, y: @run.extent } }

// A notch that fits between two joists cuts none, so the bays that it makes need nothing of their
// own, unless the user has put a beam there that doesn't pass through.
fn needs_beams(bay: Rect, bays: [Rect], lines: [Int], held: [HeldBeam]) -> Bool {
  lines.any(x => bay.x.from < x < bay.x.to)
    or held.any(
      beam => beam.enters(bay) and (bay.x.has(beam.row.along.from) or bay.x.has(beam.row.along.to))
    )
    or not bays.any(left => left.x.to == bay.x.from and left.y.covers(bay.y))
    or not bays.any(right => right.x.from == bay.x.to and right.y.covers(bay.y))
}

// Holding a beam where it already lies mustn't disturb the others. So the bays are laid to as few
// of the holds, from the oldest on, as will put every held beam in its place.
fn frame_bays(design: Design, bays: [Rect], slim_bays: [Rect]) -> List<FramedBay> {
  claim are_laid_for(result, bays, design.held)

  var earlier = copy design
  if not design.is_by_hand { earlier.held.clear() }
  loop {
    framed = lay_bays(earlier, bays, slim_bays)
    if framed.all(bay => design.held_beams(bay.rect()).all(y => bay.run.supports.has(y))) {
      return framed
    }

    earlier.held.push(design.held[earlier.held.size])
  }
}

// The widest bay goes first, and the others line their beams up with those before them.
fn lay_bays(design: Design, bays: [Rect], slim_bays: [Rect]) -> List<FramedBay> {
  claim are_laid_for(result, bays, design.held)

  (queue, deck) = (bays.sorted_by(bay => -bay.x.length()), bays + slim_bays)
  var framed = List<FramedBay>()
  for at, bay in queue {
    invariant are_laid_for(framed, queue[..at], design.held)

    leading = if design.is_by_hand { [] } else { leading_beams(bay, framed, deck) }

    // The strips on each side may give up their own beams once they see the long ones come through.
    passing = if leading.is_empty() { passing_beams(bay, framed, []) } else { [] }
    framed.push(lay_bay(design, bay, framed, LongBeams { passing, leading }))
  }

  if not design.is_by_hand { carry_through(design, edit framed, slim_bays, deck) }
  framed
}

// A bay can't know of the beams that are laid after it, or that come by way of a slim bay. So each
// is laid again whenever the beams that pass it or lead it turn out to be others.
fn carry_through(design: Design, edit framed: List<FramedBay>, slim_bays: [Rect], deck: [Rect]) {
  claim are_laid_again(framed, old framed, design.held)

  var rounds = 0
  while not lay_round(round_after(rounds), design, edit framed, slim_bays, deck) { rounds += 1 }
}

type Round = first | middle | late

fn round_after(rounds: Int) -> Round {
  if rounds == 0 { :first } else if rounds < rounds_to_settle { :middle } else { :late }
}

// Returns the long beams that a bay should have, given those that it had and those that come to it
// now. Bays can undo each other forever, so in the end they only gain beams, which has to stop.
fn Round.wanted(self, had: LongBeams, take found: LongBeams) -> LongBeams {
  if self is :late {
    found.passing = Set.of(found.passing + had.passing).keys().sorted()
  }

  found
}

// A bay that's led waits for a round, so that the strips on each side can take up its long beams.
fn Round.puts_off(self, wanted: LongBeams) -> Bool {
  self is :first and not wanted.leading.is_empty()
}

// Goes through the bays once, and returns whether each already had the long beams that it should.
fn lay_round(
  round: Round,
  design: Design,
  edit framed: List<FramedBay>,
  slim_bays: [Rect],
  deck: [Rect],
) -> Bool {
  claim are_laid_again(framed, old framed, design.held)

  var is_settled = true
  for i in 0..framed.size {
    wanted = round.wanted(framed[i].long_beams, long_beams_to(framed, i, slim_bays, deck))
    if wanted == framed[i].long_beams { continue }
    is_settled = false
    if not round.puts_off(wanted) { framed[i] = laid_again(design, framed, i, wanted) }
  }

  is_settled
}

// A bay that gains a beam lines up with the others afresh. Any other keeps the places that it has.
fn laid_again(
  design: Design,
  framed: [FramedBay],
  index: Int,
  take long_beams: LongBeams,
) -> FramedBay {
  claim result.is_laid_for(framed[index].rect(), design.held)

  bay = framed[index]
  gains = long_beams.passing.any(y => not bay.run.supports.has(y))
  lay_bay(design, bay.rect(), if gains { framed } else { framed[index..index + 1] }, long_beams)
}

fn lay_bay(
  design: Design,
  bay: Rect,
  framed: [FramedBay],
  take long_beams: LongBeams,
) -> FramedBay {
  claim result.is_laid_for(bay, design.held)

  beside = framed.filter(other => other.width.touches(bay.x) and other.run.extent.overlaps(bay.y))
  leaders = if beside.is_empty() { framed } else { beside }
  request = Request {
    extent: bay.y,
    limits: design.spans.joist_limits(design.materials),
    longest_stock: design.materials.longest_stock(),
    has_ledger: bay.y.from == 0,
    held: design.held_beams(bay),
    passing: long_beams.passing,
    preferred: leaders.flat_map(other => other.run.supports),
    is_by_hand: design.is_by_hand,
  }

  leading = long_beams.leading
  var run = request.lay()
  if leading.any(y => not run.supports.has(y)) {
    // A sliver takes the leading beams even if it needs fewer, but that would be waste in a wide
    // bay.
    lined_up = Request { ..request, leading: leading.filter(y => not request.held.has(y)) }.lay()
    if bay.x.length() <= widest_crossing or lined_up.supports.size <= run.supports.size {
      run = lined_up
    }
  }

  FramedBay { width: bay.x, run, long_beams }
}
