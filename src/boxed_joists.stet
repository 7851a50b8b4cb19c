// Fits the ledgers and joists around the notches that are boxed.
part of framing

// The beams stay as they are, and the ledgers and joists are laid again on the real deck.
fn boxed_in(design: Design, deck: CutDeck, chosen: Trial, take misfits: List<Misfit>) -> Framing {
  proved require chosen.is_sound(design, deck)

  claim result.beams == chosen.whole.beams and result.openings == chosen.openings
  claim result.has_posts_of(design.held)

  Trial { whole, openings, .. } = chosen
  if openings.is_empty() { return Framing { ..whole, misfits } }

  spacing = design.materials.spacing.inches
  lines = joist_positions(whole.bays, spacing)
  base = Base {
    bays: deck.bays,
    slim_bays: whole.bays.filter(bay => not needs_beams(bay, whole.bays, lines, design.held)),
    ledgers: ledgers_along(deck.bays),
    beams: whole.beams,
    openings,
    longest_overhang: design.spans.joist_limits(design.materials).overhang,
  }

  joists = base.joists(spacing)
  Framing { bays: base.bays, ledgers: base.ledgers, joists, beams: base.beams, openings, misfits }
}

fn ledgers_along(bays: [Rect]) -> List<Row> {
  claim every ledger in result { ledger.y == 0 }
  claim every bay in bays {
    if bay.y.has(0) {
      geometry.is_on_a_row(result, bay.x.from, 0) and geometry.is_on_a_row(result, bay.x.to, 0)
    }
  }

  geometry.merged_rows(bays.filter(bay => bay.y.has(0)).map(bay => Row { y: 0, along: bay.x }))
}

// All that the joists of a deck with boxed notches are laid on.
data Base {
  bays: List<Rect>,
  slim_bays: List<Rect>,
  ledgers: List<Row>,
  beams: List<Beam>,
  openings: List<Opening>,
  longest_overhang: Int,
}

spec fn Base.holds_up(self, x: Int, y: Int) -> Bool {
  bears_at(@ledgers, @beams, x, y) or hangs_at(@openings, x, y)
}

// The joist rests on each support that it crosses, and on nothing else.
spec fn Base.carries(self, joist: Joist) -> Bool {
  every y: Int {
    joist.run.supports.has(y) == (joist.run.extent.has(y) and @holds_up(joist.x, y))
  }
}

spec fn Base.can_span(self, x: Int, depth: Interval, span: Interval) -> Bool {
  depth.covers(span) and @holds_up(x, span.from) and @holds_up(x, span.to)
}

fn Base.joists(self, spacing: Int) -> List<Joist> {
  claim every joist in result { @carries(joist) }
  claim every bay in @bays {
    every opening in @openings {
      (if @can_span(bay.x.to, bay.y, opening.span) { runs_along(result, bay.x.to, opening.span) })
        and if @can_span(bay.x.from, bay.y, opening.span) {
          runs_along(result, bay.x.from, opening.span)
        }
    }
  }

  joist_positions(@bays, spacing).flat_map(x => @joists_at(x))
}

fn Base.joists_at(self, x: Int) -> List<Joist> {
  claim every joist in result { @carries(joist) }
  claim every bay in @bays {
    every opening in @openings {
      if bay.x.has(x) and @can_span(x, bay.y, opening.span) { runs_along(result, x, opening.span) }
    }
  }

  depths_at(x, @bays).filter_map(depth => @joist(x, depth))
}

// The line of a boxed notch's side may go on through a slim bay, which has no beams of its own and
// needs no joist. There it stops at a beam rather than overhang too far, and is left out if it
// would have fewer than two supports.
fn Base.joist(self, x: Int, depth: Interval) -> Joist? {
  claim if result is some(joist) { joist.x == x and @carries(joist) }
  claim every span: Interval {
    if @can_span(x, depth, span) { result is some(joist) and joist.run.extent.covers(span) }
  }

  under = @supports_at(x).filter(y => depth.has(y))
  (first, last) = (try under.min(), try under.max())
  if first == last { return none }

  is_spare = @slim_bays.any(bay => bay.x.from < x < bay.x.to and bay.y.covers(depth))
  extent = Interval {
    from: if is_spare and first - depth.from > @longest_overhang { first } else { depth.from },
    to: if is_spare and depth.to - last > @longest_overhang { last } else { depth.to },
  }

  var run = Run.new(extent, first, last)
  for y in under { run.add_support(y) }
  Joist { x, run }
}

// A header holds up the joists that it cuts, and not the two that it hangs from.
fn Base.supports_at(self, x: Int) -> List<Int> {
  claim every y: Int { result.has(y) == @holds_up(x, y) }

  cutting = @openings.filter(opening => opening.cuts(x))
  @ledgers.filter(ledger => ledger.along.has(x)).map(_ => 0)
    + @beams.filter(beam => beam.run.extent.has(x)).map(beam => beam.y)
    + cutting.flat_map(opening => opening.headers()).map(header => header.y)
}

// Returns where this line has deck on either side of it.
fn depths_at(x: Int, bays: [Rect]) -> List<Interval> {
  claim every bay in bays {
    if bay.x.has(x) {
      any depth in result { depth.covers(bay.y) }
    }
  }

  var depths = List<Interval>()
  for bay in bays.filter(bay => bay.x.has(x)).sorted_by(bay => bay.y.from) {
    if depths.last() is some(last) and last.touches(bay.y) {
      depths[depths.size - 1] = last.hull(bay.y)
    } else {
      depths.push(bay.y)
    }
  }

  depths
}
