// Moves the joists on centers out of the way of those on the edges, and of their trimmers.
part of framing

// This comes last of all, so that no beam or post depends on it.
fn Framing.with_joists_clear(self, spacing: Int) -> Framing {
  claim result.beams == @beams and result.ledgers == @ledgers and result.openings == @openings

  (edges, all) = (Set.of(@bays.flat_map(bay => [bay.x.from, bay.x.to])), joists_and_trimmers(self))
  joists = @joists.map(joist => {
    if edges.has(joist.x) { joist } else { Joist { ..joist, x: @clear_place(joist, all, spacing) } }
  })

  Framing { ..self, joists }
}

// Returns the nearest place away from the edge that's in its way, or its own if none will do. Two
// inches clear even a trimmer, so any more would be for a clash that the move itself had made.
fn Framing.clear_place(self, joist: Joist, all: [Timber], spacing: Int) -> Int {
  claim @has_same_supports(joist.x, result)

  own = joist.timber()
  edge = all.first_where(other => other.clashes(own) and other != own) else return joist.x
  away = (joist.x - edge.line.from.x).sign()
  [joist.x + away, joist.x + 2 * away].first_where(x => {
    moved = Timber { line: Segment.at_x(x, joist.run.extent.from, joist.run.extent.to) }
    not all.any(other => other.clashes(moved) and other != own)
      and @has_same_supports(joist.x, x)
      and @keeps_spacing(joist, x, spacing)
  }) else joist.x
}

// Whether no ledger, beam or header ends between these two lines.
fn Framing.has_same_supports(self, x: Int, other: Int) -> Bool {
  @ledgers.all(ledger => ledger.along.has(x) == ledger.along.has(other))
    and @beams.all(beam => beam.run.extent.has(x) == beam.run.extent.has(other))
    and @openings.all(opening => opening.cuts(x) == opening.cuts(other))
}

// Whether the joist would have another within the spacing, all along the side that it leaves.
fn Framing.keeps_spacing(self, joist: Joist, x: Int, spacing: Int) -> Bool {
  @joists.any(
    other => (other.x < joist.x < x or x < joist.x < other.x)
      and (x - other.x).abs() <= spacing
      and other.run.extent.covers(joist.run.extent)
  )
}
