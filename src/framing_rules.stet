// The terms in which the claims on a framing are written. None of this is run.
part of framing

spec fn Beam.carries(self, joist: Joist, load: Int) -> Bool {
  @run.extent.from <= joist.x <= @run.extent.to and joist.run.bears_with(@y, load)
}

spec fn Beam.has_load_of(self, joists: [Joist]) -> Bool {
  (any joist in joists { @carries(joist, @load) }) and every joist in joists {
    every load: Int {
      if @carries(joist, load) { load <= @load }
    }
  }
}

pub spec fn bears_at(ledgers: [Row], beams: [Beam], x: Int, y: Int) -> Bool {
  (any ledger in ledgers { y == 0 and ledger.along.from <= x <= ledger.along.to })
    or any beam in beams {
      beam.y == y and beam.run.extent.from <= x <= beam.run.extent.to
    }
}

pub spec fn runs_along(joists: [Joist], x: Int, span: Interval) -> Bool {
  any joist in joists { joist.x == x and joist.run.extent.covers(span) }
}

spec fn Framing.has_post(self, x: Int, y: Int) -> Bool {
  any beam in @beams { beam.y == y and beam.run.supports.has(x) }
}

// A held post stands wherever there's a beam over it.
spec fn Framing.has_posts_of(self, holds: [HeldBeam]) -> Bool {
  every held in holds {
    every x in held.posts {
      if bears_at(@ledgers, @beams, x, held.row.y) { @has_post(x, held.row.y) }
    }
  }
}

spec fn FramedBay.is_laid_for(self, bay: Rect, held: [HeldBeam]) -> Bool {
  @width == bay.x and @run.extent == bay.y and every beam in held {
    if beam.enters(bay) { @run.supports.has(beam.row.y) }
  }
}

// Each bay is framed, with a support on each held beam that enters it.
spec fn are_laid_for(framed: [FramedBay], bays: [Rect], held: [HeldBeam]) -> Bool {
  every bay in bays {
    any laid in framed { laid.is_laid_for(bay, held) }
  }
}

spec fn are_laid_again(now: [FramedBay], before: [FramedBay], held: [HeldBeam]) -> Bool {
  now.size == before.size and every i in 0..now.size {
    every bay: Rect {
      if before[i].is_laid_for(bay, held) { now[i].is_laid_for(bay, held) }
    }
  }
}

spec fn needs_bearing(framed: [FramedBay], x: Int, y: Int) -> Bool {
  any bay in framed {
    bay.width.from <= x <= bay.width.to and bay.run.supports.has(y)
  }
}
