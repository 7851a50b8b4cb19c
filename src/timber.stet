// The space that a piece of lumber takes up. Unlike its line, it has some thickness, and it may lie
// to one side. Both are in quarter inches, which makes them whole numbers.
import ./framing { Framing }
import ./geometry { Interval, Segment }

pub const quarters_per_inch = 4
pub const thickness = 6

// `offset` goes from the line to the middle of the piece, square to the line. It's positive to the
// right, or away from the wall.
pub data Timber { line: Segment, offset: Int = 0 }

// Plies lie side by side, centered on their line. They count from the one nearest the wall.
pub fn ply_offset(ply: Int, plies: Int) -> Int { (2 * ply - (plies - 1)) * (thickness / 2) }

// This and the next three are for joists and trimmers, which run out from the wall.
pub fn Timber.depth(self) -> Interval { Interval { from: @line.from.y, to: @line.to.y } }

pub fn Timber.cut_to(self, depth: Interval) -> Timber {
  Timber { ..self, line: Segment.at_x(@line.from.x, depth.from, depth.to) }
}

fn Timber.center(self) -> Int { quarters_per_inch * @line.from.x + @offset }

pub fn Timber.clashes(self, other: Timber) -> Bool {
  (@center() - other.center()).abs() < thickness and @depth().overlaps(other.depth())
}

// Whether it's one of the framing's joists or trimmers.
pub spec fn Timber.is_in(self, framing: Framing) -> Bool {
  (@offset == 0 and any joist in framing.joists { @runs_at(joist.x, joist.run.extent) })
    or any opening in framing.openings {
      (@offset == -6 and @runs_at(opening.notch.x.from, opening.span))
        or (@offset == 6 and @runs_at(opening.notch.x.to, opening.span))
    }
}

spec fn Timber.runs_at(self, x: Int, depth: Interval) -> Bool {
  @line.from.x == x and @line.to.x == x and @line.from.y == depth.from and @line.to.y == depth.to
}

pub fn joists_and_trimmers(framing: Framing) -> List<Timber> {
  claim every timber: Timber { result.has(timber) == timber.is_in(framing) }

  framing.joists.map(joist => joist.timber())
    + framing.openings.map(opening => opening.left_trimmer())
    + framing.openings.map(opening => opening.right_trimmer())
}
