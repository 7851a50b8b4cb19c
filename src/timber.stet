// The space that joists and trimmers take up. Unlike their lines, they have some thickness.
import ./framing { Framing }
import ./geometry { Interval, Segment }

// In half inches.
const thickness = 3

// A trimmer lies against its joist, on the side away from the notch.
pub table Side | thicknesses: Int {
  on_line      | 0
  left         | -1
  right        | 1
}

// A joist on the line at `x`, or a trimmer beside that line.
pub data Timber { x: Int, side: Side, extent: Interval }

pub fn Timber.line(self) -> Segment { Segment.at_x(@x, @extent.from, @extent.to) }

fn Timber.center(self) -> Int { 2 * @x + thickness * @side.thicknesses }

pub fn Timber.clashes(self, other: Timber) -> Bool {
  @extent.overlaps(other.extent) and (@center() - other.center()).abs() < thickness
}

pub spec fn Timber.is_in(self, framing: Framing) -> Bool {
  match @side {
    :on_line => any joist in framing.joists { joist.x == @x and joist.run.extent == @extent }
    :left => any opening in framing.openings {
      opening.notch.x.from == @x and opening.span == @extent
    }
    :right => any opening in framing.openings {
      opening.notch.x.to == @x and opening.span == @extent
    }
  }
}

pub fn timbers(framing: Framing) -> List<Timber> {
  claim every timber: Timber { result.has(timber) == timber.is_in(framing) }

  openings = framing.openings
  framing.joists.map(joist => Timber { x: joist.x, side: :on_line, extent: joist.run.extent })
    + openings.map(opening => Timber { x: opening.notch.x.from, side: :left, extent: opening.span })
    + openings.map(opening => Timber { x: opening.notch.x.to, side: :right, extent: opening.span })
}
