// What goes on each layer of a plan, whether it's drawn on the screen or in a file.
import ./design { Design }
import ./geometry { Point, Segment }
import ./inches
import ./members { Role }

pub type Layer = deck | joists | beams | posts | dimensions

pub table layer_of(role: Role) -> Layer {
  :ledger or :joist or :rim or :header => :joists
  :beam                                => :beams
  :post                                => :posts
}

// The length of a side, to be written beside its middle. `outward` is one inch long.
pub data Dimension { text: Text, middle: Point, outward: Point }

pub fn dimensions(design: Design) -> List<Dimension> {
  corners = design.outline?.corners else return []
  turn = (corners[corners.size - 1].x - corners[0].x).sign()
  List.filled_by(corners.size - 1, i => {
    side = Segment.between(corners[i], corners[i + 1])
    heading = corners[i + 1].minus(corners[i])
    outward = Point { x: -heading.y.sign() * turn, y: heading.x.sign() * turn }
    Dimension { text: inches.show(side.length()), middle: side.middle(), outward }
  })
}
