// What goes on each layer of a plan, whether it's drawn on the screen or in a file.
import ./design { Design }
import ./geometry { Point, Segment }
import ./inches
import ./members { Role }

pub type Layer = deck | joists | beams | posts | dimensions

pub table layer_of(role: Role) -> Layer {
  :ledger or :joist or :rim or :stair_header or :notch_header or :trimmer => :joists
  :beam => :beams
  :post => :posts
}

// The length of a side, to be written beside a point on it. `outward` is one inch long.
pub data Dimension { text: Text, at: Point, outward: Point }

pub fn dimensions(design: Design) -> List<Dimension> {
  corners = design.outline?.corners else return []
  turn = (corners[corners.size - 1].x - corners[0].x).sign()
  List.filled_by(corners.size - 1, i => {
    side = Segment.between(corners[i], corners[i + 1])
    heading = corners[i + 1].minus(corners[i])
    outward = Point { x: -heading.y.sign() * turn, y: heading.x.sign() * turn }
    Dimension { text: inches.show(side.length()), at: clear_place(design, side), outward }
  })
}

// Prefers the middle of a side, but not where the text would be written over the stairs.
fn clear_place(design: Design, side: Segment) -> Point {
  middle = side.middle()
  places = [
    middle,
    Segment { ..side, from: middle }.middle(),
    Segment { ..side, to: middle }.middle(),
  ]
  flights = design.rects_of(:stairs)
  places.first_where(place => flights.all(flight => flight.distance(place) > 2 * inches.foot))
    else middle
}
