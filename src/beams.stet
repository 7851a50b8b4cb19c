// Joins the bays' supports into ledgers and beams, and puts posts under the beams.
part of framing

// Returns the lines of the ledgers and beams. One that reaches a slim bay from both sides carries
// on through it.
fn bearing_rows(framed: [FramedBay], slim_bays: [Rect]) -> List<Row> {
  claim every x: Int {
    every y: Int {
      if needs_bearing(framed, x, y) { geometry.is_on_a_row(result, x, y) }
    }
  }

  claim every x: Int {
    every y: Int {
      if geometry.is_on_a_row(result, x, y) {
        needs_bearing(framed, x, y) or any bay in slim_bays { bay.x.from < x < bay.x.to }
      }
    }
  }

  claim geometry.are_apart(result)

  needed = needed_rows(framed)
  geometry.merged_rows(needed + slim_bays.flat_map(bay => bridges(bay, needed)))
}

fn needed_rows(framed: [FramedBay]) -> List<Row> {
  claim every x: Int {
    every y: Int {
      geometry.is_on_a_row(result, x, y) == needs_bearing(framed, x, y)
    }
  }

  framed.flat_map(bay => bay.run.supports.map(y => Row { y, along: bay.width }))
}

fn bridges(bay: Rect, rows: [Row]) -> List<Row> {
  claim every bridge in result {
    bridge.along == bay.x
      and geometry.is_on_a_row(rows, bay.x.from, bridge.y)
      and geometry.is_on_a_row(rows, bay.x.to, bridge.y)
  }

  rows
    .filter(left => left.along.to == bay.x.from and bay.y.has(left.y))
    .filter(left => rows.any(right => right.y == left.y and right.along.from == bay.x.to))
    .map(left => Row { y: left.y, along: bay.x })
}

fn lay_beam(design: Design, row: Row, joists: [Joist]) -> Beam {
  claim result.y == row.y and result.run.extent == row.along
  claim result.has_load_of(joists)
  claim every held in design.held {
    every x in held.posts {
      if held.row.y == row.y and row.along.has(x) { result.run.supports.has(x) }
    }
  }

  loads =
    joists.filter_map(joist => if row.along.has(joist.x) { joist.run.load_on(row.y) } else { none })
  load = loads.max() else panic("a beam is only laid under a joist")
  request = Request {
    extent: row.along,
    limits: design.spans.beam_limits(design.materials, load),
    longest_stock: design.materials.longest_stock(),
    held: design.held_posts(row),
    is_by_hand: design.is_by_hand,
  }

  Beam { y: row.y, run: request.lay(), load }
}
