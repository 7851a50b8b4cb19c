// Breaks a framing into single pieces of lumber. The plans draw this list and the lumber list buys
// for it, so the two can't disagree.
import ./design { Design }
import ./framing { Framing }
import ./geometry { Interval, Row, Segment }
import ./materials { Section }
import ./run { Run }
import ./stairs

pub table Role | letter: Str {
  ledger       | "L"
  joist        | "J"
  rim          | "R"
  header       | "H"
  beam         | "B"
  post         | "P"
}

// Each ply of a beam is a member, and they share a line. A post's line is a single point.
pub data Member { role: Role, number: Int, section: Section, line: Segment, length: Int }

pub fn Member.mark(self) -> Text { "{@role.letter}{@number}" }

pub fn list(design: Design, framing: Framing) -> List<Member> {
  chosen = design.materials
  var members = List<Member>()
  for role in Role.all {
    section = match role {
      :ledger | :joist | :rim | :header => chosen.joist.section
      :beam => chosen.beam.section
      :post => chosen.post.section
    }

    for index, line in lines(role, design, framing) {
      length = if role is :post { chosen.post_length } else { line.length() }
      members.push(Member { role, number: index + 1, section, line, length })
    }
  }

  members
}

fn lines(role: Role, design: Design, framing: Framing) -> List<Segment> {
  longest = design.materials.longest_stock()
  match role {
    :ledger => framing.ledgers.flat_map(row => ledger_pieces(row, framing, longest))
    :joist => framing.joists.flat_map(joist => {
      joist.run.pieces(longest).map(piece => Segment.at_x(joist.x, piece.from, piece.to))
    })
    :rim => rim_lines(framing).flat_map(line => edge_pieces(line, framing, longest))
    :header => design.rects_of(:stairs)
      .flat_map(rect => stairs.header_lines(rect, framing.bays))
      .flat_map(line => edge_pieces(line, framing, longest))
    :beam => framing.beams.flat_map(beam => beam.run.pieces(longest).flat_map(piece => {
      List.filled(design.materials.beam.plies, Segment.at_y(beam.y, piece.from, piece.to))
    }))
    :post => framing.posts().map(post => Segment { from: post, to: post })
  }
}

// A rim caps the ends of the joists everywhere but at the wall.
fn rim_lines(framing: Framing) -> List<Segment> {
  near = framing.bays.filter(bay => bay.y.from > 0).map(bay => Row { y: bay.y.from, along: bay.x })
  far = framing.bays.map(bay => Row { y: bay.y.to, along: bay.x })
  rows = geometry.merged_rows(near) + geometry.merged_rows(far)
  rows.map(row => Segment.at_y(row.y, row.along.from, row.along.to))
}

// A ledger's joints go between joists, clear of their hangers.
fn ledger_pieces(ledger: Row, framing: Framing, longest: Int) -> List<Segment> {
  hung = joists_meeting(ledger, framing)
  var gaps = List<Int>()
  for i in 1..hung.size { gaps.push((hung[i - 1] + hung[i]) / 2) }
  split(ledger.along, gaps, longest).map(piece => Segment.at_y(0, piece.from, piece.to))
}

// A rim or a header is jointed only where a joist or a beam meets it.
fn edge_pieces(line: Segment, framing: Framing, longest: Int) -> List<Segment> {
  if line.is_along_wall() {
    row = Row { y: line.from.y, along: Interval { from: line.from.x, to: line.to.x } }
    pieces = split(row.along, joists_meeting(row, framing), longest)
    return pieces.map(piece => Segment.at_y(row.y, piece.from, piece.to))
  }

  (x, depth) = (line.from.x, Interval { from: line.from.y, to: line.to.y })
  beneath = framing.beams.filter(beam => beam.run.extent.has(x) and depth.has(beam.y))
  split(depth, beneath.map(beam => beam.y), longest)
    .map(piece => Segment.at_x(x, piece.from, piece.to))
}

fn joists_meeting(row: Row, framing: Framing) -> List<Int> {
  framing.joists
    .filter(joist => row.along.has(joist.x) and joist.run.extent.has(row.y))
    .map(joist => joist.x)
}

fn split(extent: Interval, joints: [Int], longest: Int) -> List<Interval> {
  var board = Run.new(extent, extent.from, extent.to)
  for joint in joints { board.add_support(joint) }
  board.pieces(longest)
}
