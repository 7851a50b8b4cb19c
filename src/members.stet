// Breaks a framing into single pieces of lumber. The plans draw this list and the lumber list buys
// for it, so the two can't disagree.
part member_rules

import ./design { Design }
import ./framing { Beam, Framing, Joist, bears_at }
import ./geometry { Interval, Row, Segment }
import ./materials { Materials, Section }
import ./opening { Opening }
import ./run { Run }
import ./stagger
import ./stairs
import ./timber { Timber, ply_offset }

pub table Role | letter: Str | label: Str {
  ledger       | "L"         | "ledger"
  joist        | "J"         | "joist"
  rim          | "R"         | "rim"
  stair_header | "H"         | "header"
  notch_header | "N"         | "notch header"
  trimmer      | "T"         | "trimmer"
  beam         | "B"         | "beam"
  post         | "P"         | "post"
}

const header_plies = 2

// The plies of a beam or a notch header are separate members, which share its center line, and a
// trimmer shares its joist's. A post's line is a single point.
pub data Member {
  role: Role,
  number: Int,
  section: Section,
  line: Segment,
  // Where it lies beside that line, as for a Timber.
  offset: Int = 0,
  length: Int,
}

pub fn Member.mark(self) -> Text { "{@role.letter}{@number}" }

pub fn list(design: Design, framing: Framing) -> List<Member> {
  claim draws_all_of(result, framing)
  claim every member in result { member.is_as_chosen(design.materials) }
  claim marks_differ(result)
  claim joists_rest_on_two(result)
  claim beams_rest_on_two(result)
  claim splices_are_over_posts(result)
  claim plies_fill(result, framing.beams, design.materials.beam.plies)
  claim adds_no_post(result, framing.beams)
  claim draws_headers(result, framing.openings) and draws_trimmers(result, framing.openings)
  claim headers_hang_from_trimmers(result) and trimmers_double_and_rest(result)

  (chosen, longest) = (design.materials, design.materials.longest_stock())
  ledgers = numbered(:ledger, chosen, centered(ledger_lines(framing, longest)))
  joists = numbered(:joist, chosen, centered(joist_lines(framing, longest)))
  rims = numbered(:rim, chosen, centered(rim_lines(framing, longest)))
  stair_headers =
    numbered(:stair_header, chosen, centered(stair_header_lines(design, framing, longest)))
  notch_headers = numbered(:notch_header, chosen, notch_header_plies(framing))
  trimmers = numbered(:trimmer, chosen, trimmer_pieces(framing))
  beams = beam_members(framing, chosen, longest)
  posts = numbered(:post, chosen, centered(post_lines(framing)))
  spec joist_level = ledgers + joists + rims + stair_headers + notch_headers + trimmers
  proof others_fill_no_ply(joist_level, beams, posts, framing.beams, chosen.beam.plies)
  members = ledgers + joists + rims + stair_headers + notch_headers + trimmers + beams + posts

  prove every joist in framing.joists {
    every y: Int {
      if joist.run.extent.has(y) { has_joist(members, joist.x, y) }
    }
  }

  prove every beam in framing.beams {
    every x in beam.run.supports { has_post(members, x, beam.y) }
  }

  prove every x: Int {
    every y: Int {
      if bears_at(framing.ledgers, framing.beams, x, y) { has_bearer(members, x, y) }
    }
  }

  proof pieces_are_held_up(members, framing)
  members
}

fn centered(lines: [Segment]) -> List<Timber> {
  claim every piece in result { lines.has(piece.line) }
  claim every line in lines {
    any piece in result { piece.line == line }
  }

  lines.map(line => Timber { line })
}

fn numbered(role: Role, chosen: Materials, pieces: [Timber]) -> List<Member> {
  claim every member in result {
    member.role == role and any piece in pieces { member.line == piece.line }
  }

  claim result.size == pieces.size and every i, member in result {
    member.line == pieces[i].line and member.offset == pieces[i].offset
  }

  claim every piece in pieces {
    any member in result { member.line == piece.line }
  }

  claim every member in result { member.is_as_chosen(chosen) }
  claim marks_differ(result)

  section = match role {
    :ledger | :joist | :rim | :stair_header | :notch_header | :trimmer => chosen.joist.section
    :beam => chosen.beam.section
    :post => chosen.post.section
  }

  List.filled_by(pieces.size, index => {
    Timber { line, offset } = pieces[index]
    length = if role is :post { chosen.post_length } else { line.length() }
    Member { role, number: index + 1, section, line, offset, length }
  })
}

fn joist_lines(framing: Framing, longest: Int) -> List<Segment> {
  claim every line in result {
    any joist in framing.joists { is_joist_piece(line, joist) }
  }

  claim every joist in framing.joists {
    every y: Int {
      if joist.run.extent.has(y) {
        any line in result { runs_through(line, joist.x, y) }
      }
    }
  }

  framing.joists.flat_map(joist => joist_pieces(joist, longest))
}

fn joist_pieces(joist: Joist, longest: Int) -> List<Segment> {
  claim every line in result { is_joist_piece(line, joist) }
  claim every y: Int {
    if joist.run.extent.has(y) {
      any line in result { runs_through(line, joist.x, y) }
    }
  }

  joist.run.pieces(longest).map(piece => Segment.at_x(joist.x, piece.from, piece.to))
}

fn beam_members(framing: Framing, chosen: Materials, longest: Int) -> List<Member> {
  claim every member in result {
    member.role is :beam
      and member.is_as_chosen(chosen)
      and any beam in framing.beams { is_beam_piece(member.line, beam) }
  }

  claim every beam in framing.beams {
    every x: Int {
      if beam.run.extent.has(x) {
        any member in result { crosses(member.line, x, beam.y) }
      }
    }
  }

  claim plies_fill(result, framing.beams, chosen.beam.plies)
  claim marks_differ(result)

  numbered(:beam, chosen, beam_pieces(framing, chosen.beam.plies, longest))
}

fn beam_pieces(framing: Framing, plies: Int, longest: Int) -> List<Timber> {
  require plies > 0

  claim every piece in result {
    any beam in framing.beams { is_beam_piece(piece.line, beam) }
  }

  claim every beam in framing.beams {
    every x: Int {
      if beam.run.extent.has(x) {
        any piece in result { crosses(piece.line, x, beam.y) }
      }
    }
  }

  claim pieces_fill(result, framing.beams, plies)

  var pieces = List<Timber>()
  for done, beam in framing.beams {
    invariant pieces_fill(pieces, framing.beams[..done], plies)

    pieces.append(lapped_pieces(beam, plies, longest))
  }

  pieces
}

// Returns them from left to right, and from the wall outward where they start together.
fn lapped_pieces(beam: Beam, plies: Int, longest: Int) -> List<Timber> {
  require plies > 0

  claim every piece in result { is_beam_piece(piece.line, beam) }
  claim every x: Int {
    if beam.run.extent.has(x) {
      any piece in result { crosses(piece.line, x, beam.y) }
    }
  }

  claim pieces_fill(result, [beam], plies)

  first = beam.run.pieces(longest)
  second = stagger.second_ply(beam.run, first, longest)
  var pieces = List<Timber>()
  for ply in 0..plies {
    invariant every offset: Int {
      every x: Int {
        every y: Int {
          times_laid(pieces, offset, x, y)
            == if is_a_ply(offset, plies)
                and offset + 3 * (plies - 1) < 6 * ply
                and has_inch([beam], x, y) {
                  1
                } else {
                  0
                }
        }
      }
    }

    invariant every x: Int {
      if ply > 0 and beam.run.extent.has(x) {
        any piece in pieces { crosses(piece.line, x, beam.y) }
      }
    }

    pieces.append(in_ply(if ply == 1 { second } else { first }, ply_offset(ply, plies), beam.y))
  }

  pieces.sorted_by(piece => piece.line.from.x)
}

fn in_ply(pieces: [Interval], offset: Int, y: Int) -> List<Timber> {
  claim every other: Int {
    every x: Int {
      every out: Int {
        times_laid(result, other, x, out)
          == if other == offset and out == y { run.times_covered(pieces, x) } else { 0 }
      }
    }
  }

  pieces.map(piece => Timber { line: Segment.at_y(y, piece.from, piece.to), offset })
}

fn post_lines(framing: Framing) -> List<Segment> {
  claim every line in result {
    any beam in framing.beams { beam.y == line.from.y and beam.run.supports.has(line.from.x) }
  }

  claim every beam in framing.beams {
    every x in beam.run.supports {
      any line in result { line.from.x == x and line.from.y == beam.y }
    }
  }

  framing.posts().map(post => Segment { from: post, to: post })
}

fn ledger_lines(framing: Framing, longest: Int) -> List<Segment> {
  claim every ledger in framing.ledgers {
    every x: Int {
      if ledger.along.has(x) {
        any line in result { crosses(line, x, 0) }
      }
    }
  }

  framing.ledgers.flat_map(row => ledger_pieces(row, framing, longest))
}

fn stair_header_lines(design: Design, framing: Framing, longest: Int) -> List<Segment> {
  design.rects_of(:stairs)
    .flat_map(rect => stairs.header_lines(rect, framing.bays))
    .flat_map(line => edge_pieces(line, framing, longest))
}

fn trimmer_pieces(framing: Framing) -> List<Timber> {
  claim every line: Segment {
    (any piece in result { piece.line == line })
      == any opening in framing.openings { is_trimmer_of(line, opening) }
  }

  framing.openings.flat_map(opening => opening.trimmers())
}

fn notch_header_plies(framing: Framing) -> List<Timber> {
  claim every line: Segment {
    (any ply in result { ply.line == line })
      == any opening in framing.openings { is_header_of(line, opening) }
  }

  notch_header_lines(framing).flat_map(line => plies_along(line, header_plies))
}

fn notch_header_lines(framing: Framing) -> List<Segment> {
  claim every line: Segment {
    result.has(line) == any opening in framing.openings { is_header_of(line, opening) }
  }

  framing.notch_headers().map(row => row.line())
}

fn plies_along(line: Segment, plies: Int) -> List<Timber> {
  require plies > 0

  claim result.size > 0 and every ply in result { ply.line == line }

  List.filled_by(plies, ply => Timber { line, offset: ply_offset(ply, plies) })
}

// A rim caps the ends of the joists everywhere but at the wall and at a boxed notch.
fn rim_lines(framing: Framing, longest: Int) -> List<Segment> {
  near = framing.bays.filter(bay => bay.y.from > 0).map(bay => Row { y: bay.y.from, along: bay.x })
  far = framing.bays.map(bay => Row { y: bay.y.to, along: bay.x })
  (rows, headers) =
    (geometry.merged_rows(near) + geometry.merged_rows(far), framing.notch_headers())
  rows
    .filter(row => not headers.has(row))
    .flat_map(row => edge_pieces(row.line(), framing, longest))
}

// A ledger's joints go between joists, clear of their hangers. Two that are an inch apart have no
// whole inch between them.
fn ledger_pieces(ledger: Row, framing: Framing, longest: Int) -> List<Segment> {
  claim every x: Int {
    if ledger.along.has(x) {
      any line in result { crosses(line, x, 0) }
    }
  }

  hung = joists_meeting(ledger, framing)
  var gaps = List<Int>()
  for i in 1..hung.size {
    half = (hung[i] - hung[i - 1]) / 2
    if half > 0 { gaps.push(hung[i - 1] + half) }
  }

  split(ledger.along, gaps, longest).map(piece => Segment.at_y(0, piece.from, piece.to))
}

// A rim or a stair header is jointed only where a joist or a beam meets it.
fn edge_pieces(line: Segment, framing: Framing, longest: Int) -> List<Segment> {
  if line.is_along_wall() {
    row = Row { y: line.from.y, along: Interval { from: line.from.x, to: line.to.x } }
    pieces = split(row.along, joists_meeting(row, framing), longest)
    return pieces.map(piece => Segment.at_y(row.y, piece.from, piece.to))
  }

  (x, depth) = (line.from.x, Interval { from: line.from.y, to: line.to.y })
  beneath = framing.beams.filter(beam => beam.run.extent.has(x) and depth.has(beam.y))
  split(depth, beneath.map(beam => beam.y), longest)
    .map(piece => Segment.at_x(x, piece.from, piece.to))
}

fn joists_meeting(row: Row, framing: Framing) -> List<Int> {
  framing.joists
    .filter(joist => row.along.has(joist.x) and joist.run.extent.has(row.y))
    .map(joist => joist.x)
}

fn split(extent: Interval, joints: [Int], longest: Int) -> List<Interval> {
  claim every at: Int {
    if extent.has(at) {
      any piece in result { piece.has(at) }
    }
  }

  var board = Run.new(extent, extent.from, extent.to)
  for joint in joints { board.add_support(joint) }
  board.pieces(longest)
}
