// The terms in which the claims on a list of members are written. None of this is run.
part of members

spec fn has_post(members: [Member], x: Int, y: Int) -> Bool {
  any post in members {
    post.role is :post and post.line.from.x == x and post.line.from.y == y
  }
}

// Whether a piece of ledger or beam passes through this place.
spec fn has_bearer(members: [Member], x: Int, y: Int) -> Bool {
  any bearer in members {
    bearer.role is :ledger | :beam and crosses(bearer.line, x, y)
  }
}

// A joist may also hang from a notch header, anywhere but at the header's own ends.
spec fn has_support(members: [Member], x: Int, y: Int) -> Bool {
  has_bearer(members, x, y) or any ply in members {
    ply.role is :notch_header and crosses(ply.line, x, y) and ply.line.from.x < x < ply.line.to.x
  }
}

spec fn crosses(line: Segment, x: Int, y: Int) -> Bool {
  line.from.y == y and line.to.y == y and line.from.x <= x <= line.to.x
}

pub spec fn joists_rest_on_two(members: [Member]) -> Bool {
  opaque
  every piece in members {
    (from, to) = (piece.line.from, piece.line.to)
    if piece.role is :joist {
      from.x == to.x and any near: Int {
        any far: Int {
          from.y <= near < far <= to.y
            and has_support(members, from.x, near)
            and has_support(members, from.x, far)
        }
      }
    }
  }
}

pub spec fn beams_rest_on_two(members: [Member]) -> Bool {
  opaque
  every piece in members {
    (from, to) = (piece.line.from, piece.line.to)
    if piece.role is :beam {
      from.y == to.y and any left: Int {
        any right: Int {
          from.x <= left < right <= to.x
            and has_post(members, left, from.y)
            and has_post(members, right, from.y)
        }
      }
    }
  }
}

pub spec fn splices_are_over_posts(members: [Member]) -> Bool {
  opaque
  every left in members {
    every right in members {
      if left.role is :beam and right.role is :beam and left.line.to == right.line.from {
        has_post(members, left.line.to.x, left.line.to.y)
      }
    }
  }
}

// Whether this line takes in the inch along the wall that starts at (x, y).
spec fn spans_inch(line: Segment, x: Int, y: Int) -> Bool {
  line.from.y == y and line.from.x <= x < line.to.x
}

spec fn has_inch(beams: [Beam], x: Int, y: Int) -> Bool {
  any beam in beams {
    beam.y == y and beam.run.extent.from <= x < beam.run.extent.to
  }
}

// Whether a ply belongs at this offset. They're 6 quarter inches apart, and centered on the beam.
spec fn is_a_ply(offset: Int, plies: Int) -> Bool {
  from_first = offset + 3 * (plies - 1)
  0 <= from_first < 6 * plies and from_first % 6 == 0
}

// Each inch of a beam has just one piece in each of its plies, and there's no piece anywhere else.
pub spec fn plies_fill(members: [Member], beams: [Beam], plies: Int) -> Bool {
  opaque
  every offset: Int {
    every x: Int {
      every y: Int {
        members.count(
          piece => piece.role is :beam and piece.offset == offset and spans_inch(piece.line, x, y)
        ) == if is_a_ply(offset, plies) and has_inch(beams, x, y) { 1 } else { 0 }
      }
    }
  }
}

// Each post among the members is one that was framed.
pub spec fn adds_no_post(members: [Member], beams: [Beam]) -> Bool {
  every post in members {
    if post.role is :post {
      any beam in beams {
        beam.y == post.line.from.y and beam.run.supports.has(post.line.from.x)
      }
    }
  }
}

spec fn runs_through(line: Segment, x: Int, y: Int) -> Bool {
  line.from.x == x and line.to.x == x and line.from.y <= y <= line.to.y
}

spec fn has_joist(members: [Member], x: Int, y: Int) -> Bool {
  any piece in members { piece.role is :joist and runs_through(piece.line, x, y) }
}

spec fn has_trimmer(members: [Member], x: Int, y: Int) -> Bool {
  any piece in members { piece.role is :trimmer and runs_through(piece.line, x, y) }
}

pub spec fn headers_hang_from_trimmers(members: [Member]) -> Bool {
  opaque
  every ply in members {
    (from, to) = (ply.line.from, ply.line.to)
    if ply.role is :notch_header {
      from.y == to.y
        and from.x < to.x
        and has_trimmer(members, from.x, from.y)
        and has_trimmer(members, to.x, to.y)
    }
  }
}

// Each has a joist all along it, and a ledger or a beam under both of its ends.
pub spec fn trimmers_double_and_rest(members: [Member]) -> Bool {
  opaque
  every piece in members {
    (from, to) = (piece.line.from, piece.line.to)
    if piece.role is :trimmer {
      from.x == to.x
        and from.y < to.y
        and has_bearer(members, from.x, from.y)
        and has_bearer(members, to.x, to.y)
        and every y: Int {
          if from.y <= y <= to.y { has_joist(members, from.x, y) }
        }
    }
  }
}

pub spec fn is_header_of(line: Segment, opening: Opening) -> Bool {
  line.from.x == opening.notch.x.from
    and line.to.x == opening.notch.x.to
    and line.from.y == line.to.y
    and opening.has_header_at(line.from.y)
}

pub spec fn is_trimmer_of(line: Segment, opening: Opening) -> Bool {
  line.from.x == line.to.x
    and (line.from.x == opening.notch.x.from or line.from.x == opening.notch.x.to)
    and line.from.y == opening.span.from
    and line.to.y == opening.span.to
}

// Whether the members with this role lie on just the lines that the boxed notches call for.
pub spec fn draws_headers(members: [Member], openings: [Opening]) -> Bool {
  every line: Segment {
    (any ply in members { ply.role is :notch_header and ply.line == line })
      == any opening in openings { is_header_of(line, opening) }
  }
}

pub spec fn draws_trimmers(members: [Member], openings: [Opening]) -> Bool {
  every line: Segment {
    (any piece in members { piece.role is :trimmer and piece.line == line })
      == any opening in openings { is_trimmer_of(line, opening) }
  }
}

// No post is left out, and no inch of a joist, a ledger or a beam.
pub spec fn draws_all_of(members: [Member], framing: Framing) -> Bool {
  has_joists = every joist in framing.joists {
    every y: Int {
      if joist.run.extent.has(y) { has_joist(members, joist.x, y) }
    }
  }

  has_bearers = every x: Int {
    every y: Int {
      if bears_at(framing.ledgers, framing.beams, x, y) { has_bearer(members, x, y) }
    }
  }

  has_posts = every beam in framing.beams {
    every x in beam.run.supports { has_post(members, x, beam.y) }
  }

  has_joists and has_bearers and has_posts
}

// It's of the size that was chosen for its role, and is cut as long as it's drawn.
pub spec fn Member.is_as_chosen(self, chosen: Materials) -> Bool {
  drawn = (@line.to.x - @line.from.x).abs() + (@line.to.y - @line.from.y).abs()
  match @role {
    :post => @section == chosen.post.section and @length == chosen.post_length
    :beam => @section == chosen.beam.section and @length == drawn
    else => @section == chosen.joist.section and @length == drawn
  }
}

pub spec fn marks_differ(members: [Member]) -> Bool {
  every j in 0..members.size {
    every i in 0..j {
      members[i].role != members[j].role or members[i].number != members[j].number
    }
  }
}

spec fn is_joist_piece(line: Segment, joist: Joist) -> Bool {
  line.from.x == joist.x and line.to.x == joist.x and joist.run.is_piece(line.from.y, line.to.y)
}

spec fn times_laid(pieces: [Timber], offset: Int, x: Int, y: Int) -> Int {
  pieces.count(piece => piece.offset == offset and spans_inch(piece.line, x, y))
}

spec fn pieces_fill(pieces: [Timber], beams: [Beam], plies: Int) -> Bool {
  every offset: Int {
    every x: Int {
      every y: Int {
        times_laid(pieces, offset, x, y)
          == if is_a_ply(offset, plies) and has_inch(beams, x, y) { 1 } else { 0 }
      }
    }
  }
}

proof fn others_fill_no_ply(
  before: [Member],
  members: [Member],
  after: [Member],
  beams: [Beam],
  plies: Int,
) {
  require plies_fill(members, beams, plies)
  require every member in before + after { member.role is not :beam }

  claim plies_fill(before + members + after, beams, plies)
}

spec fn is_beam_piece(line: Segment, beam: Beam) -> Bool {
  line.from.y == beam.y and line.to.y == beam.y and beam.run.is_piece(line.from.x, line.to.x)
}

proof fn pieces_are_held_up(members: [Member], framing: Framing) {
  require draws_all_of(members, framing)
  require draws_headers(members, framing.openings) and draws_trimmers(members, framing.openings)
  require every piece in members {
    if piece.role is :joist {
      any joist in framing.joists { is_joist_piece(piece.line, joist) }
    }
  }

  require every piece in members {
    if piece.role is :beam {
      any beam in framing.beams { is_beam_piece(piece.line, beam) }
    }
  }

  claim joists_rest_on_two(members)
  claim beams_rest_on_two(members)
  claim splices_are_over_posts(members)
  claim headers_hang_from_trimmers(members)
  claim trimmers_double_and_rest(members)

  prove every opening in framing.openings {
    every y: Int {
      if opening.has_header_at(y) {
        line = Segment.at_y(y, opening.notch.x.from, opening.notch.x.to)
        is_header_of(line, opening)
          and any ply in members { ply.role is :notch_header and ply.line == line }
      }
    }
  }

  prove every joist in framing.joists {
    every y in joist.run.supports { has_support(members, joist.x, y) }
  }

  prove every opening in framing.openings {
    every x in [opening.notch.x.from, opening.notch.x.to] {
      line = Segment.at_x(x, opening.span.from, opening.span.to)
      is_trimmer_of(line, opening)
        and any piece in members { piece.role is :trimmer and piece.line == line }
    }
  }
}
