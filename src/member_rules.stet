// The terms in which the claims on a list of members are written. None of this is run.
part of members

spec fn has_post(members: [Member], x: Int, y: Int) -> Bool {
  any post in members {
    post.role is :post and post.line.from.x == x and post.line.from.y == y
  }
}

// Whether a piece of ledger or beam passes through this place.
spec fn has_bearer(members: [Member], x: Int, y: Int) -> Bool {
  any bearer in members {
    bearer.role is :ledger | :beam and crosses(bearer.line, x, y)
  }
}

spec fn crosses(line: Segment, x: Int, y: Int) -> Bool {
  line.from.y == y and line.to.y == y and line.from.x <= x <= line.to.x
}

pub spec fn joists_rest_on_two(members: [Member]) -> Bool {
  opaque
  every piece in members {
    (from, to) = (piece.line.from, piece.line.to)
    if piece.role is :joist {
      from.x == to.x and any near: Int {
        any far: Int {
          from.y <= near < far <= to.y
            and has_bearer(members, from.x, near)
            and has_bearer(members, from.x, far)
        }
      }
    }
  }
}

pub spec fn beams_rest_on_two(members: [Member]) -> Bool {
  opaque
  every piece in members {
    (from, to) = (piece.line.from, piece.line.to)
    if piece.role is :beam {
      from.y == to.y and any left: Int {
        any right: Int {
          from.x <= left < right <= to.x
            and has_post(members, left, from.y)
            and has_post(members, right, from.y)
        }
      }
    }
  }
}

pub spec fn splices_are_over_posts(members: [Member]) -> Bool {
  opaque
  every left in members {
    every right in members {
      if left.role is :beam and right.role is :beam and left.line.to == right.line.from {
        has_post(members, left.line.to.x, left.line.to.y)
      }
    }
  }
}

spec fn runs_through(line: Segment, x: Int, y: Int) -> Bool {
  line.from.x == x and line.to.x == x and line.from.y <= y <= line.to.y
}

spec fn has_joist(members: [Member], x: Int, y: Int) -> Bool {
  any piece in members { piece.role is :joist and runs_through(piece.line, x, y) }
}

// No post is left out, and no inch of a joist, a ledger or a beam.
pub spec fn draws_all_of(members: [Member], framing: Framing) -> Bool {
  has_joists = every joist in framing.joists {
    every y: Int {
      if joist.run.extent.has(y) { has_joist(members, joist.x, y) }
    }
  }

  has_bearers = every x: Int {
    every y: Int {
      if bears_at(framing.ledgers, framing.beams, x, y) { has_bearer(members, x, y) }
    }
  }

  has_posts = every beam in framing.beams {
    every x in beam.run.supports { has_post(members, x, beam.y) }
  }

  has_joists and has_bearers and has_posts
}

// It's of the size that was chosen for its role, and is cut as long as it's drawn.
pub spec fn Member.is_as_chosen(self, chosen: Materials) -> Bool {
  drawn = (@line.to.x - @line.from.x).abs() + (@line.to.y - @line.from.y).abs()
  match @role {
    :post => @section == chosen.post.section and @length == chosen.post_length
    :beam => @section == chosen.beam.section and @length == drawn
    else => @section == chosen.joist.section and @length == drawn
  }
}

pub spec fn marks_differ(members: [Member]) -> Bool {
  every j in 0..members.size {
    every i in 0..j {
      members[i].role != members[j].role or members[i].number != members[j].number
    }
  }
}

spec fn is_joist_piece(line: Segment, joist: Joist) -> Bool {
  line.from.x == joist.x and line.to.x == joist.x and joist.run.is_piece(line.from.y, line.to.y)
}

spec fn is_beam_piece(line: Segment, beam: Beam) -> Bool {
  line.from.y == beam.y and line.to.y == beam.y and beam.run.is_piece(line.from.x, line.to.x)
}

proof fn pieces_are_held_up(members: [Member], framing: Framing) {
  require draws_all_of(members, framing)
  require every piece in members {
    if piece.role is :joist {
      any joist in framing.joists { is_joist_piece(piece.line, joist) }
    }
  }

  require every piece in members {
    if piece.role is :beam {
      any beam in framing.beams { is_beam_piece(piece.line, beam) }
    }
  }

  claim joists_rest_on_two(members)
  claim beams_rest_on_two(members)
  claim splices_are_over_posts(members)
}
