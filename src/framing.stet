// Lays the joists, beams and posts of a design. Joists run out from the wall, and beams cross
// beneath them. The way in is `frame`, and the parts do these jobs in turn:
// - bays and long_beams decide how far out each rectangle of deck has its beams.
// - joists and beams make whole members of that, and give the beams their posts.
// - boxing chooses which marked notches to box, and boxed_joists fits the joists around them.
// - clearance moves joists out of each other's way.
part bays, long_beams, joists, beams, boxing, boxed_joists, clearance, framing_rules

import ./design { Design, HeldBeam }
import ./geometry { Interval, Point, Rect, Row, Segment }
import ./inches { foot }
import ./opening { CutDeck, Obstacle, Opening, hangs_at, notches_of }
import ./run { Limits, Run }
import ./spacing { Request }
import ./timber { Timber, joists_and_trimmers }

// Its supports are distances from the wall. The one at 0, if it has that, is the ledger.
pub data Joist { x: Int, run: Run }

pub fn Joist.timber(self) -> Timber {
  Timber { line: Segment.at_x(@x, @run.extent.from, @run.extent.to) }
}

// Its supports are its posts, and its load is the most joist that it carries anywhere.
pub data Beam { y: Int, run: Run, load: Int }

pub fn Beam.row(self) -> Row { Row { y: @y, along: @run.extent } }

pub type Framing {
  pub readonly bays: List<Rect>,
  pub readonly ledgers: List<Row>,
  pub readonly joists: List<Joist>,
  pub readonly beams: List<Beam>,
  pub readonly openings: List<Opening> = [],
  pub readonly misfits: List<Misfit> = [],
}
  // A run has two supports or more, and each of a joist's is a ledger, a beam or a header that's
  // really there.
  claim every joist in @joists {
    every y in joist.run.supports {
      bears_at(@ledgers, @beams, joist.x, y) or hangs_at(@openings, joist.x, y)
    }
  }
  // None of those crosses a joist without counting as its support, or else spans would
  // be misjudged and loads left out.
  claim every joist in @joists {
    every y in joist.run.extent.from..=joist.run.extent.to {
      if bears_at(@ledgers, @beams, joist.x, y) or hangs_at(@openings, joist.x, y) {
        joist.run.supports.has(y)
      }
    }
  }
  // Two beams never meet, as that would be a splice with no post under it.
  claim every j in 0..@beams.size {
    every i in 0..j {
      @beams[i].y != @beams[j].y or @beams[i].run.extent.to < @beams[j].run.extent.from
    }
  }
  // Each beam's load is the greatest that any joist puts on it. Boxing a notch changes no beam.
  claim if @openings.is_empty() {
    every beam in @beams { beam.has_load_of(@joists) }
  }
  claim every ledger in @ledgers { ledger.y == 0 }
  // A boxed notch has a joist along each side, from a ledger or a beam before it to one beyond it.
  claim every opening in @openings {
    opening.span.covers(opening.notch.y)
      and opening.rests_on(@ledgers, @beams)
      and runs_along(@joists, opening.notch.x.from, opening.span)
      and runs_along(@joists, opening.notch.x.to, opening.span)
  }
  // Those sides are edges of the deck.
  claim every opening in @openings {
    (any bay in @bays { bay.x.to == opening.notch.x.from })
      and any bay in @bays { bay.x.from == opening.notch.x.to }
  }

pub fn Framing.posts(self) -> List<Point> {
  @beams.flat_map(beam => beam.run.supports.map(x => Point { x, y: beam.y }))
}

pub fn Framing.notch_headers(self) -> List<Row> { @openings.flat_map(opening => opening.headers()) }

pub fn frame(design: Design) -> Framing {
  // A boxed notch leaves every beam and post as if it weren't there.
  claim result.beams == frame_around(design.without_marked(notches_of(result.openings))).beams
  claim result.has_posts_of(design.held)

  frame_and_box(design).with_joists_clear(design.materials.spacing.inches)
}

// Frames the deck with no notch boxed, whatever is marked.
fn frame_around(design: Design) -> Framing {
  claim result.openings.is_empty()
  claim result.has_posts_of(design.held)

  // A held beam goes right across each bay that it enters.
  // - For a bay that lies between two joists, that's only tested.
  claim every held in design.held {
    every bay in result.bays {
      if held.enters(bay) and any joist in result.joists { bay.x.from < joist.x < bay.x.to } {
        every x: Int {
          if bay.x.has(x) { bears_at(result.ledgers, result.beams, x, held.row.y) }
        }
      }
    }
  }

  bays = design.bays()
  lines = joist_positions(bays, design.materials.spacing.inches)
  slim_bays = bays.filter(bay => not needs_beams(bay, bays, lines, design.held))
  framed = frame_bays(design, bays.filter(bay => not slim_bays.has(bay)), slim_bays)
  joists = lines.flat_map(x => joists_at(x, framed))
  rows = bearing_rows(framed, slim_bays)
  prove every joist in joists {
    every y in joist.run.supports { geometry.is_on_a_row(rows, joist.x, y) }
  }

  prove every x in lines {
    every bay in slim_bays { not bay.x.from < x < bay.x.to }
  }

  prove every joist in joists { lines.has(joist.x) }
  prove every joist in joists {
    every y in joist.run.extent.from..=joist.run.extent.to {
      if geometry.is_on_a_row(rows, joist.x, y) { joist.run.supports.has(y) }
    }
  }

  prove every bay in bays {
    if any joist in joists { bay.x.from < joist.x < bay.x.to } {
      not slim_bays.has(bay) and any laid in framed { laid.is_laid_for(bay, design.held) }
    }
  }

  ledgers = rows.filter(row => row.y == 0)
  beam_rows = rows.filter(row => row.y != 0)
  beams = beam_rows.map(row => lay_beam(design, row, joists))
  prove geometry.are_apart(beam_rows)
  prove every i, beam in beams {
    beam.y == beam_rows[i].y and beam.run.extent == beam_rows[i].along
  }

  prove every x: Int {
    every y: Int {
      bears_at(ledgers, beams, x, y) == geometry.is_on_a_row(rows, x, y)
    }
  }

  Framing { bays, ledgers, beams, joists }
}
