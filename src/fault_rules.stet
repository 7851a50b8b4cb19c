// The terms in which the claims on a list of faults are written. None of this is run.
part of faults

pub spec fn marks_red(faults: [Fault], line: Segment) -> Bool {
  any fault in faults { fault.is_beyond_table() and fault.places.has(:line(line)) }
}

// So `marks_red` accounts for all that's red.
pub spec fn is_red_only_on_lines(faults: [Fault]) -> Bool {
  every fault in faults {
    if fault.is_beyond_table() { fault.places.size == 1 and fault.places[0] is :line(_) }
  }
}

spec fn is_long_joist(joist: Joist, line: Segment, design: Design) -> Bool {
  row = design.spans.joists[Int(design.materials.joist)]
  line.from.x == joist.x
    and line.to.x == joist.x
    and joist.run.is_beyond(
      line.from.y,
      line.to.y,
      row.spans[Int(design.materials.spacing)],
      row.overhang,
    )
}

spec fn is_long_beam(beam: Beam, line: Segment, design: Design) -> Bool {
  row = design.spans.beams[Int(design.materials.beam)]
  line.from.y == beam.y
    and line.to.y == beam.y
    and beam.run.is_beyond(line.from.x, line.to.x, row.spans[column_for(beam.load)], row.overhang)
}

spec fn is_long_in_box(opening: Opening, line: Segment, design: Design) -> Bool {
  row = design.spans.boxes[Int(design.materials.joist)]
  (is_header_of(line, opening) and line.to.x - line.from.x > row.header)
    or (is_trimmer_of(line, opening) and line.to.y - line.from.y > row.trimmer)
}

// Whether the line is a span, an overhang, a notch header or a trimmer that's longer than the
// design's own table allows.
pub spec fn exceeds_table(line: Segment, design: Design, framing: Framing) -> Bool {
  (any joist in framing.joists { is_long_joist(joist, line, design) })
    or (any beam in framing.beams { is_long_beam(beam, line, design) })
    or any opening in framing.openings { is_long_in_box(opening, line, design) }
}

// Each post that reaches past the wall has a fault on it.
pub spec fn marks_posts_in_wall(faults: [Fault], beams: [Beam], width: Int) -> Bool {
  every beam in beams {
    every x in beam.run.supports {
      if 2 * beam.y < width {
        any fault in faults {
          fault.problem is :post_in_wall and fault.places.has(:line(Segment.at_y(beam.y, x, x)))
        }
      }
    }
  }
}

spec fn is_on_both(fault: Fault, beam: Beam, other: Beam) -> Bool {
  from = max(beam.run.extent.from, other.run.extent.from)
  to = min(beam.run.extent.to, other.run.extent.to)
  fault.problem is :beams_overlap
    and fault.places.has(:line(Segment.at_y(beam.y, from, to)))
    and fault.places.has(:line(Segment.at_y(other.y, from, to)))
}

// If two beams take up some of the same room, there's a fault on both. Each ply widens a beam by 3
// quarter inches on each side.
spec fn marks_overlap(faults: [Fault], a: Beam, b: Beam, plies: Int) -> Bool {
  if 4 * max(a.y, b.y) - 3 * plies < 4 * min(a.y, b.y) + 3 * plies
      and max(a.run.extent.from, b.run.extent.from) < min(a.run.extent.to, b.run.extent.to) {
    any fault in faults { is_on_both(fault, a, b) }
  } else {
    true
  }
}

pub spec fn marks_overlapping_beams(faults: [Fault], beams: [Beam], plies: Int) -> Bool {
  every j in 0..beams.size {
    every i in 0..j { marks_overlap(faults, beams[j], beams[i], plies) }
  }
}

// How far a joist's or a trimmer's left face is along the wall, in quarter inches. It's 6 thick.
spec fn left_face(timber: Timber) -> Int { 4 * timber.line.from.x + timber.offset - 3 }

spec fn marks_part(fault: Fault, timber: Timber, from: Int, to: Int) -> Bool {
  part = Timber { line: Segment.at_x(timber.line.from.x, from, to), offset: timber.offset }
  fault.problem is :joists_clash(_, _) and fault.places.has(:timber(part))
}

// If the two take up some of the same room, there's a fault on both, along all that they share.
spec fn marks_clash(faults: [Fault], a: Timber, b: Timber) -> Bool {
  (from, to) = (max(a.line.from.y, b.line.from.y), min(a.line.to.y, b.line.to.y))
  if a != b and from < to and left_face(a) < left_face(b) + 6 and left_face(b) < left_face(a) + 6 {
    any fault in faults {
      marks_part(fault, a, from, to) and marks_part(fault, b, from, to)
    }
  } else {
    true
  }
}

pub spec fn marks_clashing_joists(faults: [Fault], framing: Framing) -> Bool {
  every a: Timber {
    every b: Timber {
      if a.is_in(framing) and b.is_in(framing) { marks_clash(faults, a, b) }
    }
  }
}
