// A design, with all that follows from it. The screen and the exported files both show a Plan, so
// neither can be out of step with the design.
import ./design { Design }
import ./faults { Fault }
import ./framing { Framing }
import ./geometry { Point, Segment }
import ./lumber { LumberList }
import ./members { Member }
import ./span_table { Figure, column_for, column_of, load_columns }

pub type Plan {
  pub readonly design: Design,
  pub readonly framing: Framing,
  pub readonly members: List<Member>,
  pub readonly lumber: LumberList,
  pub readonly faults: List<Fault>,
}
  // All of the framing is drawn, in this design's lumber, and each member has a mark of its own.
  claim members.draws_all_of(@members, @framing) and members.marks_differ(@members)
  claim members.draws_headers(@members, @framing.openings)
  claim members.draws_trimmers(@members, @framing.openings)
  claim every member in @members { member.is_as_chosen(@design.materials) }
  // Each drawn piece has two drawn supports, and there's a post wherever two pieces of beam meet.
  claim members.joists_rest_on_two(@members) and members.beams_rest_on_two(@members)
  claim members.splices_are_over_posts(@members)
  // Each ply runs the whole length of its beam, and the beams and posts are just those of the
  // framing.
  claim members.plies_fill(@members, @framing.beams, @design.materials.beam.plies)
  claim members.adds_no_post(@members, @framing.beams)
  // Each notch header hangs between two doubled joists, whose trimmers are held up at both ends.
  claim members.headers_hang_from_trimmers(@members) and members.trimmers_double_and_rest(@members)
  // The lumber list is for these very members.
  claim every member: Member {
    @lumber.boards.sum(board => board.cuts.count_of(member))
        + @lumber.special_orders.count_of(member)
      == @members.count_of(member)
  }
  // Its boards are of this design's stock, and no one or two others would do in fewer feet.
  claim every board in @lumber.boards { @design.materials.stock.has(board.length) }
  claim every board in @lumber.boards { board.is_thrifty(@design.materials.stock) }
  // The red faults are just what's beyond this design's table.
  claim every line: Segment {
    faults.marks_red(@faults, line) == faults.exceeds_table(line, @design, @framing)
  }
  claim faults.is_red_only_on_lines(@faults)
  // No post in the wall is missed, no two beams that overlap, and no joists or trimmers that clash.
  claim faults.marks_posts_in_wall(@faults, @framing.beams, @design.materials.post.width)
  claim faults.marks_overlapping_beams(@faults, @framing.beams, @design.materials.beam.plies)
  claim faults.marks_clashing_joists(@faults, @framing)

pub fn Plan.new(take design: Design) -> Plan {
  claim result.design == old design and result.framing == framing.frame(old design)

  framed = framing.frame(design)
  pieces = members.list(design, framed)
  list = lumber.take_off(pieces, design.materials.stock)
  found = faults.beyond_table(design, framed) + faults.warnings(design, framed, list.special_orders)
  Plan { design, framing: framed, members: pieces, lumber: list, faults: found }
}

// Returns the places where one drawn piece of beam ends and another starts.
pub fn Plan.beam_splices(self) -> List<Point> {
  lines = @members.filter(member => member.role is :beam).map(member => member.line)
  Set.of(lines.map(line => line.from)).intersection(Set.of(lines.map(line => line.to))).keys()
}

pub fn Plan.held_posts(self) -> List<Point> {
  @framing.beams.flat_map(beam => @design.held_posts(beam.row()).map(x => Point { x, y: beam.y }))
}

// Until there's a deck, its beams may be read from any column.
pub fn Plan.figures_used(self) -> List<Figure> {
  chosen = @design.materials
  columns = if @framing.beams.is_empty() {
    List.filled_by(load_columns.size + 1, column => column)
  } else {
    @framing.beams.map(beam => Int(column_of(beam.load)))
  }

  var used = columns.map(column => Figure.beam_span(chosen.beam, column)) + [
    Figure.beam_overhang(chosen.beam),
    Figure.joist_span(chosen.joist, chosen.spacing),
    Figure.joist_overhang(chosen.joist),
  ]
  if not @framing.openings.is_empty() {
    used.extend([Figure.header(chosen.joist), Figure.trimmer(chosen.joist)])
  }

  used
}

pub fn Plan.uses_sample(self) -> Bool {
  spec spans = @design.spans
  spec chosen = @design.materials

  // These are the very figures that the red faults go by.
  claim if not @framing.beams.is_empty() {
    result
      == (spans.is_sample(:joist_span(chosen.joist, chosen.spacing))
        or spans.is_sample(:joist_overhang(chosen.joist))
        or spans.is_sample(:beam_overhang(chosen.beam))
        or (not @framing.openings.is_empty()
          and (spans.is_sample(:header(chosen.joist)) or spans.is_sample(:trimmer(chosen.joist))))
        or any beam in @framing.beams {
          spans.is_sample(:beam_span(chosen.beam, column_for(beam.load)))
        })
  }

  @figures_used().any(figure => @design.spans.is_sample(figure))
}

pub data Finding { text: Text, is_beyond_table: Bool }

// Gathers the faults that read alike, as those of a whole bay of joists do.
pub fn Plan.findings(self) -> List<Finding> {
  var counts = Map<Finding, Int>()
  for fault in @faults {
    counts.increment(Finding { text: fault.message(), is_beyond_table: fault.is_beyond_table() })
  }

  counts.map((finding, count) => {
    if count == 1 { finding } else { Finding { ..finding, text: "{finding.text} (x{count})" } }
  })
}
