// The user's own table of how far joists, beams, headers and trimmers may reach.
import ./geometry { site_reach }
import ./inches { foot }
import ./materials { BeamSize, JoistSize, Materials, Spacing }
import ./run { Limits }

pub const shortest_span = 2 * foot

pub type Span = Int where shortest_span <= it <= site_reach
pub type Overhang = Int where 0 <= it <= site_reach
pub type Length = Int where 0 <= it <= site_reach

// There's a span for each Spacing.
pub data JoistRow { spans: [Span; 3], overhang: Overhang }

// The longest header and the longest trimmer around a boxed notch.
pub data BoxRow { header: Length, trimmer: Length }

// There's a span for each of `load_columns`, and a last one for any greater load.
pub data BeamRow { spans: [Span; 9], overhang: Overhang }

// A beam's load is the length of joist that bears on it: the span or overhang on each side, added
// up.
pub const load_columns: List<Int> = [6, 8, 10, 12, 14, 16, 18, 24].map(feet => feet * foot)

pub type Column = Int where 0 <= it <= 8

// A place in the table. `header` is a notch's, and keeps that name since saved jobs have it.
pub type Figure =
  | joist_span(JoistSize, Spacing)
  | joist_overhang(JoistSize)
  | header(JoistSize)
  | trimmer(JoistSize)
  | beam_span(BeamSize, Column)
  | beam_overhang(BeamSize)

// There's a row for each JoistSize and each BeamSize.
pub data SpanTable {
  joists: [JoistRow; 4],
  beams: [BeamRow; 6],
  // By JoistSize. These are the samples, which a job that was saved without them gets too.
  boxes: [BoxRow; 4] = [
    BoxRow { header: 36, trimmer: 96 },
    BoxRow { header: 48, trimmer: 132 },
    BoxRow { header: 60, trimmer: 156 },
    BoxRow { header: 72, trimmer: 180 },
  ],
  // The figures that the user has entered at the sample's own length. One that differs from the
  // sample needs no record to show that it's his.
  confirmed: List<Figure> = [],
}

// These figures are only here to be typed over.
pub const sample = SpanTable {
  joists: [
    JoistRow { spans: [114, 108, 90], overhang: 12 },
    JoistRow { spans: [156, 138, 114], overhang: 24 },
    JoistRow { spans: [192, 168, 132], overhang: 30 },
    JoistRow { spans: [216, 198, 162], overhang: 36 },
  ],
  beams: [
    BeamRow { spans: [102, 90, 78, 72, 66, 60, 57, 48, 39], overhang: 12 },
    BeamRow { spans: [120, 108, 96, 87, 81, 75, 72, 60, 48], overhang: 18 },
    BeamRow { spans: [144, 126, 111, 102, 96, 90, 84, 72, 57], overhang: 18 },
    BeamRow { spans: [129, 114, 102, 93, 84, 78, 75, 63, 51], overhang: 18 },
    BeamRow { spans: [156, 135, 120, 108, 102, 93, 90, 75, 63], overhang: 21 },
    BeamRow { spans: [180, 159, 141, 129, 120, 111, 105, 90, 72], overhang: 24 },
  ],
}

pub fn SpanTable.length(self, figure: Figure) -> Int {
  match figure {
    :joist_span(size, spacing) => @joists[Int(size)].spans[Int(spacing)]
    :joist_overhang(size) => @joists[Int(size)].overhang
    :header(size) => @boxes[Int(size)].header
    :trimmer(size) => @boxes[Int(size)].trimmer
    :beam_span(size, column) => @beams[Int(size)].spans[column]
    :beam_overhang(size) => @beams[Int(size)].overhang
  }
}

pub fn SpanTable.is_sample(self, figure: Figure) -> Bool {
  @length(figure) == sample.length(figure) and not @confirmed.has(figure)
}

pub fn SpanTable.has_own_figure(self) -> Bool { self != sample }

pub fn Figure.least_length(self) -> Int {
  if self is :joist_span(_, _) | :beam_span(_, _) { shortest_span } else { 0 }
}

pub fn SpanTable.enter(edit self, figure: Figure, length: Int) {
  require figure.least_length() <= length <= site_reach

  // It's the user's now, whatever its length, and no other figure is touched.
  claim @length(figure) == length and not @is_sample(figure)
  claim every other: Figure {
    if other != figure {
      @length(other) == (old self).length(other)
        and @is_sample(other) == (old self).is_sample(other)
    }
  }

  match figure {
    :joist_span(size, spacing) => @joists[Int(size)].spans[Int(spacing)] = length
    :joist_overhang(size) => @joists[Int(size)].overhang = length
    :header(size) => @boxes[Int(size)].header = length
    :trimmer(size) => @boxes[Int(size)].trimmer = length
    :beam_span(size, column) => @beams[Int(size)].spans[column] = length
    :beam_overhang(size) => @beams[Int(size)].overhang = length
  }

  if length == sample.length(figure) { @confirmed.push_unique(figure) }
}

pub fn SpanTable.joist_limits(self, chosen: Materials) -> Limits {
  row = @joists[Int(chosen.joist)]
  Limits { span: row.spans[Int(chosen.spacing)], overhang: row.overhang }
}

// The first column whose heading is at least the load. The headings are written out again here, so
// that a slip in `load_columns` breaks a proof.
pub spec fn column_for(load: Int) -> Int {
  claim 0 <= result <= 8

  if load <= 72 {
    0
  } else if load <= 216 {
    (load - 72).ceil_div(24)
  } else if load <= 288 {
    7
  } else {
    8
  }
}

// A load between two columns is read from the heavier one.
pub fn column_of(load: Int) -> Column {
  claim result == column_for(load)

  load_columns.count(column => column < load)
}

pub fn SpanTable.beam_limits(self, chosen: Materials, load: Int) -> Limits {
  claim result.span == @beams[Int(chosen.beam)].spans[column_for(load)]
  claim result.overhang == @beams[Int(chosen.beam)].overhang

  row = @beams[Int(chosen.beam)]
  Limits { span: row.spans[column_of(load)], overhang: row.overhang }
}

test "a joist's limits come from its size and spacing" {
  expect sample.joist_limits(Materials {}) == Limits { span: 138, overhang: 24 }
  expect sample.joist_limits(Materials { joist: :two_by_twelve, spacing: :twelve }).span == 216
}

test "a beam's load is rounded up to a column" {
  spans = [1, 72, 73, 288, 289].map(load => sample.beam_limits(Materials {}, load).span)
  expect spans == [120, 120, 108, 60, 48]
}
