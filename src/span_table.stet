// The user's own table of how far joists and beams may reach.
import ./geometry { site_reach }
import ./inches { foot }
import ./materials { Materials }
import ./run { Limits }

pub const shortest_span = 2 * foot

pub type Span = Int where shortest_span <= it <= site_reach
pub type Overhang = Int where 0 <= it <= site_reach

// There's a span for each Spacing.
pub data JoistRow { spans: [Span; 3], overhang: Overhang }

// There's a span for each of `load_columns`, and a last one for any greater load.
pub data BeamRow { spans: [Span; 9], overhang: Overhang }

// A beam's load is the length of joist that bears on it: the span or overhang on each side, added
// up.
pub const load_columns: List<Int> = [6, 8, 10, 12, 14, 16, 18, 24].map(feet => feet * foot)

// There's a row for each JoistSize and each BeamSize.
pub data SpanTable { joists: [JoistRow; 4], beams: [BeamRow; 6] }

// These figures are only here to be typed over. The screen says so while a row that's in use is
// untouched.
pub const sample = SpanTable {
  joists: [
    JoistRow { spans: [114, 108, 90], overhang: 12 },
    JoistRow { spans: [156, 138, 114], overhang: 24 },
    JoistRow { spans: [192, 168, 132], overhang: 30 },
    JoistRow { spans: [216, 198, 162], overhang: 36 },
  ],
  beams: [
    BeamRow { spans: [102, 90, 78, 72, 66, 60, 57, 48, 39], overhang: 12 },
    BeamRow { spans: [120, 108, 96, 87, 81, 75, 72, 60, 48], overhang: 18 },
    BeamRow { spans: [144, 126, 111, 102, 96, 90, 84, 72, 57], overhang: 18 },
    BeamRow { spans: [129, 114, 102, 93, 84, 78, 75, 63, 51], overhang: 18 },
    BeamRow { spans: [156, 135, 120, 108, 102, 93, 90, 75, 63], overhang: 21 },
    BeamRow { spans: [180, 159, 141, 129, 120, 111, 105, 90, 72], overhang: 24 },
  ],
}

pub fn SpanTable.is_sample_for(self, chosen: Materials) -> Bool {
  (joist, beam) = (Int(chosen.joist), Int(chosen.beam))
  @joists[joist] == sample.joists[joist] or @beams[beam] == sample.beams[beam]
}

pub fn SpanTable.joist_limits(self, chosen: Materials) -> Limits {
  row = @joists[Int(chosen.joist)]
  Limits { span: row.spans[Int(chosen.spacing)], overhang: row.overhang }
}

// The first column whose heading is at least the load. The headings are written out again here, so
// that a slip in `load_columns` breaks a proof.
pub spec fn column_for(load: Int) -> Int {
  claim 0 <= result <= 8

  if load <= 72 {
    0
  } else if load <= 216 {
    (load - 72).ceil_div(24)
  } else if load <= 288 {
    7
  } else {
    8
  }
}

// A load between two columns is read from the heavier one.
pub fn SpanTable.beam_limits(self, chosen: Materials, load: Int) -> Limits {
  claim result.span == @beams[Int(chosen.beam)].spans[column_for(load)]
  claim result.overhang == @beams[Int(chosen.beam)].overhang

  row = @beams[Int(chosen.beam)]
  Limits { span: row.spans[load_columns.count(column => column < load)], overhang: row.overhang }
}

test "a joist's limits come from its size and spacing" {
  expect sample.joist_limits(Materials {}) == Limits { span: 138, overhang: 24 }
  expect sample.joist_limits(Materials { joist: :two_by_twelve, spacing: :twelve }).span == 216
}

test "a beam's load is rounded up to a column" {
  spans = [1, 72, 73, 288, 289].map(load => sample.beam_limits(Materials {}, load).span)
  expect spans == [120, 120, 108, 60, 48]
}
