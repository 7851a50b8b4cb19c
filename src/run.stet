// A run is a straight line of lumber and the places where it's held up: a joist on its ledger and
// beams, or a beam on its posts. The rules about spans and splices are the same for both.
import ./geometry { Interval }

// What the span table allows a run.
pub data Limits { span: Int, overhang: Int } where span > 0 and overhang >= 0

pub type Run { pub readonly extent: Interval, pub readonly supports: List<Int> }
  // It rests on at least two supports, which are apart from each other and under it.
  claim @supports.size >= 2
  claim every j in 0..@supports.size {
    every i in 0..j { @supports[i] < @supports[j] }
  }
  claim every support in @supports { @extent.from <= support <= @extent.to }

pub fn Run.new(extent: Interval, first: Int, last: Int) -> Run {
  proved require extent.from <= first < last <= extent.to

  Run { extent, supports: [first, last] }
}

pub fn Run.add_support(edit self, at: Int) {
  require @extent.has(at)

  claim @extent == old @extent
  claim every place: Int {
    @supports.has(place) == (place == at or (old @supports).has(place))
  }

  if @supports.has(at) { return }
  @supports.insert(@supports.find_where(support => support > at) else @supports.size, at)
}

// Makes one run of two that are in line and touch.
pub fn Run.join(edit self, other: Run) {
  claim @extent == (old @extent).hull(other.extent)
  claim every place: Int {
    @supports.has(place) == (other.supports.has(place) or (old @supports).has(place))
  }

  @extent = @extent.hull(other.extent)
  for support in other.supports { @add_support(support) }
}

// Whether `load` is the span or overhang on each side of this support, added up.
pub spec fn Run.bears_with(self, support: Int, load: Int) -> Bool {
  any i in 0..@supports.size {
    before = if i == 0 { @extent.from } else { @supports[i - 1] }
    after = if i == @supports.size - 1 { @extent.to } else { @supports[i + 1] }
    @supports[i] == support and load == (support - before) + (after - support)
  }
}

// Returns the length of the run between the supports or ends on either side of this support.
pub fn Run.load_on(self, support: Int) -> Int? {
  claim every load: Int { (result == load) == @bears_with(support, load) }

  index = try @supports.find(support)
  (@supports.get(index + 1) else @extent.to) - (@supports.get(index - 1) else @extent.from)
}

pub type ReachKind = span | overhang

// A stretch of a run with nothing under it.
pub data Reach { kind: ReachKind, from: Int, to: Int, allowed: Int }

// Returns the overhang at each end, which may have no length, and the spans between them.
fn Run.reaches(self, limits: Limits) -> List<Reach> {
  List.filled_by(@supports.size + 1, i => @reach_before(i, limits))
}

fn Run.reach_before(self, index: Int, limits: Limits) -> Reach {
  require 0 <= index <= @supports.size

  from = if index == 0 { @extent.from } else { @supports[index - 1] }
  to = if index == @supports.size { @extent.to } else { @supports[index] }
  if 0 < index < @supports.size {
    Reach { kind: :span, from, to, allowed: limits.span }
  } else {
    Reach { kind: :overhang, from, to, allowed: limits.overhang }
  }
}

spec fn reports(reaches: [Reach], from: Int, to: Int) -> Bool {
  any reach in reaches { reach.from == from and reach.to == to }
}

// Whether this is a whole span or a whole overhang of the run, and is longer than one may be.
pub spec fn Run.is_beyond(self, from: Int, to: Int, span: Int, overhang: Int) -> Bool {
  is_span = any i in 1..@supports.size { @supports[i - 1] == from and @supports[i] == to }
  is_overhang = (from == @extent.from and @supports.first() == to)
    or (@supports.last() == from and to == @extent.to)
  (is_span and to - from > span) or (is_overhang and to - from > overhang)
}

// Returns the spans and overhangs that are beyond the table.
pub fn Run.overreaches(self, limits: Limits) -> List<Reach> {
  // None is missed, and there's no false alarm.
  claim every from: Int {
    every to: Int {
      reports(result, from, to) == @is_beyond(from, to, limits.span, limits.overhang)
    }
  }

  @reaches(limits).filter(reach => reach.to - reach.from > reach.allowed)
}

spec fn rests_on_two(piece: Interval, supports: [Int]) -> Bool {
  any i in 1..supports.size { piece.from <= supports[i - 1] and supports[i] <= piece.to }
}

// A board can lie here: it's on two supports, and ends only over a support or where the run does.
pub spec fn Run.is_piece(self, from: Int, to: Int) -> Bool {
  (from == @extent.from or @supports.has(from))
    and (to == @extent.to or @supports.has(to))
    and any first in @supports {
      any second in @supports { from <= first < second <= to }
    }
}

// How many of the pieces take in the inch that starts here.
pub spec fn times_covered(pieces: [Interval], at: Int) -> Int {
  pieces.count(piece => piece.from <= at < piece.to)
}

// The pieces fill this stretch with no gap and no overlap, and don't go beyond it.
pub spec fn fill(pieces: [Interval], from: Int, to: Int) -> Bool {
  every at: Int {
    times_covered(pieces, at) == if from <= at < to { 1 } else { 0 }
  }
}

// Divides the run into pieces that are no longer than `longest`, as far as its supports allow.
pub fn Run.pieces(self, longest: Int) -> List<Interval> {
  require longest > 0

  // The pieces make up the whole run, end to end, and meet only over supports.
  claim result.size > 0
    and result[0].from == @extent.from
    and result[result.size - 1].to == @extent.to
  claim every i in 1..result.size {
    result[i - 1].to == result[i].from and @supports.has(result[i].from)
  }

  // A splice never leaves a piece balanced on one support.
  claim every piece in result { rests_on_two(piece, @supports) }

  // The same, in the forms that callers use.
  claim every piece in result { @is_piece(piece.from, piece.to) }
  claim fill(result, @extent.from, @extent.to)
  claim every at: Int {
    if @extent.has(at) {
      any piece in result { piece.has(at) }
    }
  }

  var pieces = List<Interval>(), from = @extent.from, first_support = 0
  while @extent.to - from > longest and first_support + 2 < @supports.size {
    invariant fill(pieces, @extent.from, from)
    invariant every at: Int {
      if @extent.from <= at < from {
        any piece in pieces { piece.has(at) }
      }
    }

    joint = @next_joint(from, first_support, longest)
    pieces.push(Interval { from, to: @supports[joint] })
    from = @supports[joint]
    first_support = joint
  }

  pieces.push(Interval { from, to: @extent.to })
  pieces
}

// Chooses the support that ends a piece, aiming for pieces of equal length so that the last one
// isn't a stub.
fn Run.next_joint(self, from: Int, first_support: Int, longest: Int) -> Int {
  require 0 <= first_support < @supports.size - 2

  claim first_support < result < @supports.size - 1

  rest = @extent.to - from
  target = from + rest / rest.ceil_div(longest)
  var joint = first_support + 1
  while joint + 2 < @supports.size
      and @supports[joint + 1] - from <= longest
      and @supports[joint + 1] - target <= target - @supports[joint] {
    joint += 1
  }

  joint
}
