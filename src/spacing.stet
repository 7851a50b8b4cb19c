// Decides where the supports of one run go. It places both the beams under a bay's joists and the
// posts under a beam.
import ./geometry { Interval }
import ./inches { foot }
import ./materials { PostSize }
import ./run { Limits, Run }

const widest_post = PostSize.six_by_six.width

pub data Request {
  extent: Interval,
  limits: Limits,
  longest_stock: Int,
  // If so, the run's very start is supported.
  has_ledger: Bool = false,
  // Supports that the user has placed.
  held: List<Int> = [],
  // Long beams that carry through under the run, wherever they cross it (see long_beams.stet).
  passing: List<Int> = [],
  // Long beams that aren't held, which the run takes whether it needs them or not. If two are too
  // close, the first wins.
  leading: List<Int> = [],
  // Places to use where they'll do, so that beams line up from one bay to the next.
  preferred: List<Int> = [],
  // A run that's laid by hand gets supports added only until it has two.
  is_by_hand: Bool = false,
} where longest_stock > 0

pub fn Request.lay(self) -> Run {
  require @held.all(at => @extent.has(at)) and @passing.all(at => @extent.has(at))

  claim result.extent == @extent
  claim every at in @held { result.supports.has(at) }
  claim if @has_ledger { result.supports.has(@extent.from) }
  claim @is_by_hand or every at in @passing { result.supports.has(at) }

  var (near, far) = @end_places()
  if not @is_by_hand and @passing.min() is some(first) and @passing.max() is some(last) {
    // An end support of the run's own is no use unless it's beyond the passing beams.
    if first <= near { near = @extent.from }
    if far <= last { far = @extent.to }

    if near < last and @can_overhang(@lay_between(near, last), last, @extent.to) { far = last }
    if not @has_ledger
        and first < far
        and @can_overhang(@lay_between(first, far), first, @extent.from) {
      near = first
    }
  }

  @lay_between(near, far)
}

// Whether a passing beam will do as the support for this end of the run.
fn Request.can_overhang(self, run: Run, beam: Int, end: Int) -> Bool {
  overhang = (end - beam).abs()
  behind = run.supports.filter(at => (end - at).abs() > overhang)
  overhang <= min(@limits.overhang, @limits.span / 4)
    and behind.all(at => 2 * overhang <= (beam - at).abs())
    and run.pieces(@longest_stock).all(piece => piece.length() <= @longest_stock)
}

// Lays the run, given the places for its end supports.
fn Request.lay_between(self, near: Int, far: Int) -> Run {
  proved require @held.all(at => @extent.has(at)) and @extent.from <= near < far <= @extent.to

  claim result.extent == @extent
  claim every at in @held { result.supports.has(at) }
  claim if @has_ledger { result.supports.has(near) }
  claim @is_by_hand or every at in @passing { result.supports.has(at) }

  var fixed = copy @held
  if @has_ledger { fixed.push(near) }
  var run = on_two_supports(@extent, fixed, near, far)
  for at in fixed { run.add_support(at) }
  if @is_by_hand { return run }

  for at in @passing { run.add_support(at) }
  places = [near] + @passing.sorted() + [far]
  infill = @infill(places)

  // Holding a support where it already stands mustn't disturb the others.
  if @held.all(at => places.has(at) or infill.has(at)) {
    for at in infill { run.add_support(at) }
  }

  // A beam that's only passing close to an end support mustn't keep the user from dragging that.
  clear = @passing.filter(at => near + foot <= at <= far - foot).sorted()
  inner = clear + @infill([near] + clear + [far])
  if not @stands_in(run.supports[0], near, 1, inner) { run.add_support(near) }
  if not @stands_in(run.supports[run.supports.size - 1], far, -1, inner) { run.add_support(far) }

  for at in @infill(run.supports) { run.add_support(at) }
  run
}

fn on_two_supports(extent: Interval, fixed: [Int], near: Int, far: Int) -> Run {
  proved require fixed.all(at => extent.has(at)) and extent.from <= near < far <= extent.to

  claim result.extent == extent

  first = fixed.min() else return Run.new(extent, near, far)
  if fixed.max() is some(last) and first < last { return Run.new(extent, first, last) }
  if first - near > far - first {
    Run.new(extent, near, first)
  } else {
    Run.new(extent, first, far)
  }
}

// An end support that's been dragged a short way in isn't replaced, or another would spring up in
// the very place that the user was avoiding. One that's nearer an inner place came from there.
fn Request.stands_in(self, support: Int, end: Int, inward: Int, inner: [Int]) -> Bool {
  if @passing.has(support) { return false }  // That's for `can_overhang` to decide.
  distance = (support - end) * inward
  distance <= @working_span() / 3 and inner.all(at => distance < (at - support).abs())
}

// An overhang has to be short beside the span behind it, whatever the table allows.
fn Request.longest_overhang(self) -> Int {
  min(min(@limits.overhang, @limits.span / 4), min(@extent.length(), @longest_stock) / 6)
}

// One board has to cover a span and its overhangs, so short stock means closer supports.
fn Request.working_span(self) -> Int { min(@limits.span, @longest_stock - 2 * @longest_overhang()) }

// Returns where the end supports go if nothing is held near them. They use half of the longest
// overhang, which leaves room to drag them, unless using more saves a support.
fn Request.end_places(self) -> (Int, Int) {
  claim @extent.from <= result.0 < result.1 <= @extent.to

  longest = @longest_overhang()
  free_ends = if @has_ledger { 1 } else { 2 }
  spans = (@extent.length() - free_ends * longest).ceil_div(@working_span())
  needed = (@extent.length() - spans * @working_span()).ceil_div(free_ends)
  overhang = max(needed, longest / 2)
  least = max(needed, 0)
  near = @leading.first_where(at => 0 <= at - @extent.from <= longest)
    else @choose(@extent.from + overhang, @extent.from + least, @extent.from + longest)
  far = @leading.first_where(at => 0 <= @extent.to - at <= longest)
    else @choose(@extent.to - overhang, @extent.to - longest, @extent.to - least)
  (if @has_ledger { @extent.from } else { near }, far)
}

// Returns the leading beams that have room between these supports, and then the fewest others that
// bring the gaps within the table.
fn Request.infill(self, supports: [Int]) -> List<Int> {
  var places = List<Int>(), stops = copy supports
  for at in @leading {
    next = stops.find_where(stop => stop > at) else continue
    if next > 0 and min(at - stops[next - 1], stops[next] - at) >= widest_post {
      stops.insert(next, at)
      places.push(at)
    }
  }

  for i in 1..stops.size { places.append(@places_between(stops[i - 1], stops[i])) }
  places
}

fn Request.places_between(self, first: Int, last: Int) -> List<Int> {
  span = @working_span()
  var places = List<Int>(), at = first
  for spans_left in reverse 2..=(last - first).ceil_div(span) {
    at = @choose(at + (last - at) / spans_left, last - (spans_left - 1) * span, at + span)
    places.push(at)
  }

  places
}

fn Request.choose(self, ideal: Int, lowest: Int, highest: Int) -> Int {
  @preferred.filter(at => lowest <= at <= highest).min_by(at => (at - ideal).abs()) else ideal
}
