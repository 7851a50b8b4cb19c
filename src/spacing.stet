// Decides where the supports of one run go. It places both the beams under a bay's joists and the
// posts under a beam.
import ./geometry { Interval }
import ./run { Limits, Run }

pub data Request {
  extent: Interval,
  limits: Limits,
  longest_stock: Int,
  // Supports that have to be there, such as the ledger or a post that the user has placed.
  fixed: List<Int> = [],
  // Places to use where they'll do, so that beams line up from one bay to the next.
  preferred: List<Int> = [],
  // A run that's laid by hand gets supports added only until it has two.
  is_by_hand: Bool = false,
} where longest_stock > 0

pub fn Request.lay(self) -> Run {
  require @fixed.all(at => @extent.has(at))

  claim result.extent == @extent
  claim every at in @fixed { result.supports.has(at) }

  (near, far) = @end_places()
  var run = @on_two_supports(near, far)
  for at in @fixed { run.add_support(at) }
  if @is_by_hand { return run }

  // A support that's been dragged a short way in is still the end one. Otherwise another would
  // spring up in the very place that the user was avoiding.
  elbow_room = @working_span() / 3
  if run.supports[0] - near > elbow_room { run.add_support(near) }
  if far - run.supports[run.supports.size - 1] > elbow_room { run.add_support(far) }

  outer = run.supports
  for i in 1..outer.size {
    for at in @places_between(outer[i - 1], outer[i]) { run.add_support(at) }
  }

  run
}

fn Request.on_two_supports(self, near: Int, far: Int) -> Run {
  require @fixed.all(at => @extent.has(at))
  proved require @extent.from <= near < far <= @extent.to

  first = @fixed.min() else return Run.new(@extent, near, far)
  if @fixed.max() is some(last) and first < last { return Run.new(@extent, first, last) }
  if first - near > far - first {
    Run.new(@extent, near, first)
  } else {
    Run.new(@extent, first, far)
  }
}

// An overhang has to be short beside the span behind it, whatever the table allows.
fn Request.longest_overhang(self) -> Int {
  min(min(@limits.overhang, @limits.span / 4), min(@extent.length(), @longest_stock) / 6)
}

// One board has to cover a span and its overhangs, so short stock means closer supports.
fn Request.working_span(self) -> Int { min(@limits.span, @longest_stock - 2 * @longest_overhang()) }

// Returns where the end supports go if nothing is fixed near them. They use half of the longest
// overhang, which leaves room to drag them, unless using more saves a support.
fn Request.end_places(self) -> (Int, Int) {
  claim @extent.from <= result.0 < result.1 <= @extent.to

  longest = @longest_overhang()
  free_ends = if @fixed.has(@extent.from) { 1 } else { 2 }
  spans = (@extent.length() - free_ends * longest).ceil_div(@working_span())
  needed = (@extent.length() - spans * @working_span()).ceil_div(free_ends)
  overhang = max(needed, longest / 2)
  least = max(needed, 0)
  (
    @choose(@extent.from + overhang, @extent.from + least, @extent.from + longest),
    @choose(@extent.to - overhang, @extent.to - longest, @extent.to - least),
  )
}

// Returns the fewest supports that bring the gap between two others within the table.
fn Request.places_between(self, first: Int, last: Int) -> List<Int> {
  span = @working_span()
  var places = List<Int>(), at = first
  for spans_left in reverse 2..=(last - first).ceil_div(span) {
    at = @choose(at + (last - at) / spans_left, last - (spans_left - 1) * span, at + span)
    places.push(at)
  }

  places
}

fn Request.choose(self, ideal: Int, lowest: Int, highest: Int) -> Int {
  @preferred.filter(at => lowest <= at <= highest).min_by(at => (at - ideal).abs()) else ideal
}
