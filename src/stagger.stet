// Splices a beam's second ply away from its first, so that the two are lapped like bricks.
import ./geometry { Interval }
import ./inches { foot }
import ./run { Run, fill }

const least_lap = 2 * foot

// A splice here is at least 2 feet from each one in the first ply, or else is one of those.
spec fn may_splice(at: Int, first: [Interval]) -> Bool {
  (every piece in first[1..] { at <= piece.from - 24 or piece.from + 24 <= at })
    or any piece in first[1..] { piece.from == at }
}

spec fn may_lie_beside(piece: Interval, first: [Interval], run: Run, longest: Int) -> Bool {
  run.is_piece(piece.from, piece.to)
    and (piece.to - piece.from <= longest or first.has(piece))
    and (piece.to == run.extent.to or may_splice(piece.to, first))
}

// A way to cut the ply as far as `end`, and how many of its pieces end where one of the first ply's
// does.
type Way { start: Int, end: Int, pieces: List<Interval> = [], shared: Int = 0 }
  claim @start <= @end and fill(@pieces, @start, @end)

fn Way.extended(self, to: Int, is_shared: Bool) -> Way {
  piece = Interval { from: @end, to }
  Way { start: @start, end: to, pieces: @pieces + [piece], shared: @shared + Int(is_shared) }
}

// Cuts the ply that lies beside the pieces `first`. It shares as few of their splices as the posts
// allow, and then has as few pieces as it can. In a tie, its splices are as far left as can be.
pub fn second_ply(run: Run, first: [Interval], longest: Int) -> List<Interval> {
  require first.size > 0

  claim fill(result, run.extent.from, run.extent.to)
  claim every piece in result { may_lie_beside(piece, first, run, longest) }

  (start, ends) = (run.extent.from, piece_ends(run, first))

  // These are the best ways to each of the ends so far, from left to right.
  var ways: List<Way> = [Way { start, end: start }]
  for done, to in ends {
    invariant every way in ways {
      way.start == start and (way.end == start or ends[..done].has(way.end))
    }

    invariant every way in ways {
      every piece in way.pieces { may_lie_beside(piece, first, run, longest) }
    }

    ways.push(best_way(ways, to, first, longest) else continue)
  }

  whole = ways.last_where(way => way.end == run.extent.to)
    else panic("the first ply's own pieces are a way")
  whole.pieces
}

// Returns the places where a piece of the second ply may end, from left to right.
fn piece_ends(run: Run, first: [Interval]) -> List<Int> {
  require first.size > 0

  claim every end in result { end == run.extent.to or may_splice(end, first) }
  claim every end in result { run.is_piece(run.extent.from, end) }
  claim every j in 0..result.size {
    every i in 0..j { run.is_piece(result[i], result[j]) }
  }

  splices = first[1..].map(piece => piece.from)

  // A splice over an end post would leave the overhang on that post alone.
  posts = run.supports[1..run.supports.size - 1].filter(
    post => splices.has(post) or splices.all(splice => (post - splice).abs() >= least_lap)
  )
  posts + [run.extent.to]
}

// Adds a piece that ends at `to` to the best of the ways that are within reach.
fn best_way(ways: [Way], to: Int, first: [Interval], longest: Int) -> Way? {
  claim if result is some(best) {
    best.end == to and any way in ways {
      way.end < to
        and best.start == way.start
        and best.pieces == way.pieces + [Interval { from: way.end, to }]
        and (to - way.end <= longest or first.has(Interval { from: way.end, to }))
    }
  }

  // A piece of the first ply will do even if it's too long, since no post could shorten it.
  beside = first.first_where(piece => piece.to == to)?.from
  near = ways.filter(way => to - way.end <= longest or way.end == beside)
  near.min_by(way => (way.shared, way.pieces.size))?.extended(to, is_shared: beside is not none)
}
