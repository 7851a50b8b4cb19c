// Splices a beam's second ply away from its first, so that the two are lapped like bricks.
import ./geometry { Interval }
import ./inches { foot }
import ./run { Run }

const least_lap = 2 * foot

// Pieces that run from the start of the beam to `end`, and how many of them end at a splice of the
// first ply.
data Way { end: Int, pieces: List<Interval>, shared: Int }

// Cuts the ply that lies beside the pieces `first`. It shares as few of their splices as the posts
// allow, and then has as few pieces as it can. In a tie, its splices are as far left as can be.
pub fn second_ply(run: Run, first: [Interval], longest: Int) -> List<Interval> {
  splices = first[1..].map(piece => piece.from)

  // A splice over an end post would leave the overhang on that post alone.
  posts = run.supports[1..run.supports.size - 1].filter(
    post => splices.has(post) or splices.all(splice => (post - splice).abs() >= least_lap)
  )

  // These are the best ways to each of the places so far, from left to right.
  var ways: List<Way> = [Way { end: run.extent.from, pieces: [], shared: 0 }]
  for to in posts + [run.extent.to] {
    // A piece of the first ply will do even if it's too long, since no post could shorten it.
    beside = first.first_where(piece => piece.to == to)?.from
    best = ways
        .filter(way => to - way.end <= longest or way.end == beside)
        .min_by(way => (way.shared, way.pieces.size))
      else continue
    ways.push(Way {
      end: to,
      pieces: best.pieces + [Interval { from: best.end, to }],
      shared: if splices.has(to) { best.shared + 1 } else { best.shared },
    })
  }

  whole = ways.last_where(way => way.end == run.extent.to)
    else panic("the first ply's own pieces are a way")
  whole.pieces
}
