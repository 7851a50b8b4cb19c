import random
import ./samples { run_of }

// Returns the splices of the first ply, and those of the second.
fn splices_of(run: Run, longest: Int) -> (List<Int>, List<Int>) {
  first = run.pieces(longest)
  second = second_ply(run, first, longest)
  (first[1..].map(piece => piece.from), second[1..].map(piece => piece.from))
}

test "a lap of 2 feet will do, and an inch less won't" {
  expect splices_of(run_of(200, [10, 100, 124, 190]), 192) == ([100], [124])
  expect splices_of(run_of(200, [10, 76, 100, 190]), 192) == ([100], [76])
  expect splices_of(run_of(200, [10, 77, 100, 123, 190]), 192) == ([100], [100])
}

test "a piece may be as long as the stock, and no longer" {
  expect splices_of(run_of(240, [10, 120, 192, 230]), 192) == ([120], [192])
  expect splices_of(run_of(240, [10, 120, 193, 230]), 192) == ([120], [120])
}

test "the second ply takes another piece sooner than share a splice" {
  expect splices_of(run_of(384, [18, 105, 192, 279, 366]), 192) == ([192], [105, 279])
}

test "in a tie, the splices go as far left as they can" {
  expect splices_of(run_of(240, [10, 60, 90, 120, 180, 230]), 192) == ([120], [60])
}

test "a beam in one piece stays so, even if no stock is that long" {
  expect splices_of(run_of(192, [10, 60, 120, 182]), 192) == ([], [])
  expect splices_of(run_of(300, [100, 200]), 192) == ([], [])
}

test "an overhang isn't cut off at its post to stagger a splice" {
  expect splices_of(run_of(200, [18, 100, 182]), 192) == ([100], [100])
}

test "a span that's longer than the stock is the same piece in both plies, and the rest is lapped" {
  expect splices_of(run_of(460, [10, 220, 300, 380, 450]), 192) == ([220, 380], [220, 300])
}

// Tries every set of posts to splice over. Each is scored by the splices that it shares with the
// first ply, and then by its size.
fn best_splices(run: Run, longest: Int) -> List<List<Int>> {
  (first, posts) = (run.pieces(longest), run.supports)
  taken = first[1..].map(piece => piece.from)
  var choices: List<List<Int>> = [[]]
  for post in posts.filter(post => run.extent.from < post < run.extent.to) {
    if taken.has(post) or not taken.any(splice => splice - 24 < post < splice + 24) {
      choices.append(choices.map(choice => choice + [post]))
    }
  }

  var scored = List<((Int, Int), List<Int>)>()
  for choice in choices {
    ends = [run.extent.from] + choice + [run.extent.to]
    pieces = List.filled_by(ends.size - 1, i => Interval { from: ends[i], to: ends[i + 1] })
    if pieces.all(piece => posts.count(post => piece.has(post)) >= 2)
        and pieces.all(piece => piece.length() <= longest or first.has(piece)) {
      scored.push(((choice.count(splice => taken.has(splice)), choice.size), choice))
    }
  }

  best = scored.map(((score, _)) => score).min()
  scored.filter(((score, _)) => score == best).map(((_, choice)) => choice)
}

test "no choice of posts is better, and none that ties has a splice farther left" (seed: u32) {
  var rng = random.new(seed), posts: List<Int> = [max(rng.between(-6, 24), 0)]
  for _ in 0..rng.between(1, 10) {
    gap = [1, 23, 24, 48, 48, 96, rng.between(1, 100), rng.between(1, 200)][rng.below(8)]
    posts.push(posts[posts.size - 1] + gap)
  }

  run = run_of(posts[posts.size - 1] + max(rng.between(-6, 24), 0), posts)
  longest = each(96, 144, 192, 288)
  (found, ties) = (splices_of(run, longest).1, best_splices(run, longest))
  expect ties.has(found)
  for tie in ties {
    for i, splice in tie { expect found[i] <= splice }
  }
}
