import ./samples { run_of }

const limits = Limits { span: 100, overhang: 20 }

fn joints(run: Run, longest: Int) -> List<Int> { run.pieces(longest)[1..].map(piece => piece.from) }

test "the table's own figures are allowed, and an inch more isn't" {
  expect run_of(140, [20, 120]).overreaches(limits).is_empty()
  expect run_of(143, [21, 122]).overreaches(limits) == [
    Reach { kind: :overhang, from: 0, to: 21, allowed: 20 },
    Reach { kind: :span, from: 21, to: 122, allowed: 100 },
    Reach { kind: :overhang, from: 122, to: 143, allowed: 20 },
  ]
}

test "a run that fits the stock isn't spliced" {
  expect joints(run_of(192, [10, 96, 182]), 192).is_empty()
  expect joints(run_of(193, [10, 96, 182]), 192) == [96]
}

test "splices leave even pieces" {
  expect joints(run_of(200, [0, 95, 186, 190]), 192) == [95]
  expect joints(run_of(480, [0, 80, 160, 240, 320, 400, 480]), 192) == [160, 320]
}

test "a run on two supports stays whole, even if no stock is that long" {
  expect joints(run_of(300, [100, 200]), 192).is_empty()
}

test "joined runs keep each support once, in order" {
  var run = run_of(100, [0, 90])
  run.join(run_of(150, [0, 130, 60]))
  expect run.extent.to == 150 and run.supports == [0, 60, 90, 130]
}

test "a piece is too long only if it has no support to be spliced on" (
  inner: List<u8>,
  longest: u8,
) {
  run = run_of(300, [0, 280] + inner.map(at => Int(at)))
  for piece in run.pieces(Int(longest) + 1) {
    expect piece.length() <= Int(longest) + 1 or run.supports.count(at => piece.has(at)) == 2
  }
}
