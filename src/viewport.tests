import ./samples { at, rect }

test "the drawing is as large as fits, and zooming keeps the cursor's cell" {
  var view = Viewport.new()
  view.follow((80, 24), rect(0, 0, 192, 144), at(96, 72))
  expect view.scale == 4 and view.cell(at(96, 72)) == (40, 10) and view.point(40, 10) == at(96, 72)
  view.zoom_in(at(96, 72))
  view.follow((80, 24), rect(0, 0, 192, 144), at(96, 72))
  expect view.scale == 3 and view.cell(at(96, 72)) == (40, 10)
}

test "the cursor is always in sight, and the view settles at once" (
  columns: u8,
  rows: u8,
  x: i16,
  y: u16,
  is_zoomed: Bool,
) {
  var view = Viewport.new()
  if is_zoomed { view.zoom_out(at(0, 0)) }
  size = (Int(columns) + 1, Int(rows) + 1)
  view.follow(size, rect(0, 0, 192, 144), at(x, y))
  expect view.shows(at(x, y), 0)
  before = view
  view.follow(size, rect(0, 0, 192, 144), at(x, y))
  expect view == before
}
