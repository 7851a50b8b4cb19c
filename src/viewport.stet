// Which part of the site is on the screen, and how large it's drawn.
import ./geometry { Point, Rect }

// Inches to a column. A row has twice as many, since a cell is about twice as tall as it's wide.
const scales: List<Int> = [1, 2, 3, 4, 5, 6, 8, 12, 16, 24, 48, 96, 192]

// The columns and rows that are kept around the drawing for its dimensions.
const side_margin = 6
const end_margin = 1

pub type Viewport {
  size: (Int, Int) = (0, 0),
  // The site's origin is in this cell.
  origin: (Int, Int) = (0, 0),
  pub readonly scale: Int = 4,
  is_zoomed_by_user: Bool = false,
}

pub fn Viewport.new() -> Viewport { Viewport {} }

pub fn Viewport.cell(self, point: Point) -> (Int, Int) {
  (
    @origin.0 + (point.x + @scale / 2).floor_div(@scale),
    @origin.1 + (point.y + @scale).floor_div(2 * @scale),
  )
}

pub fn Viewport.point(self, column: Int, row: Int) -> Point {
  Point { x: (column - @origin.0) * @scale, y: (row - @origin.1) * 2 * @scale }
}

// Keeps the cursor in sight, and the whole drawing too unless the user has zoomed. It moves only
// when it has to, so it can be called for every frame.
pub fn Viewport.follow(edit self, size: (Int, Int), drawing: Rect, cursor: Point) {
  is_resized = size != @size
  @size = size
  corners = [drawing.near_corner(), drawing.far_corner()]
  is_all_shown = corners.all(corner => @shows(corner, end_margin)) and @shows(cursor, 0)
  if not @is_zoomed_by_user and (is_resized or not is_all_shown) { @fit(drawing.including(cursor)) }

  (column, row) = @cell(cursor)
  @origin.0 += max(min(column, size.0 - 1), 0) - column
  @origin.1 += max(min(row, size.1 - 1), 0) - row
}

pub fn Viewport.zoom_in(edit self, around: Point) {
  if scales.last_where(scale => scale < @scale) is some(scale) { @zoom_to(scale, around) }
}

pub fn Viewport.zoom_out(edit self, around: Point) {
  if scales.first_where(scale => scale > @scale) is some(scale) { @zoom_to(scale, around) }
}

fn Viewport.zoom_to(edit self, scale: Int, around: Point) {
  before = @cell(around)
  (@scale, @is_zoomed_by_user) = (scale, true)
  @place(around, before)
}

fn Viewport.shows(self, point: Point, margin: Int) -> Bool {
  (column, row) = @cell(point)
  margin <= column < @size.0 - margin and margin <= row < @size.1 - margin
}

fn Viewport.fit(edit self, drawing: Rect) {
  (columns, rows) = (@size.0 - 2 * side_margin - 2, @size.1 - 2 * end_margin - 2)
  fitting = scales.first_where(
    scale => drawing.x.length() <= columns * scale and drawing.y.length() <= rows * 2 * scale
  )
  @scale = fitting else scales[scales.size - 1]
  @place(Point { x: drawing.middle().x, y: drawing.y.from }, (@size.0 / 2, end_margin))
}

fn Viewport.place(edit self, point: Point, cell: (Int, Int)) {
  (column, row) = @cell(point)
  @origin = (@origin.0 + cell.0 - column, @origin.1 + cell.1 - row)
}
