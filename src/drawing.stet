// Draws a plan in the terminal's cells.
import extra/tui { Color, Frame, Style }
import ./design { Area }
import ./faults { Fault }
import ./geometry { Point, Rect, Segment }
import ./layers { Dimension, Layer, layer_of }
import ./members { Member }
import ./plan { Plan }
import ./viewport { Viewport }

pub const beyond_table_color = Color.numbered(196)
pub const warning_color = Color.numbered(171)
const ground_color = Color.numbered(233)
const deck_color = Color.numbered(236)
const house_color = Color.numbered(244)
const ink_color = Color.numbered(253)
const joist_color = Color.numbered(180)
const doubled_color = Color.numbered(214)
const beam_color = Color.numbered(75)
const held_color = Color.numbered(48)
const stairs_color = Color.numbered(222)
const tree_color = Color.numbered(71)
const drain_color = Color.numbered(37)

const post_glyph = '■'
const splice_glyph = '◆'

// A cell's thin lines are a set of arms, which is an index into `junctions`.
const left_arm: u8 = 1
const right_arm: u8 = 2
const up_arm: u8 = 4
const down_arm: u8 = 8
const junctions = "·╴╶─╵┘└┴╷┐┌┬│┤├┼".char_list()

type Cell {
  glyph: Char = ' ',
  color: Color = ink_color,
  background: Color = ground_color,
  arms: u8 = 0,
}

type Sheet { view: Viewport, columns: Int, rows: Int, cells: List<Cell> }

// `pen` has the lines that the user is in the middle of drawing.
pub fn draw(edit frame: Frame, view: Viewport, plan: Plan, shown: [Layer], pen: [Segment]) {
  var sheet = Sheet {
    view,
    columns: frame.columns,
    rows: frame.rows,
    cells: List.filled(frame.columns * frame.rows, Cell {}),
  }

  sheet.draw_house()
  if shown.has(:deck) {
    sheet.draw_deck(plan, if shown.has(:joists) { ' ' } else { '·' })
  }

  for member in plan.members {
    if shown.has(layer_of(member.role)) { sheet.draw_member(member) }
  }

  if shown.has(:beams) {
    for splice in plan.beam_splices() { sheet.stamp(splice, splice, splice_glyph, ink_color) }
  }

  if shown.has(:posts) {
    for post in plan.held_posts() {
      sheet.paint(post, post, (edit cell, _, _) => cell.color = held_color)
    }
  }

  for line in pen { sheet.rule(line, held_color) }
  if shown.has(:dimensions) {
    for dimension in layers.dimensions(plan.design) { sheet.draw_dimension(dimension) }
  }

  // Faults belong to no layer, and red goes on last of all, so that nothing can hide it.
  for fault in plan.faults.sorted_by(fault => fault.is_beyond_table()) { sheet.draw_fault(fault) }

  for at, cell in sheet.cells {
    style = Style { color: cell.color, background: cell.background }
    frame.put(at % sheet.columns, at / sheet.columns, "{cell.glyph}", style)
  }
}

fn Sheet.draw_house(edit self) {
  (_, wall) = @view.cell(Point { x: 0, y: 0 })
  @write(0, wall - 1, "▒".repeat(@columns), house_color)
  @write(@columns / 2 - 3, wall - 1, " HOUSE ", house_color)
}

fn Sheet.draw_deck(edit self, plan: Plan, texture: Char) {
  for bay in plan.framing.bays {
    @paint(bay.near_corner(), bay.far_corner(), (edit cell, _, _) => cell.background = deck_color)
    @stamp(bay.near_corner(), bay.far_corner(), texture, house_color)
  }

  for area in plan.design.areas { @draw_area(area) }
}

fn Sheet.draw_area(edit self, area: Area) {
  (near, middle, far) = (area.rect.near_corner(), area.rect.middle(), area.rect.far_corner())
  match area.kind {
    :notch => @stamp(middle, middle, '♣', tree_color)
    :stairs => @stamp(near, far, '≡', stairs_color)
    :drain => @stamp(near, far, '░', drain_color)
  }
}

fn Sheet.draw_member(edit self, member: Member) {
  Segment { from, to } = member.line
  match member.role {
    :ledger | :joist | :rim => @rule(member.line, joist_color)
    :stair_header =>
      @stamp(from, to, if member.line.is_along_wall() { '═' } else { '║' }, stairs_color)
    :notch_header => @stamp(from, to, '═', doubled_color)
    :trimmer => @stamp(from, to, '║', doubled_color)
    :beam => @paint(from, to, (edit cell, _, _) => {
      cell.glyph = if (cell.arms & (up_arm | down_arm)) == 0 { '━' } else { '┿' }
      cell.color = beam_color
    })
    :post => @stamp(from, to, post_glyph, ink_color)
  }
}

fn Sheet.draw_dimension(edit self, dimension: Dimension) {
  (column, row) = @view.cell(dimension.at)
  start = match dimension.outward.x {
    -1 => column - 1 - dimension.text.size
    1 => column + 2
    else => column - dimension.text.size / 2
  }

  @write(start, row + dimension.outward.y, dimension.text, ink_color)
}

// What's beyond the table is dashed as well as red, for a terminal that has no color.
fn Sheet.draw_fault(edit self, fault: Fault) {
  is_red = fault.is_beyond_table()
  for place in fault.places {
    (near, far) = place.corners()
    @paint(near, far, (edit cell, _, _) => {
      cell.color = if is_red { beyond_table_color } else { warning_color }
      if is_red and cell.glyph != post_glyph and cell.glyph != splice_glyph {
        cell.glyph = if near.y == far.y { '╍' } else { '╏' }
      } else if cell.glyph == ' ' {
        cell.glyph = '×'  // Its layer is hidden, and a blank has no color to see.
      }
    })
  }
}

// Draws a thin line, which joins up with those that it meets.
fn Sheet.rule(edit self, line: Segment, color: Color) {
  ((left, top), (right, bottom)) = (@view.cell(line.from), @view.cell(line.to))
  @paint(line.from, line.to, (edit cell, column, row) => {
    if column > left { cell.arms |= left_arm }
    if column < right { cell.arms |= right_arm }
    if row > top { cell.arms |= up_arm }
    if row < bottom { cell.arms |= down_arm }
    (cell.glyph, cell.color) = (junctions[cell.arms], color)
  })
}

fn Sheet.stamp(edit self, near: Point, far: Point, glyph: Char, color: Color) {
  @paint(near, far, (edit cell, _, _) => { (cell.glyph, cell.color) = (glyph, color) })
}

// Calls `change` with each visible cell between two corners, and its column and row.
fn Sheet.paint(edit self, near: Point, far: Point, change: fn(edit Cell, Int, Int)) {
  ((left, top), (right, bottom)) = (@view.cell(near), @view.cell(far))
  for row in max(top, 0)..min(bottom + 1, @rows) {
    for column in max(left, 0)..min(right + 1, @columns) {
      change(edit @cells[row * @columns + column], column, row)
    }
  }
}

fn Sheet.write(edit self, column: Int, row: Int, text: Str, color: Color) {
  for offset, glyph in text.char_list() {
    point = @view.point(column + offset, row)
    @stamp(point, point, glyph, color)
  }
}
