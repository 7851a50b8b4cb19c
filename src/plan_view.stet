// The main screen: the plan, and beside it the layers, the faults and the lumber.
import extra/term_ui as ui
import extra/tui { Frame, Style }
import ./app { App }
import ./drawing
import ./geometry { Point }
import ./inches
import ./layers { Layer }
import ./mouse
import ./plan { Plan }
import ./plan_keys

const sidebar_width = 26
pub const heading_style = Style { bold: true }

pub fn show(edit app: App) {
  ui.row(height: :fill, gap: 1, () => {
    ui.column(width: :fill, () => plan_area(edit app))
    ui.column(width: :fixed(sidebar_width), () => sidebar(app))
  })
}

fn plan_area(edit app: App) {
  ui.on_event(event => {
    :mouse(action) = event else return false
    mouse.handle(edit app, action) catch refusal { app.notice = refusal.reason }
    true
  })

  ui.canvas((edit frame) => draw_plan(edit app, edit frame))
}

fn draw_plan(edit app: App, edit frame: Frame) {
  (plan, cursor, lines) = (app.editor.plan, app.editor.cursor, app.editor.tool_lines())

  // If the view moved during a drag, the mouse would be over somewhere else.
  if app.button is :up {
    app.viewport.follow((frame.columns, frame.rows), plan.design.bounds(), cursor)
  }

  drawing.draw(edit frame, app.viewport, plan.value, app.layers, lines)
  frame.cursor = app.viewport.cell(cursor)
}

fn sidebar(app: App) {
  plan = app.editor.plan.value
  for layer in Layer.all {
    is_shown = app.layers.has(layer)
    tick = if is_shown { "●" } else { "○" }
    ui.label("{tick} {plan_keys.layer_key(layer)} {layer.name}", style: Style { dim: not is_shown })
  }

  if plan.members.is_empty() { return }
  ui.separator()
  if plan.design.is_by_hand { ui.label("Posts placed by hand") }
  if plan.uses_sample() {
    ui.label("Sample spans: t for yours", style: Style { color: :yellow })
  }

  findings(plan)
  ui.separator()
  for line in plan.lumber.purchases() { ui.label(line.label()) }
}

fn findings(plan: Plan) {
  if not plan.faults.any(fault => fault.is_beyond_table()) {
    ui.label("Within the table", style: Style { color: :green })
  }

  for finding in plan.findings() {
    color = if finding.is_beyond_table { drawing.beyond_table_color } else { drawing.warning_color }
    ui.text(finding.text, style: Style { color })
  }
}

// Says where the cursor is, and what the tool has done or what's under it.
pub fn status(app: App) -> Text {
  editor = app.editor
  place = "{inches.show(editor.cursor.x)} along, {inches.show(editor.cursor.y)} out"
  match editor.tool {
    :tracing(pen) if pen.sides().last() is some(side) =>
      "{place}   this side {inches.show(side.length())}"
    :tracing(_) => place
    :sizing(kind, corner) => "{place}   {kind.name} {extents(editor.cursor.minus(corner))}"
    :dragging(held) => "{place}   moved {extents(editor.cursor.minus(held.at))}"
    :idle => "{place}   {member_near(editor.plan.value, editor.cursor, app.reach())}"
  }
}

fn extents(offset: Point) -> Text {
  "{inches.show(offset.x.abs())} x {inches.show(offset.y.abs())}"
}

// Where members cross, this names the lowest: a post before its beam, a beam before a joist. Of a
// beam, it names the ply nearest the wall.
fn member_near(plan: Plan, cursor: Point, reach: Int) -> Text {
  near = plan.members.filter(member => member.line.nearest(cursor).distance(cursor) <= reach)
  member = near.min_by(member => {
    ply = if member.role is :beam { member.offset } else { 0 }
    (member.line.nearest(cursor).distance(cursor), -Int(member.role), ply)
  }) else return ""

  "{member.role.label} {member.mark()}, {member.section.label} x {inches.show(member.length)}"
}
