// The screen on which the user enters his span table and chooses his lumber.
import extra/term_ui as ui
import extra/tui { Key, Run, Style }
import ./app { App }
import ./inches
import ./materials { JoistSize, BeamSize, Spacing }
import ./plan_keys { heading_of }
import ./plan_view { heading_style }
import ./span_table { load_columns }
import ./table_form { FormRow, sample_mark }

const cell_width = 7

// These columns are wider, to come out under their titles.
const box_cell_width = 9

pub const hint = "Arrows move   type 11'6 or 18\" and Enter to change a figure   Space use it"

pub fn show(app: App) {
  (first_beam, first_other) = (JoistSize.all.size, JoistSize.all.size + BeamSize.all.size)
  ui.label(
    "Longest joist span, by spacing, and longest header and trimmer at a notch",
    style: heading_style,
  )
  column_titles(Spacing.all.map(spacing => "{spacing.inches}\""), " header  trimmer")
  for row in table_form.rows[..first_beam] { form_row(app, row) }

  ui.label("")
  ui.label("Longest beam span, by the length of joist on its two sides", style: heading_style)
  column_titles(load_columns.map(load => inches.show(load)) + ["more"])
  for row in table_form.rows[first_beam..first_other] { form_row(app, row) }

  ui.label("")
  for row in table_form.rows[first_other..] { form_row(app, row) }
  ui.label("")
  ui.label("{sample_mark} marks a sample. Enter your own figure over it, even if it's the same.")
  ui.spacer()
}

fn column_titles(titles: [Text], after_overhang: Str = "") {
  cells = titles.map(title => title.pad_start(cell_width)).join("")
  ui.label(" ".repeat(cell_width) + "{cells} overhang{after_overhang}", style: Style { dim: true })
}

fn form_row(app: App, row: FormRow) {
  cells = row.fields.map(field => {
    is_in_use = field.is_in_use(app.editor.plan.value)
    width = if field is :figure(:header(_) | :trimmer(_)) { box_cell_width } else { cell_width }
    Run {
      text: " {field.text(app.editor.design)}".pad_start(width),
      style: Style {
        color: if is_in_use { :green } else { :usual },
        bold: is_in_use,
        reverse: field == app.field,
      },
    }
  })

  ui.styled_text([Run { text: row.label.pad_end(cell_width) }] + cells, wraps: false)
}

pub fn press(edit app: App, key: Key) {
  if heading_of(key) is some(heading) {
    enter_typed(edit app)
    app.field = app.field.neighbor(heading)
  } else if key is :enter | :char(' ') {
    if app.typed.is_empty() { app.editor.commit(app.field.chosen(app.editor.design)) }
    enter_typed(edit app)
  }
}

fn enter_typed(edit app: App) {
  if app.typed.is_empty() { return }
  length = app.take_typed_length()
  app.editor.commit(app.field.filled(app.editor.design, length))
}
