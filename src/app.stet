// The state of the interface.
import ./design { Design }
import ./editor { Editor, Refusal }
import ./geometry { Point }
import ./inches
import ./layers { Layer }
import ./table_form { Field }
import ./viewport { Viewport }

pub type Screen = plan | span_table | lumber_list | help

// This is only what the button is doing. The editor's tool says what's being dragged, by the mouse
// or by the keys. Each point is the middle of the cell where the button was pressed.
pub type MouseButton =
  | up
  | pressed(Point)
  // There's a point only if this very press picked something up.
  | moved(grabbed_at: Point?)

pub data App {
  editor: Editor,
  screen: Screen = :plan,
  field: Field = table_form.rows[0].fields[0],
  viewport: Viewport = Viewport.new(),
  layers: List<Layer> = Layer.all,
  button: MouseButton = :up,
  // A length that the user is typing.
  typed: Text = "",
  // Shown until the next key.
  notice: Text = "",
  wants_export: Bool = false,
  save_failure: Text? = none,
}

pub fn App.new(design: Design) -> App { App { editor: Editor.new(design) } }

// How near the cursor has to be to take hold of something: a row of the screen, or half a step.
pub fn App.reach(self) -> Int { max(2 * @viewport.scale, inches.foot / 2) }

// A screen's key also leads back from it.
pub fn App.switch_to(edit self, screen: Screen) {
  @editor.check_idle()
  @screen = if @screen == screen { :plan } else { screen }
}

pub fn App.undo(edit self) {
  if @editor.undo_changes_drawing() { @check_plan_shown() }
  @editor.undo()
}

pub fn App.redo(edit self) {
  if @editor.redo_changes_drawing() { @check_plan_shown() }
  @editor.redo()
}

// The drawing is never changed while it's out of sight.
fn App.check_plan_shown(self) {
  if @screen is not :plan {
    fail Refusal { reason: "That would change the drawing, so go back to the plan first." }
  }
}

pub fn App.toggle(edit self, layer: Layer) {
  @layers = Layer.all.filter(other => @layers.has(other) != (other == layer))
}

pub fn App.take_typed_length(edit self) -> Int {
  typed = replace(edit @typed, "")
  inches.parse(typed) else fail Refusal { reason: "{typed} isn't a length. Try 12, 12'6 or 8\"." }
}
