// The cursor, and what the user does to the design with it. This module knows nothing of keys or
// of the screen.
import ./design { Area, AreaKind, Design }
import ./geometry { Point, Rect, Segment, site_reach }
import ./grip { Grip }
import ./inches { foot }
import ./outline
import ./pen { Pen }
import ./plan { Plan }
import ./posts

pub type Tool = idle | tracing(Pen) | sizing(kind: AreaKind, corner: Point) | dragging(Grip)

// Why something can't be done, in words for the user.
pub data Refusal { reason: Text }

pub type Editor {
  // The design as of the last finished change.
  pub readonly design: Design,
  // What's on the screen, which includes the change that's under way.
  pub readonly plan: Frozen<Plan>,
  pub readonly cursor: Point = Point { x: 0, y: 0 },
  pub readonly tool: Tool = :idle,
  past: List<Frozen<Design>> = [],
  undone: List<Frozen<Design>> = [],
}

pub fn Editor.new(design: Design) -> Editor { Editor { design, plan: Frozen.of(Plan.new(design)) } }

// Moves to the next whole foot in this direction.
pub fn Editor.step(edit self, heading: Point) {
  @move_to(Point { x: next_foot(@cursor.x, heading.x), y: next_foot(@cursor.y, heading.y) })
}

fn next_foot(at: Int, direction: Int) -> Int {
  match direction {
    1 => (at.floor_div(foot) + 1) * foot
    -1 => (at.ceil_div(foot) - 1) * foot
    else => at
  }
}

pub fn Editor.move_by(edit self, heading: Point, length: Int) {
  if length > 2 * site_reach { fail off_site() }
  @move_to(@cursor.plus(Point { x: heading.x * length, y: heading.y * length }))
}

fn off_site() -> Refusal {
  Refusal { reason: "The site ends {inches.show(site_reach)} from where you started." }
}

pub fn Editor.move_to(edit self, to: Point) {
  if to.y < 0 { fail Refusal { reason: "The house is in the way." } }
  if not to.is_on_site() { fail off_site() }
  match @tool {
    :idle => {}
    :tracing(pen) => @trace_to(pen, to)
    :sizing(kind, corner) => {
      var drawn = copy @design
      if Rect.between(corner, to) is some(rect) { drawn.areas.push(Area { kind, rect }) }
      @preview(drawn)
    }
    :dragging(held) => @preview(held.dragged(@design, to))
  }

  @cursor = to
}

pub fn Editor.start_outline(edit self) { @trace_to(Pen.new(@cursor.x), @cursor) }

fn Editor.trace_to(edit self, take pen: Pen, to: Point) {
  if not pen.draw_to(to) { fail Refusal { reason: "The outline can't cross itself." } }
  @preview(Design { ..posts.laid_afresh(@design), outline: pen.closed() })
  @tool = :tracing(pen)
  if pen.is_back_at_wall() { @finish() }
}

pub fn Editor.start_area(edit self, kind: AreaKind) { @tool = :sizing(kind, @cursor) }

fn Editor.grip(self, reach: Int) -> Grip {
  Grip.find(@plan.value, @cursor, reach)
    else fail Refusal { reason: "There's nothing here. Tab goes to the next post." }
}

pub fn Editor.grab(edit self, reach: Int) {
  held = @grip(reach)
  (@cursor, @tool) = (held.at, :dragging(held))
}

pub fn Editor.delete(edit self, reach: Int) { @commit(@grip(reach).deleted(@design)) }

// Marks the notch under the cursor to be boxed, or unmarks it.
pub fn Editor.toggle_mark(edit self) {
  @check_idle()
  var areas = copy @design.areas
  index = areas.find_last_where(area => area.kind is :notch and area.rect.has(@cursor))
    else fail Refusal { reason: "Only a notch can be boxed. Put the cursor on one first." }
  areas[index].is_marked = not areas[index].is_marked
  @commit(Design { ..@design, areas })
}

// The post goes under a beam if there's one within reach.
pub fn Editor.add_post(edit self, reach: Int) {
  beams = @plan.framing.beams.filter(
    beam => beam.run.extent.has(@cursor.x) and (beam.y - @cursor.y).abs() <= reach
  )
  post = Point {
    x: @cursor.x,
    y: beams.min_by(beam => (beam.y - @cursor.y).abs())?.y else @cursor.y,
  }

  @commit(posts.added(@design, post) else fail grip.off_deck())
  @cursor = post
}

// Goes through the posts in reading order, and round again from the other end.
pub fn Editor.visit_post(edit self, is_backward: Bool) {
  all = @plan.framing.posts()
  here = (@cursor.y, @cursor.x)
  next = if is_backward {
    all.last_where(post => (post.y, post.x) < here) else all.last()
  } else {
    all.first_where(post => (post.y, post.x) > here) else all.first()
  }

  @cursor = next else fail Refusal { reason: "There are no posts yet." }
}

// Keeps the change that's under way.
pub fn Editor.finish(edit self) {
  if @tool is :tracing(pen) and pen.closed() is none {
    fail Refusal { reason: "Going straight to the wall from here wouldn't make a deck." }
  }

  if @tool is :sizing(_, corner) and Rect.between(corner, @cursor) is none {
    fail Refusal { reason: "Move to the opposite corner first." }
  }

  @commit(copy @plan.design)
}

// A change that's under way looks finished on the screen, but isn't in the design yet. So anything
// that would drop it, or go on without it, calls this first.
pub fn Editor.check_idle(self) {
  if @tool is not :idle {
    fail Refusal { reason: "Finish this first with Enter, or press Esc." }
  }
}

pub fn Editor.cancel(edit self) { @settle_on(@design) }

pub fn Editor.commit(edit self, design: Design) {
  if design != @design {
    @past.push(Frozen.of(@design))
    @undone.clear()
  }

  @settle_on(design)
}

pub fn Editor.undo(edit self) {
  if @tool is not :idle { return @cancel() }
  earlier = @past.pop() else fail Refusal { reason: "There's nothing to undo." }
  @undone.push(Frozen.of(@design))
  @settle_on(earlier.value)
}

pub fn Editor.redo(edit self) {
  @check_idle()
  later = @undone.pop() else fail Refusal { reason: "There's nothing to redo." }
  @past.push(Frozen.of(@design))
  @settle_on(later.value)
}

pub fn Editor.undo_changes_drawing(self) -> Bool { @leads_to_other_drawing(@past) }

pub fn Editor.redo_changes_drawing(self) -> Bool { @leads_to_other_drawing(@undone) }

// While a change is under way, neither undo nor redo takes a step through the history.
fn Editor.leads_to_other_drawing(self, history: [Frozen<Design>]) -> Bool {
  @tool is :idle and history.last() is some(next) and not @design.has_drawing_of(next.value)
}

fn Editor.settle_on(edit self, design: Design) {
  @design = design
  @tool = :idle
  @preview(design)
}

fn Editor.preview(edit self, design: Design) {
  if design != @plan.design { @plan = Frozen.of(Plan.new(design)) }
}

// Returns the lines that the tool has drawn so far.
pub fn Editor.tool_lines(self) -> List<Segment> {
  match @tool {
    :idle | :dragging(_) => []
    :tracing(pen) => pen.sides()
    :sizing(_, corner) => outline.path_sides([
      corner,
      Point { ..corner, x: @cursor.x },
      @cursor,
      Point { ..corner, y: @cursor.y },
      corner,
    ])
  }
}
