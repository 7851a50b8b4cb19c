// The span table and the materials, as a grid of fields that the user fills in.
import ./design { Design }
import ./editor { Refusal }
import ./geometry { Point, site_reach }
import ./inches
import ./materials {
  BeamSize, JoistSize, PostLength, PostSize, Spacing, longest_post, stock_choices,
}
import ./plan { Plan }
import ./span_table { Figure, load_columns }

pub type Field = figure(Figure) | post_size(PostSize) | post_length | stock(Int)

pub const sample_mark = "*"

pub data FormRow { label: Text, fields: List<Field> }

pub const rows: List<FormRow> = JoistSize.all.map(size => joist_row(size))
  + BeamSize.all.map(size => beam_row(size))
  + [
    FormRow {
      label: "Posts",
      fields: PostSize.all.map(size => Field.post_size(size)) + [Field.post_length],
    },
    FormRow { label: "Stock", fields: stock_choices.map(length => Field.stock(length)) },
  ]

fn joist_row(size: JoistSize) -> FormRow {
  spans = Spacing.all.map(spacing => Field.figure(:joist_span(size, spacing)))
  others = [Figure.joist_overhang(size), Figure.header(size), Figure.trimmer(size)]
  FormRow { label: size.section.label, fields: spans + others.map(figure => Field.figure(figure)) }
}

fn beam_row(size: BeamSize) -> FormRow {
  spans = List.filled_by(load_columns.size + 1, column => Field.figure(:beam_span(size, column)))
  FormRow { label: size.label(), fields: spans + [Field.figure(:beam_overhang(size))] }
}

pub fn Field.neighbor(self, heading: Point) -> Field {
  row = rows.find_where(row => row.fields.has(self)) else panic("every field is on the form")
  column = rows[row].fields.find(self) else panic("it's in that row")
  fields = rows[(row + heading.y).clamp(0, rows.size - 1)].fields
  fields[(column + heading.x).clamp(0, fields.size - 1)]
}

pub fn Field.text(self, design: Design) -> Text {
  match self {
    :figure(figure) => {
      mark = if design.spans.is_sample(figure) { sample_mark } else { "" }
      mark + inches.show(design.spans.length(figure))
    }
    :post_size(size) => size.section.label
    :post_length => "{inches.show(design.materials.post_length)} long"
    :stock(length) => inches.show(length)
  }
}

pub fn Field.is_in_use(self, plan: Plan) -> Bool {
  chosen = plan.design.materials
  match self {
    :figure(figure) => plan.figures_used().has(figure)
    :post_size(size) => chosen.post == size
    :post_length => true
    :stock(length) => chosen.stock.has(length)
  }
}

// Returns the design with this field's lumber put to use, or its stock length turned on or off.
pub fn Field.chosen(self, take design: Design) -> Design {
  claim if succeeds { result.spans == (old design).spans }  // Choosing enters no figure.

  edit chosen = design.materials
  match self {
    :figure(:joist_span(size, spacing)) => { (chosen.joist, chosen.spacing) = (size, spacing) }
    :figure(:joist_overhang(size) | :header(size) | :trimmer(size)) => chosen.joist = size
    :figure(:beam_span(size, _) | :beam_overhang(size)) => chosen.beam = size
    :post_size(size) => chosen.post = size
    :post_length => fail Refusal { reason: "Type the length of the posts, and then Enter." }
    :stock(length) => if not chosen.toggle_stock(length) {
      fail Refusal { reason: "There has to be at least one stock length." }
    }
  }

  design
}

pub fn Field.filled(self, take design: Design, length: Int) -> Design {
  match self {
    :figure(figure) => {
      least = figure.least_length()
      if not least <= length <= site_reach { fail out_of_range(least, site_reach) }
      design.spans.enter(figure, length)
    }
    :post_length =>
      design.materials.post_length = PostLength.of(length) else fail out_of_range(1, longest_post)
    :post_size(_) | :stock(_) => fail Refusal {
      reason: "There's no length to type here. Space chooses.",
    }
  }

  design
}

fn out_of_range(least: Int, most: Int) -> Refusal {
  Refusal { reason: "That has to be from {inches.show(least)} to {inches.show(most)}." }
}
