import ./posts
import ./samples { Sketch, at, plain_deck, rect, with_area }

fn layer_text(svg: Str, name: Str) -> Text {
  rest = svg.cut_text("<g id='{name}'").1 else panic("there's no such layer")
  rest.cut_text("</g>").0
}

test "each member is drawn and marked once, on its own layer" (sketch: Sketch) {
  plan = Plan.new(sketch.design())
  svg = draw(plan)
  for layer in [Layer.joists, Layer.beams, Layer.posts] {
    text = layer_text(svg, layer.name)
    members = plan.members.filter(member => layer_of(member.role) == layer)
    expect text.count("<rect") == members.size
    expect members.all(member => text.count(">{member.mark()}<") == 1)
  }
}

test "a span beyond the table is red from post to post" {
  deck = posts.by_hand(plain_deck(192, 144))
  expect not draw(Plan.new(deck)).contains(beyond_table_color)

  svg = draw(Plan.new(posts.released(deck, at(96, 132))))
  expect svg.count(beyond_table_color) == 1
  expect svg.contains("<rect x='36' y='522' width='696' height='12' fill='{beyond_table_color}'")
}

test "posts are measured from the deck's left edge" {
  design = with_area(plain_deck(216, 144), :notch, rect(0, 0, 24, 144))
  expect layer_text(draw(Plan.new(design)), "dimensions")
    .replace("&#39;", "'")
    .contains(">8', 11'<")
}
