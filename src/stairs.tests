import ./samples { plain_deck, rect, with_area }

fn headers(stairs: Rect) -> List<Segment> {
  header_lines(stairs, with_area(plain_deck(192, 144), :stairs, stairs).bays())
}

test "stairs hang from the edge that they touch" {
  expect headers(rect(24, 144, 72, 180)) == [Segment.at_y(144, 24, 72)]
  expect headers(rect(-60, 24, 0, 60)) == [Segment.at_x(0, 24, 60)]
}

test "stairs that are set into the deck hang from their top, and not their longer sides" {
  expect headers(rect(48, 84, 84, 144)) == [Segment.at_y(84, 48, 84)]
}

test "stairs that are off the deck, or touch only its corner, have no header" {
  expect headers(each(rect(24, 145, 72, 180), rect(192, 144, 240, 180))).is_empty()
}
