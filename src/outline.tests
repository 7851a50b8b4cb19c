import ./samples { path, rect, rectangle }

test "an outline can be drawn in either direction" {
  corners = path([(0, 0), (0, 96), (60, 96), (60, 48), (120, 48), (120, 0)])
  bays = [rect(0, 0, 60, 96), rect(60, 0, 120, 48)]
  expect Outline { corners }.bays([]) == bays
  expect Outline { corners: corners.reversed() }.bays([]) == bays
}

test "a path that's open, slanted, crossed or off the site isn't an outline" {
  expect Outline.through([]) is none
  expect Outline.through(path([(0, 0), (0, 9), (9, 9), (9, 1)])) is none
  expect Outline.through(path([(0, 0), (0, 9), (9, 8), (9, 0)])) is none
  expect Outline.through(path([(0, 0), (0, 9), (0, 9), (0, 0)])) is none
  expect Outline.through(path([(0, 0), (0, 9), (9, 9), (9, 5), (-4, 5), (-4, 0)])) is none
  expect Outline.through(path([(0, 0), (0, 2401), (9, 2401), (9, 0)])) is none
}

test "a tree in the middle leaves a bay on each side of it" {
  expect rectangle(100, 100).bays([rect(40, 40, 60, 60)])
    == [rect(0, 0, 40, 100), rect(40, 0, 60, 40), rect(40, 60, 60, 100), rect(60, 0, 100, 100)]
}

test "a deck that hooks around has a bay that's clear of the wall" {
  corners = path([(0, 0), (0, 90), (80, 90), (80, 50), (30, 50), (30, 0)])
  expect Outline { corners }.bays([]) == [rect(0, 0, 30, 90), rect(30, 50, 80, 90)]
}

test "a cutout beside the deck changes nothing, and one over all of it leaves nothing" {
  expect rectangle(100, 100).bays([rect(40, 100, 60, 130)]) == [rect(0, 0, 100, 100)]
  expect rectangle(100, 100).bays([rect(-1, 0, 100, 130)]).is_empty()
}
