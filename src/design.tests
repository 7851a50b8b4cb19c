import ./samples { rect, rectangle }

test "notches and stairs are cut out of the deck, and a drain lies under it" {
  kind = each(AreaKind.all)
  design = Design {
    outline: rectangle(100, 80),
    areas: [Area { kind, rect: rect(60, 0, 120, 90) }],
  }

  expect design.bays() == [rect(0, 0, if kind is :drain { 100 } else { 60 }, 80)]
}
