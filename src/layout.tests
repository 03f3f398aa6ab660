import ./fixtures { layout_of }

test "a drawn clump starts where it was drawn" {
  layout = layout_of("o S #\n o")
  expect layout.grid.point(layout.seed) == Point { x: 2, y: 0 }
  expect layout.clump.map(cell => layout.grid.point(cell))
    == [Point { x: 0, y: 0 }, Point { x: 1, y: 1 }]
  expect layout.shape.count(is_spot => is_spot) == 2 and layout.shape[layout.seed]
}

test "there's a robot for each spot, unless a count is given" {
  expect layout_of("# # #").clump.size == 2
  expect layout_of("#").clump.size == 0
}

test "a poured clump is in one piece, and touches the shape only at the seed" {
  count = each(1..=40)
  layout = layout_of("#\n#\n#\n#\n#\n#", count)
  clump = Set.of(layout.clump.map(cell => layout.grid.point(cell)))
  expect clump.size == count - 1
  expect hex.flood(layout.grid.point(layout.seed), point => clump.has(point)).size == count
  for cell in layout.clump {
    expect not layout.shape[cell]
    for side in hex.sides {
      neighbor = layout.grid.neighbor(cell, side)
      expect neighbor == layout.seed or not layout.shape[neighbor]
    }
  }
}

test "a clump that doesn't fit on the largest table is refused" {
  expect layout_of("#", 50_000) fails :too_large
}
