test "draining finds what a plain flood does, in the same order" (gaps: List<(u8, u8)>) {
  start = Point { x: 0, y: 0 }
  bounds = Bounds { left: -each(5, 6), top: -3, right: 7, bottom: each(3, 4) }
  holes = Set.of(gaps.map(((x, y)) => Point { x: Int(x % 14) - 6, y: Int(y % 8) - 3 }))
  var patch = Patch.new(bounds, point => not holes.has(point))
  found = patch.drain(start)
  flooded = hex.flood(start, point => bounds.has(point) and not holes.has(point))
  expect found == flooded.keys()
  bounds.each_point(point => {
    expect patch.has(point) == (not holes.has(point) and not flooded.has(point))
  })
}
