import random
import ./drawing
import ./fixtures { layout_of, ring }
import ./hex { Point }
import ./holed
import ./layout { Layout }

// Fills the spots in any order that the plan allows, with no robots.
fn expect_a_way_in(text: Str, random_seed: Int) {
  drawn = drawing.parse(text)
  layout = Layout.new(drawn, 1)
  (grid, guides) = (layout.grid, layout.plan else panic("it has a hole"))
  var rng = random.new(random_seed), filled = Set.of([grid.point(layout.seed)])
  hollow = Set.of(drawn.holes.join([]))
  while filled.size < drawn.spots.size {
    open = hex.flood(grid.point(0), point => {
      grid.bounds.has(point) and not filled.has(point) and not hollow.has(point)
    })

    unfilled = drawn.spots.filter(spot => not filled.has(spot))
    expect unfilled.all(spot => open.has(spot))
    ready = unfilled.filter(spot => is_ready(spot, guides[grid.cell(spot)], filled))
    filled.add(rng.choice(ready) else panic("no spot is ready"))
  }
}

fn is_ready(spot: Point, guide: Guide, filled: Set<Point>) -> Bool {
  hex.sides.all(side => filled.has(spot.neighbor(side)) or not hex.has(guide.earlier, side))
}

test "each unfilled spot can always be reached from outside, and not through a hole" (
  random_seed: Int,
) {
  set_time_limit(120s)
  for text in holed.awkward + [holed.ragged(random_seed, 12)] { expect_a_way_in(text, random_seed) }
}

test "a shape with no hole has no plan" { expect layout_of(ring).plan is none }
