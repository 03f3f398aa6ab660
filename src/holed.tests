// Drawings with holes, for other modules' tests.
import random
import ./hex { Bounds, Point }
import ./sheet { Sheet }

pub const one_cell = """
    # #
   # x #
    # #
  """

const thin_ring = """
    # # # #
   #       #
  #   x     #
   #       #
    # # # #
  """

const one_spot_apart = """
    # # # # # #
   # x # x # x #
    # # # # # #
  """

const window = """
  # # # # # # #
   # x   # x   #
  #     #     #
   # # # # # # #
  # x   # x   #
   #     #     #
  # # # # # # #
  """

// One part points away from the seed, and the other toward it.
const juts = """
    # # # # # # # #
   #   x           #
  # # # #     # # # #
   #               #
    # # # # # # # #
  """

const ring_on_a_stalk = """
  # # # # # # # #
   # x           #
  #     # #     #
   #   # x # # # #
  #     # #     #
   #             #
  # # # # # # # #
  """

pub const awkward: List<Text> = [one_cell, thin_ring, one_spot_apart, window, juts, ring_on_a_stalk]

// A block of up to `size` cells each way, with cracks all through it. Each crack that it encloses
// is a hole, and there's at least one.
pub fn ragged(random_seed: Int, size: Int) -> Text {
  var rng = random.new(random_seed), spots = Set<Point>()
  (width, height) = (4 + rng.below(size - 3), 4 + rng.below(size - 3))
  Bounds { left: 0, top: 0, right: 2 * width - 1, bottom: height - 1 }.each_point(p => spots.add(p))
  for _ in 0..rng.below(spots.size / 5) {
    var pen = spots.key_at(rng.below(spots.size))
    for _ in 0..=rng.below(4) {
      spots.swap_remove(pen)
      pen = pen.neighbor(hex.sides[rng.below(6)])
    }
  }

  y = 1 + rng.below(height - 2)
  middle = Point { x: 2 + 2 * rng.below(width - 2) + y % 2, y }
  spots.swap_remove(middle)
  for side in hex.sides { spots.add(middle.neighbor(side)) }
  draw(hex.flood(middle.neighbor(0), point => spots.has(point)))
}

fn draw(spots: Set<Point>) -> Text {
  bounds = Bounds.around(spots.keys(), 1)
  corner = Point { x: bounds.left, y: bounds.top }
  outside = hex.flood(corner, point => bounds.has(point) and not spots.has(point))
  var sheet = Sheet.blank(bounds.right, bounds.bottom)
  bounds.each_point(point => {
    if not outside.has(point) {
      sheet.put(point, if spots.has(point) { '#' } else { 'x' })
    }
  })

  sheet.drawing()
}
