import random
import ./plain_film

fn expect_same_as_plain(edit compressor: Compressor, runs: [(Pixel, Size)]) {
  var pixels = List<u8>()
  for (color, count) in runs {
    compressor.add(color, count)
    pixels.grow_by(count, color)
  }

  var compressed = List<u8>()
  compressor.finish(bytes => compressed.extend(bytes))
  expect compressed == plain_film.compress(pixels)
}

test "runs compress just as their pixels do, one picture after another" (
  pictures: List<List<(Pixel, u8)>>,
) {
  var compressor = Compressor.new()
  for runs in pictures {
    if runs.any(((_, count)) => count > 0) {
      expect_same_as_plain(edit compressor, runs.map(((color, count)) => (color, Size(count))))
    }
  }
}

test "the codes can run out within a run or between two" {
  set_time_limit(120s)
  (colors, longest, count) = each((2, 3, 30_000), (2, 60, 9000), (3, 9, 15_000), (32, 2, 9000))
  var rng = random.new(1), compressor = Compressor.new()
  runs = List.filled_by(count, _ => (Pixel(rng.below(colors)), Size(1 + rng.below(longest))))
  expect_same_as_plain(edit compressor, runs)
}

test "one long run uses up the codes" {
  set_time_limit(120s)
  var compressor = Compressor.new()
  expect_same_as_plain(edit compressor, [(1, 3), (0, 8_300_000), (1, 2)])
}
