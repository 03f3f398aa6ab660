import random
import ./gif_reader { read_gif }

fn expect_round_trip(width: u16, height: u16, pictures: [List<u8>]) {
  var file = header(width, height, [0x010203, 0xa0b0c0]), compressor = Compressor.new()
  for delay, picture in pictures {
    var canvas = Canvas.new(width, 0, height, transparent)
    for i, pixel in picture {
      if delay == 0 or pixel != pictures[delay - 1][i] {
        canvas.paint(i % width, i / width, 1, pixel, edit compressor)
      }
    }

    canvas.finish(u16(delay), edit compressor, edit file)
  }

  file.extend(trailer)

  movie = read_gif(file)
  expect movie.width == width and movie.height == height
  expect movie.palette.starts_with([1, 2, 3, 0xa0, 0xb0, 0xc0])
  expect movie.frames.map(frame => frame.pixels) == pictures
  expect movie.frames.map(frame => frame.delay) == List.filled_by(pictures.size, i => i)
}

fn noise(size: Size, colors: Int) -> List<u8> {
  var rng = random.new(size)
  List.filled_by(size, _ => u8(1 + rng.below(colors)))
}

test "frames read back, whichever pixels change" (changes: List<List<(u8, u8)>>) {
  var picture = List.filled(35, u8(1)), pictures = List<List<u8>>()
  for frame in changes {
    for (at, color) in frame { picture[at % 35] = 1 + color % (color_count - 1) }
    pictures.push(picture)
  }

  expect_round_trip(7, 5, pictures)
}

test "a picture can end just as the codes get wider" {
  for size in 1..300 {
    expect_round_trip(u16(size), 1, [noise(size, color_count - 1)])
  }
}

test "a large picture uses up the codes, and starts them again" {
  expect_round_trip(250, 200, [noise(50_000, each(1, 3, color_count - 1))])
}
