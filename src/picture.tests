import random
import ./fixtures { swarm_of }
import ./hex { Point }
import ./plain_film

// Paints these colors and captions in turn, in both ways.
fn expect_same_as_plain(grid: Grid, scenes: [(List<u8>, Text)]) {
  picture = Picture.new(grid)
  var plain = plain_film.Picture.new(grid), compressor = Compressor.new()
  var encoder = plain_film.Encoder.new(plain.width, plain.height)
  for i, (colors, caption) in scenes {
    var changes = List<Change>(), frame = List<u8>()
    for cell, color in colors {
      if i == 0 or color != scenes[i - 1].0[cell] {
        changes.push(Change { cell: Cell(cell), color })
      }
    }

    old_caption: Text? = if i == 0 { none } else { scenes[i - 1].1 }
    picture.paint(Shot { changes, caption, old_caption, delay: 7 }, edit compressor, edit frame)
    plain.paint(colors, caption)
    expect frame == encoder.frame(plain.pixels, 7)
  }
}

fn grid_of(half_cells: Int, rows: Int) -> Grid {
  Grid.around([Point { x: 0, y: 0 }, Point { x: half_cells - 1, y: rows - 1 }], 0)
    else panic("it fits")
}

test "frames are the same as plainly painted ones, with cells of every size" {
  set_time_limit(120s)
  half_cell = each(2..=16)
  grid = grid_of(wanted_width / half_cell - 2, 4)
  expect Picture.new(grid).half_cell == half_cell

  var rng = random.new(half_cell), colors = List.filled(grid.size, u8(2))
  var scenes = List<(List<u8>, Text)>()
  for count in [9, 1, 4, grid.size] {
    for _ in 0..count { colors[rng.below(grid.size)] = u8(2 + rng.below(4)) }
    scenes.push((colors, "ROUND {rng.below(2000)}"))
  }

  expect_same_as_plain(grid, scenes)
}

test "a frame may change only the cells, only the caption or nothing" {
  grid = grid_of(3, 2)
  (before, after) = (List.filled(grid.size, u8(2)), List.filled_by(grid.size, i => u8(2 + i / 2)))
  too_long = "0123456789/ UNFINISHED ROUND".repeat(2)
  expect_same_as_plain(grid, [
    (before, "0"),
    (before, "O"),
    (after, "O"),
    (after, "8"),
    (after, too_long),
    (before, ""),
  ])
}

test "the widest and the tallest tables fit in a GIF" {
  swarm = swarm_of(each("S" + " #".repeat(13_000), "S\n" + " #\n#\n".repeat(5_900)))
  picture = Picture.new(swarm.program.grid)
  changes = List.filled_by(swarm.colors.size, i => Change { cell: Cell(i), color: swarm.colors[i] })
  shot = Shot { changes, caption: "UNFINISHED", old_caption: none, delay: 0 }
  var compressor = Compressor.new(), frame = List<u8>()
  picture.paint(shot, edit compressor, edit frame)
  expect max(picture.width, picture.height) > 35_000
}
