// Paints the table from above, with a line of text below it.
import ./grid { Cell, Grid }
import ./robot { Robot }
import ./swarm { Swarm }

table Color   | rgb: u32 {
  transparent | 0x000000  // GIF frames need the first color for this.
  background  | 0x11151c
  bare_cell   | 0x181d26
  open_spot   | 0x3d3b36
  unfilled    | 0xff2d2d
  asleep      | 0x56606e
  walker      | 0xffffff
  seed        | 0xff5cf0
  text        | 0xc9d1dc
}

// Hop counts go around these cycles, so they show as ripples that spread from the seed.
const waiting_rgb: [u32; 6] = [0x2f5fb3, 0x3a78cf, 0x4f97e3, 0x74b8f2, 0x4f97e3, 0x3a78cf]

const settled_rgb: [u32; 12] = [
  0xffe066, 0xffc94d, 0xffad42, 0xff9147, 0xffad42, 0xffc94d,
  0xffe066, 0xd4e86a, 0x96dd7c, 0x55cc98, 0x96dd7c, 0xd4e86a,
]

pub fn palette() -> List<u32> {
  Color.all.map(color => color.rgb) + waiting_rgb + settled_rgb
}

fn Color.pixel(self) -> u8 { u8(Int(self)) }

fn robot_pixel(robot: Robot) -> u8 {
  match robot.phase {
    :asleep => Color.asleep.pixel()
    :walking | :parking => Color.walker.pixel()
    :waiting => u8(Color.all.size + robot.hops % waiting_rgb.size)
    :settled if robot.hops == 0 => Color.seed.pixel()
    :settled => u8(Color.all.size + waiting_rgb.size + robot.hops % settled_rgb.size)
  }
}

// The cells are scaled to fit about this many pixels.
const wanted_width = 1280
const wanted_height = 800

const min_width = 560  // This leaves room for the caption.
const dot_size = 3     // A letter is 3 dots wide and 5 high.
const caption_height = 9 * dot_size

pub type Picture {
  pub readonly width: u16,
  pub readonly height: u16,
  pub readonly pixels: List<u8>,
  corners: List<Int>,      // for each cell, the index of its top left pixel
  disk: List<(Int, Int)>,  // for each row of a robot's pixels, where it starts and ends
}

pub fn Picture.new(grid: Grid) -> Picture {
  half_cell = min(wanted_width / grid.width, wanted_height * 4 / 7 / grid.height).clamp(2, 16)
  row_height = (half_cell * 7 + 1) / 4  // 7/4 is close to the square root of 3.
  table_width = (grid.width + 1) * half_cell
  width = max(table_width, min_width)
  height = (grid.height + 1) * row_height + caption_height
  corners = List.filled_by(grid.size, cell => {
    point = grid.point(Cell(cell))
    left = (width - table_width) / 2 + (point.x - grid.bounds.left) * half_cell
    (point.y - grid.bounds.top) * row_height * width + left
  })

  pixels = List.filled(width * height, Color.background.pixel())
  Picture { width: u16(width), height: u16(height), pixels, corners, disk: disk(2 * half_cell - 1) }
}

fn disk(diameter: Size) -> List<(Int, Int)> {
  List.filled_by(diameter, y => {
    from_middle = 2 * y + 1 - diameter
    inset = (diameter + 1 - (diameter * diameter - from_middle * from_middle).isqrt()) / 2
    (inset, diameter - inset)
  })
}

// The `unfilled` spots are marked as a warning.
pub fn Picture.paint(edit self, swarm: Swarm, unfilled: [Cell], caption: Str) {
  var colors = swarm.program.shape.map(is_spot => {
    if is_spot { Color.open_spot.pixel() } else { Color.bare_cell.pixel() }
  })

  for i, robot in swarm.robots { colors[swarm.cells[i]] = robot_pixel(robot) }
  for cell in unfilled { colors[cell] = Color.unfilled.pixel() }
  for cell, corner in @corners {
    for y, (start, end) in @disk {
      row = corner + y * @width
      @pixels[row + start..row + end].fill(colors[cell])
    }
  }

  @write_caption(caption)
}

fn Picture.write_caption(edit self, caption: Str) {
  top = Int(@height) - caption_height
  @pixels[top * @width..].fill(Color.background.pixel())
  for i, letter in caption.bytes.first_items(@width / (4 * dot_size) - 1) {
    for y in 0..5 * dot_size {
      for x in 0..3 * dot_size {
        if (glyph(letter) >> (14 - y / dot_size * 3 - x / dot_size)) & 1 == 1 {
          @pixels[(top + dot_size + y) * @width + (i + 1) * 4 * dot_size + x] = Color.text.pixel()
        }
      }
    }
  }
}

// The dots of the characters that captions use, row by row.
table glyph(letter: u8) -> u16 {
  '0' or 'O' => 0b111_101_101_101_111
  '1'        => 0b010_110_010_010_111
  '2'        => 0b111_001_111_100_111
  '3'        => 0b111_001_111_001_111
  '4'        => 0b101_101_111_001_001
  '5'        => 0b111_100_111_001_111
  '6'        => 0b111_100_111_101_111
  '7'        => 0b111_001_001_001_001
  '8'        => 0b111_101_111_101_111
  '9'        => 0b111_101_111_001_111
  '/'        => 0b001_001_010_100_100
  'D'        => 0b110_101_101_101_110
  'E'        => 0b111_100_110_100_111
  'F'        => 0b111_100_110_100_100
  'H'        => 0b101_101_111_101_101
  'I'        => 0b111_010_010_010_111
  'N'        => 0b110_101_101_101_101
  'R'        => 0b110_101_110_101_101
  'S'        => 0b011_100_010_001_110
  'U'        => 0b101_101_101_101_111
  else       => 0
}
