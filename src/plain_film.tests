// The plain way to make a film, a pixel at a time. The real one has to write the same bytes.
import cursor/low_bits
import ./grid { Cell, Grid }
import ./palette { Color }
import ./picture { glyph }

// The cells are scaled to fit about this many pixels.
const wanted_width = 1280
const wanted_height = 800

const min_width = 560  // This leaves room for the caption.
const dot_size = 3     // A letter is 3 dots wide and 5 high.
const caption_height = 9 * dot_size

pub type Picture {
  pub readonly width: u16,
  pub readonly height: u16,
  pub readonly pixels: List<u8>,
  corners: List<Int>,      // for each cell, the index of its top left pixel
  disk: List<(Int, Int)>,  // for each row of a robot's pixels, where it starts and ends
}

pub fn Picture.new(grid: Grid) -> Picture {
  half_cell = min(wanted_width / grid.width, wanted_height * 4 / 7 / grid.height).clamp(2, 16)
  row_height = (half_cell * 7 + 1) / 4  // 7/4 is close to the square root of 3.
  table_width = (grid.width + 1) * half_cell
  width = max(table_width, min_width)
  height = (grid.height + 1) * row_height + caption_height
  corners = List.filled_by(grid.size, cell => {
    point = grid.point(Cell(cell))
    left = (width - table_width) / 2 + (point.x - grid.bounds.left) * half_cell
    (point.y - grid.bounds.top) * row_height * width + left
  })

  pixels = List.filled(width * height, Color.background.pixel())
  Picture { width: u16(width), height: u16(height), pixels, corners, disk: disk(2 * half_cell - 1) }
}

// Returns the index of the pixel in the middle of a cell.
pub fn Picture.middle_of(self, cell: Cell) -> Int { @corners[cell] + @disk.size / 2 * (@width + 1) }

fn disk(diameter: Size) -> List<(Int, Int)> {
  List.filled_by(diameter, y => {
    from_middle = 2 * y + 1 - diameter
    inset = (diameter + 1 - (diameter * diameter - from_middle * from_middle).isqrt()) / 2
    (inset, diameter - inset)
  })
}

pub fn Picture.paint(edit self, colors: [u8], caption: Str) {
  for cell, corner in @corners {
    for y, (start, end) in @disk {
      row = corner + y * @width
      @pixels[row + start..row + end].fill(colors[cell])
    }
  }

  @write_caption(caption)
}

fn Picture.write_caption(edit self, caption: Str) {
  top = Int(@height) - caption_height
  @pixels[top * @width..].fill(Color.background.pixel())
  for i, letter in caption.bytes.first_items(@width / (4 * dot_size) - 1) {
    for y in 0..5 * dot_size {
      for x in 0..3 * dot_size {
        if (glyph(letter) >> (14 - y / dot_size * 3 - x / dot_size)) & 1 == 1 {
          @pixels[(top + dot_size + y) * @width + (i + 1) * 4 * dot_size + x] = Color.text.pixel()
        }
      }
    }
  }
}

const color_bits = 5
const color_count = 1 << color_bits
const transparent: u8 = 0
const max_block_bytes = 255
const clear_code = color_count
const end_code = color_count + 1
const code_count = 1 << 12

// `shown` is the picture that the frames so far add up to.
pub type Encoder { width: u16, height: u16, shown: List<u8> }

pub fn Encoder.new(width: u16, height: u16) -> Encoder {
  Encoder { width, height, shown: List.filled(Int(width) * height, transparent) }
}

// Returns a frame that shows `pixels`, row by row, for this many hundredths of a second.
pub fn Encoder.frame(edit self, pixels: [u8], delay: u16) -> List<u8> {
  require pixels.size == @shown.size
  require (pixels.max() else 0) < color_count

  // A frame can't be empty, so one with no changes still has a row.
  width = Int(@width)
  var top = 0, bottom = Int(@height)
  while bottom > 1 and @is_shown(pixels, bottom - 1) { bottom -= 1 }
  while top < bottom - 1 and @is_shown(pixels, top) { top += 1 }
  changes =
    take_changes(pixels[top * width..bottom * width], edit @shown[top * width..bottom * width])

  var out: List<u8> = [0x21, 0xf9, 4, 0b101]  // It has transparent pixels, and stays afterward.
  out.put_le16(delay)
  out.extend([transparent, 0, 0x2c])
  for number in [0, top, width, bottom - top] { out.put_le16(u16(number)) }
  out.extend([0, color_bits])
  for block in compress(changes).chunks(max_block_bytes) {
    out.push(u8(block.size))
    out.extend(block)
  }

  out.push(0)
  out
}

fn Encoder.is_shown(self, pixels: [u8], row: Int) -> Bool {
  start = row * @width
  pixels[start..start + @width] == @shown[start..start + @width]
}

// Brings `shown` up to date, and returns the pixels with those that it already had made
// transparent.
fn take_changes(pixels: [u8], edit shown: [u8]) -> List<u8> {
  require pixels.size == shown.size

  var changes = List.filled(pixels.size, transparent)
  for i, pixel in pixels {
    changes[i] = if pixel == shown[i] { transparent } else { pixel }
  }

  shown.copy_from(pixels)
  changes
}

// LZW: writes the code for the longest run of pixels that has one, and gives the next free code to
// that run and the pixel after it. A code is as wide as the highest that has been given out.
pub fn compress(pixels: [u8]) -> List<u8> {
  var out = low_bits.Writer.new(), last_code = end_code, code = Int(pixels[0])
  out.put(clear_code, last_code.bit_width())

  // longer[pixel * code_count + code] is the code for that code's pixels and one more, or else 0.
  var longer = List.filled(color_count * code_count, u16(0))
  for pixel in pixels[1..] {
    slot = Int(pixel) * code_count + code
    if longer[slot] != 0 {
      code = longer[slot]
      continue
    }

    out.put(code, last_code.bit_width())
    code = pixel
    if last_code < code_count - 1 {
      last_code += 1
      longer[slot] = u16(last_code)
    } else {
      out.put(clear_code, last_code.bit_width())
      last_code = end_code
      longer.fill(0)
    }
  }

  // A reader gives out a code after this run too, before it sees that it was the last.
  out.put(code, last_code.bit_width())
  out.put(end_code, min(last_code + 1, code_count - 1).bit_width())
  out.finish()
}
