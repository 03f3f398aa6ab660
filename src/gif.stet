// Writes an animated GIF a frame at a time. Each frame holds only the pixels that have changed.
import ./lzw { Compressor, color_bits, color_count }

// A pixel is an index into the palette. A picture mustn't use this one.
pub const transparent: u8 = 0

pub const trailer = ";"

const max_block_bytes = 255

pub type Encoder { width: u16, height: u16, shown: List<u8>, compressor: Box<Compressor> }

pub fn Encoder.new(width: u16, height: u16) -> Encoder {
  require width > 0, height > 0

  shown = List.filled(Int(width) * height, transparent)
  Encoder { width, height, shown, compressor: Compressor.new() }
}

// Returns the start of a file that plays in a loop. Each color is written as 0xrrggbb.
pub fn Encoder.header(self, palette: [u32]) -> List<u8> {
  require palette.size <= color_count

  var out = copy "GIF89a".bytes
  out.put_le16(@width)
  out.put_le16(@height)
  out.extend([0xf0 | (color_bits - 1), 0, 0])  // A palette follows, with 8 bits a channel.
  for color in palette { out.extend(color.be_bytes()[1..]) }
  out.grow_by(3 * (color_count - palette.size), 0)
  out.extend([0x21, 0xff, 11])
  out.extend("NETSCAPE2.0")
  out.extend([3, 1, 0, 0, 0])
  out
}

// Returns a frame that shows `pixels`, row by row, for this many hundredths of a second.
pub fn Encoder.frame(edit self, pixels: [u8], delay: u16) -> List<u8> {
  require pixels.size == @shown.size
  require (pixels.max() else 0) < color_count

  // A frame can't be empty, so one with no changes still has a row.
  width = Int(@width)
  var top = 0, bottom = Int(@height)
  while bottom > 1 and @is_shown(pixels, bottom - 1) { bottom -= 1 }
  while top < bottom - 1 and @is_shown(pixels, top) { top += 1 }
  changes =
    take_changes(pixels[top * width..bottom * width], edit @shown[top * width..bottom * width])

  var out: List<u8> = [0x21, 0xf9, 4, 0b101]  // It has transparent pixels, and stays afterward.
  out.put_le16(delay)
  out.extend([transparent, 0, 0x2c])
  for number in [0, top, width, bottom - top] { out.put_le16(u16(number)) }
  out.extend([0, color_bits])
  for block in compress(changes, edit @compressor).chunks(max_block_bytes) {
    out.push(u8(block.size))
    out.extend(block)
  }

  out.push(0)
  out
}

fn Encoder.is_shown(self, pixels: [u8], row: Int) -> Bool {
  start = row * @width
  pixels[start..start + @width] == @shown[start..start + @width]
}

// Brings `shown` up to date, and returns the pixels with those that it already had made
// transparent.
simd fn take_changes(pixels: [u8], edit shown: [u8]) -> List<u8> {
  require pixels.size == shown.size

  var changes = List.filled(pixels.size, transparent)
  for i, pixel in pixels {
    changes[i] = if pixel == shown[i] { transparent } else { pixel }
  }

  shown.copy_from(pixels)
  changes
}

fn compress(pixels: [u8], edit compressor: Compressor) -> List<u8> {
  for run in pixels.chunks_by(pixel => pixel) { compressor.add(lzw.Pixel(run[0]), run.size) }
  compressor.finish()
}
