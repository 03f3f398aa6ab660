// Writes an animated GIF a frame at a time. Each frame holds only the pixels that have changed.
import ./lzw { Compressor, Pixel, color_bits, color_count }

// A pixel is an index into the palette. A picture mustn't use this one.
pub const transparent: Pixel = 0

pub const trailer = ";"

const max_block_bytes = 255

// Every GIF begins with one of these signatures. A film is written with the newer one.
const old_signature = "GIF87a"
const signature = "GIF89a"
pub const signature_size = signature.size

// Returns whether a file that begins with these bytes is a GIF.
pub fn has_signature(start: [u8]) -> Bool {
  start.starts_with(old_signature) or start.starts_with(signature)
}

// Returns the start of a file that plays in a loop. Each color is written as 0xrrggbb.
pub fn header(width: u16, height: u16, palette: [u32]) -> List<u8> {
  require palette.size <= color_count

  var out = copy signature.bytes
  out.put_le16(width)
  out.put_le16(height)
  out.extend([0xf0 | (color_bits - 1), 0, 0])  // A palette follows, with 8 bits a channel.
  for color in palette { out.extend(color.be_bytes()[1..]) }
  out.grow_by(3 * (color_count - palette.size), 0)
  out.extend([0x21, 0xff, 11])
  out.extend("NETSCAPE2.0")
  out.extend([3, 1, 0, 0, 0])
  out
}

// A frame that's being painted, in the order of its pixels. It covers whole rows of the picture.
pub type Canvas {
  width: u16,
  top: u16,
  bottom: u16,
  unpainted: Pixel,
  done: Int,  // the index in the picture of the first pixel that can still be painted
}

pub fn Canvas.new(width: u16, top: Int, bottom: Int, unpainted: Pixel) -> Canvas {
  require width > 0, top < bottom

  Canvas { width, top: u16(top), bottom: u16(bottom), unpainted, done: top * width }
}

// Paints `count` pixels, from left to right.
pub inline fn Canvas.paint(
  edit self,
  x: Int,
  y: Int,
  count: Size,
  color: Pixel,
  edit compressor: Compressor,
) {
  start = y * @width + x
  compressor.add(@unpainted, start - @done)
  compressor.add(color, count)
  @done = start + count
}

// Adds the frame to `out`, to be shown for this many hundredths of a second.
pub fn Canvas.finish(self, delay: u16, edit compressor: Compressor, edit out: List<u8>) {
  compressor.add(@unpainted, Int(@bottom) * @width - @done)
  out.extend([0x21, 0xf9, 4, 0b101])  // It has transparent pixels, and stays afterward.
  out.put_le16(delay)
  out.extend([transparent, 0, 0x2c])
  for number in [0, @top, @width, @bottom - @top] { out.put_le16(number) }
  out.extend([0, color_bits])
  compressor.finish(compressed => {
    for block in compressed.chunks(max_block_bytes) {
      out.push(u8(block.size))
      out.extend(block)
    }
  })

  out.push(0)
}
