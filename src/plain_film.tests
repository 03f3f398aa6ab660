// The plain way to make a film, a pixel at a time. The real one has to write the same bytes.
import cursor/low_bits

const color_count = 32
const clear_code = color_count
const end_code = color_count + 1
const code_count = 1 << 12

// LZW: writes the code for the longest run of pixels that has one, and gives the next free code to
// that run and the pixel after it. A code is as wide as the highest that has been given out.
pub fn compress(pixels: [u8]) -> List<u8> {
  var out = low_bits.Writer.new(), last_code = end_code, code = Int(pixels[0])
  out.put(clear_code, last_code.bit_width())

  // longer[pixel * code_count + code] is the code for that code's pixels and one more, or else 0.
  var longer = List.filled(color_count * code_count, u16(0))
  for pixel in pixels[1..] {
    slot = Int(pixel) * code_count + code
    if longer[slot] != 0 {
      code = longer[slot]
      continue
    }

    out.put(code, last_code.bit_width())
    code = pixel
    if last_code < code_count - 1 {
      last_code += 1
      longer[slot] = u16(last_code)
    } else {
      out.put(clear_code, last_code.bit_width())
      last_code = end_code
      longer.fill(0)
    }
  }

  // A reader gives out a code after this run too, before it sees that it was the last.
  out.put(code, last_code.bit_width())
  out.put(end_code, min(last_code + 1, code_count - 1).bit_width())
  out.finish()
}
