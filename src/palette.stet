// The colors of the table and the robots. A pixel is an index into `all_rgb`.
import ./robot { Robot }

pub table Color | rgb: u32 {
  transparent   | 0x000000  // GIF frames need the first color for this.
  background    | 0x11151c
  bare_cell     | 0x181d26
  open_spot     | 0x3d3b36
  unfilled      | 0xff2d2d
  asleep        | 0x56606e
  walker        | 0xffffff
  seed          | 0xff5cf0
  text          | 0xc9d1dc
}

// Hop counts go around these cycles, so they show as ripples that spread from the seed.
const waiting_rgb: [u32; 6] = [0x2f5fb3, 0x3a78cf, 0x4f97e3, 0x74b8f2, 0x4f97e3, 0x3a78cf]

const settled_rgb: [u32; 12] = [
  0xffe066, 0xffc94d, 0xffad42, 0xff9147, 0xffad42, 0xffc94d,
  0xffe066, 0xd4e86a, 0x96dd7c, 0x55cc98, 0x96dd7c, 0xd4e86a,
]

pub fn all_rgb() -> List<u32> {
  Color.all.map(color => color.rgb) + waiting_rgb + settled_rgb
}

pub fn Color.pixel(self) -> u8 { u8(Int(self)) }

pub fn robot_pixel(robot: Robot) -> u8 {
  match robot.phase {
    :asleep => Color.asleep.pixel()
    :walking | :parking => Color.walker.pixel()
    :waiting => u8(Color.all.size + robot.hops % waiting_rgb.size)
    :settled if robot.hops == 0 => Color.seed.pixel()
    :settled => u8(Color.all.size + waiting_rgb.size + robot.hops % settled_rgb.size)
  }
}

pub fn floor_pixel(is_spot: Bool) -> u8 {
  if is_spot { Color.open_spot.pixel() } else { Color.bare_cell.pixel() }
}
