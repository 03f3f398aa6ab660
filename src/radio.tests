import random
import ./hex { Point }

test "a message is heard only if it's the only one, by a robot that isn't sending" {
  grid = Grid.around([Point { x: 0, y: 0 }], 2) else panic("it's small")
  center = grid.cell(Point { x: 0, y: 0 })
  cells = hex.sides.map(side => grid.neighbor(center, side)) + [center]
  for senders in 0..128 {
    var radio = Radio.new(grid, cells, 50)
    radio.start_listening(center)
    for i, cell in cells {
      radio.set_dice(radio.seat_at[cell], if (senders >> i) & 1 == 1 { 0 } else { u32.max_value() })
    }

    radio.end_round()
    sides = hex.sides.filter(side => (senders >> side) & 1 == 1)
    (touching, heard) = radio.sense(radio.seat_at[center])
    expect touching == 63
    expect heard == if sides.size == 1 and senders < 64 { sides[0] } else { none }
  }
}

test "shuffles sense what looking at each neighbor does, with any number of pages" {
  grid = Grid.around([Point { x: 0, y: 0 }, Point { x: 120, y: 50 }], 2) else panic("it's small")
  var rng = random.new(1), cells = List<Cell>()
  for y in 0..50 {
    for x in y % 2..120 by 2 {
      if rng.below(5) > 0 { cells.push(grid.cell(Point { x, y })) }
    }
  }

  var radio = Radio.new(grid, cells, 25)
  for cell in cells[..each(10, 500, 1100, 1900)] {
    radio.start_listening(cell)
    radio.set_dice(radio.seat_at[cell], u32.wrap(rng.next()))
  }

  radio.end_round()
  for i in 0..radio.listeners_end.ceil_div(block_size) {
    var touching: Row = [0; block_size], heard: Row = [0; block_size]
    radio.blocks[i].sense(radio.now, i, edit touching, edit heard)
    (plain_touching, plain_heard) = radio.sense_singly(i)
    for k in max(1 - i * block_size, 0)..min(radio.listeners_end - i * block_size, block_size) {
      expect touching[k] == plain_touching[k] and heard[k] == plain_heard[k]
    }
  }
}
