import ./hex { Point }

test "a message is heard only if it's the only one, by a robot that isn't sending" {
  grid = Grid.around([Point { x: 0, y: 0 }], 2) else panic("it's small")
  center = grid.cell(Point { x: 0, y: 0 })
  cells = hex.sides.map(side => grid.neighbor(center, side)) + [center]
  for senders in 0..128 {
    var radio = Radio.new(grid, cells, 50)
    radio.start_listening(center)
    for i, cell in cells {
      radio.set_dice(radio.seat_at[cell], if (senders >> i) & 1 == 1 { 0 } else { u32.max_value() })
    }

    radio.end_round()
    sides = hex.sides.filter(side => (senders >> side) & 1 == 1)
    (touching, heard) = radio.sense(radio.seat_at[center])
    expect touching == 63
    expect heard == if sides.size == 1 and senders < 64 { sides[0] } else { none }
  }
}
