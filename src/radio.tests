import random
import ./hex { Point }

// Ends a round in which the chosen robots in these cells send, and begins the next.
fn Radio.broadcast(edit self, cells: [Cell], sends: fn(Int) -> Bool) {
  for i, cell in cells {
    @set_dice(@seat_at[cell], if sends(i) { 0 } else { u32.max_value() })
  }

  @end_round()
  _ = @begin_round()
}

test "a message is heard only if it's the only one, by a robot that isn't sending" {
  grid = Grid.around([Point { x: 0, y: 0 }], 2) else panic("it's small")
  center = grid.cell(Point { x: 0, y: 0 })
  cells = hex.sides.map(side => grid.neighbor(center, side)) + [center]
  var radio = Radio.new(grid, cells, 50)
  radio.start_listening(center)
  for senders in 0..128 {
    radio.broadcast(cells, i => (senders >> i) & 1 == 1)
    sides = hex.sides.filter(side => (senders >> side) & 1 == 1)
    (touching, heard) = radio.senses(radio.seat_at[center])
    expect touching == 63
    expect heard == if sides.size == 1 and senders < 64 { sides[0] } else { none }
  }
}

fn expect_true_senses(edit radio: Radio, grid: Grid, cells: [Cell], listeners: [Cell]) {
  var rng = random.new(listeners.size)
  seated = cells.filter(cell => radio.seat_at[cell] < unseated_asleep)
  senders = Set.of(seated.filter(_ => rng.below(4) == 0))
  radio.broadcast(seated, i => senders.has(seated[i]))
  occupied = Set.of(cells)
  for cell in listeners {
    touched = hex.sides.filter(side => occupied.has(grid.neighbor(cell, side)))
    sent = hex.sides.filter(side => senders.has(grid.neighbor(cell, side)))
    (touching, heard) = radio.senses(radio.seat_at[cell])
    expect touching == touched.sum(side => Int(hex.only(side)))
    expect heard == if sent.size == 1 and not senders.has(cell) { sent[0] } else { none }
  }
}

test "listeners sense the truth as their number outgrows the links, and falls again" {
  set_time_limit(120s)
  grid = Grid.around([Point { x: 0, y: 0 }, Point { x: 120, y: 60 }], 2) else panic("it's small")
  var rng = random.new(1), cells = List<Cell>(), listening = 0
  for y in 0..60 {
    for x in y % 2..120 by 2 {
      if rng.below(5) > 0 { cells.push(grid.cell(Point { x, y })) }
    }
  }

  var radio = Radio.new(grid, cells, 25)
  for count in [10, 600, 1100, 1900, 2600, 1500, 100] {
    for i in listening..count { radio.start_listening(cells[i]) }
    for i in count..listening { radio.stop_listening(cells[i]) }
    listening = count
    expect radio.are_seats_linked() == (count < 2000)
    expect_true_senses(edit radio, grid, cells, cells[..count])

    // One listener steps into a gap among the others, and back.
    from = cells[..count].last_where(cell => radio.seat_at[cell + 1] == vacant) else panic("no gap")
    moved = cells.map(cell => if cell == from { cell + 1 } else { cell })
    radio.move(from, from + 1, Lane {}.track, Cues {})
    expect_true_senses(edit radio, grid, moved, moved[..count])
    radio.move(from + 1, from, Lane {}.track, Cues {})
  }
}
