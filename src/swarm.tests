import ./drawing
import ./hex { Point }

fn swarm_of(text: Str, chatter: Percent = 25, random_seed: Int = 1) -> Swarm {
  Swarm.new(Layout.new(drawing.parse(text), none), chatter, random_seed)
}

fn Swarm.run_rounds(edit self, count: Int) {
  for _ in 0..count { @run_round() }
}

test "a message is heard only if it's the only one, by a robot that isn't sending" {
  grid = swarm_of("#").program.grid
  center = grid.cell(Point { x: 0, y: 0 })
  for senders in 0..64 {
    for is_sending in [false, true] {
      var layer = Layer.new(grid.size)
      layer.flags[center] = if is_sending { occupied | sending } else { occupied }
      sides = hex.sides.filter(side => (senders >> side) & 1 == 1)
      for side in hex.sides {
        flags = if sides.has(side) { occupied | sending } else { occupied }
        layer.flags[grid.neighbor(center, side)] = flags
      }

      senses = layer.sense(center, grid)
      expect senses.touching == 63
      expect senses.heard?.side == if sides.size == 1 and not is_sending { sides[0] } else { none }
    }
  }
}

test "hop counts and places spread from the seed, around a hole" (random_seed: Int) {
  var swarm = swarm_of("o o o S\n o . o\n  o o", random_seed: random_seed)
  swarm.run_rounds(500)
  expect swarm.robots.map(robot => robot.hops) == [0, 3, 2, 1, 3, 1, 3, 2]
  expect swarm.robots.map(robot => robot.place) == swarm.cells
}

test "news travels at most one cell in a round" {
  var swarm = swarm_of("o o o o S", chatter: 100)
  for awake in [1, 2, 3, 4, 5] {
    swarm.run_round()
    expect swarm.robots.count(robot => robot.phase != :asleep) == awake
  }
}

test "a robot whose two neighbors always send at once hears neither" {
  var swarm = swarm_of("o o\n o S\n", chatter: 100)
  swarm.run_rounds(100)
  expect swarm.robots.map(robot => robot.phase) == [:settled, :asleep, :waiting, :waiting]
}
