import ./fixtures { block_of_8, hexagon, read_map, swarm_of }
import ./gif_reader { read_gif }
import ./hex { Point }
import ./holed
import ./plain_film
import ./referee { Target }
import ./report

test "each cell shows what's on it" {
  set_time_limit(120s)
  swarm = swarm_of("o S # #", chatter: 0)
  grid = swarm.program.grid
  var camera = Camera.new(swarm, Referee.new(swarm, 1), none)
  movie = read_gif((camera.next_reel() else panic("there's always one")).paint())
  expect camera.next_reel() is none and movie.frames.size == 2

  plain = plain_film.Picture.new(grid)
  for frame, spot in [Color.open_spot, Color.unfilled] {
    expected: [Color; 5] = [:asleep, :seed, spot, spot, :bare_cell]
    for i, color in expected {
      middle = plain.middle_of(grid.cell(Point { x: 2 * i, y: 0 }))
      expect movie.frames[frame].pixels[middle] == color.pixel()
    }
  }
}

test "a hole is bare table in every frame" {
  set_time_limit(120s)
  swarm = swarm_of("  # #\n # x #\n  # #", each(3, 6))
  grid = swarm.program.grid
  var camera = Camera.new(swarm, Referee.new(swarm, 1000), 50), bytes = List<u8>()
  while camera.next_reel() is some(reel) { bytes.extend(reel.paint()) }

  middle = plain_film.Picture.new(grid).middle_of(grid.cell(Point { x: 3, y: 1 }))
  expect read_gif(bytes).frames.all(frame => frame.pixels[middle] == Color.bare_cell.pixel())
}

test "a stopped film's last frame shows the table as it was left, with its unfilled spots" {
  set_time_limit(120s)
  swarm = swarm_of(block_of_8)
  var camera = Camera.new(swarm, Referee.new(swarm, 1000, 38), 50), bytes = List<u8>()
  while camera.next_reel() is some(reel) { bytes.extend(reel.paint()) }
  expect camera.caption == "3/8  ROUND 80  UNFINISHED"

  last = read_gif(bytes).frames.last() else panic("there's always one")
  plain = plain_film.Picture.new(swarm.program.grid)
  unfilled = referee.judge(camera.swarm).unfilled
  for cell in camera.swarm.cells + unfilled {
    has_robot = camera.swarm.cells.has(cell)
    color = if has_robot { camera.swarm.colors[cell] } else { Color.unfilled.pixel() }
    expect last.pixels[plain.middle_of(cell)] == color
  }
}

// Looks at every round, and returns the captions of those that are due to be shown.
fn plain_captions(
  take swarm: Swarm,
  patience: Rounds,
  interval: Rounds?,
  stop_at: Target?,
) -> List<Text> {
  spot_count = swarm.program.spot_count()
  goal = min(spot_count, swarm.robots.size)
  var captions = List<Text>(), last_shown = 0
  while swarm.settled_count < goal and swarm.round - swarm.last_settling < patience {
    share = min((100.0 * F64(swarm.settled_count) / F64(spot_count)).round(), 99.0)
    if stop_at is some(target) and share >= F64(target) { break }

    stalled = swarm.round - swarm.last_settling
    due = interval else max(min(2 + swarm.round / 40, 2 + goal / 10), stalled / 40)
    if swarm.round == 0 or swarm.round - last_shown >= due {
      last_shown = swarm.round
      captions.push("{swarm.settled_count}/{spot_count}  ROUND {swarm.round}  ")
    }

    swarm.run_rounds(1)
  }

  verdict = if swarm.settled_count == spot_count { "FINISHED" } else { "UNFINISHED" }
  captions + ["{swarm.settled_count}/{spot_count}  ROUND {swarm.round}  {verdict}"]
}

test "the camera shows the rounds that a look at every one would, in a fast run or a slow one" {
  set_time_limit(120s)
  swarm = swarm_of("# # # # # #\n # # # # # #", each(5, 12, 20), each(25, 75, 100))
  (patience, interval) = (each(90, 700), each(none, Rounds.of(7)))
  stop_at = each(none, Target.of(8), Target.of(42), Target.of(95))
  var camera = Camera.new(swarm, Referee.new(swarm, patience, stop_at), interval)
  var captions = List<Text>()
  while camera.next_reel() is some(reel) {
    expect reel.is_first == captions.is_empty() and reel.is_last == camera.has_ended
    for shot in reel.shots { captions.push(shot.caption) }
  }

  expect captions == plain_captions(swarm, patience, interval, stop_at)
}

test "a walker on an unfilled spot is white in the last frame" {
  set_time_limit(120s)
  swarm = swarm_of(hexagon)
  var camera = Camera.new(swarm, Referee.new(swarm, 1000, 50), 1000), bytes = List<u8>()
  while camera.next_reel() is some(reel) { bytes.extend(reel.paint()) }

  grid = swarm.program.grid
  spot = grid.cell(Point { x: 4, y: 0 })
  expect camera.swarm.cells.has(spot) and referee.judge(camera.swarm).unfilled.has(spot)
  last = read_gif(bytes).frames.last() else panic("there's always one")
  expect last.pixels[plain_film.Picture.new(grid).middle_of(spot)] == Color.walker.pixel()
}

// Returns the symbol that a report's map has for what's shown in this color.
fn symbol_for(pixel: u8) -> u8 {
  color = Color.all.get(pixel) else {
    [_, _, green, blue] = palette.all_rgb()[pixel].be_bytes()
    return if blue > green { 'o' } else { '@' }  // The clump is blue.
  }

  match color {
    :unfilled => '_'
    :asleep | :walker => 'o'
    :seed => 'S'
    :bare_cell => ' '
    else => '?'
  }
}

test "the last frame shows just what the report's map does, however the run ends" (
  random_seed: Int,
  target: Target,
) {
  set_time_limit(120s)
  text = holed.ragged(random_seed, 8).replace("x", each("x", " "))
  swarm = swarm_of(text, each(9, 70), random_seed: random_seed)
  var camera = Camera.new(swarm, Referee.new(swarm, each(90, 5000), target), none)
  var shown = List.filled(swarm.colors.size, u8(0))
  while camera.next_reel() is some(reel) {
    for shot in reel.shots {
      for change in shot.changes { shown[change.cell] = change.color }
      expect shot.caption.ends_with("UNFINISHED") or not shown.has(Color.unfilled.pixel())
    }
  }

  (grid, outcome) = (swarm.program.grid, referee.judge(camera.swarm))
  symbols = read_map(report.describe(camera.swarm, outcome))
  bounds =
    hex.Bounds.around((camera.swarm.cells + outcome.unfilled).map(cell => grid.point(cell)), 0)
  for cell, pixel in shown {
    point = grid.point(Cell(cell))
    in_map = Point { x: point.x - bounds.left, y: point.y - bounds.top }
    expect symbol_for(pixel) == (symbols.get(in_map) else ' ')
  }
}
