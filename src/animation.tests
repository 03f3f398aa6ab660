import ./dice { Percent }
import ./fixtures { block_of_8, hexagon, layout_of, read_map, swarm_of }
import ./gif_reader { Frame, read_gif }
import ./hex { Point }
import ./holed
import ./layout { RobotCount }
import ./plain_film
import ./referee { Target }
import ./report

// A drawing, and the options to film it with.
data Setup {
  text: Text,
  robots: RobotCount? = none,
  chatter: Percent = 25,
  random_seed: Int = 1,
  patience: Rounds = 1000,
  stop_at: Target? = none,
  interval: Rounds? = none,
}

fn Setup.swarm(self) -> Swarm { swarm_of(@text, @robots, @chatter, @random_seed) }

// The reels of a whole run, and the camera as it ended.
data Film { reels: List<Reel>, camera: Camera }

fn Setup.film(self) -> Film {
  rules = Referee.new(layout_of(@text, @robots), @patience, @stop_at)
  var camera = Camera.new(@swarm(), rules, @interval)
  var reels = List<Reel>()
  while camera.next_reel() is some(reel) {
    expect reel.is_first == reels.is_empty() and reel.is_last == camera.has_ended
    reels.push(reel)
  }

  Film { reels, camera }
}

fn Film.shots(self) -> List<Shot> { @reels.flat_map(reel => reel.shots) }
fn Film.frames(self) -> List<Frame> { read_gif(@reels.flat_map(reel => reel.paint())).frames }
fn Film.last_frame(self) -> Frame { @frames().last() else panic("there's always one") }
fn Film.cell(self, x: Int, y: Int) -> Cell { @camera.swarm.program.grid.cell(Point { x, y }) }
fn Film.outcome(self) -> referee.Outcome { @camera.rules.judge(@camera.swarm) }

// Returns the index of the pixel in the middle of a cell.
fn Film.middle_of(self, cell: Cell) -> Int {
  plain_film.Picture.new(@camera.swarm.program.grid).middle_of(cell)
}

test "each cell shows what's on it" {
  set_time_limit(120s)
  film = Setup { text: "o S # #", chatter: 0, patience: 1 }.film()
  frames = film.frames()
  expect film.reels.size == 1 and frames.size == 2

  for frame, spot in [Color.open_spot, Color.unfilled] {
    expected: [Color; 5] = [:asleep, :seed, spot, spot, :bare_cell]
    for i, color in expected {
      expect frames[frame].pixels[film.middle_of(film.cell(2 * i, 0))] == color.pixel()
    }
  }
}

test "a hole is bare table in every frame" {
  set_time_limit(120s)
  film = Setup { text: holed.one_cell, robots: each(3, 6), interval: 50 }.film()
  middle = film.middle_of(film.cell(3, 1))
  expect film.frames().all(frame => frame.pixels[middle] == Color.bare_cell.pixel())
}

// Looks at every round, and returns the captions of those that are due to be shown.
fn plain_captions(setup: Setup) -> List<Text> {
  var swarm = setup.swarm()
  (patience, interval, stop_at) = (setup.patience, setup.interval, setup.stop_at)
  spot_count = swarm.program.spot_count()
  goal = min(spot_count, swarm.robots.size)
  var captions = List<Text>(), last_shown = 0
  while swarm.settled_count < goal and swarm.round - swarm.last_settling < patience {
    share = min((100.0 * F64(swarm.settled_count) / F64(spot_count)).round(), 99.0)
    if stop_at is some(target) and share >= F64(target) { break }

    stalled = swarm.round - swarm.last_settling
    due = interval else max(min(2 + swarm.round / 40, 2 + goal / 10), stalled / 40)
    if swarm.round == 0 or swarm.round - last_shown >= due {
      last_shown = swarm.round
      captions.push("{swarm.settled_count}/{spot_count}  ROUND {swarm.round}  ")
    }

    swarm.run_rounds(1)
  }

  verdict = if swarm.settled_count == spot_count { "FINISHED" } else { "UNFINISHED" }
  captions + ["{swarm.settled_count}/{spot_count}  ROUND {swarm.round}  {verdict}"]
}

test "the camera shows the rounds that a look at every one would, in a fast run or a slow one" {
  set_time_limit(120s)
  setup = Setup {
    text: "# # # # # #\n # # # # # #",
    robots: each(5, 12, 20),
    chatter: each(25, 75, 100),
    patience: each(90, 700),
    interval: each(none, Rounds.of(7)),
    stop_at: each(none, Target.of(8), Target.of(42), Target.of(95)),
  }

  expect setup.film().shots().map(shot => shot.caption) == plain_captions(setup)
}

test "a stopped film's last frame shows the table as it was left, with its unfilled spots" {
  set_time_limit(120s)
  film = Setup { text: block_of_8, stop_at: 38, interval: 50 }.film()
  expect film.camera.caption == "3/8  ROUND 80  UNFINISHED"

  (swarm, last) = (film.camera.swarm, film.last_frame())
  for cell in swarm.cells + film.outcome().unfilled {
    color = if swarm.cells.has(cell) { swarm.colors[cell] } else { Color.unfilled.pixel() }
    expect last.pixels[film.middle_of(cell)] == color
  }
}

test "a walker on an unfilled spot is white in the last frame" {
  set_time_limit(120s)
  film = Setup { text: hexagon, stop_at: 50, interval: 1000 }.film()
  spot = film.cell(4, 0)
  expect film.camera.swarm.cells.has(spot) and film.outcome().unfilled.has(spot)
  expect film.last_frame().pixels[film.middle_of(spot)] == Color.walker.pixel()
}

// Returns the symbol that a report's map has for what's shown in this color.
fn symbol_for(pixel: u8) -> u8 {
  color = Color.all.get(pixel) else {
    [_, _, green, blue] = palette.all_rgb()[pixel].be_bytes()
    return if blue > green { 'o' } else { '@' }  // The clump is blue.
  }

  match color {
    :unfilled => '_'
    :asleep | :walker => 'o'
    :seed => 'S'
    :bare_cell => ' '
    else => '?'
  }
}

test "the last frame shows just what the report's map does, however the run ends" (
  random_seed: Int,
  target: Target,
) {
  set_time_limit(120s)
  text = holed.ragged(random_seed, 8).replace("x", each("x", " "))
  film = Setup {
    text,
    robots: each(9, 70),
    random_seed,
    patience: each(90, 5000),
    stop_at: target,
  }.film()

  (swarm, outcome) = (film.camera.swarm, film.outcome())
  var shown = List.filled(swarm.colors.size, u8(0))
  for shot in film.shots() {
    for change in shot.changes { shown[change.cell] = change.color }
    expect shot.caption.ends_with("UNFINISHED") or not shown.has(Color.unfilled.pixel())
  }

  grid = swarm.program.grid
  symbols = read_map(report.describe(swarm, outcome))
  bounds = hex.Bounds.around((swarm.cells + outcome.unfilled).map(cell => grid.point(cell)), 0)
  for cell, pixel in shown {
    point = grid.point(Cell(cell))
    in_map = Point { x: point.x - bounds.left, y: point.y - bounds.top }
    expect symbol_for(pixel) == (symbols.get(in_map) else ' ')
  }
}
