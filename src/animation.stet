// Films a run as a GIF, and chooses which rounds to show.
import masks
import ./gif
import ./grid { Cell }
import ./lzw { Compressor }
import ./palette { Color }
import ./picture { Change, Picture, Shot }
import ./referee { Referee, Rounds }
import ./swarm { Swarm }

// These are in hundredths of a second.
const frame_delay = 5
const first_frame_delay = 100
const last_frame_delay = 400

// These make each reel take about as long to paint, which is a fraction of a millisecond.
const changes_per_reel = 2500
const changes_per_caption = 20

// A part of the film, which any core can paint.
pub type Reel { picture: Picture, shots: List<Shot>, is_first: Bool, is_last: Bool }

// Returns this reel's part of the file.
pub fn Reel.paint(self) -> List<u8> uses nothing {
  var compressor = Compressor.new(), out = List<u8>()
  if @is_first {
    out = gif.header(@picture.width, @picture.height, palette.all_rgb())
  }

  for shot in @shots { @picture.paint(shot, edit compressor, edit out) }
  if @is_last { out.extend(gif.trailer) }
  out
}

// A camera runs the swarm that it films.
pub type Camera {
  pub swarm: Swarm,
  rules: Referee,
  picture: Picture,
  interval: Rounds?,
  spot_count: Size,
  has_ended: Bool = false,

  // The round, the cells' colors and the caption in the latest frame.
  last_shown: Int? = none,
  colors: List<u8>,
  caption: Text? = none,
}

// With no `interval`, the camera picks the rounds itself.
pub fn Camera.new(take swarm: Swarm, rules: Referee, interval: Rounds?) -> Camera {
  picture = Picture.new(swarm.program.grid)
  spot_count = swarm.program.spot_count()
  colors = List.filled(swarm.colors.size, u8(gif.transparent))
  Camera { swarm, rules, picture, interval, spot_count, colors }
}

// Runs the swarm for long enough to fill a reel. Returns none after the last.
pub fn Camera.next_reel(edit self) -> Reel? uses nothing {
  // Filming ends: each reel is the last, or shows a later round than the one before.
  claim terminates
  claim (result is none) == old @has_ended
  claim @has_ended or @most_shots_left() < (old self).most_shots_left()

  if @has_ended { return none }

  is_first = @caption is none
  var shots = List<Shot>(), change_count = 0
  while change_count < changes_per_reel and not @has_ended {
    invariant @has_ended
      or @most_shots_left() <= (old self).most_shots_left() - Int(change_count > 0)

    shot = @run_to_next_shot() else @last_shot()
    change_count += shot.changes.size + changes_per_caption
    shots.push(shot)
  }

  Reel { picture: @picture, shots, is_first, is_last: @has_ended }
}

// This counts the rounds that could still be shown before the last.
spec fn Camera.most_shots_left(self) -> Int {
  @rules.most_rounds_left(@swarm) + Int(@last_shown != @swarm.round)
}

// Runs the swarm until a round is due to be shown. Returns none if the run is over first.
fn Camera.run_to_next_shot(edit self) -> Shot? {
  claim @has_ended == old @has_ended
  claim if result is none {
    @rules.is_over(@swarm)
  } else {
    @most_shots_left() < (old self).most_shots_left()
  }

  while not @rules.is_over(@swarm) {
    invariant @most_shots_left() <= (old self).most_shots_left()
    decreases @rules.most_rounds_left(@swarm)

    wait = @rounds_to_wait()
    if wait <= 0 {
      @last_shown = @swarm.round
      changes = take_changes(@swarm.colors, edit @colors)
      return @shoot(changes, "", if @swarm.round == 0 { first_frame_delay } else { frame_delay })
    }

    @rules.run(edit @swarm, wait)
  }

  none
}

// Ends the film with the table as it was left, its unfilled spots and the verdict.
fn Camera.last_shot(edit self) -> Shot {
  proved require @rules.is_over(@swarm)
  claim @has_ended and @rules.is_over(@swarm)

  @has_ended = true
  outcome = @rules.judge(@swarm)
  var colors = copy @swarm.colors
  for cell in outcome.unfilled {
    // A walker on an unfilled spot stays in view.
    if colors[cell] == Color.open_spot.pixel() { colors[cell] = Color.unfilled.pixel() }
  }

  // The film doesn't say why a run is unfinished.
  verdict = if outcome.verdict == :finished { "FINISHED" } else { "UNFINISHED" }
  @shoot(take_changes(colors, edit @colors), verdict, last_frame_delay)
}

// The film starts slowly, to show the hop counts spread, and speeds up until the whole run takes
// about half a minute. It hurries through a jam, but that can end in any round.
fn Camera.rounds_to_wait(self) -> Int {
  waited = @swarm.round - (@last_shown else return 0)
  if @interval is some(interval) { return interval - waited }

  cruising = 2 + min(@spot_count, @swarm.robots.size) / 10
  usual = min(2 + @swarm.round / 40, cruising)
  if waited < usual { return usual - waited }
  if waited < (@swarm.round - @swarm.last_settling) / 40 { 1 } else { 0 }
}

fn Camera.shoot(edit self, take changes: List<Change>, verdict: Str, delay: u16) -> Shot {
  caption = "{@swarm.settled_count}/{@spot_count}  ROUND {@swarm.round}  {verdict}"
  Shot { changes, old_caption: replace(edit @caption, caption), caption, delay }
}

// Brings `shown` up to date, and returns what was different.
simd fn take_changes(colors: [u8], edit shown: [u8]) -> List<Change> {
  require colors.size == shown.size

  var changes = List<Change>(), at = 0
  while at + 64 <= colors.size {
    var different = masks.bitmask_x64(k => colors[at + k] != shown[at + k])
    while different != 0 {
      cell = at + masks.first_set_bit(different)
      changes.push(Change { cell: Cell(cell), color: colors[cell] })
      different = masks.clear_first_set_bit(different)
    }

    at += 64
  }

  for cell in at..colors.size {
    if colors[cell] != shown[cell] {
      changes.push(Change { cell: Cell(cell), color: colors[cell] })
    }
  }

  shown.copy_from(colors)
  changes
}
