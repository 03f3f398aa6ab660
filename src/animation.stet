// Films a run as a GIF, and chooses which rounds to show.
import masks
import ./gif
import ./grid { Cell }
import ./lzw { Compressor }
import ./palette { Color }
import ./picture { Change, Picture, Shot }
import ./referee { Outcome, Referee, Rounds }
import ./swarm { Swarm }

// These are in hundredths of a second.
const frame_delay = 5
const first_frame_delay = 100
const last_frame_delay = 400

pub type Camera {
  picture: Picture,
  compressor: Box<Compressor>,
  interval: Rounds?,
  spot_count: Int,

  // The round, the cells' colors and the caption in the latest frame.
  last_shown: Int? = none,
  colors: List<u8>,
  caption: Text? = none,
}

// With no `interval`, the camera picks the rounds itself.
pub fn Camera.new(swarm: Swarm, interval: Rounds?) -> Camera {
  Camera {
    picture: Picture.new(swarm.program.grid),
    compressor: Compressor.new(),
    interval,
    spot_count: swarm.program.spot_count(),
    colors: List.filled(swarm.colors.size, u8(gif.transparent)),
  }
}

pub fn Camera.header(self) -> List<u8> {
  gif.header(@picture.width, @picture.height, palette.all_rgb())
}

// Runs the swarm up to the next round to show, and returns its frame, or none if the run has ended.
pub fn Camera.next_frame(edit self, edit swarm: Swarm, referee: Referee) -> List<u8>? {
  while not referee.is_over(swarm) {
    wait = @rounds_to_wait(swarm)
    if wait <= 0 {
      @last_shown = swarm.round
      return @shoot(
        swarm,
        swarm.colors,
        "",
        if swarm.round == 0 { first_frame_delay } else { frame_delay },
      )
    }

    referee.run(edit swarm, wait)
  }

  none
}

// Returns the last frame, which has the verdict, and the end of the file.
pub fn Camera.ending(edit self, swarm: Swarm, outcome: Outcome) -> List<u8> {
  verdict = if outcome.verdict == :finished { "FINISHED" } else { "UNFINISHED" }
  var colors = swarm.colors
  for cell in outcome.unfilled { colors[cell] = Color.unfilled.pixel() }
  concat([@shoot(swarm, colors, verdict, last_frame_delay), gif.trailer])
}

// The film starts slowly, to show the hop counts spread, and speeds up until the whole run takes
// about half a minute. It hurries through a jam, but that can end in any round.
fn Camera.rounds_to_wait(self, swarm: Swarm) -> Int {
  waited = swarm.round - (@last_shown else return 0)
  if @interval is some(interval) { return interval - waited }

  cruising = 2 + min(@spot_count, swarm.robots.size) / 10
  usual = min(2 + swarm.round / 40, cruising)
  if waited < usual {
    usual - waited
  } else {
    Int(waited < (swarm.round - swarm.last_settling) / 40)
  }
}

fn Camera.shoot(edit self, swarm: Swarm, colors: [u8], verdict: Str, delay: u16) -> List<u8> {
  caption = "{swarm.settled_count}/{@spot_count}  ROUND {swarm.round}  {verdict}"
  old_caption = replace(edit @caption, caption)
  var frame = List<u8>()
  shot = Shot { changes: take_changes(colors, edit @colors), caption, old_caption, delay }
  @picture.paint(shot, edit @compressor, edit frame)
  frame
}

// Brings `shown` up to date, and returns what was different.
simd fn take_changes(colors: [u8], edit shown: [u8]) -> List<Change> {
  require colors.size == shown.size

  var changes = List<Change>(), at = 0
  while at + 64 <= colors.size {
    var different = masks.bitmask_x64(k => colors[at + k] != shown[at + k])
    while different != 0 {
      cell = at + masks.first_set_bit(different)
      changes.push(Change { cell: Cell(cell), color: colors[cell] })
      different = masks.clear_first_set_bit(different)
    }

    at += 64
  }

  for cell in at..colors.size {
    if colors[cell] != shown[cell] {
      changes.push(Change { cell: Cell(cell), color: colors[cell] })
    }
  }

  shown.copy_from(colors)
  changes
}
