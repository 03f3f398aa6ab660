// Films a run as a GIF, and chooses which rounds to show.
import ./gif
import ./grid { Cell }
import ./picture { Picture }
import ./referee { Outcome, Rounds }
import ./swarm { Swarm }

// These are in hundredths of a second.
const frame_delay = 5
const first_frame_delay = 100
const last_frame_delay = 400

pub type Camera {
  picture: Picture,
  encoder: gif.Encoder,
  interval: Rounds?,
  spot_count: Int,
  last_shown: Int? = none,  // the round in the latest frame
}

// With no `interval`, the camera picks the rounds itself.
pub fn Camera.new(swarm: Swarm, interval: Rounds?) -> Camera {
  picture = Picture.new(swarm.program.grid)
  encoder = gif.Encoder.new(picture.width, picture.height)
  Camera { picture, encoder, interval, spot_count: swarm.program.spot_count() }
}

pub fn Camera.header(self) -> List<u8> { @encoder.header(picture.palette()) }

// Returns a frame, if this round is one to show.
pub fn Camera.frame(edit self, swarm: Swarm) -> List<u8>? {
  interval = @interval else @automatic_interval(swarm)
  if @last_shown is some(round) and swarm.round - round < interval { return none }

  @last_shown = swarm.round
  @shoot(swarm, [], "", if swarm.round == 0 { first_frame_delay } else { frame_delay })
}

// Returns the last frame, which has the verdict, and the end of the file.
pub fn Camera.ending(edit self, swarm: Swarm, outcome: Outcome) -> List<u8> {
  verdict = if outcome.verdict == :finished { "FINISHED" } else { "UNFINISHED" }
  concat([@shoot(swarm, outcome.unfilled, verdict, last_frame_delay), gif.trailer])
}

// The film starts slowly, to show the hop counts spread, and speeds up until the whole run takes
// about half a minute. It hurries through a jam.
fn Camera.automatic_interval(self, swarm: Swarm) -> Int {
  cruising = 2 + min(@spot_count, swarm.robots.size) / 10
  max(min(2 + swarm.round / 40, cruising), (swarm.round - swarm.last_settling) / 40)
}

fn Camera.shoot(edit self, swarm: Swarm, unfilled: [Cell], verdict: Str, delay: u16) -> List<u8> {
  caption = "{swarm.settled_count}/{@spot_count}  ROUND {swarm.round}  {verdict}"
  @picture.paint(swarm, unfilled, caption)
  @encoder.frame(@picture.pixels, delay)
}
