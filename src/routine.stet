// The part of a walker's program that it runs in nearly every round, written for 64 walkers at
// once. For anything else, a robot is handed to `Robot.act`, which is the whole program. A change
// to `Robot.walk` has to be made here too, or proofs/robot.stet fails.
import masks
import ./dice
import ./hex { Side, Sides, all_sides }
import ./robot { Track }

pub const lane_count = 64

// A byte for each robot.
pub type Row = [u8; lane_count]

// What a walker is standing on. It has to hear from all its neighbors before it leaves a spot, even
// a poor one, which is one that it's known to decide against.
pub const bare: u8 = 0
pub const poor_spot: u8 = 1
pub const possible_spot: u8 = 2

// What a robot's neighbors would tell it, and what it stands on.
pub data Cues {
  standing: u8 = 0,  // A message from these is from a wall.
  alerts: u8 = 0,    // A message from these is more than routine.
  ground: u8 = bare,
}

pub const never_touched: u8 = 0xff

// A robot that isn't walking has walls all around and nothing ahead, which the routine leaves
// alone.
pub data Lane {
  track: Track = Track { walls: all_sides, walkers: 0, ahead: 0 },
  cues: Cues = Cues {},
  awaited: u8 = never_touched,  // A robot in the clump leaves when it touches just these sides.
}

pub type Lanes {
  walls: Row = [all_sides; lane_count],
  walkers: Row = [0; lane_count],
  ahead: Row = [0; lane_count],
  standing: Row = [0; lane_count],
  alerts: Row = [0; lane_count],
  ground: Row = [bare; lane_count],
  awaited: Row = [never_touched; lane_count],
}

pub fn Lanes.new() -> Lanes { Lanes {} }

pub inline fn Lanes.get(self, k: masks.Lane64) -> Lane {
  Lane {
    track: Track { walls: @walls[k], walkers: @walkers[k], ahead: @ahead[k] },
    cues: Cues { standing: @standing[k], alerts: @alerts[k], ground: @ground[k] },
    awaited: @awaited[k],
  }
}

pub inline fn Lanes.set(edit self, k: masks.Lane64, lane: Lane) {
  @set_track(k, lane.track)
  @set_cues(k, lane.cues)
  @awaited[k] = lane.awaited
}

pub inline fn Lanes.set_track(edit self, k: masks.Lane64, track: Track) {
  (@walls[k], @walkers[k], @ahead[k]) = (track.walls, track.walkers, track.ahead)
}

pub inline fn Lanes.set_cues(edit self, k: masks.Lane64, cues: Cues) {
  (@standing[k], @alerts[k], @ground[k]) = (cues.standing, cues.alerts, cues.ground)
}

// What a walker makes of its senses. `free` and `blocked` have the side ahead of it, if that's
// empty or has a walker.
pub data View { track: Track, is_unusual: Bool, free: u8, blocked: u8 }

pub inline fn Lane.look(self, touching: u8, heard: u8) -> View {
  new_wall = heard & @cues.standing
  walls = @track.walls | new_wall
  walkers = ((@track.walkers & touching) | heard) & ~new_wall
  open = walls ^ all_sides
  ahead = if open == 0 { @track.ahead } else { first_counterclockwise(open, @track.ahead) }

  unheard = if @cues.ground == bare { 0 } else { touching ^ (walls | walkers) }
  may_settle = (unheard == 0) & (@cues.ground == possible_spot)
  is_unusual = may_settle | (heard & @cues.alerts != 0) | (touching == @awaited)
  way = if is_unusual | (unheard != 0) { 0 } else { ahead }
  View {
    track: Track { walls, walkers, ahead },
    is_unusual,
    free: way & ~touching,
    blocked: way & walkers,
  }
}

// An impatient walker crosses over to the next wall, if there's another.
inline fn crossed_over(track: Track) -> Track {
  claim every ahead: Side {
    if track.walls <= all_sides and track.ahead == hex.only(ahead) {
      result.walls == track.walls | hex.only(hex.clockwise(ahead))
        and result.ahead == hex.only(hex.counterclockwise(hex.first_in(Sides(result.walls), ahead)))
    }
  }

  walls = track.walls | clockwise_of[track.ahead & all_sides]
  ahead = counterclockwise_of[first_counterclockwise(walls, track.ahead) & all_sides]
  Track { ..track, walls, ahead }
}

// What the routine does for one robot in one round.
pub data Turn { track: Track, dice: u32, sends: Bool, steps: Bool, is_unusual: Bool }

pub spec fn Lane.turn(self, touching: u8, heard: u8, start: u32, sending_limit: u32) -> Turn {
  view = @look(touching, heard)
  is_impatient = view.blocked != 0 and dice.roll(start) <= highest_impatient
  rolled = if view.blocked != 0 { dice.roll_twice(start) } else { dice.roll(start) }
  Turn {
    track: if is_impatient { crossed_over(view.track) } else { view.track },
    dice: rolled,
    sends: rolled <= sending_limit,
    steps: view.free != 0 and dice.roll(start) > sending_limit,
    is_unusual: view.is_unusual,
  }
}

// Each of these has a bit for each lane.
pub data Decisions {
  sends: u64,
  steps: u64,
  unusual: u64,  // It needs the whole program. It has taken in what it heard, and rolled once.
}

// Runs a round for each robot. `heard` has the side that it heard, if any.
pub inline fn Lanes.run(
  edit self,
  touching: Row,
  heard: Row,
  edit all_dice: [u32; lane_count],
  sending_limit: u32,
) -> Decisions {
  // What a robot does depends on its own lane, senses and dice, and on no other's.
  claim every k in 0..lane_count {
    (old self).get(k).turn(touching[k], heard[k], (old all_dice)[k], sending_limit) == Turn {
      track: @get(k).track,
      dice: all_dice[k],
      sends: has_bit(result.sends, k),
      steps: has_bit(result.steps, k),
      is_unusual: has_bit(result.unusual, k),
    }
  }

  var is_unusual: Row = [0; lane_count], free: Row = [0; lane_count], blocked: Row = [0; lane_count]
  var walls: Row = [0; lane_count], ahead: Row = [0; lane_count], walkers: Row = [0; lane_count]
  for k in 0..lane_count {
    view = @get(k).look(touching[k], heard[k])
    (walls[k], walkers[k], ahead[k]) = (view.track.walls, view.track.walkers, view.track.ahead)
    is_unusual[k] = if view.is_unusual { 0xff } else { 0 }
    (free[k], blocked[k]) = (view.free, view.blocked)
  }

  // A walker that's held up by another rolls for its impatience before it rolls to send.
  var once = [u32(0); lane_count], twice = [u32(0); lane_count]
  for k in 0..lane_count {
    (once[k], twice[k]) = (dice.roll(all_dice[k]), dice.roll_twice(all_dice[k]))
  }

  sends_at_once = at_most(once, sending_limit)
  held_up = masks.bitmask_x64(k => blocked[k] != 0)
  impatient = held_up & at_most(once, highest_impatient)
  for k in 0..lane_count {
    all_dice[k] = if (held_up >> k) & 1 != 0 { twice[k] } else { once[k] }
  }

  for k in 0..lane_count {
    invariant every j in 0..k {
      track = Track { walls: walls[j], walkers: walkers[j], ahead: ahead[j] }
      @get(j).track == if has_bit(impatient, j) { crossed_over(track) } else { track }
    }

    crossed = crossed_over(Track { walls: walls[k], walkers: walkers[k], ahead: ahead[k] })
    @walls[k] = if (impatient >> k) & 1 != 0 { crossed.walls } else { walls[k] }
    @ahead[k] = if (impatient >> k) & 1 != 0 { crossed.ahead } else { ahead[k] }
    @walkers[k] = walkers[k]
  }

  Decisions {
    sends: (sends_at_once & ~held_up) | (at_most(twice, sending_limit) & held_up),
    steps: masks.bitmask_x64(k => free[k] != 0) & ~sends_at_once,
    unusual: masks.bitmask_x64(k => is_unusual[k] != 0),
  }
}

// Returns a bit for each of the dice that's no higher than `limit`.
pub inline fn at_most(rolled: [u32; lane_count], limit: u32) -> u64 {
  claim every k in 0..lane_count { has_bit(result, k) == (rolled[k] <= limit) }

  var bits: u64 = 0
  for part in 0..4 {
    bits |= u64(masks.bitmask_x16(k => rolled[16 * part + k] <= limit)) << (16 * part)
  }

  bits
}

const highest_impatient = dice.highest_to_come_up(robot.impatience) else 0

// Returns the first of the sides that's met in turning counterclockwise from `start`, which is a
// set of one side, and may itself be the answer.
inline fn first_counterclockwise(sides: u8, start: u8) -> u8 {
  claim every side: Side {
    if 0 < sides <= all_sides and start == hex.only(side) {
      result == hex.only(hex.first_in(Sides(sides), side))
    }
  } by {
    if 0 < sides <= all_sides { highest_is_first(Sides(sides), side) }
  }

  before_wrapping = sides & (start +% start -% 1)
  highest_of[(if before_wrapping == 0 { sides } else { before_wrapping }) & all_sides]
}

proof fn highest_is_first(sides: Sides, side: Side) {
  require sides != 0

  spec before_wrapping = sides & (hex.only(side) +% hex.only(side) -% 1)
  spec set = (if before_wrapping == 0 { sides } else { before_wrapping }) & all_sides
  claim highest_of[set] == hex.only(hex.first_in(sides, side))
}

// These tables are indexed by a set of sides, and are small enough to be read by shuffles.
const highest_of = table_of(set => if set == 0 { 0 } else { u8(1) << (set.bit_width() - 1) })
const clockwise_of = table_of(set => ((set << 1) | (set >> 5)) & all_sides)
const counterclockwise_of = table_of(set => (set >> 1) | ((set & 1) << 5))

fn table_of(entry: fn(Sides) -> u8) -> [u8; 64] {
  var entries = [u8(0); 64]
  for set in 0..64 { entries[set] = entry(Sides(set)) }
  entries
}
