// The part of a walker's program that it runs in nearly every round, written for 64 walkers at
// once. For anything else, a robot is handed to `Robot.act`, which is the whole program. A change
// to `Robot.walk` has to be made here too, and swarm.tests compares the two.
import masks
import ./dice
import ./hex { Sides, all_sides }
import ./robot { Track }

pub const lane_count = 64

// A byte for each robot.
pub type Row = [u8; lane_count]

// What a walker is standing on. It has to hear from all its neighbors before it leaves a spot, even
// a poor one, which is one that it's known to decide against.
pub const bare: u8 = 0
pub const poor_spot: u8 = 1
pub const possible_spot: u8 = 2

// What a robot's neighbors would tell it, and what it stands on.
pub data Cues {
  standing: u8 = 0,  // A message from these is from a wall.
  alerts: u8 = 0,    // A message from these is more than routine.
  ground: u8 = bare,
}

pub const never_touched: u8 = 0xff

// A robot that isn't walking has walls all around and nothing ahead, which the routine leaves
// alone.
pub data Lane {
  track: Track = Track { walls: all_sides, walkers: 0, ahead: 0 },
  cues: Cues = Cues {},
  awaited: u8 = never_touched,  // A robot in the clump leaves when it touches just these sides.
}

pub type Lanes {
  walls: Row = [all_sides; lane_count],
  walkers: Row = [0; lane_count],
  ahead: Row = [0; lane_count],
  standing: Row = [0; lane_count],
  alerts: Row = [0; lane_count],
  ground: Row = [bare; lane_count],
  awaited: Row = [never_touched; lane_count],
}

pub fn Lanes.new() -> Lanes { Lanes {} }

pub inline fn Lanes.get(self, k: masks.Lane64) -> Lane {
  Lane {
    track: Track { walls: @walls[k], walkers: @walkers[k], ahead: @ahead[k] },
    cues: Cues { standing: @standing[k], alerts: @alerts[k], ground: @ground[k] },
    awaited: @awaited[k],
  }
}

pub inline fn Lanes.set(edit self, k: masks.Lane64, lane: Lane) {
  @set_track(k, lane.track)
  @set_cues(k, lane.cues)
  @awaited[k] = lane.awaited
}

pub inline fn Lanes.set_track(edit self, k: masks.Lane64, track: Track) {
  (@walls[k], @walkers[k], @ahead[k]) = (track.walls, track.walkers, track.ahead)
}

pub inline fn Lanes.set_cues(edit self, k: masks.Lane64, cues: Cues) {
  (@standing[k], @alerts[k], @ground[k]) = (cues.standing, cues.alerts, cues.ground)
}

// Each of these has a bit for each lane.
pub data Decisions {
  sends: u64,
  steps: u64,
  unusual: u64,  // It needs the whole program. It has taken in what it heard, and rolled once.
}

// Runs a round for each robot. `heard` has the side that it heard, if any.
pub inline fn Lanes.run(
  edit self,
  touching: Row,
  heard: Row,
  edit all_dice: [u32; lane_count],
  sending_limit: u32,
) -> Decisions {
  var is_unusual: Row = [0; lane_count], free: Row = [0; lane_count], blocked: Row = [0; lane_count]
  var walls: Row = [0; lane_count], ahead: Row = [0; lane_count], walkers: Row = [0; lane_count]
  for k in 0..lane_count {
    new_wall = heard[k] & @standing[k]
    walls[k] = @walls[k] | new_wall
    walkers[k] = ((@walkers[k] & touching[k]) | heard[k]) & ~new_wall
    open = walls[k] ^ all_sides
    ahead[k] = if open == 0 { @ahead[k] } else { first_counterclockwise(open, @ahead[k]) }

    unheard = if @ground[k] == bare { 0 } else { touching[k] ^ (walls[k] | walkers[k]) }
    may_settle = (unheard == 0) & (@ground[k] == possible_spot)
    unusual = may_settle | (heard[k] & @alerts[k] != 0) | (touching[k] == @awaited[k])
    way = if unusual | (unheard != 0) { 0 } else { ahead[k] }
    is_unusual[k] = if unusual { 0xff } else { 0 }
    free[k] = way & ~touching[k]
    blocked[k] = way & walkers[k]
  }

  // A walker that's held up by another rolls for its impatience before it rolls to send.
  var once = [u32(0); lane_count], twice = [u32(0); lane_count]
  for k in 0..lane_count {
    (once[k], twice[k]) = (dice.roll(all_dice[k]), dice.roll_twice(all_dice[k]))
  }

  sends_at_once = at_most(once, sending_limit)
  held_up = masks.bitmask_x64(k => blocked[k] != 0)
  impatient = held_up & at_most(once, highest_impatient)
  for k in 0..lane_count {
    all_dice[k] = if (held_up >> k) & 1 != 0 { twice[k] } else { once[k] }
  }

  // An impatient one crosses over to the next wall, if there's another.
  for k in 0..lane_count {
    held = walls[k] | clockwise_of[ahead[k] & all_sides]
    crossed = counterclockwise_of[first_counterclockwise(held, ahead[k]) & all_sides]
    @walls[k] = if (impatient >> k) & 1 != 0 { held } else { walls[k] }
    @ahead[k] = if (impatient >> k) & 1 != 0 { crossed } else { ahead[k] }
    @walkers[k] = walkers[k]
  }

  Decisions {
    sends: (sends_at_once & ~held_up) | (at_most(twice, sending_limit) & held_up),
    steps: masks.bitmask_x64(k => free[k] != 0) & ~sends_at_once,
    unusual: masks.bitmask_x64(k => is_unusual[k] != 0),
  }
}

// Returns a bit for each of the dice that's no higher than `limit`.
pub inline fn at_most(rolled: [u32; lane_count], limit: u32) -> u64 {
  var bits: u64 = 0
  for part in 0..4 {
    bits |= u64(masks.bitmask_x16(k => rolled[16 * part + k] <= limit)) << (16 * part)
  }

  bits
}

const highest_impatient = dice.highest_to_come_up(robot.impatience) else 0

// Returns the first of the sides that's met in turning counterclockwise from `start`, which is a
// set of one side, and may itself be the answer.
inline fn first_counterclockwise(sides: u8, start: u8) -> u8 {
  before_wrapping = sides & (start +% start -% 1)
  highest_of[(if before_wrapping == 0 { sides } else { before_wrapping }) & all_sides]
}

// These tables are indexed by a set of sides, and are small enough to be read by shuffles.
const highest_of = table_of(set => if set == 0 { 0 } else { u8(1) << (set.bit_width() - 1) })
const clockwise_of = table_of(set => ((set << 1) | (set >> 5)) & all_sides)
const counterclockwise_of = table_of(set => (set >> 1) | ((set & 1) << 5))

fn table_of(entry: fn(Sides) -> u8) -> [u8; 64] {
  var entries = [u8(0); 64]
  for set in 0..64 { entries[set] = entry(Sides(set)) }
  entries
}
