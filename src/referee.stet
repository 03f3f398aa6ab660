// Watches a swarm from above, and decides when its run is over. The robots never hear of this.
import ./grid { Cell }
import ./hex
import ./layout { Layout }
import ./swarm { Swarm }

// A step usually takes 10 to 30 rounds, so this leaves time for several laps.
const patience_per_open_side = 100

pub type Rounds = Int where it >= 1

// The share of the shape at which to stop a run.
pub type Target = Int where 1 <= it <= 100

pub type Verdict = finished | stopped(share: Int) | out_of_robots | jammed

pub data Outcome {
  verdict: Verdict,
  unfilled: List<Cell>,  // the spots with no settled robot, row by row
}

// Returns how many rounds to wait for the next robot to settle. The longest fair wait is for a lone
// walker that goes all the way around the clump and the shape.
pub fn default_patience(layout: Layout) -> Rounds {
  var is_solid = copy layout.shape
  for cell in layout.clump { is_solid[cell] = true }

  var open_sides = 0
  for cell, solid in is_solid {
    if solid {
      open_sides += hex.sides.count(side => not is_solid[layout.grid.neighbor(Cell(cell), side)])
    }
  }

  patience_per_open_side * open_sides
}

// Returns the filled spots as a percentage of all the spots, to the nearest, with halves rounded
// up. But it's at most 99 until the last spot is filled.
fn share(filled: Int, spot_count: Int) -> Int {
  claim if 0 <= filled <= spot_count { (result >= 100) == (filled == spot_count) }
  claim every target: Target {
    if 0 <= filled <= spot_count {
      (result >= target) == has_reached(filled, spot_count, target)
    }
  }

  if filled == spot_count { return 100 }
  min((200 * filled + spot_count) / (2 * spot_count), 99)
}

// A share rounds to the target or more once it's within half a percent of it, but 100 takes every
// spot.
spec fn has_reached(filled: Int, spot_count: Int, stop_at: Target?) -> Bool {
  target = stop_at else return false
  if target == 100 { filled >= spot_count } else { 200 * filled >= (2 * target - 1) * spot_count }
}

// A run is over when its share has reached `target`, no robots are left, or none has settled for
// `patience` rounds.
pub type Referee {
  pub readonly target: Target,
  patience: Rounds,
  goal: Int,  // how many robots have settled when the target is reached or no robots are left
}

// With no `stop_at`, the target is the whole shape.
pub fn Referee.new(layout: Layout, patience: Rounds, stop_at: Target? = none) -> Referee {
  // While there's a spot to fill and a robot to fill it, it waits just as long as it was told. But
  // it stops as soon as the target is reached.
  spec spots = layout.shape.count(is_spot => is_spot)
  claim every later: Swarm {
    result.is_over(later)
      == (later.settled_count >= min(spots, 1 + layout.clump.size)
        or has_reached(later.settled_count, spots, stop_at)
        or later.round - later.last_settling >= patience)
  }

  claim result.target == (stop_at else 100)

  target = stop_at else 100
  spot_count = layout.shape.count(is_spot => is_spot)
  fewest_to_reach = spot_count.partition_point(filled => share(filled, spot_count) < target)
  Referee { target, patience, goal: min(fewest_to_reach, 1 + layout.clump.size) }
}

// Asking for the whole shape ends and judges a run just as giving no target does.
pub proof fn target_of_100_changes_nothing(layout: Layout, swarm: Swarm, patience: Rounds) {
  claim Referee.new(layout, patience, 100) == Referee.new(layout, patience)
  claim if Referee.new(layout, patience, 100).judge(swarm) returns targeted
      and Referee.new(layout, patience).judge(swarm) returns whole {
    targeted.verdict == whole.verdict
  }
}

pub fn Referee.is_over(self, swarm: Swarm) -> Bool {
  swarm.settled_count >= @goal or swarm.round - swarm.last_settling >= @patience
}

// The longest that a run can still take, if each robot settles only just in time.
pub spec fn Referee.most_rounds_left(self, swarm: Swarm) -> Int {
  max((@goal - swarm.settled_count) * @patience - (swarm.round - swarm.last_settling), 0)
}

// Runs this many rounds, or fewer if the run ends first.
pub fn Referee.run(self, edit swarm: Swarm, rounds: Rounds) {
  claim terminates
  claim @is_over(old swarm) or swarm.round > old swarm.round
  claim @is_over(swarm) or swarm.round == old swarm.round + rounds
  claim swarm.round + @most_rounds_left(swarm) <= old swarm.round + @most_rounds_left(old swarm)

  var left: Int = rounds
  while left > 0 and not @is_over(swarm) {
    invariant left >= 0 and swarm.round + left == old swarm.round + rounds
    decreases left

    start = swarm.round
    swarm.run_rounds(min(left, @patience - (swarm.round - swarm.last_settling)))
    left -= swarm.round - start
  }
}

pub fn Referee.run_to_end(self, edit swarm: Swarm) {
  claim terminates
  claim @is_over(swarm)
  claim swarm.round - old swarm.round <= @most_rounds_left(old swarm)

  while not @is_over(swarm) {
    invariant swarm.round + @most_rounds_left(swarm)
      <= old swarm.round + @most_rounds_left(old swarm)
    decreases @most_rounds_left(swarm)

    @run(edit swarm, @patience)
  }
}

// The unfilled spots are just those with no settled robot, and it's finished only if there are
// none.
spec fn is_fair(swarm: Swarm, outcome: Outcome) -> Bool {
  (outcome.verdict == :finished) == (outcome.unfilled.size == 0)
    and (every cell in outcome.unfilled { cell < swarm.program.shape.size })
    and every cell in 0..swarm.program.shape.size {
      (any listed in outcome.unfilled { listed == cell })
        == (swarm.program.shape[cell] and not is_filled(swarm, cell, swarm.cells.size))
    }
}

// Returns whether one of the first `count` robots has settled in the cell.
spec fn is_filled(swarm: Swarm, cell: Int, count: Int) -> Bool {
  any i in 0..min(count, swarm.cells.size) {
    swarm.cells[i] == cell and swarm.robots[i].phase == :settled
  }
}

// This goes by where the robots really are, and not by their count.
pub fn Referee.judge(self, swarm: Swarm) -> Outcome {
  spec spots = swarm.program.shape.count(is_spot => is_spot)
  claim is_fair(swarm, result)
  claim swarm.settled_count + result.unfilled.size == spots

  // An unfinished swarm is called stopped just if it has reached the target. If it hasn't, it's
  // called jammed just if it has robots left.
  spec is_stopped = has_reached(swarm.settled_count, spots, @target)
  claim (result.verdict is :stopped(_)) == (result.unfilled.size > 0 and is_stopped)
  claim (result.verdict == :jammed)
    == (result.unfilled.size > 0 and not is_stopped and swarm.settled_count < swarm.robots.size)

  // The share that's given is the nearest, and a half goes up, unless that would take it past 99.
  claim if result.verdict is :stopped(percent) {
    (2 * percent - 1) * spots <= 200 * swarm.settled_count
      and (percent == 99 or 200 * swarm.settled_count < (2 * percent + 1) * spots)
  }

  // No run is said to have stopped at 100%.
  claim if result.verdict is :stopped(percent) { percent < 100 }

  var is_unfilled = copy swarm.program.shape
  for i, robot in swarm.robots {
    invariant every cell in 0..is_unfilled.size {
      is_unfilled[cell] == (swarm.program.shape[cell] and not is_filled(swarm, cell, i))
    }

    invariant is_unfilled.count(is_open => is_open)
      == spots - swarm.robots[..i].count(other => other.phase == :settled)

    if robot.phase == :settled { is_unfilled[swarm.cells[i]] = false }
  }

  var unfilled = List<Cell>()
  for cell in 0..is_unfilled.size {
    invariant unfilled.size == is_unfilled[..cell].count(is_open => is_open)

    if is_unfilled[cell] { unfilled.push(Cell(cell)) }
  }

  reached = share(swarm.settled_count, swarm.program.spot_count())
  verdict: Verdict = if unfilled.is_empty() {
    :finished
  } else if reached >= @target {
    :stopped(reached)
  } else if swarm.robots.all(robot => robot.phase == :settled) {
    :out_of_robots
  } else {
    :jammed
  }

  Outcome { verdict, unfilled }
}
