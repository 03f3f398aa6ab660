import ./dice { Percent }
import ./fixtures { block_of_200, block_of_8, hanging_from_seed, layout_of, ring }
import ./holed
import ./layout { RobotCount }

fn outcome_of(
  text: Str,
  robots: RobotCount?,
  chatter: Percent = 25,
  random_seed: Int = 1,
  stop_at: Target? = none,
) -> (Outcome, Swarm) {
  layout = layout_of(text, robots)
  var swarm = Swarm.new(layout, chatter, random_seed)
  rules = Referee.new(layout, default_patience(layout), stop_at)
  rules.run_to_end(edit swarm)
  (rules.judge(swarm), swarm)
}

test "a run ends as soon as the shape is full or the robots are used up" (random_seed: Int) {
  for robots in 1..=10 {
    (outcome, swarm) = outcome_of(ring, robots, random_seed: random_seed)
    expect outcome.verdict == if robots < 7 { Verdict.out_of_robots } else { Verdict.finished }
    expect outcome.unfilled.size == max(7 - robots, 0) and swarm.last_settling == swarm.round
  }
}

test "robots that never send, or never listen, are jammed" {
  (outcome, swarm) = outcome_of("o o S # #", none, chatter: each(0, 100))
  expect outcome.verdict == :jammed and outcome.unfilled.size == 2

  // Five cells in a row have 22 open sides.
  expect swarm.last_settling == 0 and swarm.round == 2200
}

test "a large ragged shape with holes is finished within the usual patience" (random_seed: Int) {
  set_time_limit(120s)
  text = holed.ragged(random_seed, 24)
  robots = text.count("#") + each(0, 50)
  expect outcome_of(text, robots, random_seed: random_seed).0.verdict == :finished
}

test "a part that hangs into a hole from a drawn seed alone is listed as unfilled" {
  (outcome, swarm) = outcome_of(hanging_from_seed, none)
  expect outcome == Outcome { verdict: :jammed, unfilled: [swarm.cells[0] + 1] }
}

expect share(3, 8) == 38 and share(1, 3) == 33 and share(2, 3) == 67
expect share(1, 200) == 1 and share(1, 201) == 0
expect share(994, 1000) == 99 and share(995, 1000) == 99 and share(1000, 1000) == 100

fn plain_share(swarm: Swarm) -> Int {
  filled = swarm.robots.count(robot => robot.phase == :settled)
  spot_count = swarm.program.shape.count(is_spot => is_spot)
  nearest = 100 * filled / spot_count + Int(2 * (100 * filled % spot_count) >= spot_count)
  if nearest == 100 and filled < spot_count { 99 } else { nearest }
}

// Runs a swarm that knows of no target, and looks at it after every round.
fn plain_ending(take swarm: Swarm, patience: Rounds, target: Target) -> (Verdict, Swarm) {
  loop {
    if swarm.settled_count == swarm.program.spot_count() { return (:finished, swarm) }
    if plain_share(swarm) >= target { return (:stopped(plain_share(swarm)), swarm) }
    if swarm.settled_count == swarm.robots.size { return (:out_of_robots, swarm) }
    if swarm.round - swarm.last_settling == patience { return (:jammed, swarm) }
    swarm.run_rounds(1)
  }
}

fn expect_plain_ending(layout: Layout, random_seed: Int, patience: Rounds, target: Target) {
  var swarm = Swarm.new(layout, 25, random_seed)
  (verdict, plain) = plain_ending(swarm, patience, target)
  rules = Referee.new(layout, patience, target)
  rules.run_to_end(edit swarm)
  expect rules.judge(swarm).verdict == verdict
  expect swarm.round == plain.round and swarm.cells == plain.cells
  for id in 0..swarm.robots.size { expect swarm.memory(id) == plain.memory(id) }
}

test "a run stops in the first round that reaches its target, unless it jams or runs out first" {
  set_time_limit(120s)
  layout = layout_of(block_of_8, each(1, 3, 8, 11))
  patience = each(60, 5000)
  for target in 1..=100 { expect_plain_ending(layout, 1, patience, target) }
}

test "a target changes nothing that a robot does, in a ragged shape with holes" (
  random_seed: Int,
  target: Target,
) {
  set_time_limit(120s)
  layout = layout_of(holed.ragged(random_seed, 10))
  expect_plain_ending(layout, random_seed, default_patience(layout), target)
}

test "a share is at most 99 while a spot is unfilled" {
  set_time_limit(120s)
  (outcome, swarm) = outcome_of(block_of_200, 199, stop_at: 100)
  expect outcome.verdict == :out_of_robots and outcome.unfilled.size == 1
  expect swarm.settled_count == 199 and swarm.last_settling == swarm.round
  expect Referee.new(layout_of(block_of_200, 199), 1, 99).judge(swarm).verdict == :stopped(99)
  expect outcome_of(block_of_200, 200, stop_at: 100).0.verdict == :finished
}
