import ./dice { Percent }
import ./drawing
import ./holed
import ./layout { RobotCount }

const ring = "  # #\n #   #\n  # #"

fn outcome_of(
  text: Str,
  robots: RobotCount?,
  chatter: Percent = 25,
  random_seed: Int = 1,
) -> (Outcome, Swarm) {
  layout = Layout.new(drawing.parse(text), robots)
  var swarm = Swarm.new(layout, chatter, random_seed)
  Referee.new(swarm, default_patience(layout)).run_to_end(edit swarm)
  (judge(swarm), swarm)
}

test "a run ends as soon as the shape is full or the robots are used up" (random_seed: Int) {
  for robots in 1..=10 {
    (outcome, swarm) = outcome_of(ring, robots, random_seed: random_seed)
    expect outcome.verdict == if robots < 7 { Verdict.out_of_robots } else { Verdict.finished }
    expect outcome.unfilled.size == max(7 - robots, 0) and swarm.last_settling == swarm.round
  }
}

test "robots that never send, or never listen, are jammed" {
  (outcome, swarm) = outcome_of("o o S # #", none, chatter: each(0, 100))
  expect outcome.verdict == :jammed and outcome.unfilled.size == 2

  // Five cells in a row have 22 open sides.
  expect swarm.last_settling == 0 and swarm.round == 2200
}

test "a large ragged shape with holes is finished within the usual patience" (random_seed: Int) {
  set_time_limit(120s)
  text = holed.ragged(random_seed, 24)
  robots = text.count("#") + each(0, 50)
  expect outcome_of(text, robots, random_seed: random_seed).0.verdict == :finished
}

test "a part that hangs into a hole from a drawn seed alone is listed as unfilled" {
  text = """
    . . . . . . . . . # # #
     . o o o o o o . #   x #
    . . o o o o o o o S #   #
     . . . . . . . . #     #
    . . . . . . . . . # # #
    """
  (outcome, swarm) = outcome_of(text, none)
  expect outcome == Outcome { verdict: :jammed, unfilled: [swarm.cells[0] + 1] }
}
