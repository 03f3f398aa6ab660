// Proves that the swarm's shortcuts do just what a robot's whole program would, and that its memory
// and its messages are as small as README.md says.
part of robot

import ../routine { Cues, Lane, Turn }

data Acted { robot: Robot, action: Action }

fn acted(robot: Robot, senses: Senses, program: Program) -> Acted {
  var after = robot
  action = after.act(senses, program)
  Acted { robot: after, action }
}

fn after_noting(robot: Robot, senses: Senses) -> Robot {
  var after = Robot { ..robot, walkers: robot.walkers & senses.touching }
  if senses.heard is some(heard) { after.note_neighbor(heard) }
  after
}

spec fn after_taking_in(robot: Robot, senses: Senses) -> Robot {
  opaque

  noted = after_noting(robot, senses)
  Robot { ..noted, pivot: clockwise(hex.first_in(noted.walls ^ hex.all_sides, noted.ahead())) }
}

// The cues say what the walker stands on, and what kind of neighbor it has heard.
spec fn are_true(cues: Cues, walker: Robot, senses: Senses, program: Program) -> Bool {
  walker.phase.is_moving()
    and cues.ground <= routine.possible_spot
    and program.shape.get(walker.place) == (cues.ground != routine.bare)
    and (walker.phase == :walking or cues.ground == routine.possible_spot)
    and if senses.heard is some(heard) {
      has(senses.touching, heard.side)
        and heard.message.phase != :asleep
        and (cues.standing & only(heard.side) != 0) == heard.message.phase.is_standing()
        and (cues.alerts & only(heard.side) != 0) == (heard.message.phase == :parking)
    }
}

spec fn heard_set(senses: Senses) -> u8 {
  if senses.heard is some(heard) { only(heard.side) } else { 0 }
}

spec fn routine_view(walker: Robot, senses: Senses, cues: Cues) -> routine.View {
  Lane { track: walker.track(), cues }.look(senses.touching, heard_set(senses))
}

proof fn both_take_in_the_same(walker: Robot, senses: Senses, program: Program, cues: Cues) {
  require are_true(cues, walker, senses, program)

  spec whole = after_taking_in(walker, senses)
  spec track = routine_view(walker, senses, cues).track
  claim whole.walls == track.walls
  claim only(whole.ahead()) == track.ahead
  claim whole.dice == walker.dice and whole.place == walker.place and whole.hops == walker.hops
  claim if heard_set(senses) & cues.alerts == 0 {
    whole.walkers == track.walkers and whole.phase == walker.phase
  }

  claim whole.walkers & ~senses.touching == 0
}

proof fn both_see_the_same_way(walker: Robot, senses: Senses, program: Program, cues: Cues) {
  spec taken = after_taking_in(walker, senses)
  spec view = routine_view(walker, senses, cues)

  require are_true(cues, walker, senses, program), not view.is_unusual

  spec waits = cues.ground != routine.bare and (taken.walls | taken.walkers) != senses.touching
  claim taken.track() == view.track and taken.phase == walker.phase
  claim (view.free != 0) == (not waits and not has(senses.touching, taken.ahead()))
  claim (view.blocked != 0) == (not waits and has(taken.walkers, taken.ahead()))
  claim waits or cues.ground != routine.possible_spot

  both_take_in_the_same(walker, senses, program, cues)
  prove taken.walkers == view.track.walkers
  spec known = view.track.walls | view.track.walkers
  prove (senses.touching ^ known == 0) == ((taken.walls | taken.walkers) == senses.touching)
}

spec fn routine_turn(walker: Robot, senses: Senses, cues: Cues, sending_limit: u32) -> Turn {
  Lane { track: walker.track(), cues }.turn(
    senses.touching,
    heard_set(senses),
    walker.dice,
    sending_limit,
  )
}

// In a round that the routine doesn't hand on, a walker remembers, sends and steps just as its
// whole program would have it.
// - That the swarm keeps the cues true, and only calls a spot poor if it is, is only tested.
// - So is a chatter of 0, at which no robot ever wakes.
pub proof fn routine_is_faithful(
  walker: Robot,
  senses: Senses,
  program: Program,
  cues: Cues,
  sending_limit: u32,
) {
  require are_true(cues, walker, senses, program)
  require dice.highest_to_come_up(program.chatter) == sending_limit
  require cues.ground != routine.poor_spot or program.plan is none

  spec turn = routine_turn(walker, senses, cues, sending_limit)
  claim if acted(walker, senses, program) returns whole
      and not turn.is_unusual
      and (cues.ground != routine.poor_spot or whole.robot.phase == :walking) {
    whole.robot.message() == walker.message()
      and whole.robot.track() == turn.track
      and whole.robot.dice == turn.dice
      and whole.action.sends == turn.sends
      and turn.steps == (whole.action.step is not none and not whole.action.sends)
      and if whole.action.step is some(side) { only(side) == turn.track.ahead }
  }

  both_take_in_the_same(walker, senses, program, cues)
  spec taken = after_taking_in(walker, senses)
  if acted(walker, senses, program) returns whole
      and not turn.is_unusual
      and (cues.ground != routine.poor_spot or whole.robot.phase == :walking) {
    spec waits = program.shape[walker.place] and (taken.walls | taken.walkers) != senses.touching
    spec is_free = not waits and not has(senses.touching, taken.ahead())
    spec is_blocked = not waits and has(taken.walkers, taken.ahead())
    both_see_the_same_way(walker, senses, program, cues)
    prove not (is_free and is_blocked)
    prove whole.robot.message() == walker.message()
    prove whole.action.step == if is_free { taken.ahead() } else { none }
    prove whole.robot.dice == turn.dice
    prove whole.robot.track() == turn.track
  }
}

// In a round that it does hand on, what the routine has already done makes no difference.
pub proof fn handing_on_is_harmless(
  walker: Robot,
  senses: Senses,
  program: Program,
  cues: Cues,
  sending_limit: u32,
  handed: Robot,
) {
  require are_true(cues, walker, senses, program)

  spec turn = routine_turn(walker, senses, cues, sending_limit)

  require turn.is_unusual, handed.track() == turn.track, handed.dice == dice.unroll(turn.dice)
  require walker == Robot {
    ..handed,
    walls: walker.walls,
    walkers: walker.walkers,
    pivot: walker.pivot,
    dice: walker.dice,
  }

  claim if acted(walker, senses, program) returns whole
      and acted(handed, senses, program) returns resumed {
    whole == resumed
  }

  both_take_in_the_same(walker, senses, program, cues)
  prove handed.dice == walker.dice
  prove after_noting(handed, senses).walls == after_noting(walker, senses).walls
  noting_replaces_one_side(handed, walker, senses)
  prove handed.pivot == after_taking_in(walker, senses).pivot
  prove after_taking_in(handed, senses) == after_taking_in(walker, senses)
}

proof fn noting_replaces_one_side(a: Robot, b: Robot, senses: Senses) {
  spec kept = senses.touching & ~heard_set(senses)

  require a.walkers & kept == b.walkers & kept

  claim after_noting(a, senses).walkers == after_noting(b, senses).walkers
}

// Off the shape, it makes no difference what a walker knows of its settled neighbors, so the swarm
// needn't keep that. It's forgotten in the step that leads onto the shape.
pub proof fn settled_walls_only_matter_on_a_spot(
  a: Robot,
  b: Robot,
  senses: Senses,
  program: Program,
) {
  require a.phase.is_moving(), program.shape.get(a.place) == false, are_alike(a, b)
  claim if acted(a, senses, program) returns first and acted(b, senses, program) returns second {
    first.action == second.action and are_alike(first.robot, second.robot)
  }
}

spec fn are_alike(a: Robot, b: Robot) -> Bool {
  a == Robot { ..b, settled: a.settled, lowest_hops: a.lowest_hops, highest_hops: a.highest_hops }
}

// A spot that one walker finds poor is poor for any other that has heard from the same walls. With
// a plan, no spot is found poor.
pub proof fn poor_spot_is_poor_for_all(first: Robot, next: Robot, program: Program) {
  require has(first.walls, first.pivot)
  require has(next.walls, next.pivot), not has(next.walls, next.ahead())
  require next.place == first.place, next.walls == first.walls, next.settled == first.settled
  require next.lowest_hops == first.lowest_hops, next.highest_hops == first.highest_hops
  claim if first.finds_spot_poor(program) returns true {
    program.plan is none and not next.is_good_spot(program)
  }

  arc_has_one_end(first.walls, first.pivot, next.pivot)
}

proof fn arc_has_one_end(set: Sides, a: Side, b: Side) {
  require has(set, a), has(set, b), not has(set, counterclockwise(b))
  claim if hex.is_one_arc(set) and not has(set, counterclockwise(a)) { a == b }
}

// A walker on a spot never steps toward a hole, if the plan leads to none, and if the robots that
// it may be walking around are in the clump, which touches none. Only a spot touches a hole.
pub proof fn walker_keeps_out_of_holes(
  walker: Robot,
  senses: Senses,
  program: Program,
  guide: Guide,
  holes: Sides,
) {
  spec taken = after_taking_in(walker, senses)

  require is_guided_by(guide, walker, program), guide.earlier & holes == 0
  require walker.handhold is not none or has(taken.walls, taken.pivot)
  require every side: Side {
    if has(taken.walls & ~taken.settled, side) { not has(holes, counterclockwise(side)) }
  }

  claim if acted(walker, senses, program) returns whole and whole.action.step is some(side) {
    not has(holes, side)
  }
}

// With a plan, a robot settles just when it has heard from all its neighbors, holds on to the shape
// or a hole, and has heard that each earlier spot beside it is filled.
pub proof fn walker_settles_in_order(
  walker: Robot,
  senses: Senses,
  program: Program,
  guide: Guide,
) {
  require is_guided_by(guide, walker, program)

  spec taken = after_taking_in(walker, senses)
  claim if acted(walker, senses, program) returns whole {
    (whole.robot.phase == :settled)
      == ((taken.walls | taken.walkers) == senses.touching
        and (taken.settled != 0 or taken.handhold is not none)
        and every side: Side { has(taken.settled, side) or not has(guide.earlier, side) })
  }
}

spec fn is_guided_by(guide: Guide, walker: Robot, program: Program) -> Bool {
  walker.phase.is_moving()
    and program.shape.get(walker.place) == true
    and program.plan is some(guides)
    and guides.get(walker.place) == guide
}

// A robot that has settled, or is in the clump and would neither learn nor leave, only rolls its
// dice. So the swarm needn't run it.
pub proof fn idle_robot_only_rolls(robot: Robot, senses: Senses, program: Program) {
  spec learns = senses.heard is some(heard) and robot.would_learn(heard)

  require not robot.phase.is_moving()
  require robot.phase == :settled or not (learns or robot.would_leave(senses.touching))

  spec is_awake = robot.phase != :asleep
  spec rolled = if is_awake { dice.roll(robot.dice) } else { robot.dice }
  claim if acted(robot, senses, program) returns whole {
    whole.robot == Robot { ..robot, dice: rolled }
      and whole.action.sends == (is_awake and dice.came_up(rolled, program.chatter))
      and whole.action.step is none
  }
}

spec fn Message.as_bytes(self) -> [u8] {
  [u8(Int(@phase))] + big_endian_bytes(@place, 2) + big_endian_bytes(@hops, 2)
}

spec fn Robot.as_bytes(self) -> [u8] {
  @message().as_bytes()
    + [@walls, @settled, @walkers, @pivot, if @handhold is some(side) { side + 1 } else { 0 }]
    + big_endian_bytes(@lowest_hops, 2)
    + big_endian_bytes(@highest_hops, 2)
    + big_endian_bytes(@dice, 4)
}

// Five bytes hold all of a message, so a new or wider field breaks this.
pub proof fn message_fits(a: Message, b: Message) {
  claim a.as_bytes().size == 5 and if a.as_bytes() == b.as_bytes() { a == b }
}

// Eighteen hold all of a robot's memory.
pub proof fn memory_fits(a: Robot, b: Robot) {
  claim a.as_bytes().size == 18 and if a.as_bytes() == b.as_bytes() { a == b }
}
