// What's true partway through a round.
part of swarm

spec fn are_for_different_robots(updates: [Update]) -> Bool {
  every j in 0..updates.size {
    every i in 0..j { updates[i].id != updates[j].id }
  }
}

spec fn Swarm.can_apply(self, update: Update) -> Bool {
  update.id < @robots.size == @cells.size
    and @robots[update.id].phase != :settled
    and is_well_placed(update.robot, @cells[update.id], @program.shape)
}

// While steps are being made, `robot_at` also says who will get each cell that's stepped toward.
spec fn Swarm.may_reserve(self, id: RobotId, cell: Int, steps: [Step]) -> Bool {
  @robot_at.get(cell) == nobody and any step in steps {
    @robot_at.get(step.from) == id and step.from + @program.grid.offsets[step.side] == cell
  }
}
