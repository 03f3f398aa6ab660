// The walkers' steps: which ones are tried in a round, and moving a walker's seat to its new cell.
part of radio

// Says that a walker tries to step in this round.
pub fn Radio.set_stepping(edit self, seat: Seat) {
  set_bit(edit @blocks[block_of(seat)].steps, seat, true)
}

pub data Step { from: Cell, side: Side }

pub spec fn are_by_different_robots(steps: [Step]) -> Bool {
  every j in 0..steps.size {
    every i in 0..j { steps[i].from != steps[j].from }
  }
}

// Lists the steps that the listeners try in this round.
pub inline fn Radio.list_steps(self, edit steps: List<Step>) {
  claim are_by_different_robots(steps) and every step in steps { @is_listening(step.from) }

  steps.clear()
  for i, block in @blocks[..blocks_for(@listeners_end)] {
    var bits = block.steps
    while bits != 0 {
      invariant every step in steps {
        @is_listening(step.from)
          and @seat_of(step.from) < i * block_size + masks.first_set_bit(bits)
      }

      k = masks.first_set_bit(bits)
      if vacant < i * block_size + k < @listeners_end {
        prove @seat_of(block.cells[k]) == i * block_size + k by {
          prove block.cells[k] == @cell_of(i * block_size + k)
        }

        side = Side(block.lanes.get(k).track.ahead.trailing_zeros())
        steps.push(Step { from: block.cells[k], side })
      }

      bits = masks.clear_first_set_bit(bits)
    }
  }
}

// Moves a walker to an empty cell.
pub inline fn Radio.move(edit self, from: Cell, to: Cell, track: Track, cues: Cues) {
  proved require @is_listening(from), not @has_robot(to)
  claim every cell: Cell {
    @has_robot(cell) == (cell == to or (cell != from and (old self).has_robot(cell)))
  }

  claim every cell: Cell {
    @is_listening(cell) == (cell == to or (cell != from and (old self).is_listening(cell)))
  }

  seat = replace(edit @seat_at[from], vacant)
  @seat_at[to] = seat
  edit block = @blocks[block_of(seat)]
  block.cells[lane_of(seat)] = to
  block.lanes.set_track(lane_of(seat), track)
  block.lanes.set_cues(lane_of(seat), cues)

  (before, after) = (@seats_around(from), @seats_around(to))
  var all_bits = seat
  for side in 0..6 { all_bits |= before[side] | after[side] }
  if all_bits >= links.capacity { return @arrive_slowly(from, to) }

  prove every side in 0..6 { after[side] < links.capacity }
  @unlink(from, before)
  @join(to, after)
}

// Finishes a move that ends beside a robot with no seat, or that the links can't hold.
fn Radio.arrive_slowly(edit self, from: Cell, to: Cell) {
  proved require not @has_robot(from), @is_listening(to)
  claim @keeps_links(old self) and @is_sensed(from) and @is_sensed(to)
  claim every side: Side { @can_sense(to, side) }

  @seat_neighbors(to)
  if @are_seats_linked() {
    @unlink(from, @seats_around(from))
    @link(to)
  }
}
