// Hands out the seats, and takes them back. The listeners are kept together in the first ones.
part of radio

pub fn Radio.start_listening(edit self, cell: Cell) {
  proved require @has_robot(cell)
  claim every other: Cell {
    @is_listening(other) == (other == cell or (old self).is_listening(other))
  }

  if @is_listener(@seat_at[cell]) { return }

  if @seat_at[cell] >= unseated_asleep { @add_seat(cell) }
  @swap_seats(@seat_at[cell], Seat(@listeners_end))
  @listeners_end += 1
  @seat_neighbors(cell)
  @link(cell)
}

pub fn Radio.stop_listening(edit self, cell: Cell) {
  claim every other: Cell {
    @is_listening(other) == (other != cell and (old self).is_listening(other))
  }

  if not @is_listener(@seat_at[cell]) { return }

  @set_lane(cell, Lane {})
  @listeners_end -= 1
  @swap_seats(@seat_at[cell], Seat(@listeners_end))

  // Thinning takes a look at every seat, so it waits until it's likely to free several.
  @stopped_count += 1
  if @stopped_count > 16 + @seats_end / 8 { @thin() }
}

// Gives a seat to each robot beside this cell that has none.
fn Radio.seat_neighbors(edit self, cell: Cell) {
  claim @keeps_links(old self)
    and every side: Side { @seat_of(@beside(cell, side)) < unseated_asleep }

  for offset in grid.offsets_for(i32(@row)) {
    if @seat_at[Int(cell) + offset] >= unseated_asleep { @add_seat(Cell(Int(cell) + offset)) }
  }
}

fn Radio.add_seat(edit self, cell: Cell) {
  require @seat_at[cell] >= unseated_asleep, @seats_end < unseated_asleep
  claim @seat_at == (old @seat_at).with_item_at(cell, Seat(old @seats_end))
  claim @keeps_links(old self)
  claim @seats_end == old @seats_end + 1 and @listeners_end == old @listeners_end

  seat = Seat(@seats_end)
  @seats_end += 1
  if @seats_end > @blocks.size * block_size { @blocks.push(Block {}) }
  if @blocks.size > @now.size * blocks_per_page {
    @now.push(silent_page)
    @next.push(silent_page)
  }

  @blocks[block_of(seat)].cells[lane_of(seat)] = cell
  if replace(edit @seat_at[cell], seat) == unseated_awake {
    @set_dice(seat, @rolls.make(@first_dice[cell]))
  } else {
    set_bit(edit @blocks[block_of(seat)].awake, seat, false)
    set_sending(edit @next, seat, false)
  }
}

// Takes the seats away from the robots that no listener touches.
fn Radio.thin(edit self) {
  claim if (old self).is_wired() { @is_wired() }

  @stopped_count = 0
  were_linked = @are_seats_linked()
  for seat in reverse @listeners_end..@seats_end {
    invariant seat <= @seats_end <= old @seats_end and @listeners_end == old @listeners_end
    invariant if (old self).is_wired() {
      @are_neighbors_seated() and (@is_wired() or not were_linked)
    }

    cell = @cell(Seat(seat))
    if @seats_around(cell).any(neighbor => @is_listener(neighbor)) { continue }

    last = Seat(@seats_end - 1)
    @swap_seats(Seat(seat), last)
    @first_dice[cell] = @rolls.undo(@dice(cell))
    @seats_end -= 1
    is_awake = get_bit(@blocks[block_of(last)].awake, last)
    @seat_at[cell] = if is_awake { unseated_awake } else { unseated_asleep }
  }

  if not were_linked {
    for seat in 1..@listeners_end {
      invariant if (old self).is_wired() {
        every cell: Cell {
          every side: Side {
            if vacant < @seat_of(cell) < seat { @can_sense(cell, side) }
          }
        }
      }

      @link(@cell(Seat(seat)))
    }
  }
}

// All that goes with a robot from one seat to another.
data Occupant { cell: Cell, dice: u32, is_awake: Bool, sends: Bool, steps: Bool, lane: Lane }

fn Radio.swap_seats(edit self, a: Seat, b: Seat) {
  proved require vacant < a < @seats_end, vacant < b < @seats_end
  claim @seat_at
    == (old @seat_at).with_item_at((old self).cell_of(a), b).with_item_at((old self).cell_of(b), a)
  claim @keeps_links(old self)
  claim @seats_end == old @seats_end and @listeners_end == old @listeners_end

  if a == b { return }

  (first, second) = (@occupant(a), @occupant(b))
  place(first, b, edit @blocks, edit @next)
  place(second, a, edit @blocks, edit @next)
  @seat_at[first.cell] = b
  @seat_at[second.cell] = a
  @link(first.cell)
  @link(second.cell)
}

fn Radio.occupant(self, seat: Seat) -> Occupant {
  block = @blocks[block_of(seat)]
  Occupant {
    cell: block.cells[lane_of(seat)],
    dice: block.dice[lane_of(seat)],
    is_awake: get_bit(block.awake, seat),
    sends: is_sending(@next, seat),
    steps: get_bit(block.steps, seat),
    lane: block.lanes.get(lane_of(seat)),
  }
}

fn place(occupant: Occupant, seat: Seat, edit blocks: [Block], edit air: [Page]) {
  edit block = blocks[block_of(seat)]
  block.cells[lane_of(seat)] = occupant.cell
  block.dice[lane_of(seat)] = occupant.dice
  set_bit(edit block.awake, seat, occupant.is_awake)
  set_bit(edit block.steps, seat, occupant.steps)
  set_sending(edit air, seat, occupant.sends)
  block.lanes.set(lane_of(seat), occupant.lane)
}
