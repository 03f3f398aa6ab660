// The quicker way of sensing is by the links, which this keeps in step with the cells for as long
// as all the seats fit in them.
part of radio

pub fn Radio.are_seats_linked(self) -> Bool { @seats_end <= links.capacity }

fn Radio.link(edit self, cell: Cell) {
  proved require vacant < @seat_of(cell) < unseated_asleep
  claim @keeps_links(old self) and @is_joined(cell)

  if not @are_seats_linked() { return }

  // Only a listener's links are read, and all its neighbors have seats.
  var neighbors = @seats_around(cell)
  for side in 0..6 {
    if neighbors[side] >= unseated_asleep { neighbors[side] = vacant }
  }

  @join(cell, neighbors)
}

inline fn Radio.join(edit self, cell: Cell, neighbors: [Seat; 6]) {
  proved require vacant < @seat_of(cell) < unseated_asleep
  proved require every side: Side {
    seat = @seat_of(@beside(cell, side))
    neighbors[side] == if seat >= unseated_asleep { vacant } else { seat }
  }

  claim @keeps_links(old self) and @is_joined(cell)

  @links.join(@seat_at[cell], neighbors)
}

inline fn Radio.unlink(edit self, cell: Cell, neighbors: [Seat; 6]) {
  proved require not @has_robot(cell)
  proved require every side: Side { neighbors[side] == @seat_of(@beside(cell, side)) }
  claim @keeps_links(old self) and @is_sensed(cell)

  @links.part(neighbors)
}
