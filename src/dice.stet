// A robot's random numbers, which come from a linear congruential generator. Only its top bits are
// used.

const multiplier: u32 = 747_796_405
const increment: u32 = 2_891_336_453
const inverse: u32 = 3_425_435_293

expect multiplier *% inverse == 1

pub type Percent = Int where 0 <= it <= 100

pub fn roll(dice: u32) -> u32 { dice *% multiplier +% increment }

pub fn roll_twice(dice: u32) -> u32 {
  claim result == roll(roll(dice))

  dice *% (multiplier *% multiplier) +% roll(increment)
}

pub fn unroll(dice: u32) -> u32 { (dice -% increment) *% inverse }

// Returns whether the last roll came up, if it had this chance.
pub fn came_up(dice: u32, percent: Percent) -> Bool { Int(dice) * 100 < percent << 32 }

// Returns the highest dice that have come up, if any have.
pub fn highest_to_come_up(percent: Percent) -> u32? {
  claim every dice: u32 {
    came_up(dice, percent) == (result is some(highest) and dice <= highest)
  }

  u32.of((percent << 32).ceil_div(100) - 1)
}

// A number of rolls, which can be made or undone all at once.
pub type Rolls { multiplier: u32 = 1, increment: u32 = 0, inverse: u32 = 1 }

pub fn Rolls.new() -> Rolls { Rolls {} }

pub fn Rolls.add_one(edit self) {
  @multiplier *%= multiplier
  @increment = roll(@increment)
  @inverse *%= inverse
}

pub fn Rolls.make(self, dice: u32) -> u32 { dice *% @multiplier +% @increment }
pub fn Rolls.undo(self, dice: u32) -> u32 { (dice -% @increment) *% @inverse }

test "many rolls at once are the same as one at a time" (start: u32, count: u8) {
  var rolls = Rolls.new(), dice = start
  for _ in 0..count {
    expect unroll(roll(dice)) == dice and roll_twice(dice) == roll(roll(dice))
    dice = roll(dice)
    rolls.add_one()
  }

  expect rolls.make(start) == dice and rolls.undo(dice) == start
}

test "the highest dice to come up are the last that do" {
  expect highest_to_come_up(0) is none and highest_to_come_up(100) == u32.max_value()
  for percent in 1..100 {
    highest = highest_to_come_up(percent) else panic("some dice come up")
    expect came_up(highest, percent) and not came_up(highest + 1, percent)
  }
}
