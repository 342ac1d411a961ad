// A running total that can outgrow an Int, though adding to it almost never takes wider arithmetic.

// `room` counts down from the largest Int, and is refilled once it has passed 0.
pub type Tally { room: Int = Int.max_value(), carried: i128 = 0 }

pub fn Tally.new() -> Tally { Tally {} }

pub fn Tally.total(self) -> i128 { @carried + Int.max_value() - @room }

pub inline fn Tally.add(edit self, amount: Size) {
  if @room < 0 { @carry() }
  @room -= amount
}

fn Tally.carry(edit self) {
  claim @room >= 0

  @carried = @total()
  @room = Int.max_value()
}
