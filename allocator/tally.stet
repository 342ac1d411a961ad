// A running total that can outgrow an Int, though adding to it almost never takes wider arithmetic.

// `countdown` falls from the largest Int, and is refilled once it has passed 0.
pub type Tally { countdown: Int = Int.max_value(), carried: i128 = 0 }

pub fn Tally.new() -> Tally { Tally {} }

pub fn Tally.total(self) -> i128 { @carried + Int.max_value() - @countdown }

pub inline fn Tally.add(edit self, amount: Size) {
  if @countdown < 0 { @carry() }
  @countdown -= amount
}

fn Tally.carry(edit self) {
  claim @countdown >= 0

  @carried = @total()
  @countdown = Int.max_value()
}
