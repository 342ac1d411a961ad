// A running total that can outgrow an Int, though adding to it almost never takes wider arithmetic.

// `room` counts down from the largest Int, and is refilled once it has passed 0.
internal type Tally { room: Int = Int.max_value(), carried: i128 = 0 }

internal fn Tally.new() -> Tally { Tally {} }

internal fn Tally.total(self) -> i128 { @carried + Int.max_value() - @room }

internal inline fn Tally.add(edit self, amount: Size) {
  if @room < 0 { @carry() }
  @room -= amount
}

fn Tally.carry(edit self) {
  claim @room >= 0

  @carried = @total()
  @room = Int.max_value()
}
