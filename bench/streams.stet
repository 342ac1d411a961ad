// Recordings of steady traffic, in which messages leave at random.
import buddies { RecordedStep, Recording }

pub const packets: List<Int> = [
  40, 40, 40, 40, 40, 40, 40, 188, 188, 576, 576, 576, 576, 1500, 1500,
]

pub const radio: List<Int> = [18, 36, 36, 72, 72, 130, 260]
pub const spread: List<Int> = List.filled_by(1461, above => 40 + above)

// Each message's size is drawn from the list. Once `most_held` are held, one leaves before each
// arrival.
pub fn stream(sizes: [Int], arrivals: Size = 20_000, most_held: Size = 500) -> Recording {
  var steps = List<RecordedStep>(), held = List<Int>(), draws = Draws {}
  for message in 0..arrivals {
    if held.size == most_held { steps.push(:leave(held.remove(draws.below(most_held)))) }
    steps.push(:arrive(sizes[draws.below(sizes.size)]))
    held.push(message)
  }

  Recording(steps)
}

type Draws { x: Int = 1 }

fn Draws.below(edit self, limit: Int) -> Int {
  @x = 48_271 * @x % 2_147_483_647
  @x % limit
}
