// Sums up a recording as a few sizes that its messages could be rounded up to.

import ../recording { Recording, count_arrivals }

// Some messages, none of which is larger than `size`. `weight` is the total number of steps for
// which they're held, since a message that stays longer is likelier to be there when room is short.
pub data Demand { size: Size, weight: F64 }

// Sizes that differ by less than this fraction are counted as one.
const resolution = 128

// Returns the demands by rising size.
pub fn list_demands(recording: Recording) -> List<Demand> {
  proved require every size in recording.sizes { size <= 1 << 56 }

  var messages = recording.sizes.map(size => Demand { size, weight: 0.0 }), arrived = 0
  for at, step in recording.steps {
    invariant arrived == count_arrivals(recording.steps, at)

    steps_left = F64(recording.steps.size - at)
    match step {
      :arrive(_) => {
        messages[arrived].weight = steps_left
        arrived += 1
      }
      :leave(message) => messages[message].weight -= steps_left
    }
  }

  messages.sort_by_int(message => message.size)
  var demands = List<Demand>(), limit = -1
  for message in messages {
    is_near = message.size <= limit
    if not is_near { limit = message.size + message.size / resolution }
    add(edit demands, message, joins_last: is_near)
  }

  demands
}

// Rounds each size up to a multiple of the step that's at least `min_size`. Returns none if that
// takes one past 2^56.
pub fn round_demands(demands: [Demand], step: Size, min_size: Size) -> List<Demand>? {
  proved require step > 0
  claim if result is some(rounded) {
    every demand in rounded { demand.size >= min_size }
  }

  var rounded = List<Demand>()
  for demand in demands {
    size = try Size.of(max(demand.size, min_size).round_up(step))
    joins_last = rounded.last()?.size == size
    add(edit rounded, Demand { size, weight: demand.weight }, joins_last)
  }

  rounded
}

fn add(edit demands: List<Demand>, demand: Demand, joins_last: Bool) {
  joined = if joins_last { demands.pop() } else { none }
  demands.push(Demand { size: demand.size, weight: demand.weight + (joined?.weight else 0.0) })
}

// Until only `count` are left, joins a demand to the next larger one, where that wastes least.
pub fn thin_demands(edit demands: List<Demand>, count: Size) {
  proved require count > 0
  claim every demand in demands {
    any other in old demands { other.size == demand.size }
  }

  while demands.size > count {
    wastes = List.filled_by(demands.size - 1, at => demands[at].waste_in(demands[at + 1].size))
    at = wastes.find_min_by(waste => waste) else never
    weight = demands.remove(at).weight
    demands[at].weight += weight
  }
}

pub fn Demand.waste_in(self, size: Size) -> F64 { @weight * F64(size - @size) }
