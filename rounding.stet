// Rounds a request up to a rung. It looks a small one up in a table, and for any other it searches
// only the sizes that have as many bits.

import ./ladder { Rung }

const max_table_size = 2048

internal type Rounding {
  small_rungs: List<u8>,  // The answer for each request from 0 up.
  // For each number of bits, the first rung whose size has that many or more.
  first_rungs: [Rung; 66],
}

internal fn Rounding.new(sizes: [Size]) -> Rounding {
  var first_rungs: [Rung; 66] = [0; 66]
  for width in 0..66 {
    first_rungs[width] = sizes.partition_point(size => u64(size).bit_width() < width)
  }

  var small_rungs = List<u8>()
  for rung, size in sizes.first_items(256) {
    small_rungs.grow_to(min(size + 1, max_table_size), u8(rung))
  }

  Rounding { small_rungs, first_rungs }
}

// Returns the lowest rung that holds the request. The sizes are those that `new` was given.
internal inline fn Rounding.rung_for(self, sizes: [Size], request: Int) -> Rung? {
  claim if result is not none { 0 <= request <= Size.largest() }

  if @small_rungs.get(request) is some(rung) { Int(rung) } else { @search(sizes, request) }
}

fn Rounding.search(self, sizes: [Size], request: Int) -> Rung? {
  claim if result is not none { 0 <= request <= Size.largest() }

  width = (try Size.of(request)).bit_width()
  first = @first_rungs[width]
  rung = first + sizes[first..@first_rungs[width + 1]].partition_point(size => size < request)
  if rung < sizes.size { rung } else { none }
}
