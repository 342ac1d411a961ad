// Rounds a request up to a rung, by searching only the sizes that have as many bits as it does.

import ./ladder { Rung }

// For each number of bits, the first rung whose size has at least that many.
internal type Rounding { first_rungs: [Rung; 66] }

internal fn Rounding.new(sizes: [Size]) -> Rounding {
  var first_rungs: [Rung; 66] = [0; 66]
  for width in 0..66 {
    first_rungs[width] = sizes.partition_point(size => u64(size).bit_width() < width)
  }

  Rounding { first_rungs }
}

// Returns the lowest rung that holds the request. The sizes are those that `new` was given.
internal fn Rounding.rung_for(self, sizes: [Size], request: Int) -> Rung? {
  width = (try u64.of(request)).bit_width()
  first = @first_rungs[width]
  rung = first + sizes[first..@first_rungs[width + 1]].partition_point(size => size < request)
  if rung < sizes.size { rung } else { none }
}
