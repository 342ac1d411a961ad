// Rounds a request up to a rung. It looks a small one up in a table, and for any other it searches
// only the sizes that have as many bits.

import ../ladder { Rung }

const max_table_size = 2048

pub type Rounding {
  small_rungs: List<u8>,  // The answer for each request from 0 up.
  // For each number of bits, the first rung whose size has that many or more.
  first_rungs: [Rung; 66],
}

pub fn Rounding.new(sizes: [Size]) -> Rounding {
  proved require are_in_order(sizes)
  claim never panics
  claim result.is_for(sizes)

  var first_rungs: [Rung; 66] = [0; 66]
  for width in 0..66 {
    invariant every done in 0..width { starts_width(sizes, done, first_rungs[done]) }

    first_rungs[width] = sizes.partition_point(size => u64(size).bit_width() < width)
  }

  var small_rungs = List<u8>()
  for rung, size in sizes.first_items(256) {
    invariant small_rungs.size
      == if rung == 0 { 0 } else { min(sizes[rung - 1] + 1, max_table_size) }

    small_rungs.grow_to(min(size + 1, max_table_size), u8(rung))
  }

  Rounding { small_rungs, first_rungs }
}

// Returns the lowest rung that holds the request. The sizes are those that `new` was given.
pub inline fn Rounding.rung_for(self, sizes: [Size], request: Int) -> Rung? {
  proved require @is_for(sizes)
  claim never panics
  claim is_rounded(sizes, request, result)
  claim if result is not none { 0 <= request <= Size.largest() }

  if @small_rungs.get(request) is some(rung) { Int(rung) } else { @search(sizes, request) }
}

fn Rounding.search(self, sizes: [Size], request: Int) -> Rung? {
  proved require @is_for(sizes)
  claim never panics
  claim is_rounded(sizes, request, result)
  claim if result is not none { 0 <= request <= Size.largest() }

  width = (try Size.of(request)).bit_width()
  first = @first_rungs[width]
  rung = first + sizes[first..@first_rungs[width + 1]].partition_point(size => size < request)
  if rung < sizes.size { rung } else { none }
}

// There's no answer only for a request that's negative, or that no size holds.
pub spec fn is_rounded(sizes: [Size], request: Int, answer: Rung?) -> Bool {
  rung = answer else return request < 0 or every size in sizes { size < request }
  request >= 0 and is_lowest_fit(sizes, request, rung)
}

pub spec fn is_lowest_fit(sizes: [Size], request: Int, rung: Int) -> Bool {
  0 <= rung < sizes.size
    and request <= sizes[rung]
    and every lower in 0..rung { sizes[lower] < request }
}

pub spec fn Rounding.is_for(self, sizes: [Size]) -> Bool {
  opaque

  are_in_order(sizes)
    and (every request, rung in @small_rungs { is_lowest_fit(sizes, request, rung) })
    and every width in 0..66 { starts_width(sizes, width, @first_rungs[width]) }
}

spec fn are_in_order(sizes: [Size]) -> Bool {
  every j in 0..sizes.size {
    every i in 0..j { sizes[i] <= sizes[j] }
  }
}

spec fn starts_width(sizes: [Size], width: Int, first: Int) -> Bool {
  first <= sizes.size
    and every rung, size in sizes { (rung < first) == (u64(size).bit_width() < width) }
}
