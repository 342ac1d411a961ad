// The classic ladders. Each has all of its sizes that are no larger than `up_to`.

part of ladder

// Each size is twice the one before, and splits into halves.
pub fn Ladder.binary(smallest: Int, up_to: Int) -> Ladder fails LadderError {
  claim never panics

  limit = check_size(up_to)
  var sizes = List<Int>(), splits = List<Split>(), size: Int = check_size(smallest)
  while size <= limit {
    if sizes.last() is some(half) { splits.push(Split(size, half, half)) }
    sizes.push(size)
    size *= 2
  }

  Ladder(sizes, splits)
}

// Each size after the second is the sum of the two before it, and splits into those. The first two
// may be equal.
pub fn Ladder.fibonacci(first: Int, second: Int, up_to: Int) -> Ladder fails LadderError {
  claim never panics

  limit = check_size(up_to)
  var older: Int = check_size(first), newer: Int = check_size(second)
  var sizes = [older, newer].filter(size => size <= limit), splits = List<Split>()
  sizes.dedup()
  while older + newer <= limit {
    sizes.push(older + newer)
    splits.push(Split(older + newer, newer, older))
    (older, newer) = (newer, older + newer)
  }

  Ladder(sizes, splits)
}

// The sizes are 1, 2, 3, 4, 6, 8, 12, 16 and so on, times `unit`. They split unevenly, as 12 does
// into 8 + 4 and 16 into 12 + 4. They also split into halves, which shortens many routes.
pub fn Ladder.weighted(unit: Int, up_to: Int) -> Ladder fails LadderError {
  claim never panics

  limit = check_size(up_to)
  var sizes = List<Int>(), splits = List<Split>(), n: Int = check_size(unit)
  while n <= limit {
    sizes.extend([n, 3 * n])
    splits.extend([Split(3 * n, 2 * n, n), Split(4 * n, 3 * n, n)])
    splits.extend([Split(2 * n, n, n), Split(6 * n, 3 * n, 3 * n)])
    n *= 2
  }

  Ladder(sizes.filter(size => size <= limit), splits.filter(split => split.whole <= limit))
}
