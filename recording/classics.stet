// The three classic ladders that a design is compared with.

import ../ladder { Ladder }
import ./limits { Limits }

pub type Classic = binary | weighted | fibonacci

// Returns those of the three that stay within 2^56.
pub fn classic_ladders(limits: Limits, unit: Size, largest: Int) -> List<Ladder> {
  claim never panics
  claim every classic: Classic {
    if classic.ladder(limits, unit, largest) is some(ladder) { result.has(ladder) }
  }

  Classic.all.filter_map(classic => classic.ladder(limits, unit, largest))
}

// The ladder that ends at its first size that holds `largest`, if that's within 2^56. It starts
// from the smallest multiple of the alignment, `unit` or more, with which it keeps the limit on
// splits.
pub fn Classic.ladder(self, limits: Limits, unit: Size, largest: Int) -> Ladder? {
  lowest_start = (try Size.of(largest)).ceil_div(try @reach(limits.max_splits))
  start = try Size.of(max(unit, lowest_start).round_up(limits.alignment))
  full = try @up_to(start, Size.largest())
  @up_to(start, try full.size_for(largest))
}

// How many times its start the ladder's largest size can be, with at most this many splits.
fn Classic.reach(self, max_splits: Int) -> Size? {
  claim result != 0

  // Every start gives the same ladder, scaled, so the sizes from 1 are multiples of the start.
  full = try @up_to(1, Size.largest())

  // The ways are sorted by the size that they split, so a shorter ladder has just the first few.
  // The one at position `max_splits` is one too many, so the ladder has to end a rung below it.
  first_too_many = full.ways.get(max_splits) else return full.largest()
  full.sizes[first_too_many.whole - 1]
}

fn Classic.up_to(self, smallest: Size, limit: Size) -> Ladder? {
  match self {
    :binary => Ladder.binary(smallest, limit)
    :weighted => Ladder.weighted(smallest, limit)
    :fibonacci => Ladder.fibonacci(smallest, 2 * smallest, limit)
  } catch _ {
    none
  }
}
