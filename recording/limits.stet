// The three limits that a designed ladder has to keep.

import ../ladder { Ladder }
import ./design_error { DesignError }

// `smallest` is the smallest size that the alignment and the least size allow.
pub data Limits { alignment: Size, smallest: Size, max_splits: Int }
  where alignment > 0 and smallest > 0

pub fn Limits.new(alignment: Int, least_size: Int, max_splits: Int) -> Limits fails DesignError {
  if not 1 <= alignment <= Size.largest() { fail :alignment_out_of_range(alignment) }
  if not 1 <= least_size <= Size.largest() { fail :least_size_out_of_range(least_size) }
  if max_splits < 0 { fail :negative_max_splits(max_splits) }
  smallest = Size.of(least_size.round_up(alignment)) else fail :design_too_large
  Limits { alignment, smallest, max_splits }
}

// The smallest allowed size that holds the message, if that's within 2^56.
pub fn Limits.size_for(self, message: Int) -> Size? {
  claim if result is some(size) { size >= max(message, @smallest) }

  Size.of(max(try Size.of(message), @smallest).round_up(@alignment))
}

pub fn Limits.allow(self, ladder: Ladder) -> Bool {
  ladder.ways.size <= @max_splits
    and ladder.sizes.all(size => size % @alignment == 0 and size >= @smallest)
}
