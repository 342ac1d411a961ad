// Designs a ladder for a recording. This checks the request, and choosing.stet does the search.

part of recording

// `room` is what sizing gives for the ladder, with any margin that was asked for. It's only
// promised for the same recording.
pub data LadderDesign { ladder: Ladder, room: Size }

// Returns a ladder whose sizes are multiples of `alignment` and at least `least_size`, and whose
// table has at most `max_splits` splits. It needs no more room than the three classic ladders
// that NOTES.md gives for those limits, though it may not be the best possible.
pub fn Recording.design(self, alignment: Int, least_size: Int, max_splits: Int) -> LadderDesign
    fails DesignError {
  spec are_in_range = 1 <= alignment <= 1 << 56 and 1 <= least_size <= 1 << 56 and max_splits >= 0
  claim never panics except [too_many_kinds, index_too_large, Tally.total]

  // However large the messages are, no arena that it makes holds over 2^25 smallest blocks.
  claim before Allocator.new(ladder, top_level) { top_level.sum() <= ladder.sizes[0] * (1 << 25) }

  // The ladder keeps all three limits, and the room is what sizing gives for it.
  claim if succeeds {
    keeps_limits(result.ladder, alignment, least_size, max_splits)
  }

  claim if succeeds {
    @room_if_any(result.ladder) == result.room and @fits(result.ladder, result.room)
  }

  // None of the three classic ladders needs less.
  claim if succeeds and @sizes.max() is some(largest) {
    given = Limits { alignment, smallest: least_size.round_up(alignment), max_splits }
    u = unit_for(Size(@peak), given.smallest, 1 << 24)
    every classic: Classic {
      if classic.ladder(given, u, largest) is some(ladder)
          and keeps_limits(ladder, alignment, least_size, max_splits)
          and @room_if_any(ladder) is some(room) {
        result.room <= room
      }
    }
  }

  claim (fails :no_arrivals) == @sizes.is_empty()
  claim if not @sizes.is_empty() { are_in_range == (succeeds or fails :design_too_large) }

  largest = @sizes.max() else fail :no_arrivals
  limits = Limits(alignment, least_size, max_splits)
  if largest > Size.largest() { fail :design_too_large }
  peak = Size.of(@peak) else fail :design_too_large

  units = units_to_try(peak, limits.smallest)
  for tries, unit in units {
    // A finer unit is only tried if no classic ladder from u will do.
    invariant tries == 0 or @is_no_worse_than_classics(none, limits, units[0], largest)

    if @best_from(unit, largest, limits) is some(design) { return design }
  }

  fail :design_too_large
}

spec fn keeps_limits(ladder: Ladder, alignment: Int, least_size: Int, max_splits: Int) -> Bool {
  alignment > 0
    and ladder.ways.size <= max_splits
    and every size in ladder.sizes { size % alignment == 0 and size >= least_size }
}
