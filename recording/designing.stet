// Chooses a ladder for a recording, by sizing some and keeping the one that needs the least room.

part of recording

// `room` is what sizing gives for the ladder, with any margin that was asked for. It's only
// promised for the same recording.
pub data LadderDesign { ladder: Ladder, room: Size }

// An arena has a tag for each smallest block that it could hold. So that its owner can make the one
// that's designed, the peak comes to at most this many.
const max_units = 1 << 24

// The tags for this many take 8 GiB or more. An arena with yet more would be of no use.
const max_units_as_last_resort = 1 << 32

// Returns a ladder whose sizes are multiples of `alignment` and at least `least_size`, and whose
// table has at most `max_splits` splits. It needs no more room than the three classic ladders
// that README.md gives for those limits, though it may not be the best possible.
pub fn Recording.design(self, alignment: Int, least_size: Int, max_splits: Int) -> LadderDesign
    fails DesignError {
  spec are_in_range = 1 <= alignment <= 1 << 56 and 1 <= least_size <= 1 << 56 and max_splits >= 0
  claim never panics except [too_many_kinds, index_too_large, Tally.total]

  // However large the messages are, no arena that it makes holds over 2^25 smallest blocks.
  claim before Allocator.new(ladder, top_level) { top_level.sum() <= ladder.sizes[0] * (1 << 25) }

  // The ladder keeps all three limits, and the room is what sizing gives for it.
  claim if succeeds {
    keeps_limits(result.ladder, alignment, least_size, max_splits)
  }

  claim if succeeds {
    @room_if_any(result.ladder) == result.room and @fits(result.ladder, result.room)
  }

  // None of the three classic ladders needs less.
  claim if succeeds and @sizes.max() is some(largest) {
    given = Limits { alignment, smallest: least_size.round_up(alignment), max_splits }
    u = unit_for(Size(@peak), given.smallest, 1 << 24)
    every classic: Classic {
      if classic.ladder(given, u, largest) is some(ladder)
          and keeps_limits(ladder, alignment, least_size, max_splits)
          and @room_if_any(ladder) is some(room) {
        result.room <= room
      }
    }
  }

  claim (fails :no_arrivals) == @sizes.is_empty()
  claim if not @sizes.is_empty() { are_in_range == (succeeds or fails :design_too_large) }

  largest = @sizes.max() else fail :no_arrivals
  limits = Limits(alignment, least_size, max_splits)
  if largest > Size.largest() { fail :design_too_large }
  peak = Size.of(@peak) else fail :design_too_large

  unit = unit_for(peak, limits.smallest, max_units)
  if @best_from(unit, largest, limits) is some(design) { return design }

  // Near 2^56, it may be just the rounding up to that unit that leaves no design.
  finer = unit_for(peak, limits.smallest, max_units_as_last_resort)
  if finer == unit { fail :design_too_large }
  @best_from(finer, largest, limits) else fail :design_too_large
}

// The smallest allowed size, doubled until the peak is at most `most` times it.
fn unit_for(peak: Size, smallest: Size, most: Size) -> Size {
  require smallest > 0, most > 1
  claim result >= smallest and peak <= most * result
  claim result == smallest or 2 * peak > most * result

  least = peak.ceil_div(most)
  var unit = smallest
  while unit < least { unit *= 2 }
  unit
}

// The best of the ladder of one size, and of the proposals and the classic ladders that have no
// size below `unit`.
fn Recording.best_from(self, unit: Size, largest: Size, limits: Limits) -> LadderDesign? {
  proved require @sizes.max() == largest, unit > 0
  claim never panics except [too_many_kinds, index_too_large, Tally.total]
  claim @is_sound(result, limits)
  claim @is_no_worse_than_all(result, classic_ladders(limits, unit, largest), limits)

  // The proposals come first, since a good one saves sizing the others.
  var best = if limits.max_splits == 0 { none } else { @best_proposal(unit, limits) }
  if limits.size_for(largest) is some(single) {
    @keep_better(edit best, Ladder.of_one_size(single), limits)
  }

  classics = classic_ladders(limits, unit, largest)
  for done, ladder in classics {
    invariant @is_sound(best, limits) and @is_no_worse_than_all(best, classics[..done], limits)

    @keep_better(edit best, ladder, limits)
  }

  best
}

fn Recording.best_proposal(self, unit: Size, limits: Limits) -> LadderDesign? {
  proved require unit > 0
  proved require not @sizes.is_empty(), every size in @sizes { size <= 1 << 56 }
  claim never panics except [too_many_kinds, index_too_large, Tally.total]
  claim @is_sound(result, limits)

  least = max(unit, try @least_useful_size())
  var best: LadderDesign? = none
  for ladder in take propose(list_demands(self), limits.alignment, least, limits.max_splits) {
    if @is_promising(ladder, best) { @keep_better(edit best, ladder, limits) }
  }

  best
}

// Rounding every message up to this adds at most 1/256 to the peak. A smaller size would save
// little, and could make the arena's tags vast.
fn Recording.least_useful_size(self) -> Size? {
  proved require not @sizes.is_empty()

  ones = @sizes.map(_ => 1)
  proof step_changes_held(@steps, 0, ones)
  most_held = peak_of(@steps, ones)
  Size.of(@peak / (256 * most_held))
}

// Shows by one play at most whether a proposal is worth sizing, which takes many. One that strands
// three quarters of its arena never is, and sizing it could take a vast one.
fn Recording.is_promising(self, ladder: Ladder, best: LadderDesign?) -> Bool {
  least = @least_room_on(ladder) catch _ { return false }
  top = ladder.largest()
  to_beat = if best is some(rival) { rival.room - 1 } else { Size.largest() }
  least <= to_beat and @fits(ladder, min(4 * least, to_beat) / top * top)
}

// Replaces the best design with this ladder, if it keeps the limits, and needs less room or as much
// with fewer splits.
fn Recording.keep_better(self, edit best: LadderDesign?, take ladder: Ladder, limits: Limits) {
  spec offered = old ladder
  claim never panics except [too_many_kinds, index_too_large, Tally.total]
  claim if @is_sound(old best, limits) { @is_sound(best, limits) }
  claim @is_no_worse(best, offered, limits)
  claim if old best is some(before) { best is some(after) and after.room <= before.room }

  if not limits.allow(ladder) { return }

  // This saves time, and spares a hopeless ladder of tiny sizes its vast arena.
  least = @least_room_on(ladder) catch _ { return }
  if best is some(rival) and not rival.loses_to(ladder, least) { return }

  room = @room_if_any(ladder) else return
  if best is some(rival) and not rival.loses_to(ladder, room) { return }
  best = LadderDesign { ladder, room }
}

fn LadderDesign.loses_to(self, ladder: Ladder, room: Size) -> Bool {
  room < @room or (room == @room and ladder.ways.size < @ladder.ways.size)
}

fn Recording.room_if_any(self, ladder: Ladder) -> Size? {
  @room_on(ladder) catch _ { none }
}

spec fn keeps_limits(ladder: Ladder, alignment: Int, least_size: Int, max_splits: Int) -> Bool {
  alignment > 0
    and ladder.ways.size <= max_splits
    and every size in ladder.sizes { size % alignment == 0 and size >= least_size }
}

spec fn Recording.is_sound(self, best: LadderDesign?, limits: Limits) -> Bool {
  design = best else return true
  limits.allow(design.ladder) and @room_if_any(design.ladder) == design.room
}

// If the ladder keeps the limits and can be sized, there's a design that needs no more room.
spec fn Recording.is_no_worse(self, best: LadderDesign?, ladder: Ladder, limits: Limits) -> Bool {
  room = @room_if_any(ladder) else return true
  not limits.allow(ladder) or (best is some(design) and design.room <= room)
}

spec fn Recording.is_no_worse_than_all(
  self,
  best: LadderDesign?,
  ladders: [Ladder],
  limits: Limits,
) -> Bool {
  every ladder in ladders { @is_no_worse(best, ladder, limits) }
}
