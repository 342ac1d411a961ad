// Chooses a ladder for a recording, by sizing some and keeping the one that needs the least room.

part of recording

// The best of the ladder of one size, and of the proposals and the classic ladders that have no
// size below `unit`.
fn Recording.best_from(self, unit: Size, largest: Size, limits: Limits) -> LadderDesign? {
  proved require @sizes.max() == largest, unit > 0
  claim never panics except [too_many_kinds, index_too_large, Tally.total]
  claim @is_sound(result, limits)
  claim @is_no_worse_than_classics(result, limits, unit, largest)

  // The proposals come first, since a good one saves sizing the others.
  var best = if limits.max_splits == 0 { none } else { @best_proposal(unit, limits) }
  if limits.size_for(largest) is some(single) {
    @keep_better(edit best, Ladder.of_one_size(single), limits)
  }

  classics = classic_ladders(limits, unit, largest)
  for done, ladder in classics {
    invariant every earlier in classics[..done] { @is_no_worse(best, earlier, limits) }

    @keep_better(edit best, ladder, limits)
  }

  best
}

fn Recording.best_proposal(self, unit: Size, limits: Limits) -> LadderDesign? {
  proved require unit > 0
  proved require not @sizes.is_empty(), every size in @sizes { size <= 1 << 56 }
  claim never panics except [too_many_kinds, index_too_large, Tally.total]
  claim @is_sound(result, limits)

  min_size = max(unit, try @least_useful_size())
  var best: LadderDesign? = none
  for ladder in take propose(list_demands(self), limits.alignment, min_size, limits.max_splits) {
    if @is_promising(ladder, best) { @keep_better(edit best, ladder, limits) }
  }

  best
}

// Rounding every message up to this adds at most 1/256 to the peak. A smaller size would save
// little, and its owner's arena would need more tags.
fn Recording.least_useful_size(self) -> Size? {
  proved require not @sizes.is_empty()

  ones = @sizes.map(_ => 1)
  proof step_changes_held(@steps, 0, ones)
  most_held = peak_of(@steps, ones)
  Size.of(@peak / (256 * most_held))
}

// Shows by one play at most whether a proposal is worth sizing, which takes many. One that strands
// three quarters of its arena never is, and nor is one that fails just below the best room.
fn Recording.is_promising(self, ladder: Ladder, best: LadderDesign?) -> Bool {
  least_room = @least_room_on(ladder) catch _ { return false }
  top = ladder.largest()
  to_beat = if best is some(rival) { rival.room - 1 } else { Size.largest() }
  least_room <= to_beat and @fits(ladder, min(4 * least_room, to_beat) / top * top)
}

// Replaces the best design with this ladder, if it keeps the limits, and needs less room or as much
// with fewer splits.
fn Recording.keep_better(self, edit best: LadderDesign?, take ladder: Ladder, limits: Limits) {
  spec offered = old ladder
  claim never panics except [too_many_kinds, index_too_large, Tally.total]
  claim if @is_sound(old best, limits) { @is_sound(best, limits) }
  claim @is_no_worse(best, offered, limits)
  claim if old best is some(before) { best is some(after) and after.room <= before.room }

  if not limits.allow(ladder) { return }

  // Sizing takes many plays, so it's skipped if the ladder would lose even with nothing stranded.
  least_room = @least_room_on(ladder) catch _ { return }
  if best is some(rival) and not rival.loses_to(ladder, least_room) { return }

  room = @room_if_any(ladder) else return
  if best is some(rival) and not rival.loses_to(ladder, room) { return }
  best = LadderDesign { ladder, room }
}

fn LadderDesign.loses_to(self, ladder: Ladder, room: Size) -> Bool {
  room < @room or (room == @room and ladder.ways.size < @ladder.ways.size)
}

spec fn Recording.is_sound(self, best: LadderDesign?, limits: Limits) -> Bool {
  design = best else return true
  limits.allow(design.ladder) and @room_if_any(design.ladder) == design.room
}

// If the ladder keeps the limits and can be sized, there's a design that needs no more room.
spec fn Recording.is_no_worse(self, best: LadderDesign?, ladder: Ladder, limits: Limits) -> Bool {
  room = @room_if_any(ladder) else return true
  not limits.allow(ladder) or (best is some(design) and design.room <= room)
}

spec fn Recording.is_no_worse_than_classics(
  self,
  best: LadderDesign?,
  limits: Limits,
  unit: Size,
  largest: Int,
) -> Bool {
  every classic: Classic {
    if classic.ladder(limits, unit, largest) is some(ladder) { @is_no_worse(best, ladder, limits) }
  }
}
