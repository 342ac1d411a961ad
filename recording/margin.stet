// Adds a margin to a room. The calls that take one, and their error, are separate from those that
// don't, since a new case in SizingError or DesignError would break a caller's `match`.

part of recording

pub data MarginOutOfRange { margin: Int }

MarginOutOfRange is Shown {
  fn text(self) -> Text { "the margin of {@margin}% isn't between 0 and 100" }
}

type Percent = Int where 0 <= it <= 100

// Returns what `room_on` gives, plus `margin` percent of it, rounded up to a whole number of the
// ladder's largest size. If that room would refuse a message, it returns a larger one that doesn't.
pub fn Recording.room_with_margin(self, ladder: Ladder, margin: Int) -> Size
    fails MarginOutOfRange | SizingError {
  spec block = ladder.largest()
  claim never panics except [too_many_kinds, index_too_large, Tally.total]
  claim (fails MarginOutOfRange { .. }) == not 0 <= margin <= 100
  claim if fails MarginOutOfRange { margin: given } { given == margin }

  // The room is whole blocks, has at least the margin to spare, and refuses nothing.
  claim if succeeds { result % block == 0 and @fits(ladder, result) }
  claim if succeeds {
    @room_if_any(ladder) is some(bare) and 100 * (result - bare) >= margin * bare
  }

  // It's the least such room if that one will do, and it's refused only if no room was found.
  claim if 0 <= margin <= 100 and @room_if_any(ladder) is some(bare) {
    wanted = with_margin(bare, margin, block)
    if wanted > 1 << 56 {
      fails :room_too_large
    } else if @fits(ladder, wanted) {
      succeeds and result == wanted
    } else if succeeds {
      result > wanted and not @fits(ladder, result - block)
    } else {
      fails :room_too_large and not @fits(ladder, Size.largest() / block * block)
    }
  }

  claim if margin == 0 and @room_if_any(ladder) is some(bare) { succeeds and result == bare }

  percent = Percent.of(margin) else fail MarginOutOfRange { margin }
  @add_margin(ladder, @room_on(ladder), percent)
}

// Returns the ladder that `design` chooses, and the room that `room_with_margin` gives for it.
pub fn Recording.design_with_margin(
  self,
  alignment: Int,
  least_size: Int,
  max_splits: Int,
  margin: Int,
) -> LadderDesign fails MarginOutOfRange | DesignError {
  claim never panics except [too_many_kinds, index_too_large, Tally.total]
  claim (fails MarginOutOfRange { .. }) == not 0 <= margin <= 100
  claim if fails MarginOutOfRange { margin: given } { given == margin }

  // However far the room grows, no arena that it makes holds over 2^25 smallest blocks.
  claim before Allocator.new(tried, top_level) { top_level.sum() <= tried.sizes[0] * (1 << 25) }

  // The margin never changes the ladder.
  claim if succeeds {
    @design(alignment, least_size, max_splits) returns plain and result.ladder == plain.ladder
  }

  // The room is what sizing gives, and the design is too large if sizing gives none.
  claim if 0 <= margin <= 100 and @design(alignment, least_size, max_splits) returns plain {
    if @room_with_margin(plain.ladder, margin) returns sized {
      succeeds and result.room == sized
    } else {
      fails :design_too_large
    }
  }

  percent = Percent.of(margin) else fail MarginOutOfRange { margin }
  LadderDesign { ladder, room: bare } = @design(alignment, least_size, max_splits)
  room = @add_margin(ladder, bare, percent) catch _ { fail DesignError.design_too_large }
  LadderDesign { ladder, room }
}

fn Recording.add_margin(self, ladder: Ladder, room: Size, margin: Percent) -> Size
    fails SizingError {
  spare = (room * margin).ceil_div(100)
  if spare == 0 { return room }
  wanted = Size.of((room + spare).round_up(ladder.largest())) else fail :room_too_large

  // More room can refuse a message that less room took, so the new one has to be played too.
  @search_from(ladder, wanted, first_stride: 1)
}

// The least whole number of blocks that comes to the room and `margin` percent of it.
spec fn with_margin(room: Int, margin: Int, block: Int) -> Int {
  require block > 0

  (room * (100 + margin)).ceil_div(100 * block) * block
}
