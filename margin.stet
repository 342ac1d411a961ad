// Adds a margin to a room. The calls that take one, and their error, are separate from those that
// don't, since a new case in SizingError or DesignError would break a caller's `match`.

part of recording

pub data MarginOutOfRange { margin: Int }

MarginOutOfRange is Shown {
  fn text(self) -> Text { "the margin of {@margin}% isn't between 0 and 100" }
}

type Percent = Int where 0 <= it <= 100

// Returns what `room_on` gives, plus `margin` percent of it, rounded up to a whole number of the
// ladder's largest size. If that room would refuse a message, it returns a larger one that doesn't.
pub fn Recording.room_with_margin(self, ladder: Ladder, margin: Int) -> Size
    fails MarginOutOfRange | SizingError {
  percent = Percent.of(margin) else fail MarginOutOfRange { margin }
  @add_margin(ladder, @room_on(ladder), percent)
}

// Returns the ladder that `design` chooses, and the room that `room_with_margin` gives for it.
pub fn Recording.design_with_margin(
  self,
  alignment: Int,
  least_size: Int,
  max_splits: Int,
  margin: Int,
) -> LadderDesign fails MarginOutOfRange | DesignError {
  percent = Percent.of(margin) else fail MarginOutOfRange { margin }
  LadderDesign { ladder, room: bare } = @design(alignment, least_size, max_splits)
  room = @add_margin(ladder, bare, percent) catch _ { fail DesignError.design_too_large }
  LadderDesign { ladder, room }
}

fn Recording.add_margin(self, ladder: Ladder, room: Size, margin: Percent) -> Size
    fails SizingError {
  spare = (room * margin).ceil_div(100)
  if spare == 0 { return room }
  wanted = Size.of((room + spare).round_up(ladder.largest())) else fail :room_too_large

  // More room can refuse a message that less room took, so the new one has to be played too.
  @search_from(ladder, wanted, first_stride: 1)
}
