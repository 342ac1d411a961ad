// Finds the room that a recording needs on a ladder.

part of recording

// The first case holds the number of the first step at which such a message arrives.
pub type SizingError = message_too_large_at(Size) | room_too_large

SizingError is Shown {
  fn text(self) -> Text {
    match self {
      :message_too_large_at(step) =>
        "the message that arrives at step {step} is larger than every size on the ladder"
      :room_too_large => "the recording would need a room of more than 2^56"
    }
  }
}

// Returns a whole number of the ladder's largest size, in which nothing is refused, while with one
// such block fewer something is. A spare block changes which blocks are split, so more room can be
// worse, and this may not be the least room that works.
pub fn Recording.room_on(self, ladder: Ladder) -> Size fails SizingError {
  top = ladder.largest()
  if @steps.find_where(step => step is :arrive(size) and size > top) is some(at) {
    fail :message_too_large_at(at)
  }

  // The search starts low and takes longer and longer strides, so that it never makes an arena of
  // twice the room that it returns.
  most = Size.largest() / top
  var blocks: Int = (Size.of(@least_room_on(ladder)) else fail :room_too_large) / top
  var too_few = blocks - 1, stride = 1 + blocks / 16
  while not @fits(ladder, blocks * top) {
    if blocks == most { fail :room_too_large }
    too_few = blocks
    blocks = min(blocks + stride, most)
    stride = min(2 * stride, most)
  }

  while blocks - too_few > 1 {
    middle = too_few + (blocks - too_few) / 2
    if @fits(ladder, middle * top) { blocks = middle } else { too_few = middle }
  }

  blocks * top
}

// The room that would do if no space were ever stranded, in whole blocks of the largest size. That
// size has to hold every message.
fn Recording.least_room_on(self, ladder: Ladder) -> i128 {
  rungs = ladder.sizes
  rounded = @sizes.map(size => Int(rungs[rungs.partition_point(other => other < size)]))
  top = ladder.largest()
  (peak_of(@steps, rounded) + top - 1) / top * top
}
