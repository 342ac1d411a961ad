// Finds the room that a recording needs on a ladder.

part of recording

// The first case holds the number of the first step at which such a message arrives.
pub type SizingError = message_too_large_at(Size) | room_too_large

SizingError is Shown {
  fn text(self) -> Text {
    match self {
      :message_too_large_at(step) =>
        "the message that arrives at step {step} is larger than every size on the ladder"
      :room_too_large => "the recording would need a room of more than 2^56"
    }
  }
}

// Returns a whole number of the ladder's largest size, in which nothing is refused, while with one
// such block fewer something is. A spare block changes which blocks are split, so more room can be
// worse, and this may not be the least room that works.
pub fn Recording.room_on(self, ladder: Ladder) -> Size fails SizingError {
  spec block = ladder.largest()
  claim never panics except [too_many_kinds, index_too_large, Tally.total]
  claim if succeeds { result % block == 0 and @fits(ladder, result) }
  claim if succeeds { result == 0 or not @fits(ladder, result - block) }
  claim if succeeds {
    @least_room_on(ladder) returns least_room and least_room <= result
  }

  // It's refused only for the first message that's too large, or if the largest arena won't do.
  claim (fails :message_too_large_at(_)) == any step in @steps { is_above(step, block) }
  claim if fails :message_too_large_at(at) {
    @steps.find_where(step => is_above(step, block)) == at
  }

  claim if fails :room_too_large { not @fits(ladder, Size.largest() / block * block) }

  least_room = @least_room_on(ladder)
  @search_from(ladder, least_room, first_stride: 1 + least_room / ladder.largest() / 16)
}

fn Recording.room_if_any(self, ladder: Ladder) -> Size? {
  @room_on(ladder) catch _ { none }
}

// Returns `start` if nothing is refused in it, and otherwise a larger room that's just enough. The
// search takes longer and longer strides, which are counted in blocks, so that it needs few plays
// and never makes an arena of more than twice the room that it returns.
fn Recording.search_from(self, ladder: Ladder, start: Size, first_stride: Int) -> Size
    fails SizingError {
  spec block = ladder.largest()

  // With `proved require` for the stride, an importer's `must terminate` rejects the first loop.
  require 1 <= first_stride <= start / ladder.largest() + 1
  proved require start % block == 0
  claim never panics except [too_many_kinds, index_too_large, Tally.total]
  claim if succeeds {
    result >= start and result % block == 0 and @fits(ladder, result)
  }

  claim if succeeds { result == start or not @fits(ladder, result - block) }
  claim if @fits(ladder, start) { succeeds and result == start }
  claim if fails {
    fails :room_too_large and not @fits(ladder, Size.largest() / block * block)
  }

  top = ladder.largest()
  most = Size.largest() / top
  var blocks: Int = start / top
  spec fewest = blocks
  var too_few = blocks - 1, stride = first_stride
  while not @fits(ladder, blocks * top) {
    invariant fewest - 1 <= too_few < blocks <= most and 1 <= stride <= most + 1
    invariant too_few < fewest or not @fits(ladder, too_few * top)  // Untried, or it refused.
    decreases most - blocks

    if blocks == most { fail :room_too_large }
    too_few = blocks
    blocks = min(blocks + stride, most)
    stride = min(2 * stride, most)
  }

  while blocks - too_few > 1 {
    invariant fewest - 1 <= too_few < blocks <= most and @fits(ladder, blocks * top)
    invariant too_few < fewest or not @fits(ladder, too_few * top)
    decreases blocks - too_few

    middle = too_few + (blocks - too_few) / 2
    if @fits(ladder, middle * top) { blocks = middle } else { too_few = middle }
  }

  blocks * top
}

// The room that would do if no space were ever stranded, in whole blocks of the largest size.
fn Recording.least_room_on(self, ladder: Ladder) -> Size fails SizingError {
  spec block = ladder.largest()
  claim never panics
  claim if succeeds {
    result % block == 0 and (result == 0 or not @fits(ladder, result - block))
  }

  claim if fails :room_too_large { not @fits(ladder, Size.largest() / block * block) }

  top = ladder.largest()
  if @steps.find_where(step => is_above(step, top)) is some(at) { fail :message_too_large_at(at) }
  peak = Size.of(@peak_on(ladder)) else fail :room_too_large
  Size.of(peak.round_up(top)) else fail :room_too_large
}

// The peak, with each message rounded up to one of the ladder's sizes, or left out if none holds
// it.
fn Recording.peak_on(self, ladder: Ladder) -> i128 {
  claim never panics
  claim is_peak(@steps, @needs_on(ladder), result) and result >= 0

  needs = @sizes.map(size => Int(ladder.size_for(size) else 0))
  peak_of(@steps, needs)
}

fn is_above(step: RecordedStep, limit: Size) -> Bool { step is :arrive(size) and size > limit }

// The smallest of the ladder's sizes that holds each message, or 0 if none does.
spec fn Recording.needs_on(self, ladder: Ladder) -> [Int] {
  @sizes.map(size => Int(ladder.sizes.first_where(other => other >= size) else 0))
}
