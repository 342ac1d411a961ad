// The traffic of a device's message buffer, and the ladders that it's timed on.
import buddies { Allocator, Ladder, Split }
import random { Rng }

pub type TimedLadder = binary | fibonacci | weighted | custom

pub fn TimedLadder.ladder(self, room: Size) -> Ladder {
  match self {
    :binary => Ladder.binary(16, up_to: room)
    :fibonacci => Ladder.fibonacci(16, 24, up_to: room)
    :weighted => Ladder.weighted(16, up_to: room)
    :custom => custom_ladder()
  }
}

// It has a size at or just above each common message's, and every split that adds up.
fn custom_ladder() -> Ladder {
  sizes = [
    16, 24, 40, 64, 80, 104, 120, 144, 192, 232, 272, 384, 464, 576, 768, 960, 1152, 1536, 2112,
    3072,
  ]

  sums = sizes.flat_map(left => sizes.map(right => Split(left + right, left, right)))
  Ladder(sizes, sums.filter(split => split.left >= split.right and sizes.has(split.whole)))
}

pub type Call = allocate(u32) | free(u32)

// Marks the place of a message that left out of turn.
const gone = -1

type Buffer {
  rng: Rng = random.new(1),
  queue: Deque<i32> = Deque(),  // The messages' offsets, oldest first.
  held: Int = 0,
  used: Int = 0,
  to_come: Int,
}

// Passes this many messages through an empty arena, in bursts, and shows each call to `watch`. The
// arena stays about two thirds full. Each time that its messages have turned over some 20 times, it
// fills until one is refused, and then drains.
pub fn run(edit arena: Allocator, messages: Size, watch: fn(Call)) {
  var buffer = Buffer { to_come: messages }
  while buffer.to_come > 0 {
    flood_at = max(buffer.to_come - arena.capacity / 32, 0)
    while buffer.to_come > flood_at {
      burst = 1 + buffer.rng.below(64)
      is_low = buffer.used * 3 < arena.capacity * 2
      if buffer.rng.chance(if is_low { 0.75 } else { 0.25 }) {
        buffer.receive(edit arena, burst, watch)
      } else {
        buffer.send(edit arena, burst, watch)
      }
    }

    buffer.receive(edit arena, buffer.to_come, watch)
    buffer.send(edit arena, buffer.held, watch)
  }
}

// A refusal ends the burst.
fn Buffer.receive(edit self, edit arena: Allocator, burst: Int, watch: fn(Call)) {
  for _ in 0..min(burst, @to_come) {
    request = message_size(edit @rng)
    watch(:allocate(u32(request)))
    block = arena.allocate(request) catch :no_room(_) { return }
    @queue.push_back(i32(block.offset))
    @used += block.size
    @held += 1
    @to_come -= 1
  }
}

fn Buffer.send(edit self, edit arena: Allocator, burst: Int, watch: fn(Call)) {
  for _ in 0..min(burst, @held) {
    offset = if @rng.below(5) == 0 { @take_any() } else { @take_oldest() }
    watch(:free(u32(offset)))
    @used -= arena.free(offset)
    @held -= 1
  }
}

fn Buffer.take_oldest(edit self) -> Int {
  loop {
    offset = @queue.pop_front() else panic("a message is held")
    if offset != gone { return offset }
  }
}

fn Buffer.take_any(edit self) -> Int {
  loop {
    at = @rng.below(@queue.size)
    offset = replace(edit @queue[at], gone)
    if offset != gone { return offset }
  }
}

const common_sizes = [40, 40, 40, 188, 576, 1500]

fn message_size(edit rng: Rng) -> Int {
  if rng.below(10) == 0 { 1 + rng.below(2000) } else { common_sizes[rng.below(common_sizes.size)] }
}
