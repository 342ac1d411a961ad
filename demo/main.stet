// A radio queues messages of awkward sizes in a buffer of 64 KiB. This shows a few of them being
// placed, and then compares four ladders on the same traffic.
import buddies { Allocator, Ladder, Split }
import random

const buffer_size = 65_536
const message_sizes = [18, 36, 36, 72, 72, 130, 260]

// It has a size that's close to each message's, and a few more that let those split from one block.
fn radio_ladder() -> Ladder {
  Ladder(
    [18, 36, 72, 90, 108, 144, 162, 270, 540],
    [
      Split(540, 270, 270),
      Split(270, 162, 108),
      Split(162, 144, 18),
      Split(162, 90, 72),
      Split(144, 72, 72),
      Split(108, 72, 36),
      Split(90, 72, 18),
      Split(72, 36, 36),
      Split(36, 18, 18),
    ],
  )
}

fn main() {
  walk_through()
  Console.print("\nladder     waste  messages held when full")
  compare("binary", Ladder.binary(16, up_to: buffer_size))
  compare("Fibonacci", Ladder.fibonacci(16, 24, up_to: buffer_size))
  compare("weighted", Ladder.weighted(8, up_to: buffer_size))
  compare("radio", radio_ladder())
}

fn walk_through() {
  var arena = Allocator(radio_ladder(), [540]), offsets = List<Int>()
  draw("start", arena)
  for size in [130, 70, 30] {
    block = arena.allocate(size)
    offsets.push(block.offset)
    draw("{size} goes at {block.offset}, wasting {block.waste}", arena)
  }

  for offset in offsets {
    arena.free(offset)
    draw("offset {offset} is freed", arena)
  }
}

// Prints the blocks' sizes in order, with brackets around those in use.
fn draw(event: Str, arena: Allocator) {
  sizes = arena.blocks().map(block => if block.is_free { "{block.size}" } else { "[{block.size}]" })
  Console.print("{event.pad_end(28)}{sizes.join(" ")}")
}

// Queues messages until one is refused, sends a random half, and starts again.
fn compare(name: Str, take ladder: Ladder) {
  rounds = 20
  var arena = Allocator.fitting(ladder, buffer_size), queued = List<Int>(), held = 0
  var traffic = random.new(1), sending = random.new(2)
  for _ in 0..rounds {
    loop {
      size = message_sizes[traffic.below(message_sizes.size)]
      block = arena.allocate(size) catch :no_room(_) { break }
      queued.push(block.offset)
    }

    held += queued.size
    sending.shuffle(edit queued)
    for offset in queued.split_off(queued.size / 2) { arena.free(offset) }
  }

  waste = (100.0 * arena.usage().waste_share()).to_fixed(1)
  Console.print("{name.pad_end(10)}{waste.pad_start(5)}%  {held / rounds}")
}
