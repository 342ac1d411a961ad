// Arenas that are too large for the model.
import buddies { Allocator, Ladder }
import random

test "an arena that's filled to the last unit is restored, whatever the order" {
  ladder =
    each(Ladder.binary(16, 1 << 18), Ladder.fibonacci(8, 13, 1 << 18), Ladder.weighted(12, 1 << 18))

  var arena = Allocator.fitting(ladder, 600_000), offsets = List<Int>(), rng = random.new(1)
  original = arena.blocks()
  while arena.usage().free > 0 { offsets.push(arena.allocate(1).offset) }
  expect offsets.sorted() == arena.blocks().map(block => Int(block.offset))

  match each(Order.all) {
    :oldest_first => {}
    :newest_first => offsets.reverse()
    :shuffled => rng.shuffle(edit offsets)
  }

  for offset in offsets { arena.free(offset) }
  expect arena.blocks() == original
}

type Order = oldest_first | newest_first | shuffled
