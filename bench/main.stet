// Times an allocation and a free together, on the classic ladders.
import buddies { Allocator, Ladder }
import random

const rounds = 4_000_000
const largest = 1 << 30

fn main() {
  Console.print("ns per pair   1k held   1M held     empty")
  report("binary", Ladder.binary(16, up_to: largest))
  report("Fibonacci", Ladder.fibonacci(16, 24, up_to: largest))
  report("weighted", Ladder.weighted(16, up_to: largest))
}

fn report(name: Str, ladder: Ladder) {
  // With one block held, each free empties the arena, so every call goes the ladder's whole way.
  times = [1000, 1_000_000, 1].map(held => time_turnover(ladder, held).to_fixed(1).pad_start(10))
  Console.print("{name.pad_end(11)}{times.join("")}")
}

// Holds some blocks, and keeps replacing a random one. Returns the nanoseconds for each round.
fn time_turnover(ladder: Ladder, held: Size) -> F64 {
  var arena = Allocator.fitting(ladder, largest), rng = random.new(1)
  turns = List.filled_by(rounds, _ => (rng.below(held), 1 + rng.below(32 << rng.below(7))))
  var offsets = turns[..held].map(((_, request)) => arena.allocate(request).offset)

  start = Clock.monotonic()
  for (at, request) in turns {
    arena.free(offsets[at])
    offsets[at] = arena.allocate(request).offset
  }

  elapsed = Clock.monotonic() - start
  for offset in offsets { arena.free(offset) }
  if arena.blocks() != Allocator.fitting(ladder, largest).blocks() {
    panic("freeing everything didn't restore the top-level blocks")
  }

  elapsed.float_seconds() * 1e9 / F64(rounds)
}
