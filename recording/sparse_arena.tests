import random
import ../allocator { Allocation, Allocator }
import ../tests/samples { random_ladder }

test "it chooses the same blocks as an Allocator, on any ladder" (seed: u32) {
  var rng = random.new(seed)
  unit = [1, 8, 1500, (1 << 40) + 1][rng.below(4)]
  limit = (1 + rng.below(200)) * unit
  ladder = match rng.below(6) {
    0 => Ladder.binary(unit, limit)
    1 => Ladder.weighted(unit, limit)
    2 => Ladder.fibonacci(unit, 2 * unit, limit)
    else => random_ladder(edit rng, unit)
  }

  room = rng.below(20 * ladder.largest())
  var sparse = SparseArena(ladder, room), real = Allocator.fitting(ladder, room)
  var held = List<SparseBlock>()
  for step in 0..600 {
    // The arena fills and drains in turn.
    if not held.is_empty() and rng.chance(if step % 200 < 100 { 0.25 } else { 0.75 }) {
      block = held.swap_remove(rng.below(held.size))
      sparse.free(block)
      real.free(block.offset)
      continue
    }

    request = rng.below(ladder.largest() + 2) >> rng.below(6)
    expected: Allocation? = real.allocate(request) catch _ { none }
    given = sparse.allocate(request)
    expect given.map(block => (block.offset, ladder.sizes[block.rung]))
      == expected.map(block => (block.offset, block.size))
    if given is some(block) { held.push(block) }
  }
}

test "it splits 2^56 down to 1 and back, and uses the same records again" {
  var arena = SparseArena(Ladder.binary(1, up_to: 1 << 56), 1 << 56)
  for _ in 0..3 {
    tiny = arena.allocate(0) else panic("the arena is empty")
    expect tiny.rung == 0 and arena.allocate(1 << 56) is none
    arena.free(tiny)
  }

  expect arena.cuts.size == 56
  expect arena.allocate(1 << 56) == SparseBlock { rung: 56, offset: 0, cut: none }
}
