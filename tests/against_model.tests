// Runs the allocator beside the model, on random ladders and random calls.
import buddies { AllocateError, Allocation, Allocator, Block, Ladder, NotAllocated, Split }
import random { Rng }
import ../bench/traffic
import ./model { Model }
import ./samples { every_split, random_table }

// An arena and the model, which are given the same calls.
type SideBySide {
  arena: Allocator,
  model: Model,
  held: List<Allocation> = [],
  refusals: List<AllocateError> = [],
}

test "small ladders with many ways to split" (seed: u32) {
  var rng = random.new(seed)
  unit = [1, 1, 8, 1500, (1 << 40) + 1][rng.below(5)]
  (sizes, splits) = random_table(edit rng, unit)
  run_on_ladder(edit rng, sizes, splits, calls: 100)
}

test "arenas that may lack the ladder's largest sizes, or have no blocks" (seed: u32) {
  var rng = random.new(seed)
  unit = [1, 8, 1500][rng.below(3)]
  (sizes, splits) = random_table(edit rng, unit)
  top_level = List.filled_by(rng.below(4), _ => sizes[rng.below(sizes.size)])
  run_in_arena(edit rng, sizes, splits, top_level, calls: 50)
}

test "ladders with more than 64 sizes" (seed: u32) {
  var rng = random.new(seed), splits = List<Split>()
  for whole in 2..=70 {
    left = 1 + rng.below(whole - 1)
    splits.push(Split(whole, left, whole - left))
  }

  run_on_ladder(edit rng, List.filled_by(70, n => n + 1), splits, calls: 60)
}

test "long runs on the classic ladders" {
  ladder =
    each(Ladder.binary(2, 1 << 14), Ladder.fibonacci(2, 3, 1 << 14), Ladder.weighted(3, 1 << 14))

  var rng = random.new(1)
  sizes = ladder.sizes.map(size => Int(size))
  run_on_ladder(edit rng, sizes, every_split(sizes), calls: 1500)
}

test "large arenas, whose free index is taller" {
  // The odd size makes the tags wide.
  smallest = each(2, 1501)
  ladder = Ladder.weighted(smallest, up_to: smallest << each(18, 23))

  var rng = random.new(2)
  sizes = ladder.sizes.map(size => Int(size))
  run_on_ladder(edit rng, sizes, every_split(sizes), calls: 200)
}

test "huge sizes, of which one is a piece of hundreds of splits" {
  unit = (1 << 45) + 1
  sizes = List.filled_by(300, n => (n + 1) * unit)
  var rng = random.new(1)
  run_on_ladder(edit rng, sizes, sizes[1..].map(size => Split(size, size - unit, unit)), calls: 15)
}

test "small arenas, on ladders that reach the largest size" {
  // The smallest size is a piece of every split, so its roles take each width up to a wide tag's.
  (count, unit) = (each(1, 3, 16, 33, 64, 65, 84, 85, 130), each(1, 3, 8))
  small = List.filled_by(count, n => (n + 1) * unit)
  sizes = small + [(1 << 56) - unit, 1 << 56]
  splits = sizes.filter(size => sizes.has(size - unit)).map(size => Split(size, size - unit, unit))
  var rng = random.new(count)
  run_in_arena(edit rng, sizes, splits, top_level: [count * unit, unit, count * unit], calls: 20)
}

test "a message buffer's traffic" {
  ladder = each(traffic.TimedLadder.all).ladder(room: 16_384)
  sizes = ladder.sizes.map(size => Int(size))
  splits = every_split(sizes).filter(split => split.left >= split.right)
  var arena = Allocator.fitting(Ladder(sizes, splits), 16_384)
  top_level = arena.blocks().map(block => Int(block.size))
  var both = SideBySide { arena, model: Model(sizes, splits, top_level) }
  var calls = List<traffic.Call>()
  traffic.run(edit arena, messages: 700, call => calls.push(call))
  for call in calls {
    match call {
      :allocate(request) => both.allocate(request)
      :free(offset) => both.free(offset)
    }

    both.compare()
  }
}

fn run_on_ladder(edit rng: Rng, sizes: [Int], splits: [Split], calls: Int) {
  var top_level = List.filled_by(rng.below(6), _ => sizes[rng.below(sizes.size)])
  top_level.insert(rng.below(top_level.size + 1), sizes.sorted()[sizes.size - 1])
  run_in_arena(edit rng, sizes, splits, top_level, calls)
}

fn run_in_arena(edit rng: Rng, sizes: [Int], splits: [Split], top_level: [Int], calls: Int) {
  rising = sizes.sorted()
  var both = SideBySide {
    arena: Allocator(Ladder(sizes, splits), top_level),
    model: Model(sizes, splits, top_level),
  }

  expect both.arena.ladder.depth() == both.model.depth()
  original = both.model.blocks()
  for _ in 0..calls {
    match rng.below(11) {
      0 => both.free(rng.below(top_level.sum() + 2) - 1)
      1..=3 => if rng.choice(both.held) is some(block) { both.free(block.offset) }
      4 => both.allocate(sizes[rng.below(sizes.size)])
      5 => both.allocate(if rng.chance(0.2) { -1 } else { sizes[rng.below(sizes.size)] + 1 })
      else => both.allocate(rng.below(rising[rng.below(rising.size.ceil_div(2))] + 1))
    }

    both.compare()
  }

  var offsets = both.held.map(block => block.offset)
  rng.shuffle(edit offsets)
  for offset in offsets { both.free(offset) }
  both.compare()
  expect both.arena.blocks() == original
  both.retry_refusals()

  // The restored blocks can be used, and nothing else is left in the arena.
  for size in top_level { expect both.arena.allocate(size).splits == 0 }
  if top_level.is_empty() {
    expect both.arena.allocate(0) fails :out_of_range(0)
  } else {
    expect both.arena.allocate(0) fails :no_room(0)
  }
}

fn SideBySide.compare(self) {
  blocks = @model.blocks()
  expect @arena.blocks() == blocks

  usage = @arena.usage()
  free_sizes = blocks.filter(block => block.is_free).map(block => block.size)
  expect usage.used == @held.sum(block => block.size)
  expect usage.free == free_sizes.sum() and usage.largest_free == (free_sizes.max() else 0)
}

fn SideBySide.allocate(edit self, request: Int) {
  expected = @model.allocate(request) catch refusal {
    match refusal {
      :no_room(_) => expect @arena.allocate(request) fails :no_room(request)
      :out_of_range(_) => expect @arena.allocate(request) fails :out_of_range(request)
    }

    expect request < 0 or not @arena.blocks().any(block => block.is_free and block.size >= request)
    @refusals.push(refusal)
    return
  }

  block = @arena.allocate(request)
  expect block == expected

  // These hold whatever the model says.
  end = block.offset + block.size
  expect request <= block.size and end <= @arena.capacity
  expect @held.all(other => end <= other.offset or other.offset + other.size <= block.offset)
  expect block.splits <= @arena.ladder.depth()
  @held.push(block)
}

// With everything freed, a request succeeds if it had no room, and not if it was out of range.
fn SideBySide.retry_refusals(edit self) {
  for refusal in @refusals {
    match refusal {
      :no_room(request) => @arena.free(@arena.allocate(request).offset)
      :out_of_range(request) => expect @arena.allocate(request) fails :out_of_range(_)
    }
  }
}

fn SideBySide.free(edit self, offset: Int) {
  blocks_before = @arena.blocks().size
  if @model.free(offset) is some(size) { expect @arena.free(offset) == size }
  expect @arena.free(offset) fails NotAllocated { .. }
  expect blocks_before - @arena.blocks().size <= @arena.ladder.depth()
  @held.retain(block => block.offset != offset)
}
