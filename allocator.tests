import ./ladder { Split }
import ./tests/samples { readme_ladder }

// Shows the blocks' sizes in order, with brackets around those in use.
fn Allocator.picture(self) -> Text {
  @blocks().map(block => if block.is_free { "{block.size}" } else { "[{block.size}]" }).join(" ")
}

fn fibonacci_arena(top_level: [Int]) -> Allocator {
  Allocator(Ladder.fibonacci(8, 13, up_to: 144), top_level)
}

// Its largest block is 54,120, though the ladder goes on above that.
fn fitted_arena() -> Allocator {
  Allocator.fitting(Ladder.fibonacci(16, 24, up_to: 1_000_000), 65_536)
}

test "a request gets the next size up, and the rest stays free" {
  var arena = fibonacci_arena([144])
  expect arena.allocate(20) == Allocation { offset: 123, size: 21, waste: 1, splits: 2 }
  expect arena.picture() == "89 34 [21]"
  expect arena.allocate(34) == Allocation { offset: 89, size: 34, waste: 0, splits: 0 }
  expect arena.block_at(89) == Block { offset: 89, size: 34, is_free: false }
  expect arena.block_at(each(-1, 88, 90, 144)) is none
}

test "a request for nothing gets a block of its own" {
  var arena = fibonacci_arena([8, 8])
  expect arena.allocate(0) == Allocation { offset: 0, size: 8, waste: 8, splits: 0 }
  expect arena.allocate(0).offset == 8
}

test "a larger block is split if that takes fewer splits" {
  ladder = Ladder([1, 2, 4, 8, 9], [Split(2, 1, 1), Split(4, 2, 2), Split(9, 8, 1)])
  var arena = Allocator(ladder, [4, 9])
  expect arena.allocate(1).splits == 1
  expect arena.picture() == "4 8 [1]"
}

test "of two splits that give the same pieces, the one that was listed first is used" {
  splits: List<Split> = [Split(100, 60, 40), Split(100, 40, 60)]
  (listed, offset) = each((splits, 60), (splits.reversed(), 0))
  var arena = Allocator(Ladder([40, 60, 100], listed), [100])
  expect arena.allocate(40).offset == offset
}

test "a block that can't be split is handed out whole, if nothing fits better" {
  var arena = fibonacci_arena([13, 21])
  expect arena.allocate(5).size == 8
  expect arena.allocate(5) == Allocation { offset: 0, size: 13, waste: 8, splits: 0 }
}

test "a request that can't be met changes nothing" {
  var arena = fibonacci_arena([55, 34])
  expect arena.allocate(56) fails :out_of_range(56)
  expect arena.allocate(144) fails :out_of_range(144)
  expect arena.allocate(each(-1, 145, Int.min_value(), Int.max_value())) fails :out_of_range(_)
  expect arena.picture() == "55 34"
  _ = arena.allocate(55)
  expect arena.allocate(35) fails :no_room(35)
  expect arena.picture() == "[55] 34"
}

test "a request above every top-level block is out of range, and changes nothing" {
  var arena = fitted_arena()
  expect arena.allocate(60_000) fails :out_of_range(60_000)
  expect arena.allocate(54_121) fails :out_of_range(54_121)
  expect arena.allocate(2_000_000) fails :out_of_range(2_000_000)
  expect arena.picture() == "54120 7896 3016 440 64"
  expect arena.usage().total_requested == 0 and arena.usage().total_waste == 0
}

test "a request for the largest top-level block has no room only until that's freed" {
  var arena = fitted_arena()
  expect arena.allocate(54_120) == Allocation { offset: 0, size: 54_120, waste: 0, splits: 0 }
  expect arena.allocate(54_120) fails :no_room(54_120)
  arena.free(0)
  expect arena.allocate(54_120).offset == 0
}

test "the largest top-level block sets the range, wherever it lies and whatever is in use" {
  var arena = Allocator(readme_ladder(), [40, 60])
  expect arena.allocate(61) fails :out_of_range(61)
  expect arena.allocate(100) fails :out_of_range(100)
  expect arena.allocate(101) fails :out_of_range(101)
  expect arena.allocate(60).offset == 40
  expect arena.allocate(41) fails :no_room(41)
  expect arena.allocate(60) fails :no_room(60)
  expect arena.allocate(61) fails :out_of_range(61)
}

test "a full arena has no room for any request that's in range" {
  var arena = Allocator(readme_ladder(), [100, 100])
  expect arena.allocate(100).offset == 0
  expect arena.allocate(100).offset == 100
  expect arena.allocate(100) fails :no_room(100)
  expect arena.allocate(0) fails :no_room(0)
  expect arena.allocate(101) fails :out_of_range(101)
  expect arena.allocate(-1) fails :out_of_range(-1)
}

test "every request is out of range in an arena with no blocks" {
  var arena = each(Allocator(readme_ladder(), []), Allocator.fitting(readme_ladder(), 19))
  expect arena.allocate(0) fails :out_of_range(0)
  expect arena.allocate(1) fails :out_of_range(1)
  expect arena.allocate(20) fails :out_of_range(20)
}

test "a request is in range even if the top-level block can't be split to its size" {
  var arena = Allocator(Ladder([8, 13, 21], [Split(21, 13, 8)]), [13])
  expect arena.allocate(14) fails :out_of_range(14)
  expect arena.allocate(8) == Allocation { offset: 0, size: 13, waste: 5, splits: 0 }
  expect arena.allocate(8) fails :no_room(8)
}

test "an arena may be empty" {
  var arena = fibonacci_arena([])
  expect arena.blocks() == []
  expect arena.allocate(0) fails :out_of_range(0)
}

test "the top-level blocks are checked" {
  expect fibonacci_arena([55, 56]) fails :not_on_ladder(56)
  expect Allocator(Ladder([1, 1 << 56], []), [1 << 56, 1]) fails :capacity_out_of_range
}

test "an arena of any size is carved into the largest blocks that fit" {
  ladder = Ladder.fibonacci(8, 13, up_to: 144)
  expect Allocator.fitting(ladder, 400).picture() == "144 144 89 21"
  expect Allocator.fitting(ladder, each(-1, (1 << 56) + 1)) fails :capacity_out_of_range
  for room in 0..400 {
    expect room - 8 < Allocator.fitting(ladder, room).capacity <= room
  }
}

test "a freed block merges all the way up" {
  var arena = fibonacci_arena([144])
  expect arena.free(arena.allocate(1).offset) == 8
  expect arena.picture() == "144"
}

test "neighbors from different splits stay apart, though their sizes match a split" {
  var arena = Allocator(Ladder.binary(1, 4), [4])
  for offset in 0..4 { expect arena.allocate(1).offset == offset }
  arena.free(1)
  arena.free(2)
  expect arena.picture() == "[1] 1 1 [1]"
  expect arena.allocate(2) fails :no_room(2)
}

test "a block doesn't merge with just a part of its buddy" {
  var arena = fibonacci_arena([55])
  large = arena.allocate(34)
  small = arena.allocate(8)
  arena.free(large.offset)
  expect arena.picture() == "34 13 [8]"
  arena.free(small.offset)
  expect arena.picture() == "55"
}

test "top-level blocks never merge" {
  var arena = fibonacci_arena([13, 8])
  arena.free(arena.allocate(each(8, 13)).offset)
  expect arena.picture() == "13 8"
}

test "only the start of a block that's in use can be freed" {
  var arena = fibonacci_arena([55])
  _ = arena.allocate(21)
  for offset in [Int.min_value(), Int.max_value()] + List.filled_by(60, n => n - 2) {
    if offset != 34 { expect arena.free(offset) fails NotAllocated { .. } }
  }

  expect arena.picture() == "34 [21]"
  arena.free(34)
  expect arena.free(34) fails NotAllocated { offset: 34 }
}

test "a copy of an arena goes its own way" {
  var original = Allocator(readme_ladder(), [100])
  expect original.allocate(33).offset == 60

  var duplicate = copy original
  duplicate.free(60)
  expect duplicate.allocate(100).offset == 0
  expect duplicate.usage().total_requested == 133

  expect original.usage().used == 40 and original.usage().total_requested == 33
  expect original.allocate(60).offset == 0
  expect original.free(60) == 40
}

test "an offset that has been handed out again frees the new block" {
  var arena = Allocator(readme_ladder(), [100])
  expect arena.allocate(60).offset == 0
  expect arena.free(0) == 60
  expect arena.allocate(100).offset == 0
  expect arena.free(0) == 100
  expect arena.free(0) fails NotAllocated { offset: 0 }
}

test "the totals count freed blocks, but not refused requests" {
  var arena = fibonacci_arena([144])
  expect arena.usage().waste_share() == 0.0
  _ = arena.allocate(40)
  arena.free(arena.allocate(17).offset)
  expect arena.allocate(90) fails :no_room(90)

  usage = arena.usage()
  expect (usage.used, usage.free, usage.largest_free) == (55, 89, 89)
  expect usage.total_requested == 57 and usage.total_waste == 19 and usage.waste_share() == 0.25
}

test "the totals outgrow an Int in the largest arena" {
  var arena = Allocator.fitting(Ladder.binary(1 << 50, 1 << 56), 1 << 56)
  for _ in 0..1000 { arena.free(arena.allocate(1 << 56).offset) }
  expect arena.usage().total_requested == i128(1 << 56) * 1000
}

test "a failure's message says what was wrong" {
  expect "{ArenaError.not_on_ladder(56)}"
    == "a top-level block has the size 56, which isn't on the ladder"
  expect "{ArenaError.capacity_out_of_range}" == "an arena's size has to be between 0 and 2^56"
  expect "{AllocateError.no_room(56)}" == "no free block can hold 56"
  expect "{AllocateError.out_of_range(60_000)}"
    == "a request for 60000 is negative, or larger than every top-level block"
  expect "{NotAllocated { offset: 34 }}" == "no block that's in use starts at 34"
}

test "an arena on the README's ladder gives its share of waste, and words each refusal" {
  var arena = Allocator(readme_ladder(), [100])
  expect arena.usage().waste_share() == 0.0
  expect arena.allocate(33).offset == 60
  expect arena.usage().waste_share() == 0.175

  expect ("{arena.allocate(100).offset}" catch e { "{e}" }) == "no free block can hold 100"
  expect ("{arena.allocate(101).offset}" catch e { "{e}" })
    == "a request for 101 is negative, or larger than every top-level block"
  expect ("{arena.free(5)}" catch e { "{e}" }) == "no block that's in use starts at 5"
  expect ("{Allocator(readme_ladder(), [50]).capacity}" catch ArenaError(e) { "{e}" })
    == "a top-level block has the size 50, which isn't on the ladder"
}

test "a block at the very end of the arena is found, whatever the arena's size" {
  // At 259, the last block's anchor is the first of a new leaf.
  for first in 240..270 {
    var arena = Allocator(Ladder([1, 5, first], []), [first, 5])
    expect arena.allocate(5).offset == first
    expect arena.allocate(5).offset == 0
    expect arena.allocate(5) fails :no_room(5)
  }
}

test "a small arena may have a ladder whose largest split is too long for a place" {
  // The size 1 has so many roles that a place keeps 7 bits for them, below the offset's 56.
  sizes = List.filled_by(65, n => n + 1) + [(1 << 56) - 1, 1 << 56]
  splits = sizes.filter(size => sizes.has(size - 1)).map(size => Split(size, size - 1, 1))
  var arena = Allocator(Ladder(sizes, splits), [65])
  expect arena.allocate(1) == Allocation { offset: 64, size: 1, waste: 0, splits: 1 }
  arena.free(64)
  expect arena.picture() == "65"
}

test "a classic ladder takes only a few bits for each smallest block" {
  room = each(1 << 18, 1 << 24)
  ladder = each(Ladder.binary(16, room), Ladder.fibonacci(16, 24, room), Ladder.weighted(16, room))
  arena = Allocator.fitting(ladder, room).arena
  expect arena.tags.is_narrow and arena.tags.slot_count <= room / 16
  expect arena.free_index.words.size * 64 <= 8 * (room / 16)
}
