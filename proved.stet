// The package's promises that span several calls, or that no one function's claims state. Each is
// about the real calls, and is proved for every arena and every argument. Nothing has to use them.

import ./allocator/proofs/forest { Span }
import ./allocator/routes { Side, Step, follow, piece_of }
import ./buddies { AllocateError, Allocator, Ladder }
import ./ladder { Rung }

// No two blocks overlap, whether they're free or in use, and none leaves the arena.
pub proof fn blocks_never_overlap(arena: Allocator, first: Int, second: Int) {
  claim if arena.block_at(first) is some(block) {
    0 <= first
      and block.size > 0
      and first + block.size <= arena.capacity
      and (second <= first or arena.block_at(second) is none or first + block.size <= second)
  }

  if arena.block_at(first) is some(block) {
    arena.forest().links_of(block.span())
    if arena.block_at(second) is some(other) {
      arena.forest().stands_alone(block.span(), other.span())
    }
  }
}

// A new block holds its request, lies in the arena, and takes nothing from anyone else's.
pub fn takes_nobodys_space(edit arena: Allocator, request: Int, offset: Int) -> Bool {
  claim result

  before = arena.block_at(offset)
  mine = arena.allocate(request) catch _ { return arena.block_at(offset) == before }
  proof blocks_never_overlap(arena, mine.offset, offset)
  proof blocks_never_overlap(arena, offset, mine.offset)
  if mine.size < request or mine.offset + mine.size > arena.capacity { return false }
  if before is some(theirs) and not theirs.is_free {
    arena.block_at(offset) == before
      and (mine.offset + mine.size <= offset or offset + theirs.size <= mine.offset)
  } else {
    true
  }
}

// Freeing one block leaves each other block that's in use where it was.
pub fn frees_nobody_elses(edit arena: Allocator, mine: Int, offset: Int) -> Bool {
  claim result

  theirs = arena.block_at(offset) else return true
  if theirs.is_free or offset == mine { return true }
  arena.free(mine) catch _ {}
  arena.block_at(offset) == theirs
}

// A block that has just been handed out can be freed, and then can't be freed again.
pub fn is_freed_just_once(edit arena: Allocator, request: Int) -> Bool {
  claim result

  block = arena.allocate(request) catch _ { return true }
  size = arena.free(block.offset) catch _ { return false }
  _ = arena.free(block.offset) catch _ { return size == block.size }
  false
}

// However old a block is, it can't be freed twice in a row.
pub fn refuses_a_second_free(edit arena: Allocator, offset: Int) -> Bool {
  claim result

  _ = arena.free(offset) catch _ { return true }
  _ = arena.free(offset) catch _ { return true }
  false
}

// `largest_free` says exactly which requests succeed.
pub fn grants_what_is_free(edit arena: Allocator, request: Size) -> Bool {
  claim result

  largest = arena.usage().largest_free

  _ = arena.allocate(request) catch _ { return largest == 0 or request > largest }
  largest > 0 and request <= largest
}

pub type Call = allocate(Int) | free(Int)

// After any calls at all, if as much has been freed as was handed out, the blocks are exactly
// those that the arena began with.
pub fn is_restored(take ladder: Ladder, top_level: [Int], calls: [Call]) -> Bool {
  claim result

  var arena = Allocator(ladder, top_level) catch _ { return true }
  spec fresh = arena
  original = arena.blocks()
  var held = 0
  for call in calls {
    invariant held == arena.used and arena.forest().top_level == fresh.forest().top_level

    match call {
      :allocate(request) => held += (arena.allocate(request).size catch _ { 0 })
      :free(offset) => held -= (arena.free(offset) catch _ { 0 })
    }
  }

  held != 0 or arena.blocks() == original
}

// A request that's told `no_room` is worth waiting for: after any calls at all, it succeeds if
// nothing is in use.
pub fn no_room_is_only_for_now(edit arena: Allocator, request: Int, calls: [Call]) -> Bool {
  claim result

  if try_request(edit arena, request) is not some(:no_room(_)) { return true }
  make_calls(edit arena, calls)
  proof arena.is_whole_when_unused()
  arena.usage().used > 0 or try_request(edit arena, request) is none
}

// A request that's told `out_of_range` is told so again, after any calls at all.
pub fn out_of_range_is_for_ever(edit arena: Allocator, request: Int, calls: [Call]) -> Bool {
  claim result

  if try_request(edit arena, request) is not some(:out_of_range(_)) { return true }
  make_calls(edit arena, calls)
  try_request(edit arena, request) is some(:out_of_range(_))
}

// Returns the error, if the request is refused.
fn try_request(edit arena: Allocator, request: Int) -> AllocateError? {
  _ = arena.allocate(request) catch error { return error }
  none
}

fn make_calls(edit arena: Allocator, calls: [Call]) {
  spec top_level = (old arena).forest().top_level
  claim arena.forest().top_level == top_level

  for call in calls {
    match call {
      :allocate(request) => _ = try_request(edit arena, request)
      :free(offset) => arena.free(offset) catch _ {}
    }
  }
}

// A ladder that's made from another's sizes and splits is the same ladder, so it gives the same
// answers.
pub proof fn ladder_is_rebuilt(ladder: Ladder) {
  claim Ladder(ladder.sizes, ladder.splits()) == ladder
}

// Comparing two ladders is the same as comparing what they give back.
pub proof fn ladders_are_equal_by_their_tables(ladder: Ladder, other: Ladder) {
  claim (ladder == other) == (ladder.sizes == other.sizes and ladder.splits() == other.splits())
}

// A ladder's depth is its longest chain of splits. This says that no chain is longer than the depth
// of the rung that it starts from, and the next says that one is as long.
pub proof fn no_route_is_deeper(ladder: Ladder, from: Rung, steps: [Step]) {
  require from < ladder.sizes.size
  claim if follow(ladder.ways, from, steps) is not none { steps.size <= ladder.depth_of(from) }

  if steps.first() is some(step) and ladder.ways.get(step.way) is some(way) {
    ladder.pieces_are_shallower(step.way)
    no_route_is_deeper(ladder, piece_of(way, step.kept), steps[1..])
  }
}

pub proof fn some_route_is_as_deep(ladder: Ladder, from: Rung) {
  require from < ladder.sizes.size
  decreases from

  spec steps = deepest_route(ladder, from)
  claim follow(ladder.ways, from, steps) is not none and steps.size == ladder.depth_of(from)

  ladder.depth_is_reached(from)
  if steps.first() is some(step) {
    some_route_is_as_deep(ladder, piece_of(ladder.ways[step.way], step.kept))
  }
}

spec fn deepest_route(ladder: Ladder, from: Rung) -> [Step] {
  decreases from

  rest = ladder.depth_of(from) - 1
  at = ladder.ways.find_where(
    way => way.whole == from and rest == max(ladder.depth_of(way.left), ladder.depth_of(way.right))
  ) else return []

  kept: Side = if ladder.depth_of(ladder.ways[at].left) == rest { :left } else { :right }
  [Step { way: at, kept }] + deepest_route(ladder, piece_of(ladder.ways[at], kept))
}

// Each split that's in the arena is one of the ladder's, and its pieces are never both free.
pub proof fn splits_are_the_ladders(arena: Allocator, block: Span) {
  spec (forest, sizes) = (arena.forest(), arena.ladder.sizes)
  spec (left, right) = (forest.left(block), forest.right(block))
  claim if forest.status(block) is :split {
    not (forest.status(left) is :free and forest.status(right) is :free)
      and any way in arena.ladder.ways {
        sizes[way.whole] == block.size
          and sizes[way.left] == left.size
          and sizes[way.right] == right.size
      }
  }

  forest.links_of(block)
  arena.split_has_a_way(block)
}
