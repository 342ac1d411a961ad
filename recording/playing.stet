// Plays a recording through an arena.

part of recording

// How a recording fared in an arena. `refused` counts arrivals, and `first_refused` is the number
// of a step. A message that was refused adds no waste.
pub data Trial { refused: Size, first_refused: Size?, total_waste: i128 }

// Plays the recording through a new arena that's fitted to the room. A message that's refused is
// dropped, and its leaving is skipped.
pub fn Recording.try_on(self, ladder: Ladder, room: Int) -> Trial fails ArenaError {
  claim never panics except [too_many_kinds, index_too_large, Tally.total]
  claim succeeds == (0 <= room <= 1 << 56)
  claim if succeeds { (result.refused == 0) == (result.first_refused is none) }

  var player = Player(ladder, room), refused: Size = 0, first_refused: Size? = none
  for at, step in @steps {
    invariant player.offsets.size == count_arrivals(@steps, at)
    invariant refused <= at and (refused == 0) == (first_refused is none)

    if player.play(step) { continue }
    refused += 1
    first_refused = first_refused else at
  }

  Trial { refused, first_refused, total_waste: player.arena.usage().total_waste }
}

// A search for a room makes no Allocator that holds more smallest blocks than this. Each takes 2 to
// 20 bytes, and from about here a SparseArena is as fast.
const max_tagged_blocks = 1 << 25

// Whether a trial would refuse nothing. It stops at the first refusal, which makes searches faster.
fn Recording.fits(self, ladder: Ladder, room: Size) -> Bool {
  claim never panics except [too_many_kinds, index_too_large, Tally.total]
  claim if result { @never_holds_more(ladder, room) }

  if room.ceil_div(ladder.sizes[0]) <= max_tagged_blocks { return @fits_allocator(ladder, room) }

  // A SparseArena isn't proved to keep its blocks apart, so their total is checked.
  @fits_sparse_arena(ladder, room) and @peak_on(ladder) <= room
}

fn Recording.fits_sparse_arena(self, ladder: Ladder, room: Size) -> Bool {
  claim never panics

  var arena = SparseArena(ladder, room), blocks = List<SparseBlock>()
  for at, step in @steps {
    invariant blocks.size == count_arrivals(@steps, at)
    invariant every block in blocks { arena.is_in_range(block) }

    match step {
      :arrive(size) => blocks.push(arena.allocate(size) else return false)
      :leave(message) => arena.free(blocks[message])
    }
  }

  true
}

fn Recording.fits_allocator(self, ladder: Ladder, room: Size) -> Bool {
  spec needs = @needs_on(ladder)
  claim never panics except [too_many_kinds, index_too_large, Tally.total]
  claim if result { @never_holds_more(ladder, room) }

  var player = Player(ladder, room) catch _ { never }
  for at, step in @steps {
    invariant player.arena.ladder == ladder and player.arena.capacity <= room
    invariant player.held.size == count_arrivals(@steps, at)
    invariant every message, need in held_sizes(@steps, at, needs) { need <= player.held[message] }
    invariant every done in 0..at + 1 { held_sizes(@steps, done, needs).sum() <= room }

    proof step_changes_held(@steps, at, needs)
    if not player.play(step) { return false }
    prove every message, need in held_sizes(@steps, at + 1, needs) { need <= player.held[message] }
    proof sums_are_in_order(held_sizes(@steps, at + 1, needs), player.held)
    proof player.arena.used_is_within_capacity()
  }

  true
}

spec fn Recording.never_holds_more(self, ladder: Ladder, room: Int) -> Bool {
  every done in 0..@steps.size + 1 { held_sizes(@steps, done, @needs_on(ladder)).sum() <= room }
}

// The lists have an item for each message that has arrived. Unless it's in the arena, its offset is
// none, and the size of the block that it holds is 0.
type Player { arena: Allocator, offsets: List<Size?>, held: ProofOnly<List<Size>> }
  claim @held.size == @offsets.size and @held.sum() == @arena.used
  claim every message, size in @held {
    if @offsets[message] is some(offset) {
      @arena.forest().status(Span { offset, size }) is :used
    } else {
      size == 0
    }
  }
  claim every j in 0..@offsets.size {
    every i in 0..j { @offsets[i] is none or @offsets[i] != @offsets[j] }
  }

fn Player.new(ladder: Ladder, room: Int) -> Player fails ArenaError {
  Player { arena: Allocator.fitting(ladder, room), offsets: [], held: proof_only([]) }
}

// Returns false if the step is an arrival that's refused.
fn Player.play(edit self, step: RecordedStep) -> Bool {
  proved require if step is :leave(message) { 0 <= message < @offsets.size }
  claim never panics except [Tally.total]
  claim @arena.ladder == old @arena.ladder and @arena.capacity == old @arena.capacity
  claim if step is :leave(message) { result and @held == (old @held).with_item_at(message, 0) }
  claim if step is :arrive(size) {
    @held.last() is some(given)
      and @held == old @held + [given]
      and if result { given >= size and @arena.ladder.sizes.has(given) }
  }

  match step {
    :arrive(size) => {
      block = @arena.allocate(size) catch _ {
        @offsets.push(none)
        @held = proof_only(@held + [0])
        return false
      }

      prove every message, other in @offsets { other != block.offset } by {
        @arena.forest()
          .stands_alone(block.span(), Span { offset: block.offset, size: @held[message] })
      }

      @offsets.push(block.offset)
      @held = proof_only(@held + [block.size])
    }
    :leave(message) => if @offsets[message].take() is some(offset) {
      @arena.free(offset) catch _ { never }
      @held = proof_only(@held.with_item_at(message, 0))
    }
  }

  true
}
