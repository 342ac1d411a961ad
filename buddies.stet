// A buddy allocator whose blocks may split unevenly, by a table that its user supplies. It hands
// out offsets in an arena that it never touches, so a size can count bytes, pages or any other
// unit.

pub module

import ./free_index { FreeIndex }
import ./ladder as ladders
import ./ladder { Rung, find_rung }
import ./plan { Plan }
import ./rounding { Rounding }
import ./routes { Step }
import ./tags { Tags }

pub type Ladder = ladders.Ladder
pub type LadderError = ladders.LadderError
pub type Split = ladders.Split

// The block that a request was given. `waste` is how much larger it is than the request, and
// `splits` is how many splits it took to make.
pub data Allocation { offset: Size, size: Size, waste: Size, splits: Size }

pub data Block { offset: Size, size: Size, is_free: Bool }

// The two totals cover every allocation since the arena was made, including those that have been
// freed.
pub data Usage {
  used: Size,
  free: Size,
  largest_free: Size,
  total_requested: i128,
  total_waste: i128,
}

// The share of all the space that was handed out that nobody asked for, from 0 to 1.
pub fn Usage.waste_share(self) -> F64 {
  granted = @total_requested + @total_waste
  if granted == 0 { 0.0 } else { F64(@total_waste) / F64(granted) }
}

pub type ArenaError = not_on_ladder(Int) | capacity_out_of_range

ArenaError is Shown {
  fn text(self) -> Text {
    match self {
      :not_on_ladder(size) => "a top-level block has the size {size}, which isn't on the ladder"
      :capacity_out_of_range => "an arena's size has to be between 0 and 2^56"
    }
  }
}

// Each case holds the request. Only `no_room` can be cured by freeing blocks.
pub type AllocateError = no_room(Int) | out_of_range(Int)

AllocateError is Shown {
  fn text(self) -> Text {
    match self {
      :no_room(request) => "no free block can hold {request}"
      :out_of_range(request) => "a request for {request} is negative, or above the ladder's sizes"
    }
  }
}

// No block that's in use starts at this offset.
pub data NotAllocated { offset: Int }

NotAllocated is Shown {
  fn text(self) -> Text { "no block that's in use starts at {@offset}" }
}

pub type Allocator {
  pub readonly ladder: Ladder,
  pub readonly capacity: Size,  // The total size of the top-level blocks.
  rounding: Rounding,
  plans: List<Plan>,  // One for each rung that a request can need.
  tags: Tags,
  free_index: FreeIndex,
  used: Size = 0,
  total_requested: i128 = 0,
  total_waste: i128 = 0,
}

type Piece { offset: Size, rung: Rung }

// The block that a piece was split from, and the other piece of that split.
type Family { parent: Piece, buddy: Piece }

// Makes an arena from top-level blocks of the given sizes, laid end to end from offset 0. They
// never merge with each other.
pub fn Allocator.new(take ladder: Ladder, top_level: [Int]) -> Allocator fails ArenaError {
  var pieces = List<Piece>(), capacity: Size = 0
  for size in top_level {
    rung = find_rung(ladder.sizes, size) else fail :not_on_ladder(size)
    pieces.push(Piece { offset: capacity, rung })
    capacity = Size.of(capacity + size) else fail :capacity_out_of_range
  }

  var tags = Tags(ladder, capacity), free_index = FreeIndex(ladder.sizes.size, tags)
  for piece in pieces {
    tags.add(piece.offset, piece.rung, cut: none)
    free_index.add(edit tags, piece.rung, piece.offset)
  }

  plans = List.filled_by(ladder.sizes.size, need => Plan(ladder, need))
  rounding = Rounding(ladder.sizes)
  Allocator { ladder, capacity, rounding, plans, tags, free_index }
}

// Makes an arena of at most `room`, in which each top-level block is the largest that still fits.
// What's left over is less than the smallest size, and `capacity` leaves it out.
pub fn Allocator.fitting(take ladder: Ladder, room: Int) -> Allocator fails ArenaError {
  var top_level = List<Int>(), remaining = Size.of(room) else fail :capacity_out_of_range
  for size in reverse ladder.sizes {
    top_level.grow_by(remaining / size, size)
    remaining %= size
  }

  Allocator(ladder, top_level)
}

// Returns the smallest block that holds the request and can be made from a free one, by the fewest
// splits. A request for 0 gets a block too.
pub fn Allocator.allocate(edit self, request: Int) -> Allocation fails AllocateError {
  claim never allocates
  claim if fails { identical(self, old self) }
  claim if succeeds {
    @ladder.sizes.has(result.size) and result.size == request + result.waste
  }

  claim if succeeds {
    @used == old @used + result.size
      and @total_requested == old @total_requested + request
      and @total_waste == old @total_waste + result.waste
  }

  need = @rounding.rung_for(@ladder.sizes, request) else fail :out_of_range(request)
  rung = @plans[need].best_start(@free_index.rungs) else fail :no_room(request)
  var piece = Piece { offset: @free_index.take_first(edit @tags, rung), rung }, splits = 0
  while @plans[need].step_from(piece.rung) is some(step) {
    piece = @split(piece.offset, step)
    splits += 1
  }

  size = @ladder.sizes[piece.rung]
  @used += size
  @total_requested += request
  @total_waste += size - request
  Allocation { offset: piece.offset, size, waste: size - request, splits }
}

// Splits a block that's in use, frees one piece and returns the other.
fn Allocator.split(edit self, offset: Size, step: Step) -> Piece {
  way = @ladder.ways[step.way]
  left = Piece { offset, rung: way.left }
  right = Piece { offset: offset + @ladder.sizes[way.left], rung: way.right }
  @tags.set_rung(left.offset, left.rung)
  @tags.add(right.offset, right.rung, cut: step.way)

  (kept, spare) = if step.kept is :left { (left, right) } else { (right, left) }
  @free_index.add(edit @tags, spare.rung, spare.offset)
  kept
}

// Frees the block that starts at this offset, and returns its size. It merges with its buddy if
// that's free and whole, and so on upward.
pub fn Allocator.free(edit self, offset: Int) -> ignorable Size fails NotAllocated {
  claim never allocates
  claim succeeds == ((old self).block_at(offset) is some(block) and not block.is_free)
  claim if fails { identical(self, old self) }
  claim if succeeds {
    (old self).block_at(offset)?.size == result and @used == old @used - result
  }

  rung = @rung_at(offset) else fail NotAllocated { offset }
  var piece = Piece { offset, rung }
  if @is_free(piece) { fail NotAllocated { offset } }

  while @family_of(piece) is some(family) and @is_free(family.buddy) {
    @free_index.remove(edit @tags, family.buddy.rung, family.buddy.offset)
    @tags.remove(max(piece.offset, family.buddy.offset))
    piece = family.parent
  }

  @tags.set_rung(piece.offset, piece.rung)
  @free_index.add(edit @tags, piece.rung, piece.offset)

  size = @ladder.sizes[rung]
  @used -= size
  size
}

// Returns none for a top-level block. Any other was made by the cut at one of its ends. That's the
// cut at its start if it's all of that split's right piece. If it's smaller, then it's a left piece
// from further down, and was made by the cut at its end.
fn Allocator.family_of(self, piece: Piece) -> Family? {
  if @tags.cut_at(piece.offset) is some(cut) and @ladder.ways[cut].right == piece.rung {
    way = @ladder.ways[cut]
    offset = piece.offset - @ladder.sizes[way.left]
    return Family {
      parent: Piece { offset, rung: way.whole },
      buddy: Piece { offset, rung: way.left },
    }
  }

  end = piece.offset + @ladder.sizes[piece.rung]
  way = @ladder.ways[try @tags.cut_at(end)]
  Family {
    parent: Piece { offset: piece.offset, rung: way.whole },
    buddy: Piece { offset: end, rung: way.right },
  }
}

// A piece that has been split has a lower rung at its offset, so it doesn't count.
fn Allocator.is_free(self, piece: Piece) -> Bool {
  @free_index.has(@tags, piece.rung, piece.offset)
}

// A request succeeds if it's no larger than `largest_free`, unless that's 0 and so nothing is free.
pub fn Allocator.usage(self) -> Usage {
  Usage {
    used: @used,
    free: @capacity - @used,
    largest_free: if @free_index.highest_rung() is some(rung) { @ladder.sizes[rung] } else { 0 },
    total_requested: @total_requested,
    total_waste: @total_waste,
  }
}

// Returns the block that starts exactly at this offset, if there is one.
pub fn Allocator.block_at(self, offset: Int) -> Block? {
  rung = try @rung_at(offset)
  Block { offset, size: @ladder.sizes[rung], is_free: @is_free(Piece { offset, rung }) }
}

// Lists every block, free or not, in order. It takes a step for each.
pub fn Allocator.blocks(self) -> List<Block> {
  var blocks = List<Block>(), offset = 0
  while offset < @capacity {
    block = @block_at(offset) else panic("each block starts where the last one ended")
    blocks.push(block)
    offset += block.size
  }

  blocks
}

fn Allocator.rung_at(self, offset: Int) -> Rung? {
  if 0 <= offset < @capacity { @tags.rung_at(offset) } else { none }
}
