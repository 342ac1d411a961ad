// A buddy allocator whose blocks may split unevenly, by a table that its user supplies. It hands
// out offsets in an arena that it never touches, so a size can count bytes, pages or any other
// unit.

pub module

import ./free_index { FreeIndex }
import ./ladder as ladders
import ./ladder { Rung, find_rung }
import ./plan { Plan }
import ./routes { Step }
import ./tags { State, Tags }

pub type Ladder = ladders.Ladder
pub type LadderError = ladders.LadderError
pub type Split = ladders.Split

// The block that a request was given. `waste` is how much larger it is than the request, and
// `splits` is how many splits it took to make.
pub data Allocation { offset: Size, size: Size, waste: Size, splits: Size }

pub data Block { offset: Size, size: Size, is_free: Bool }

// The two totals cover every allocation since the arena was made, including those that have been
// freed.
pub data Usage {
  used: Size,
  free: Size,
  largest_free: Size,
  total_requested: i128,
  total_waste: i128,
}

// The share of all the space that was handed out that nobody asked for, from 0 to 1.
pub fn Usage.waste_share(self) -> F64 {
  granted = @total_requested + @total_waste
  if granted == 0 { 0.0 } else { F64(@total_waste) / F64(granted) }
}

pub type ArenaError = not_on_ladder(Int) | capacity_out_of_range

ArenaError is Shown {
  fn text(self) -> Text {
    match self {
      :not_on_ladder(size) => "a top-level block has the size {size}, which isn't on the ladder"
      :capacity_out_of_range => "an arena's size has to be between 0 and 2^56"
    }
  }
}

// Each case holds the request. Only `no_room` can be cured by freeing blocks.
pub type AllocateError = no_room(Int) | out_of_range(Int)

AllocateError is Shown {
  fn text(self) -> Text {
    match self {
      :no_room(request) => "no free block can hold {request}"
      :out_of_range(request) => "a request for {request} is negative, or above the ladder's sizes"
    }
  }
}

// No block that's in use starts at this offset.
pub data NotAllocated { offset: Int }

NotAllocated is Shown {
  fn text(self) -> Text { "no block that's in use starts at {@offset}" }
}

pub type Allocator {
  pub readonly ladder: Ladder,
  pub readonly capacity: Size,  // The total size of the top-level blocks.
  plans: List<Plan>,            // One for each rung that a request can need.
  tags: Tags,
  free_index: FreeIndex,
  used: Size = 0,
  total_requested: i128 = 0,
  total_waste: i128 = 0,
}

type Piece { offset: Size, rung: Rung }

// The block that a piece was split from, and the other piece of that split.
type Family { parent: Piece, buddy: Piece }

// Makes an arena from top-level blocks of the given sizes, laid end to end from offset 0. They
// never merge with each other.
pub fn Allocator.new(take ladder: Ladder, top_level: [Int]) -> Allocator fails ArenaError {
  var pieces = List<Piece>(), capacity: Size = 0
  for size in top_level {
    rung = find_rung(ladder.sizes, size) else fail :not_on_ladder(size)
    pieces.push(Piece { offset: capacity, rung })
    capacity = Size.of(capacity + size) else fail :capacity_out_of_range
  }

  var tags = Tags(ladder, capacity), free_index = FreeIndex(ladder.sizes.size, tags)
  for piece in pieces {
    tags.add(piece.offset, State { rung: piece.rung, is_free: true }, cut: none)
    free_index.add(tags, piece.rung, piece.offset)
  }

  plans = List.filled_by(ladder.sizes.size, need => Plan(ladder, need))
  Allocator { ladder, capacity, plans, tags, free_index }
}

// Makes an arena of at most `room`, in which each top-level block is the largest that still fits.
// What's left over is less than the smallest size, and `capacity` leaves it out.
pub fn Allocator.fitting(take ladder: Ladder, room: Int) -> Allocator fails ArenaError {
  var top_level = List<Int>(), remaining = Size.of(room) else fail :capacity_out_of_range
  for size in reverse ladder.sizes {
    top_level.grow_by(remaining / size, size)
    remaining %= size
  }

  Allocator(ladder, top_level)
}

// Returns the smallest block that holds the request and can be made from a free one, by the fewest
// splits. A request for 0 gets a block too.
pub fn Allocator.allocate(edit self, request: Int) -> Allocation fails AllocateError {
  need = @ladder.sizes.partition_point(size => size < request)
  if request < 0 or need == @ladder.sizes.size { fail :out_of_range(request) }

  rung = @plans[need].best_start(@free_index.rungs) else fail :no_room(request)
  offset = @free_index.first(@tags, rung) else panic("a rung that's marked free has a free block")
  @tags.set_state(offset, State { rung, is_free: false })
  @free_index.remove(@tags, rung, offset)

  var piece = Piece { offset, rung }, splits = 0
  while @plans[need].step_from(piece.rung) is some(step) {
    piece = @split(piece.offset, step)
    splits += 1
  }

  size = @ladder.sizes[piece.rung]
  @used += size
  @total_requested += request
  @total_waste += size - request
  Allocation { offset: piece.offset, size, waste: size - request, splits }
}

// Splits a block that's in use, frees one piece and returns the other.
fn Allocator.split(edit self, offset: Size, step: Step) -> Piece {
  way = @ladder.ways[step.way]
  left = Piece { offset, rung: way.left }
  right = Piece { offset: offset + @ladder.sizes[way.left], rung: way.right }
  keeps_left = step.kept is :left
  @tags.set_state(left.offset, State { rung: left.rung, is_free: not keeps_left })
  @tags.add(right.offset, State { rung: right.rung, is_free: keeps_left }, cut: step.way)

  (kept, spare) = if keeps_left { (left, right) } else { (right, left) }
  @free_index.add(@tags, spare.rung, spare.offset)
  kept
}

// Frees the block that starts at this offset, and returns its size. It merges with its buddy if
// that's free and whole, and so on upward.
pub fn Allocator.free(edit self, offset: Int) -> ignorable Size fails NotAllocated {
  state = @state_at(offset) else fail NotAllocated { offset }
  if state.is_free { fail NotAllocated { offset } }

  // The piece is only marked free at the end, since the index takes any free tag for one of its
  // own.
  var piece = Piece { offset, rung: state.rung }
  while @family_of(piece) is some(family) and @is_free(family.buddy) {
    @tags.set_state(family.parent.offset, State { rung: family.parent.rung, is_free: false })
    @tags.remove(max(piece.offset, family.buddy.offset))
    @free_index.remove(@tags, family.buddy.rung, family.buddy.offset)
    piece = family.parent
  }

  @tags.set_state(piece.offset, State { rung: piece.rung, is_free: true })
  @free_index.add(@tags, piece.rung, piece.offset)

  size = @ladder.sizes[state.rung]
  @used -= size
  size
}

// Returns none for a top-level block. Any other was made by the cut at one of its ends. That's the
// cut at its start if it's all of that split's right piece. If it's smaller, then it's a left piece
// from further down, and was made by the cut at its end.
fn Allocator.family_of(self, piece: Piece) -> Family? {
  if @tags.cut_at(piece.offset) is some(cut) and @ladder.ways[cut].right == piece.rung {
    way = @ladder.ways[cut]
    offset = piece.offset - @ladder.sizes[way.left]
    return Family {
      parent: Piece { offset, rung: way.whole },
      buddy: Piece { offset, rung: way.left },
    }
  }

  end = piece.offset + @ladder.sizes[piece.rung]
  way = @ladder.ways[try @tags.cut_at(end)]
  Family {
    parent: Piece { offset: piece.offset, rung: way.whole },
    buddy: Piece { offset: end, rung: way.right },
  }
}

// A piece that has been split has a lower rung at its offset, so it doesn't count.
fn Allocator.is_free(self, piece: Piece) -> Bool {
  @tags.state_at(piece.offset) == State { rung: piece.rung, is_free: true }
}

// A request succeeds if it's no larger than `largest_free`, unless that's 0 and so nothing is free.
pub fn Allocator.usage(self) -> Usage {
  Usage {
    used: @used,
    free: @capacity - @used,
    largest_free: if @free_index.highest_rung() is some(rung) { @ladder.sizes[rung] } else { 0 },
    total_requested: @total_requested,
    total_waste: @total_waste,
  }
}

// Returns the block that starts exactly at this offset, if there is one.
pub fn Allocator.block_at(self, offset: Int) -> Block? {
  state = try @state_at(offset)
  Block { offset, size: @ladder.sizes[state.rung], is_free: state.is_free }
}

// Lists every block, free or not, in order. It takes a step for each.
pub fn Allocator.blocks(self) -> List<Block> {
  var blocks = List<Block>(), offset = 0
  while offset < @capacity {
    block = @block_at(offset) else panic("each block starts where the last one ended")
    blocks.push(block)
    offset += block.size
  }

  blocks
}

fn Allocator.state_at(self, offset: Int) -> State? {
  if 0 <= offset < @capacity { @tags.state_at(offset) } else { none }
}
