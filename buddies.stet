// A buddy allocator whose blocks may split unevenly, by a table that its user supplies. It hands
// out offsets in an arena that it never touches, so a size can count bytes, pages or any other
// unit.

pub module

import ./forest { Forest, Span }
import ./free_index { FreeIndex }
import ./kinds { Kind, KindNumbers, list_kinds }
import ./ladder as ladders
import ./ladder { Rung, find_rung }
import ./plan { Plan }
import ./rounding { Rounding }
import ./shape { Shape, ShapeClass, large_shape, small_shape }
import ./tags { Piece, Place, Tags }
import ./tally { Tally }

pub type Ladder = ladders.Ladder
pub type LadderError = ladders.LadderError
pub type Split = ladders.Split

// The block that a request was given. `waste` is how much larger it is than the request, and
// `splits` is how many splits it took to make.
pub data Allocation { offset: Size, size: Size, waste: Size, splits: Size }

pub data Block { offset: Size, size: Size, is_free: Bool }

// The two totals cover every allocation since the arena was made, including those that have been
// freed.
pub data Usage {
  used: Size,
  free: Size,
  largest_free: Size,
  total_requested: i128,
  total_waste: i128,
}

// The share of all the space that was handed out that nobody asked for, from 0 to 1.
pub fn Usage.waste_share(self) -> F64 {
  granted = @total_requested + @total_waste
  if granted == 0 { 0.0 } else { F64(@total_waste) / F64(granted) }
}

pub type ArenaError = not_on_ladder(Int) | capacity_out_of_range

ArenaError is Shown {
  fn text(self) -> Text {
    match self {
      :not_on_ladder(size) => "a top-level block has the size {size}, which isn't on the ladder"
      :capacity_out_of_range => "an arena's size has to be between 0 and 2^56"
    }
  }
}

// Each case holds the request. Only `no_room` can be cured by freeing blocks.
pub type AllocateError = no_room(Int) | out_of_range(Int)

AllocateError is Shown {
  fn text(self) -> Text {
    match self {
      :no_room(request) => "no free block can hold {request}"
      :out_of_range(request) => "a request for {request} is negative, or above the ladder's sizes"
    }
  }
}

// No block that's in use starts at this offset.
pub data NotAllocated { offset: Int }

NotAllocated is Shown {
  fn text(self) -> Text { "no block that's in use starts at {@offset}" }
}

pub type Allocator {
  pub readonly ladder: Ladder,
  pub readonly capacity: Size,  // The total size of the top-level blocks.
  rounding: Rounding,
  plans: List<Plan>,  // One for each rung that a request can need.
  kinds: List<Kind>,
  shape_class: ShapeClass,
  tags: Tags,
  free_index: FreeIndex,
  used: Int = 0,
  total_requested: Tally = Tally(),
  total_waste: Tally = Tally(),
}

// The block at the end of a route.
type Carved { place: Place, size: Size, splits: u32 }

// Makes an arena from top-level blocks of the given sizes, laid end to end from offset 0. They
// never merge with each other.
pub fn Allocator.new(take ladder: Ladder, top_level: [Int]) -> Allocator fails ArenaError {
  var capacity: Size = 0
  for size in top_level {
    if find_rung(ladder.sizes, size) is none { fail :not_on_ladder(size) }
    capacity = Size.of(capacity + size) else fail :capacity_out_of_range
  }

  numbers = KindNumbers(ladder)
  var tags = Tags(ladder.sizes, capacity, kinds: numbers.count, roles: numbers.most_roles)
  var free_index = FreeIndex(ladder.sizes, tags), offset = 0
  kinds = list_kinds(ladder, numbers, tags, free_index)
  shape = shape_of(tags, free_index)
  for size in top_level {
    rung = find_rung(ladder.sizes, size) else panic("the sizes have been checked")
    kind = kinds[numbers.top_level[rung]]
    free_index.add(shape, edit tags, kind.shelf, tags.place_of(offset), kind.state)
    offset += size
  }

  plans = List.filled_by(ladder.sizes.size, need => Plan(ladder, need, numbers, free_index))
  rounding = Rounding(ladder.sizes)
  Allocator {
    ladder,
    capacity,
    rounding,
    plans,
    kinds,
    shape_class: shape.class(),
    tags,
    free_index,
  }
}

fn shape_of(tags: Tags, free_index: FreeIndex) -> Shape {
  Shape { is_narrow: tags.is_narrow, height: free_index.height }
}

// Makes an arena of at most `room`, in which each top-level block is the largest that still fits.
// What's left over is less than the smallest size, and `capacity` leaves it out.
pub fn Allocator.fitting(take ladder: Ladder, room: Int) -> Allocator fails ArenaError {
  var top_level = List<Int>(), remaining = Size.of(room) else fail :capacity_out_of_range
  for size in reverse ladder.sizes {
    top_level.grow_by(remaining / size, size)
    remaining %= size
  }

  Allocator(ladder, top_level)
}

// Returns the smallest block that holds the request and can be made from a free one, by the fewest
// splits. A request for 0 gets a block too.
pub simd fn Allocator.allocate(edit self, request: Int) -> Allocation fails AllocateError {
  claim never allocates
  claim if fails { identical(self, old self) }
  claim if succeeds {
    @ladder.sizes.has(result.size) and result.size == request + result.waste
  }

  claim if succeeds {
    @used == old @used + result.size
      and @total_requested.total() == (old @total_requested).total() + request
      and @total_waste.total() == (old @total_waste).total() + result.waste
  }

  need = @rounding.rung_for(@ladder.sizes, request) else fail :out_of_range(request)
  found = match @shape_class {
    :small => @carve(small_shape, need)
    :large => @carve(large_shape, need)
    :other => @carve_in_any_shape(need)
  }

  Carved { place, size, splits } = found else fail :no_room(request)
  waste: Size = size - request
  @used += size
  @total_requested.add(request)
  @total_waste.add(waste)
  Allocation { offset: @tags.offset_of(place), size, waste, splits }
}

simd fn Allocator.carve_in_any_shape(edit self, need: Rung) -> Carved? {
  @carve(shape_of(@tags, @free_index), need)
}

// Takes the best free block, and follows its route. Each split frees one piece.
inline fn Allocator.carve(edit self, shape: Shape, need: Rung) -> Carved? {
  plan = @plans[need]
  root = try plan.best_start(@free_index.words)
  rung = @free_index.roots[root].rung
  slot = @tags.follow_signpost(shape, @free_index.take_first(shape, root))
  start = @tags.occupy(shape, slot)
  var kind = plan.step_from(rung)
    else return Carved { place: start.place, size: @ladder.sizes[rung], splits: 0 }

  var place = start.place, role = @kinds[start.kind].role, splits: u32 = 1
  loop {
    kept = @kinds[kind]
    right = @tags.cut(shape, place, after: kept.to_buddy.abs(), role)
    spare = if kept.to_buddy > 0 { right } else { place }
    place = if kept.to_buddy > 0 { place } else { right }
    @free_index.add(shape, edit @tags, kept.buddy_shelf, spare, kept.buddy_state)
    kind = plan.step_from(kept.rung) else {
      @tags.set_used(shape, place, kept.state)
      return Carved { place, size: @ladder.sizes[kept.rung], splits }
    }

    role = kept.role
    splits += 1
  }
}

// Frees the block that starts at this offset, and returns its size. It merges with its buddy if
// that's free and whole, and so on upward.
pub simd fn Allocator.free(edit self, offset: Int) -> ignorable Size fails NotAllocated {
  claim never allocates
  claim succeeds == ((old self).block_at(offset) is some(block) and not block.is_free)
  claim if fails { identical(self, old self) }
  claim if succeeds {
    (old self).block_at(offset)?.size == result and @used == old @used - result
  }

  if not 0 <= offset < @capacity { fail NotAllocated { offset } }
  piece = @tags.used_at(offset) else fail NotAllocated { offset }
  size = @kinds[piece.kind].size
  @used -= size
  match @shape_class {
    :small => @release(small_shape, offset, piece)
    :large => @release(large_shape, offset, piece)
    :other => @release_in_any_shape(offset, piece)
  }

  size
}

simd fn Allocator.release_in_any_shape(edit self, offset: Int, freed: Piece) {
  @release(shape_of(@tags, @free_index), offset, freed)
}

inline fn Allocator.release(edit self, shape: Shape, offset: Int, freed: Piece) {
  // A small arena's tags stay in the cache.
  if shape.height > small_shape.height { @tags.prefetch_around(offset) }

  var piece = freed
  loop {
    // A buddy that has been split has another kind at its place, so it isn't found.
    kind = @kinds[piece.kind]
    buddy = @tags.find_free(shape, piece.place + kind.to_buddy, kind.buddy_state) else {
      @free_index.add(shape, edit @tags, kind.shelf, piece.place, kind.state)
      return
    }

    @free_index.remove(shape, kind.buddy_shelf, @tags.slot_of(buddy))
    role = @tags.join(shape, max(piece.place, buddy))
    piece = Piece { place: min(piece.place, buddy), kind: kind.first_parent + role }
  }
}

// A request succeeds if it's no larger than `largest_free`, unless that's 0 and so nothing is free.
pub fn Allocator.usage(self) -> Usage {
  Usage {
    used: @used,
    free: @capacity - @used,
    largest_free: if @free_index.highest_rung() is some(rung) { @ladder.sizes[rung] } else { 0 },
    total_requested: @total_requested.total(),
    total_waste: @total_waste.total(),
  }
}

// Returns the block that starts exactly at this offset, if there is one.
pub fn Allocator.block_at(self, offset: Int) -> Block? {
  if not 0 <= offset < @capacity { return none }
  used = @tags.used_at(offset)
  piece = try (used else @tags.free_at(offset))
  Block { offset, size: @kinds[piece.kind].size, is_free: used is none }
}

// Lists every block, free or not, in order. It takes a step for each.
pub fn Allocator.blocks(self) -> List<Block> {
  var blocks = List<Block>(), offset = 0
  while offset < @capacity {
    block = @block_at(offset) else panic("each block starts where the last one ended")
    blocks.push(block)
    offset += block.size
  }

  blocks
}
