// Hands out an arena's blocks and takes them back. Its claims are the package's promises about a
// single call.
//
// Sizing plays a large room through recording/sparse_arena.stet instead, which has to choose the
// same blocks. So a change to which block is taken, or to how one splits or merges, belongs there
// too, unless it's in routes.stet or top_level.stet, which both use.

// Importers get these types from buddies.stet. But they can only pass one on to Python if the
// module that declares it is public.
pub module

must only panic explicitly
must terminate  // The same line in buddies.stet doesn't cover another public module's calls.

part allocator/proofs/allocator

import ./allocator/arena { Arena, Carved, is_best_route, is_goal_for }
import ./allocator/free_index { Anchor, FreeIndex, index_too_large }
import ./allocator/kinds { KindInputs, Kind, KindNumbers, count_kinds, list_kinds, too_many_kinds }
import ./allocator/plan { Plan }
import ./allocator/proofs/agreement { Tables }
import ./allocator/proofs/forest { Forest, Span, Status }
import ./allocator/rounding { Rounding, is_lowest_fit }
import ./allocator/routes { Step, follow, no_route_is_better, route_goes_on }
import ./allocator/shape { ShapeClass, large_shape, small_shape }
import ./allocator/tags { Tags }
import ./allocator/tally { Tally }
import ./allocator/top_level { end_of, fit_top_level }
import ./ladder { find_rung }

// A public module has to name the types that its signatures lead to.
pub type Ladder = ladder.Ladder
pub type LadderError = ladder.LadderError
pub type Split = ladder.Split

// The block that a request was given. `waste` is how much larger it is than the request, and
// `splits` is how many splits it took to make.
pub data Allocation { offset: Size, size: Size, waste: Size, splits: Size }

pub data Block { offset: Size, size: Size, is_free: Bool }

// The two totals cover every allocation since the arena was made, including those that have been
// freed.
pub data Usage {
  used: Size,
  free: Size,
  largest_free: Size,
  total_requested: i128,
  total_waste: i128,
}

// The share of all the space that was handed out that nobody asked for, from 0 to 1.
pub fn Usage.waste_share(self) -> F64 {
  claim never panics

  granted = F64(@total_requested) + F64(@total_waste)
  if granted == 0.0 { 0.0 } else { F64(@total_waste) / granted }
}

pub type ArenaError = not_on_ladder(Int) | capacity_out_of_range

ArenaError is Shown {
  fn text(self) -> Text {
    match self {
      :not_on_ladder(size) => "a top-level block has the size {size}, which isn't on the ladder"
      :capacity_out_of_range => "an arena's size has to be between 0 and 2^56"
    }
  }
}

// Each case holds the request. One that gets `no_room` succeeds once enough has been freed, and one
// that's `out_of_range` never succeeds in that arena.
pub type AllocateError = no_room(Int) | out_of_range(Int)

AllocateError is Shown {
  fn text(self) -> Text {
    match self {
      :no_room(request) => "no free block can hold {request}"
      :out_of_range(request) =>
        "a request for {request} is negative, or larger than every top-level block"
    }
  }
}

// No block that's in use starts at this offset.
pub data NotAllocated { offset: Int }

NotAllocated is Shown {
  fn text(self) -> Text { "no block that's in use starts at {@offset}" }
}

pub type Allocator {
  pub readonly ladder: Ladder,
  pub readonly capacity: Size,  // The total size of the top-level blocks.
  largest_top_level: Int?,      // It's none if the arena has no blocks.
  rounding: Rounding,
  plans: List<Plan>,  // One for each rung that a request can need.
  kinds: List<Kind>,
  shape_class: ShapeClass,
  arena: Arena,
  internal readonly used: Int = 0,
  total_requested: Tally = Tally(),
  total_waste: Tally = Tally(),
  // For each offset, the size of the block in use that starts there, or 0.
  internal readonly in_use: ProofOnly<List<Size>>,
}
  claim @arena.forest.is_at_rest() and lists_used(@in_use, @arena.forest) and @used == @in_use.sum()
  claim @arena.forest.capacity == @capacity and lie_end_to_end(@arena.forest.top_level, @capacity)
  claim @largest_top_level == @arena.forest.top_level.map(top => top.size).max()
  claim @arena.tables.inputs.ladder == @ladder and @arena.tables.kinds == @kinds
  claim @rounding.is_for(@ladder.sizes) and @shape_class == @arena.shape().class()
  claim @plans.size == @ladder.sizes.size
  claim every need, plan in @plans {
    plan.goal.need == need and is_goal_for(@arena.tables, plan.goal)
  }
  claim every method {
    @ladder == old @ladder and @forest().top_level == (old self).forest().top_level
  }

// Every block, split or whole.
internal spec fn Allocator.forest(self) -> Forest { @arena.forest }

// Makes an arena from top-level blocks of the given sizes, laid end to end from offset 0. They
// never merge with each other.
pub fn Allocator.new(take ladder: Ladder, top_level: [Int]) -> Allocator fails ArenaError {
  claim never panics except [too_many_kinds, index_too_large]
  claim before too_many_kinds() { count_kinds(ladder) >= 1 << 32 }
  claim before index_too_large() { is_vast(ladder, top_level.sum()) }
  claim terminates
  claim succeeds
    == ((every size in top_level { ladder.has_size(size) }) and top_level.sum() <= 1 << 56)
  claim if succeeds {
    result.ladder == ladder
      and result.capacity == top_level.sum()
      and result.used == 0
      and has_sizes(result.forest().top_level, top_level)
      and result.total_requested.total() == 0
      and result.total_waste.total() == 0
  }

  capacity = total_size(ladder, top_level)
  numbers = KindNumbers(ladder)
  tags = Tags(ladder.sizes, capacity, kinds: numbers.count, roles: numbers.most_roles)
  free_index = FreeIndex(ladder.sizes, tags)
  kinds = list_kinds(ladder, numbers, tags, free_index)
  spec inputs = KindInputs {
    ladder,
    numbers,
    format: tags.format,
    shelves: free_index.layout.shelves,
  }

  spec tables = Tables { inputs, kinds, layout: free_index.layout }
  prove tables.are_valid()

  var plans = List<Plan>()
  plans.reserve(ladder.sizes.size)
  for need in 0..ladder.sizes.size {
    invariant plans.size == need
      and every done, plan in plans { plan.goal.need == done and is_goal_for(tables, plan.goal) }

    plans.push(Plan(ladder, need, numbers, free_index))
  }

  var arena = Arena(tags, free_index, proof_only(tables)), offset: Size = 0
  for done, size in top_level {
    invariant offset == top_level[..done].sum() and offset == arena.forest.capacity
    invariant arena.tables == tables and arena.tags.slot_count == tables.slot(capacity)
    invariant every role in arena.tags.roles { role == 0 }
    invariant every span: Span { arena.forest.status(span) is :free | :absent }
    invariant has_sizes(arena.forest.top_level, top_level[..done])
      and lie_end_to_end(arena.forest.top_level, offset)

    rung = find_rung(ladder.sizes, size) else never
    proof tables.first_kind_is_top_level(rung)
    prove offset + size <= capacity
    proof tables.inputs.format.slots_add(offset + size, capacity - offset - size)
    arena.grow(offset, kinds[numbers.top_level[rung]], proof_only(Int(numbers.top_level[rung])))
    offset += size
  }

  rounding = Rounding(ladder.sizes)
  shape_class = arena.shape().class()
  spec in_use = range_list(0, capacity).map(_ => Size(0))
  prove lists_used(in_use, arena.forest) and in_use.sum() == 0
  Allocator {
    ladder,
    capacity,
    largest_top_level: top_level.max(),
    rounding,
    plans,
    kinds,
    shape_class,
    arena,
    in_use: proof_only(in_use),
  }
}

fn total_size(ladder: Ladder, top_level: [Int]) -> Size fails ArenaError {
  claim never panics
  claim succeeds
    == ((every size in top_level { ladder.has_size(size) }) and top_level.sum() <= 1 << 56)
  claim if succeeds {
    result == top_level.sum() and every size in top_level { size > 0 }
  }

  var total: Size = 0
  for done, size in top_level {
    invariant total == top_level[..done].sum()
      and every other in top_level[..done] { other > 0 and ladder.has_size(other) }

    if find_rung(ladder.sizes, size) is none { fail :not_on_ladder(size) }
    total = Size.of(total + size) else fail :capacity_out_of_range
  }

  total
}

// Makes an arena of at most `room`, in which each top-level block is the largest that still fits.
// What's left over is less than the smallest size, and `capacity` leaves it out.
pub fn Allocator.fitting(take ladder: Ladder, room: Int) -> Allocator fails ArenaError {
  claim never panics except [too_many_kinds, index_too_large]
  claim before too_many_kinds() { count_kinds(ladder) >= 1 << 32 }
  claim before index_too_large() { is_vast(ladder, room) }
  claim terminates
  claim succeeds == (0 <= room <= 1 << 56)
  claim if succeeds {
    result.ladder == ladder and result.used == 0 and 0 <= room - result.capacity < ladder.sizes[0]
  }

  claim if succeeds {
    result.total_requested.total() == 0 and result.total_waste.total() == 0
  }

  runs = fit_top_level(ladder, Size.of(room) else fail :capacity_out_of_range)
  var top_level = List<Int>()
  for done, run in runs {
    invariant top_level.sum() == end_of(runs[..done])
      and every size in top_level { ladder.has_size(size) }

    top_level.grow_by(run.count, run.size)
  }

  Allocator(ladder, top_level)
}

// Returns the smallest block that holds the request and can be made from a free one, by the fewest
// splits. A request for 0 gets a block too.
pub simd fn Allocator.allocate(edit self, request: Int) -> Allocation fails AllocateError {
  spec before = (old self).forest()
  claim never allocates
  claim never panics except [Tally.total]
  claim terminates

  // It's refused only if it's negative, or no free block is large enough. Then nothing changes.
  claim (fails :out_of_range(_))
    == (request < 0 or every top in before.top_level { top.size < request })
  claim succeeds
    == (request >= 0
      and any block: Span { before.status(block) is :free and block.size >= request })
  claim if fails :no_room(refused) | :out_of_range(refused) { refused == request }
  claim if fails { identical(self, old self) }

  // The block is cut from a free one. It's then in use, as are all that were.
  claim if succeeds {
    @ladder.sizes.has(result.size) and result.size == request + result.waste
  }

  claim if succeeds {
    @forest().uses_as(before, result.span())
      and any origin: Span { @forest().is_carved(before, origin, result.span()) }
  }

  // No way to split any free block does better, and `splits` counts the splits that were made.
  claim if succeeds {
    is_unbeaten(@ladder, before, request, result.size, result.splits)
  }

  claim Arena.split.calls.size == if succeeds { result.splits } else { 0 }
  claim if succeeds { result.splits <= @ladder.depth() }

  claim if succeeds {
    @used == old @used + result.size
      and @total_requested.total() == (old @total_requested).total() + request
      and @total_waste.total() == (old @total_waste).total() + result.waste
  }

  spec was = self
  proof @blocks_are_on_the_ladder()
  proof @blocks_are_within_the_top_level()
  need = @rounding.rung_for(@ladder.sizes, request) else fail :out_of_range(request)
  found = match @shape_class {
    :small => @arena.carve(small_shape, @plans[need], @kinds, @ladder)
    :large => @arena.carve(large_shape, @plans[need], @kinds, @ladder)
    :other => @arena.carve_in_any_shape(@plans[need], @kinds, @ladder)
  }

  // Only a refusal asks whether a top-level block is large enough, so a success doesn't pay for it.
  carved = found else {
    is_in_range = @largest_top_level is some(largest) and request <= largest
    fail if is_in_range { :no_room(request) } else { :out_of_range(request) }
  }

  Carved { place, size, splits } = carved
  spec block = Span { offset: @arena.tags.format.offset_of(place), size }
  proof was.carving_is_best(@arena, request, need, carved)
  proof block_is_listed(@in_use, before, @arena.forest, block)
  offset: Size = @arena.tags.offset_of(place)
  waste: Size = size - request
  @used += size
  @in_use = proof_only(@in_use.with_item_at(offset, size))
  @total_requested.add(request)
  @total_waste.add(waste)
  Allocation { offset, size, waste, splits }
}

// Frees the block that starts at this offset, and returns its size. It merges with its buddy if
// that's free and whole, and so on upward.
pub simd fn Allocator.free(edit self, offset: Int) -> ignorable Size fails NotAllocated {
  spec before = (old self).forest()
  claim never allocates
  claim never panics
  claim terminates

  // It accepts exactly the blocks that are in use. Otherwise nothing changes.
  claim succeeds == any block: Span { before.status(block) is :used and block.offset == offset }
  claim succeeds == ((old self).block_at(offset) is some(block) and not block.is_free)
  claim if fails NotAllocated { offset: refused } { refused == offset }
  claim if fails { identical(self, old self) }
  claim if succeeds {
    (old self).block_at(offset)?.size == result and @used == old @used - result
  }

  // The running totals go on counting a block that has been freed.
  claim @total_requested == old @total_requested and @total_waste == old @total_waste

  // The other blocks stay in use, and a merge only ever undoes a split.
  claim if succeeds {
    @forest().has_released(before, Span { offset, size: result })
  }

  claim Arena.merge.calls.size <= @ladder.depth()

  proof @tag_is_a_block(offset)
  if not 0 <= offset < @capacity { fail NotAllocated { offset } }
  piece = @arena.tags.used_at(offset) else fail NotAllocated { offset }
  size = @kinds[piece.kind].size
  prove @arena.span_of(piece) == Span { offset, size } and @in_use[offset] == size and size <= @used
  @used -= size
  match @shape_class {
    :small => @arena.release(small_shape, @kinds, offset, piece)
    :large => @arena.release(large_shape, @kinds, offset, piece)
    :other => @arena.release_in_any_shape(@kinds, offset, piece)
  }

  proof block_is_unlisted(@in_use, before, @arena.forest, Span { offset, size })
  @in_use = proof_only(@in_use.with_item_at(offset, 0))
  size
}

// A request succeeds if it's no larger than `largest_free`, unless that's 0 and so nothing is free.
pub fn Allocator.usage(self) -> Usage {
  claim never panics except [Tally.total]
  claim result.used == @in_use.sum() and result.used + result.free == @capacity
  claim result.total_requested == @total_requested.total()
    and result.total_waste == @total_waste.total()
  claim every block: Span {
    if @forest().status(block) is :free { block.size <= result.largest_free }
  }

  claim result.largest_free == 0 or any block: Span {
    @forest().status(block) is :free and block.size == result.largest_free
  }

  proof used_space_fits(@in_use, @arena.forest)
  Usage {
    used: @used,
    free: @capacity - @used,
    largest_free: @largest_free(),
    total_requested: @total_requested.total(),
    total_waste: @total_waste.total(),
  }
}

fn Allocator.largest_free(self) -> Size {
  claim never panics
  claim every block: Span {
    if @forest().status(block) is :free { block.size <= result }
  }

  claim result == 0 or any block: Span { @forest().status(block) is :free and block.size == result }

  proof @index_has_the_free_blocks()
  if @arena.free_index.highest_rung() is some(rung) { @ladder.sizes[rung] } else { 0 }
}

// Returns the block that starts exactly at this offset, if there is one.
pub fn Allocator.block_at(self, offset: Int) -> Block? {
  claim never panics
  claim if result is some(block) { block.offset == offset and block.is_in(@forest()) }
  claim every span: Span {
    if @forest().is_whole(span) and span.offset == offset { result?.size == span.size }
  }

  proof @tag_is_a_block(offset)
  if not 0 <= offset < @capacity { return none }
  used = @arena.tags.used_at(offset)
  piece = try (used else @arena.tags.free_at(offset))
  Block { offset, size: @kinds[piece.kind].size, is_free: used is none }
}

// Lists every block, free or not, in order. It takes a step for each.
pub fn Allocator.blocks(self) -> List<Block> {
  claim never panics
  claim terminates

  // They fill the arena, with no gaps or overlaps.
  claim every block in result { block.is_in(@forest()) }
  claim lie_end_to_end(result.map(block => block.span()), @capacity)

  // With nothing in use, they're exactly the top-level blocks.
  claim if @used == 0 {
    result.map(block => block.span()) == @forest().top_level
      and every block in result { block.is_free }
  }

  var blocks = List<Block>(), offset: Size = 0
  while offset < @capacity {
    invariant lie_end_to_end(blocks.map(block => block.span()), offset)
    decreases @capacity - offset

    proof @forest().block_follows(blocks.last()?.span(), offset)
    block = @block_at(offset) else never
    proof @forest().links_of(block.span())
    blocks.push(block)
    offset += block.size
  }

  proof if @used == 0 { @is_restored(blocks) }
  blocks
}

internal spec fn Allocation.span(self) -> Span { Span { offset: @offset, size: @size } }
internal spec fn Block.span(self) -> Span { Span { offset: @offset, size: @size } }

internal spec fn Block.is_in(self, forest: Forest) -> Bool {
  forest.status(@span()) == if @is_free { :free } else { :used }
}

// The tables have something for each size and each smallest block, and for each size and each kind.
spec fn is_vast(ladder: Ladder, capacity: Int) -> Bool {
  ladder.sizes.size * max(capacity / ladder.sizes[0], count_kinds(ladder)) >= 1 << 44
}

spec fn lie_end_to_end(spans: [Span], end: Int) -> Bool {
  end == (spans.last()?.end() else 0) and every at, span in spans {
    span.size > 0 and span.offset == if at == 0 { 0 } else { spans[at - 1].end() }
  }
}

spec fn has_sizes(spans: [Span], sizes: [Int]) -> Bool {
  spans.size == sizes.size and every at, span in spans { span.size == sizes[at] }
}

spec fn lists_used(in_use: [Size], forest: Forest) -> Bool {
  opaque

  in_use.size == forest.capacity and every span: Span {
    (forest.status(span) is :used) == (span.size > 0 and in_use.get(span.offset) == span.size)
  }
}

// Any steps from any free block, that end at a size which holds the request, end at a larger size
// than this, or at this one after at least as many splits.
spec fn is_unbeaten(ladder: Ladder, forest: Forest, request: Int, size: Int, splits: Int) -> Bool {
  opaque

  every block: Span, from: Size, steps: List<Step> {
    if forest.status(block) is :free
        and ladder.sizes.get(from) == block.size
        and follow(ladder.ways, from, steps) is some(end)
        and ladder.sizes.get(end) is some(rival)
        and rival >= request {
      size < rival or (size == rival and splits <= steps.size)
    }
  }
}
