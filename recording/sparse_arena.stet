// Stands in for an Allocator whose tags would be vast, and chooses the same blocks. It keeps a
// record for each split and each free block, so its memory doesn't depend on how large they are.
//
// The two share the top-level blocks, the routes and the order of the rungs to start from. Each has
// its own way to take a rung's lowest free block, to split it and to merge, and sparse_arena.tests
// checks that they agree.

import ../allocator/routes { Route, are_best, best_routes, rank_starts }
import ../allocator/top_level { fit_top_level }
import ../ladder { Ladder, Rung }

// `cut` is the position of the Cut that made the block, unless it's a top-level one.
pub data SparseBlock { rung: Rung, offset: Size, cut: Size? }

// A block that has been split by one of the ladder's ways.
data Cut { whole: SparseBlock, way: Size }

// For one needed size, the route from each rung, and the rungs to start from, with the best first.
data Routing { routes: List<Route>, starts: List<Int> }

// The free blocks of one rung. `offsets` may also have some that are no longer free.
data FreeBlocks { by_offset: Map<Size, SparseBlock> = Map(), offsets: Heap<Size> = Heap() }

pub type SparseArena {
  ladder: Ladder,
  routings: List<Routing>,  // This and the next have an item for each rung.
  free_blocks: List<FreeBlocks>,
  cuts: List<Cut> = [],
  undone: List<Size> = [],  // The positions in `cuts` that can be used again.
}
  claim @routings.size == @ladder.sizes.size and @free_blocks.size == @ladder.sizes.size
  claim every need, routing in @routings { routing.is_for(@ladder, need) }
  claim every blocks in @free_blocks {
    every _, block in blocks.by_offset { block.is_in_range(@ladder, @cuts.size) }
  }
  claim every cut in @cuts {
    cut.whole.is_in_range(@ladder, @cuts.size)
      and @ladder.ways.get(cut.way)?.whole == cut.whole.rung
  }
  claim every at in @undone { at < @cuts.size }
  claim every method { @ladder == old @ladder and @cuts.size >= old @cuts.size }

// It has the top-level blocks that `Allocator.fitting` would.
pub fn SparseArena.new(take ladder: Ladder, room: Size) -> SparseArena {
  claim never panics

  runs = fit_top_level(ladder, room)
  routings = List.filled_by(ladder.sizes.size, need => Routing(ladder, need))
  free_blocks = ladder.sizes.map(_ => FreeBlocks {})
  var arena = SparseArena { ladder, routings, free_blocks }
  for run in runs {
    for n in 0..run.count {
      arena.shelve(SparseBlock { rung: run.rung, offset: run.start + n * run.size, cut: none })
    }
  }

  arena
}

fn Routing.new(ladder: Ladder, need: Rung) -> Routing {
  proved require need < ladder.sizes.size
  claim never panics
  claim result.is_for(ladder, need)

  routes = best_routes(ladder, need)
  starts = rank_starts(routes, need)
  Routing { routes, starts }
}

// Returns none if no free block is large enough. The request can't be negative.
pub fn SparseArena.allocate(edit self, request: Int) -> SparseBlock? {
  claim never panics
  claim if result is some(block) { @is_in_range(block) }

  need = try @ladder.rung_for(request)
  var block = try @take_best_start(need)

  // Each split goes down a rung, so this limit is never reached. It lets an importer with
  // `must terminate` see that the loop ends without proving the claims.
  for _ in 0..@ladder.sizes.size {
    step = @routings[need].routes[block.rung].first else break
    (left, right) = @pieces(@record(Cut { whole: block, way: step.way }))
    (kept, spare) = if step.kept is :left { (left, right) } else { (right, left) }
    @shelve(spare)
    block = kept
  }

  block
}

fn SparseArena.take_best_start(edit self, need: Rung) -> SparseBlock? {
  proved require need < @ladder.sizes.size
  claim if result is some(block) { @is_in_range(block) }

  for at in 0..@routings[need].starts.size {
    rung = @routings[need].starts[at]
    if not @free_blocks[rung].by_offset.is_empty() { return @free_blocks[rung].take_first() }
  }

  none
}

// The block has to be in use.
pub fn SparseArena.free(edit self, freed: SparseBlock) {
  proved require @is_in_range(freed)
  claim never panics

  // Each merge climbs a rung, so this limit is never reached. It's for `must terminate` too.
  var block = freed
  for _ in 0..@ladder.sizes.size {
    at = block.cut else break
    (left, right) = @pieces(at)
    buddy = if block == left { right } else { left }
    if not @free_blocks[buddy.rung].remove(buddy.offset) { break }
    @undone.push(at)
    block = @cuts[at].whole
  }

  @shelve(block)
}

fn SparseArena.shelve(edit self, block: SparseBlock) {
  proved require @is_in_range(block)

  @free_blocks[block.rung].add(block)
}

// Keeps a cut, and returns its position.
fn SparseArena.record(edit self, cut: Cut) -> Size {
  proved require @is_in_range(cut.whole), @ladder.ways.get(cut.way)?.whole == cut.whole.rung
  claim result < @cuts.size

  at = @undone.pop() else {
    @cuts.push(cut)
    return @cuts.size - 1
  }

  @cuts[at] = cut
  at
}

fn SparseArena.pieces(self, cut: Size) -> (SparseBlock, SparseBlock) {
  proved require cut < @cuts.size
  claim @is_in_range(result.0) and @is_in_range(result.1)

  (offset, way) = (@cuts[cut].whole.offset, @ladder.ways[@cuts[cut].way])
  left = SparseBlock { rung: way.left, offset, cut }
  (left, SparseBlock { rung: way.right, offset: offset + @ladder.sizes[way.left], cut })
}

fn FreeBlocks.add(edit self, block: SparseBlock) {
  // This drops the offsets that are no longer free, once they're most of the heap.
  if @offsets.size > 2 * @by_offset.size + 8 { @offsets = Heap.of(@by_offset.keys(), is_lower) }
  @offsets.push(block.offset, is_lower)
  @by_offset[block.offset] = block
}

// Returns false if no free block starts there.
fn FreeBlocks.remove(edit self, offset: Size) -> Bool { @by_offset.swap_remove(offset) is not none }

fn FreeBlocks.take_first(edit self) -> SparseBlock? {
  // Each pass takes an offset from the heap. Counting them is for `must terminate` too.
  for _ in 0..@offsets.size {
    if @by_offset.swap_remove(try @offsets.pop(is_lower)) is some(block) { return block }
  }

  none
}

fn is_lower(offset: Size, other: Size) -> Bool { offset < other }

pub spec fn SparseArena.is_in_range(self, block: SparseBlock) -> Bool {
  block.is_in_range(@ladder, @cuts.size)
}

spec fn SparseBlock.is_in_range(self, ladder: Ladder, cut_count: Int) -> Bool {
  size = ladder.sizes.get(@rung) else return false
  @offset + size <= 1 << 56 and if @cut is some(at) { at < cut_count }
}

spec fn Routing.is_for(self, ladder: Ladder, need: Int) -> Bool {
  are_best(ladder, need, @routes) and every rung in @starts { 0 <= rung < ladder.sizes.size }
}
