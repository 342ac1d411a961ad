part of allocator

proof fn Allocator.blocks_are_on_the_ladder(self) {
  claim every block: Span {
    if @forest().has(block) {
      @ladder.sizes.get(@arena.tables.rung(@forest(), block)) == block.size
    }
  } by {
    if @forest().has(block) { @arena.tables.facts_of_kind(@forest().node(block).kind) }
  }
}

// A request that's too large for the top-level blocks is too large for every block.
proof fn Allocator.blocks_are_within_the_top_level(self) {
  claim every top in @forest().top_level { @forest().has(top) }
  claim every block: Span {
    if @forest().has(block) {
      any top in @forest().top_level { block.size <= top.size }
    }
  } by {
    if @forest().has(block) { @forest().fits_a_top_level_block(block) }
  }
}

internal proof fn Allocator.split_has_a_way(self, block: Span) {
  spec (forest, tables) = (@forest(), @arena.tables)
  claim if forest.status(block) is :split {
    @ladder.ways.get(forest.node(block).way) is some(way)
      and @ladder.sizes[way.whole] == block.size
      and @ladder.sizes[way.left] == forest.node(block).cut
  }

  forest.links_of(block)
  tables.facts_of(@arena.contents(), block)
  @blocks_are_on_the_ladder()
  if forest.status(block) is :split { tables.facts_of_way(forest.node(block).way) }
}

proof fn Allocator.index_has_the_free_blocks(self) {
  spec tables = @arena.tables
  claim tables.layout.shelves.size == @ladder.sizes.size
  claim every block: Span {
    if @forest().status(block) is :free {
      @arena.free_index.holds(tables.anchor(@forest(), block))
        and @ladder.sizes.get(tables.anchor(@forest(), block).rung) == block.size
    }
  } by {
    tables.facts_of(@arena.contents(), block)
  }

  claim every anchor: Anchor {
    if @arena.free_index.holds(anchor) {
      any block: Span {
        @forest().status(block) is :free and tables.anchor(@forest(), block) == anchor
      }
    }
  }

  @blocks_are_on_the_ladder()
}

// An offset has a tag exactly when a whole block starts there, and the tag describes that block.
proof fn Allocator.tag_is_a_block(self, offset: Int) {
  spec tables = @arena.tables
  claim if @arena.tags.start_at(offset) is some(start) {
    @forest().status(tables.span_of(start)) == (if start.is_free { Status.free } else { :used })
      and @forest().node(tables.span_of(start)).kind == start.kind
      and 0 <= start.kind < @kinds.size
      and (start.is_free or @in_use.get(offset) == tables.span_of(start).size)
  }

  claim every span: Span {
    if @forest().is_whole(span) and span.offset == offset {
      0 <= offset < @capacity
        and @arena.tags.start_at(offset) is some(start)
        and tables.span_of(start) == span
    }
  } by {
    tables.facts_of(@arena.contents(), span)
    @forest().links_of(span)
  }

  tables.tag_is_current(@arena.contents(), tables.slot(offset))
  if @arena.tags.start_at(offset) is some(start) {
    tables.facts_of(@arena.contents(), tables.span_of(start))
  }
}

proof fn Allocator.carving_is_best(self, after: Arena, request: Int, need: Size, carved: Carved) {
  spec goal = @plans[need].goal

  require is_lowest_fit(@ladder.sizes, request, need), after.tables == @arena.tables
  require after.has_carved(@forest(), goal, carved)

  claim carved.size >= request
    and @ladder.sizes.has(carved.size)
    and carved.splits <= @ladder.depth()
  claim is_unbeaten(@ladder, @forest(), request, carved.size, carved.splits)

  prove every origin: Span {
    if is_best_route(@arena.tables, @forest(), goal, origin, carved) {
      carved.size >= request
        and @ladder.sizes.has(carved.size)
        and carved.splits <= @ladder.depth()
        and is_unbeaten(@ladder, @forest(), request, carved.size, carved.splits)
    }
  } by {
    @route_is_unbeaten(request, need, origin, carved)
  }
}

proof fn Allocator.route_is_unbeaten(self, request: Int, need: Size, origin: Span, carved: Carved) {
  spec goal = @plans[need].goal

  require is_lowest_fit(@ladder.sizes, request, need),
    is_best_route(@arena.tables, @forest(), goal, origin, carved)

  claim carved.size >= request
    and @ladder.sizes.has(carved.size)
    and carved.splits <= @ladder.depth()
  claim is_unbeaten(@ladder, @forest(), request, carved.size, carved.splits)

  route_goes_on(@ladder, need, goal.routes, @arena.tables.rung(@forest(), origin))
  @blocks_are_on_the_ladder()
  prove every block: Span, from: Size, steps: List<Step> {
    if @forest().status(block) is :free
        and @ladder.sizes.get(from) == block.size
        and follow(@ladder.ways, from, steps) is some(end)
        and @ladder.sizes.get(end) is some(rival)
        and rival >= request {
      carved.size < rival or (carved.size == rival and carved.splits <= steps.size)
    }
  } by {
    no_route_is_better(@ladder, need, goal.routes, from, steps)
  }
}

proof fn block_is_listed(in_use: [Size], before: Forest, after: Forest, block: Span) {
  require lists_used(in_use, before), after.is_sound(), after.uses_as(before, block)
  require after.capacity == before.capacity <= 1 << 56
  claim 0 <= block.offset < block.end() <= in_use.size and in_use[block.offset] == 0
  claim lists_used(in_use.with_item_at(block.offset, block.size), after)
    and in_use.sum() + block.size <= after.capacity

  after.links_of(block)
  unfold lists_used(in_use, before)
  after.stands_alone(block, Span { offset: block.offset, size: in_use[block.offset] })
  prove in_use[block.offset] == 0
  prove lists_used(in_use.with_item_at(block.offset, block.size), after)
  used_space_fits(in_use.with_item_at(block.offset, block.size), after)
}

proof fn block_is_unlisted(in_use: [Size], before: Forest, after: Forest, block: Span) {
  require lists_used(in_use, before),
    before.uses_as(after, block),
    after.capacity == before.capacity
  claim 0 <= block.offset < in_use.size and lists_used(in_use.with_item_at(block.offset, 0), after)
}

proof fn used_space_fits(in_use: [Size], forest: Forest) {
  require lists_used(in_use, forest), forest.is_sound()
  claim in_use.sum() <= forest.capacity

  unfold lists_used(in_use, forest)
  prove every at, size in in_use { at + size <= forest.capacity } by {
    forest.links_of(Span { offset: at, size })
  }

  prove every j in 0..in_use.size {
    every i in 0..j { in_use[j] == 0 or i + in_use[i] <= j }
  } by {
    forest.stands_alone(Span { offset: i, size: in_use[i] }, Span { offset: j, size: in_use[j] })
  }

  sizes_fit(in_use, in_use.size, forest.capacity)
}

proof fn sizes_fit(in_use: [Size], count: Int, end: Int) {
  require 0 <= count <= in_use.size, end >= 0
  require every j in 0..count {
    in_use[j] == 0 or (j + in_use[j] <= end and every i in 0..j { i + in_use[i] <= j })
  }

  decreases count
  claim in_use[..count].sum() <= end

  if count > 0 {
    sizes_fit(in_use, count - 1, if in_use[count - 1] == 0 { end } else { count - 1 })
  }
}

internal proof fn Allocator.used_is_within_capacity(self) {
  claim @used <= @capacity

  used_space_fits(@in_use, @arena.forest)
}

internal proof fn Allocator.is_whole_when_unused(self) {
  claim every top in @forest().top_level {
    if @used == 0 { @forest().status(top) is :free }
  } by {
    if @used == 0 { @forest().is_restored(top) }
  }
}

proof fn Allocator.is_restored(self, blocks: [Block]) {
  spec spans = blocks.map(block => block.span())
  spec top_level = @forest().top_level

  require @used == 0,
    lie_end_to_end(spans, @capacity),
    every block in blocks { block.is_in(@forest()) }

  claim spans == top_level and every block in blocks { block.is_free }

  prove every span in top_level { @forest().is_whole(span) } by { @forest().is_restored(span) }
  one_way_to_fill(@forest(), spans, top_level, @capacity)
}

// There's only one list of whole blocks that runs from 0 to a given offset.
proof fn one_way_to_fill(forest: Forest, a: [Span], b: [Span], end: Int) {
  require forest.is_sound(), lie_end_to_end(a, end), lie_end_to_end(b, end)
  require every span in a { forest.is_whole(span) }, every span in b { forest.is_whole(span) }
  decreases a.size
  claim a == b

  if a.last() is some(last) and b.last() is some(other) {
    one_way_to_fill(forest, a[..a.size - 1], b[..b.size - 1], last.offset)
  }
}
