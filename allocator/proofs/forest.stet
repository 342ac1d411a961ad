// The arena as SPEC.md sees it, for proofs only: a row of top-level blocks, each of which is the
// root of a tree of splits. None of this is compiled.

// Where a block is. No two blocks share a Span, since a piece is smaller than its whole.
pub spec data Span { offset: Int, size: Int }

pub spec fn Span.end(self) -> Int { @offset + @size }
pub spec fn Span.contains(self, offset: Int) -> Bool { @offset <= offset < @end() }

pub spec fn Span.covers(self, other: Span) -> Bool {
  @offset <= other.offset and other.end() <= @end()
}

pub spec fn Span.overlaps(self, other: Span) -> Bool {
  @offset < other.end() and other.offset < @end()
}

// A block is `held` while a call is working on it.
pub type Status = absent | free | used | held | split

pub spec data Node {
  status: Status,
  kind: Int,
  parent: Span,  // The block that it was split from. A top-level block is its own parent.
  way: Int = 0,  // If it's split, which of the ladder's ways was used.
  cut: Int = 0,  // If it's split, the size of its left piece.
}

spec data Write { span: Span, node: Node }

pub spec type Forest {
  pub readonly top_level: List<Span>,
  pub readonly capacity: Int,
  writes: List<Write>,
}

pub spec fn Forest.empty() -> Forest {
  claim result.is_sound() and result.capacity == 0 and result.top_level.is_empty()
  claim every span: Span { result.status(span) is :absent }

  Forest { top_level: [], capacity: 0, writes: [] }
}

pub spec fn Forest.node(self, span: Span) -> Node { latest(@writes, span) }

spec fn latest(writes: [Write], span: Span) -> Node {
  opaque

  write = writes.last() else return Node { status: :absent, kind: 0, parent: span }
  if write.span == span { write.node } else { latest(writes[..writes.size - 1], span) }
}

spec fn Forest.with_node(self, span: Span, node: Node) -> Forest {
  opaque

  claim result.top_level == @top_level and result.capacity == @capacity
  claim every other: Span {
    result.node(other) == if other == span { node } else { @node(other) }
  }

  Forest { ..self, writes: @writes + [Write { span, node }] }
}

pub spec fn Forest.status(self, span: Span) -> Status { @node(span).status }
pub spec fn Forest.has(self, span: Span) -> Bool { @status(span) is not :absent }

// A block that hasn't been split.
pub spec fn Forest.is_whole(self, span: Span) -> Bool { @status(span) is :free | :used | :held }

pub spec fn Forest.holds_only(self, block: Span) -> Bool {
  every span: Span { (@status(span) is :held) == (span == block) }
}

// No call is under way.
pub spec fn Forest.is_at_rest(self) -> Bool {
  every span: Span { @status(span) is not :held }
}

// The blocks in use are those of the other forest, and the extra one if there is one.
pub spec fn Forest.uses_as(self, other: Forest, extra: Span?) -> Bool {
  (every span: Span {
    (@status(span) is :used) == (other.status(span) is :used or extra == span)
  }) and (if extra is some(span) { other.status(span) is not :used } else { true })
}

// Nothing has changed, except inside this block.
pub spec fn Forest.is_same_outside(self, before: Forest, block: Span) -> Bool {
  @top_level == before.top_level
    and @capacity == before.capacity
    and every span: Span { block.covers(span) or @node(span) == before.node(span) }
}

// The block has been made from one that was free, and nothing outside that one has changed.
pub spec fn Forest.is_carved(self, before: Forest, origin: Span, block: Span) -> Bool {
  before.status(origin) is :free and origin.covers(block) and @is_same_outside(before, origin)
}

// All that has happened is that some splits inside this block were undone. So each block that's
// here was there before, as a piece of the same split.
pub spec fn Forest.is_merged_from(self, before: Forest, block: Span) -> Bool {
  @is_same_outside(before, block) and every span: Span {
    if @has(span) { before.has(span) and @parent(span) == before.parent(span) }
  }
}

// This block is no longer in use, and is now part of a free block that it was once split from.
pub spec fn Forest.has_released(self, before: Forest, block: Span) -> Bool {
  before.uses_as(self, block) and any merged: Span {
    @status(merged) is :free and merged.covers(block) and @is_merged_from(before, merged)
  }
}

pub spec fn Forest.parent(self, span: Span) -> Span { @node(span).parent }

pub spec fn Forest.left(self, span: Span) -> Span {
  Span { offset: span.offset, size: @node(span).cut }
}

pub spec fn Forest.right(self, span: Span) -> Span {
  Span { offset: span.offset + @node(span).cut, size: span.size - @node(span).cut }
}

// The other piece of the split that made this one.
pub spec fn Forest.buddy(self, span: Span) -> Span {
  parent = @parent(span)
  if span == @left(parent) { @right(parent) } else { @left(parent) }
}

pub spec fn Forest.is_sound(self) -> Bool {
  opaque

  @capacity >= 0
    and covers_all(@top_level, @capacity)
    and (every span: Span { @is_linked(span) })
    and every outer: Span, inner: Span { @are_nested(outer, inner) }
}

spec fn covers_all(top_level: [Span], capacity: Int) -> Bool {
  opaque

  every offset in 0..capacity {
    any top in top_level { top.contains(offset) }
  }
}

// A block lies in the arena, and agrees with its parent and its pieces.
spec fn Forest.is_linked(self, span: Span) -> Bool {
  opaque

  if not @has(span) { return not @top_level.has(span) }
  (parent, left, right) = (@parent(span), @left(span), @right(span))
  0 <= span.offset < span.end() <= @capacity
    and (parent == span) == @top_level.has(span)
    and (parent == span
      or (@status(parent) is :split and (span == @left(parent) or span == @right(parent))))
    and if @status(span) is :split {
      left.size > 0
        and right.size > 0
        and @has(left)
        and @parent(left) == span
        and @has(right)
        and @parent(right) == span
        and not (@status(left) is :free and @status(right) is :free)
    }
}

// If two blocks overlap, the smaller lies in one piece of the larger.
spec fn Forest.are_nested(self, outer: Span, inner: Span) -> Bool {
  opaque

  if @has(outer)
      and @has(inner)
      and outer != inner
      and outer.overlaps(inner)
      and inner.size <= outer.size {
    @status(outer) is :split and (@left(outer).covers(inner) or @right(outer).covers(inner))
  } else {
    true
  }
}

pub proof fn Forest.links_of(self, span: Span) {
  require @is_sound()
  claim if @top_level.has(span) { @has(span) }
  claim if @has(span) {
    0 <= span.offset < span.end() <= @capacity and (@parent(span) == span) == @top_level.has(span)
  }

  claim if @has(span) and @parent(span) != span {
    @status(@parent(span)) is :split
      and (span == @left(@parent(span)) or span == @right(@parent(span)))
  }

  claim if @status(span) is :split {
    0 < @node(span).cut < span.size
      and @has(@left(span))
      and @parent(@left(span)) == span
      and @has(@right(span))
      and @parent(@right(span)) == span
      and not (@status(@left(span)) is :free and @status(@right(span)) is :free)
  }
}

pub proof fn Forest.nesting_of(self, outer: Span, inner: Span) {
  require @is_sound()
  claim if @has(outer)
      and @has(inner)
      and outer != inner
      and outer.overlaps(inner)
      and inner.size <= outer.size {
    @status(outer) is :split and (@left(outer).covers(inner) or @right(outer).covers(inner))
  }
}

// No block is larger than the top-level one that it was split from.
pub proof fn Forest.fits_a_top_level_block(self, block: Span) {
  require @is_sound(), @has(block)
  decreases @capacity - block.size
  claim any top in @top_level { block.size <= top.size }

  if @parent(block) != block { @fits_a_top_level_block(@parent(block)) }
}

// Nothing overlaps a whole block, except the blocks that it was split from.
pub proof fn Forest.stands_alone(self, block: Span, other: Span) {
  require @is_sound()
  claim if @is_whole(block) and @has(other) and other != block and other.overlaps(block) {
    @status(other) is :split and (@left(other).covers(block) or @right(other).covers(block))
  }
}

pub spec fn Forest.with_status(self, block: Span, status: Status) -> Forest {
  @with_node(block, Node { ..@node(block), status })
}

// A block is only left free if it has no free buddy.
pub proof fn Forest.status_is_sound(self, block: Span, status: Status) {
  require @is_sound(), @is_whole(block), status is :free | :used | :held
  require if status is :free and @parent(block) != block { @status(@buddy(block)) is not :free }
  claim @with_status(block, status).is_sound()

  after = @with_status(block, status)
  prove every span: Span { after.is_linked(span) } by { @links_of(span) }

  prove every outer: Span, inner: Span { after.are_nested(outer, inner) }
}

pub spec fn Forest.with_split(
  self,
  block: Span,
  way: Int,
  cut: Int,
  left_kind: Int,
  right_kind: Int,
) -> Forest {
  left = Span { offset: block.offset, size: cut }
  right = Span { offset: block.offset + cut, size: block.size - cut }
  @with_node(block, Node { ..@node(block), status: :split, way, cut })
    .with_node(left, Node { status: :held, kind: left_kind, parent: block })
    .with_node(right, Node { status: :held, kind: right_kind, parent: block })
}

pub proof fn Forest.split_is_sound(
  self,
  block: Span,
  way: Int,
  cut: Int,
  left_kind: Int,
  right_kind: Int,
) {
  require @is_sound(), @is_whole(block), 0 < cut < block.size

  spec after = @with_split(block, way, cut, left_kind, right_kind)
  claim after.is_sound()
  claim not @has(after.left(block)) and not @has(after.right(block))

  @links_of(block)
  prove not @has(after.left(block)) and not @has(after.right(block))
  prove every span: Span { after.is_linked(span) } by { @links_of(span) }

  prove every outer: Span, inner: Span { after.are_nested(outer, inner) } by {
    @nesting_of(outer, inner)
    @stands_alone(block, outer)
  }
}

pub spec fn Forest.with_merge(self, parent: Span) -> Forest {
  (left, right) = (@left(parent), @right(parent))
  @with_node(parent, Node { ..@node(parent), status: :held })
    .with_node(left, Node { ..@node(left), status: :absent })
    .with_node(right, Node { ..@node(right), status: :absent })
}

pub proof fn Forest.merge_is_sound(self, parent: Span) {
  require @is_sound(),
    @status(parent) is :split,
    @is_whole(@left(parent)),
    @is_whole(@right(parent))
  claim @with_merge(parent).is_sound()

  after = @with_merge(parent)
  @links_of(parent)
  @links_of(@left(parent))
  @links_of(@right(parent))
  prove every span: Span { after.is_linked(span) } by { @links_of(span) }

  prove every outer: Span, inner: Span { after.are_nested(outer, inner) } by {
    @nesting_of(outer, inner)
    @nesting_of(@left(parent), inner)
    @nesting_of(@right(parent), inner)
  }
}

// Adds a top-level block at the end.
pub spec fn Forest.with_top_level(self, size: Int, kind: Int) -> Forest {
  block = Span { offset: @capacity, size }
  writes = @with_node(block, Node { status: :held, kind, parent: block }).writes
  Forest { top_level: @top_level + [block], capacity: block.end(), writes }
}

pub proof fn Forest.top_level_is_sound(self, size: Int, kind: Int) {
  require @is_sound(), size > 0
  claim @with_top_level(size, kind).is_sound()
}

// Returns the whole block, inside this one, that contains the offset.
pub spec fn Forest.piece_around(self, span: Span, offset: Int) -> Span {
  opaque

  decreases span.size
  claim if @is_sound() and @has(span) and span.contains(offset) {
    @is_whole(result) and result.contains(offset) and span.covers(result)
  }

  proof if @is_sound() { @links_of(span) }

  if @status(span) is not :split or not 0 < @node(span).cut < span.size { return span }
  @piece_around(if @left(span).contains(offset) { @left(span) } else { @right(span) }, offset)
}

// No space is lost: every offset in the arena is in some whole block.
pub proof fn Forest.has_no_holes(self, offset: Int) {
  require @is_sound(), 0 <= offset < @capacity
  claim any block: Span { @is_whole(block) and block.contains(offset) }

  if @top_level.first_where(top => top.contains(offset)) is some(top) {
    prove @is_whole(@piece_around(top, offset))
  }
}

// A whole block starts at 0, and at the end of each but the last.
pub proof fn Forest.block_follows(self, last: Span?, offset: Int) {
  require @is_sound(), offset < @capacity
  require if last is some(block) { @is_whole(block) and block.end() == offset } else { offset == 0 }
  claim any next: Span { @is_whole(next) and next.offset == offset }

  @has_no_holes(offset)
}

// Once every block is free, they're exactly the top-level ones.
pub proof fn Forest.is_restored(self, span: Span) {
  require @is_sound(), every block: Span { @status(block) is not :used | :held }
  claim @status(span) == if @top_level.has(span) { :free } else { :absent }

  @nothing_stays_split(span)

  // A piece would need a parent that's split.
  @nothing_stays_split(@parent(span))
}

proof fn Forest.nothing_stays_split(self, span: Span) {
  require @is_sound(), every block: Span { @status(block) is not :used | :held }
  decreases span.size
  claim @status(span) is not :split

  if @status(span) is :split {
    @nothing_stays_split(@left(span))
    @nothing_stays_split(@right(span))
  }
}
