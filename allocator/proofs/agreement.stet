// When the tags and the free index describe a forest, for proofs only. Each step that the allocator
// takes has a lemma here, which says that they still do afterward.

import ../free_index { Anchor, Layout }
import ../kinds { KindInputs, Kind }
import ./forest { Forest, Span, Status }
import ./tag_format { Mark, Start }

// The parts of an arena that never change.
pub spec data Tables { inputs: KindInputs, kinds: List<Kind>, layout: Layout }

// The parts that do: the forest, the tags' marks and roles, and the free index's words.
pub spec data Contents { forest: Forest, marks: List<Mark>, roles: List<Int>, words: List<u64> }

pub spec fn Tables.are_valid(self) -> Bool {
  opaque

  KindInputs { ladder, numbers, format, shelves } = @inputs
  @inputs.has_kinds(@kinds)
    and format.is_valid()
    and format.suits(ladder.sizes)
    and format.kinds == numbers.count
    and format.roles == numbers.most_roles
    and shelves == @layout.shelves
    and shelves.size == ladder.sizes.size
    and every rung, shelf in shelves {
      shelf.rung == rung and shelf.spacing() <= format.slot(ladder.sizes[rung])
    }
}

pub spec fn Tables.slot(self, offset: Int) -> Int { @inputs.format.slot(offset) }

pub spec fn Tables.kind(self, forest: Forest, span: Span) -> Kind? {
  @kinds.get(forest.node(span).kind)
}

pub spec fn Tables.rung(self, forest: Forest, span: Span) -> Int {
  @kind(forest, span)?.rung else 0
}

pub spec fn Tables.anchor(self, forest: Forest, span: Span) -> Anchor {
  kind = @kind(forest, span) else return Anchor { rung: 0, slot: 0 }
  Anchor { rung: kind.rung, slot: kind.shelf.anchor_of(@slot(span.offset)) }
}

pub spec fn Tables.agree(self, now: Contents) -> Bool {
  opaque

  @frame(now)
    and (every span: Span { @is_described(now, span) })
    and (every slot in 0..now.marks.size { @is_tag_explained(now, slot) })
    and every anchor: Anchor { @is_anchor_explained(now, anchor) }
}

pub spec fn Tables.frame(self, now: Contents) -> Bool {
  @are_valid()
    and now.forest.is_sound()
    and @inputs.format.is_aligned(now.forest.capacity)
    and now.forest.capacity <= 1 << 56
    and @slot(now.forest.capacity) <= now.marks.size
    and now.marks.size == now.roles.size
}

// A block has a kind that suits it, and a tag unless it's split or held. A free one has its anchor
// in the index, with a signpost. A split one has the role that its pieces will need to rejoin.
spec fn Tables.is_described(self, now: Contents, span: Span) -> Bool {
  opaque

  not now.forest.has(span) or @has_records(now, span)
}

pub spec fn Tables.has_records(self, now: Contents, span: Span) -> Bool {
  forest = now.forest
  kind = @kind(forest, span) else return false
  kind.size == span.size
    and @inputs.format.is_aligned(span.offset)
    and (forest.parent(span) != span or kind.role == 0)
    and (forest.status(span) is not :split or @has_cut(now, span, kind))
    and @is_marked(now, span)
    and (forest.status(span) is not :free or @layout.holds(now.words, @anchor(forest, span)))
}

pub spec fn Tables.has_cut(self, now: Contents, span: Span, kind: Kind) -> Bool {
  forest = now.forest
  way = @inputs.ladder.ways.get(forest.node(span).way) else return false
  (left, right) = @inputs.numbers.pieces.get(forest.node(span).way) else return false
  way.whole == kind.rung
    and forest.node(forest.left(span)).kind == left
    and forest.node(forest.right(span)).kind == right
    and now.roles.get(@slot(forest.right(span).offset)) == Int(kind.role)
}

pub spec fn Tables.is_marked(self, now: Contents, span: Span) -> Bool {
  node = now.forest.node(span)
  if node.status is not :free | :used { return true }
  (slot, anchor) = (@slot(span.offset), @anchor(now.forest, span).slot)
  now.marks.get(slot)
      == Mark.start(Start { offset: span.offset, kind: node.kind, is_free: node.status is :free })
    and (node.status is :used
      or (now.marks.get(anchor) is some(sign) and sign.steps_back() == anchor - slot))
}

// There's a tag only where a block starts.
spec fn Tables.is_tag_explained(self, now: Contents, slot: Int) -> Bool {
  opaque

  some(:start(start)) = now.marks.get(slot) else return true
  @slot(start.offset) == slot
    and any span: Span { now.forest.has(span) and span.offset == start.offset }
}

// Each anchor in the index is a free block's.
spec fn Tables.is_anchor_explained(self, now: Contents, anchor: Anchor) -> Bool {
  opaque

  not @layout.holds(now.words, anchor) or any span: Span {
    now.forest.status(span) is :free and @anchor(now.forest, span) == anchor
  }
}

pub proof fn Tables.frame_of(self, now: Contents) {
  require @agree(now)
  claim @frame(now)
}

pub proof fn Tables.facts_of_kind(self, number: Int) {
  require @are_valid(), 0 <= number < @kinds.size

  spec kind = @kinds[number]
  spec format = @inputs.format
  claim @inputs.is_kind(number, kind)
    and kind.role < format.roles
    and (kind.role > 0 or kind.has_no_buddy())
  claim kind.rung < @kinds.size
  claim @layout.shelves.get(kind.rung) == kind.shelf and kind.shelf.rung == kind.rung
  claim format.is_aligned(kind.size) and 1 <= kind.shelf.spacing() <= format.slot(kind.size)
  claim format.is_state(kind.state)
    and format.kind_of(kind.state) == number
    and kind.state < 1 << 56

  format.tag_has_parts(number, 0)
}

pub proof fn Tables.first_kind_is_top_level(self, rung: Int) {
  require @are_valid(), 0 <= rung < @inputs.ladder.sizes.size
  claim @kinds.get(@inputs.numbers.first_kind(rung)) is some(kind)
    and kind.role == 0
    and kind.size == @inputs.ladder.sizes[rung]

  unfold @are_valid()
}

pub proof fn Tables.facts_of_way(self, at: Int) {
  require @are_valid(), 0 <= at < @inputs.ladder.ways.size

  spec pair = @inputs.numbers.pieces[at]
  claim at < @inputs.numbers.pieces.size
  claim pair.0 < @kinds.size
    and pair.1 < @kinds.size
    and @inputs.is_pair(at, @kinds[pair.0], @kinds[pair.1])
  claim 0 < @kinds[pair.0].to_buddy and @kinds[pair.0].size < 1 << 56
  claim @inputs.format.offset_of(@kinds[pair.0].to_buddy) == @kinds[pair.0].size
  claim @kinds[pair.0].size > 0 and @kinds[pair.1].size > 0
  claim @kinds[pair.0].size + @kinds[pair.1].size
    == @inputs.ladder.sizes[@inputs.ladder.ways[at].whole]

  unfold @inputs.has_kinds(@kinds)
  @inputs.format.place_has_parts(@kinds[pair.0].size, 0)
}

pub proof fn Tables.facts_of(self, now: Contents, span: Span) {
  require @agree(now)
  claim if now.forest.has(span) {
    @has_records(now, span)
      and 0 <= span.offset < span.end() <= 1 << 56
      and 0
        <= @slot(span.offset)
        <= @anchor(now.forest, span).slot
        < @slot(span.end())
        <= now.marks.size
  }

  @frame_of(now)
  prove @is_described(now, span)
  unfold @is_described(now, span)
  if now.forest.has(span) {
    now.forest.links_of(span)
    @inputs.format.slots_add(span.offset, span.size)
  }
}

// A whole block has its slots to itself, and no other block starts after the first of them.
pub proof fn Tables.slots_are_apart(self, now: Contents, block: Span, other: Span) {
  require @agree(now), now.forest.is_whole(block)
  claim if now.forest.has(other) {
    @slot(other.offset) <= @slot(block.offset) or @slot(block.end()) <= @slot(other.offset)
  }

  claim if now.forest.is_whole(other) and other != block {
    @slot(other.end()) <= @slot(block.offset) or @slot(block.end()) <= @slot(other.offset)
  }

  now.forest.stands_alone(block, other)
}

pub proof fn Tables.tag_has_block(self, now: Contents, slot: Int) {
  require @agree(now)
  claim if now.marks.get(slot) is some(:start(start)) {
    @slot(start.offset) == slot
      and any span: Span { now.forest.has(span) and span.offset == start.offset }
  }
}

pub proof fn Tables.anchor_has_block(self, now: Contents, anchor: Anchor) {
  require @agree(now)
  claim if @layout.holds(now.words, anchor) {
    any span: Span {
      now.forest.status(span) is :free and @anchor(now.forest, span) == anchor
    }
  }
}

pub proof fn Tables.agree_when_empty(self, now: Contents) {
  require @are_valid(), now.forest == Forest.empty(), now.marks.size == now.roles.size
  require every mark in now.marks { mark == :blank(0) }
  require every anchor: Anchor { not @layout.holds(now.words, anchor) }
  claim @agree(now)
}

// Adding a top-level block, which is held until it's tagged.
pub proof fn Tables.agree_after_growing(self, now: Contents, number: Int) {
  require @agree(now), 0 <= number < @kinds.size, @kinds[number].role == 0

  spec size = Int(@kinds[number].size)
  spec end = now.forest.capacity + size

  require end <= 1 << 56, @slot(end) <= now.marks.size

  spec after = Contents { ..now, forest: now.forest.with_top_level(size, number) }
  claim @agree(after)

  @inputs.format.sizes_add(now.forest.capacity, size)
  now.forest.top_level_is_sound(size, number)
  now.forest.links_of(Span { offset: now.forest.capacity, size })
  prove every span: Span { @is_described(after, span) } by {
    @facts_of(now, span)
    now.forest.links_of(span)
  }

  prove every slot in 0..after.marks.size { @is_tag_explained(after, slot) } by {
    @tag_has_block(now, slot)
  }

  prove every anchor: Anchor { @is_anchor_explained(after, anchor) }
}

// Changing a whole block's status, with its own tag, signpost and anchor.
pub proof fn Tables.agree_after_change(
  self,
  now: Contents,
  after: Contents,
  block: Span,
  status: Status,
) {
  spec first = @slot(block.offset)
  spec own = @anchor(now.forest, block)

  require @agree(now), now.forest.is_whole(block), status is :free | :used | :held
  require after.forest == now.forest.with_status(block, status), after.roles == now.roles
  require if status is :free and now.forest.parent(block) != block {
    now.forest.status(now.forest.buddy(block)) is not :free
  }

  require after.marks.size == now.marks.size, @is_marked(after, block)
  require every slot, mark in after.marks {
    mark == now.marks[slot]
      or (slot == first and status is not :held)
      or (slot == own.slot and mark is :blank(_))
  }

  require every anchor: Anchor {
    @layout.holds(after.words, anchor)
      == if anchor == own { status is :free } else { @layout.holds(now.words, anchor) }
  }

  claim @agree(after)

  @facts_of(now, block)
  now.forest.status_is_sound(block, status)
  prove every span: Span { @is_described(after, span) } by {
    @facts_of(now, span)
    @slots_are_apart(now, block, span)
  }

  prove every slot in 0..after.marks.size { @is_tag_explained(after, slot) } by {
    @tag_has_block(now, slot)
  }

  prove every anchor: Anchor { @is_anchor_explained(after, anchor) } by {
    @anchor_has_block(now, anchor)
  }
}

// The index has a whole block's anchor exactly when it's free.
pub proof fn Tables.anchor_is_own(self, now: Contents, block: Span) {
  require @agree(now), now.forest.is_whole(block)

  spec own = @anchor(now.forest, block)
  claim @layout.holds(now.words, own) == (now.forest.status(block) is :free)

  @facts_of(now, block)
  prove every span: Span {
    if now.forest.status(span) is :free and @anchor(now.forest, span) == own { span == block }
  } by {
    @facts_of(now, span)
    @slots_are_apart(now, block, span)
  }
}

// Splitting a held block by the ladder's way at this position.
pub spec fn Tables.after_split(self, now: Contents, block: Span, at: Int) -> Contents {
  (left, right) = @inputs.numbers.pieces.get(at) else return now
  cut = @kinds.get(left)?.size else return now
  role = @kind(now.forest, block)?.role else return now
  slot = @slot(block.offset + cut)
  if not 0 <= slot < now.roles.size { return now }
  Contents {
    ..now,
    forest: now.forest.with_split(block, at, cut, left, right),
    roles: now.roles.with_item_at(slot, role),
  }
}

pub proof fn Tables.agree_after_split(self, now: Contents, block: Span, at: Int) {
  require @agree(now), now.forest.status(block) is :held
  require 0 <= at < @inputs.ladder.ways.size,
    @inputs.ladder.ways[at].whole == @rung(now.forest, block)

  spec after = @after_split(now, block, at)
  spec (left, right) = (after.forest.left(block), after.forest.right(block))
  claim after.forest.status(block) is :split and @agree(after)
  claim not now.forest.has(left) and not now.forest.has(right)
  claim @slot(block.offset) < @slot(right.offset)
    and now.marks.get(@slot(right.offset)) is some(:blank(_))

  @frame_of(now)
  @facts_of(now, block)
  @facts_of_way(at)
  (left_kind, right_kind) = @inputs.numbers.pieces[at]
  @facts_of_kind(now.forest.node(block).kind)
  @facts_of_kind(left_kind)
  @facts_of_kind(right_kind)
  cut = Int(@kinds[left_kind].size)
  @inputs.format.sizes_add(block.offset, cut)
  @inputs.format.slots_add(block.offset, cut)
  @inputs.format.slots_add(block.offset + cut, block.size - cut)
  slot = @slot(block.offset + cut)
  prove @slot(block.offset) < slot < @slot(block.end())
  now.forest.split_is_sound(block, at, cut, left_kind, right_kind)
  prove after.forest == now.forest.with_split(block, at, cut, left_kind, right_kind)
  prove every span: Span {
    if now.forest.has(span) { @slot(span.offset) != slot }
  } by {
    @slots_are_apart(now, block, span)
  }

  @tag_has_block(now, slot)
  prove every span: Span { @is_described(after, span) } by {
    @facts_of(now, span)
    now.forest.links_of(span)
  }

  prove every other in 0..after.marks.size { @is_tag_explained(after, other) } by {
    @tag_has_block(now, other)
  }

  prove every anchor: Anchor { @is_anchor_explained(after, anchor) } by {
    @anchor_has_block(now, anchor)
  }
}

// Merging two held buddies, which clears the right one's tag.
pub proof fn Tables.agree_after_merge(self, now: Contents, after: Contents, parent: Span) {
  spec (left, right) = (now.forest.left(parent), now.forest.right(parent))
  spec slot = @slot(right.offset)

  require @agree(now), now.forest.status(parent) is :split
  require now.forest.status(left) is :held,
    now.forest.status(right) is :held,
    0 <= slot < now.marks.size
  require after == Contents {
    ..now,
    forest: now.forest.with_merge(parent),
    marks: now.marks.with_item_at(slot, :blank(0)),
  }

  claim @agree(after)

  @frame_of(now)
  @facts_of(now, right)
  now.forest.links_of(parent)
  now.forest.merge_is_sound(parent)
  prove every span: Span { @is_described(after, span) } by {
    @facts_of(now, span)
    @slots_are_apart(now, right, span)
  }

  prove every other in 0..after.marks.size { @is_tag_explained(after, other) } by {
    @tag_has_block(now, other)
    prove after.forest.has(parent)
  }

  prove every anchor: Anchor { @is_anchor_explained(after, anchor) } by {
    @anchor_has_block(now, anchor)
  }
}

// The block that a tag describes.
pub spec fn Tables.span_of(self, start: Start) -> Span {
  Span { offset: start.offset, size: @kinds.get(start.kind)?.size else 0 }
}

// An anchor's signpost leads to the tag of its block.
pub proof fn Tables.anchor_leads_to_block(self, now: Contents, anchor: Anchor) {
  require @agree(now), @layout.holds(now.words, anchor)
  claim now.marks.get(anchor.slot) is some(sign)
    and now.marks.get(anchor.slot - sign.steps_back()) is some(:start(start))
    and start.is_free
    and @slot(start.offset) == anchor.slot - sign.steps_back()
    and now.forest.status(@span_of(start)) is :free
    and now.forest.node(@span_of(start)).kind == start.kind
    and @anchor(now.forest, @span_of(start)) == anchor

  @anchor_has_block(now, anchor)
  prove every span: Span {
    if now.forest.has(span) { @has_records(now, span) }
  }
}

// Between calls, each tag describes a whole block.
pub proof fn Tables.tag_is_current(self, now: Contents, slot: Int) {
  require @agree(now), every span: Span { now.forest.status(span) is not :held }
  claim if now.marks.get(slot) is some(:start(start)) {
    now.forest.status(@span_of(start)) == (if start.is_free { Status.free } else { :used })
      and now.forest.node(@span_of(start)).kind == start.kind
  }

  if now.marks.get(slot) is some(:start(start)) {
    prove every span: Span {
      if now.forest.has(span) and span.offset == start.offset {
        now.forest.piece_around(span, span.offset) == @span_of(start)
          and now.forest.is_whole(@span_of(start))
          and @has_records(now, @span_of(start))
      }
    } by {
      @facts_of(now, now.forest.piece_around(span, span.offset))
    }
  }
}

// A piece's kind leads to its buddy, and to its parent's kind.
pub proof fn Tables.kind_leads_to_buddy(self, now: Contents, block: Span) {
  require @agree(now), now.forest.has(block), now.forest.parent(block) != block

  spec forest = now.forest
  spec (parent, buddy) = (forest.parent(block), forest.buddy(block))
  claim forest.status(parent) is :split and forest.has(buddy) and not buddy.overlaps(block)
  claim @kind(forest, block) is some(kind)
    and @kind(forest, buddy) is some(other)
    and kind.buddy_state == other.state
    and kind.buddy_shelf == other.shelf
    and @inputs.format.length(block.offset) + kind.to_buddy == @inputs.format.length(buddy.offset)
    and (kind.to_buddy > 0) == (block == forest.left(parent))
    and kind.to_buddy != 0
    and now.roles.get(@slot(forest.right(parent).offset))
      == forest.node(parent).kind - kind.first_parent
  claim @inputs.ladder.depth_of(@rung(forest, block))
    < @inputs.ladder.depth_of(@rung(forest, parent))

  forest.links_of(block)
  forest.links_of(parent)
  @facts_of(now, parent)
  @facts_of(now, forest.left(parent))
  @facts_of(now, forest.right(parent))
  @facts_of_kind(forest.node(parent).kind)
  @facts_of_kind(forest.node(forest.left(parent)).kind)
  @facts_of_way(forest.node(parent).way)
  @inputs.ladder.pieces_are_shallower(forest.node(parent).way)
  @inputs.format.sizes_add(parent.offset, forest.node(parent).cut)
}

// Unless something in it is held, a block is free exactly when its slot has its kind's free tag.
pub proof fn Tables.tag_shows_if_free(self, now: Contents, block: Span) {
  require @agree(now), now.forest.has(block)
  require every span: Span {
    if block.overlaps(span) { now.forest.status(span) is not :held }
  }

  claim now.marks.get(@slot(block.offset)) is some(:start(start))
    and start.offset == block.offset
    and (now.forest.status(block) is :free)
      == (start.is_free and start.kind == now.forest.node(block).kind)

  @facts_of(now, block)
  @facts_of(now, now.forest.piece_around(block, block.offset))
}
