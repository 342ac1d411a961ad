// The tags and the free index together, and the steps by which a call changes them. Proofs keep a
// forest beside them, and each step does the same to both.

part carve, release

import ../ladder { Ladder }
import ./free_index { Anchor, FreeIndex, Shelf, is_set }
import ./kinds { Kind }
import ./plan { Goal, Plan }
import ./proofs/agreement { Contents, Tables }
import ./proofs/forest { Forest, Span }
import ./proofs/tag_format { Start }
import ./routes { Side, Step, are_best, route_goes_on }
import ./shape { Shape, small_shape }
import ./tags { Piece, Place, State, Tags }

pub type Arena {
  pub readonly tags: Tags,
  pub readonly free_index: FreeIndex,
  pub readonly tables: ProofOnly<Tables>,
  pub readonly forest: ProofOnly<Forest>,
}
  claim @tables.inputs.format == @tags.format and @tables.layout == @free_index.layout
  claim @free_index.layout.slot_count == @tags.slot_count
  claim @tables.frame(@contents()) and @tables.agree(@contents())

pub spec fn Arena.contents(self) -> Contents {
  Contents { forest: @forest, marks: @tags.marks, roles: @tags.roles, words: @free_index.words }
}

pub spec fn Arena.has_shape(self, shape: Shape) -> Bool {
  shape.is_narrow == @tags.is_narrow and shape.height == @free_index.height
}

// This block is held, and this is its place.
pub spec fn Arena.is_held_at(self, block: Span, place: Place) -> Bool {
  @forest.status(block) is :held and @tags.is_place(place, block.offset)
}

// Returns an arena that has no blocks yet.
pub fn Arena.new(take tags: Tags, take free_index: FreeIndex, tables: ProofOnly<Tables>) -> Arena {
  proved require tables.are_valid(), tables.inputs.format == tags.format
  proved require tables.layout == free_index.layout, free_index.layout.slot_count == tags.slot_count
  proved require every mark in tags.marks { mark == :blank(0) }
  proved require every anchor: Anchor { not free_index.holds(anchor) }
  claim result.forest == Forest.empty() and result.tables == tables and identical(result.tags, tags)

  spec empty = Contents {
    forest: Forest.empty(),
    marks: tags.marks,
    roles: tags.roles,
    words: free_index.words,
  }

  proof tables.agree_when_empty(empty)
  Arena { tags, free_index, tables, forest: proof_only(Forest.empty()) }
}

pub fn Arena.shape(self) -> Shape {
  Shape { is_narrow: @tags.is_narrow, height: @free_index.height }
}

// Adds a free top-level block at the end.
pub fn Arena.grow(edit self, offset: Size, kind: Kind, number: ProofOnly<Size>) {
  spec block = Span { offset, size: kind.size }
  proved require offset == @forest.capacity, @tables.kinds.get(number) == kind, kind.role == 0
  proved require block.end() <= 1 << 56, @tables.slot(block.end()) <= @tags.slot_count
  proved require every role in @tags.roles { role == 0 }
  claim never panics
  claim @forest == (old @forest).with_top_level(kind.size, number).with_status(block, :free)
  claim @tags.roles == old @tags.roles

  proof @tables.facts_of_kind(number)
  proof @tags.format.place_has_parts(offset, 0)
  place = @tags.place_of(offset)
  proof @tables.agree_after_growing(@contents(), number)
  @forest = proof_only(@forest.with_top_level(kind.size, number))
  proof @tables.facts_of(@contents(), block)
  @shelve(@shape(), kind.shelf, place, kind.state, proof_only(block))
}

// Marks the first free block under a root that has one as in use, and returns it.
pub inline fn Arena.take_first(edit self, shape: Shape, root: Size) -> Piece {
  proved require @has_shape(shape),
    root < 64 * @tables.layout.first_root(),
    is_set(@free_index.words, root)
  claim never panics
  claim (old @forest).status(@span_of(result)) is :free
  claim @forest == (old @forest).with_status(@span_of(result), :used)
  claim @is_piece(result)
    and @tables.rung(@forest, @span_of(result)) == @tables.layout.rung_of(root)

  spec before = @contents()
  anchor = @free_index.take_first(shape, root)
  proof @tables.anchor_leads_to_block(before, Anchor {
    rung: @tables.layout.rung_of(root),
    slot: anchor,
  })

  slot = @tags.follow_signpost(shape, anchor)
  spec block = @tables.span_of(@tags.marks[slot].as_start())
  piece = @tags.occupy(shape, slot)
  @forest = proof_only(@forest.with_status(block, :used))
  proof @tables.facts_of(before, block)
  proof @tables.agree_after_change(before, @contents(), block, :used)
  piece
}

pub spec fn Arena.span_of(self, piece: Piece) -> Span {
  @tables.span_of(Start {
    offset: @tags.format.offset_of(piece.place),
    kind: piece.kind,
    is_free: false,
  })
}

// The piece has the place and the kind of one of the forest's blocks.
pub spec fn Arena.is_piece(self, piece: Piece) -> Bool {
  block = @span_of(piece)
  0 <= piece.kind < @tables.kinds.size
    and @forest.node(block).kind == piece.kind
    and @tags.is_place(piece.place, block.offset)
}

// Starts work on a block that's in use. Only the proofs have anything to do.
pub inline fn Arena.hold(edit self, block: ProofOnly<Span>) {
  proved require @forest.status(block) is :used
  claim @forest == (old @forest).with_status(block, :held)

  spec before = @contents()
  @forest = proof_only(@forest.with_status(block, :held))
  proof @tables.anchor_is_own(before, block)
  proof @tables.agree_after_change(before, @contents(), block, :held)
}

// Marks a held block as in use.
pub inline fn Arena.hand_out(
  edit self,
  shape: Shape,
  place: Place,
  state: State,
  block: ProofOnly<Span>,
) {
  proved require @has_shape(shape),
    @is_held_at(block, place),
    @tables.kind(@forest, block)?.state == state
  claim never panics
  claim @forest == (old @forest).with_status(block, :used)

  spec before = @contents()
  proof @tables.facts_of_kind(@forest.node(block).kind)
  @tags.set_used(shape, place, state)
  @forest = proof_only(@forest.with_status(block, :used))
  proof @tables.anchor_is_own(before, block)
  proof @tables.agree_after_change(before, @contents(), block, :used)
}

// Marks a held block as free. It can't have a free buddy.
pub inline fn Arena.shelve(
  edit self,
  shape: Shape,
  shelf: Shelf,
  place: Place,
  state: State,
  block: ProofOnly<Span>,
) {
  proved require @has_shape(shape), @is_held_at(block, place)
  proved require @tables.kind(@forest, block) is some(kind)
    and kind.state == state
    and kind.shelf == shelf
  proved require @forest.parent(block) == block or @forest.status(@forest.buddy(block)) is not :free
  claim never panics
  claim @forest == (old @forest).with_status(block, :free) and @tags.roles == old @tags.roles

  spec before = @contents()
  proof @tables.facts_of_kind(@forest.node(block).kind)
  proof @tables.facts_of(before, block)
  @free_index.add(shape, edit @tags, shelf, place, state)
  @forest = proof_only(@forest.with_status(block, :free))
  proof @tables.agree_after_change(before, @contents(), block, :free)
}

// Starts work on a free block.
pub inline fn Arena.unshelve(
  edit self,
  shape: Shape,
  shelf: Shelf,
  place: Place,
  block: ProofOnly<Span>,
) {
  proved require @has_shape(shape),
    @forest.status(block) is :free,
    @tags.is_place(place, block.offset)
  proved require @tables.kind(@forest, block)?.shelf == shelf
  claim never panics
  claim @forest == (old @forest).with_status(block, :held)

  spec before = @contents()
  proof @tables.facts_of_kind(@forest.node(block).kind)
  proof @tables.facts_of(before, block)
  proof @tags.format.place_has_parts(block.offset, @tags.roles[@tables.slot(block.offset)])
  @free_index.remove(shape, shelf, @tags.slot_of(place))
  @forest = proof_only(@forest.with_status(block, :held))
  proof @tables.agree_after_change(before, @contents(), block, :held)
}

// Splits a held block by one of the ladder's ways, and returns the place of the right piece. Both
// pieces are then held.
pub inline fn Arena.split(
  edit self,
  shape: Shape,
  place: Place,
  after: Int,
  role: u32,
  block: ProofOnly<Span>,
  way: ProofOnly<Size>,
) -> Place {
  spec kinds = old @tables.kinds
  spec pair = (old @tables).inputs.numbers.pieces[way]
  proved require @has_shape(shape),
    @is_held_at(block, place),
    @tables.kind(@forest, block)?.role == role
  proved require @tables.inputs.ladder.ways.get(way)?.whole == @tables.rung(@forest, block)
  proved require way < @tables.inputs.numbers.pieces.size,
    pair.0 < kinds.size,
    after == kinds[pair.0].to_buddy
  claim never panics
  claim @forest == (old @forest).with_split(block, way, kinds[pair.0].size, pair.0, pair.1)
  claim not (old @forest).has(@forest.left(block)) and not (old @forest).has(@forest.right(block))
  claim @is_held_at(@forest.left(block), place) and @is_held_at(@forest.right(block), result)

  spec next = @tables.after_split(@contents(), block, way)
  proof {
    @tables.facts_of(@contents(), block)
    @tables.facts_of_way(way)
    @tables.facts_of_kind(pair.0)
    @tables.facts_of_kind(@forest.node(block).kind)
    @tables.agree_after_split(@contents(), block, way)
  }

  right = @tags.cut(shape, place, after, role)
  @forest = proof_only(next.forest)
  prove @contents() == next
  right
}

// Returns the place of the one held block's buddy, if it has one that's free and whole. A buddy
// that has been split has another kind at its place, so it isn't found.
pub inline fn Arena.find_buddy(
  self,
  shape: Shape,
  place: Place,
  kind: Kind,
  block: ProofOnly<Span>,
) -> Place? {
  spec buddy = @forest.buddy(block)
  proved require @has_shape(shape), @is_held_at(block, place), @tables.kind(@forest, block) == kind
  proved require @forest.holds_only(block)
  claim never panics
  claim (result is not none) == (@forest.parent(block) != block and @forest.status(buddy) is :free)
  claim if result is some(found) {
    @tags.is_place(found, buddy.offset) and (place < found) == (block.offset < buddy.offset)
  }

  spec role = @tags.roles[@tables.slot(block.offset)]
  proof {
    @tables.facts_of(@contents(), block)
    @tables.facts_of_kind(@forest.node(block).kind)
    @tags.format.place_has_parts(block.offset, role)
    if @forest.parent(block) != block {
      @tables.kind_leads_to_buddy(@contents(), block)
      @tables.facts_of(@contents(), buddy)
      @tables.facts_of_kind(@forest.node(buddy).kind)
      @tables.tag_shows_if_free(@contents(), buddy)
      @tables.slots_are_apart(@contents(), block, buddy)
      @tags.format.place_has_parts(buddy.offset, role)
      @tags.format.places_are_in_order(
        block.offset,
        role,
        buddy.offset,
        @tags.roles[@tables.slot(buddy.offset)],
      )
    }
  }

  @tags.find_free(shape, place + kind.to_buddy, kind.buddy_state)
}

// Merges two held buddies, given the right one's place, and returns their parent's role.
pub inline fn Arena.merge(
  edit self,
  shape: Shape,
  boundary: Place,
  parent: ProofOnly<Span>,
) -> Size {
  proved require @has_shape(shape), @forest.status(parent) is :split
  proved require @forest.status(@forest.left(parent)) is :held,
    @is_held_at(@forest.right(parent), boundary)
  claim never panics
  claim @forest == (old @forest).with_merge(parent)
  claim @tags.roles.get(@tables.slot((old @forest).right(parent).offset)) == result

  spec before = @contents()
  role = @tags.join(shape, boundary)
  @forest = proof_only(@forest.with_merge(parent))
  proof @tables.agree_after_merge(before, @contents(), parent)
  role
}
