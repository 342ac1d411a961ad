// The few bits that are kept for each block, in an array that's indexed by offset.
//
// The arena is divided into slots, whose size is a power of two and no more than the smallest
// block's, so at most one block starts in each. That slot holds the block's tag, which has these
// fields, from the lowest bit up, each as wide as the ladder needs:
//
//   role   The role of the block that was cut here (see kinds.stet), for when it's joined again.
//   phase  Where in the slot the block starts, without the low bits that are zero in every size.
//   state  The block's kind, counted from `first_free` or from `first_used`.
//
// Any other slot holds a number that's too low to be a tag. Inside a free block, that may be a
// signpost, which says how many slots earlier the block starts.
//
// Most ladders' tags are narrow, and fit in 16 bits. Wide ones keep their roles in a second array,
// since a Place might not have room for them.

part proofs/tags

import ../ladder { is_rising }
import ./packed_list { PackedList }
import ./proofs/tag_format { Format, Mark, Shift, Start }
import ./shape { Shape }

pub const signpost_bits = 8
const tags_per_cache_line = 32

// Where a block starts. It's laid out as its tag is, but with the slot instead of the state. So one
// number carries all that's known about a boundary, and a distance can be added to it.
pub type Place = Int

// The state field of a free block's tag, shifted into position.
pub type State = Size

// No tag has this one.
pub const no_state = 1 << 56

pub data Piece { place: Place, kind: Int }

pub type Tags {
  pub readonly is_narrow: Bool,
  narrow: List<u16>,  // It's empty if the tags are wide, and otherwise the next two are.
  wide: PackedList,
  wide_roles: PackedList,
  pub readonly slot_count: Size,
  pub readonly slot_shift: Shift,  // A slot covers 2^slot_shift offsets.
  unit: Size,                      // The largest power of two that divides every size.
  phase_shift: Shift,
  state_shift: Shift,
  state_step: Size,  // 2^state_shift
  role_mask: Size,
  boundary_mask: Size,  // The role and the phase.
  first_free: Size,
  first_used: Size,
  free_to_used: Size,  // What a tag gains when its block is handed out.
  pub readonly format: ProofOnly<Format>,
  pub readonly marks: ProofOnly<List<Mark>>,  // What each slot holds.
  pub readonly roles: ProofOnly<List<Int>>,   // The role of the latest cut in each slot.
}
  claim @format.is_valid() and @is_narrow == @format.is_narrow
  claim @slot_shift == @format.slot_shift and @unit == 1 << @format.unit_shift
  claim @phase_shift == @format.phase_shift and @role_mask == (1 << @phase_shift) - 1
  claim @state_shift == @format.state_shift and @state_step == 1 << @state_shift
  claim @boundary_mask == @state_step - 1 and @free_to_used == @format.kinds << @state_shift
  claim @first_free == @format.first_free and @first_used == @first_free + @format.kinds
  claim @marks.size == @slot_count and @roles.size == @slot_count
  claim every role in @roles { 0 <= role < @format.roles }
  claim if @is_narrow {
    @narrow.size == @slot_count and @wide.items.size == 0
  } else {
    @narrow.size == 0
      and @wide.items.size == @slot_count
      and @wide.limit == @format.tag_limit
      and @wide_roles.items == @roles
      and @format.roles <= @wide_roles.limit
  }
  claim every slot, mark in @marks {
    @format.encodes(
      if @is_narrow { Int(@narrow[slot]) } else { Int(@wide.items[slot]) },
      slot,
      mark,
      @roles[slot],
    )
  }

// Returns the tags of an arena that has no blocks yet.
pub fn Tags.new(sizes: [Size], capacity: Size, kinds: Size, roles: Size) -> Tags {
  proved require sizes.size > 0, is_rising(sizes), 1 <= roles <= kinds <= 1 << 32
  claim never panics
  claim result.format.kinds == kinds and result.format.roles == roles
  claim result.format.suits(sizes) and result.marks.size == result.format.slot(capacity)
  claim every mark in result.marks { mark == :blank(0) }
  claim every role in result.roles { role == 0 }
  claim result.slot_count <= max(2 * (capacity / sizes[0]) + 1, 4 * kinds) by {
    slots_are_few(capacity, sizes[0], kinds, result.slot_shift)
  }

  unit_shift = common_shift(sizes)

  // If the sizes are so huge that a tag wouldn't fit in a Size, the slots are made smaller.
  phase_bits = min(sizes[0].bit_width() - 1 - unit_shift, 56 - (2 * kinds).bit_width())
  slot_shift = unit_shift + phase_bits
  slot_count = capacity >> slot_shift

  role_bits = (roles - 1).bit_width()
  is_narrow = tag_bits(kinds, role_bits + phase_bits) <= 16
  phase_shift = if is_narrow { role_bits } else { 0 }
  state_shift = phase_shift + phase_bits
  wide_count = if is_narrow { 0 } else { slot_count }
  spec format = Format {
    is_narrow,
    kinds,
    roles,
    unit_shift,
    slot_shift,
    phase_shift,
    state_shift,
    first_free: first_state(state_shift),
    tag_limit: if is_narrow { 1 << 16 } else { 1 << tag_bits(kinds, state_shift) },
  }

  proof tags_fit(kinds, state_shift)
  prove phase_shift <= 7 by { tags_fit(kinds, role_bits + phase_bits) }
  prove format.is_valid()
  prove format.suits(sizes)
  prove every slot in 0..slot_count { format.encodes(0, slot, :blank(0), 0) }
  Tags {
    is_narrow,
    narrow: List.filled(slot_count - wide_count, u16(0)),
    wide: PackedList(wide_count, tag_bits(kinds, state_shift)),
    wide_roles: PackedList(wide_count, role_bits),
    slot_count,
    slot_shift,
    unit: 1 << unit_shift,
    phase_shift,
    state_shift,
    state_step: 1 << state_shift,
    role_mask: (1 << phase_shift) - 1,
    boundary_mask: (1 << state_shift) - 1,
    first_free: first_state(state_shift),
    first_used: first_state(state_shift) + kinds,
    free_to_used: kinds << state_shift,
    format: proof_only(format),
    marks: proof_only(range_list(0, slot_count).map(_ => Mark.blank(0))),
    roles: proof_only(range_list(0, slot_count).map(_ => 0)),
  }
}

// How many low bits are zero in every size.
fn common_shift(sizes: [Size]) -> Int {
  proved require sizes.size > 0, sizes[0] > 0
  claim never panics
  claim 0 <= result < sizes[0].bit_width()
  claim every size in sizes { size % (1 << result) == 0 }

  var size_bits = 0
  for done, size in sizes {
    invariant 0 <= size_bits < 1 << 57
      and every other in sizes[..done] { other & size_bits == other }

    size_bits |= size
  }

  prove every size in sizes {
    size % (1 << size_bits.trailing_zeros()) == 0
      and (size == 0 or size_bits.trailing_zeros() < size.bit_width())
  } by {
    shares_zeros(size, size_bits)
  }

  size_bits.trailing_zeros()
}

// The lowest state whose tags are above every signpost.
fn first_state(state_shift: Size) -> Size { 1 << max(signpost_bits - state_shift, 0) }

fn tag_bits(kinds: Size, state_shift: Size) -> Size {
  state_shift + (first_state(state_shift) + 2 * kinds - 1).bit_width()
}

// Converts an offset or a size. Its role is 0.
pub fn Tags.place_of(self, offset: Size) -> Place {
  proved require @format.is_aligned(offset), offset < 1 << 56
  claim never panics
  claim result == @format.length(offset)

  proof @format.place_has_parts(offset, 0)
  (offset / @unit) << @phase_shift
}

pub fn Tags.offset_of(self, place: Place) -> Int {
  proved require place >= 0, @format.offset_of(place) < 1 << 63
  claim never panics
  claim result == @format.offset_of(place)

  (place >> @phase_shift) * @unit
}

pub fn Tags.state_of(self, kind: Size) -> State {
  proved require kind < @format.kinds
  claim never panics
  claim result == @format.state(kind)

  proof @format.tag_has_parts(kind, 0)
  (@first_free + kind) << @state_shift
}

pub fn Tags.slot_of(self, place: Place) -> Int { place >> @state_shift }

// Returns the block that starts exactly at this offset, if there's one and it's in use.
pub inline fn Tags.used_at(self, offset: Int) -> Piece? {
  proved require offset < 1 << 56
  claim never panics
  claim (result is not none) == (@start_at(offset) is some(start) and not start.is_free)
  claim if result is some(piece) { @is_tagged(piece, offset) }

  @piece_at(offset, @first_used)
}

// Returns the block that starts exactly at this offset, given that `used_at` found none.
pub fn Tags.free_at(self, offset: Int) -> Piece? {
  proved require offset < 1 << 56, if @start_at(offset) is some(start) { start.is_free }
  claim never panics
  claim (result is none) == (@start_at(offset) is none)
  claim if result is some(piece) { @is_tagged(piece, offset) }

  @piece_at(offset, @first_free)
}

inline fn Tags.piece_at(self, offset: Int, first: Size) -> Piece? {
  proved require offset < 1 << 56, first >= @first_free
  claim never panics
  claim (result is not none)
    == (@start_at(offset) is some(start) and @first_free + @format.counted_kind(start) >= first)
  claim if result is some(piece) and @start_at(offset) is some(start) {
    @is_place(piece.place, offset)
      and piece.kind == @first_free + @format.counted_kind(start) - first
  }

  slot = offset >> @slot_shift
  prove slot == @format.slot(offset)
  tag = if @narrow.get(slot) is some(narrow) { Int(narrow) } else { try @wide.get(slot) }
  proof @decode(slot)
  proof @format.slot_has_place(offset)
  piece = Piece { place: @place_in(slot, tag), kind: (tag >> @state_shift) - first }
  if piece.kind >= 0 and @offset_of(piece.place) == offset { piece } else { none }
}

// Starts to fetch the tags where a block's buddies are likely to be, so that waiting for them
// overlaps with waiting for its own. That's why it takes an offset: a place comes from the tag.
pub inline fn Tags.prefetch_around(self, offset: Size) {
  slot = offset >> @slot_shift
  for line in [-1, 1, -2, 2, -3, 3, -4, 4] { @narrow.prefetch(slot + line * tags_per_cache_line) }
}

// If a free block with this state starts in the same slot as `near`, returns its place.
pub inline fn Tags.find_free(self, shape: Shape, near: Place, state: State) -> Place? {
  spec slot = @slot_of(near)
  spec kind = @format.kind_of(state)
  proved require shape.is_narrow == @is_narrow, 0 <= slot < @marks.size
  proved require state == no_state or @format.is_state(state)
  claim never panics
  claim (result is not none)
    == (state != no_state
      and @marks[slot] is :start(start)
      and start.is_free
      and start.kind == kind)
  claim if result is some(place) and @marks[slot] is :start(start) {
    @is_place(place, start.offset)
  }

  proof {
    @decode(slot)
    @format.place_is_rebuilt(near)
    if state != no_state { @format.state_is_tested(@tag(slot), kind) }
  }

  boundary = @load(shape, @slot_of(near)) ^ state
  if boundary <= @boundary_mask { (near & ~@boundary_mask) | boundary } else { none }
}

// Returns the slot of the free block whose signpost is in this one.
pub inline fn Tags.follow_signpost(self, shape: Shape, slot: Int) -> Int {
  proved require shape.is_narrow == @is_narrow, 0 <= slot < @marks.size
  claim never panics
  claim result == slot - @marks[slot].steps_back()

  sign = @load(shape, slot)
  slot - if sign < 1 << signpost_bits { sign } else { 0 }
}

// Tags the free block in this slot as in use, and returns it.
pub inline fn Tags.occupy(edit self, shape: Shape, slot: Int) -> Piece {
  proved require shape.is_narrow == @is_narrow, 0 <= slot < @marks.size
  proved require @marks[slot] is :start(start) and start.is_free
  claim never panics
  claim if (old @marks)[slot] is :start(start) {
    @marks == (old @marks).with_item_at(slot, :start(Start { ..start, is_free: false }))
      and result.kind == start.kind
      and @is_place(result.place, start.offset)
  }

  proof @decode(slot)
  spec start = @marks[slot].as_start()
  proof @format.tag_has_parts(start.kind, 0)
  tag = @load(shape, slot)
  @store(shape, slot, tag + @free_to_used, proof_only(:start(Start { ..start, is_free: false })))
  Piece { place: @place_in(slot, tag), kind: (tag >> @state_shift) - @first_free }
}

// Tags a block as free, and puts a signpost this many slots into it. At 0, the tag serves as one.
pub inline fn Tags.set_free(edit self, shape: Shape, place: Place, state: State, signpost: u8) {
  spec offset = (old @format).offset_of(place)
  spec start = Start { offset, kind: (old @format).kind_of(state), is_free: true }
  spec first = (old @format).slot(offset)
  proved require shape.is_narrow == @is_narrow, @is_place(place, offset), @format.is_state(state)
  proved require first + signpost < @marks.size
  claim never panics
  claim @marks == (old @marks)
    .with_item_at(first + signpost, :blank(signpost))
    .with_item_at(first, :start(start))

  proof @format.tag_is_made(start, @roles[first])
  slot = @slot_of(place)
  @store(shape, slot + signpost, signpost, proof_only(:blank(signpost)))
  @store(shape, slot, state | (place & @boundary_mask), proof_only(:start(start)))
}

pub inline fn Tags.set_used(edit self, shape: Shape, place: Place, state: State) {
  spec offset = (old @format).offset_of(place)
  spec start = Start { offset, kind: (old @format).kind_of(state), is_free: false }
  spec slot = (old @format).slot(offset)
  proved require shape.is_narrow == @is_narrow, @is_place(place, offset), @format.is_state(state)
  claim never panics
  claim @marks == (old @marks).with_item_at(slot, :start(start))

  proof @format.tag_is_made(start, @roles[slot])
  @store(
    shape,
    @slot_of(place),
    (state + @free_to_used) | (place & @boundary_mask),
    proof_only(:start(start)),
  )
}

// Makes a boundary inside a block that has this role, and returns its place. The caller has to tag
// both pieces.
pub inline fn Tags.cut(edit self, shape: Shape, start: Place, after: Int, role: u32) -> Place {
  spec from = (old @format).offset_of(start)
  spec size = (old @format).offset_of(after)
  spec slot = (old @format).slot(from + size)
  proved require shape.is_narrow == @is_narrow, @is_place(start, from), role < @format.roles
  proved require @format.is_aligned(size), after == @format.length(size), from + size < 1 << 56
  proved require 0 <= slot < @marks.size and @marks[slot] is :blank(_)
  claim never panics
  claim @roles == (old @roles).with_item_at(slot, role) and @is_place(result, from + size)

  proof {
    @format.place_has_parts(from, @roles[@format.slot(from)])
    @format.sizes_add(from, size)
    @format.place_has_parts(from + size, 0)
    @format.place_has_parts(from + size, role)
  }

  boundary = (start & ~@role_mask) + after
  @roles = proof_only(@roles.with_item_at(slot, role))
  if shape.is_narrow { return boundary | role }
  @wide_roles.store(boundary >> @state_shift, role)
  boundary
}

// Removes a boundary, and returns the role that `cut` was given.
pub inline fn Tags.join(edit self, shape: Shape, boundary: Place) -> Size {
  spec offset = (old @format).offset_of(boundary)
  spec at = (old @format).slot(offset)
  proved require shape.is_narrow == @is_narrow, @is_place(boundary, offset)
  claim never panics
  claim @marks == (old @marks).with_item_at(at, :blank(0)) and result == @roles[at]

  proof @format.place_has_parts(offset, @roles[at])
  slot = @slot_of(boundary)
  @store(shape, slot, 0, proof_only(:blank(0)))
  if shape.is_narrow { boundary & @role_mask } else { @wide_roles.load(slot) }
}

fn Tags.place_in(self, slot: Int, tag: Int) -> Place {
  (slot * @state_step) | (tag & @boundary_mask)
}

inline fn Tags.load(self, shape: Shape, slot: Int) -> Size {
  if shape.is_narrow { @narrow[slot] } else { @wide.load(slot) }
}

inline fn Tags.store(edit self, shape: Shape, slot: Int, tag: Int, mark: ProofOnly<Mark>) {
  proved require shape.is_narrow == @is_narrow, 0 <= slot < @marks.size
  proved require 0 <= tag < @format.tag_limit, @format.encodes(tag, slot, mark, @roles[slot])
  claim never panics
  claim @marks == (old @marks).with_item_at(slot, mark)

  if shape.is_narrow { @narrow[slot] = u16(tag) } else { @wide.store(slot, u64(tag)) }
  @marks = proof_only(@marks.with_item_at(slot, mark))
}

// The place of a boundary at this offset, with the role that it was cut with.
pub spec fn Tags.is_place(self, place: Int, offset: Int) -> Bool {
  role = @roles.get(@format.slot(offset)) else return false
  @format.is_aligned(offset)
    and offset < 1 << 56
    and place == @format.place(offset, role)
    and @format.offset_of(place) == offset
}

// The tag of the block that starts exactly at this offset.
pub spec fn Tags.start_at(self, offset: Int) -> Start? {
  if @marks.get(@format.slot(offset)) is some(:start(start)) and start.offset == offset {
    start
  } else {
    none
  }
}

pub spec fn Tags.is_tagged(self, piece: Piece, offset: Int) -> Bool {
  @is_place(piece.place, offset) and @start_at(offset) is some(start) and start.kind == piece.kind
}
