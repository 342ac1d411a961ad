// The few bits that are kept for each block, in an array that's indexed by offset.
//
// The arena is divided into slots, whose size is a power of two and no more than the smallest
// block's, so at most one block starts in each. That slot holds the block's tag, which has these
// fields, from the lowest bit up, each as wide as the ladder needs:
//
//   role   The role of the block that was cut here (see kinds.stet), for when it's joined again.
//   phase  Where in the slot the block starts, without the low bits that are zero in every size.
//   state  The block's kind, counted from `first_free` or from `first_used`.
//
// Any other slot holds a number that's too low to be a tag. Inside a free block, that may be a
// signpost, which says how many slots earlier the block starts.
//
// Most ladders' tags are narrow, and fit in 16 bits. Wide ones keep their roles in a second array,
// since a Place might not have room for them.

import ./packed_list { PackedList }
import ./shape { Shape }
import ./tag_format { Format, Mark, Shift, Start }

internal const signpost_bits = 8
const tags_per_cache_line = 32

// Where a block starts. It's laid out as its tag is, but with the slot instead of the state. So one
// number carries all that's known about a boundary, and a distance can be added to it.
internal type Place = Int

// The state field of a free block's tag, shifted into position.
internal type State = Size

// No tag has this one.
internal const no_state = 1 << 56

internal data Piece { place: Place, kind: Int }

internal type Tags {
  internal readonly is_narrow: Bool,
  narrow: List<u16>,  // It's empty if the tags are wide, and otherwise the next two are.
  wide: PackedList,
  wide_roles: PackedList,
  internal readonly slot_count: Size,
  internal readonly slot_shift: Shift,  // A slot covers 2^slot_shift offsets.
  unit: Size,                           // The largest power of two that divides every size.
  phase_shift: Shift,
  state_shift: Shift,
  state_step: Size,  // 2^state_shift
  role_mask: Size,
  boundary_mask: Size,  // The role and the phase.
  first_free: Size,
  first_used: Size,
  free_to_used: Size,  // What a tag gains when its block is handed out.
}

// Returns the tags of an arena that has no blocks yet.
internal fn Tags.new(sizes: [Size], capacity: Size, kinds: Size, roles: Size) -> Tags {
  var size_bits = 0
  for size in sizes { size_bits |= size }
  unit_shift = size_bits.trailing_zeros()

  // If the sizes are so huge that a tag wouldn't fit in a Size, the slots are made smaller.
  phase_bits = min(sizes[0].bit_width() - 1 - unit_shift, 56 - (2 * kinds).bit_width())
  slot_shift = unit_shift + phase_bits
  slot_count = capacity >> slot_shift

  role_bits = (roles - 1).bit_width()
  is_narrow = tag_bits(kinds, role_bits + phase_bits) <= 16
  phase_shift = if is_narrow { role_bits } else { 0 }
  state_shift = phase_shift + phase_bits
  wide_count = if is_narrow { 0 } else { slot_count }
  Tags {
    is_narrow,
    narrow: List.filled(slot_count - wide_count, u16(0)),
    wide: PackedList(wide_count, tag_bits(kinds, state_shift)),
    wide_roles: PackedList(wide_count, role_bits),
    slot_count,
    slot_shift,
    unit: 1 << unit_shift,
    phase_shift,
    state_shift,
    state_step: 1 << state_shift,
    role_mask: (1 << phase_shift) - 1,
    boundary_mask: (1 << state_shift) - 1,
    first_free: first_state(state_shift),
    first_used: first_state(state_shift) + kinds,
    free_to_used: kinds << state_shift,
  }
}

// The lowest state whose tags are above every signpost.
fn first_state(state_shift: Size) -> Size { 1 << max(signpost_bits - state_shift, 0) }

fn tag_bits(kinds: Size, state_shift: Size) -> Size {
  state_shift + (first_state(state_shift) + 2 * kinds - 1).bit_width()
}

// Converts an offset or a size. Its role is 0.
internal fn Tags.place_of(self, offset: Size) -> Place { (offset / @unit) << @phase_shift }

internal fn Tags.offset_of(self, place: Place) -> Int { (place >> @phase_shift) * @unit }
internal fn Tags.state_of(self, kind: Size) -> State { (@first_free + kind) << @state_shift }
internal fn Tags.slot_of(self, place: Place) -> Int { place >> @state_shift }

// Returns the block that starts exactly at this offset, if there's one and it's in use.
internal inline fn Tags.used_at(self, offset: Int) -> Piece? { @piece_at(offset, @first_used) }

// Returns the block that starts exactly at this offset, given that `used_at` found none.
internal fn Tags.free_at(self, offset: Int) -> Piece? { @piece_at(offset, @first_free) }

inline fn Tags.piece_at(self, offset: Int, first: Size) -> Piece? {
  slot = offset >> @slot_shift
  tag = if @narrow.get(slot) is some(narrow) { Int(narrow) } else { try @wide.get(slot) }
  piece = Piece { place: @place_in(slot, tag), kind: (tag >> @state_shift) - first }
  if piece.kind >= 0 and @offset_of(piece.place) == offset { piece } else { none }
}

// Starts to fetch the tags where a block's buddies are likely to be, so that waiting for them
// overlaps with waiting for its own. That's why it takes an offset: a place comes from the tag.
internal inline fn Tags.prefetch_around(self, offset: Size) {
  slot = offset >> @slot_shift
  for line in [-1, 1, -2, 2, -3, 3, -4, 4] { @narrow.prefetch(slot + line * tags_per_cache_line) }
}

// If a free block with this state starts in the same slot as `near`, returns its place.
internal inline fn Tags.find_free(self, shape: Shape, near: Place, state: State) -> Place? {
  boundary = @load(shape, @slot_of(near)) ^ state
  if boundary <= @boundary_mask { (near & ~@boundary_mask) | boundary } else { none }
}

// Returns the slot of the free block whose signpost is in this one.
internal inline fn Tags.follow_signpost(self, shape: Shape, slot: Int) -> Int {
  sign = @load(shape, slot)
  slot - if sign < 1 << signpost_bits { sign } else { 0 }
}

// Tags the free block in this slot as in use, and returns it.
internal inline fn Tags.occupy(edit self, shape: Shape, slot: Int) -> Piece {
  tag = @load(shape, slot)
  @store(shape, slot, tag + @free_to_used)
  Piece { place: @place_in(slot, tag), kind: (tag >> @state_shift) - @first_free }
}

// Tags a block as free, and puts a signpost this many slots into it. At 0, the tag serves as one.
internal inline fn Tags.set_free(
  edit self,
  shape: Shape,
  place: Place,
  state: State,
  signpost: u8,
) {
  slot = @slot_of(place)
  @store(shape, slot + signpost, signpost)
  @store(shape, slot, state | (place & @boundary_mask))
}

internal inline fn Tags.set_used(edit self, shape: Shape, place: Place, state: State) {
  @store(shape, @slot_of(place), (state + @free_to_used) | (place & @boundary_mask))
}

// Makes a boundary inside a block that has this role, and returns its place. The caller has to tag
// both pieces.
internal inline fn Tags.cut(edit self, shape: Shape, start: Place, after: Int, role: u32) -> Place {
  boundary = (start & ~@role_mask) + after
  if shape.is_narrow { return boundary | role }
  @wide_roles.store(@slot_of(boundary), role)
  boundary
}

// Removes a boundary, and returns the role that `cut` was given.
internal inline fn Tags.join(edit self, shape: Shape, boundary: Place) -> Size {
  slot = @slot_of(boundary)
  @store(shape, slot, 0)
  if shape.is_narrow { boundary & @role_mask } else { @wide_roles.load(slot) }
}

fn Tags.place_in(self, slot: Int, tag: Int) -> Place {
  (slot * @state_step) | (tag & @boundary_mask)
}

inline fn Tags.load(self, shape: Shape, slot: Int) -> Size {
  if shape.is_narrow { @narrow[slot] } else { @wide.load(slot) }
}

inline fn Tags.store(edit self, shape: Shape, slot: Int, tag: Int) {
  if shape.is_narrow { @narrow[slot] = u16(tag) } else { @wide.store(slot, u64(tag)) }
}
