// The few bits that are kept for each block, packed in an array that's indexed by offset.
//
// The arena is divided into slots, whose size is a power of two and no more than the smallest
// block's, so at most one block starts in each. A slot's tag is zero if none does. Otherwise it has
// these fields, from the lowest bit up, each as wide as the ladder needs:
//
//   mark   One bit that the free index sets, to find the block again.
//   rung   The block's rung, plus one.
//   cut    The way of the split that made a boundary here, plus one. It's zero where a top-level
//          block starts.
//   phase  Where in the slot the block starts, without the low bits that are zero in every size.

import ./ladder { Ladder, Rung }

// A group of tags is as large as a cache line, and is searched as a whole.
const group_words = 8

type Shift = Int where 0 <= it < 64

internal type Tags {
  words: List<u64>,
  slot_shift: Shift,   // A slot covers 2^slot_shift offsets.
  align_shift: Shift,  // Every offset is a multiple of 2^align_shift.
  width_shift: Shift,  // A tag has 2^width_shift bits, so it never straddles two words.
  cut_shift: Shift,
  phase_shift: Shift,
  state_mask: u64,  // The mark and the rung.
  cut_mask: u64,
  tag_mask: u64,
  low_bits: u64,   // The lowest bit of each tag in a word.
  high_bits: u64,  // The highest.
}

// Returns the tags of an arena that has no blocks yet.
internal fn Tags.new(ladder: Ladder, capacity: Size) -> Tags {
  cut_shift = u64(2 * ladder.sizes.size + 1).bit_width()
  phase_shift = cut_shift + u64(ladder.ways.size).bit_width()

  var size_bits: u64 = 0
  for size in ladder.sizes { size_bits |= u64(size) }
  align_shift = size_bits.trailing_zeros()

  // If the sizes are so huge that a tag wouldn't fit in a word, the slots are made smaller.
  phase_width = min(u64(ladder.sizes[0]).bit_width() - 1 - align_shift, 64 - phase_shift)
  slot_shift = align_shift + phase_width
  width_shift = u64(phase_shift + phase_width - 1).bit_width()
  width = 1 << width_shift
  tag_mask = u64.max_value() >> (64 - width)
  low_bits = u64.max_value() / tag_mask

  // The arena's end has a slot too, so that the last block can look for a cut there.
  slots = (capacity >> slot_shift) + 1
  Tags {
    words: List.filled((slots * width).ceil_div(64).round_up(group_words), u64(0)),
    slot_shift,
    align_shift,
    width_shift,
    cut_shift,
    phase_shift,
    state_mask: (u64(1) << cut_shift) - 1,
    cut_mask: (u64(1) << phase_shift) - (u64(1) << cut_shift),
    tag_mask,
    low_bits,
    high_bits: low_bits << (width - 1),
  }
}

// Returns the rung of the block that starts exactly at this offset in the arena, if one does.
internal fn Tags.rung_at(self, offset: Size) -> Rung? {
  tag = @load(offset)
  if tag == 0 or @phase_of(tag) != @place_in_slot(offset) { return none }
  Int((tag & @state_mask) >> 1) - 1
}

// Given a boundary between blocks, or an end of the arena, returns the way of the split that made
// it.
internal fn Tags.cut_at(self, offset: Size) -> Size? {
  cut = Int((@load(offset) & @cut_mask) >> @cut_shift)
  if cut == 0 { none } else { cut - 1 }
}

// Starts a block at this offset.
internal fn Tags.add(edit self, offset: Size, rung: Rung, cut: Size?) {
  cut_field = if cut is some(way) { u64(way + 1) << @cut_shift } else { 0 }
  phase = @place_in_slot(offset) >> @align_shift
  @store(offset, @tag_mask, unmarked(rung) | cut_field | (phase << @phase_shift))
}

// Resizes the unmarked block that starts at this offset, and keeps its cut.
internal fn Tags.set_rung(edit self, offset: Size, rung: Rung) {
  @store(offset, @state_mask, unmarked(rung))
}

internal fn Tags.set_mark(edit self, offset: Size, is_marked: Bool) {
  @store(offset, 1, u64(is_marked))
}

// Whether the block that starts at this offset is marked, and of this rung.
internal fn Tags.is_marked(self, offset: Size, rung: Rung) -> Bool {
  (@load(offset) & @state_mask) == marked(rung)
}

internal fn Tags.remove(edit self, offset: Size) { @store(offset, @tag_mask, 0) }

internal fn Tags.group_count(self) -> Size { @words.size / group_words }

internal fn Tags.group_of(self, offset: Size) -> Size { @first_bit(offset) / (64 * group_words) }

// Returns the offset of a group's first marked block of this rung.
internal fn Tags.first_marked_in(self, group: Size, rung: Rung) -> Size? {
  wanted = marked(rung) * @low_bits
  states = @state_mask * @low_bits
  for at in group * group_words..(group + 1) * group_words {
    // This tests all of a word's tags at once. The first that's zero is the first that borrows.
    differences = (@words[at] & states) ^ wanted
    matches = (differences -% @low_bits) & ~differences & @high_bits
    if matches != 0 {
      slot = (at * 64 + matches.trailing_zeros()) >> @width_shift
      slot_start = slot << @slot_shift
      return slot_start + Int(@phase_of(@load(slot_start)))
    }
  }

  none
}

fn unmarked(rung: Rung) -> u64 { u64(rung + 1) << 1 }
fn marked(rung: Rung) -> u64 { unmarked(rung) | 1 }

fn Tags.phase_of(self, tag: u64) -> u64 { (tag >> @phase_shift) << @align_shift }
fn Tags.place_in_slot(self, offset: Size) -> u64 { u64(offset) & ((u64(1) << @slot_shift) - 1) }
fn Tags.first_bit(self, offset: Size) -> Size { (offset >> @slot_shift) << @width_shift }

fn Tags.load(self, offset: Size) -> u64 {
  bit = @first_bit(offset)
  (@words[bit / 64] >> (bit % 64)) & @tag_mask
}

// Replaces the fields that `mask` covers.
fn Tags.store(edit self, offset: Size, mask: u64, fields: u64) {
  bit = @first_bit(offset)
  edit word = @words[bit / 64]
  word = (word & ~(mask << (bit % 64))) | (fields << (bit % 64))
}
