part of tags

proof fn shares_zeros(size: Size, size_bits: Int) {
  require 0 < size_bits < 1 << 57, size & size_bits == size

  spec zeros = size_bits.trailing_zeros()
  claim zeros < 57 and size & ((1 << zeros) - 1) == 0 by bits
  claim size == 0 or zeros < size.bit_width() by bits
}

proof fn tags_fit(kinds: Size, state_shift: Size) {
  require 1 <= kinds <= 1 << 32, state_shift <= 96

  spec bits = tag_bits(kinds, state_shift)
  claim bits >= state_shift + (2 * kinds).bit_width()
  claim if state_shift + (2 * kinds).bit_width() <= 56 {
    bits <= 56
      and first_state(state_shift) << state_shift >= 256
      and (first_state(state_shift) + 2 * kinds) << state_shift <= 1 << bits
  }
}

spec fn Tags.tag(self, slot: Int) -> Int {
  require 0 <= slot < @slot_count

  if @is_narrow { Int(@narrow[slot]) } else { Int(@wide.items[slot]) }
}

proof fn Tags.decode(self, slot: Int) {
  require 0 <= slot < @slot_count

  spec tag = @tag(slot)
  claim 0 <= tag < @format.tag_limit
  claim if @marks[slot] is :blank(number) {
    tag == number < 256 and tag >> @state_shift < @first_free
  }

  claim if @marks[slot] is :start(start) {
    place = @format.place(start.offset, @roles[slot])
    tag >= 256
      and 0 <= start.kind < @format.kinds
      and @format.slot(start.offset) == slot
      and tag >> @state_shift == @first_free + @format.counted_kind(start)
      and 0 <= slot * @state_step <= place < 1 << 63
      and (slot * @state_step) | @format.boundary(tag) == place
      and @is_place(place, start.offset)
  }

  prove @format.encodes(tag, slot, @marks[slot], @roles[slot])
  if @marks[slot] is :start(start) {
    place = @format.place(start.offset, @roles[slot])
    @format.place_has_parts(start.offset, @roles[slot])
    @format.place_is_rebuilt(place)
    @format.tag_has_parts(@format.counted_kind(start), @format.boundary(place))
  }
}

proof fn slots_are_few(capacity: Size, smallest: Size, kinds: Size, shift: Shift) {
  require smallest > 0, 1 <= kinds <= 1 << 32
  require shift == smallest.bit_width() - 1 or shift >= 56 - (2 * kinds).bit_width()
  claim capacity >> shift <= max(2 * (capacity / smallest) + 1, 4 * kinds)
}
