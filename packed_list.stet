// A list of numbers that take only a few bits each.

internal type Shift = Int where 0 <= it < 64

internal type PackedList {
  words: List<u64>,
  count: Size,
  width_shift: Shift,  // An item has 2^width_shift bits, so it never straddles two words.
  item_mask: u64,
}

// Returns `count` zeros, each with room for at least `bits` bits.
internal fn PackedList.new(count: Size, bits: Shift) -> PackedList {
  width_shift = max(bits - 1, 0).bit_width()
  width = 1 << width_shift
  words = List.filled((count * width).ceil_div(64), u64(0))
  PackedList { words, count, width_shift, item_mask: u64.max_value() >> (64 - width) }
}

internal fn PackedList.get(self, at: Int) -> Size? {
  if 0 <= at < @count { @load(at) } else { none }
}

internal fn PackedList.load(self, at: Size) -> Size {
  bit = at << @width_shift
  Int((@words[bit / 64] >> (bit % 64)) & @item_mask)
}

internal fn PackedList.store(edit self, at: Size, item: u64) {
  require item <= @item_mask

  bit = at << @width_shift
  edit word = @words[bit / 64]
  word = (word & ~(@item_mask << (bit % 64))) | (item << (bit % 64))
}
