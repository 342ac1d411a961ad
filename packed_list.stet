// A list of numbers that take only a few bits each.

internal type PackedList {
  words: List<u64>,
  count: Size,
  width: Size,  // It's a power of two, so an item never straddles two words.
  item_mask: u64,
}

// Returns `count` zeros, each with room for at least `bits` bits.
internal fn PackedList.new(count: Size, bits: Size) -> PackedList {
  require bits <= 64

  width = 1 << max(bits - 1, 0).bit_width()
  words = List.filled((count * width).ceil_div(64), u64(0))
  PackedList { words, count, width, item_mask: u64.max_value() >> (64 - width) }
}

internal fn PackedList.get(self, at: Int) -> Size? {
  if 0 <= at < @count { @load(at) } else { none }
}

internal inline fn PackedList.load(self, at: Int) -> Size {
  bit = at * @width
  Int((@words[bit >> 6] >> (bit & 63)) & @item_mask)
}

internal inline fn PackedList.store(edit self, at: Int, item: u64) {
  require item <= @item_mask

  bit = at * @width
  edit word = @words[bit >> 6]
  word = (word & ~(@item_mask << (bit & 63))) | (item << (bit & 63))
}
