// A list of numbers that take only a few bits each.

type Width = Size where it is 1 | 2 | 4 | 8 | 16 | 32 | 64

pub type PackedList {
  words: List<u64>,
  count: Size,
  width: Width,  // It's a power of two, so an item never straddles two words.
  item_mask: u64,
  pub readonly items: ProofOnly<List<Size>>,
  pub readonly limit: ProofOnly<Size>,  // Each item is below this.
}
  claim @item_mask == u64.max_value() >> (64 - @width) and @limit <= @item_mask + 1
  claim @items.size == @count and @count * @width <= @words.size * 64
  claim every at, item in @items { is_packed(@words, @width, at, item) }

// Returns `count` zeros, each with room for at least `bits` bits.
pub fn PackedList.new(count: Size, bits: Size) -> PackedList {
  require bits <= 56
  claim never panics
  claim result.limit == 1 << bits and result.items.size == count
  claim every item in result.items { item == 0 }

  width: Width = 1 << max(bits - 1, 0).bit_width()
  words = List.filled((count * width).ceil_div(64), u64(0))
  PackedList {
    words,
    count,
    width,
    item_mask: u64.max_value() >> (64 - width),
    items: proof_only(range_list(0, count).map(_ => Size(0))),
    limit: proof_only(1 << bits),
  }
}

pub fn PackedList.get(self, at: Int) -> Size? {
  claim never panics
  claim result == @items.get(at)

  if 0 <= at < @count { @load(at) } else { none }
}

pub inline fn PackedList.load(self, at: Int) -> Size {
  proved require 0 <= at < @items.size
  claim never panics
  claim result == @items[at]

  bit = at * @width
  Int((@words[bit >> 6] >> (bit & 63)) & @item_mask)
}

pub inline fn PackedList.store(edit self, at: Int, item: u64) {
  require item <= @item_mask
  proved require 0 <= at < @items.size and item < @limit
  claim never panics
  claim @items == (old @items).with_item_at(at, Size(item)) and @limit == old @limit

  bit = at * @width
  spec before = @words
  @words[bit >> 6] = with_field(@words[bit >> 6], bit & 63, @item_mask, item)
  @items = proof_only(@items.with_item_at(at, Size(item)))
  prove every other, kept in @items { is_packed(@words, @width, other, kept) } by {
    prove is_packed(before, @width, other, (old @items)[other])
    prove other == at or other * @width + @width <= bit or bit + @width <= other * @width

    fields_are_apart(before[bit >> 6], @width, bit & 63, item, (other * @width) & 63)
  }
}

inline fn with_field(word: u64, shift: Int, mask: u64, item: u64) -> u64 {
  (word & ~(mask << shift)) | (item << shift)
}

spec fn is_packed(words: [u64], width: Width, at: Int, item: Int) -> Bool {
  bit = at * width
  words.get(bit >> 6) is some(word) and field(word, width, bit & 63) == item
}

spec fn field(word: u64, width: Width, shift: Int) -> u64 {
  require 0 <= shift < 64

  (word >> shift) & (u64.max_value() >> (64 - width))
}

proof fn fields_are_apart(word: u64, width: Width, shift: Int, item: u64, other: Int) {
  spec mask = u64.max_value() >> (64 - width)

  require 0 <= shift <= 64 - width, 0 <= other <= 64 - width, item <= mask

  spec changed = (word & ~(mask <<% shift)) | (item <<% shift)
  claim field(changed, width, shift) == item by { cases width }
  claim if other + width <= shift or shift + width <= other {
    field(changed, width, other) == field(word, width, other)
  } by {
    cases width
  }
}
