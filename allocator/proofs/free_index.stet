part of free_index

// The first number that's this many levels below a word.
spec fn below(word: Int, levels: Int) -> Int {
  decreases levels
  claim if word >= 0 { result >= word }

  if levels <= 0 { word } else { 64 * below(word, levels - 1) }
}

spec fn Layout.first_leaf(self) -> Int { below(@end_of_roots(), @height - 1) }

spec fn Layout.is_valid(self) -> Bool {
  @height >= 1
    and @shelves.size >= 1
    and @first_roots.size == @shelves.size + 1
    and 1 <= @first_root() < @end_of_roots() <= 64 * @first_root()
    and @end_of_roots() < 1 << 38
    and @first_leaf() <= @word_count < max_words
    and is_rising(@first_roots)
    and (every rung, shelf in @shelves {
      shelf.rung == rung
        and shelf.has_room_for(@slot_count)
        and @first_leaf() <= shelf.first_leaf < shelf.end_leaf <= @word_count
        and shelf.hangs_between(
          below(@first_roots[rung], @height),
          below(@first_roots[rung + 1], @height),
        )
    })
    and are_in_order(@shelves)
    and @roots.size == @end_of_roots()
    and are_labeled(@roots, @first_roots, @shelves)
}

spec fn are_labeled(roots: [Root], first_roots: [Size], shelves: [Shelf]) -> Bool {
  every at, root in roots {
    if first_roots.size == shelves.size + 1 and at >= first_roots[0] {
      root.rung < shelves.size
        and root.shelf == shelves[root.rung]
        and first_roots[root.rung] <= at < first_roots[root.rung + 1]
    }
  }
}

spec fn are_in_order(shelves: [Shelf]) -> Bool {
  every j in 0..shelves.size {
    every i in 0..j { shelves[i].end_leaf <= shelves[j].first_leaf }
  }
}

spec fn Shelf.has_room_for(self, slot_count: Int) -> Bool {
  opaque

  @anchor_mask == @spacing() - 1
    and @bias == @first_leaf * 64 * @spacing() + @anchor_mask
    and slot_count <= (@end_leaf - @first_leaf) * 64 * @spacing()
}

spec fn Shelf.hangs_between(self, first: Int, end: Int) -> Bool {
  first <= @first_leaf + @gap and @end_leaf + @gap <= end
}

spec fn Shelf.has_leaf(self, word: Int) -> Bool { @first_leaf <= word < @end_leaf }

// The bit of one of this shelf's anchors.
spec fn Shelf.bit_of(self, anchor: Int) -> Int {
  opaque

  @first_leaf * 64 + (anchor >> @anchor_shift)
}

// The word that a bit above the leaves stands for, if any does.
spec fn Layout.source(self, bit: Int) -> Int? {
  opaque

  if bit < @first_root() or @end_of_roots() <= bit < 64 * @first_root() { return none }
  if bit < @first_leaf() { return bit }
  shelf = try @shelves.first_where(shelf => shelf.has_leaf(bit - shelf.gap))
  bit - shelf.gap
}

spec fn Layout.should_be_set(self, words: [u64], bit: Int) -> Bool {
  @source(bit) is some(source) and words.get(source) is some(word) and word != 0
}

// Each bit above the leaves says whether its word has any bits, except perhaps for the stale one.
spec fn Layout.is_summed(self, words: [u64], stale: Int) -> Bool {
  opaque

  words.size == @word_count and every bit in 0..64 * @first_leaf() {
    bit == stale or is_set(words, bit) == @should_be_set(words, bit)
  }
}

const no_bit = -1

spec fn stale_above(bit: Int, level: Int) -> Int {
  if level > 0 { bit / 64 } else { no_bit }
}

// The bit is this many levels below one of these roots.
spec fn is_under(bit: Int, levels: Int, first: Int, end: Int) -> Bool {
  below(first, levels) <= bit < below(end, levels)
}

spec fn Layout.is_at_level(self, bit: Int, level: Int) -> Bool {
  0 <= level <= @height and is_under(bit, level, @first_root(), @end_of_roots())
}

pub spec fn Layout.holds(self, words: [u64], anchor: Anchor) -> Bool {
  opaque

  shelf = @shelves.get(anchor.rung) else return false
  bit = shelf.bit_of(anchor.slot)
  anchor.slot >= 0
    and shelf.anchor_of(anchor.slot) == anchor.slot
    and shelf.has_leaf(bit / 64)
    and is_set(words, bit)
}

spec fn Layout.has_same_leaves(self, words: [u64], other: [u64]) -> Bool {
  words.size == other.size and every at, word in words { at < @first_leaf() or word == other[at] }
}

// On the way down from the root to this bit, each bit is the lowest of its word.
spec fn is_leftmost(words: [u64], root: Int, bit: Int, levels: Int) -> Bool {
  decreases levels

  if levels <= 0 { return bit == root }
  word = words.get(bit / 64) else return false
  word != 0 and word.trailing_zeros() == bit % 64 and is_leftmost(words, root, bit / 64, levels - 1)
}

// The stale bit is still set, though its word is now `rest`, which may be zero.
spec fn Layout.is_draining(self, words: [u64], stale: Int, level: Int, rest: u64) -> Bool {
  @is_at_level(stale, level)
    and @is_summed(words, stale)
    and is_set(words, stale)
    and @should_be_set(words, stale) == (rest != 0)
}

// The two words differ at most in this bit, which has this value in the second.
spec fn differs_at(before: u64, after: u64, bit: Int, is_on: Bool) -> Bool {
  opaque

  every k in 0..64 {
    has_bit(after, k) == if k == bit { is_on } else { has_bit(before, k) }
  }
}

proof fn lowest_bit_is_cleared(word: u64) {
  require word != 0

  spec bit = word.trailing_zeros()
  claim 0 <= bit < 64 and has_bit(word, bit)
  claim differs_at(word, word & (word -% 1), bit, false) and differs_at(word, word, bit, true)
}

proof fn lowest_bit_is_drained(word: u64, rest: u64) {
  require word != 0
  claim word & (word -% u64(rest == 0)) == word ^ (u64(rest == 0) <<% word.trailing_zeros()) by bits
}

proof fn highest_bit_is_set(word: u64) {
  require word != 0
  claim word.bit_width() >= 1 and has_bit(word, word.bit_width() - 1)
  claim every k in 0..64 {
    if has_bit(word, k) { k < word.bit_width() }
  }
}

proof fn below_is_rising(low: Int, high: Int, fewer: Int, more: Int) {
  require 0 <= low <= high, fewer <= more
  decreases more
  claim below(low, fewer) <= below(high, more)

  if more > 0 { below_is_rising(low, high, min(fewer, more - 1), more - 1) }
}

proof fn below_is_a_product(word: Int, levels: Int) {
  claim below(word, levels) == word * below(1, levels)
}

proof fn Shelf.anchor_has_bit(self, slot: Int, slot_count: Int) {
  require @has_room_for(slot_count), 0 <= slot, @anchor_of(slot) < slot_count

  spec anchor = @anchor_of(slot)
  claim (slot + @bias) >> @anchor_shift == @bit_of(anchor) and @has_leaf(@bit_of(anchor) / 64)
  claim @bit_of(anchor) >= 0 and @anchor_of(anchor) == anchor
  claim @anchor_mask == @spacing() - 1
    and anchor - slot == @anchor_mask - (slot + @bias) % @spacing()
}

proof fn Shelf.bit_has_anchor(self, bit: Int, slot_count: Int) {
  require @has_room_for(slot_count), bit >= 0, @has_leaf(bit / 64)

  spec anchor = (bit << @anchor_shift) - @bias + @anchor_mask
  claim anchor >= 0 and @anchor_of(anchor) == anchor and @bit_of(anchor) == bit
}

// A bit at some level is in a word that's one level up.
proof fn Layout.climb(self, bit: Int, level: Int) {
  require @is_valid(), @is_at_level(bit, level)
  claim @first_root() <= bit < 64 * @first_leaf()
  claim if level < @height {
    bit < @first_leaf() and @source(bit) == bit
  } else {
    bit >= @first_leaf()
  }

  claim if level > 0 {
    @is_at_level(bit / 64, level - 1) and @source(bit / 64) == bit / 64
  } else {
    @source(bit / 64) is none
  }

  @levels_are_apart(level)
}

proof fn Layout.levels_are_apart(self, level: Int) {
  require @is_valid(), 0 <= level <= @height
  claim below(@first_root(), level) >= if level == 0 { @first_root() } else { 64 * @first_root() }
  claim below(@end_of_roots(), level)
    <= if level < @height { @first_leaf() } else { 64 * @first_leaf() }
  claim if level == @height {
    below(@first_root(), level) >= max(@first_leaf(), 64 * @first_root())
  }

  if level < @height {
    below_is_rising(@end_of_roots(), @end_of_roots(), level, @height - 1)
  }

  below_is_a_product(64 * @first_root(), @height - 1)
}

// Only one bit stands for a word above the leaves.
proof fn Layout.source_is_a_word(self, bit: Int) {
  require @is_valid()
  claim if @source(bit) is some(word) {
    @first_root() <= word < @word_count and (word >= @first_leaf() or word == bit)
  }
}

// A leaf hangs under its own rung's roots, and nothing else does.
proof fn Layout.leaf_has_source(self, rung: Int, bit: Int) {
  require @is_valid(), 0 <= rung < @shelves.size

  spec shelf = @shelves[rung]
  spec is_ours = is_under(bit, @height, @first_roots[rung], @first_roots[rung + 1])
  claim if is_ours { @is_at_level(bit, @height) }
  claim if shelf.has_leaf(bit - shelf.gap) { is_ours and @source(bit) == bit - shelf.gap }
  claim if @source(bit) is some(word) and (is_ours or shelf.has_leaf(word)) {
    word == bit - shelf.gap and shelf.has_leaf(word)
  }

  @levels_are_apart(@height)
  prove every at, other in @shelves {
    if is_ours and other.has_leaf(bit - other.gap) { at == rung }
  } by {
    if at < rung {
      below_is_rising(@first_roots[at + 1], @first_roots[rung], @height, @height)
    }
  }
}

proof fn Layout.bit_is_summed(self, words: [u64], stale: Int, bit: Int) {
  require @is_summed(words, stale)
  claim words.size == @word_count
  claim if 0 <= bit < 64 * @first_leaf() and bit != stale {
    is_set(words, bit) == @should_be_set(words, bit)
  }
}

// Changing a leaf leaves just the bit above it stale.
proof fn Layout.leaf_is_written(self, words: [u64], rung: Int, leaf: Int, word: u64) {
  require @is_valid(), @is_summed(words, no_bit), words.size == @word_count
  require 0 <= rung < @shelves.size, @shelves[rung].has_leaf(leaf)

  spec stale = leaf + @shelves[rung].gap
  spec after = words.with_item_at(leaf, word)
  claim @is_summed(after, stale) and @is_at_level(stale, @height) and @source(stale) == leaf
  claim is_set(after, stale) == (words[leaf] != 0)

  @leaf_has_source(rung, stale)
  @bit_is_summed(words, no_bit, stale)
  prove every bit in 0..64 * @first_leaf() {
    bit == stale or is_set(after, bit) == @should_be_set(after, bit)
  } by {
    @leaf_has_source(rung, bit)
  }
}

// Mending the stale bit leaves just the one above it stale, or none at the top.
proof fn Layout.bit_is_mended(self, words: [u64], stale: Int, level: Int, word: u64) {
  require @is_valid(),
    @is_summed(words, stale),
    @is_at_level(stale, level),
    0 <= stale / 64 < words.size
  require differs_at(words[stale / 64], word, stale % 64, @should_be_set(words, stale))

  spec after = words.with_item_at(stale / 64, word)
  spec next = stale_above(stale, level)
  claim @is_summed(after, next) and @has_same_leaves(after, words)
  claim if level > 0 { is_set(after, next) == (words[next] != 0) }

  @climb(stale, level)
  prove every bit in 0..64 * @first_leaf() {
    bit == next or is_set(after, bit) == @should_be_set(after, bit)
  } by {
    @source_is_a_word(bit)
  }
}

proof fn Layout.bit_is_raised(self, words: [u64], stale: Int, level: Int) {
  require @is_valid(),
    @is_summed(words, stale),
    @is_at_level(stale, level),
    @should_be_set(words, stale)

  spec word = words[stale / 64] | (u64(1) << (stale % 64))
  spec after = words.with_item_at(stale / 64, word)
  claim 0 <= stale < 64 * words.size
  claim word != 0
    and @is_summed(after, stale_above(stale, level))
    and @has_same_leaves(after, words)

  @climb(stale, level)
  @bit_is_mended(words, stale, level, word)
}

proof fn Layout.bit_is_drained(self, words: [u64], stale: Int, level: Int, rest: u64) {
  require @is_valid(), @is_draining(words, stale, level, rest)

  spec word = words[stale / 64] ^ (u64(rest == 0) << (stale % 64))
  spec after = words.with_item_at(stale / 64, word)
  claim 1 <= stale < 64 * @first_leaf() and @has_same_leaves(after, words)
  claim if level > 0 {
    @is_draining(after, stale / 64, level - 1, word)
  } else {
    @is_summed(after, no_bit)
  }

  @climb(stale, level)
  @bit_is_mended(words, stale, level, word)
}

// Changing one anchor's bit leaves the other anchors alone.
proof fn Layout.anchor_is_changed(
  self,
  before: [u64],
  after: [u64],
  rung: Int,
  anchor: Int,
  word: u64,
  is_on: Bool,
) {
  require @is_valid(), before.size == @word_count, 0 <= rung < @shelves.size

  spec shelf = @shelves[rung]
  spec bit = shelf.bit_of(anchor)

  require anchor >= 0, shelf.anchor_of(anchor) == anchor, shelf.has_leaf(bit / 64)
  require differs_at(before[bit / 64], word, bit % 64, is_on)
  require @has_same_leaves(after, before.with_item_at(bit / 64, word))

  claim every other: Anchor {
    @holds(after, other)
      == if other.rung == rung and other.slot == anchor { is_on } else { @holds(before, other) }
  }
}

// A bit that's set has a root that's set above it.
proof fn Layout.reaches_a_root(self, words: [u64], bit: Int, level: Int, first: Int, end: Int) {
  require @is_valid(), @is_summed(words, no_bit), @is_at_level(bit, level)
  require is_set(words, bit), is_under(bit, level, first, end)
  decreases level
  claim any root in first..end { is_set(words, root) }

  if level > 0 {
    @climb(bit, level)
    @reaches_a_root(words, bit / 64, level - 1, first, end)
  }
}

// Each level's lowest bit leads to a word that isn't zero.
proof fn Layout.descend(self, words: [u64], rung: Int, bit: Int, level: Int) {
  require @is_valid(), @is_summed(words, no_bit), 0 <= rung < @shelves.size, 0 <= level <= @height
  require is_set(words, bit), is_under(bit, level, @first_roots[rung], @first_roots[rung + 1])

  spec shelf = @shelves[rung]
  spec source = if level < @height { bit } else { bit - shelf.gap }
  claim @is_at_level(bit, level) and 0 <= source < words.size and words[source] != 0
  claim words[source].trailing_zeros() < 64
    and is_set(words, source * 64 + words[source].trailing_zeros())
  claim level < @height or shelf.has_leaf(source)

  @climb(bit, level)
  @leaf_has_source(rung, bit)
}

proof fn Layout.reaches_an_anchor(self, words: [u64], rung: Int, bit: Int, level: Int) {
  require @is_valid(), @is_summed(words, no_bit), 0 <= rung < @shelves.size, 0 <= level <= @height
  require is_set(words, bit), is_under(bit, level, @first_roots[rung], @first_roots[rung + 1])
  decreases @height - level
  claim any anchor: Anchor { anchor.rung == rung and @holds(words, anchor) }

  @descend(words, rung, bit, level)
  if level < @height {
    @reaches_an_anchor(words, rung, bit * 64 + words[bit].trailing_zeros(), level + 1)
  } else {
    shelf = @shelves[rung]
    found = (bit - shelf.gap) * 64 + words[bit - shelf.gap].trailing_zeros()
    shelf.bit_has_anchor(found, @slot_count)
    anchor = Anchor { rung, slot: (found << shelf.anchor_shift) - shelf.bias + shelf.anchor_mask }
    prove @holds(words, anchor)
  }
}

pub proof fn FreeIndex.anchor_is_stocked(self, anchor: Anchor) {
  claim if @holds(anchor) { @has_stock(anchor.rung) }

  unfold @layout.holds(@words, anchor)
  if @holds(anchor) {
    shelf = @layout.shelves[anchor.rung]
    bit = shelf.bit_of(anchor.slot) / 64 + shelf.gap
    @layout.leaf_has_source(anchor.rung, bit)
    @layout.bit_is_summed(@words, no_bit, bit)
    @layout.reaches_a_root(
      @words,
      bit,
      @height,
      @first_roots[anchor.rung],
      @first_roots[anchor.rung + 1],
    )
  }
}

// Of the bits in the first words, only a root's is ever set, and only if it has a free block.
proof fn FreeIndex.root_has_an_anchor(self, root: Int) {
  require root < 64 * @layout.first_root(), is_set(@words, root)
  claim @layout.first_root() <= root < @roots.size
  claim any anchor: Anchor { anchor.rung == @roots[root].rung and @holds(anchor) }

  @layout.bit_is_summed(@words, no_bit, root)
  @layout.reaches_an_anchor(@words, @roots[root].rung, root, 0)
}

// The words above the leaves, and as many leaves for every rung as the first has, are few enough.
proof fn index_fits(rungs: Int, slots: Int, leaves: Int, roots: Int, words_per_root: Int) {
  require 1 <= rungs <= 1 << 32, 1 <= leaves <= slots / 64 + 1, slots >= 0
  require 0 <= roots <= 33 * rungs, 0 <= words_per_root <= leaves / 32 + 1
  claim if rungs * slots < 1 << 46 { roots * words_per_root + rungs * leaves < max_words }
}
